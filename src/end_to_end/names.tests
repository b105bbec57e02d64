// Names that could let a family escape a matter, or bring the wrong family under one.
import server/scenarios
import /src/main { expect_mistake, expect_output, settings }

with scenarios

test "a misspelled party exits with 1" {
  input = settings(until: "2024-01-01") + """
    contract acme signed 2015-03-01 keep 7 years
      party acme
    matter lee placed 2021-01-01
      covers party acme
      covers party acne
    """
  expect_mistake(input, "line 8: no family has the party `acne`")
}

test "a party that differs from an earlier one only in case exits with 1" {
  input = settings(until: "2022-12-01") + """
    contract a signed 2019-03-01 keep 3 years
    party Acme
    contract b signed 2019-03-01 keep 3 years
    party acme
    matter m placed 2020-01-01
    covers party Acme
    """
  message = "line 7: the party `acme` looks like `Acme` on line 5, but is typed differently"
  expect_mistake(input, message)
}

test "a party that differs invisibly from an earlier one exits with 1, even with no matter" {
  first = "M\u{fc}ller"
  second = "Mu\u{308}ller\u{a0}\u{200b}"
  input = settings(until: "2022-12-01") + """
    contract a signed 2019-03-01 keep 3 years
    party {first}
    contract b signed 2019-03-01 keep 3 years
    party {second}
    """
  message = "line 7: the party `{second}` looks like `{first}` on line 5, but is typed differently"
  expect_mistake(input, message)
}

test "a name that a `#` would cut short exits with 1" {
  input = settings(until: "2022-12-01") + """
    contract a signed 2019-03-01 keep 3 years
    party Store #12
    contract b signed 2019-03-01 keep 3 years
    party Store #13
    matter m placed 2020-01-01
    covers party Store #12
    """
  message = "line 5: a name is one word, and a comment after it begins with `#` and a space"
  expect_mistake(input, message)
}

test "a `#` that would cut a contract's name short is reported before a party that's unknown" {
  input = settings(until: "2022-12-01") + """
    contract store signed 2019-03-01 keep 7 years
    matter lee placed 2020-01-01
    covers party nobody
    covers contract store #12
    """
  message = "line 7: a name is one word, and a comment after it begins with `#` and a space"
  expect_mistake(input, message)
}

test "names that differ by an accent or after a `#` are two parties" {
  input = settings(until: "2022-12-01") + """
    contract a signed 2019-03-01 keep 3 years
    party Müller # the supplier
    contract b signed 2019-03-01 keep 3 years
    party Muller
    contract c signed 2019-03-01 keep 3 years
    party Store#12
    contract d signed 2019-03-01 keep 3 years
    party Store#13
    matter m placed 2020-01-01 #urgent
    covers party Müller
    covers party Store#12 # not #13
    """
  stdout = """
    Register on 2022-12-01

    DOCUMENT  LOCATION  STATUS
    a         archive   kept for hold m
    b         none      destroyed, certified on 2022-03-06
    c         archive   kept for hold m
    d         none      destroyed, certified on 2022-03-06

    HOLD  FAMILY  PLACED      OUTCOME
    m     a       2020-01-01  acknowledged on 2020-01-03
    m     c       2020-01-01  acknowledged on 2020-01-03

    MATTER  FAMILIES  SECURED  UNSECURED  LOST  GONE  RELEASED  STATUS
    m       2         2        0          0     0     0         secure

    """
  expect_output("", input, stdout)
}
