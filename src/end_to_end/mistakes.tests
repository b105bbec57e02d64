// How the command refuses a plan. The reader's own tests try each kind of mistake.
import server/scenarios
import /src/main { expect_mistake, settings }

with scenarios

test "a plan that sends a document offsite years before the archive exits with 1" {
  input = """
    until 2024-01-01
    archive after 5 years
    offsite after 2 years
    contract acme signed 2015-03-01 keep 7 years
    """
  expect_mistake(input, "line 4: `acme` would be due offsite before it's due in the archive")
}

test "a plan that sends an amendment offsite a day before the archive exits with 1" {
  input = """
    until 2024-01-01
    archive after 1 month
    offsite after 30 days
    contract acme signed 2021-04-01 keep 7 years
    amendment acme-prices signed 2021-05-01 keep 7 years
    """
  expect_mistake(input, "line 5: `acme-prices` would be due offsite before it's due in the archive")
}

test "a second `certify after` exits with 1" {
  input = settings(until: "2022-06-01") + """
    certify after 30 days
    contract acme signed 2019-03-01 keep 3 years
    certify after 60 days
    """
  expect_mistake(input, "line 6: `certify after` is given twice")
}

test "a hold with a matter's name exits with 1" {
  input = settings(until: "2024-01-01") + """
    contract acme signed 2015-03-01 keep 7 years
      party acme
      hold lee placed 2020-01-01
    matter lee placed 2021-01-01
      covers party acme
    """
  expect_mistake(input, "line 6: a hold can't have the name of the matter `lee`")
}
