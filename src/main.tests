// These tests run the real main on a simulated machine.
import server/scenarios { CommandResult, run_command }

const example: Str = embed "../examples/department.plan"
const example_register: Str = embed "../examples/department.register"
const matter_example: Str = embed "../examples/matters.plan"
const matter_example_register: Str = embed "../examples/matters.register"

with scenarios

// `stet test --thorough` only damages the input of a test's first scene. So a test that runs
// several commands runs them all in one call of this, and doesn't use the two helpers below.
pub fn with_tool(scene: fn()) {
  scenarios.run(main, autostart: false, files: [("plan", example)], scene)
}

pub fn expect_output(arguments: Str, input: Str, stdout: Str) {
  with_tool(() => {
    expect run_command(arguments, input: input) == CommandResult { stdout }
  })
}

pub fn expect_mistake(input: Str, message: Str) {
  stderr = "holds: {message}\n"
  with_tool(() => {
    expect run_command("", input: input) == CommandResult { exit_code: 1, stderr }
  })
}

// The first three lines of most plans in these tests.
pub fn settings(until: Str) -> Text {
  "until {until}\narchive after 2 years\noffsite after 5 years\n"
}

test "the example gives its register, from a file or from standard input" {
  with_tool(() => {
    expect run_command("plan") == CommandResult { stdout: example_register }
    expect run_command("", input: example) == CommandResult { stdout: example_register }
  })
}

test "another seed gives another run, and gives it every time" {
  with_tool(() => {
    other = run_command("plan --seed 2")
    expect other.exit_code == 0 and other.stdout != example_register
    expect run_command("plan --seed 2") == other
  })
}

test "an earlier date shows the same run partway through" {
  with_tool(() => {
    register = run_command("plan --until 2021-06-01").stdout
    expect register.starts_with("Register on 2021-06-01\n")
    expect register.ends_with("tax-audit  birch   2021-05-12  acknowledged on 2021-06-01\n")
  })
}

test "a plan with no contracts has an empty register" {
  expect_output("", "until 2027-01-07", "Register on 2027-01-07\n\nDOCUMENT  LOCATION  STATUS\n")
}

test "a mistake in the plan exits with 1, and a bad command line with 2" {
  with_tool(() => {
    expect run_command("", input: "\nuntil")
      == CommandResult { exit_code: 1, stderr: "holds: line 2: expected `until DATE`\n" }
    expect run_command("")
      == CommandResult { exit_code: 1, stderr: "holds: the plan needs `until DATE`\n" }
    expect run_command("x")
      == CommandResult { exit_code: 2, stderr: "holds: \"x\": no such file or folder\n" }
    expect run_command("plan --until soon").exit_code == 2
    expect run_command("plan --seed -1").exit_code == 2
  })
}

test "a plan that sends a document offsite years before the archive exits with 1" {
  input = """
    until 2024-01-01
    archive after 5 years
    offsite after 2 years
    contract acme signed 2015-03-01 keep 7 years
    """
  expect_mistake(input, "line 4: `acme` would be due offsite before it's due in the archive")
}

test "a plan that sends an amendment offsite a day before the archive exits with 1" {
  input = """
    until 2024-01-01
    archive after 1 month
    offsite after 30 days
    contract acme signed 2021-04-01 keep 7 years
    amendment acme-prices signed 2021-05-01 keep 7 years
    """
  expect_mistake(input, "line 5: `acme-prices` would be due offsite before it's due in the archive")
}

test "a trace doesn't change the register" {
  with_tool(() => {
    output = run_command("plan --trace").stdout
    expect output.ends_with("\n\n" + example_register)
    expect output.contains(" (lost)\n") and output.contains(" (duplicated)\n")
    expect output.contains(" dune: offsite is down, and misses the order to purge\n")
  })
}

test "a trace tells how an order and a hold chased a moving contract" {
  input = """
    until 2030-01-01
    archive after 1 day
    offsite after 9 years
    contract acme signed 2020-01-01 keep 1 day
    hold h placed 2020-01-04 released 2020-01-06
    """
  story = """
    2020-01-02 acme: office sends working the order to move acme
    2020-01-03 acme: working gets the order to move acme
    2020-01-03 acme: working sends archive a copy of acme
    2020-01-03 acme: office sends working the disposal order
    2020-01-04 acme: a reviewer places hold h
    2020-01-04 acme: archive gets a copy of acme
    2020-01-04 acme: archive sends working a receipt for acme
    2020-01-04 acme: working gets the disposal order
    2020-01-04 acme: working sends archive the disposal order
    2020-01-04 acme: office sends working hold h
    2020-01-05 acme: working gets a receipt for acme
    2020-01-05 acme: working sends office word that acme has left working
    2020-01-05 acme: archive gets the disposal order
    2020-01-05 acme: archive sends office word that the family is destroyed at archive
    2020-01-05 acme: working gets hold h
    2020-01-05 acme: working sends archive hold h
    """
  with_tool(() => {
    output = run_command("--trace", input: input).stdout
    expect output.starts_with(story)
    expect output.contains("2020-01-08 acme: office certifies the disposal\n\nRegister on")
  })
}

test "a trace says why an order was refused, and when a hold overtook the contract" {
  // The archive misses the transfer, so the order and the hold both get there first.
  input = """
    until 2030-01-01
    archive after 1 day
    offsite after 20 years
    outage archive from 2020-01-04 through 2020-01-04
    contract acme signed 2020-01-01 keep 1 day
    hold h placed 2020-01-04
    """
  with_tool(() => {
    output = run_command("--trace", input: input).stdout
    expect output.contains("2020-01-05 acme: archive refuses it: the document hasn't arrived\n")
    expect output.contains("2020-01-06 acme: archive records it, and waits for the contract\n")
    expect output.contains("acme      archive   kept for hold h\n")
  })
}

test "a late hold stops the order that's due on its day, and its release sends it" {
  input = """
    until 2020-12-31
    archive after 1 year
    offsite after 12 months
    contract dune signed 2020-01-01 keep 10 days
    hold lee placed 2020-01-14 released 2020-02-01
    """
  stdout = """
    2020-01-12 dune: office sends working the disposal order
    2020-01-13 dune: working gets the disposal order
    2020-01-13 dune: working sends office word that the family is destroyed at working
    2020-01-14 dune: a reviewer places hold lee
    2020-01-14 dune: office gets word that the family is destroyed at working
    2020-02-01 dune: a reviewer releases hold lee
    2020-02-01 dune: office sends archive the order to purge
    2020-02-01 dune: office sends offsite the order to purge
    2020-02-02 dune: archive gets the order to purge
    2020-02-02 dune: archive sends office word that the family is destroyed at archive
    2020-02-02 dune: offsite gets the order to purge
    2020-02-02 dune: offsite sends office word that the family is destroyed at offsite
    2020-02-03 dune: office gets word that the family is destroyed at archive
    2020-02-03 dune: office gets word that the family is destroyed at offsite
    2020-02-03 dune: office certifies the disposal

    Register on 2020-12-31

    DOCUMENT  LOCATION  STATUS
    dune      none      destroyed, certified on 2020-02-03

    HOLD  FAMILY  PLACED      OUTCOME
    lee   dune    2020-01-14  TOO LATE: destruction began on 2020-01-13, released on 2020-02-01

    """
  expect_output("--trace", input, stdout)
}

test "a late hold saves nothing once the orders to purge have gone out" {
  input = settings(until: "2022-06-01") + """
    delay 3 to 3 days
    contract birch signed 2015-03-01 keep 7 years
    amendment birch-term signed 2021-01-15 keep 1 year
    hold lee placed 2022-03-08
    contract cedar signed 2015-03-01 keep 7 years
    amendment cedar-term signed 2021-01-15 keep 1 year
    hold lee placed 2022-03-09
    """
  stdout = """
    Register on 2022-06-01

    DOCUMENT      LOCATION  STATUS
    birch         none      no stored copy, not certified: purging stopped for late hold lee
      birch-term  working   kept for late hold lee
    cedar         none      destroyed, certified on 2022-03-14
      cedar-term  none      destroyed, certified on 2022-03-14

    HOLD  FAMILY  PLACED      OUTCOME
    lee   birch   2022-03-08  TOO LATE: destruction began on 2022-03-05
    lee   cedar   2022-03-09  TOO LATE: destruction began on 2022-03-05

    """
  expect_output("", input, stdout)
}

test "the register ends with a row that sums up the matter" {
  expect_output("", matter_example, matter_example_register)
}

test "each matter that's placed so far has a row, in the plan's order" {
  input = settings(until: "2024-01-01") + """
    matter tax placed 2023-05-01 released 2023-09-01
      covers party bank
    matter lee placed 2023-05-01
      covers contract birch from 2023-08-01
      covers party acme from 2023-06-01
      covers contract acme-supply
      covers contract elm from 2024-02-01
    contract acme-supply signed 2020-01-10 keep 10 years
      party acme
      party bank
      amendment acme-prices signed 2022-06-01 keep 2 years
      hold audit placed 2023-05-01
    contract birch signed 2016-07-01 keep 7 years
      party acme
    contract cedar signed 2016-07-01 keep 7 years
      party acme-east
    matter later placed 2024-01-02
      covers party acme
    matter old placed 2023-12-01
      covers contract cedar
    contract elm signed 2023-01-01 keep 7 years
    """
  stdout = """
    Register on 2024-01-01

    DOCUMENT       LOCATION  STATUS
    acme-supply    archive   kept for hold audit; hold lee; retention through 2030-01-10
      acme-prices  working   kept for hold audit; hold lee; retention through 2024-06-01; retention of acme-supply through 2030-01-10
    birch          offsite   kept for hold lee
    cedar          none      destroyed, certified on 2023-07-06
    elm            working   kept for retention through 2030-01-01

    HOLD   FAMILY       PLACED      OUTCOME
    audit  acme-supply  2023-05-01  acknowledged on 2023-05-03
    tax    acme-supply  2023-05-01  acknowledged on 2023-05-03, released on 2023-09-01
    lee    acme-supply  2023-05-01  acknowledged on 2023-05-03
    lee    birch        2023-06-01  acknowledged on 2023-06-03
    old    cedar        2023-12-01  TOO LATE: destruction began on 2023-07-03

    MATTER  FAMILIES  SECURED  UNSECURED  LOST  GONE  RELEASED  STATUS
    tax     1         0        0          0     0     2         released on 2023-09-01
    lee     2         3        0          0     0     0         secure
    old     1         0        0          0     1     0         nothing held

    """
  stderr =
    "holds: line 19: the party `Acme` looks like `acme` on line 12, but is typed differently\n"
  with_tool(() => {
    expect run_command("", input: input) == CommandResult { stdout }
    expect run_command("", input: input.replace("acme-east", "Acme"))
      == CommandResult { exit_code: 1, stderr }
  })
}

test "a misspelled party exits with 1" {
  input = settings(until: "2024-01-01") + """
    contract acme signed 2015-03-01 keep 7 years
      party acme
    matter lee placed 2021-01-01
      covers party acme
      covers party acne
    """
  expect_mistake(input, "line 8: no family has the party `acne`")
}

test "a hold with a matter's name exits with 1" {
  input = settings(until: "2024-01-01") + """
    contract acme signed 2015-03-01 keep 7 years
      party acme
      hold lee placed 2020-01-01
    matter lee placed 2021-01-01
      covers party acme
    """
  expect_mistake(input, "line 6: a hold can't have the name of the matter `lee`")
}

test "a matter's report has a finding for each signed document that it holds" {
  stdout = """
    Matter lee on 2022-06-01

    DOCUMENT       LOCATION  HELD FROM   FINDING
    acme           archive   2022-03-05  secured on 2022-03-11
      acme-prices  working   2022-03-05  secured on 2022-03-11
    birch          none      2022-03-05  LOST on 2022-03-05, under the hold
      birch-term   working   2022-03-05  UNSECURED: hold too late
    cedar          none      2022-03-05  gone on 2022-03-04, before the hold
    dune           working   2022-05-30  UNSECURED: hold not yet acknowledged

    """
  expect_output("--matter lee", matter_example, stdout)
}

test "a loss is still reported once the matter is released" {
  input = matter_example
    .replace("until 2022-06-01", "until 2023-01-01")
    .replace("placed 2022-03-05", "placed 2022-03-05 released 2022-09-01")
  stdout = """
    Matter lee on 2023-01-01

    DOCUMENT       LOCATION  HELD FROM   FINDING
    acme           archive   2022-03-05  released
      acme-prices  working   2022-03-05  released
    birch          none      2022-03-05  LOST on 2022-03-05, under the hold
      birch-term   none      2022-03-05  gone on 2022-09-04, after release
    cedar          none      2022-03-05  gone on 2022-03-04, before the hold
    dune           working   2022-05-30  released

    """
  expect_output("--matter lee", input, stdout)
}

test "the last erasure counts even if it ends a move, and a copy in transit may still arrive" {
  input = settings(until: "2023-06-01") + """
    delay 3 to 3 days
    outage working from 2022-03-11 through 2022-03-11
    outage archive from 2023-03-11 through 2023-03-11
    contract fir signed 2015-03-01 keep 7 years
      amendment fir-term signed 2020-03-04 keep 1 year
    contract gum signed 2016-03-01 keep 7 years
      amendment gum-term signed 2021-03-07 keep 1 year
    matter lee placed 2022-03-12
      covers contract fir
      covers contract gum from 2023-03-09
    """
  stdout = """
    Matter lee on 2023-06-01

    DOCUMENT    LOCATION  HELD FROM   FINDING
    fir         none      2022-03-12  gone on 2022-03-05, before the hold
      fir-term  none      2022-03-12  LOST on 2022-03-13, under the hold
    gum         none      2023-03-09  gone on 2023-03-05, before the hold
      gum-term  archive   2023-03-09  UNSECURED: hold too late

    """
  expect_output("--matter lee", input, stdout)
}

test "a matter's trace leaves out a family that it's yet to hold" {
  input = settings(until: "2020-12-31") + """
    contract acme signed 2020-01-01 keep 10 days
    contract birch signed 2020-01-01 keep 10 days
    matter lee placed 2020-01-12
      covers contract birch
      covers contract acme from 2021-01-01
    """
  stdout = """
    2020-01-12 birch: a reviewer places hold lee
    2020-01-12 birch: office sends working hold lee
    2020-01-13 birch: working gets hold lee
    2020-01-13 birch: working sends office an acknowledgment of hold lee
    2020-01-14 birch: office gets an acknowledgment of hold lee

    Matter lee on 2020-12-31

    DOCUMENT  LOCATION  HELD FROM   FINDING
    birch     working   2020-01-12  secured on 2020-01-14

    """
  expect_output("--trace --matter lee", input, stdout)
}

test "a matter that's yet to be placed has only its headings" {
  stdout = "Matter lee on 2022-03-04\n\nDOCUMENT  LOCATION  HELD FROM  FINDING\n"
  expect_output("--matter lee --until 2022-03-04", matter_example, stdout)
}

test "an unknown matter exits with 2, unless the plan has a mistake" {
  with_tool(() => {
    expect run_command("--trace --matter Lee", input: matter_example)
      == CommandResult { exit_code: 2, stderr: "holds: the plan has no matter `Lee`\n" }
    expect run_command("plan --matter tax-audit").exit_code == 2
    expect run_command("--matter lee", input: "until").exit_code == 1
  })
}

test "a disposal is certified without a repository that's down, once the wait has passed" {
  input = settings(until: "2022-06-01") + """
    certify after 30 days
    outage offsite from 2022-01-01 through 2022-12-31
    contract acme signed 2019-03-01 keep 3 years
    amendment acme-prices signed 2021-01-15 keep 1 year
    """
  stdout = """
    Register on 2022-06-01

    DOCUMENT       LOCATION  STATUS
    acme           none      destroyed, certified on 2022-04-03 without a report from offsite
      acme-prices  none      destroyed, certified on 2022-04-03 without a report from offsite

    """
  expect_output("", input, stdout)
}

test "each family's wait runs from its own first report" {
  input = settings(until: "2022-04-03") + """
    certify after 30 days
    outage offsite from 2022-01-01 through 2022-12-31
    contract acme signed 2019-02-28 keep 3 years
    contract birch signed 2019-03-02 keep 3 years
    contract cedar signed 2019-03-01 keep 3 years
    """
  stdout = """
    Register on 2022-04-03

    DOCUMENT  LOCATION  STATUS
    acme      none      destroyed, certified on 2022-04-02 without a report from offsite
    birch     none      no stored copy, not certified: no report from offsite
    cedar     none      destroyed, certified on 2022-04-03 without a report from offsite

    """
  expect_output("", input, stdout)
}

test "a report that comes after the certificate doesn't change it" {
  input = settings(until: "2024-01-01") + """
    certify after 30 days
    outage working from 2022-01-01 through 2022-12-31
    contract dune signed 2015-03-01 keep 7 years
    amendment dune-term signed 2018-06-01 keep 1 year
    """
  stdout = """
    Register on 2024-01-01

    DOCUMENT     LOCATION  STATUS
    dune         none      destroyed, certified on 2022-04-03 without a report from working
      dune-term  none      destroyed, certified on 2022-04-03 without a report from working

    """
  expect_output("", input, stdout)
}

test "reports that come on the wait's last day make an ordinary certificate" {
  input = settings(until: "2020-12-31") + """
    certify after 6 days
    delay 3 to 3 days
    contract elm signed 2020-01-01 keep 10 days
    """
  stdout = """
    Register on 2020-12-31

    DOCUMENT  LOCATION  STATUS
    elm       none      destroyed, certified on 2020-01-24

    """
  expect_output("", input, stdout)
}

test "messages that were sent before the certificate still arrive" {
  input = settings(until: "2020-12-31") + """
    certify after 5 days
    delay 3 to 3 days
    contract elm signed 2020-01-01 keep 10 days
    """
  stdout = """
    2020-01-12 elm: office sends working the disposal order
    2020-01-15 elm: working gets the disposal order
    2020-01-15 elm: working sends office word that the family is destroyed at working
    2020-01-18 elm: office gets word that the family is destroyed at working
    2020-01-18 elm: office sends archive the order to purge
    2020-01-18 elm: office sends offsite the order to purge
    2020-01-21 elm: archive gets the order to purge
    2020-01-21 elm: archive sends office word that the family is destroyed at archive
    2020-01-21 elm: offsite gets the order to purge
    2020-01-21 elm: offsite sends office word that the family is destroyed at offsite
    2020-01-23 elm: office certifies the disposal
    2020-01-24 elm: office gets word that the family is destroyed at archive
    2020-01-24 elm: office gets word that the family is destroyed at offsite

    Register on 2020-12-31

    DOCUMENT  LOCATION  STATUS
    elm       none      destroyed, certified on 2020-01-23 without a report from archive, offsite

    """
  expect_output("--trace", input, stdout)
}

test "the office doesn't send a repeat that's due on the day of the certificate" {
  input = settings(until: "2020-12-31") + """
    certify after 14 days
    outage offsite from 2020-01-01 through 2020-06-30
    contract elm signed 2020-01-01 keep 10 days
    """
  stdout = """
    2020-01-12 elm: office sends working the disposal order
    2020-01-13 elm: working gets the disposal order
    2020-01-13 elm: working sends office word that the family is destroyed at working
    2020-01-14 elm: office gets word that the family is destroyed at working
    2020-01-14 elm: office sends archive the order to purge
    2020-01-14 elm: office sends offsite the order to purge
    2020-01-15 elm: archive gets the order to purge
    2020-01-15 elm: archive sends office word that the family is destroyed at archive
    2020-01-15 elm: offsite is down, and misses the order to purge
    2020-01-16 elm: office gets word that the family is destroyed at archive
    2020-01-21 elm: office sends offsite the order to purge
    2020-01-22 elm: offsite is down, and misses the order to purge
    2020-01-28 elm: office certifies the disposal

    Register on 2020-12-31

    DOCUMENT  LOCATION  STATUS
    elm       none      destroyed, certified on 2020-01-28 without a report from offsite

    """
  expect_output("--trace", input, stdout)
}

test "a late hold doesn't pause the wait" {
  input = settings(until: "2020-12-31") + """
    certify after 30 days
    contract elm signed 2020-01-01 keep 10 days
    matter lee placed 2020-01-13
    covers contract elm
    """
  stdout = """
    Register on 2020-12-31

    DOCUMENT  LOCATION  STATUS
    elm       none      destroyed, certified on 2020-02-13 without a report from archive, offsite

    HOLD  FAMILY  PLACED      OUTCOME
    lee   elm     2020-01-13  TOO LATE: destruction began on 2020-01-13

    MATTER  FAMILIES  SECURED  UNSECURED  LOST  GONE  RELEASED  STATUS
    lee     1         0        0          1     0     0         NOT SECURE

    """
  expect_output("", input, stdout)
}

test "a second `certify after` exits with 1" {
  input = settings(until: "2022-06-01") + """
    certify after 30 days
    contract acme signed 2019-03-01 keep 3 years
    certify after 60 days
    """
  expect_mistake(input, "line 6: `certify after` is given twice")
}

test "a party that differs from an earlier one only in case exits with 1" {
  input = settings(until: "2022-12-01") + """
    contract a signed 2019-03-01 keep 3 years
    party Acme
    contract b signed 2019-03-01 keep 3 years
    party acme
    matter m placed 2020-01-01
    covers party Acme
    """
  message = "line 7: the party `acme` looks like `Acme` on line 5, but is typed differently"
  expect_mistake(input, message)
}

test "a party that differs invisibly from an earlier one exits with 1, even with no matter" {
  first = "M\u{fc}ller"
  second = "Mu\u{308}ller\u{a0}\u{200b}"
  input = settings(until: "2022-12-01") + """
    contract a signed 2019-03-01 keep 3 years
    party {first}
    contract b signed 2019-03-01 keep 3 years
    party {second}
    """
  message = "line 7: the party `{second}` looks like `{first}` on line 5, but is typed differently"
  expect_mistake(input, message)
}

test "an amendment isn't moved to its destruction while a hold races the disposal order" {
  input = settings(until: "2022-12-01") + """
    delay 1 to 9 days
    contract a signed 2019-03-01 keep 3 years
    amendment b signed 2020-03-04 keep 1 year
    matter m placed 2022-03-03
    covers contract a
    """
  stdout = """
    Matter m on 2022-12-01

    DOCUMENT  LOCATION  HELD FROM   FINDING
    a         none      2022-03-03  LOST on 2022-03-11, under the hold
      b       working   2022-03-03  UNSECURED: hold too late

    """
  expect_output("--seed 26 --matter m", input, stdout)
}

test "a move that waited for a hold is ordered on the day of the acknowledgment" {
  input = settings(until: "2022-12-01") + """
    outage archive from 2022-03-03 through 2022-03-04
    contract a signed 2019-03-01 keep 3 years
    amendment b signed 2020-03-04 keep 1 year
    hold h placed 2022-03-03
    """
  stdout = """
    2021-03-01 a: office sends working the order to move a
    2021-03-02 a: working gets the order to move a
    2021-03-02 a: working sends archive a copy of a
    2021-03-03 a: archive gets a copy of a
    2021-03-03 a: archive sends working a receipt for a
    2021-03-04 a: working gets a receipt for a
    2021-03-04 a: working sends office word that a has left working
    2021-03-05 a: office gets word that a has left working
    2022-03-02 a: office sends archive the disposal order
    2022-03-03 a: a reviewer places hold h
    2022-03-03 a: archive is down, and misses the disposal order
    2022-03-03 a: office sends archive hold h
    2022-03-04 a: archive is down, and misses hold h
    2022-03-10 a: office sends archive hold h
    2022-03-11 a: archive gets hold h
    2022-03-11 a: archive sends office an acknowledgment of hold h
    2022-03-12 a: office gets an acknowledgment of hold h
    2022-03-12 a: office sends working the order to move b
    2022-03-13 a: working gets the order to move b
    2022-03-13 a: working sends archive a copy of b
    2022-03-14 a: archive gets a copy of b
    2022-03-14 a: archive sends working a receipt for b
    2022-03-15 a: working gets a receipt for b
    2022-03-15 a: working sends office word that b has left working
    2022-03-16 a: office gets word that b has left working

    Register on 2022-12-01

    DOCUMENT  LOCATION  STATUS
    a         archive   kept for hold h
      b       archive   kept for hold h

    HOLD  FAMILY  PLACED      OUTCOME
    h     a       2022-03-03  acknowledged on 2022-03-12

    """
  expect_output("--trace", input, stdout)
}

test "a move only waits after a disposal order, and while the hold stands" {
  input = settings(until: "2022-12-01") + """
    outage offsite from 2022-01-01 through 2022-12-31
    contract racing signed 2015-03-01 keep 7 years
    amendment waits signed 2020-04-01 keep 1 year
    hold h placed 2022-03-10
    contract early signed 2015-03-01 keep 7 years
    amendment moves signed 2020-04-01 keep 1 year
    hold h placed 2022-03-02
    contract freed signed 2015-03-01 keep 7 years
    amendment resumes signed 2020-04-01 keep 1 year
    hold h placed 2022-03-10 released 2022-11-30
    """
  stdout = """
    Register on 2022-12-01

    DOCUMENT   LOCATION                     STATUS
    racing     offsite                      kept for hold h (not yet acknowledged)
      waits    working                      kept for hold h (not yet acknowledged)
    early      offsite                      kept for hold h (not yet acknowledged)
      moves    archive                      kept for hold h (not yet acknowledged)
    freed      offsite                      kept for hold h (not yet acknowledged)
      resumes  working (moving to archive)  kept for hold h (not yet acknowledged)

    HOLD  FAMILY  PLACED      OUTCOME
    h     racing  2022-03-10  not yet acknowledged
    h     early   2022-03-02  not yet acknowledged
    h     freed   2022-03-10  not yet acknowledged, released on 2022-11-30

    """
  expect_output("", input, stdout)
}

test "the contract goes on moving, so that the hold can be answered" {
  input = settings(until: "2022-12-01") + """
    outage offsite from 2022-02-01 through 2022-03-31
    contract a signed 2017-02-15 keep through 2022-03-01
    amendment b signed 2020-03-20 keep 1 year
    hold h placed 2022-03-10
    """
  stdout = """
    Register on 2022-12-01

    DOCUMENT  LOCATION  STATUS
    a         offsite   kept for hold h
      b       archive   kept for hold h

    HOLD  FAMILY  PLACED      OUTCOME
    h     a       2022-03-10  acknowledged on 2022-04-10

    """
  expect_output("", input, stdout)
}

test "a name that a `#` would cut short exits with 1" {
  input = settings(until: "2022-12-01") + """
    contract a signed 2019-03-01 keep 3 years
    party Store #12
    contract b signed 2019-03-01 keep 3 years
    party Store #13
    matter m placed 2020-01-01
    covers party Store #12
    """
  message = "line 5: a name is one word, and a comment after it begins with `#` and a space"
  expect_mistake(input, message)
}

test "names that differ by an accent or after a `#` are two parties" {
  input = settings(until: "2022-12-01") + """
    contract a signed 2019-03-01 keep 3 years
    party Müller # the supplier
    contract b signed 2019-03-01 keep 3 years
    party Muller
    contract c signed 2019-03-01 keep 3 years
    party Store#12
    contract d signed 2019-03-01 keep 3 years
    party Store#13
    matter m placed 2020-01-01 #urgent
    covers party Müller
    covers party Store#12 # not #13
    """
  stdout = """
    Register on 2022-12-01

    DOCUMENT  LOCATION  STATUS
    a         archive   kept for hold m
    b         none      destroyed, certified on 2022-03-06
    c         archive   kept for hold m
    d         none      destroyed, certified on 2022-03-06

    HOLD  FAMILY  PLACED      OUTCOME
    m     a       2020-01-01  acknowledged on 2020-01-03
    m     c       2020-01-01  acknowledged on 2020-01-03

    MATTER  FAMILIES  SECURED  UNSECURED  LOST  GONE  RELEASED  STATUS
    m       2         2        0          0     0     0         secure

    """
  expect_output("", input, stdout)
}
