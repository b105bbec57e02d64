// These tests run the real main on a simulated machine.
import server/scenarios { CommandResult, run_command }

const example: Str = embed "../examples/department.plan"
const example_register: Str = embed "../examples/department.register"

with scenarios

// `stet test --thorough` only damages the input of a test's first scene. So a test that runs
// several commands runs them all in one call of this, and doesn't use the two helpers below.
pub fn with_tool(scene: fn()) {
  scenarios.run(main, autostart: false, files: [("plan", example)], scene)
}

pub fn expect_output(arguments: Str, input: Str, stdout: Str) {
  with_tool(() => {
    expect run_command(arguments, input: input) == CommandResult { stdout }
  })
}

pub fn expect_mistake(input: Str, message: Str) {
  stderr = "holds: {message}\n"
  with_tool(() => {
    expect run_command("", input: input) == CommandResult { exit_code: 1, stderr }
  })
}

// The first three lines of most plans in these tests.
pub fn settings(until: Str) -> Text {
  "until {until}\narchive after 2 years\noffsite after 5 years\n"
}

test "the example gives its register, from a file or from standard input" {
  with_tool(() => {
    expect run_command("plan") == CommandResult { stdout: example_register }
    expect run_command("", input: example) == CommandResult { stdout: example_register }
  })
}

test "another seed gives another run, and gives it every time" {
  with_tool(() => {
    other = run_command("plan --seed 2")
    expect other.exit_code == 0 and other.stdout != example_register
    expect run_command("plan --seed 2") == other
  })
}

test "an earlier date shows the same run partway through" {
  with_tool(() => {
    register = run_command("plan --until 2021-06-01").stdout
    expect register.starts_with("Register on 2021-06-01\n")
    expect register.ends_with("tax-audit  birch   2021-05-12  acknowledged on 2021-06-01\n")
  })
}

test "a plan with no contracts has an empty register" {
  expect_output("", "until 2027-01-07", "Register on 2027-01-07\n\nDOCUMENT  LOCATION  STATUS\n")
}

test "a mistake in the plan exits with 1, and a bad command line with 2" {
  with_tool(() => {
    expect run_command("", input: "\nuntil")
      == CommandResult { exit_code: 1, stderr: "holds: line 2: expected `until DATE`\n" }
    expect run_command("")
      == CommandResult { exit_code: 1, stderr: "holds: the plan needs `until DATE`\n" }
    expect run_command("x")
      == CommandResult { exit_code: 2, stderr: "holds: \"x\": no such file or folder\n" }
    expect run_command("plan --until soon").exit_code == 2
    expect run_command("plan --seed -1").exit_code == 2
  })
}

test "a trace doesn't change the register" {
  with_tool(() => {
    output = run_command("plan --trace").stdout
    expect output.ends_with("\n\n" + example_register)
    expect output.contains(" (lost)\n") and output.contains(" (duplicated)\n")
    expect output.contains(" dune: offsite is down, and misses the order to purge\n")
  })
}

test "a trace tells how an order and a hold chased a moving contract" {
  input = """
    until 2030-01-01
    archive after 1 day
    offsite after 9 years
    contract acme signed 2020-01-01 keep 1 day
    hold h placed 2020-01-04 released 2020-01-06
    """
  story = """
    2020-01-02 acme: office sends working the order to move acme
    2020-01-03 acme: working gets the order to move acme
    2020-01-03 acme: working sends archive a copy of acme
    2020-01-03 acme: office sends working the disposal order
    2020-01-04 acme: a reviewer places hold h
    2020-01-04 acme: archive gets a copy of acme
    2020-01-04 acme: archive sends working a receipt for acme
    2020-01-04 acme: working gets the disposal order
    2020-01-04 acme: working sends archive the disposal order
    2020-01-04 acme: office sends working hold h
    2020-01-05 acme: working gets a receipt for acme
    2020-01-05 acme: working sends office word that acme has left working
    2020-01-05 acme: archive gets the disposal order
    2020-01-05 acme: archive sends office word that the family is destroyed at archive
    2020-01-05 acme: working gets hold h
    2020-01-05 acme: working sends archive hold h
    """
  with_tool(() => {
    output = run_command("--trace", input: input).stdout
    expect output.starts_with(story)
    expect output.contains("2020-01-08 acme: office certifies the disposal\n\nRegister on")
  })
}

test "a trace says why an order was refused, and when a hold overtook the contract" {
  // The archive misses the transfer, so the order and the hold both get there first.
  input = """
    until 2030-01-01
    archive after 1 day
    offsite after 20 years
    outage archive from 2020-01-04 through 2020-01-04
    contract acme signed 2020-01-01 keep 1 day
    hold h placed 2020-01-04
    """
  with_tool(() => {
    output = run_command("--trace", input: input).stdout
    expect output.contains("2020-01-05 acme: archive refuses it: the document hasn't arrived\n")
    expect output.contains("2020-01-06 acme: archive records it, and waits for the contract\n")
    expect output.contains("acme      archive   kept for hold h\n")
  })
}

test "a late hold stops the order that's due on its day, and its release sends it" {
  input = """
    until 2020-12-31
    archive after 1 year
    offsite after 12 months
    contract dune signed 2020-01-01 keep 10 days
    hold lee placed 2020-01-14 released 2020-02-01
    """
  stdout = """
    2020-01-12 dune: office sends working the disposal order
    2020-01-13 dune: working gets the disposal order
    2020-01-13 dune: working sends office word that the family is destroyed at working
    2020-01-14 dune: a reviewer places hold lee
    2020-01-14 dune: office gets word that the family is destroyed at working
    2020-02-01 dune: a reviewer releases hold lee
    2020-02-01 dune: office sends archive the order to purge
    2020-02-01 dune: office sends offsite the order to purge
    2020-02-02 dune: archive gets the order to purge
    2020-02-02 dune: archive sends office word that the family is destroyed at archive
    2020-02-02 dune: offsite gets the order to purge
    2020-02-02 dune: offsite sends office word that the family is destroyed at offsite
    2020-02-03 dune: office gets word that the family is destroyed at archive
    2020-02-03 dune: office gets word that the family is destroyed at offsite
    2020-02-03 dune: office certifies the disposal

    Register on 2020-12-31

    DOCUMENT  LOCATION  STATUS
    dune      none      destroyed, certified on 2020-02-03

    HOLD  FAMILY  PLACED      OUTCOME
    lee   dune    2020-01-14  TOO LATE: destruction began on 2020-01-13, released on 2020-02-01

    """
  expect_output("--trace", input, stdout)
}

test "a late hold saves nothing once the orders to purge have gone out" {
  input = settings(until: "2022-06-01") + """
    delay 3 to 3 days
    contract birch signed 2015-03-01 keep 7 years
    amendment birch-term signed 2021-01-15 keep 1 year
    hold lee placed 2022-03-08
    contract cedar signed 2015-03-01 keep 7 years
    amendment cedar-term signed 2021-01-15 keep 1 year
    hold lee placed 2022-03-09
    """
  stdout = """
    Register on 2022-06-01

    DOCUMENT      LOCATION  STATUS
    birch         none      no stored copy, not certified: purging stopped for late hold lee
      birch-term  working   kept for late hold lee
    cedar         none      destroyed, certified on 2022-03-14
      cedar-term  none      destroyed, certified on 2022-03-14

    HOLD  FAMILY  PLACED      OUTCOME
    lee   birch   2022-03-08  TOO LATE: destruction began on 2022-03-05
    lee   cedar   2022-03-09  TOO LATE: destruction began on 2022-03-05

    """
  expect_output("", input, stdout)
}

test "a disposal is certified without a repository that's down, once the wait has passed" {
  input = settings(until: "2022-06-01") + """
    certify after 30 days
    outage offsite from 2022-01-01 through 2022-12-31
    contract acme signed 2019-03-01 keep 3 years
    amendment acme-prices signed 2021-01-15 keep 1 year
    """
  stdout = """
    Register on 2022-06-01

    DOCUMENT       LOCATION  STATUS
    acme           none      destroyed, certified on 2022-04-03 without a report from offsite
      acme-prices  none      destroyed, certified on 2022-04-03 without a report from offsite

    """
  expect_output("", input, stdout)
}

test "each family's wait runs from its own first report" {
  input = settings(until: "2022-04-03") + """
    certify after 30 days
    outage offsite from 2022-01-01 through 2022-12-31
    contract acme signed 2019-02-28 keep 3 years
    contract birch signed 2019-03-02 keep 3 years
    contract cedar signed 2019-03-01 keep 3 years
    """
  stdout = """
    Register on 2022-04-03

    DOCUMENT  LOCATION  STATUS
    acme      none      destroyed, certified on 2022-04-02 without a report from offsite
    birch     none      no stored copy, not certified: no report from offsite
    cedar     none      destroyed, certified on 2022-04-03 without a report from offsite

    """
  expect_output("", input, stdout)
}

test "a report that comes after the certificate doesn't change it" {
  input = settings(until: "2024-01-01") + """
    certify after 30 days
    outage working from 2022-01-01 through 2022-12-31
    contract dune signed 2015-03-01 keep 7 years
    amendment dune-term signed 2018-06-01 keep 1 year
    """
  stdout = """
    Register on 2024-01-01

    DOCUMENT     LOCATION  STATUS
    dune         none      destroyed, certified on 2022-04-03 without a report from working
      dune-term  none      destroyed, certified on 2022-04-03 without a report from working

    """
  expect_output("", input, stdout)
}

test "reports that come on the wait's last day make an ordinary certificate" {
  input = settings(until: "2020-12-31") + """
    certify after 6 days
    delay 3 to 3 days
    contract elm signed 2020-01-01 keep 10 days
    """
  stdout = """
    Register on 2020-12-31

    DOCUMENT  LOCATION  STATUS
    elm       none      destroyed, certified on 2020-01-24

    """
  expect_output("", input, stdout)
}

test "messages that were sent before the certificate still arrive" {
  input = settings(until: "2020-12-31") + """
    certify after 5 days
    delay 3 to 3 days
    contract elm signed 2020-01-01 keep 10 days
    """
  stdout = """
    2020-01-12 elm: office sends working the disposal order
    2020-01-15 elm: working gets the disposal order
    2020-01-15 elm: working sends office word that the family is destroyed at working
    2020-01-18 elm: office gets word that the family is destroyed at working
    2020-01-18 elm: office sends archive the order to purge
    2020-01-18 elm: office sends offsite the order to purge
    2020-01-21 elm: archive gets the order to purge
    2020-01-21 elm: archive sends office word that the family is destroyed at archive
    2020-01-21 elm: offsite gets the order to purge
    2020-01-21 elm: offsite sends office word that the family is destroyed at offsite
    2020-01-23 elm: office certifies the disposal
    2020-01-24 elm: office gets word that the family is destroyed at archive
    2020-01-24 elm: office gets word that the family is destroyed at offsite

    Register on 2020-12-31

    DOCUMENT  LOCATION  STATUS
    elm       none      destroyed, certified on 2020-01-23 without a report from archive, offsite

    """
  expect_output("--trace", input, stdout)
}

test "the office doesn't send a repeat that's due on the day of the certificate" {
  input = settings(until: "2020-12-31") + """
    certify after 14 days
    outage offsite from 2020-01-01 through 2020-06-30
    contract elm signed 2020-01-01 keep 10 days
    """
  stdout = """
    2020-01-12 elm: office sends working the disposal order
    2020-01-13 elm: working gets the disposal order
    2020-01-13 elm: working sends office word that the family is destroyed at working
    2020-01-14 elm: office gets word that the family is destroyed at working
    2020-01-14 elm: office sends archive the order to purge
    2020-01-14 elm: office sends offsite the order to purge
    2020-01-15 elm: archive gets the order to purge
    2020-01-15 elm: archive sends office word that the family is destroyed at archive
    2020-01-15 elm: offsite is down, and misses the order to purge
    2020-01-16 elm: office gets word that the family is destroyed at archive
    2020-01-21 elm: office sends offsite the order to purge
    2020-01-22 elm: offsite is down, and misses the order to purge
    2020-01-28 elm: office certifies the disposal

    Register on 2020-12-31

    DOCUMENT  LOCATION  STATUS
    elm       none      destroyed, certified on 2020-01-28 without a report from offsite

    """
  expect_output("--trace", input, stdout)
}

test "a late hold doesn't pause the wait" {
  input = settings(until: "2020-12-31") + """
    certify after 30 days
    contract elm signed 2020-01-01 keep 10 days
    matter lee placed 2020-01-13
    covers contract elm
    """
  stdout = """
    Register on 2020-12-31

    DOCUMENT  LOCATION  STATUS
    elm       none      destroyed, certified on 2020-02-13 without a report from archive, offsite

    HOLD  FAMILY  PLACED      OUTCOME
    lee   elm     2020-01-13  TOO LATE: destruction began on 2020-01-13

    MATTER  FAMILIES  SECURED  UNSECURED  LOST  GONE  RELEASED  STATUS
    lee     1         0        0          1     0     0         NOT SECURE

    """
  expect_output("", input, stdout)
}

test "an amendment isn't moved to its destruction while a hold races the disposal order" {
  input = settings(until: "2022-12-01") + """
    delay 1 to 9 days
    contract a signed 2019-03-01 keep 3 years
    amendment b signed 2020-03-04 keep 1 year
    matter m placed 2022-03-03
    covers contract a
    """
  stdout = """
    Matter m on 2022-12-01

    DOCUMENT  LOCATION  HELD FROM   FINDING
    a         none      2022-03-03  LOST on 2022-03-11, under the hold
      b       working   2022-03-03  UNSECURED: hold too late

    """
  expect_output("--seed 26 --matter m", input, stdout)
}

test "a move that waited for a hold is ordered on the day of the acknowledgment" {
  input = settings(until: "2022-12-01") + """
    outage archive from 2022-03-03 through 2022-03-04
    contract a signed 2019-03-01 keep 3 years
    amendment b signed 2020-03-04 keep 1 year
    hold h placed 2022-03-03
    """
  stdout = """
    2021-03-01 a: office sends working the order to move a
    2021-03-02 a: working gets the order to move a
    2021-03-02 a: working sends archive a copy of a
    2021-03-03 a: archive gets a copy of a
    2021-03-03 a: archive sends working a receipt for a
    2021-03-04 a: working gets a receipt for a
    2021-03-04 a: working sends office word that a has left working
    2021-03-05 a: office gets word that a has left working
    2022-03-02 a: office sends archive the disposal order
    2022-03-03 a: a reviewer places hold h
    2022-03-03 a: archive is down, and misses the disposal order
    2022-03-03 a: office sends archive hold h
    2022-03-04 a: archive is down, and misses hold h
    2022-03-10 a: office sends archive hold h
    2022-03-11 a: archive gets hold h
    2022-03-11 a: archive sends office an acknowledgment of hold h
    2022-03-12 a: office gets an acknowledgment of hold h
    2022-03-12 a: office sends working the order to move b
    2022-03-13 a: working gets the order to move b
    2022-03-13 a: working sends archive a copy of b
    2022-03-14 a: archive gets a copy of b
    2022-03-14 a: archive sends working a receipt for b
    2022-03-15 a: working gets a receipt for b
    2022-03-15 a: working sends office word that b has left working
    2022-03-16 a: office gets word that b has left working

    Register on 2022-12-01

    DOCUMENT  LOCATION  STATUS
    a         archive   kept for hold h
      b       archive   kept for hold h

    HOLD  FAMILY  PLACED      OUTCOME
    h     a       2022-03-03  acknowledged on 2022-03-12

    """
  expect_output("--trace", input, stdout)
}

test "a move only waits after a disposal order, and while the hold stands" {
  input = settings(until: "2022-12-01") + """
    outage offsite from 2022-01-01 through 2022-12-31
    contract racing signed 2015-03-01 keep 7 years
    amendment waits signed 2020-04-01 keep 1 year
    hold h placed 2022-03-10
    contract early signed 2015-03-01 keep 7 years
    amendment moves signed 2020-04-01 keep 1 year
    hold h placed 2022-03-02
    contract freed signed 2015-03-01 keep 7 years
    amendment resumes signed 2020-04-01 keep 1 year
    hold h placed 2022-03-10 released 2022-11-30
    """
  stdout = """
    Register on 2022-12-01

    DOCUMENT   LOCATION                     STATUS
    racing     offsite                      kept for hold h (not yet acknowledged)
      waits    working                      kept for hold h (not yet acknowledged)
    early      offsite                      kept for hold h (not yet acknowledged)
      moves    archive                      kept for hold h (not yet acknowledged)
    freed      offsite                      kept for hold h (not yet acknowledged)
      resumes  working (moving to archive)  kept for hold h (not yet acknowledged)

    HOLD  FAMILY  PLACED      OUTCOME
    h     racing  2022-03-10  not yet acknowledged
    h     early   2022-03-02  not yet acknowledged
    h     freed   2022-03-10  not yet acknowledged, released on 2022-11-30

    """
  expect_output("", input, stdout)
}

test "the contract goes on moving, so that the hold can be answered" {
  input = settings(until: "2022-12-01") + """
    outage offsite from 2022-02-01 through 2022-03-31
    contract a signed 2017-02-15 keep through 2022-03-01
    amendment b signed 2020-03-20 keep 1 year
    hold h placed 2022-03-10
    """
  stdout = """
    Register on 2022-12-01

    DOCUMENT  LOCATION  STATUS
    a         offsite   kept for hold h
      b       archive   kept for hold h

    HOLD  FAMILY  PLACED      OUTCOME
    h     a       2022-03-10  acknowledged on 2022-04-10

    """
  expect_output("", input, stdout)
}
