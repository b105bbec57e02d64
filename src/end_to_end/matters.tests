// A matter's row in the register, and what `--matter` prints.
import server/scenarios { CommandResult, run_command }
import /src/main { expect_output, settings, with_tool }

const matter_example: Str = embed "../../examples/matters.plan"
const matter_example_register: Str = embed "../../examples/matters.register"

with scenarios

test "the register ends with a row that sums up the matter" {
  expect_output("", matter_example, matter_example_register)
}

test "each matter that's placed so far has a row, in the plan's order" {
  input = settings(until: "2024-01-01") + """
    matter tax placed 2023-05-01 released 2023-09-01
      covers party bank
    matter lee placed 2023-05-01
      covers contract birch from 2023-08-01
      covers party acme from 2023-06-01
      covers contract acme-supply
      covers contract elm from 2024-02-01
    contract acme-supply signed 2020-01-10 keep 10 years
      party acme
      party bank
      amendment acme-prices signed 2022-06-01 keep 2 years
      hold audit placed 2023-05-01
    contract birch signed 2016-07-01 keep 7 years
      party acme
    contract cedar signed 2016-07-01 keep 7 years
      party acme-east
    matter later placed 2024-01-02
      covers party acme
    matter old placed 2023-12-01
      covers contract cedar
    contract elm signed 2023-01-01 keep 7 years
    """
  stdout = """
    Register on 2024-01-01

    DOCUMENT       LOCATION  STATUS
    acme-supply    archive   kept for hold audit; hold lee; retention through 2030-01-10
      acme-prices  working   kept for hold audit; hold lee; retention through 2024-06-01; retention of acme-supply through 2030-01-10
    birch          offsite   kept for hold lee
    cedar          none      destroyed, certified on 2023-07-06
    elm            working   kept for retention through 2030-01-01

    HOLD   FAMILY       PLACED      OUTCOME
    audit  acme-supply  2023-05-01  acknowledged on 2023-05-03
    tax    acme-supply  2023-05-01  acknowledged on 2023-05-03, released on 2023-09-01
    lee    acme-supply  2023-05-01  acknowledged on 2023-05-03
    lee    birch        2023-06-01  acknowledged on 2023-06-03
    old    cedar        2023-12-01  TOO LATE: destruction began on 2023-07-03

    MATTER  FAMILIES  SECURED  UNSECURED  LOST  GONE  RELEASED  STATUS
    tax     1         0        0          0     0     2         released on 2023-09-01
    lee     2         3        0          0     0     0         secure
    old     1         0        0          0     1     0         nothing held

    """
  stderr =
    "holds: line 19: the party `Acme` looks like `acme` on line 12, but is typed differently\n"
  with_tool(() => {
    expect run_command("", input: input) == CommandResult { stdout }
    expect run_command("", input: input.replace("acme-east", "Acme"))
      == CommandResult { exit_code: 1, stderr }
  })
}

test "a matter's report has a finding for each signed document that it holds" {
  stdout = """
    Matter lee on 2022-06-01

    DOCUMENT       LOCATION  HELD FROM   FINDING
    acme           archive   2022-03-05  secured on 2022-03-11
      acme-prices  working   2022-03-05  secured on 2022-03-11
    birch          none      2022-03-05  LOST on 2022-03-05, under the hold
      birch-term   working   2022-03-05  UNSECURED: hold too late
    cedar          none      2022-03-05  gone on 2022-03-04, before the hold
    dune           working   2022-05-30  UNSECURED: hold not yet acknowledged

    """
  expect_output("--matter lee", matter_example, stdout)
}

test "a loss is still reported once the matter is released" {
  input = matter_example
    .replace("until 2022-06-01", "until 2023-01-01")
    .replace("placed 2022-03-05", "placed 2022-03-05 released 2022-09-01")
  stdout = """
    Matter lee on 2023-01-01

    DOCUMENT       LOCATION  HELD FROM   FINDING
    acme           archive   2022-03-05  released
      acme-prices  working   2022-03-05  released
    birch          none      2022-03-05  LOST on 2022-03-05, under the hold
      birch-term   none      2022-03-05  gone on 2022-09-04, after release
    cedar          none      2022-03-05  gone on 2022-03-04, before the hold
    dune           working   2022-05-30  released

    """
  expect_output("--matter lee", input, stdout)
}

test "the last erasure counts even if it ends a move, and a copy in transit may still arrive" {
  input = settings(until: "2023-06-01") + """
    delay 3 to 3 days
    outage working from 2022-03-11 through 2022-03-11
    outage archive from 2023-03-11 through 2023-03-11
    contract fir signed 2015-03-01 keep 7 years
      amendment fir-term signed 2020-03-04 keep 1 year
    contract gum signed 2016-03-01 keep 7 years
      amendment gum-term signed 2021-03-07 keep 1 year
    matter lee placed 2022-03-12
      covers contract fir
      covers contract gum from 2023-03-09
    """
  stdout = """
    Matter lee on 2023-06-01

    DOCUMENT    LOCATION  HELD FROM   FINDING
    fir         none      2022-03-12  gone on 2022-03-05, before the hold
      fir-term  none      2022-03-12  LOST on 2022-03-13, under the hold
    gum         none      2023-03-09  gone on 2023-03-05, before the hold
      gum-term  archive   2023-03-09  UNSECURED: hold too late

    """
  expect_output("--matter lee", input, stdout)
}

test "a matter's trace leaves out a family that it's yet to hold" {
  input = settings(until: "2020-12-31") + """
    contract acme signed 2020-01-01 keep 10 days
    contract birch signed 2020-01-01 keep 10 days
    matter lee placed 2020-01-12
      covers contract birch
      covers contract acme from 2021-01-01
    """
  stdout = """
    2020-01-12 birch: a reviewer places hold lee
    2020-01-12 birch: office sends working hold lee
    2020-01-13 birch: working gets hold lee
    2020-01-13 birch: working sends office an acknowledgment of hold lee
    2020-01-14 birch: office gets an acknowledgment of hold lee

    Matter lee on 2020-12-31

    DOCUMENT  LOCATION  HELD FROM   FINDING
    birch     working   2020-01-12  secured on 2020-01-14

    """
  expect_output("--trace --matter lee", input, stdout)
}

test "a matter that's yet to be placed has only its headings" {
  stdout = "Matter lee on 2022-03-04\n\nDOCUMENT  LOCATION  HELD FROM  FINDING\n"
  expect_output("--matter lee --until 2022-03-04", matter_example, stdout)
}

const hold_and_later_matter = settings(until: "2022-12-01") + """
  contract acme signed 2019-03-01 keep 7 years
  hold audit placed 2020-01-01
  matter lee placed 2022-12-02
  covers contract acme

  """

test "a matter that's yet to be placed shows no typed hold, in a plan with CR LF" {
  stdout = "Matter lee on 2022-12-01\n\nDOCUMENT  LOCATION  HELD FROM  FINDING\n"
  expect_output("--matter lee", hold_and_later_matter.replace("\n", "\r\n"), stdout)
}

test "a typed hold's name is an unknown matter" {
  with_tool(() => {
    expect run_command("--matter audit", input: hold_and_later_matter)
      == CommandResult { exit_code: 2, stderr: "holds: the plan has no matter `audit`\n" }
  })
}

test "an unknown matter exits with 2, unless the plan has a mistake" {
  with_tool(() => {
    expect run_command("--trace --matter Lee", input: matter_example)
      == CommandResult { exit_code: 2, stderr: "holds: the plan has no matter `Lee`\n" }
    expect run_command("plan --matter tax-audit").exit_code == 2
    expect run_command("--matter lee", input: "until").exit_code == 1
  })
}
