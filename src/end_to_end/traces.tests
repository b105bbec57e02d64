// How `--trace` words what happens.
import server/scenarios { run_command }
import /src/main { expect_output, with_tool }

with scenarios

test "a trace tells how an order and a hold chased a moving contract" {
  input = """
    until 2030-01-01
    archive after 1 day
    offsite after 9 years
    contract acme signed 2020-01-01 keep 1 day
    hold h placed 2020-01-04 released 2020-01-06
    """
  story = """
    2020-01-02 acme: office sends working the order to move acme
    2020-01-03 acme: working gets the order to move acme
    2020-01-03 acme: working sends archive a copy of acme
    2020-01-03 acme: office sends working the disposal order
    2020-01-04 acme: a reviewer places hold h
    2020-01-04 acme: archive gets a copy of acme
    2020-01-04 acme: archive sends working a receipt for acme
    2020-01-04 acme: working gets the disposal order
    2020-01-04 acme: working sends archive the disposal order
    2020-01-04 acme: office sends working hold h
    2020-01-05 acme: working gets a receipt for acme
    2020-01-05 acme: working sends office word that acme has left working
    2020-01-05 acme: archive gets the disposal order
    2020-01-05 acme: archive sends office word that the family is destroyed at archive
    2020-01-05 acme: working gets hold h
    2020-01-05 acme: working sends archive hold h
    """
  with_tool(() => {
    output = run_command("--trace", input: input).stdout
    expect output.starts_with(story)
    expect output.contains("2020-01-08 acme: office certifies the disposal\n\nRegister on")
  })
}

test "a trace says why an order was refused, and when a hold overtook the contract" {
  // The archive misses the transfer, so the order and the hold both get there first.
  input = """
    until 2030-01-01
    archive after 1 day
    offsite after 20 years
    outage archive from 2020-01-04 through 2020-01-04
    contract acme signed 2020-01-01 keep 1 day
    hold h placed 2020-01-04
    """
  with_tool(() => {
    output = run_command("--trace", input: input).stdout
    expect output.contains("2020-01-05 acme: archive refuses it: the document hasn't arrived\n")
    expect output.contains("2020-01-06 acme: archive records it, and waits for the contract\n")
    expect output.contains("acme      archive   kept for hold h\n")
  })
}

test "a trace ends on the register's date, even while a hold waits for the contract" {
  input = """
    until 2020-01-07
    archive after 1 day
    offsite after 20 years
    outage archive from 2020-01-04 through 2020-01-04
    contract acme signed 2020-01-01 keep 1 day
    hold h placed 2020-01-04
    """
  stdout = """
    2020-01-02 acme: office sends working the order to move acme
    2020-01-03 acme: working gets the order to move acme
    2020-01-03 acme: working sends archive a copy of acme
    2020-01-03 acme: office sends working the disposal order
    2020-01-04 acme: a reviewer places hold h
    2020-01-04 acme: archive is down, and misses a copy of acme
    2020-01-04 acme: working gets the disposal order
    2020-01-04 acme: working sends archive the disposal order
    2020-01-04 acme: office sends working hold h
    2020-01-05 acme: archive gets the disposal order
    2020-01-05 acme: archive refuses it: the document hasn't arrived
    2020-01-05 acme: working gets hold h
    2020-01-05 acme: working sends archive hold h
    2020-01-06 acme: archive gets hold h
    2020-01-06 acme: archive records it, and waits for the contract

    Register on 2020-01-07

    DOCUMENT  LOCATION                     STATUS
    acme      working (moving to archive)  kept for hold h (not yet acknowledged)

    HOLD  FAMILY  PLACED      OUTCOME
    h     acme    2020-01-04  not yet acknowledged

    """
  expect_output("--trace", input, stdout)
}
