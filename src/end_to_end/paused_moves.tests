// The pause in amendments' moves while a hold races a disposal order (rule 14).
import server/scenarios
import /src/main { expect_output, settings }

with scenarios

test "an amendment isn't moved to its destruction while a hold races the disposal order" {
  input = settings(until: "2022-12-01") + """
    delay 1 to 9 days
    contract a signed 2019-03-01 keep 3 years
    amendment b signed 2020-03-04 keep 1 year
    matter m placed 2022-03-03
    covers contract a
    """
  stdout = """
    Matter m on 2022-12-01

    DOCUMENT  LOCATION  HELD FROM   FINDING
    a         none      2022-03-03  LOST on 2022-03-11, under the hold
      b       working   2022-03-03  UNSECURED: hold too late

    """
  expect_output("--seed 26 --matter m", input, stdout)
}

test "a move that was paused for a hold is ordered on the day of the acknowledgment" {
  input = settings(until: "2022-12-01") + """
    outage archive from 2022-03-03 through 2022-03-04
    contract a signed 2019-03-01 keep 3 years
    amendment b signed 2020-03-04 keep 1 year
    hold h placed 2022-03-03
    """
  stdout = """
    2021-03-01 a: office sends working the order to move a
    2021-03-02 a: working gets the order to move a
    2021-03-02 a: working sends archive a copy of a
    2021-03-03 a: archive gets a copy of a
    2021-03-03 a: archive sends working a receipt for a
    2021-03-04 a: working gets a receipt for a
    2021-03-04 a: working sends office word that a has left working
    2021-03-05 a: office gets word that a has left working
    2022-03-02 a: office sends archive the disposal order
    2022-03-03 a: a reviewer places hold h
    2022-03-03 a: archive is down, and misses the disposal order
    2022-03-03 a: office sends archive hold h
    2022-03-04 a: archive is down, and misses hold h
    2022-03-10 a: office sends archive hold h
    2022-03-11 a: archive gets hold h
    2022-03-11 a: archive sends office an acknowledgment of hold h
    2022-03-12 a: office gets an acknowledgment of hold h
    2022-03-12 a: office sends working the order to move b
    2022-03-13 a: working gets the order to move b
    2022-03-13 a: working sends archive a copy of b
    2022-03-14 a: archive gets a copy of b
    2022-03-14 a: archive sends working a receipt for b
    2022-03-15 a: working gets a receipt for b
    2022-03-15 a: working sends office word that b has left working
    2022-03-16 a: office gets word that b has left working

    Register on 2022-12-01

    DOCUMENT  LOCATION  STATUS
    a         archive   kept for hold h
      b       archive   kept for hold h

    HOLD  FAMILY  PLACED      OUTCOME
    h     a       2022-03-03  acknowledged on 2022-03-12

    """
  expect_output("--trace", input, stdout)
}

test "a move is only paused after a disposal order, and while the hold stands" {
  input = settings(until: "2022-12-01") + """
    outage offsite from 2022-01-01 through 2022-12-31
    contract racing signed 2015-03-01 keep 7 years
    amendment waits signed 2020-04-01 keep 1 year
    hold h placed 2022-03-10
    contract early signed 2015-03-01 keep 7 years
    amendment moves signed 2020-04-01 keep 1 year
    hold h placed 2022-03-02
    contract freed signed 2015-03-01 keep 7 years
    amendment resumes signed 2020-04-01 keep 1 year
    hold h placed 2022-03-10 released 2022-11-30
    """
  stdout = """
    Register on 2022-12-01

    DOCUMENT   LOCATION                     STATUS
    racing     offsite                      kept for hold h (not yet acknowledged)
      waits    working                      kept for hold h (not yet acknowledged)
    early      offsite                      kept for hold h (not yet acknowledged)
      moves    archive                      kept for hold h (not yet acknowledged)
    freed      offsite                      kept for hold h (not yet acknowledged)
      resumes  working (moving to archive)  kept for hold h (not yet acknowledged)

    HOLD  FAMILY  PLACED      OUTCOME
    h     racing  2022-03-10  not yet acknowledged
    h     early   2022-03-02  not yet acknowledged
    h     freed   2022-03-10  not yet acknowledged, released on 2022-11-30

    """
  expect_output("", input, stdout)
}

test "a contract moves while its amendments are paused, so that the hold can be answered" {
  input = settings(until: "2022-12-01") + """
    outage offsite from 2022-02-01 through 2022-03-31
    contract a signed 2017-02-15 keep through 2022-03-01
    amendment b signed 2020-03-20 keep 1 year
    hold h placed 2022-03-10
    """
  stdout = """
    Register on 2022-12-01

    DOCUMENT  LOCATION  STATUS
    a         offsite   kept for hold h
      b       archive   kept for hold h

    HOLD  FAMILY  PLACED      OUTCOME
    h     a       2022-03-10  acknowledged on 2022-04-10

    """
  expect_output("", input, stdout)
}

test "a disposal order that an earlier hold beat still pauses moves under a later one" {
  input = settings(until: "2023-12-01") + """
    outage archive from 2022-03-03 through 2022-03-03
    outage archive from 2023-01-01 through 2023-12-31
    contract a signed 2019-03-01 keep 3 years
    amendment waits signed 2021-02-01 keep 1 year
    hold first placed 2022-03-03
    hold second placed 2023-01-10
    contract b signed 2019-03-01 keep 3 years
    amendment moves signed 2021-02-01 keep 1 year
    hold first placed 2022-03-02
    hold second placed 2023-01-10
    """
  stdout = """
    Register on 2023-12-01

    DOCUMENT  LOCATION                     STATUS
    a         archive                      kept for hold first; hold second (not yet acknowledged)
      waits   working                      kept for hold first; hold second (not yet acknowledged)
    b         archive                      kept for hold first; hold second (not yet acknowledged)
      moves   working (moving to archive)  kept for hold first; hold second (not yet acknowledged)

    HOLD    FAMILY  PLACED      OUTCOME
    first   a       2022-03-03  acknowledged on 2022-03-05
    second  a       2023-01-10  not yet acknowledged
    first   b       2022-03-02  acknowledged on 2022-03-11
    second  b       2023-01-10  not yet acknowledged

    """
  expect_output("", input, stdout)
}
