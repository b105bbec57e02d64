// Certifying without the last reports, under `certify after` (rules 11 and 12).
import server/scenarios
import /src/main { expect_output, settings }

with scenarios

test "a disposal is certified without a repository that's down, once the wait has passed" {
  input = settings(until: "2022-06-01") + """
    certify after 30 days
    outage offsite from 2022-01-01 through 2022-12-31
    contract acme signed 2019-03-01 keep 3 years
    amendment acme-prices signed 2021-01-15 keep 1 year
    """
  stdout = """
    Register on 2022-06-01

    DOCUMENT       LOCATION  STATUS
    acme           none      destroyed, certified on 2022-04-03 without a report from offsite
      acme-prices  none      destroyed, certified on 2022-04-03 without a report from offsite

    """
  expect_output("", input, stdout)
}

test "each family's wait runs from its own first report" {
  input = settings(until: "2022-04-03") + """
    certify after 30 days
    outage offsite from 2022-01-01 through 2022-12-31
    contract acme signed 2019-02-28 keep 3 years
    contract birch signed 2019-03-02 keep 3 years
    contract cedar signed 2019-03-01 keep 3 years
    """
  stdout = """
    Register on 2022-04-03

    DOCUMENT  LOCATION  STATUS
    acme      none      destroyed, certified on 2022-04-02 without a report from offsite
    birch     none      no stored copy, not certified: no report from offsite
    cedar     none      destroyed, certified on 2022-04-03 without a report from offsite

    """
  expect_output("", input, stdout)
}

test "a late hold doesn't pause the wait" {
  input = settings(until: "2020-12-31") + """
    certify after 30 days
    contract elm signed 2020-01-01 keep 10 days
    matter lee placed 2020-01-13
    covers contract elm
    """
  stdout = """
    Register on 2020-12-31

    DOCUMENT  LOCATION  STATUS
    elm       none      destroyed, certified on 2020-02-13 without a report from archive, offsite

    HOLD  FAMILY  PLACED      OUTCOME
    lee   elm     2020-01-13  TOO LATE: destruction began on 2020-01-13

    MATTER  FAMILIES  SECURED  UNSECURED  LOST  GONE  RELEASED  STATUS
    lee     1         0        0          1     0     0         NOT SECURE

    """
  expect_output("", input, stdout)
}

test "reports that come on the wait's last day make an ordinary certificate" {
  input = settings(until: "2020-12-31") + """
    certify after 6 days
    delay 3 to 3 days
    contract elm signed 2020-01-01 keep 10 days
    """
  stdout = """
    Register on 2020-12-31

    DOCUMENT  LOCATION  STATUS
    elm       none      destroyed, certified on 2020-01-24

    """
  expect_output("", input, stdout)
}

test "reports that are on their way arrive after the certificate, and don't change it" {
  input = settings(until: "2020-12-31") + """
    certify after 5 days
    delay 3 to 3 days
    contract elm signed 2020-01-01 keep 10 days
    """
  stdout = """
    2020-01-12 elm: office sends working the disposal order
    2020-01-15 elm: working gets the disposal order
    2020-01-15 elm: working sends office word that the family is destroyed at working
    2020-01-18 elm: office gets word that the family is destroyed at working
    2020-01-18 elm: office sends archive the order to purge
    2020-01-18 elm: office sends offsite the order to purge
    2020-01-21 elm: archive gets the order to purge
    2020-01-21 elm: archive sends office word that the family is destroyed at archive
    2020-01-21 elm: offsite gets the order to purge
    2020-01-21 elm: offsite sends office word that the family is destroyed at offsite
    2020-01-23 elm: office certifies the disposal
    2020-01-24 elm: office gets word that the family is destroyed at archive
    2020-01-24 elm: office gets word that the family is destroyed at offsite

    Register on 2020-12-31

    DOCUMENT  LOCATION  STATUS
    elm       none      destroyed, certified on 2020-01-23 without a report from archive, offsite

    """
  expect_output("--trace", input, stdout)
}

test "a certificate stays as it is when the silent repository is up again" {
  input = settings(until: "2024-01-01") + """
    certify after 30 days
    outage working from 2022-01-01 through 2022-12-31
    contract dune signed 2015-03-01 keep 7 years
    amendment dune-term signed 2018-06-01 keep 1 year
    """
  stdout = """
    Register on 2024-01-01

    DOCUMENT     LOCATION  STATUS
    dune         none      destroyed, certified on 2022-04-03 without a report from working
      dune-term  none      destroyed, certified on 2022-04-03 without a report from working

    """
  expect_output("", input, stdout)
}

test "the office doesn't send a repeat that's due on the day of the certificate" {
  input = settings(until: "2020-12-31") + """
    certify after 14 days
    outage offsite from 2020-01-01 through 2020-06-30
    contract elm signed 2020-01-01 keep 10 days
    """
  stdout = """
    2020-01-12 elm: office sends working the disposal order
    2020-01-13 elm: working gets the disposal order
    2020-01-13 elm: working sends office word that the family is destroyed at working
    2020-01-14 elm: office gets word that the family is destroyed at working
    2020-01-14 elm: office sends archive the order to purge
    2020-01-14 elm: office sends offsite the order to purge
    2020-01-15 elm: archive gets the order to purge
    2020-01-15 elm: archive sends office word that the family is destroyed at archive
    2020-01-15 elm: offsite is down, and misses the order to purge
    2020-01-16 elm: office gets word that the family is destroyed at archive
    2020-01-21 elm: office sends offsite the order to purge
    2020-01-22 elm: offsite is down, and misses the order to purge
    2020-01-28 elm: office certifies the disposal

    Register on 2020-12-31

    DOCUMENT  LOCATION  STATUS
    elm       none      destroyed, certified on 2020-01-28 without a report from offsite

    """
  expect_output("--trace", input, stdout)
}

test "a disposal stays open past the wait if a copy was last heard of in a silent repository" {
  input = settings(until: "2022-12-01") + """
    certify after 30 days
    outage working from 2022-02-01 through 2022-12-31
    contract left signed 2015-03-01 keep 7 years
    amendment behind signed 2021-01-15 keep 1 year
    contract clear signed 2015-03-01 keep 7 years
    """
  stdout = """
    Register on 2022-12-01

    DOCUMENT  LOCATION  STATUS
    left      none      no stored copy, not certified: no report from working
      behind  working   awaiting destruction, which began on 2022-03-03
    clear     none      destroyed, certified on 2022-04-03 without a report from working

    """
  expect_output("", input, stdout)
}

test "a disposal stays open past the wait if a move to a silent repository was ordered" {
  input = settings(until: "2022-12-01") + """
    certify after 30 days
    outage offsite from 2022-01-01 through 2022-12-31
    outage archive from 2022-03-04 through 2022-12-31
    contract ordered signed 2020-03-03 keep through 2022-03-01
    contract unordered signed 2020-03-04 keep through 2022-03-01
    """
  stdout = """
    Register on 2022-12-01

    DOCUMENT   LOCATION  STATUS
    ordered    none      no stored copy, not certified: no report from archive, offsite
    unordered  none      destroyed, certified on 2022-04-03 without a report from archive, offsite

    """
  expect_output("", input, stdout)
}
