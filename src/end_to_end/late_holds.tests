// What a hold can still stop once destruction has begun (rule 8).
import server/scenarios
import /src/main { expect_output, settings }

with scenarios

test "a late hold stops the order that's due on its day, and its release sends it" {
  input = """
    until 2020-12-31
    archive after 1 year
    offsite after 12 months
    contract dune signed 2020-01-01 keep 10 days
    hold lee placed 2020-01-14 released 2020-02-01
    """
  stdout = """
    2020-01-12 dune: office sends working the disposal order
    2020-01-13 dune: working gets the disposal order
    2020-01-13 dune: working sends office word that the family is destroyed at working
    2020-01-14 dune: a reviewer places hold lee
    2020-01-14 dune: office gets word that the family is destroyed at working
    2020-02-01 dune: a reviewer releases hold lee
    2020-02-01 dune: office sends archive the order to purge
    2020-02-01 dune: office sends offsite the order to purge
    2020-02-02 dune: archive gets the order to purge
    2020-02-02 dune: archive sends office word that the family is destroyed at archive
    2020-02-02 dune: offsite gets the order to purge
    2020-02-02 dune: offsite sends office word that the family is destroyed at offsite
    2020-02-03 dune: office gets word that the family is destroyed at archive
    2020-02-03 dune: office gets word that the family is destroyed at offsite
    2020-02-03 dune: office certifies the disposal

    Register on 2020-12-31

    DOCUMENT  LOCATION  STATUS
    dune      none      destroyed, certified on 2020-02-03

    HOLD  FAMILY  PLACED      OUTCOME
    lee   dune    2020-01-14  TOO LATE: destruction began on 2020-01-13, released on 2020-02-01

    """
  expect_output("--trace", input, stdout)
}

test "a late hold saves nothing once the orders to purge have gone out" {
  input = settings(until: "2022-06-01") + """
    delay 3 to 3 days
    contract birch signed 2015-03-01 keep 7 years
    amendment birch-term signed 2021-01-15 keep 1 year
    hold lee placed 2022-03-08
    contract cedar signed 2015-03-01 keep 7 years
    amendment cedar-term signed 2021-01-15 keep 1 year
    hold lee placed 2022-03-09
    """
  stdout = """
    Register on 2022-06-01

    DOCUMENT      LOCATION  STATUS
    birch         none      no stored copy, not certified: purging stopped for late hold lee
      birch-term  working   kept for late hold lee
    cedar         none      destroyed, certified on 2022-03-14
      cedar-term  none      destroyed, certified on 2022-03-14

    HOLD  FAMILY  PLACED      OUTCOME
    lee   birch   2022-03-08  TOO LATE: destruction began on 2022-03-05
    lee   cedar   2022-03-09  TOO LATE: destruction began on 2022-03-05

    """
  expect_output("", input, stdout)
}
