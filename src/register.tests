import random
import ./plan_reader

// Returns the register's rows for a plan of one family, with " | " between their cells.
fn rows_of(text: Str, seed: Int = 1) -> List<Text> {
  parsed = plan_reader.parse(text)
  var register = Register(parsed.until, parsed.matters)
  register.add(
    parsed.families[0],
    simulation.run(parsed, parsed.families[0], random.new(seed), (_, _) => {}),
  )
  (register.documents[1..] + register.holds[1..] + register.matter_rows()[1..]).map(
    row => row.join(" | ")
  )
}

// Disposal is due on 2021-01-02.
fn rows_on(date: Str, more_lines: Str = "") -> List<Text> {
  rows_of("""
    until {date}
    archive after 1 year
    offsite after 20 years
    contract acme signed 2010-01-01 keep 3 years
    amendment price signed 2020-06-01 keep through 2021-01-01
    {more_lines}
    """)
}

test "a contract is kept for its own retention period, and for its amendment's" {
  expect rows_on("2013-01-01") == [
    "acme | archive | kept for retention through 2013-01-01; retention of price through 2021-01-01",
    "  price | - | to be signed on 2020-06-01",
  ]
  expect rows_on("2021-01-01") == [
    "acme | archive | kept for retention of price through 2021-01-01",
    "  price | working | kept for retention through 2021-01-01",
  ]
}

test "a move shows every copy" {
  expect rows_on("2011-01-02")[0].starts_with("acme | working (moving to archive) |")
  expect rows_on("2011-01-03")[0].starts_with("acme | working and archive (moving to archive) |")
}

test "each stage of a disposal is shown" {
  expect rows_on("2021-01-02")[0] == "acme | archive | awaiting the disposal order"
  expect rows_on("2021-01-03") == [
    "acme | none | no stored copy, not certified: no report from working, archive, offsite",
    "  price | working | awaiting destruction, which began on 2021-01-03",
  ]
  expect rows_on("2021-01-06")[1] == "  price | none | destroyed, certified on 2021-01-06"
}

test "each stage of a hold is shown" {
  hold = "hold h placed 2021-01-02 released 2021-03-01"
  expect rows_on("2021-01-01", hold).size == 2
  expect rows_on("2021-01-03", hold)[1..] == [
    "  price | working | kept for hold h (not yet acknowledged)",
    "h | acme | 2021-01-02 | not yet acknowledged",
  ]
  expect rows_on("2021-02-28", hold)[1..]
    == ["  price | working | kept for hold h", "h | acme | 2021-01-02 | acknowledged on 2021-01-04"]
  expect rows_on("2021-03-01", hold)[1..] == [
    "  price | working | awaiting the disposal order",
    "h | acme | 2021-01-02 | acknowledged on 2021-01-04, released on 2021-03-01",
  ]
}

test "a late hold is shown as soon as it has lost, and keeps only what's left" {
  rows = rows_on(each("2021-01-03", "2021-01-04", "2030-01-01"), "hold h placed 2021-01-03")
  expect rows[2] == "h | acme | 2021-01-03 | TOO LATE: destruction began on 2021-01-03"
  expect rows[..2] == [
    "acme | none | no stored copy, not certified: purging stopped for late hold h",
    "  price | working | kept for late hold h",
  ]
}

// Destruction begins on 2022-03-03, and the amendment outlives its contract through an outage.
fn rows_after_outage(until: Str, holds: Str) -> List<Text> {
  rows_of("""
    until {until}
    archive after 2 years
    offsite after 5 years
    outage working from 2022-02-01 through 2023-02-28
    contract acme signed 2015-03-01 keep 7 years
    amendment acme-prices signed 2021-01-15 keep 1 year
    {holds}
    """)
}

test "a late hold keeps an amendment that has outlived its contract" {
  expect rows_after_outage("2024-01-01", "hold lee placed 2022-04-01") == [
    "acme | none | no stored copy, not certified: purging stopped for late hold lee",
    "  acme-prices | working | kept for late hold lee",
    "lee | acme | 2022-04-01 | TOO LATE: destruction began on 2022-03-03",
  ]
}

test "every late hold that stands is named, in the order of the holds table" {
  holds = """
    hold tax placed 2022-06-01
    hold lee placed 2022-04-01
    hold audit placed 2022-03-20 released 2022-05-01
    hold later placed 2024-01-02
    """
  too_late = "TOO LATE: destruction began on 2022-03-03"
  expect rows_after_outage("2024-01-01", holds) == [
    "acme | none | no stored copy, not certified: purging stopped for late hold lee; late hold tax",
    "  acme-prices | working | kept for late hold lee; late hold tax",
    "audit | acme | 2022-03-20 | {too_late}, released on 2022-05-01",
    "lee | acme | 2022-04-01 | {too_late}",
    "tax | acme | 2022-06-01 | {too_late}",
  ]
}

test "one late hold can hand over to another, and the purge follows the last release" {
  holds = """
    hold lee placed 2022-04-01 released 2023-09-01
    hold tax placed 2023-09-01 released 2023-11-01
    """
  too_late = "TOO LATE: destruction began on 2022-03-03"
  expect rows_after_outage("2024-01-01", holds) == [
    "acme | none | destroyed, certified on 2023-11-03",
    "  acme-prices | none | destroyed, certified on 2023-11-03",
    "lee | acme | 2022-04-01 | {too_late}, released on 2023-09-01",
    "tax | acme | 2023-09-01 | {too_late}, released on 2023-11-01",
  ]
}

test "a late hold doesn't stand on its release day" {
  expect rows_after_outage("2022-05-01", "hold lee placed 2022-04-01 released 2022-05-01") == [
    "acme | none | no stored copy, not certified: no report from working",
    "  acme-prices | working | awaiting destruction, which began on 2022-03-03",
    "lee | acme | 2022-04-01 | TOO LATE: destruction began on 2022-03-03, released on 2022-05-01",
  ]
}

test "the end of the wait doesn't certify a copy that's left in a silent repository" {
  wait = "certify after 30 days"
  expect rows_after_outage("2023-02-28", wait) == [
    "acme | none | no stored copy, not certified: no report from working",
    "  acme-prices | working | awaiting destruction, which began on 2022-03-03",
  ]
  expect rows_after_outage("2024-01-01", wait)[1]
    == "  acme-prices | none | destroyed, certified on 2023-03-05"
}

test "the end of the wait doesn't certify a copy that a late hold keeps" {
  lines = "certify after 30 days\nhold lee placed 2022-04-01"
  expect rows_after_outage("2024-01-01", lines)[1]
    == "  acme-prices | working | kept for late hold lee"
}

test "an overdue certificate waits only for the repositories that may have a copy" {
  lines = """
    certify after 5 days
    outage working from 2021-01-01 through 2021-01-31
    outage offsite from 2021-01-01 through 2021-12-31
    """
  expect rows_on("2021-02-02", lines)[1]
    == "  price | none | no stored copy, not certified: no report from working, offsite"
  expect rows_on(each("2021-02-03", "2030-01-01"), lines)[1]
    == "  price | none | destroyed, certified on 2021-02-03 without a report from offsite"
}

// The office hears of destruction on 2020-01-14, and the archive is down from the next day.
fn amendment_with_archive_age(days: Int) -> Text {
  rows_of("""
    until 2020-06-01
    archive after {days} days
    offsite after 20 years
    certify after 30 days
    outage archive from 2020-01-15 through 2020-12-31
    contract acme signed 2020-01-01 keep 10 days
    amendment price signed 2020-01-01 keep 10 days
    """)[1]
}

test "a move that comes due too late to be ordered doesn't hold up the certificate" {
  expect amendment_with_archive_age(each(13, 14, 43))
    == "  price | none | destroyed, certified on 2020-02-13 without a report from archive"
}

test "only the holds that stand are given as reasons, each by its own name" {
  holds = """
    hold first placed 2020-01-01
    hold second placed 2020-02-01 released 2020-03-01
    hold third placed 2020-04-01
    hold fourth placed 2020-05-01 released 2020-06-01
    """
  expect rows_on("2022-01-01", holds)[0] == "acme | archive | kept for hold first; hold third"
}

test "the member that's kept longest is the reason, whenever it was signed" {
  expect rows_on("2020-12-31", "amendment term signed 2020-07-01 keep 1 month") == [
    "acme | archive | kept for retention of price through 2021-01-01",
    "  price | working | kept for retention through 2021-01-01",
    "  term | working | kept for retention of price through 2021-01-01",
  ]
}

test "a transfer that's on its way can bring a document back, but only before the certificate" {
  family = """
    archive after 10 days
    offsite after 20 years
    delay 1 to 9 days
    contract acme signed 2020-01-01 keep 0 days
    amendment price signed 2020-01-01 keep 9 days
    """
  rows =
    ["2020-01-19", "2020-01-20", "2020-03-01"].map(date => rows_of("until {date}\n{family}", 13)[1])
  expect rows[0].starts_with("  price | none | no stored copy, not certified")
  expect rows[1].starts_with("  price | archive | awaiting destruction")
  expect rows[2].starts_with("  price | none | destroyed, certified")
}

test "a document that's due in the archive and offsite on one day passes through the archive" {
  family =
    "archive after 5 years\noffsite after 60 months\ncontract acme signed 2010-01-01 keep 9 years"
  expect rows_of("until 2015-01-01\n{family}")[0].starts_with("acme | working |")
  expect rows_of("until 2015-01-04\n{family}")[0].starts_with("acme | archive |")
  expect rows_of("until 2015-01-09\n{family}")[0].starts_with("acme | offsite |")
}

// The matter's row, after its name. Its counts are of families, and then of documents that are
// secured, unsecured, lost, gone and released.
fn matter_on(date: Str, when: Str, from: Str) -> Text {
  rows = rows_on(date, "matter m placed {when}\ncovers contract acme {from}")
  rows.last()?.strip_prefix("m | ")?.replace(" | ", " ") else ""
}

test matter_on {
  "2019-12-31", "2020-01-01", ""                     => ""
  "2020-01-01", "2020-01-01", "from 2020-01-02"      => "0 0 0 0 0 0 nothing held"
  "2020-01-02", "2020-01-01", ""                     => "1 0 1 0 0 0 NOT SECURE"
  "2020-05-31", "2020-01-01", ""                     => "1 1 0 0 0 0 secure"
  "2020-06-01", "2020-01-01 released 2020-06-02", "" => "1 2 0 0 0 0 secure"
  "2020-06-02", "2020-01-01 released 2020-06-02", "" => "1 0 0 0 0 2 released on 2020-06-02"
  "2030-01-01", "2020-01-01 released 2020-06-02", "" => "1 0 0 0 2 0 released on 2020-06-02"
  "2030-01-01", "2021-01-03", ""                     => "1 0 1 1 0 0 NOT SECURE"
  "2030-01-01", "2021-01-03 released 2021-01-03", "" => "1 0 0 0 2 0 released on 2021-01-03"
  "2030-01-01", "2021-01-03 released 2021-01-04", "" => "1 0 0 1 1 0 released on 2021-01-04"
  "2030-01-01", "2021-01-04", ""                     => "1 0 1 0 1 0 NOT SECURE"
  "2030-01-01", "2021-01-05", ""                     => "1 0 0 1 1 0 NOT SECURE"
  "2030-01-01", "2021-01-06", ""                     => "1 0 0 0 2 0 nothing held"
}
