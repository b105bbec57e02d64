import ./dates
import ./plan_reader
import ./protocol { Site }

fn day(date: Str) -> Day { dates.parse(date) else panic("not a date") }

// Runs a family whose disposal is due on 2021-01-02, when its contract is in the archive.
fn run_until(until: Str, more_lines: Str, seed: Int = 1) -> Cluster {
  parsed = plan_reader.parse("""
    until {until}
    archive after 1 year
    offsite after 20 years
    contract acme signed 2010-01-01 keep 3 years
    amendment price signed 2020-06-01 keep through 2021-01-01
    {more_lines}
    """)
  run(parsed, parsed.families[0], random.new(seed), (_, _) => {})
}

test "a move takes a day for the order, the transfer and the receipt" {
  expect run_until("2000-01-01", "").copies(0) == [:working]
  expect run_until("2011-01-02", "").copies(0) == [:working]
  expect run_until("2011-01-03", "").copies(0) == [:working, :archive]
  expect run_until("2011-01-04", "").copies(0) == [:archive]
}

test "a family outlasts its contract's own retention, and is then destroyed everywhere" {
  kept = run_until("2021-01-02", "")
  expect kept.copies(0) == [:archive] and kept.copies(1) == [:working]

  ended = run_until("2030-01-01", "")
  expect ended.archive.destroyed_on == day("2021-01-03")
  expect ended.office.certified_on == day("2021-01-06")
}

test "on a reliable network a hold is in time until the day that the order is written" {
  in_time = run_until("2030-01-01", "hold h placed 2021-01-02")
  expect in_time.office.holds[0].answer == :acknowledged(day("2021-01-04"))
  expect in_time.copies(0) == [:archive] and in_time.copies(1) == [:archive]

  late = run_until("2030-01-01", "hold h placed 2021-01-03")
  expect late.office.holds[0].answer == :too_late(day("2021-01-04"))
}

test "a hold beats an order that an outage swallowed" {
  cluster = run_until(
    "2030-01-01",
    """
      outage archive from 2021-01-03 through 2021-01-04
      hold h placed 2021-01-05
      """,
  )
  expect cluster.office.holds[0].answer == :acknowledged(day("2021-01-07"))
  expect cluster.copies(0) == [:archive]
}

test "a certificate waits for a repository that's down" {
  outage = "outage working from 2021-01-01 through 2021-12-31"
  waiting = run_until("2021-12-31", outage)
  expect waiting.copies(0) == [] and waiting.copies(1) == [:working]
  expect waiting.office.certified_on is none
  expect run_until("2022-01-09", outage).office.certified_on is not none
}

// The days on which the office sends an order, while one repository is down. The contract is in
// the archive, and its disposal is due on 01-02.
fn sending_days(down: Site, more_lines: Str, is_order: fn(Message) -> Bool) -> List<Text> {
  parsed = plan_reader.parse("""
    until 2021-01-20
    archive after 1 year
    offsite after 20 years
    outage {down.name} from 2021-01-01 through 2021-12-31
    contract acme signed 2010-01-01 keep through 2021-01-01
    {more_lines}
    """)
  var days = List<Text>()
  _ = run(parsed, parsed.families[0], random.new(1), (today, event) => {
    if event is :posted(none, message, _) and is_order(message) {
      days.push(dates.format(today)[5..])
    }
  })

  days
}

fn purge_days(hold: Str) -> List<Text> {
  sending_days(:working, hold, message => message is :request(:working, :purge))
}

test purge_days {
  ""                         => ["01-04", "01-11", "01-18"]
  "hold h placed 2021-01-04" => []
  "hold h placed 2021-01-11" => ["01-04"]
  "hold h placed 2021-01-12" => ["01-04", "01-11"]
  "hold h placed 2021-01-05 released 2021-01-06" => ["01-04", "01-06", "01-13", "01-20"]
  "hold h placed 2021-01-05 released 2021-01-05" => ["01-04", "01-11", "01-18"]
  "hold h placed 2021-01-11 released 2021-01-11" => ["01-04", "01-11", "01-18"]
}

fn move_days(hold: Str) -> List<Text> {
  lines = "amendment price signed 2020-01-04 keep 1 day\n{hold}"
  sending_days(:archive, lines, message => message is :request(_, :move(1)))
}

test move_days {
  ""                         => ["01-04", "01-11", "01-18"]
  "hold h placed 2021-01-02" => ["01-04", "01-11", "01-18"]
  "hold h placed 2021-01-04" => []
  "hold h placed 2021-01-11" => ["01-04"]
  "hold h placed 2021-01-05 released 2021-01-06" => ["01-04", "01-06", "01-13", "01-20"]
  "hold h placed 2021-01-11 released 2021-01-11" => ["01-04", "01-11", "01-18"]
}

test "one hold can hand over to another on the same day, whatever is lost" (seed: u16) {
  cluster = run_until(
    "2040-12-31",
    """
      lose 40%
      duplicate 30%
      delay 1 to 30 days
      hold second placed 2025-01-01
      hold first placed 2020-01-01 released 2025-01-01
      """,
    seed,
  )
  expect cluster.office.holds.map(hold => hold.is_released) == [true, false]
  expect cluster.office.holds.all(hold => hold.answer is :acknowledged(_))
  expect cluster.copies(0) == [:offsite] and not cluster.copies(1).is_empty()
}

test "a close race goes both ways, and the answer always matches what happened" {
  var wins = 0
  for seed in 0..100 {
    lines = "lose 20%\nduplicate 20%\ndelay 1 to 9 days\nhold h placed 2021-01-03"
    cluster = run_until("2029-01-01", lines, seed)
    if cluster.office.holds[0].answer is :acknowledged(_) {
      wins += 1
      expect cluster.copies(0) == [:archive] and cluster.copies(1) == [:archive]
    } else {
      expect cluster.office.holds[0].answer is :too_late(_)
      expect cluster.copies(0) == [] and cluster.copies(1) == [:working]
      expect cluster.office.certified_on is none

      released = run_until("2029-01-01", "{lines} released 2025-01-01", seed)
      expect released.office.certified_on is not none
      expect Site.all.all(site => released.repository(site).stages == [:gone, :gone])
    }
  }

  expect 20 < wins < 80
}

test "releasing one hold leaves the others standing" {
  released = each(0..3)
  var lines = ""
  for index in 0..3 {
    ending = if index == released { " released 2022-01-01" } else { "" }
    lines.add("hold h{index} placed 2020-0{index + 1}-01{ending}\n")
  }

  cluster = run_until("2029-01-01", lines)
  expect cluster.office.holds.map(hold => hold.is_released)
    == List.filled_by(3, index => index == released)
  expect cluster.copies(0) == [:archive] and cluster.copies(1) == [:archive]
}
