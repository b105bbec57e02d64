import ./dates
import ./plan_reader

// Returns each family's holds, in the office's order, for matters typed among three families.
fn holds_with(above: Str, below: Str = "") -> List<Text> {
  parsed = plan_reader.parse("""
    until 2030-01-01
    archive after 2 years
    offsite after 5 years
    {above}
    contract acme signed 2015-03-01 keep 7 years
      party bank
      party birch
      hold audit placed 2021-02-01
    contract birch signed 2015-03-01 keep 7 years
      party bank
    contract cedar signed 2015-03-01 keep 7 years
      party bänk
    {below}
    """)
  parsed.families.map(family => family.holds.map(describe).join(", "))
}

fn describe(hold: PlannedHold) -> Text {
  end = hold.released.map(day => " to {dates.format(day)[5..]}") else ""
  "{hold.name} {dates.format(hold.placed)[5..]}{end}"
}

test "a matter holds the families that it covers, above it or below it" {
  matter = "matter lee placed 2021-01-01 released 2021-12-31\ncovers party bank"
  expected: List<Text> = ["lee 01-01 to 12-31, audit 02-01", "lee 01-01 to 12-31", ""]
  expect holds_with(matter) == expected and holds_with("", matter) == expected
}

test "a party isn't the contract of the same name" {
  expect holds_with("matter lee placed 2021-03-01\ncovers party birch")
    == ["audit 02-01, lee 03-01", "", ""]
  expect holds_with("matter lee placed 2021-03-01\ncovers contract birch")
    == ["audit 02-01", "lee 03-01", ""]
}

test "a family that's covered several times has one hold, from the earliest date" {
  matter = """
    matter lee placed 2021-03-01
    covers party bank from 2021-07-01
    covers party bank from 2021-05-01
    covers party bank from 2021-06-01
    covers contract birch from 2021-04-01
    covers party birch from 2021-08-01
    """
  expect holds_with(matter) == ["audit 02-01, lee 05-01", "lee 04-01", ""]
}

test "on one day, typed holds come first, and then the matters' in the plan's order" {
  above = "matter tax placed 2021-02-01\ncovers contract acme"
  below = "matter lee placed 2021-01-01\ncovers contract acme from 2021-02-01"
  expect holds_with(above, below)[0] == "audit 02-01, tax 02-01, lee 02-01"
}
