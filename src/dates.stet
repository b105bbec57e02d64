// Converts between the dates and periods that people write and the day numbers that nodes use.
import time { Date }
import ./protocol { Day }

pub fn parse(text: Str) -> Day? { Date.parse(text)?.day_number() }

pub fn format(day: Day) -> Text { "{Date.from_day_number(day)}" }

pub type Period = days(u32) | months(u32) | years(u32)

pub fn Period.parse(count: Str, unit: Str) -> Period? {
  number = try u32.of(try count.parse_digits(10))
  match unit {
    "day" | "days" => :days(number)
    "month" | "months" => :months(number)
    "year" | "years" => :years(number)
    else => none
  }
}

// Returns none if that's past the year 9999. In a month that's too short, it's the last day.
pub fn Period.after(self, start: Day) -> Day? {
  date = Date.from_day_number(start)
  end = match self {
    :days(count) => date.plus_days(count)
    :months(count) => date.plus_months(count)
    :years(count) => date.plus_months(Int(count) * 12)
  }

  end?.day_number()
}

fn later(start: Str, period: Period) -> Text? { format(try period.after(try parse(start))) }

test later {
  "2015-03-01", :years(7)  => "2022-03-01"
  "2020-02-29", :years(1)  => "2021-02-28"
  "2020-01-31", :months(1) => "2020-02-29"
  "1969-12-31", :days(1)   => "1970-01-01"
  "9999-12-31", :days(1)   => none
  "2021-02-29", :days(0)   => none
}
