// Splits a line of a plan into words, and reads the values in them. Nothing here depends on any
// other line.
import ./dates { Period }
import ./network { Days, Delay, Outage, Percent }
import ./protocol { Day, Site }

// What's wrong with the line that's being read.
pub data Problem { message: Text }

pub fn problem(message: Str) -> Problem { Problem { message } }

// Returns the line's words, up to any comment.
pub fn read_words(line: Str) -> List<Str> {
  if line.trim().chars.any(is_line_break) {
    fail problem("the line has a line break that isn't LF or CR LF")
  }

  var words = line.words().list()
  drop_comment(edit words)
  if words.any(word => word.chars.any(c => c.is_unsafe_to_print())) {
    fail problem("the line has a control character")
  }

  words
}

// An editor may begin a new line at any of these, and show the rest of a comment as a statement.
fn is_line_break(c: Char) -> Bool {
  c is '\r' | '\u{b}' | '\u{c}' | '\u{85}' | '\u{2028}' | '\u{2029}'
}

fn drop_comment(edit words: List<Str>) {
  start = words.find_where(word => word.starts_with("#")) else return

  // The `#12` of `party Store #12` is likelier to be part of the name than a comment.
  ends_in_name = words[..start] is ["party", _] | ["covers", "contract" | "party", _]
  if ends_in_name and words[start] != "#" {
    fail problem("a name is one word, and a comment after it begins with `#` and a space")
  }

  words.truncate(start)
}

pub fn read_date(word: Str) -> Day {
  dates.parse(word) else fail problem("`{word}` isn't a date such as 2027-01-31")
}

pub fn read_period(count: Str, unit: Str) -> Period {
  Period.parse(count, unit) else fail problem("`{count} {unit}` isn't a period such as 7 years")
}

pub fn read_percent(word: Str) -> Percent {
  if word.strip_suffix("%")?.parse_digits(10) is some(number)
      and Percent.of(number) is some(share) {
    return share
  }

  fail problem("`{word}` isn't a share from 0% to 100%")
}

pub fn read_days(word: Str) -> Days {
  if word.parse_digits(10) is some(number) and Days.of(number) is some(days) { return days }
  fail problem("`{word}` isn't a number of days from 1 to 3652424")
}

pub fn read_delay(first: Str, second: Str) -> Delay {
  shortest = read_days(first)
  longest = read_days(second)
  if longest < shortest { fail problem("the shorter delay has to come first") }
  Delay { shortest, longest }
}

pub fn read_outage(name: Str, first: Str, second: Str) -> Outage {
  site = Site.from_name(name) else fail problem("`{name}` isn't working, archive or offsite")
  from = read_date(first)
  through = read_date(second)
  if through < from { fail problem("the outage ends before it begins") }
  Outage { site, from, through }
}
