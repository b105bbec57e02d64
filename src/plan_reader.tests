import random
import ./matter_samples { SampleWithMatters }
import ./network { Delay }
import ./samples { Sample }

const settings = "until 2030-01-01\narchive after 18 months\noffsite after 5 years\n"
const acme = "contract acme signed 2015-03-01 keep 7 years\n"

fn day(date: Str) -> Day { dates.parse(date) else panic("not a date") }

fn mistake_in(text: Str) -> Text {
  _ = parse(text) catch e { return "{e.line else 0}: {e.message}" }
  "none"
}

test "a family is a contract and the lines below it" {
  plan = parse(
    settings + acme + """
        amendment price signed 2016-01-31 keep through 2040-01-01  # a comment
        hold case#2 placed 2021-01-01
        hold case#1 placed 2020-01-01 released 2020-06-01

      contract birch signed 2020-01-01 keep 1 day
        hold case#2 placed 2021-01-01
      """
  )
  expect plan.until == day("2030-01-01")
  expect plan.families.map(family => family.name()) == ["acme", "birch"]

  family = plan.families[0]
  expect family.documents[0].schedule.keep_through == day("2022-03-01")
  expect family.documents[1].schedule == Schedule {
    archive_on: day("2017-07-31"),
    offsite_on: day("2021-01-31"),
    keep_through: day("2040-01-01"),
  }

  expect family.holds == [
    PlannedHold { name: "case#1", placed: day("2020-01-01"), released: day("2020-06-01") },
    PlannedHold { name: "case#2", placed: day("2021-01-01"), released: none },
  ]
}

test "a plan from a Windows editor is read" {
  expect parse("\u{feff}" + (settings + acme).replace("\n", "\r\n")) == parse(settings + acme)
}

// Returns a random plan as it's plainly written, and the same lines with comments and these
// endings.
fn plain_and_annotated(seed: u32, endings: [Text]) -> (Text, Text) {
  var rng = random.new(seed)
  plain = Sample(edit rng).plan(samples.first_day)
  comments: List<Text> = ["", " #", "\t# hold h9 placed 2020-01-01", " # \u{200f}שלום\tand more "]
  odd_line = rng.below(plain.lines().size)
  var annotated = ""
  for index, line in plain.lines() {
    ending = if index == odd_line { endings[rng.below(endings.size)][..] } else { "\n" }
    annotated.add("{line}{comments[rng.below(comments.size)]}{ending}")
  }

  (plain, annotated)
}

test "comments, blank lines and page breaks don't change a plan" (seed: u32) {
  (plain, annotated) = plain_and_annotated(seed, ["\r\n", "\r\r\n", "\n\r", "\n\u{c}\n", "\n# x\n"])
  expect parse(annotated) == parse(plain)
}

test "however a line ends, a plan is either read in full or refused" (seed: u32) {
  // Unicode says that a line has to break at each of these.
  endings: List<Text> = ["\n", "\r\n", "\r", "\u{b}", "\u{c}", "\u{85}", "\u{2028}", "\u{2029}"]
  (plain, annotated) = plain_and_annotated(seed, endings)
  parsed = parse(annotated) catch _ { return }
  expect parsed == parse(plain)
}

test "a word with a `#` is refused if it could be part of a name, and is otherwise a comment" (
  seed: u32,
) {
  var rng = random.new(seed)
  plain = SampleWithMatters(edit rng).plan(samples.first_day)
  expected = parse(plain)
  marks: List<Text> = ["#", "#", "#12", "##", "#é", "#\u{a0}x"]
  rests: List<Text> = ["", " ", "\tx", " #13", " # x", " from 2020-01-01"]
  for index, line in plain.lines() {
    gap = if rng.below(2) == 0 { " " } else { "\t " }
    mark = marks[rng.below(marks.size)]
    var lines: List<Text> = plain.lines().map(each => "{each}")
    lines[index].add("{gap}{mark}{rests[rng.below(rests.size)]}")
    text = lines.join("\n")
    ends_in_name =
      line.starts_with("party") or (line.starts_with("covers") and not line.contains(" from "))
    if ends_in_name and mark != "#" {
      expect mistake_in(text).starts_with("{index + 1}: a name is one word")
    } else {
      expect parse(text) == expected
    }
  }
}

test mistake_in {
  ""                     => "0: the plan needs `until DATE`"
  "until 2030-02-30"     => "1: `2030-02-30` isn't a date such as 2027-01-31"
  "party #12"            => "1: expected `party NAME`"
  "until"                => "1: expected `until DATE`"
  "\nshred it"           => "2: a line can't begin with `shred`"
  "archive after -1 day" => "1: `-1 day` isn't a period such as 7 years"
  "hold \u{1b}"          => "1: the line has a control character"
  acme                   => "1: `archive after PERIOD` and `offsite after PERIOD` have to come first"
  settings + settings    => "4: `until` is given twice"
  settings + acme + acme => "5: `contract acme` is given twice"
}

test "each setting may be given once" {
  (setting, value) = each(
    ("until", "2030-01-01"),
    ("archive after", "1 year"),
    ("offsite after", "1 year"),
    ("lose", "5%"),
    ("duplicate", "5%"),
    ("delay", "1 to 2 days"),
    ("retry after", "1 day"),
    ("certify after", "1 day"),
  )
  expect mistake_in("{setting} {value}\n".repeat(2)) == "2: `{setting}` is given twice"
}

fn mistake_below_acme(lines: Str) -> Text { mistake_in(settings + acme + lines) }

test "a comment can't swallow the hold that an editor shows on the next line" {
  line_break = each("\r", "\u{2028}")
  expect mistake_below_acme("# Lee v. Acme{line_break}hold lee placed 2020-01-01\n")
    == "5: the line has a line break that isn't LF or CR LF"
}

test "a family that makes no sense is refused" {
  expect mistake_in(settings + "hold h placed 2020-01-01") == "4: a contract has to come first"
  expect mistake_below_acme("hold h placed 2020-01-02 released 2020-01-01")
    == "5: the hold is released before it's placed"
  expect mistake_below_acme("hold h placed 2020-01-01\n".repeat(2))
    == "6: `hold h on acme` is given twice"
  expect mistake_below_acme("amendment a signed 2020-01-01 keep 1 day\n".repeat(2))
    == "6: `amendment a of acme` is given twice"
  expect mistake_below_acme("amendment acme signed 2020-01-01 keep 1 day")
    == "5: an amendment can't have its contract's name"
  expect mistake_below_acme("amendment a signed 2015-02-28 keep 1 day")
    == "5: the amendment is signed before its contract"
  expect mistake_below_acme("amendment a signed 2020-01-01 keep through 2019-12-31")
    == "5: the retention period ends before the signing"
  expect mistake_below_acme("amendment a signed 2020-01-01 keep 4294967295 years")
    == "5: a period runs past the year 9999"
}

fn mistake_with_ages(archive: Str, offsite: Str, lines: Str) -> Text {
  mistake_in("until 2000-01-01\narchive after {archive}\noffsite after {offsite}\n{lines}")
}

test "the first document that would go offsite before its archive date is refused" {
  // One month after these dates is 30, 28, 31 and 31 days.
  family = """
    contract april signed 2021-04-01 keep 1 day
    amendment february signed 2022-02-01 keep 1 day
    amendment may signed 2022-05-01 keep 1 day
    contract july signed 2022-07-01 keep 1 day
    """
  too_soon = "would be due offsite before it's due in the archive"
  expect mistake_with_ages("1 month", "29 days", family) == "4: `april` {too_soon}"
  expect mistake_with_ages("1 month", "30 days", family) == "6: `may` {too_soon}"
  expect mistake_with_ages("1 month", "31 days", family) == "none"
  expect mistake_with_ages("29 days", "1 month", family) == "5: `february` {too_soon}"
  expect mistake_with_ages("28 days", "1 month", family) == "none"
}

test "ages in the wrong order are no mistake until a document has them" {
  expect mistake_with_ages("5 years", "2 years", "") == "none"
}

test "the network is reliable unless the plan says otherwise" {
  expect parse(settings).conditions == Conditions {} and parse(settings).retry_after == 7

  plan = parse(
    settings + """
      lose 100%
      duplicate 5%
      delay 2 to 9 days
      retry after 1 day
      outage archive from 1970-01-02 through 1970-01-04
      """
  )
  expect plan.retry_after == 1
  expect plan.conditions == Conditions {
    loss: 100,
    duplication: 5,
    delay: Delay { shortest: 2, longest: 9 },
    outages: Outages([Outage { site: :archive, from: 1, through: 3 }]),
  }
}

test "a network that makes no sense is refused" {
  expect mistake_in("lose 101%") == "1: `101%` isn't a share from 0% to 100%"
  expect mistake_in("duplicate 5") == "1: `5` isn't a share from 0% to 100%"
  expect mistake_in("delay 3 to 2 days") == "1: the shorter delay has to come first"
  expect mistake_in("retry after 0 days") == "1: `0` isn't a number of days from 1 to 3652424"
  expect mistake_in("outage attic from 2020-01-01 through 2020-01-01")
    == "1: `attic` isn't working, archive or offsite"
  expect mistake_in("outage archive from 2020-01-02 through 2020-01-01")
    == "1: the outage ends before it begins"
}

test "the wait for reports has no end unless the plan gives one" {
  expect parse(settings).certify_after is none
  expect parse("certify after 1 day\n" + settings).certify_after == 1
  expect parse(settings + acme + "certify after 3652424 days").certify_after == 3_652_424
}

test "a wait that's repeated or makes no sense is refused" {
  expect mistake_in("certify after 5 days\n".repeat(2)) == "2: `certify after` is given twice"
  expect mistake_in(each("certify", "certify after 5", "certify after 1 month"))
    == "1: expected `certify after N days`"
  count = each("0", "-1", "3652425", "soon")
  expect mistake_in("certify after {count} days")
    == "1: `{count}` isn't a number of days from 1 to 3652424"
}

const lee = "matter lee placed 2021-01-01 released 2021-06-01\ncovers contract acme\n"

test "a matter that makes no sense is refused" {
  expect mistake_below_acme(lee + lee) == "7: `matter lee` is given twice"
  expect mistake_below_acme("matter lee placed 2021-01-02 released 2021-01-01")
    == "5: the matter is released before it's placed"
  expect mistake_below_acme(lee + "covers contract acme from 2020-12-31")
    == "7: `from` is before the matter is placed"
  expect mistake_below_acme(lee + "covers contract acme from 2021-06-02")
    == "7: `from` is after the matter is released"
  expect mistake_below_acme(lee + "covers acme")
    == "7: expected `covers (contract | party) NAME [from DATE]`"
}

test "a matter's dates may tie" {
  expect mistake_below_acme(lee + "covers contract acme from {each("2021-01-01", "2021-06-01")}")
    == "none"
  expect mistake_below_acme(lee.replace("06-01", "01-01")) == "none"
}

test "a party is given once in each family" {
  expect mistake_below_acme("party p\nparty p") == "6: `party p of acme` is given twice"
  expect mistake_below_acme("party p\n{acme.replace("acme", "birch")}party p") == "none"
}

// Each row has the ways to type one piece of a name. No row looks like another, or like a run of
// them.
const pieces: List<List<Text>> = [
  ["u", "U"],
  ["\u{fc}", "\u{dc}", "u\u{308}", "U\u{308}"],
  ["\u{1ec7}", "\u{1ec6}", "e\u{323}\u{302}", "E\u{302}\u{323}", "\u{ea}\u{323}"],
  ["ss", "SS", "ß", "ẞ"],
  ["σ", "ς", "Σ"],
  ["\u{1fb4}", "α\u{345}\u{301}", "\u{386}\u{399}"],
  ["\u{d55c}", "\u{1112}\u{1161}\u{11ab}"],
  ["k", "K", "\u{212a}"],
  ["\u{43a}", "\u{41a}"],    // Cyrillic's k.
  ["\u{ff4b}", "\u{ff2b}"],  // A full-width k.
  ["i", "I"],
  ["\u{131}"],  // An i with no dot.
  ["&&"],
  ["&\u{a0}&"],
  ["&\u{3000}&"],
]

const invisibles = [
  '\u{ad}', '\u{34f}', '\u{200b}', '\u{200d}', '\u{3164}', '\u{fe0f}', '\u{feff}', '\u{e0041}',
]

const margins: List<Text> = ["\u{a0}", "\u{1680}", "\u{202f}", "\u{2003}\u{3000}"]

fn random_spelling(rows: [Int], edit rng: random.Rng) -> Text {
  var visible = "", spelling = ""
  for row in rows { visible.add(pieces[row][rng.below(pieces[row].size)]) }
  if rng.below(4) == 0 { visible.insert(0, margins[rng.below(margins.size)]) }
  if rng.below(4) == 0 { visible.add(margins[rng.below(margins.size)]) }
  if rng.below(6) == 0 { spelling.push_char(invisibles[rng.below(invisibles.size)]) }
  for c in visible.chars {
    spelling.push_char(c)
    if rng.below(6) == 0 { spelling.push_char(invisibles[rng.below(invisibles.size)]) }
  }

  spelling
}

test "a plan is refused just when it types one party's name in two ways" (seed: u32) {
  var rng = random.new(seed)
  for _ in 0..20 {
    var text: Text = settings, earlier = List<(List<Int>, Text, Int)>(), expected = "none"
    while expected == "none" and earlier.size < 12 {
      var rows = List<Int>()
      for _ in 0..rng.between(1, 2) { rows.push(rng.below(pieces.size)) }
      name = random_spelling(rows, edit rng)
      if earlier.is_empty() or earlier.any(each => each.1 == name) or rng.below(2) == 0 {
        text.add(acme.replace("acme", "c{earlier.size}"))
      }

      text.add("party {name}\n")
      line = text.lines().size
      if earlier.first_where(each => each.0 == rows and each.1 != name) is some((_, twin, at)) {
        expected =
          "{line}: the party `{name}` looks like `{twin}` on line {at}, but is typed differently"
      }

      earlier.push((rows, name, line))
    }

    expect mistake_in(text) == expected
  }
}

test "names with nothing to see are look-alikes" {
  expect mistake_below_acme("party \u{200b}\nparty \u{a0}")
    == "6: the party `\u{a0}` looks like `\u{200b}` on line 5, but is typed differently"
}

test "a look-alike with a direction mark is refused for the mark" {
  expect mistake_below_acme("party p\nparty p\u{200e}") == "6: the line has a control character"
}

test "only parties can be look-alikes" {
  holds = "hold h placed 2020-01-01\nhold H placed 2020-01-01\n"
  lines = acme.replace("acme", "Acme") + "party ACME\n" + holds + lee + lee.replace("lee", "Lee")
  expect mistake_below_acme(lines) == "none"
}

test "a matter ends the family above" {
  line = each("party p", "hold h placed 2020-01-01", "amendment a signed 2020-01-01 keep 1 day")
  expect mistake_in(settings + line) == "4: a contract has to come first"
  expect mistake_below_acme(lee + line) == "7: a `matter` line has ended the family above"
  expect mistake_in(settings + lee + acme + line) == "none"
}

test "a contract ends the matter above, and a setting doesn't" {
  expect mistake_below_acme("covers contract acme") == "5: a matter has to come first"
  expect mistake_in(settings + lee + acme + "covers contract acme")
    == "7: a `contract` line has ended the matter above"
  expect mistake_below_acme(lee + "lose 5%\ncovers contract acme") == "none"
  expect mistake_below_acme(lee + "certify after 5 days\ncovers contract acme") == "none"
}

test "a `covers` has to reach a family" {
  members = "party bank\namendment price signed 2020-01-01 keep 1 day\n" + lee
  expect mistake_below_acme(members + "covers party bank") == "none"
  expect mistake_below_acme(members + "covers party Bank") == "9: no family has the party `Bank`"
  expect mistake_below_acme(members + "covers party acme") == "9: no family has the party `acme`"
  name = each("bank", "price", "lee")
  expect mistake_below_acme(members + "covers contract {name}")
    == "9: no family has the contract `{name}`"
}

test "a matter has to cover something, however it ends" {
  below = each("", lee, "contract birch signed 2020-01-01 keep 1 day")
  expect mistake_below_acme("matter tax placed 2021-01-01\n{below}")
    == "5: the matter has no `covers` line"
}

test "a hold can't have a matter's name, even in a family that the matter doesn't cover" {
  birch = "contract birch signed 2020-01-01 keep 1 day\nhold lee placed 2020-01-01\n"
  taken = "a hold can't have the name of the matter `lee`"
  expect mistake_below_acme(birch + lee) == "6: {taken}"
  expect mistake_below_acme(lee + birch) == "8: {taken}"
}

test "of the mistakes that take the whole plan to see, the first is reported, after any other" {
  lines = "matter tax placed 2021-01-01\n{lee}covers party nobody\n"
  expect mistake_below_acme(lines).starts_with("5: ")
  expect mistake_below_acme("hold lee placed 2020-01-01\n{lines}").starts_with("5: a hold")
  expect mistake_below_acme("{lines}shred it").starts_with("9: ")
}
