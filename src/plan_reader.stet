// Reads the plan that reviewers write. README.md describes its lines.
import ./dates { Period }
import ./matters {
  Cover, FamilyId, Matter, MatterId, Target, families_by_target, is_held_as_covered, place_holds,
}
import ./network { Conditions, Days, Outage, Outages }
import ./office { Schedule }
import ./parties { appearance }
import ./plan { Document, Family, Plan, PlannedHold, has_holds_in_order }
import ./plan_words {
  Problem, problem, read_date, read_days, read_delay, read_outage, read_percent, read_period,
  read_words,
}
import ./protocol { Day, contract }

// A mistake with no line is about the plan as a whole.
pub data Mistake { line: Int?, message: Text }

pub fn Mistake.text(self) -> Text {
  if @line is some(line) { "line {line}: {@message}" } else { @message }
}

// What has to be true of a line, but depends on lines that may come below it.
type Check = has_covers(MatterId) | reaches_family(Target) | is_no_matter(hold: Text)

table Setting   | text: Str {
  until         | "until"
  archive_after | "archive after"
  offsite_after | "offsite after"
  lose          | "lose"
  duplicate     | "duplicate"
  delay         | "delay"
  retry_after   | "retry after"
  certify_after | "certify after"
}

// What a plan may give only once. The last three may come again in another family.
type Given =
  | setting(Setting)
  | contract(Text)
  | matter(Text)
  | amendment(Text, FamilyId)
  | hold(Text, FamilyId)
  | party(Text, FamilyId)

// How a party's name was first typed, and where.
data Spelling { name: Text, line: Int }

// The plan so far.
type Draft {
  line: Int = 0,  // The number of the line that's being read.
  checks: List<(Int, Check)> = [],
  until: Day? = none,
  archive_after: Period? = none,
  offsite_after: Period? = none,
  conditions: Conditions = Conditions {},
  outages: List<Outage> = [],
  retry_after: Days = 7,
  certify_after: Days? = none,
  families: List<Family> = [],
  matters: List<Matter> = [],
  is_in_matter: Bool = false,  // A matter has begun since the last contract.
  given: Set<Given> = Set(),
  spellings: Map<Text, Spelling> = Map(),  // By appearance.
}
  claim every family in @families {
    every hold in family.holds { hold.matter is none }
  }

  claim every family in @families {
    every party in family.parties { @spellings.get(appearance(party))?.name == party }
  }

// Rule 13. Parties that look the same are the same, in one family or in two.
spec fn has_no_look_alikes(families: [Family]) -> Bool {
  every family in families {
    every party in family.parties {
      every other in families {
        every name in other.parties { name == party or appearance(name) != appearance(party) }
      }
    }
  }
}

pub fn parse(contents: [u8]) -> Plan {
  claim if succeeds {
    every family in result.families {
      has_holds_in_order(family) and is_held_as_covered(family, result.matters)
    }
  }

  claim if succeeds { has_no_look_alikes(result.families) }

  text = contents.utf8() else fail Mistake { line: none, message: "the plan isn't UTF-8" }
  var draft = Draft {}
  for index, line in text.trim_prefix("\u{feff}").lines() {
    draft.line = index + 1
    draft.read_line(line) catch e { fail Mistake { line: draft.line, message: e.message } }
  }

  until = draft.until else fail Mistake { line: none, message: "the plan needs `until DATE`" }
  draft.check_matters()
  var families = take draft.families
  place_holds(edit families, draft.matters)
  for edit family in families { family.holds.sort_by(hold => hold.placed) }
  Plan {
    until,
    conditions: Conditions { ..draft.conditions, outages: Outages(draft.outages) },
    retry_after: draft.retry_after,
    certify_after: draft.certify_after,
    families,
    matters: draft.matters,
  }
}

fn Draft.read_line(edit self, line: Str) {
  words = read_words(line)
  match words {
    [] => {}
    ["contract" | "amendment" | "hold" | "party", ..] => @read_family_line(words)
    ["matter" | "covers", ..] => @read_matter_line(words)
    else => @read_setting_or_outage(words)
  }
}

fn Draft.read_setting_or_outage(edit self, words: [Str]) {
  match words {
    ["until", date] => {
      @give_once(:setting(:until))
      @until = read_date(date)
    }
    ["archive", "after", count, unit] => {
      @give_once(:setting(:archive_after))
      @archive_after = read_period(count, unit)
    }
    ["offsite", "after", count, unit] => {
      @give_once(:setting(:offsite_after))
      @offsite_after = read_period(count, unit)
    }
    ["lose", share] => {
      @give_once(:setting(:lose))
      @conditions.loss = read_percent(share)
    }
    ["duplicate", share] => {
      @give_once(:setting(:duplicate))
      @conditions.duplication = read_percent(share)
    }
    ["delay", shortest, "to", longest, "day" | "days"] => {
      @give_once(:setting(:delay))
      @conditions.delay = read_delay(shortest, longest)
    }
    ["retry", "after", count, "day" | "days"] => {
      @give_once(:setting(:retry_after))
      @retry_after = read_days(count)
    }
    ["certify", "after", count, "day" | "days"] => {
      @give_once(:setting(:certify_after))
      @certify_after = read_days(count)
    }
    ["outage", site, "from", from, "through", through] => {
      @outages.push(read_outage(site, from, through))
    }
    else => fail wrong_form(words[0])
  }
}

fn Draft.read_family_line(edit self, words: [Str]) {
  match words {
    ["contract", name, "signed", date, "keep", first, second] => {
      @give_once(:contract(name))
      @families.push(Family { documents: [@read_document(name, date, first, second)] })
      @is_in_matter = false
    }
    ["amendment", name, "signed", date, "keep", first, second] => {
      @add_amendment(@read_document(name, date, first, second))
    }
    ["hold", name, "placed", placed] => @add_hold(name, read_date(placed), none)
    ["hold", name, "placed", placed, "released", released] => {
      @add_hold(name, read_date(placed), read_date(released))
    }
    ["party", name] => @add_party(name)
    else => fail wrong_form(words[0])
  }
}

fn Draft.read_matter_line(edit self, words: [Str]) {
  match words {
    ["matter", name, "placed", placed] => @add_matter(name, read_date(placed), none)
    ["matter", name, "placed", placed, "released", released] => {
      @add_matter(name, read_date(placed), read_date(released))
    }
    ["covers", "contract", name] => @add_cover(:contract(name), none)
    ["covers", "contract", name, "from", from] => @add_cover(:contract(name), read_date(from))
    ["covers", "party", name] => @add_cover(:party(name), none)
    ["covers", "party", name, "from", from] => @add_cover(:party(name), read_date(from))
    else => fail wrong_form(words[0])
  }
}

fn wrong_form(keyword: Str) -> Problem {
  form = form_of(keyword) else return problem("a line can't begin with `{keyword}`")
  problem("expected `{form}`")
}

table form_of(keyword: Str) -> Str? {
  "until"     => "until DATE"
  "archive"   => "archive after PERIOD"
  "offsite"   => "offsite after PERIOD"
  "lose"      => "lose N%"
  "duplicate" => "duplicate N%"
  "delay"     => "delay N to N days"
  "retry"     => "retry after N days"
  "certify"   => "certify after N days"
  "outage"    => "outage REPOSITORY from DATE through DATE"
  "contract"  => "contract NAME signed DATE keep (PERIOD | through DATE)"
  "amendment" => "amendment NAME signed DATE keep (PERIOD | through DATE)"
  "hold"      => "hold NAME placed DATE [released DATE]"
  "party"     => "party NAME"
  "matter"    => "matter NAME placed DATE [released DATE]"
  "covers"    => "covers (contract | party) NAME [from DATE]"
  else        => none
}

fn Draft.give_once(edit self, take given: Given) {
  if @given.has(given) { fail problem("`{@describe(given)}` is given twice") }
  @given.add(given)
}

fn Draft.describe(self, given: Given) -> Text {
  match given {
    :setting(setting) => setting.text
    :contract(name) => "contract {name}"
    :matter(name) => "matter {name}"
    :amendment(name, at) => "amendment {name} of {@families[at].name()}"
    :hold(name, at) => "hold {name} on {@families[at].name()}"
    :party(name, at) => "party {name} of {@families[at].name()}"
  }
}

// The two words after `keep` are a period, or `through` and a date.
fn Draft.read_document(self, name: Str, date: Str, first: Str, second: Str) -> Document {
  (some(archive_after), some(offsite_after)) = (@archive_after, @offsite_after)
    else fail problem("`archive after PERIOD` and `offsite after PERIOD` have to come first")

  signed = read_date(date)
  keep_through = if first == "through" {
    read_date(second)
  } else {
    end_of(read_period(first, second), signed)
  }

  if keep_through < signed { fail problem("the retention period ends before the signing") }

  archive_on = end_of(archive_after, signed)
  offsite_on = end_of(offsite_after, signed)
  if offsite_on < archive_on {
    fail problem("`{name}` would be due offsite before it's due in the archive")
  }

  Document { name, signed, schedule: Schedule { archive_on, offsite_on, keep_through } }
}

fn Draft.add_amendment(edit self, take amendment: Document) {
  at = @current_family()
  if amendment.name == @families[at].name() {
    fail problem("an amendment can't have its contract's name")
  }

  @give_once(:amendment(amendment.name, at))

  edit family = @families[at]
  if amendment.signed < family.documents[contract].signed {
    fail problem("the amendment is signed before its contract")
  }

  family.documents.push(amendment)
}

fn Draft.add_hold(edit self, name: Str, placed: Day, released: Day?) {
  at = @current_family()
  @give_once(:hold(name, at))
  if released is some(day) and day < placed {
    fail problem("the hold is released before it's placed")
  }

  @families[at].holds.push(PlannedHold { name, placed, released })
  @checks.push((@line, :is_no_matter(name)))
}

fn Draft.add_party(edit self, name: Str) {
  at = @current_family()
  @give_once(:party(name, at))
  first = @spellings.get_or_insert(appearance(name), Spelling { name, line: @line })
  if first.name != name {
    fail problem(
      "the party `{name}` looks like `{first.name}` on line {first.line}, but is typed differently"
    )
  }

  @families[at].parties.push(name)
}

fn Draft.current_family(self) -> FamilyId {
  if @families.is_empty() { fail problem("a contract has to come first") }
  if @is_in_matter { fail problem("a `matter` line has ended the family above") }
  @families.size - 1
}

fn Draft.add_matter(edit self, name: Str, placed: Day, released: Day?) {
  @give_once(:matter(name))
  if released is some(day) and day < placed {
    fail problem("the matter is released before it's placed")
  }

  @checks.push((@line, :has_covers(@matters.size)))
  @matters.push(Matter { name, placed, released })
  @is_in_matter = true
}

fn Draft.add_cover(edit self, take target: Target, given_from: Day?) {
  if @matters.is_empty() { fail problem("a matter has to come first") }
  if not @is_in_matter { fail problem("a `contract` line has ended the matter above") }

  edit matter = @matters[@matters.size - 1]
  from = given_from else matter.placed
  if from < matter.placed { fail problem("`from` is before the matter is placed") }
  if matter.released is some(day) and day < from {
    fail problem("`from` is after the matter is released")
  }

  matter.covers.push(Cover { target, from })
  @checks.push((@line, :reaches_family(target)))
}

fn Draft.check_matters(self) {
  if @matters.is_empty() { return }

  directory = families_by_target(@families)
  names = Set.of(@matters.map(matter => matter.name))
  for (line, check) in @checks {
    match check {
      :has_covers(id) => if @matters[id].covers.is_empty() {
        fail Mistake { line, message: "the matter has no `covers` line" }
      }
      :reaches_family(target) => if not directory.has(target) {
        fail Mistake { line, message: "no family has {target.text()}" }
      }
      :is_no_matter(hold) => if names.has(hold) {
        fail Mistake { line, message: "a hold can't have the name of the matter `{hold}`" }
      }
    }
  }
}

fn end_of(period: Period, start: Day) -> Day {
  period.after(start) else fail problem("a period runs past the year 9999")
}
