// Random plans, as the facts that a reviewer has in mind and as the text that they'd write. All of
// the dates fall within a few weeks, so that they often tie and holds often race disposals.
// The types mirror the plan's, but are kept apart from them so that the model shares none of its
// code.
import random
import ./dates
import ./protocol { Day, Site }

pub const first_day: Day = 18_262  // 2020-01-01

pub data SampleDocument { name: Text, signed: Day, keep_through: Day }
pub data SampleHold { name: Text, placed: Day, released: Day? }

// The contract is the first document. The holds are in no order.
pub data SampleFamily { documents: List<SampleDocument>, holds: List<SampleHold> }

pub fn SampleFamily.name(self) -> Str { @documents[0].name }

pub fn SampleFamily.keep_through(self) -> Day {
  @documents.map(document => document.keep_through).max() else 0
}

pub fn SampleHold.is_released_by(self, day: Day) -> Bool {
  @released is some(released) and released <= day
}

pub fn SampleHold.stands_on(self, day: Day) -> Bool { @placed <= day and not @is_released_by(day) }

pub data Sample {
  archive_after: Int,
  offsite_after: Int,
  retry_after: Int,
  certify_after: Int? = none,
  network: Text,
  families: List<SampleFamily>,
}

pub fn Sample.new(edit rng: random.Rng) -> Sample {
  var families = List<SampleFamily>()
  for number in 0..8 { families.push(random_family(number, edit rng)) }

  archive_after = rng.below(20)
  Sample {
    archive_after,
    offsite_after: max(archive_after, rng.below(30)),  // An earlier one would be refused.
    retry_after: rng.between(1, 7),
    network: random_network(edit rng),
    families,
  }
}

// Moves may come due much later than in other samples, so that a repository is often never used.
pub fn Sample.with_wait(edit rng: random.Rng) -> Sample {
  var sample = Sample(edit rng)
  sample.certify_after = rng.between(1, 12)
  sample.offsite_after += rng.below(2) * 30
  sample
}

// No name begins with another, so a line of the trace can be found by how it begins.
fn random_family(number: Int, edit rng: random.Rng) -> SampleFamily {
  var documents = List<SampleDocument>(), holds = List<SampleHold>()
  start = first_day + rng.below(10)
  for index in 0..rng.between(1, 4) {
    signed = if index == 0 { start } else { start + rng.below(10) }
    documents.push(SampleDocument {
      name: "d{number}{index}",
      signed,
      keep_through: signed + rng.below(15),
    })
  }

  for index in 0..rng.below(4) {
    placed = first_day + rng.below(40)
    released: Day? = if rng.below(4) == 0 { none } else { placed + rng.below(12) }
    holds.push(SampleHold { name: "h{index}", placed, released })
  }

  SampleFamily { documents, holds }
}

fn random_network(edit rng: random.Rng) -> Text {
  var lines = "lose {rng.below(3) * 20}%\nduplicate {rng.below(3) * 25}%\n"
  lines.add("delay 1 to {rng.between(1, 6)} days\n")
  for site in Site.all {
    from = first_day + rng.below(40)
    through = from + rng.below(15)
    if rng.below(2) == 0 {
      lines.add("outage {site.name} from {dates.format(from)} through {dates.format(through)}\n")
    }
  }

  lines
}

pub fn Sample.settings(self, until: Day) -> Text {
  wait = @certify_after.map(days => "certify after {days} days\n") else ""
  "until {dates.format(until)}\nretry after {@retry_after} days\n{wait}{@network}"
    + "archive after {@archive_after} days\noffsite after {@offsite_after} days\n"
}

// The end of a `hold` or a `matter` line.
pub fn placing(placed: Day, released: Day?) -> Text {
  ending = released.map(day => " released {dates.format(day)}") else ""
  "placed {dates.format(placed)}{ending}"
}

pub fn SampleFamily.lines(self) -> Text {
  var lines = ""
  for index, document in @documents {
    kind = if index == 0 { "contract" } else { "amendment" }
    period = "{document.keep_through - document.signed} days"
    lines.add("{kind} {document.name} signed {dates.format(document.signed)} keep {period}\n")
  }

  for hold in @holds {
    lines.add("hold {hold.name} {placing(hold.placed, hold.released)}\n")
  }

  lines
}

pub fn Sample.plan(self, until: Day) -> Text {
  @settings(until) + @families.map(family => family.lines()).join("")
}
