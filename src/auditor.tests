// A slow, plain model of the register. It reads only a sample's facts and the printed trace, so it
// shares nothing with the plan's reader, the nodes, the statuses or the findings.
import ./dates
import ./matter_samples { SampleMatter }
import ./protocol { Day }
import ./samples { Sample, SampleDocument, SampleFamily, SampleHold }

const sites: List<Text> = ["working", "archive", "offsite"]

// The model doesn't line up columns, so what's printed is compared with it in this form.
pub fn single_spaced(text: Str) -> List<Text> {
  text.lines().map(line => line.words().list().join(" "))
}

// One family's part of the trace.
pub type Story { family: SampleFamily, certify_after: Int?, until: Day, lines: List<(Day, Text)> }

pub fn Story.new(sample: Sample, family: SampleFamily, trace: Str, until: Day) -> Story {
  var lines = List<(Day, Text)>()
  for line in trace.lines() {
    if line.cut_text(" {family.name()}: ") is (date, some(event)) {
      lines.push((dates.parse(date) else panic("a line begins with its date"), event))
    }
  }

  Story { family, certify_after: sample.certify_after, until, lines }
}

fn Story.days_of(self, event: Str) -> List<Day> {
  @lines.filter(((_, line)) => line.starts_with(event)).map(((day, _)) => day)
}

fn Story.day_of(self, event: Str) -> Day? { @days_of(event).min() }
fn Story.has(self, event: Str) -> Bool { @day_of(event) is not none }

fn destroyed_at(site: Str) -> Text { "word that the family is destroyed at {site}" }

fn Story.destruction_began(self) -> Day? {
  sites.filter_map(site => @day_of("{site} sends office {destroyed_at(site)}")).min()
}

fn Story.silent_on(self, day: Day) -> List<Text> {
  sites.filter(site => not is_by(@day_of("office gets {destroyed_at(site)}"), day))
}

// The office has had a document sent to this repository, and hasn't heard that it left.
fn Story.is_in_doubt(self, site: Text, day: Day) -> Bool {
  at = sites.find(site) else panic("there's no such repository")
  @family.documents.any(document => {
    (at == 0
        or is_by(@day_of("office sends {sites[at - 1]} the order to move {document.name}"), day))
      and not is_by(@day_of("office gets word that {document.name} has left {site}"), day)
  })
}

// The day on which the certificate is due, if that's come.
fn Story.certified(self) -> Day? {
  news = try @day_of("office gets {destroyed_at("")}")
  end = @certify_after.map(days => news + days)
  days = @days_of("office gets") + [end].filter_map(day => day)
  days.sorted().first_where(day => {
    day <= @until and @silent_on(day).all(site => is_by(end, day) and not @is_in_doubt(site, day))
  })
}

fn Story.acknowledged(self, hold: SampleHold) -> Day? {
  @day_of("office gets an acknowledgment of hold {hold.name}")
}

fn Story.placed_holds(self) -> List<SampleHold> {
  @family.holds.filter(hold => hold.placed <= @until).sorted_by(hold => hold.placed)
}

fn Story.has_copy(self, at: Int, document: SampleDocument) -> Bool {
  site = sites[at]
  (at == 0 or @has("{site} sends {sites[at - 1]} a receipt for {document.name}"))
    and not @has("{site} sends office word that {document.name} has left {site}")
    and not @has("{site} sends office {destroyed_at(site)}")
}

fn Story.location(self, document: SampleDocument) -> Text {
  holders = [0, 1, 2].filter(at => @has_copy(at, document))
  first = holders.first() else return "none"
  names = holders.map(at => sites[at]).join(" and ")
  is_moving =
    first < 2 and @has("{sites[first]} sends {sites[first + 1]} a copy of {document.name}")
  if is_moving and @destruction_began() is none {
    "{names} (moving to {sites[first + 1]})"
  } else {
    names
  }
}

fn Story.reasons(self, document: SampleDocument) -> List<Text> {
  var reasons = List<Text>()
  for hold in @placed_holds() {
    if @acknowledged(hold) is none {
      reasons.push("hold {hold.name} (not yet acknowledged)")
    } else if not hold.is_released_by(@until) {
      reasons.push("hold {hold.name}")
    }
  }

  if @until <= document.keep_through {
    reasons.push("retention through {dates.format(document.keep_through)}")
  }

  end = @family.keep_through()
  if @until <= end
      and document.keep_through != end
      and @family.documents.first_where(other => other.keep_through == end) is some(longest) {
    reasons.push("retention of {longest.name} through {dates.format(end)}")
  }

  reasons
}

fn Story.status(self, document: SampleDocument) -> Text {
  began = @destruction_began() else {
    reasons = @reasons(document)
    if reasons.is_empty() { return "awaiting the disposal order" }
    return "kept for {reasons.join("; ")}"
  }

  late = @placed_holds()
    .filter(hold => hold.stands_on(@until))
    .map(hold => "late hold {hold.name}")
    .join("; ")
  if @location(document) != "none" {
    if late != "" { return "kept for {late}" }
    return "awaiting destruction, which began on {dates.format(began)}"
  }

  certified = @certified() else {
    if late != "" {
      return "no stored copy, not certified: purging stopped for {late}"
    }

    return "no stored copy, not certified: no report from {@silent_on(@until).join(", ")}"
  }

  expect @days_of("office certifies the disposal") == [certified]
  silent = @silent_on(certified)
  ending = if silent.is_empty() { "" } else { " without a report from {silent.join(", ")}" }
  "destroyed, certified on {dates.format(certified)}{ending}"
}

fn Story.document_row(self, document: SampleDocument) -> Text {
  if @until < document.signed {
    return "{document.name} - to be signed on {dates.format(document.signed)}"
  }

  "{document.name} {@location(document)} {@status(document)}"
}

fn Story.hold_row(self, hold: SampleHold) -> Text {
  var row = "{hold.name} {@family.name()} {dates.format(hold.placed)} "
  row.add(match (@acknowledged(hold), @destruction_began()) {
    (some(day), _) => "acknowledged on {dates.format(day)}"
    (none, some(day)) => "TOO LATE: destruction began on {dates.format(day)}"
    (none, none) => "not yet acknowledged"
  })

  if hold.released is some(day) and day <= @until { row.add(", released on {dates.format(day)}") }

  row
}

// Returns the register's lines, with a single space between words.
pub fn expected_register(sample: Sample, trace: Str, until: Day) -> List<Text> {
  var documents = List<Text>(), holds = List<Text>()
  for family in sample.families {
    story = Story(sample, family, trace, until)
    for document in family.documents { documents.push(story.document_row(document)) }
    for hold in story.placed_holds() { holds.push(story.hold_row(hold)) }
  }

  var lines: List<Text> = ["Register on {dates.format(until)}", "", "DOCUMENT LOCATION STATUS"]
  lines.append(documents)
  if not holds.is_empty() { lines += ["", "HOLD FAMILY PLACED OUTCOME"] }
  lines + holds
}

// The last day on which a repository that had a copy sent word that it's gone.
fn Story.last_erased(self, document: SampleDocument) -> Day? {
  var days = List<Day>()
  for at, site in sites {
    if at > 0 and not @has("{site} sends {sites[at - 1]} a receipt for {document.name}") {
      continue
    }

    words = @days_of("{site} sends office word that {document.name} has left {site}")
      + @days_of("{site} sends office {destroyed_at(site)}")
    if words.min() is some(day) { days.push(day) }
  }

  days.max()
}

fn Story.finding(self, hold: SampleHold, document: SampleDocument) -> Text {
  if @location(document) != "none" {
    if not hold.stands_on(@until) { return "released" }
    if @acknowledged(hold) is some(day) { return "secured on {dates.format(day)}" }
    if @destruction_began() is none { return "UNSECURED: hold not yet acknowledged" }
    return "UNSECURED: hold too late"
  }

  day = @last_erased(document) else panic("a document starts with a copy")
  if hold.stands_on(day) { return "LOST on {dates.format(day)}, under the hold" }
  "gone on {dates.format(day)}, {if day < hold.placed { "before the hold" } else { "after release" }}"
}

// What's expected of one matter. Its rows have a single space between words.
pub data Summary { matter: SampleMatter, until: Day, families: List<Text>, rows: List<Text> }

// The sample has the matter's holds typed out.
pub fn Summary.new(matter: SampleMatter, sample: Sample, trace: Str, until: Day) -> Summary {
  var families = List<Text>(), rows = List<Text>()
  for family in sample.families {
    story = Story(sample, family, trace, until)
    hold = story.placed_holds().first_where(each => each.name == matter.name) else continue
    families.push(family.name())
    for document in family.documents.filter(document => document.signed <= until) {
      held_from = dates.format(hold.placed)
      rows.push(
        "{document.name} {story.location(document)} {held_from} {story.finding(hold, document)}"
      )
    }
  }

  Summary { matter, until, families, rows }
}

pub fn Summary.report(self) -> List<Text> {
  title = "Matter {@matter.name} on {dates.format(@until)}"
  top: List<Text> = [title, "", "DOCUMENT LOCATION HELD FROM FINDING"]
  top + @rows
}

pub fn Summary.register_row(self) -> Text {
  counts = ["secured on", "UNSECURED", "LOST", "gone on", "released"].map(
    word => @rows.count(row => row.contains(word))
  )
  expect counts.sum() == @rows.size

  status: Text = if @matter.released is some(day) and day <= @until {
    "released on {dates.format(day)}"
  } else if counts[1] + counts[2] > 0 {
    "NOT SECURE"
  } else if counts[0] > 0 {
    "secure"
  } else {
    "nothing held"
  }

  "{@matter.name} {@families.size} {counts.map(count => "{count}").join(" ")} {status}"
}

fn is_by(event: Day?, day: Day) -> Bool { event is some(happened) and happened <= day }

// The office sends a request on the day that it comes due, again whenever `retry_after` days have
// passed, and never when it isn't due. `to` is the repositories that it may be sent to.
fn Story.expect_request(self, to: [Text], what: Str, retry_after: Int, is_due: fn(Day) -> Bool) {
  sent = to.flat_map(site => @days_of("office sends {site} {what}"))
  expect sent.all(day => is_due(day))
  for day in samples.first_day..=@until {
    wait = if is_due(day - 1) { retry_after } else { 1 }
    if is_due(day) { expect sent.any(each => day - wait < each <= day) }
  }
}

fn Story.first_disposal_order(self) -> Day? {
  sites.filter_map(site => @day_of("office sends {site} the disposal order")).min()
}

// The days since the first disposal order on which a hold stood with no acknowledgment.
fn Story.paused_days(self) -> Set<Day> {
  var days = Set<Day>()
  first_order = @first_disposal_order() else return days
  for hold in @family.holds {
    answer = @acknowledged(hold)
    for day in first_order..=@until {
      if hold.stands_on(day) and not is_by(answer, day) { days.add(day) }
    }
  }

  days
}

// Reviewers and the office do each thing on the day that they should.
pub fn Story.expect_punctuality(self, sample: Sample) {
  emptied = sites.map(site => @day_of("office gets {destroyed_at(site)}"))
  news = emptied.filter_map(day => day).min()
  certified = @certified()
  expect @days_of("office certifies the disposal") == [certified].filter_map(day => day)
  for at, site in sites {
    @expect_request([site], "the order to purge", sample.retry_after, day => {
      is_by(news, day)
        and not (is_by(emptied[at], day) or is_by(certified, day))
        and not @family.holds.any(hold => hold.stands_on(day))
    })
  }

  pause = @paused_days()
  for document in @family.documents {
    paused_days = if document.name == @family.name() { Set<Day>() } else { pause }
    order = "the order to move {document.name}"
    archived = @day_of("office gets word that {document.name} has left working")
    offsite = @day_of("office gets word that {document.name} has left archive")
    @expect_request(["working"], order, sample.retry_after, day => {
      document.signed + sample.archive_after <= day
        and not (is_by(archived, day) or is_by(news, day) or paused_days.has(day))
    })

    @expect_request(["archive"], order, sample.retry_after, day => {
      document.signed + sample.offsite_after <= day
        and is_by(archived, day)
        and not (is_by(offsite, day) or is_by(news, day) or paused_days.has(day))
    })
  }

  answers = @family.holds.map(hold => @acknowledged(hold))
  for index, hold in @family.holds {
    expect @days_of("a reviewer places hold {hold.name}")
      == [hold.placed].filter(day => day <= @until)
    expect @days_of("a reviewer releases hold {hold.name}")
      == [hold.released].filter_map(day => day).filter(day => day <= @until)
    @expect_request(sites, "hold {hold.name}", sample.retry_after, day => {
      hold.placed <= day and not (is_by(answers[index], day) or is_by(news, day))
    })
  }

  end = @family.keep_through()
  @expect_request(sites, "the disposal order", sample.retry_after, day => {
    end < day and not is_by(news, day) and every index, hold in @family.holds {
      day < hold.placed or (hold.is_released_by(day) and is_by(answers[index], day))
    }
  })
}

// Rule 8, however long the story.
pub fn Story.expect_holds_obeyed(self) {
  for (day, line) in @lines {
    is_destructive = line.contains("the disposal order") or line.contains("the order to purge")
    if line.starts_with("office sends") and is_destructive {
      expect not @family.holds.any(hold => hold.stands_on(day))
    }
  }
}

// Rule 3, whatever the model says of the certificate's date. The office falls silent too.
pub fn Story.expect_nothing_after_certificate(self) {
  certified = @day_of("office certifies the disposal") else return
  expect @days_of("office sends").all(day => day < certified)
  for document in @family.documents {
    expect @location(document) == "none" and is_by(@last_erased(document), certified)
  }
}

// Rule 6, for a story that has gone on long after the plan's last date.
pub fn Story.expect_finished(self) {
  is_held = @family.holds.any(hold => { hold.released is none and @acknowledged(hold) is not none })

  // Under a late hold, a disposal is only finished if orders that were already sent get through,
  // or the wait ends with nothing left.
  is_stopped =
    not is_held and @family.holds.any(hold => hold.released is none) and @certified() is none

  expect @has("office certifies the disposal") == not (is_held or is_stopped)
  if is_stopped {
    expect sites.any(site => @has("office gets {destroyed_at(site)}"))
  } else {
    for document in @family.documents {
      expect @location(document) == if is_held { "offsite" } else { "none" }
    }
  }

  // A hold can only lose to an order that was written before it was placed.
  first_order = @first_disposal_order()
  for hold in @family.holds {
    if @acknowledged(hold) is none { expect not is_held and is_by(first_order, hold.placed - 1) }
  }
}

pub fn Story.is_start_of(self, longer: Story) -> Bool {
  @lines == longer.lines.filter(((day, _)) => day <= @until)
}
