// The register: where each document is, why it's kept, and what became of each hold. It shows
// what's really in the repositories, which may be ahead of what the office has heard.
import unicode
import ./cluster { Cluster }
import ./dates
import ./office { Hold }
import ./plan { Document, Family, PlannedHold }
import ./protocol { Day, DocumentId, Site, contract }

pub type Register {
  day: Day,
  documents: List<List<Text>> = [["DOCUMENT", "LOCATION", "STATUS"]],
  holds: List<List<Text>> = [["HOLD", "FAMILY", "PLACED", "OUTCOME"]],
}

pub fn Register.new(day: Day) -> Register { Register { day } }

pub fn Register.add(edit self, family: Family, cluster: Cluster) {
  last = family.documents.max_by(document => document.schedule.keep_through)
    else panic("a family has a contract")
  for id, document in family.documents {
    name: Text = if id == contract { document.name } else { "  {document.name}" }
    if document.signed > @day {
      @documents.push([name, "-", "to be signed on {dates.format(document.signed)}"])
    } else {
      reasons = hold_reasons(family, cluster) + retention_reasons(document, last, @day)
      @documents.push([name, location(cluster, id), status(cluster, id, reasons)])
    }
  }

  for index, hold in cluster.office.holds {
    planned = family.holds[index]
    placed = dates.format(planned.placed)
    @holds.push([planned.name, family.name(), placed, outcome(planned, hold, cluster)])
  }
}

pub fn Register.text(self) -> Text {
  documents = unicode.format_table(@documents, [])
  holds = if @holds.size > 1 { "\n" + unicode.format_table(@holds, []) } else { "" }
  "Register on {dates.format(@day)}\n\n{documents}{holds}"
}

fn location(cluster: Cluster, id: DocumentId) -> Text {
  copies = cluster.copies(id)
  first = copies.first() else return "none"
  names = copies.map(site => site.name).join(" and ")
  is_moving =
    cluster.repository(first).stages[id] == :leaving and cluster.destruction_began_on() is none
  if is_moving and first.next() is some(next) { "{names} (moving to {next.name})" } else { names }
}

fn status(cluster: Cluster, id: DocumentId, reasons: [Text]) -> Text {
  if cluster.office.certified_on is some(day) {
    return "destroyed, certified on {dates.format(day)}"
  }

  if cluster.destruction_began_on() is some(day) {
    if not cluster.copies(id).is_empty() {
      return "awaiting destruction, which began on {dates.format(day)}"
    }

    silent = Site.all.filter(site => not cluster.office.emptied.has(site))
    return "destroyed, not certified: no report from {silent.map(site => site.name).join(", ")}"
  }

  if cluster.office.may_dispose(cluster.today) { return "awaiting the disposal order" }

  "kept for {reasons.join("; ")}"
}

fn hold_reasons(family: Family, cluster: Cluster) -> List<Text> {
  var reasons = List<Text>()
  for index, hold in cluster.office.holds {
    name = family.holds[index].name
    if hold.answer == :unanswered {
      reasons.push("hold {name} (not yet acknowledged)")
    } else if not hold.is_released {
      reasons.push("hold {name}")
    }
  }

  reasons
}

// `last` is the member of the family whose retention period ends last.
fn retention_reasons(document: Document, last: Document, today: Day) -> List<Text> {
  own_end = document.schedule.keep_through
  family_end = last.schedule.keep_through
  var reasons = List<Text>()
  if today <= own_end { reasons.push("retention through {dates.format(own_end)}") }
  if today <= family_end and own_end < family_end {
    reasons.push("retention of {last.name} through {dates.format(family_end)}")
  }

  reasons
}

fn outcome(planned: PlannedHold, hold: Hold, cluster: Cluster) -> Text {
  // A hold that's unanswered once destruction has begun is lost, though the office hasn't heard.
  answer: Text = if hold.answer is :acknowledged(day) {
    "acknowledged on {dates.format(day)}"
  } else if cluster.destruction_began_on() is some(day) {
    "TOO LATE: destruction began on {dates.format(day)}"
  } else {
    "not yet acknowledged"
  }

  if hold.is_released and planned.released is some(day) {
    "{answer}, released on {dates.format(day)}"
  } else {
    answer
  }
}
