// The register: where each document is, why it's kept, and what became of each hold and each
// matter. This module only puts statuses and findings into words and columns.
import unicode
import ./cluster { Cluster }
import ./dates
import ./findings { Tally, Verdict }
import ./matters { Matter }
import ./plan { Family }
import ./protocol { Day, DocumentId, Site, contract }
import ./simulation { follows_plan }
import ./statuses { Outcome, Reason, Status }

pub type Register {
  pub readonly day: Day,
  documents: List<List<Text>> = [["DOCUMENT", "LOCATION", "STATUS"]],
  holds: List<List<Text>> = [["HOLD", "FAMILY", "PLACED", "OUTCOME"]],
  matters: [Matter],
  tallies: List<Tally>,  // One for each matter.
}

pub fn Register.new(day: Day, matters: [Matter]) -> Register {
  Register { day, matters, tallies: List.filled(matters.size, Tally {}) }
}

pub fn Register.add(edit self, family: Family, cluster: Cluster) {
  proved require follows_plan(cluster, family) and cluster.today == @day
  claim @day == old @day

  for id, status in statuses.of_documents(family, cluster) {
    place: Text = if status is :unsigned(_) { "-" } else { location(cluster, id) }
    @documents.push([indented_name(family, id), place, describe_status(status)])
  }

  for index, hold in cluster.office.holds {
    planned = family.holds[index]
    var outcome = describe_outcome(statuses.outcome(cluster, index))
    if hold.is_released and planned.released is some(day) {
      outcome.add(", released on {dates.format(day)}")
    }

    @holds.push([planned.name, family.name(), dates.format(planned.placed), outcome])
  }

  findings.count_family(edit @tallies, family, cluster)
}

pub fn Register.text(self) -> Text {
  documents = unicode.format_table(@documents, [])
  holds = table_if_any(@holds)
  "Register on {dates.format(@day)}\n\n{documents}{holds}{table_if_any(@matter_rows())}"
}

// The first row is the headings.
fn table_if_any(rows: [List<Text>]) -> Text {
  if rows.size > 1 { "\n" + unicode.format_table(rows, []) } else { "" }
}

fn Register.matter_rows(self) -> List<List<Text>> {
  var rows: List<List<Text>> = [
    ["MATTER", "FAMILIES", "SECURED", "UNSECURED", "LOST", "GONE", "RELEASED", "STATUS"],
  ]
  for id, matter in @matters {
    if matter.placed > @day { continue }

    tally = @tallies[id]
    rows.push([
      matter.name,
      "{tally.families}",
      "{tally.secured}",
      "{tally.unsecured}",
      "{tally.lost}",
      "{tally.gone}",
      "{tally.released}",
      describe_verdict(findings.verdict(matter, tally, @day)),
    ])
  }

  rows
}

pub fn indented_name(family: Family, id: DocumentId) -> Text {
  name = family.documents[id].name
  if id == contract { name } else { "  {name}" }
}

pub fn location(cluster: Cluster, id: DocumentId) -> Text {
  copies = cluster.copies(id)
  first = copies.first() else return "none"
  names = copies.map(site => site.name).join(" and ")
  is_moving =
    cluster.repository(first).stages[id] == :leaving and cluster.destruction_began_on() is none
  if is_moving and first.next() is some(next) { "{names} (moving to {next.name})" } else { names }
}

fn describe_status(status: Status) -> Text {
  match status {
    :unsigned(day) => "to be signed on {dates.format(day)}"
    :kept(reasons) => "kept for {reasons.map(describe_reason).join("; ")}"
    :awaiting_order => "awaiting the disposal order"
    :awaiting_destruction(day) => "awaiting destruction, which began on {dates.format(day)}"
    :kept_late(holds) => "kept for {describe_late_holds(holds)}"
    :stopped(holds) =>
      "no stored copy, not certified: purging stopped for {describe_late_holds(holds)}"
    :uncertified(silent) => "no stored copy, not certified: no report from {describe_sites(silent)}"
    :certified(day, []) => "destroyed, certified on {dates.format(day)}"
    :certified(day, without) =>
      "destroyed, certified on {dates.format(day)} without a report from {describe_sites(without)}"
  }
}

fn describe_sites(sites: [Site]) -> Text { sites.map(site => site.name).join(", ") }

fn describe_reason(reason: Reason) -> Text {
  match reason {
    :hold(name) => "hold {name}"
    :unanswered_hold(name) => "hold {name} (not yet acknowledged)"
    :own_retention(day) => "retention through {dates.format(day)}"
    :retention_of(name, day) => "retention of {name} through {dates.format(day)}"
  }
}

fn describe_late_holds(names: [Text]) -> Text { names.map(name => "late hold {name}").join("; ") }

fn describe_outcome(outcome: Outcome) -> Text {
  match outcome {
    :pending => "not yet acknowledged"
    :acknowledged(day) => "acknowledged on {dates.format(day)}"
    :too_late(day) => "TOO LATE: destruction began on {dates.format(day)}"
  }
}

fn describe_verdict(verdict: Verdict) -> Text {
  match verdict {
    :released(day) => "released on {dates.format(day)}"
    :not_secure => "NOT SECURE"
    :secure => "secure"
    :nothing_held => "nothing held"
  }
}
