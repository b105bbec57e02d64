// What --matter prints: the finding for each document under one matter, in words and columns.
import unicode
import ./cluster { Cluster }
import ./dates
import ./findings { Finding }
import ./matters { Matter }
import ./plan { Family }
import ./protocol { Day }
import ./register
import ./simulation { follows_plan }

pub type MatterReport {
  day: Day,
  matter: read Matter,
  rows: List<List<Text>> = [["DOCUMENT", "LOCATION", "HELD FROM", "FINDING"]],
}

pub fn MatterReport.new(day: Day, matter: read Matter) -> MatterReport {
  MatterReport { day, matter }
}

// `index` is the place of the matter's hold among the family's.
pub fn MatterReport.add(edit self, family: Family, cluster: Cluster, index: Size) {
  proved require follows_plan(cluster, family)

  held_from = dates.format(family.holds[index].placed)
  for id, found in findings.under_hold(family, cluster, index) {
    finding = found else continue
    name = register.indented_name(family, id)
    @rows.push([name, register.location(cluster, id), held_from, describe_finding(finding)])
  }
}

pub fn MatterReport.text(self) -> Text {
  "Matter {@matter.name} on {dates.format(@day)}\n\n{unicode.format_table(@rows, [])}"
}

fn describe_finding(finding: Finding) -> Text {
  match finding {
    :released => "released"
    :secured(day) => "secured on {dates.format(day)}"
    :unanswered => "UNSECURED: hold not yet acknowledged"
    :too_late => "UNSECURED: hold too late"
    :gone_before(day) => "gone on {dates.format(day)}, before the hold"
    :lost(day) => "LOST on {dates.format(day)}, under the hold"
    :gone_after(day) => "gone on {dates.format(day)}, after release"
  }
}
