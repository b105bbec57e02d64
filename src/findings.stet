// What became of each document under a matter's hold, and what that adds up to, before it's put
// into words. Like the register's statuses, it goes by what's really in the repositories.
import ./cluster { Cluster, has_begun_destruction, is_intact, is_stored, last_erased_on }
import ./matters { Matter }
import ./plan { Family, PlannedHold }
import ./protocol { Day }
import ./simulation { follows_plan, is_released_by, stands_on }
import ./statuses { Outcome }

pub type Finding =
  | released
  | secured(acknowledged: Day)
  | unanswered
  | too_late
  | gone_before(erased: Day)  // These three have no copy.
  | lost(erased: Day)
  | gone_after(erased: Day)

// The table of findings in README.md.
spec fn is_true_finding(
  finding: Finding,
  id: Int,
  index: Int,
  family: Family,
  cluster: Cluster,
) -> Bool {
  hold = family.holds.get(index) else return false
  answer = cluster.office.holds.get(index)?.answer else return false
  is_held = is_stored(cluster, id) and stands_on(hold, cluster.today)
  is_gone = not is_stored(cluster, id)
  erased = last_erased_on(cluster, id)
  match finding {
    :released => is_stored(cluster, id) and is_released_by(hold, cluster.today)
    :secured(day) => is_held and answer == :acknowledged(day) and is_intact(cluster)
    :unanswered => is_held and answer == :unanswered and not has_begun_destruction(cluster)
    :too_late => is_held and answer is not :acknowledged(_) and has_begun_destruction(cluster)
    :gone_before(day) => is_gone and erased == day and day < hold.placed
    :lost(day) => is_gone and erased == day and stands_on(hold, day)
    :gone_after(day) =>
      is_gone and erased == day and hold.placed <= day and is_released_by(hold, day)
  }
}

// Returns a finding for each of the family's documents, or none for one that's yet to be signed.
// `index` is the hold's place among the family's.
pub fn under_hold(family: Family, cluster: Cluster, index: Size) -> List<Finding?> {
  proved require follows_plan(cluster, family)
  claim result.size == family.documents.size
  claim every id, found in result {
    (found is not none) == (family.documents[id].signed <= cluster.today)
      and if found is some(finding) { is_true_finding(finding, id, index, family, cluster) }
  }

  if_stored = with_copy(cluster.office.holds[index].is_released, statuses.outcome(cluster, index))
  var all = List<Finding?>()
  for id, document in family.documents {
    if document.signed > cluster.today {
      all.push(none)
    } else if cluster.gone_on(id) is some(day) {
      all.push(without_copy(family.holds[index], day))
    } else {
      all.push(if_stored)
    }
  }

  all
}

table with_copy(is_released: Bool, outcome: Outcome) -> Finding {
  true  | _                  => :released
  false | :acknowledged(day) => :secured(day)
  false | :pending           => :unanswered
  false | :too_late(_)       => :too_late
}

fn without_copy(hold: PlannedHold, erased: Day) -> Finding {
  if erased < hold.placed { return :gone_before(erased) }
  if hold.released is some(day) and day <= erased { :gone_after(erased) } else { :lost(erased) }
}

// One matter's holds so far, and its findings of each kind.
pub data Tally {
  families: Int = 0,
  secured: Int = 0,
  unsecured: Int = 0,
  lost: Int = 0,
  gone: Int = 0,
  released: Int = 0,
}

spec fn documents_in(tally: Tally) -> Int {
  tally.secured + tally.unsecured + tally.lost + tally.gone + tally.released
}

// `after` is `before` with one more family, and each of its findings in the right column.
spec fn has_counted(before: Tally, after: Tally, found: [Finding?]) -> Bool {
  after.families == before.families + 1
    and after.secured == before.secured + found.count(each => each is some(:secured(_)))
    and after.unsecured
      == before.unsecured + found.count(each => each is some(:unanswered | :too_late))
    and after.lost == before.lost + found.count(each => each is some(:lost(_)))
    and after.gone
      == before.gone + found.count(each => each is some(:gone_before(_) | :gone_after(_)))
    and after.released == before.released + found.count(each => each is some(:released))
}

fn Tally.add(edit self, found: [Finding?]) {
  claim has_counted(old self, self, found)
  claim documents_in(self) == documents_in(old self) + found.count(each => each is not none)

  @families += 1
  for finding in found {
    match finding {
      none => {}
      some(:secured(_)) => @secured += 1
      some(:unanswered | :too_late) => @unsecured += 1
      some(:lost(_)) => @lost += 1
      some(:gone_before(_) | :gone_after(_)) => @gone += 1
      some(:released) => @released += 1
    }
  }
}

// Adds the family to the tally of each matter that has placed a hold on it.
pub fn count_family(edit tallies: [Tally], family: Family, cluster: Cluster) {
  proved require follows_plan(cluster, family)

  // Rule 10. Each of a matter's holds so far adds the family, and each signed document once.
  claim tallies.size == (old tallies).size and every id, tally in tallies {
    holds = family.holds.count(hold => hold.matter == id and hold.placed <= cluster.today)
    signed = family.documents.count(document => document.signed <= cluster.today)
    tally.families == (old tallies)[id].families + holds
      and documents_in(tally) == documents_in((old tallies)[id]) + holds * signed
  }

  for index in 0..cluster.office.holds.size {
    if family.holds[index].matter is some(id) {
      tallies[id].add(under_hold(family, cluster, index))
    }
  }
}

pub type Verdict = released(Day) | not_secure | secure | nothing_held

pub fn verdict(matter: Matter, tally: Tally, today: Day) -> Verdict {
  // A matter that stands never hides a loss, or a document that's at risk.
  claim if result is :secure | :nothing_held { tally.unsecured <= 0 and tally.lost <= 0 }
  claim (result is :released(_)) == (matter.released is some(day) and day <= today)

  if matter.released is some(day) and day <= today { return :released(day) }
  if tally.unsecured > 0 or tally.lost > 0 { return :not_secure }
  if tally.secured > 0 { :secure } else { :nothing_held }
}
