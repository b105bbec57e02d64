// What became of each document under a matter's hold, and what that adds up to, before it's put
// into words. Like the register's other findings, it goes by what's really in the repositories.
import ./cluster { Cluster }
import ./findings { Outcome }
import ./matters { Matter }
import ./plan { Family, PlannedHold }
import ./protocol { Day }

pub type Finding =
  | released
  | secured(acknowledged: Day)
  | unanswered
  | too_late
  | gone_before(erased: Day)  // These three have no copy.
  | lost(erased: Day)
  | gone_after(erased: Day)

// Returns a finding for each of the family's documents, or none for one that's yet to be signed.
// `index` is the hold's place among the family's.
pub fn under_hold(family: Family, cluster: Cluster, index: Size) -> List<Finding?> {
  if_stored = with_copy(cluster.office.holds[index].is_released, findings.outcome(cluster, index))
  var all = List<Finding?>()
  for id, document in family.documents {
    if document.signed > cluster.today {
      all.push(none)
    } else if cluster.gone_on(id) is some(day) {
      all.push(without_copy(family.holds[index], day))
    } else {
      all.push(if_stored)
    }
  }

  all
}

table with_copy(is_released: Bool, outcome: Outcome) -> Finding {
  true  | _                  => :released
  false | :acknowledged(day) => :secured(day)
  false | :pending           => :unanswered
  false | :too_late(_)       => :too_late
}

fn without_copy(hold: PlannedHold, erased: Day) -> Finding {
  if erased < hold.placed { return :gone_before(erased) }
  if hold.released is some(day) and day <= erased { :gone_after(erased) } else { :lost(erased) }
}

// One matter's holds so far, and its findings of each kind.
pub data Tally {
  families: Int = 0,
  secured: Int = 0,
  unsecured: Int = 0,
  lost: Int = 0,
  gone: Int = 0,
  released: Int = 0,
}

fn Tally.add(edit self, found: [Finding?]) {
  @families += 1
  for finding in found {
    match finding {
      none => {}
      some(:secured(_)) => @secured += 1
      some(:unanswered | :too_late) => @unsecured += 1
      some(:lost(_)) => @lost += 1
      some(:gone_before(_) | :gone_after(_)) => @gone += 1
      some(:released) => @released += 1
    }
  }
}

// Adds the family to the tally of each matter that has placed a hold on it.
pub fn count_family(edit tallies: [Tally], family: Family, cluster: Cluster) {
  for index in 0..cluster.office.holds.size {
    if family.holds[index].matter is some(id) {
      tallies[id].add(under_hold(family, cluster, index))
    }
  }
}

pub type Verdict = released(Day) | not_secure | secure | nothing_held

pub fn verdict(matter: Matter, tally: Tally, today: Day) -> Verdict {
  if matter.released is some(day) and day <= today { return :released(day) }
  if tally.unsecured > 0 or tally.lost > 0 { return :not_secure }
  if tally.secured > 0 { :secure } else { :nothing_held }
}
