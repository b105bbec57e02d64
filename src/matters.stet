// A matter is one dispute over many families. This module works out which families those are, and
// gives each of them an ordinary hold.
import ./plan { Family, PlannedHold }
import ./protocol { Day }

// Positions in the plan.
pub type MatterId = Size
pub type FamilyId = Size

// What a `covers` line names.
pub type Target = contract(Text) | party(Text)

pub fn Target.text(self) -> Text {
  match self {
    :contract(name) => "the contract `{name}`"
    :party(name) => "the party `{name}`"
  }
}

pub data Cover { target: Target, from: Day }
pub data Matter { name: Text, placed: Day, released: Day?, covers: List<Cover> = [] }

// Adds the matters' holds at the end of each family's, in the matters' order.
pub fn place_holds(edit families: [Family], matters: [Matter]) {
  if matters.is_empty() { return }

  directory = families_by_target(families)
  for id, matter in matters {
    for at, placed in placing_days(matter, directory) {
      families[at].holds.push(PlannedHold {
        name: matter.name,
        placed,
        released: matter.released,
        matter: id,
      })
    }
  }
}

pub fn families_by_target(families: [Family]) -> Map<Target, List<FamilyId>> {
  var directory = Map<Target, List<FamilyId>>()
  for at, family in families {
    directory.get_or_insert(:contract(family.name()), []).push(at)
    for party in family.parties { directory.get_or_insert(:party(party), []).push(at) }
  }

  directory
}

// Returns the families that the matter covers, each with the earliest date that reaches it.
fn placing_days(matter: Matter, directory: Map<Target, List<FamilyId>>) -> Map<FamilyId, Day> {
  // Merging the lines first means that a party's families are only gone through once.
  var targets = Map<Target, Day>()
  for cover in matter.covers {
    targets[cover.target] = min(cover.from, targets.get(cover.target) else cover.from)
  }

  var days = Map<FamilyId, Day>()
  for target, from in targets {
    if directory.get(target) is some(reached) {
      for at in reached { days[at] = min(from, days.get(at) else from) }
    }
  }

  days
}
