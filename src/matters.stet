// A matter is one dispute over many families. This module works out which families those are, and
// gives each of them an ordinary hold.
import ./plan { Family, PlannedHold }
import ./protocol { Day, contract }

part proofs/matters

// Positions in the plan.
pub type MatterId = Size
pub type FamilyId = Size

// What a `covers` line names.
pub type Target = contract(Text) | party(Text)

pub fn Target.text(self) -> Text {
  match self {
    :contract(name) => "the contract `{name}`"
    :party(name) => "the party `{name}`"
  }
}

// The families that each target reaches.
pub type Directory = Map<Target, List<FamilyId>>

pub data Cover { target: Target, from: Day }
pub data Matter { name: Text, placed: Day, released: Day?, covers: List<Cover> = [] }

spec fn reaches(target: Target, family: Family) -> Bool {
  match target {
    :contract(name) => family.documents[contract].name == name
    :party(name) => family.parties.has(name)
  }
}

spec fn covers(matter: Matter, family: Family) -> Bool {
  any cover in matter.covers { reaches(cover.target, family) }
}

spec fn is_earliest_cover(day: Day, matter: Matter, family: Family) -> Bool {
  (any cover in matter.covers { reaches(cover.target, family) and cover.from == day })
    and every cover in matter.covers { not reaches(cover.target, family) or day <= cover.from }
}

// Rule 9. The family has one hold from each matter that covers it, and none from any other.
pub spec fn is_held_as_covered(family: Family, matters: [Matter]) -> Bool {
  (every id, matter in matters {
    family.holds.count(hold => hold.matter == id) == if covers(matter, family) { 1 } else { 0 }
  })
    and every hold in family.holds {
      if hold.matter is some(id) {
        matters.get(id) is some(matter)
          and hold.name == matter.name
          and hold.released == matter.released
          and is_earliest_cover(hold.placed, matter, family)
      }
    }
}

// Adds the matters' holds at the end of each family's, in the matters' order.
pub fn place_holds(edit families: [Family], matters: [Matter]) {
  proved require every family in families {
    every hold in family.holds { hold.matter is none }
  }

  claim every family in families { is_held_as_covered(family, matters) }

  if matters.is_empty() { return }

  directory = families_by_target(families)
  for id, matter in matters {
    invariant is_directory_of(directory, families)
    invariant every family in families { is_held_as_covered(family, matters[..id]) }

    spec before = families
    days = placing_days(matter, directory)
    add_holds(edit families, id, matter, days)
    prove every at, family in families { is_held_as_covered(family, matters[..id + 1]) } by {
      holds_one_more(before[at], family, matters, id, days.get(at))
    }
  }
}

fn add_holds(edit families: [Family], id: MatterId, matter: Matter, days: Map<FamilyId, Day>) {
  claim families.size == (old families).size and every at, family in families {
    has_gained((old families)[at], family, id, matter, days.get(at))
  }

  for at, placed in days {
    invariant every each, family in families {
      has_gained(
        (old families)[each],
        family,
        id,
        matter,
        if _rest.has(each) { none } else { days.get(each) },
      )
    }

    hold = PlannedHold { name: matter.name, placed, released: matter.released, matter: id }
    families[at].holds.push(hold)
  }
}

pub fn families_by_target(families: [Family]) -> Directory {
  claim is_directory_of(result, families)

  var directory = Directory()
  for at, family in families { list_family(edit directory, at, family) }
  directory
}

fn list_family(edit directory: Directory, at: FamilyId, family: Family) {
  claim every target: Target {
    every each: FamilyId {
      lists(directory, target, each)
        == (lists(old directory, target, each) or (each == at and reaches(target, family)))
    }
  }

  for done, party in family.parties {
    invariant every target: Target {
      every each: FamilyId {
        lists(directory, target, each)
          == (lists(old directory, target, each)
            or (each == at and target is :party(name) and family.parties[..done].has(name)))
      }
    }

    directory.get_or_insert(:party(party), []).push(at)
  }

  directory.get_or_insert(:contract(family.name()), []).push(at)
}

// Returns the families that the matter covers, each with the earliest date that reaches it.
fn placing_days(matter: Matter, directory: Directory) -> Map<FamilyId, Day> {
  claim every cover in matter.covers { are_held_by(cover.from, cover.target, result, directory) }
  claim are_from_covers(result, matter, directory)

  var days = Map<FamilyId, Day>()
  targets = earliest_by_target(matter.covers)
  for target, from in targets {
    invariant are_from_covers(days, matter, directory)
    invariant every done, day in targets {
      _rest.has(done) or are_held_by(day, done, days, directory)
    }

    if directory.get(target) is some(reached) { bring_forward(edit days, reached, from) }
  }

  days
}

// Merging the lines first means that a party's families are only gone through once.
fn earliest_by_target(lines: [Cover]) -> Map<Target, Day> {
  claim every cover in lines { result.get(cover.target) is some(day) and day <= cover.from }
  claim every target, from in result { lines.has(Cover { target, from }) }

  var days = Map<Target, Day>()
  for cover in lines {
    days[cover.target] = min(cover.from, days.get(cover.target) else cover.from)
  }

  days
}

fn bring_forward(edit days: Map<FamilyId, Day>, reached: [FamilyId], from: Day) {
  claim every at: FamilyId {
    days.get(at)
      == if reached.has(at) { min(from, (old days).get(at) else from) } else { (old days).get(at) }
  }

  for at in reached { days[at] = min(from, days.get(at) else from) }
}
