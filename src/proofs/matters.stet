// Why looking each `covers` line up in a directory finds just the families that it reaches.
part of matters

spec fn lists(directory: Directory, target: Target, at: FamilyId) -> Bool {
  directory.get(target) is some(reached) and reached.has(at)
}

spec fn is_directory_of(directory: Directory, families: [Family]) -> Bool {
  every target: Target {
    every at: FamilyId {
      lists(directory, target, at) == (at < families.size and reaches(target, families[at]))
    }
  }
}

// Every family that's listed under the target has a day, which is no later than `latest`.
spec fn are_held_by(
  latest: Day,
  target: Target,
  days: Map<FamilyId, Day>,
  directory: Directory,
) -> Bool {
  every at: FamilyId {
    if lists(directory, target, at) { days.get(at) is some(day) and day <= latest }
  }
}

spec fn are_from_covers(days: Map<FamilyId, Day>, matter: Matter, directory: Directory) -> Bool {
  every at, day in days {
    any cover in matter.covers { lists(directory, cover.target, at) and cover.from == day }
  }
}

// The family has gained the matter's hold if there's a day to place it on, and is otherwise the
// same.
spec fn has_gained(before: Family, after: Family, id: MatterId, matter: Matter, day: Day?) -> Bool {
  after.documents == before.documents and after.parties == before.parties and match day {
    some(placed) => after.holds
      == before.holds
        + [PlannedHold { name: matter.name, placed, released: matter.released, matter: id }]
    none => after.holds == before.holds
  }
}

proof fn holds_one_more(before: Family, after: Family, matters: [Matter], id: MatterId, day: Day?) {
  require id < matters.size, is_held_as_covered(before, matters[..id])
  require has_gained(before, after, id, matters[id], day)
  require (day is not none) == covers(matters[id], before)
  require if day is some(placed) { is_earliest_cover(placed, matters[id], before) }
  claim is_held_as_covered(after, matters[..id + 1])
}
