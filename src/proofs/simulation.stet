// Why going through the calendar's appointments in order carries out the plan.
part of simulation

spec fn placements_through(calendar: [(Day, Appointment)], day: Day) -> Int {
  calendar.count(entry => entry.1 == :place_hold and entry.0 <= day)
}

spec fn is_in_date_order(calendar: [(Day, Appointment)]) -> Bool {
  every later, entry in calendar {
    every earlier in 0..later { calendar[earlier].0 <= entry.0 }
  }
}

spec fn is_planned(entry: (Day, Appointment), family: Family) -> Bool {
  :release_hold(number) = entry.1 else return true
  1 <= number <= family.holds.size and family.holds[number - 1].released == entry.0
}

// The calendar has the releases of the family's first `count` holds.
spec fn has_releases(calendar: [(Day, Appointment)], family: Family, count: Int) -> Bool {
  every index, hold in family.holds {
    if index < count and hold.released is some(day) {
      calendar.has((day, :release_hold(index + 1)))
    }
  }
}

spec fn is_calendar_of(calendar: [(Day, Appointment)], family: Family) -> Bool {
  is_in_date_order(calendar)
    and (every day: Day {
      placements_through(calendar, day) == family.holds.count(hold => hold.placed <= day)
    })
    and (every entry in calendar { is_planned(entry, family) })
    and has_releases(calendar, family, family.holds.size)
}

// The cluster has been through the calendar's first `past` appointments, and no others.
spec fn has_been_through(
  cluster: Cluster,
  family: Family,
  calendar: [(Day, Appointment)],
  past: Int,
) -> Bool {
  office = cluster.office
  0 <= past <= calendar.size
    and office.schedules == family.documents.map(document => document.schedule)
    and office.holds.size == calendar[..past].count(entry => entry.1 == :place_hold)
    and (every at in 0..past {
      calendar[at].0 <= cluster.today
        and if calendar[at].1 is :release_hold(number) {
          1 <= number <= office.holds.size and office.holds[number - 1].is_released
        }
    })
    and every index, hold in office.holds {
      if hold.is_released {
        index < family.holds.size and is_released_by(family.holds[index], cluster.today)
      }
    }
}

proof fn calendar_follows_plan(
  cluster: Cluster,
  family: Family,
  calendar: [(Day, Appointment)],
  past: Int,
) {
  require has_holds_in_order(family), is_calendar_of(calendar, family)
  require has_been_through(cluster, family, calendar, past)
  require past == calendar.size or calendar[past].0 > cluster.today
  claim follows_plan(cluster, family)

  prove cluster.office.holds.size == placements_through(calendar, cluster.today)

  placed_holds_come_first(family.holds, cluster.today)
}

proof fn placed_holds_come_first(holds: [PlannedHold], day: Day) {
  require every later, hold in holds {
    every earlier in 0..later { holds[earlier].placed <= hold.placed }
  }

  claim every index, hold in holds {
    (index < holds.count(each => each.placed <= day)) == (hold.placed <= day)
  }
}
