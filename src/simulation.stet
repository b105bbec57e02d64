// Takes one family through the calendar, skipping the days on which nothing happens.
import random
import ./cluster { Cluster, is_intact, orders_amendment_moved, orders_destruction }
import ./network { Conditions, Network }
import ./office { are_amendments_paused }
import ./plan { Family, Plan, PlannedHold, has_holds_in_order }
import ./protocol { Day, HoldNumber, Message, Site }
import ./repository { Refusal }
import ./retries { Retries }

part proofs/simulation

// What an onlooker sees of a run.
pub type Event =
  | hold_placed(HoldNumber)
  | hold_released(HoldNumber)
  | posted(from: Site?, Message, copies: Int)  // It's from the office if `from` is none.
  | missed(Message)                            // Its repository was down.
  | delivered(Message)
  | noted(Site)
  | refused(Site, Refusal)
  | certified

// What the plan has in store for a day. When a period ends, the office only has to be woken.
type Appointment = place_hold | release_hold(HoldNumber) | period_ends

// Returns the family's appointments by date. On one day, holds are placed before any is released.
fn appointments(family: Family) -> List<(Day, Appointment)> {
  claim is_calendar_of(result, family)

  var all = List<(Day, Appointment)>()
  for hold in family.holds {
    invariant every entry in all { is_planned(entry, family) }

    all.push((hold.placed, :place_hold))
  }

  for index, hold in family.holds {
    invariant every entry in all { is_planned(entry, family) }
    invariant has_releases(all, family, index)

    if hold.released is some(day) { all.push((day, :release_hold(index + 1))) }
  }

  for document in family.documents {
    invariant every entry in all { is_planned(entry, family) }
    invariant has_releases(all, family, family.holds.size)

    schedule = document.schedule
    for day in [schedule.archive_on, schedule.offsite_on, schedule.keep_through + 1] {
      invariant every entry in all { is_planned(entry, family) }
      invariant has_releases(all, family, family.holds.size)

      all.push((day, :period_ends))
    }
  }

  all.sort_by(((day, _)) => day)
  all
}

pub spec fn is_released_by(hold: PlannedHold, day: Day) -> Bool {
  hold.released is some(released) and released <= day
}

pub spec fn stands_on(hold: PlannedHold, day: Day) -> Bool {
  hold.placed <= day and not is_released_by(hold, day)
}

pub spec fn is_held_on(family: Family, day: Day) -> Bool {
  any hold in family.holds { stands_on(hold, day) }
}

// The office has the plan's dates, and just the holds that the plan has placed and released so far.
pub spec fn follows_plan(cluster: Cluster, family: Family) -> Bool {
  office = cluster.office
  office.schedules.size == family.documents.size
    and (every id, document in family.documents { office.schedules[id] == document.schedule })
    and office.holds.size <= family.holds.size
    and (every index, planned in family.holds {
      (index < office.holds.size) == (planned.placed <= cluster.today)
    })
    and every index, hold in office.holds {
      hold.is_released == is_released_by(family.holds[index], cluster.today)
    }
}

type Simulation {
  family: read Family,
  conditions: read Conditions,
  cluster: Cluster,
  network: Network,
  retries: Retries,
  calendar: List<(Day, Appointment)>,
  past: Size = 0,  // How many of the calendar's appointments are past.
}
  claim has_holds_in_order(@family) and is_calendar_of(@calendar, @family)
  claim has_been_through(@cluster, @family, @calendar, @past)

// Returns the nodes as they are at the end of the plan's last day.
pub fn run<E>(
  plan: Plan,
  family: Family,
  take rng: random.Rng,
  observe: fn(Day, Event) fails E,
) -> Cluster {
  proved require has_holds_in_order(family)
  claim if succeeds { result.today == plan.until and follows_plan(result, family) }
  claim if succeeds { result.office.certify_after == plan.certify_after }

  // Rules 1 and 2, in the plan's terms.
  claim if succeeds {
    every index, hold in result.office.holds {
      if hold.answer is :acknowledged(_) and not is_released_by(family.holds[index], plan.until) {
        is_intact(result)
      }
    }
  }

  claim if succeeds {
    every document in family.documents {
      if plan.until <= document.schedule.keep_through { is_intact(result) }
    }
  }

  calendar = appointments(family)
  first_day = min(calendar[0].0, plan.until)
  schedules = family.documents.map(document => document.schedule)
  var simulation = Simulation {
    family,
    conditions: plan.conditions,
    cluster: Cluster(schedules, first_day, plan.certify_after),
    network: Network(plan.conditions, rng),
    retries: Retries(plan.retry_after),
    calendar,
  }

  while simulation.next_busy_day() is some(day) and day <= plan.until {
    simulation.live(day, event => observe(day, event))
  }

  simulation.cluster.advance_to(plan.until)
  proof calendar_follows_plan(simulation.cluster, family, simulation.calendar, simulation.past)
  proof cluster.does_no_harm(simulation.cluster)
  simulation.cluster
}

fn Simulation.next_busy_day(self) -> Day? {
  claim if @calendar.get(@past) is some((next, _)) { result is some(day) and day <= next }

  next_appointment = @calendar.get(@past).map(((day, _)) => day)
  next_message = sooner(@network.next_arrival(), @retries.next_due())
  sooner(sooner(next_appointment, next_message), @coming_deadline())
}

fn sooner(one: Day?, other: Day?) -> Day? {
  (some(first), some(second)) = (one, other) else return one else other
  min(first, second)
}

fn Simulation.coming_deadline(self) -> Day? {
  day = try @cluster.office.wait_ends_on()
  if day > @cluster.today { day } else { none }
}

// The office writes last, so it never orders a disposal or a purge on the day that a hold is
// placed.
fn Simulation.live<E>(edit self, today: Day, observe: fn(Event) fails E) {
  proved require @past >= @calendar.size or today <= @calendar[@past].0
  claim @family == old @family
  claim before Cluster.send_requests(sender) { follows_plan(sender, old @family) }

  @cluster.advance_to(today)
  while @calendar.get(@past) is some((day, appointment)) and day == today {
    @past += 1
    match appointment {
      :place_hold => observe(:hold_placed(@cluster.place_hold()))
      :release_hold(number) => {
        @cluster.release_hold(number)
        observe(:hold_released(number))
      }
      :period_ends => {}
    }
  }

  var has_news = false
  while @network.collect(today) is some(message) {
    if message is :report(_, _) { has_news = true }
    @deliver(message, observe)
  }

  // If the office can't certify on the day that the wait ends, only a report can change that.
  if has_news or @cluster.office.wait_ends_on() == today { @cluster.stop_waiting() }
  if @cluster.office.certified_on == today { observe(:certified) }

  proof calendar_follows_plan(@cluster, @family, @calendar, @past)
  @post_requests(observe)
}

fn Simulation.post_requests<E>(edit self, observe: fn(Event) fails E) {
  proved require follows_plan(@cluster, @family)
  claim @family == old @family

  // Rule 8, in the plan's terms, for first orders and repeated ones alike.
  claim before Network.post(_, message, day) {
    day == old @cluster.today and not (orders_destruction(message) and is_held_on(old @family, day))
  }

  // Rule 14, likewise for first orders and repeated ones.
  claim before Network.post(_, message, _) {
    not (orders_amendment_moved(message) and are_amendments_paused(old @cluster.office))
  }

  today = @cluster.today
  for request in @retries.pick(@cluster.send_requests(), today) {
    observe(:posted(none, request, @network.post(request, today)))
  }
}

fn Simulation.deliver<E>(edit self, message: Message, observe: fn(Event) fails E) {
  claim @family == old @family and @past == old @past and @calendar == old @calendar
  claim @cluster.today == old @cluster.today

  today = @cluster.today
  if message is :request(site, _) and @conditions.outages.is_down(site, today) {
    return observe(:missed(message))
  }

  observe(:delivered(message))
  if @cluster.deliver(message) is some(response) and message is :request(site, _) {
    observe(match response {
      :send(reply) => :posted(site, reply, @network.post(reply, today))
      :note => :noted(site)
      :refuse(refusal) => :refused(site, refusal)
    })
  }
}
