// Takes one family through the calendar, skipping the days on which nothing happens.
import random
import ./cluster { Cluster }
import ./network { Conditions, Network }
import ./plan { Family, Plan }
import ./protocol { Day, HoldNumber, Message }
import ./retries { Retries }

// What the plan has in store for a day. When a period ends, the office only has to be woken.
type Appointment = place_hold | release_hold(HoldNumber) | period_ends

// Returns the family's appointments by date. On one day, holds are placed before any is released.
fn appointments(family: Family) -> List<(Day, Appointment)> {
  var all = List<(Day, Appointment)>()
  for hold in family.holds { all.push((hold.placed, :place_hold)) }

  for index, hold in family.holds {
    if hold.released is some(day) { all.push((day, :release_hold(index + 1))) }
  }

  for document in family.documents {
    schedule = document.schedule
    for day in [schedule.archive_on, schedule.offsite_on, schedule.keep_through + 1] {
      all.push((day, :period_ends))
    }
  }

  all.sort_by(((day, _)) => day)
  all
}

type Simulation {
  conditions: read Conditions,
  cluster: Cluster,
  network: Network,
  retries: Retries,
  calendar: List<(Day, Appointment)>,
  kept: Size = 0,  // How many of the calendar's appointments are past.
}

// Returns the nodes as they are at the end of the plan's last day.
pub fn run(plan: Plan, family: Family, take rng: random.Rng) -> Cluster {
  calendar = appointments(family)
  first_day = min(calendar[0].0, plan.until)
  var simulation = Simulation {
    conditions: plan.conditions,
    cluster: Cluster(family.documents.map(document => document.schedule), first_day),
    network: Network(plan.conditions, rng),
    retries: Retries(plan.retry_after),
    calendar,
  }

  while simulation.next_busy_day() is some(day) and day <= plan.until { simulation.live(day) }

  simulation.cluster.advance_to(plan.until)
  simulation.cluster
}

fn Simulation.next_busy_day(self) -> Day? {
  next_appointment = @calendar.get(@kept).map(((day, _)) => day)
  [next_appointment, @network.next_arrival(), @retries.next_due()].filter_map(day => day).min()
}

// The office writes last, so it never orders a disposal on the day that a hold is placed.
fn Simulation.live(edit self, today: Day) {
  @cluster.advance_to(today)
  while @calendar.get(@kept) is some((day, appointment)) and day == today {
    @kept += 1
    match appointment {
      :place_hold => _ = @cluster.place_hold()
      :release_hold(number) => @cluster.release_hold(number)
      :period_ends => {}
    }
  }

  while @network.collect(today) is some(message) { @deliver(message) }

  for request in @retries.pick(@cluster.send_requests(), today) {
    _ = @network.post(request, today)
  }
}

fn Simulation.deliver(edit self, message: Message) {
  today = @cluster.today
  if message is :request(site, _) and @conditions.is_down(site, today) { return }
  if @cluster.deliver(message) is some(:send(reply)) { _ = @network.post(reply, today) }
}
