// Takes one family through the calendar, skipping the days on which nothing happens.
import random
import ./cluster { Cluster }
import ./network { Conditions, Network }
import ./plan { Family, Plan }
import ./protocol { Day, HoldNumber, Message, Site }
import ./repository { Refusal }
import ./retries { Retries }

// What an onlooker sees of a run.
pub type Event =
  | hold_placed(HoldNumber)
  | hold_released(HoldNumber)
  | posted(from: Site?, Message, copies: Int)  // It's from the office if `from` is none.
  | missed(Message)                            // Its repository was down.
  | delivered(Message)
  | noted(Site)
  | refused(Site, Refusal)
  | certified

// What the plan has in store for a day. When a period ends, the office only has to be woken.
type Appointment = place_hold | release_hold(HoldNumber) | period_ends

// Returns the family's appointments by date. On one day, holds are placed before any is released.
fn appointments(family: Family) -> List<(Day, Appointment)> {
  var all = List<(Day, Appointment)>()
  for hold in family.holds { all.push((hold.placed, :place_hold)) }

  for index, hold in family.holds {
    if hold.released is some(day) { all.push((day, :release_hold(index + 1))) }
  }

  for document in family.documents {
    schedule = document.schedule
    for day in [schedule.archive_on, schedule.offsite_on, schedule.keep_through + 1] {
      all.push((day, :period_ends))
    }
  }

  all.sort_by(((day, _)) => day)
  all
}

type Simulation {
  conditions: read Conditions,
  cluster: Cluster,
  network: Network,
  retries: Retries,
  calendar: List<(Day, Appointment)>,
  kept: Size = 0,  // How many of the calendar's appointments are past.
}

// Returns the nodes as they are at the end of the plan's last day.
pub fn run<E>(
  plan: Plan,
  family: Family,
  take rng: random.Rng,
  observe: fn(Day, Event) fails E,
) -> Cluster {
  calendar = appointments(family)
  first_day = min(calendar[0].0, plan.until)
  var simulation = Simulation {
    conditions: plan.conditions,
    cluster: Cluster(family.documents.map(document => document.schedule), first_day),
    network: Network(plan.conditions, rng),
    retries: Retries(plan.retry_after),
    calendar,
  }

  while simulation.next_busy_day() is some(day) and day <= plan.until {
    simulation.live(day, event => observe(day, event))
  }

  simulation.cluster.advance_to(plan.until)
  simulation.cluster
}

fn Simulation.next_busy_day(self) -> Day? {
  next_appointment = @calendar.get(@kept).map(((day, _)) => day)
  [next_appointment, @network.next_arrival(), @retries.next_due()].filter_map(day => day).min()
}

// The office writes last, so it never orders a disposal on the day that a hold is placed.
fn Simulation.live<E>(edit self, today: Day, observe: fn(Event) fails E) {
  @cluster.advance_to(today)
  while @calendar.get(@kept) is some((day, appointment)) and day == today {
    @kept += 1
    match appointment {
      :place_hold => observe(:hold_placed(@cluster.place_hold()))
      :release_hold(number) => {
        @cluster.release_hold(number)
        observe(:hold_released(number))
      }
      :period_ends => {}
    }
  }

  while @network.collect(today) is some(message) { @deliver(message, observe) }

  if @cluster.office.certified_on == today { observe(:certified) }

  for request in @retries.pick(@cluster.send_requests(), today) {
    observe(:posted(none, request, @network.post(request, today)))
  }
}

fn Simulation.deliver<E>(edit self, message: Message, observe: fn(Event) fails E) {
  today = @cluster.today
  if message is :request(site, _) and @conditions.is_down(site, today) {
    return observe(:missed(message))
  }

  observe(:delivered(message))
  if @cluster.deliver(message) is some(response) and message is :request(site, _) {
    observe(match response {
      :send(reply) => :posted(site, reply, @network.post(reply, today))
      :note => :noted(site)
      :refuse(refusal) => :refused(site, refusal)
    })
  }
}
