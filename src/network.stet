// The simulated network, which loses, repeats, delays and so reorders messages.
import random
import ./protocol { Day, Message, Site }

pub type Percent = Int where 0 <= it <= 100

// A wait of at least a day, and at most the length of the calendar, which ends with the year 9999.
pub type Days = Int where 1 <= it <= 3_652_424

pub data Delay { shortest: Days, longest: Days } where shortest <= longest

// A repository that's down misses whatever arrives, and keeps what it has stored.
pub data Outage { site: Site, from: Day, through: Day } where from <= through

// The outages' first days and last days, each sorted by repository and then by date.
pub type Outages { starts: List<(Int, Day)>, ends: List<(Int, Day)> }

pub fn Outages.new(outages: [Outage]) -> Outages {
  Outages {
    starts: outages.map(outage => (Int(outage.site), outage.from)).sorted(),
    ends: outages.map(outage => (Int(outage.site), outage.through)).sorted(),
  }
}

// A repository is down if more outages have begun than are over. Those of the repositories that
// sort before it count as both.
pub fn Outages.is_down(self, site: Site, day: Day) -> Bool {
  now = (Int(site), day)
  @starts.partition_point(start => start <= now) > @ends.partition_point(end => end < now)
}

pub data Conditions {
  loss: Percent = 0,
  duplication: Percent = 0,
  delay: Delay = Delay { shortest: 1, longest: 1 },
  outages: Outages = Outages([]),
}

// Messages that arrive on the same day come in the order that they were posted.
type Parcel { arrives: Day, serial: Int, message: Message }

fn is_earlier(a: Parcel, b: Parcel) -> Bool { (a.arrives, a.serial) < (b.arrives, b.serial) }

pub type Network {
  conditions: read Conditions,
  rng: random.Rng,
  parcels: Heap<Parcel> = Heap(),
  next_serial: Int = 0,
}

pub fn Network.new(conditions: read Conditions, take rng: random.Rng) -> Network {
  Network { conditions, rng }
}

// Returns how many copies of the message will arrive: 0, 1 or 2.
pub fn Network.post(edit self, message: Message, today: Day) -> Int {
  if @rng.below(100) < @conditions.loss { return 0 }

  copies = if @rng.below(100) < @conditions.duplication { 2 } else { 1 }
  for _ in 0..copies {
    arrives = today + @rng.between(@conditions.delay.shortest, @conditions.delay.longest)
    @parcels.push(Parcel { arrives, serial: @next_serial, message }, is_earlier)
    @next_serial += 1
  }

  copies
}

pub fn Network.next_arrival(self) -> Day? { @parcels.peek()?.arrives }

// Removes and returns the next message that has arrived by today.
pub fn Network.collect(edit self, today: Day) -> Message? {
  if (try @next_arrival()) > today { return none }
  @parcels.pop(is_earlier)?.message
}
