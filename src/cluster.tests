import random
import ./healing
import ./office { Answer }
import ./protocol { Request }

// The amendment moves later than the contract, and is kept longer.
const two_documents = [
  Schedule { archive_on: 1, offsite_on: 3, keep_through: 1 },
  Schedule { archive_on: 2, offsite_on: 5, keep_through: 3 },
]

// No move or retention period in these tests is later than this.
const last_date = 8

// The dates are in any order, and often tie.
fn random_schedules(edit rng: random.Rng) -> List<Schedule> {
  var schedules = List<Schedule>()
  for _ in 0..rng.between(1, 5) {
    schedules.push(Schedule {
      archive_on: rng.between(0, last_date),
      offsite_on: rng.between(0, last_date),
      keep_through: rng.between(0, last_date),
    })
  }

  schedules
}

fn Cluster.all_copies(self) -> List<List<Site>> {
  List.filled_by(@office.schedules.size, id => @copies(id))
}

fn Cluster.has_every_document(self) -> Bool { @all_copies().all(sites => not sites.is_empty()) }
fn Cluster.has_no_copy(self) -> Bool { @all_copies().all(sites => sites.is_empty()) }

fn Cluster.is_kept(self) -> Bool {
  @office.schedules.any(schedule => @today <= schedule.keep_through)
    or @office.holds.any(hold => hold.answer is :acknowledged(_) and not hold.is_released)
}

fn Cluster.is_held(self) -> Bool { @office.holds.any(hold => not hold.is_released) }

fn Cluster.acknowledged_count(self) -> Int {
  @office.holds.count(hold => hold.answer is :acknowledged(_))
}

fn site_by_age(schedule: Schedule, today: Day) -> Site {
  if today < schedule.archive_on { return :working }
  if today < schedule.offsite_on { :archive } else { :offsite }
}

// Delivers each request, and each reply to it, until the office has nothing left to ask.
fn Cluster.settle(edit self) {
  for _ in 0..10 {
    for request in @send_requests() {
      var message = request
      while @deliver(message) is some(:send(reply)) { message = reply }
    }
  }

  expect @send_requests() == []
}

// What one step can show of rules 1, 2, 3, 5 and 12.
fn expect_no_harm(before: Cluster, after: Cluster) {
  if after.is_kept() { expect after.has_every_document() }
  if after.office.certified_on is not none { expect after.has_no_copy() }
  if before.office.certified_on is some(day) {
    expect after.office.certified_on == day
    expect after.office.certified_without == before.office.certified_without
  }

  for index, hold in before.office.holds {
    if hold.answer != :unanswered { expect after.office.holds[index].answer == hold.answer }
  }

  if before.destruction_began_on() is some(day) {
    expect after.destruction_began_on() == day
    expect after.acknowledged_count() == before.acknowledged_count()
  }

  for hold in after.office.holds {
    if hold.answer is :too_late(_) {
      expect Site.all.any(site => after.repository(site).destroyed_on is not none)
    }
  }
}

// A document with no copy is dated by the last step that took one away, wherever that was.
fn expect_erasures_dated(before: Cluster, after: Cluster) {
  for id, sites in after.all_copies() {
    if not sites.is_empty() {
      expect after.gone_on(id) is none
    } else if before.copies(id).is_empty() {
      expect after.gone_on(id) == before.gone_on(id)
    } else {
      expect after.gone_on(id) == after.today
    }
  }
}

// Favors recent messages, so that runs get somewhere, but may replay any from the past.
fn Cluster.take_hostile_step(edit self, edit rng: random.Rng) {
  roll = rng.below(100)
  if roll < 5 {
    @advance_to(@today + 1)
  } else if roll < 7 {
    _ = @place_hold()
  } else if roll < 15 {
    if @office.holds.size > 0 { @release_hold(rng.between(1, @office.holds.size)) }
  } else if roll < 35 {
    requests = @send_requests()
    if @is_held() {
      expect not requests.any(each => each is :request(_, :dispose(_) | :purge))
    }
  } else {
    sent = @sent.keys()
    if rng.choice(if roll < 70 { sent.last_items(4) } else { sent[..] }) is some(message) {
      _ = @deliver(message)
    }
  }
}

// Rule 6, for a network that has healed.
fn expect_to_finish(edit cluster: Cluster) {
  before = cluster
  cluster.settle()
  expect cluster.office.holds.all(hold => hold.answer != :unanswered)
  if cluster.is_kept() {
    for id, schedule in cluster.office.schedules {
      expect cluster.copies(id) == [site_by_age(schedule, cluster.today)]
    }
  } else if cluster.is_held() {
    // The hold is late. Once the office has heard, what's left stays where it is.
    expect not cluster.office.emptied.is_empty()
    if not before.office.emptied.is_empty() { expect cluster.all_copies() == before.all_copies() }
  } else {
    expect cluster.office.certified_on is not none and cluster.has_no_copy()
  }
}

fn survive_hostile_run(schedules: [Schedule], take rng: random.Rng, certify_after: Days? = none) {
  var cluster = Cluster(schedules, 0, certify_after)
  for _ in 0..rng.below(400) {
    before = cluster
    cluster.take_hostile_step(edit rng)
    cluster.stop_waiting()
    expect_no_harm(before, cluster)
    expect_erasures_dated(before, cluster)
  }

  // The network may heal at once, or only when everything has come due.
  var healed_at_once = copy cluster
  expect_to_finish(edit healed_at_once)

  // The five rounds that healing.stet proves enough leave the office with nothing to ask.
  var with_strays = copy cluster
  healing.heal(edit with_strays, cluster.sent.keys().chunks(3).map(batch => copy batch))
  expect with_strays.send_requests() == []

  cluster.advance_to(cluster.today + last_date + 1)
  expect_to_finish(edit cluster)

  for number in 1..=cluster.office.holds.size { cluster.release_hold(number) }
  cluster.settle()
  for message in cluster.sent.keys() { _ = cluster.deliver(message) }
  expect cluster.office.certified_on is not none and cluster.has_no_copy()
}

// Few runs have a hold, a move and a disposal order all under way at once, so this takes many.
test "a hostile network does no harm, and the work is finished once it heals" (seed: u32) {
  for run in 0..40 { survive_hostile_run(two_documents, random.stream(seed, run)) }
}

test "a family of any size and dates comes through a hostile network" (seed: u32) {
  for run in 0..20 {
    var rng = random.stream(seed, run)
    schedules = random_schedules(edit rng)
    survive_hostile_run(schedules, rng)
  }
}

test "a family comes through a hostile network though the office waits only a day" (seed: u32) {
  for run in 0..20 {
    var rng = random.stream(seed, run)
    schedules = random_schedules(edit rng)
    survive_hostile_run(schedules, rng, 1)
  }
}

test "the wait doesn't end in a certificate while a transfer could still bring a copy" {
  staying = Schedule { archive_on: 9, offsite_on: 9, keep_through: 0 }
  var cluster = Cluster([staying, Schedule { ..staying, archive_on: 1 }], 2, 1)
  _ = cluster.send_requests()
  _ = cluster.deliver(:request(:working, :move(1)))
  _ = cluster.deliver(:request(:working, :dispose(0)))
  _ = cluster.deliver(:report(:working, :destroyed))
  cluster.advance_to(3)
  cluster.stop_waiting()
  expect cluster.has_no_copy() and cluster.office.certified_on is none

  _ = cluster.deliver(:request(:archive, :transfer(1, 0)))
  expect cluster.copies(1) == [:archive]
}

test "a race is won by whichever reaches the contract first" {
  hold_wins = each(true, false)
  var cluster = Cluster(two_documents, 4)
  _ = cluster.send_requests()
  _ = cluster.place_hold()
  _ = cluster.send_requests()

  // The contract gets to the archive, but working still has its copy and both have to chase it.
  _ = cluster.deliver(:request(:working, :move(0)))
  _ = cluster.deliver(:request(:archive, :transfer(0, 0)))
  for request in if hold_wins { [Request.hold(1), :dispose(0)] } else { [:dispose(0), :hold(1)] } {
    _ = cluster.deliver(:request(:working, request))
    _ = cluster.deliver(:request(:archive, request))
  }

  cluster.settle()
  answer: Answer = if hold_wins { :acknowledged(4) } else { :too_late(4) }
  expect cluster.office.holds[0].answer == answer

  // A late hold only saves the copies that the order didn't reach.
  expect cluster.copies(0) == if hold_wins { [Site.offsite] } else { [Site.working] }
  expect cluster.copies(1) == if hold_wins { [Site.archive] } else { [Site.working] }

  cluster.release_hold(1)
  cluster.settle()
  expect cluster.office.certified_on == 4 and cluster.has_no_copy()
}

test "five rounds are enough for an amendment that's paused for a hold, which waits for two moves" {
  var cluster = Cluster(two_documents, last_date)
  _ = cluster.send_requests()
  _ = cluster.deliver(:request(:working, :move(0)))
  _ = cluster.place_hold()
  expect cluster.send_requests() == [:request(:working, :hold(1)), :request(:working, :move(0))]

  healing.heal(edit cluster, [])
  expect cluster.copies(0) == [:offsite] and cluster.copies(1) == [:offsite]
}
