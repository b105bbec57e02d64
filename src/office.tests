// A document that never moves in these tests.
fn kept_through(day: Day) -> Schedule {
  Schedule { archive_on: 1000, offsite_on: 2000, keep_through: day }
}

test "a document moves one repository at a time, once it's old enough" {
  var office = Office([Schedule { archive_on: 10, offsite_on: 20, keep_through: 99 }])
  expect office.requests(9) == []
  expect office.requests(10) == [:request(:working, :move(0))]
  expect office.requests(20) == [:request(:working, :move(0))]

  office.receive(:working, :moved(0), 20)
  expect office.requests(19) == []
  expect office.requests(20) == [:request(:archive, :move(0))]

  office.receive(:archive, :moved(0), 21)
  office.receive(:working, :moved(0), 22)
  expect office.locations == [:offsite] and office.requests(22) == []
}

test "disposal waits for the last day of the longest retention period" {
  office = Office([kept_through(5), kept_through(30), kept_through(10)])
  expect office.requests(30) == []
  expect office.requests(31) == [:request(:working, :dispose(0))]
}

test "disposal waits until every hold is answered and released" {
  var office = Office([kept_through(5)])
  first = office.place_hold(1)
  second = office.place_hold(1)
  office.receive(:working, :held(first), 2)
  office.release_hold(second)
  expect office.requests(9) == [:request(:working, :hold(second))]

  office.receive(:working, :held(second), 9)
  expect office.requests(9) == []

  office.release_hold(first)
  expect office.requests(9) == [:request(:working, :dispose(2))]
}

test "a certificate needs a report from every repository" {
  var office = Office([kept_through(5)])
  for _ in 0..3 { office.receive(:archive, :destroyed, 7) }
  expect office.requests(7) == [:request(:working, :purge), :request(:offsite, :purge)]

  office.receive(:working, :destroyed, 8)
  expect office.certified_on is none

  office.receive(:offsite, :destroyed, 9)
  office.receive(:offsite, :destroyed, 10)
  expect office.certified_on == 9 and office.requests(10) == []
}

test "news of destruction makes unanswered holds and later ones too late" {
  var office = Office([kept_through(5)])
  early = office.place_hold(1)
  office.receive(:working, :held(early), 2)
  office.release_hold(early)
  _ = office.place_hold(7)
  office.receive(:working, :destroyed, 8)
  _ = office.place_hold(9)
  expect office.holds.map(hold => hold.answer) == [:acknowledged(2), :too_late(8), :too_late(9)]
}

test "no purge is ordered until the last late hold is released, and no move either" {
  var office = Office([kept_through(5)])
  first = office.place_hold(7)
  office.receive(:archive, :destroyed, 8)
  expect office.requests(8) == []

  second = office.place_hold(9)
  for _ in 0..2 { office.release_hold(first) }
  expect office.requests(3000) == []

  office.release_hold(second)
  expect office.requests(3000) == [:request(:working, :purge), :request(:offsite, :purge)]
}

test "a late hold doesn't stop the certificate" {
  var office = Office([kept_through(5)])
  _ = office.place_hold(7)
  for site in Site.all { office.receive(site, :destroyed, 8) }
  expect office.certified_on == 8
}

test "the wait runs from the first report, whatever comes after it" {
  var office = Office([kept_through(5)], 10)
  expect office.wait_ends_on() is none

  office.receive(:working, :destroyed, 7)
  office.release_hold(office.place_hold(8))
  office.receive(each(Site.working, Site.archive), :destroyed, 9)
  office.stop_waiting(16)
  expect office.certified_on is none

  office.stop_waiting(17)
  expect office.certified_on == 17 and office.requests(17) == []
}

test "the office can't do without a report from where it has ordered a document moved" {
  moving = each(0, 1)
  var schedules = [kept_through(5), kept_through(5)]
  schedules[moving].archive_on = 5
  var office = Office(schedules, 10)
  expect office.send_requests(5) == [:request(:working, :move(moving))]

  office.receive(:working, :destroyed, 7)
  office.stop_waiting(17)
  expect office.certified_on is none
  expect office.requests(17) == [:request(:archive, :purge), :request(:offsite, :purge)]

  office.receive(:archive, :destroyed, 20)
  office.stop_waiting(20)
  expect office.certified_on == 20 and office.certified_without == [:offsite]
}

test "after any disposal order, amendments are paused until each hold that stands is answered" {
  moving = Schedule { archive_on: 10, offsite_on: 20, keep_through: 5 }
  var office = Office([kept_through(5), moving])
  order: Message = :request(:working, :move(1))
  _ = office.send_requests(6)
  office.receive(:working, :held(office.place_hold(7)), 8)
  expect office.requests(10) == [order]

  // That disposal order has lost to the first hold, but still counts.
  second = office.place_hold(11)
  third = office.place_hold(11)
  office.receive(:working, :held(third), 12)
  expect office.requests(12) == [:request(:working, :hold(second))]

  office.release_hold(second)
  expect office.requests(13) == [:request(:working, :hold(second)), order]
}
