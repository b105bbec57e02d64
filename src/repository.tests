const today = 100

test "a copy is erased only when its receipt comes" {
  var working = Repository(:working, 2)
  expect working.receive(:move(1), today) == :send(:request(:archive, :transfer(1, 0)))
  expect working.receive(:move(1), today) == :send(:request(:archive, :transfer(1, 0)))
  expect working.has_copy(1)

  expect working.receive(:receipt(1), today) == :send(:report(:working, :moved(1)))
  expect working.stages == [:stored, :gone]

  // The office asks again if that report is lost.
  expect working.receive(:move(1), today) == :send(:report(:working, :moved(1)))
}

test "a late duplicate doesn't bring back a document that has moved on" {
  var archive = Repository(:archive, 1)
  _ = archive.receive(:transfer(0, 0), today)
  expect archive.has_copy(0)
  _ = archive.receive(:move(0), today)
  _ = archive.receive(:receipt(0), today)

  expect archive.receive(:transfer(0, 0), today) == :send(:request(:working, :receipt(0)))
  expect not archive.has_copy(0)
}

test "a request that makes no sense here changes nothing" {
  var working = Repository(:working, 1), archive = Repository(:archive, 1)
  var offsite = Repository(:offsite, 1)
  expect working.receive(:receipt(0), today) == :refuse(:misdirected)
  expect working.receive(:transfer(0, 0), today) == :refuse(:misdirected)
  expect archive.receive(:move(0), today) == :refuse(:not_here)
  expect offsite.receive(:move(0), today) == :refuse(:misdirected)
  expect working.stages == [:stored] and archive.stages == [:awaited]
}

test "a hold travels with the contract, and outranks an earlier order" {
  var working = Repository(:working, 1), archive = Repository(:archive, 1)
  expect working.receive(:hold(1), today) == :send(:report(:working, :held(1)))
  expect working.receive(:move(0), today) == :send(:request(:archive, :transfer(0, 1)))
  expect archive.receive(:dispose(0), today) == :refuse(:not_here)

  _ = archive.receive(:transfer(0, 1), today)
  expect archive.receive(:dispose(0), today) == :refuse(:outranked)
  expect archive.receive(:dispose(1), today) == :send(:report(:archive, :destroyed))
  expect not archive.has_copy(0)
}

test "holds and orders chase a contract that's leaving" {
  var working = Repository(:working, 1)
  _ = working.receive(:move(0), today)
  expect working.receive(:hold(1), today) == :send(:request(:archive, :hold(1)))
  expect working.receive(:dispose(0), today) == :send(:request(:archive, :dispose(0)))
  expect working.has_copy(0)
}

test "a hold that overtakes the contract still protects it" {
  var archive = Repository(:archive, 1)
  expect archive.receive(:hold(1), today) == :note
  _ = archive.receive(:transfer(0, 0), today)
  expect archive.receive(:dispose(0), today) == :refuse(:outranked)
}

test "a late duplicate of an old hold doesn't displace a newer one" {
  var working = Repository(:working, 1)
  _ = working.receive(:hold(2), today)
  _ = working.receive(:hold(1), today)
  expect working.receive(:dispose(1), today) == :refuse(:outranked)
}

test "a tombstone refuses a late transfer, and acknowledges no hold" {
  var archive = Repository(:archive, 2)
  expect archive.receive(:purge, today) == :send(:report(:archive, :destroyed))
  expect archive.receive(:transfer(1, 0), today + 1) == :refuse(:destroyed)
  expect archive.receive(:hold(1), today + 1) == :send(:report(:archive, :destroyed))
  expect archive.receive(:purge, today + 1) == :send(:report(:archive, :destroyed))
  expect not archive.has_copy(1) and archive.destroyed_on == today
}

test "an erasure is dated once, and only where there was a copy" {
  var archive = Repository(:archive, 4)
  for document in 0..3 { _ = archive.receive(:transfer(document, 0), today) }
  for document in 0..2 { _ = archive.receive(:move(document), today) }
  _ = archive.receive(:receipt(0), today + 1)
  _ = archive.receive(:receipt(0), today + 2)
  expect archive.erased_on == [today + 1, none, none, none]

  _ = archive.receive(:purge, today + 3)
  _ = archive.receive(:purge, today + 4)
  expect archive.erased_on == [today + 1, today + 3, today + 3, none]
}
