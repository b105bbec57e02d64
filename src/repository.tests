test "a copy is erased only when its receipt comes" {
  var working = Repository(:working, 2)
  expect working.receive(:move(1)) == :send(:request(:archive, :transfer(1)))
  expect working.receive(:move(1)) == :send(:request(:archive, :transfer(1)))
  expect working.has_copy(1)

  expect working.receive(:receipt(1)) == :send(:report(:working, :moved(1)))
  expect working.stages == [:stored, :gone]

  // The office asks again if that report is lost.
  expect working.receive(:move(1)) == :send(:report(:working, :moved(1)))
}

test "a late duplicate doesn't bring back a document that has moved on" {
  var archive = Repository(:archive, 1)
  _ = archive.receive(:transfer(0))
  expect archive.has_copy(0)
  _ = archive.receive(:move(0))
  _ = archive.receive(:receipt(0))

  expect archive.receive(:transfer(0)) == :send(:request(:working, :receipt(0)))
  expect not archive.has_copy(0)
}

test "a request that makes no sense here changes nothing" {
  var working = Repository(:working, 1), archive = Repository(:archive, 1)
  var offsite = Repository(:offsite, 1)
  expect working.receive(:receipt(0)) == :refuse(:misdirected)
  expect working.receive(:transfer(0)) == :refuse(:misdirected)
  expect archive.receive(:move(0)) == :refuse(:not_here)
  expect offsite.receive(:move(0)) == :refuse(:misdirected)
  expect working.stages == [:stored] and archive.stages == [:awaited]
}
