fn numbered(number: Size) -> Message { :request(:working, :hold(number)) }

fn Network.collect_all(edit self, today: Day) -> List<Message> {
  var messages = List<Message>()
  while @collect(today) is some(message) { messages.push(message) }
  messages
}

test "by default each message arrives once, in order, on the next day" {
  conditions = Conditions {}
  var network = Network(conditions, random.new(1))
  for number in 1..=3 { expect network.post(numbered(number), 10) == 1 }
  expect network.collect(10) is none and network.next_arrival() == 11
  expect network.collect_all(11) == [numbered(1), numbered(2), numbered(3)]
  expect network.next_arrival() is none
}

test "messages are lost and repeated at the given rates" {
  conditions = Conditions { loss: 20, duplication: 50 }
  var network = Network(conditions, random.new(1)), counts = [0, 0, 0]
  for number in 0..10_000 { counts[network.post(numbered(number), 0)] += 1 }
  expect 1800 < counts[0] < 2200 and 3800 < counts[1] < 4200 and 3800 < counts[2] < 4200
  expect network.collect_all(1).size == counts[1] + 2 * counts[2]
}

test "delays stay in their range, and let messages overtake" {
  conditions = Conditions { delay: Delay { shortest: 2, longest: 5 } }
  var network = Network(conditions, random.new(1))
  for number in 0..100 { _ = network.post(numbered(number), 0) }
  expect network.next_arrival() == 2

  arrived = network.collect_all(5)
  expect arrived.size == 100 and arrived != List.filled_by(100, number => numbered(number))
}

test "an outage covers its first and last days, at one repository" {
  outages = Outages([Outage { site: :archive, from: 5, through: 6 }])
  expect [4, 5, 6, 7].map(day => outages.is_down(:archive, day)) == [false, true, true, false]
  expect not outages.is_down(:working, 5)
}

type NearDay = Int where -8 <= it <= 8

test "outages may overlap, and come in any order" (spans: List<(Site, NearDay, NearDay)>) {
  all = spans.map(((site, a, b)) => Outage { site, from: min(a, b), through: max(a, b) })
  outages = Outages(all)
  for site in Site.all {
    for day in -9..=9 {
      expect outages.is_down(site, day)
        == all.any(outage => outage.site == site and outage.from <= day <= outage.through)
    }
  }
}
