// The office's timers. It sends a new request at once, and repeats one that gets no report.
import ./network { Days }
import ./protocol { Day, Message }

pub type Retries { interval: Days, due: Map<Message, Day> = Map() }

pub fn Retries.new(interval: Days) -> Retries { Retries { interval } }

// Given every outstanding request, returns those to send today, and forgets any others.
pub fn Retries.pick(edit self, outstanding: [Message], today: Day) -> List<Message> {
  claim every request in result { outstanding.has(request) }

  earlier = replace(edit @due, Map())
  var picked = List<Message>()
  for request in outstanding {
    if earlier.get(request) is some(day) and day > today {
      @due[request] = day
    } else {
      @due[request] = today + @interval
      picked.push(request)
    }
  }

  picked
}

pub fn Retries.next_due(self) -> Day? { @due.values().min() }

test "each request has its own timer, which stops when it's answered" {
  first: Message = :request(:working, :hold(1))
  second: Message = :request(:working, :hold(2))
  var retries = Retries(7)
  expect retries.pick([first], 0) == [first]
  expect retries.pick([first, second], 6) == [second] and retries.next_due() == 7
  expect retries.pick([first, second], 7) == [first] and retries.next_due() == 13
  expect retries.pick([], 8) == [] and retries.next_due() is none
}
