// The rules that the records office follows. It orders moves and disposals, sends the reviewers'
// holds, and certifies disposals. All that it knows of the repositories comes from their reports.
import ./network { Days }
import ./protocol { Day, DocumentId, HoldNumber, Message, Report, Site, contract }

// When a document is due to move, and the last day of its own retention period.
pub data Schedule { archive_on: Day, offsite_on: Day, keep_through: Day }

pub fn Schedule.is_due_to_leave(self, site: Site, today: Day) -> Bool {
  match site {
    :working => today >= @archive_on
    :archive => today >= @offsite_on
    :offsite => false
  }
}

pub type Answer = unanswered | acknowledged(Day) | too_late(Day)
pub data Hold { answer: Answer, is_released: Bool = false }

// What the office remembers of the orders that it has sent. None can be recalled, so each counts
// for good, even if it was lost.
pub data SentOrders {
  destinations: List<Site>,  // Where each document was last ordered to, or else where it started.
  has_disposal: Bool = false,
}

fn SentOrders.record(edit self, requests: [Message]) {
  claim @has_disposal
    == (old @has_disposal or any request in requests { request is :request(_, :dispose(_)) })

  // A document has a new destination just if one of the requests moves it there.
  claim @destinations.size == (old @destinations).size and every document, to in @destinations {
    if any from: Site {
      from != :offsite and requests.has(:request(from, :move(document)))
    } {
      to.previous() is some(from) and requests.has(:request(from, :move(document)))
    } else {
      to == (old @destinations)[document]
    }
  }

  for request in requests {
    match request {
      :request(from, :move(document)) => if from.next() is some(to) { @destinations[document] = to }
      :request(_, :dispose(_)) => @has_disposal = true
      else => {}
    }
  }
}

pub type Office {
  pub readonly schedules: List<Schedule>,
  pub readonly certify_after: Days?,    // How long it waits for the last reports, if not forever.
  pub readonly locations: List<Site>,   // Where each document's last finished move took it.
  pub readonly holds: List<Hold> = [],  // Hold number n is at index n - 1.
  pub readonly orders: SentOrders,
  pub readonly emptied: List<Site> = [],     // The repositories that have reported destruction.
  pub readonly first_heard_on: Day? = none,  // When the first of those reports came.
  pub readonly certified_on: Day? = none,
  pub readonly certified_without: List<Site> = [],  // The reports that the certificate lacks.
  standing: Size = 0,  // How many holds stand, so that a retry needn't look through them all.
}
  claim @standing == @holds.count(hold => not hold.is_released)
  claim (@first_heard_on is none) == (@emptied.size == 0)

  // Rule 11. No certificate lacks a report unless the whole wait has passed.
  claim if @certified_without.size > 0 { @certified_on is some(day) and has_waited(self, day) }

pub spec fn has_waited(office: Office, today: Day) -> Bool {
  office.first_heard_on is some(heard)
    and office.certify_after is some(wait)
    and heard + wait <= today
}

// A hold stands until it's released, whatever its answer.
pub spec fn has_standing_hold(office: Office) -> Bool {
  any hold in office.holds { not hold.is_released }
}

pub fn Office.new(schedules: [Schedule], certify_after: Days? = none) -> Office {
  locations = List.filled(schedules.size, Site.working)
  orders = SentOrders { destinations: locations }
  Office { schedules: copy schedules, certify_after, locations, orders }
}

pub fn Office.place_hold(edit self, today: Day) -> HoldNumber {
  @holds.push(Hold { answer: if @emptied.is_empty() { :unanswered } else { :too_late(today) } })
  @standing += 1
  @holds.size
}

pub fn Office.release_hold(edit self, number: HoldNumber) {
  if not @holds[number - 1].is_released { @standing -= 1 }
  @holds[number - 1].is_released = true
}

// A disposal order has been sent, however long ago, and a hold stands with no answer.
pub spec fn are_amendments_paused(office: Office) -> Bool {
  office.orders.has_disposal
    and any hold in office.holds { hold.answer == :unanswered and not hold.is_released }
}

pub spec fn is_called_for(office: Office, message: Message, today: Day) -> Bool {
  :request(site, request) = message else return false
  if office.emptied.size > 0 {
    return request == :purge
      and not office.emptied.has(site)
      and not has_standing_hold(office)
      and office.certified_on is none
  }

  match request {
    :move(_) => is_due_move(office, message, today)
    :hold(_) => is_due_hold(office, message)
    :dispose(number) => office.locations.get(contract) == site
      and number == office.holds.size
      and (every schedule in office.schedules { schedule.keep_through < today })
      and every hold in office.holds { hold.is_released and hold.answer != :unanswered }
    else => false
  }
}

spec fn is_due_hold(office: Office, message: Message) -> Bool {
  message is :request(site, :hold(number))
    and office.locations.get(contract) == site
    and office.holds.get(number - 1)?.answer is some(:unanswered)
}

spec fn is_due_move(office: Office, message: Message, today: Day) -> Bool {
  message is :request(site, :move(document))
    and office.locations.get(document) == site
    and office.schedules.get(document) is some(schedule)
    and schedule.is_due_to_leave(site, today)
    and (document == contract or not are_amendments_paused(office))
}

// Returns the outstanding requests for the network to carry, and remembers the orders among them.
pub fn Office.send_requests(edit self, today: Day) -> List<Message> {
  claim identical(self, Office { ..old self, orders: @orders })

  requests = @requests(today)
  @orders.record(requests)
  requests
}

// Returns every request that's due and still lacks its report.
fn Office.requests(self, today: Day) -> List<Message> {
  require @locations.size == @schedules.size > 0
  claim every message in result { is_called_for(self, message, today) }
  claim every message: Message {
    if is_called_for(self, message, today) { result.has(message) }
  }

  var requests = List<Message>()
  if @emptied.is_empty() {
    @ask_for_holds(edit requests)
    @ask_for_moves(edit requests, today)
    @ask_for_disposal(edit requests, today)
  } else {
    @ask_for_purges(edit requests)
  }

  requests
}

fn Office.ask_for_holds(self, edit requests: List<Message>) {
  claim every message: Message {
    requests.has(message) == ((old requests).has(message) or is_due_hold(self, message))
  }

  for index, hold in @holds {
    if hold.answer == :unanswered {
      requests.push(:request(@locations[contract], :hold(index + 1)))
    }
  }
}

fn Office.ask_for_moves(self, edit requests: List<Message>, today: Day) {
  claim every message: Message {
    requests.has(message) == ((old requests).has(message) or is_due_move(self, message, today))
  }

  movable = if @are_amendments_paused() { @locations[..=contract] } else { @locations[..] }
  for document, site in movable {
    if @schedules[document].is_due_to_leave(site, today) {
      requests.push(:request(site, :move(document)))
    }
  }
}

// Rule 14. While a hold may yet lose to a disposal order, a move could carry an amendment to its
// destruction. The contract isn't paused, since it has to arrive before a hold is answered.
fn Office.are_amendments_paused(self) -> Bool {
  @orders.has_disposal and @holds.any(hold => hold.answer == :unanswered and not hold.is_released)
}

fn Office.ask_for_disposal(self, edit requests: List<Message>, today: Day) {
  if @may_dispose(today) {
    requests.push(:request(@locations[contract], :dispose(@holds.size)))
  }
}

// A released hold has to be answered too. Otherwise the office couldn't tell, once the family was
// destroyed, whether that hold had been too late.
fn Office.may_dispose(self, today: Day) -> Bool {
  @schedules.all(schedule => schedule.keep_through < today)
    and @holds.all(hold => hold.is_released and hold.answer != :unanswered)
}

fn Office.ask_for_purges(self, edit requests: List<Message>) {
  if @certified_on is not none { return }
  if @standing > 0 { return }  // Even a late hold stops the purge.

  for site in Site.all {
    if not @emptied.has(site) { requests.push(:request(site, :purge)) }
  }
}

pub fn Office.receive(edit self, from: Site, report: Report, today: Day) {
  match report {
    :moved(document) => @record_move(document, from)
    :held(number) => @record_acknowledgment(number, today)
    :destroyed => @record_destruction(from, today)
  }
}

fn Office.record_move(edit self, document: DocumentId, from: Site) {
  if @locations[document] == from and from.next() is some(next) { @locations[document] = next }
}

fn Office.record_acknowledgment(edit self, number: HoldNumber, today: Day) {
  edit hold = @holds[number - 1]
  if hold.answer == :unanswered { hold.answer = :acknowledged(today) }
}

// A hold that's still unanswered was placed after the order was written. If it had been recorded
// in time it would have outranked the order, so it has no acknowledgment on the way.
fn Office.record_destruction(edit self, site: Site, today: Day) {
  for edit hold in @holds {
    if hold.answer == :unanswered { hold.answer = :too_late(today) }
  }

  if @first_heard_on is none { @first_heard_on = today }
  @emptied.push_unique(site)
  if @certified_on is none and Site.all.all(each => @emptied.has(each)) { @certified_on = today }
}

// Returns none unless the office is waiting for reports, and has a limit on that.
pub fn Office.wait_ends_on(self) -> Day? {
  if @certified_on is not none { return none }
  (try @first_heard_on) + (try @certify_after)
}

// Certifies without the last reports if the wait has ended. A certificate says that every copy is
// gone (rule 3), so it can't do without a report from a repository that may have one.
pub fn Office.stop_waiting(edit self, today: Day) {
  end = @wait_ends_on() else return
  if today < end { return }

  silent = Site.all.filter(site => not @emptied.has(site))
  if silent.any(site => @may_have_copy(site)) { return }

  @certified_on = today
  @certified_without = silent
}

// An order to move can't be recalled, so its transfer may have arrived unreported, or may yet.
fn Office.may_have_copy(self, site: Site) -> Bool {
  @locations.has(site) or @orders.destinations.has(site)
}
