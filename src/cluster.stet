// The office and the three repositories together, for one family. The network is left outside: any
// message that has ever been sent may be delivered at any time, any number of times, or never.
//
// Of the rules in NOTES.md, cluster_rules.stet states 1 to 5 and 12, and `send_requests` below
// claims 8 and 14. The others are claimed in the modules that they're about.
import ./network { Days }
import ./office { Office, Schedule, are_amendments_paused, has_standing_hold, has_waited }
import ./protocol { Day, DocumentId, HoldNumber, Message, Site, contract }
import ./repository { Repository, Response, Stage }

part cluster_rules, proofs/cluster

pub type Cluster {
  pub readonly today: Day,
  pub readonly office: Office,
  pub readonly working: Repository,
  pub readonly archive: Repository,
  pub readonly offsite: Repository,
  pub readonly sent: Set<Message> = Set(),
}
  // These five carry `does_no_harm` from each step to the next.
  claim is_consistent(self)
  claim every message in @sent { is_justified(self, message) }
  claim every message in @sent { is_in_range(self, message) }
  claim every message in @sent { follows_an_order(self, message) }
  claim every document in 0..@office.schedules.size { is_where_ordered(self, document) }

  // The office remembers just the orders that it has really sent.
  claim @office.orders.has_disposal == any number: HoldNumber { is_disposal_ordered(self, number) }
  claim every document in 0..@office.schedules.size { is_destination_right(self, document) }

  // What any step may change.
  claim every method { are_periods_fixed(old self, self) }
  claim every method { are_answers_final(old self, self) }
  claim every method { is_destruction_final(old self, self) }
  claim every method { is_destruction_ordered(old self, self) }
  claim every method { are_new_orders_allowed(old self, self) }
  claim every method { is_wait_fixed(old self, self) }
  claim every method { is_certificate_exact(old self, self) }
  claim every method { are_events_dated(old self, self) }
  claim every method { are_erasures_dated(old self, self) }

pub fn Cluster.new(schedules: [Schedule], today: Day, certify_after: Days? = none) -> Cluster {
  require schedules.size > 0
  claim result.office.schedules == schedules and result.today == today
  claim result.office.holds.size == 0 and result.office.certify_after == certify_after
  claim every document in 0..schedules.size { last_erased_on(result, document) is none }

  Cluster {
    today,
    office: Office(schedules, certify_after),
    working: Repository(:working, schedules.size),
    archive: Repository(:archive, schedules.size),
    offsite: Repository(:offsite, schedules.size),
  }
}

// The steps follow, in the order that a simulated day takes them. The claims hold for any order.

pub fn Cluster.advance_to(edit self, day: Day) {
  require day >= @today
  claim identical(self, Cluster { ..old self, today: day })

  @today = day
}

pub fn Cluster.place_hold(edit self) -> HoldNumber {
  claim @today == old @today and result == @office.holds.size
  claim releases(@office) == releases(old @office) + [false]

  @office.place_hold(@today)
}

pub fn Cluster.release_hold(edit self, number: HoldNumber) {
  require 1 <= number <= @office.holds.size
  claim @today == old @today
  claim releases(@office) == releases(old @office).with_item_at(number - 1, true)

  @office.release_hold(number)
}

// Returns how a repository responded, or none if the message was for the office.
pub fn Cluster.deliver(edit self, message: Message) -> Response? {
  require @sent.has(message)
  claim @today == old @today and releases(@office) == releases(old @office)
  claim never panics

  match message {
    :report(from, report) => {
      @office.receive(from, report, @today)
      none
    }
    :request(to, request) => {
      response = match to {
        :working => @working.receive(request, @today)
        :archive => @archive.receive(request, @today)
        :offsite => @offsite.receive(request, @today)
      }

      if response is :send(reply) { @sent.add(reply) }

      response
    }
  }
}

pub fn Cluster.stop_waiting(edit self) {
  claim @today == old @today and @office.holds == old @office.holds

  // Once the wait has passed, only a repository that may have a copy holds up the certificate.
  claim if has_waited(old @office, @today) and can_vouch(old self) {
    @office.certified_on is not none
  }

  @office.stop_waiting(@today)
}

// Has the office write its outstanding requests, and returns them for the network to carry.
pub fn Cluster.send_requests(edit self) -> List<Message> {
  claim @today == old @today and @office.holds == old @office.holds
  claim @office.locations == old @office.locations and @office.emptied == old @office.emptied
  claim @office.certified_on == old @office.certified_on
  claim never panics

  // Rule 8. While any hold stands, nothing that's sent orders destruction.
  claim if has_standing_hold(@office) {
    every message in result { not orders_destruction(message) }
  }

  // Rule 14. While a hold may yet lose to a disposal order, no amendment is ordered moved.
  claim if are_amendments_paused(old @office) {
    every message in result { not orders_amendment_moved(message) }
  }

  // Until the office hears of destruction, every other move that's due is ordered.
  claim every document, site in @office.locations {
    if @office.schedules[document].is_due_to_leave(site, @today)
        and @office.emptied.size == 0
        and (document == contract or not are_amendments_paused(old @office)) {
      result.has(:request(site, :move(document)))
    }
  }

  claim if @office.certified_on is not none { result.size == 0 }

  requests = @office.send_requests(@today)
  @sent.extend(requests)
  requests
}

// The rest only look at the repositories.

pub fn Cluster.repository(self, site: Site) -> read Repository {
  match site {
    :working => @working
    :archive => @archive
    :offsite => @offsite
  }
}

// Returns the repositories that really have a copy, whatever the office has heard.
pub fn Cluster.copies(self, document: DocumentId) -> List<Site> {
  claim every site: Site { result.has(site) == has_copy(self, site, document) }

  Site.all.filter(site => @repository(site).has_copy(document))
}

// Returns the day on which the document's last copy was erased, or none if it has a copy.
pub fn Cluster.gone_on(self, document: DocumentId) -> Day? {
  claim (result is none) == is_stored(self, document)
  claim result is none or result == last_erased_on(self, document)

  if Site.all.any(site => @repository(site).has_copy(document)) { return none }
  Site.all.filter_map(site => @repository(site).erased_on[document]).max()
}

pub fn Cluster.destruction_began_on(self) -> Day? {
  claim (result is not none) == has_begun_destruction(self)
  claim if result is some(day) { began_destruction_on(self, day) and day <= @today }

  Site.all.filter_map(site => @repository(site).destroyed_on).min()
}
