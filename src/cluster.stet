// The office and the three repositories together, for one family. The network is left outside: any
// message that has ever been sent may be delivered at any time, any number of times, or never.
import ./network { Days }
import ./office { Office, Schedule, are_amendments_paused, has_standing_hold, has_waited }
import ./protocol { Day, DocumentId, HoldNumber, Message, Site, contract }
import ./repository { Repository, Response, Stage }

part proofs/cluster

pub type Cluster {
  pub readonly today: Day,
  pub readonly office: Office,
  pub readonly working: Repository,
  pub readonly archive: Repository,
  pub readonly offsite: Repository,
  pub readonly sent: Set<Message> = Set(),
}
  // These five carry `does_no_harm`, below, from each step to the next.
  claim is_consistent(self)
  claim every message in @sent { is_justified(self, message) }
  claim every message in @sent { is_in_range(self, message) }
  claim every message in @sent { follows_an_order(self, message) }
  claim every document in 0..@office.schedules.size { is_where_ordered(self, document) }

  // The office remembers just the orders that it has really sent.
  claim @office.orders.has_disposal == any number: HoldNumber { is_disposal_ordered(self, number) }
  claim every document in 0..@office.schedules.size { is_destination_right(self, document) }

  // A certificate or an answer is never taken back, and no retention period changes.
  claim every method {
    @office.schedules == old @office.schedules
      and (old @office.certified_on is none or @office.certified_on == old @office.certified_on)
      and @office.holds.size >= old @office.holds.size
      and every index, hold in old @office.holds {
        hold.answer == :unanswered or @office.holds[index].answer == hold.answer
      }
  }

  // Rule 12. A certificate names just the repositories that hadn't reported, and the names stay.
  claim every method {
    if @office.certified_on == old @office.certified_on {
      @office.certified_without == old @office.certified_without
    } else {
      every site: Site {
        @office.certified_without.has(site) != @office.emptied.has(site)
      }
    }
  }

  // The wait begins with the first report of destruction, and nothing moves its start or its end.
  claim every method {
    is_first_news = (old @office.emptied).size == 0 and @office.emptied.size > 0
    @office.certify_after == old @office.certify_after
      and @office.first_heard_on == if is_first_news { @today } else { old @office.first_heard_on }
  }

  // Once destruction has begun, its date is fixed, and no more holds are acknowledged. That's what
  // lets the register call a hold too late before the office has heard.
  claim every method {
    every day: Day {
      if began_destruction_on(old self, day) { began_destruction_on(self, day) }
    }
  }

  claim every method {
    if has_begun_destruction(old self) {
      every index, hold in @office.holds {
        hold.answer is not :acknowledged(_) or (old @office.holds).get(index)?.answer == hold.answer
      }
    }
  }

  // An acknowledgment, a certificate and the start of destruction bear the day that they happened.
  claim every method {
    every index, hold in @office.holds {
      if hold.answer is :acknowledged(day) {
        day == @today or (old @office.holds).get(index)?.answer == hold.answer
      }
    }
  }

  claim every method {
    @office.certified_on == old @office.certified_on or @office.certified_on == @today
  }

  claim every method {
    if has_begun_destruction(self) and not has_begun_destruction(old self) {
      began_destruction_on(self, @today)
    }
  }

  // So does each erasure, whatever its cause, and nothing else is recorded as one.
  claim every method {
    every site: Site {
      every document in 0..@office.schedules.size {
        is_erased = has_copy(old self, site, document) and not has_copy(self, site, document)
        erased_on(self, site, document)
          == if is_erased { @today } else { erased_on(old self, site, document) }
      }
    }
  }

  // A hold can only lose to an order that was written before it was placed: destruction takes an
  // order, and one is only written when every hold so far is acknowledged and released.
  claim every method {
    if has_begun_destruction(self) and not has_begun_destruction(old self) {
      any number: HoldNumber { is_disposal_ordered(old self, number) }
    }
  }

  claim every method {
    every number: HoldNumber {
      if is_disposal_ordered(self, number) and not is_disposal_ordered(old self, number) {
        number == @office.holds.size
          and every hold in @office.holds { hold.answer is :acknowledged(_) and hold.is_released }
      }
    }
  }

  // Whatever the step, no order to purge is written while a hold stands.
  claim every method {
    every site: Site {
      if @sent.has(:request(site, :purge)) and not (old @sent).has(:request(site, :purge)) {
        not has_standing_hold(@office)
      }
    }
  }

pub spec fn orders_destruction(message: Message) -> Bool {
  message is :request(_, :dispose(_) | :purge)
}

// A disposal order has been sent, to whichever repository, that releases the holds through
// `number`.
spec fn is_disposal_ordered(cluster: Cluster, number: HoldNumber) -> Bool {
  cluster.sent.has(:request(:working, :dispose(number)))
    or cluster.sent.has(:request(:archive, :dispose(number)))
    or cluster.sent.has(:request(:offsite, :dispose(number)))
}

pub spec fn orders_amendment_moved(message: Message) -> Bool {
  message is :request(_, :move(document)) and document != contract
}

pub spec fn has_begun_destruction(cluster: Cluster) -> Bool {
  has_tombstone(cluster, :working)
    or has_tombstone(cluster, :archive)
    or has_tombstone(cluster, :offsite)
}

// The day of the first tombstone.
pub spec fn began_destruction_on(cluster: Cluster, day: Day) -> Bool {
  working = cluster.working.destroyed_on
  archive = cluster.archive.destroyed_on
  offsite = cluster.offsite.destroyed_on
  (working == day or archive == day or offsite == day)
    and (working else day) >= day
    and (archive else day) >= day
    and (offsite else day) >= day
}

pub spec fn has_copy(cluster: Cluster, site: Site, document: Int) -> Bool {
  stage(cluster, site, document) is :stored | :leaving
}

spec fn erased_on(cluster: Cluster, site: Site, document: Int) -> Day? {
  match site {
    :working => try cluster.working.erased_on.get(document)
    :archive => try cluster.archive.erased_on.get(document)
    :offsite => try cluster.offsite.erased_on.get(document)
  }
}

pub spec fn is_stored(cluster: Cluster, document: Int) -> Bool {
  has_copy(cluster, :working, document)
    or has_copy(cluster, :archive, document)
    or has_copy(cluster, :offsite, document)
}

// The last day on which any repository erased a copy of the document.
pub spec fn last_erased_on(cluster: Cluster, document: Int) -> Day? {
  later(
    erased_on(cluster, :working, document),
    later(erased_on(cluster, :archive, document), erased_on(cluster, :offsite, document)),
  )
}

spec fn later(one: Day?, other: Day?) -> Day? {
  (some(first), some(second)) = (one, other) else return one else other
  if first < second { other } else { one }
}

pub spec fn is_intact(cluster: Cluster) -> Bool {
  not has_begun_destruction(cluster)
    and every document in 0..cluster.office.schedules.size { is_stored(cluster, document) }
}

spec fn is_due_next(schedule: Schedule, from: Site, to: Site, today: Day) -> Bool {
  (from == :working and to == :archive and schedule.archive_on <= today)
    or (from == :archive and to == :offsite and schedule.offsite_on <= today)
}

// Which holds are released. The methods' claims say that only a reviewer's release changes this.
pub spec fn releases(office: Office) -> [Bool] { office.holds.map(hold => hold.is_released) }

// Rules 1 to 5 in NOTES.md, for every state that a cluster can reach.
pub proof fn does_no_harm(cluster: Cluster) {
  // 1. An acknowledged hold preserves the family, from the moment that a repository sends word.
  claim every hold in cluster.office.holds {
    if hold.answer is :acknowledged(_) and not hold.is_released { is_intact(cluster) }
  }

  claim every index, hold in cluster.office.holds {
    if any site: Site { cluster.sent.has(:report(site, :held(index + 1))) } {
      hold.answer is not :too_late(_) and (hold.is_released or is_intact(cluster))
    }
  }

  // 2. Any member's retention period preserves the family.
  claim every schedule in cluster.office.schedules {
    if cluster.today <= schedule.keep_through { is_intact(cluster) }
  }

  // 3. A certificate means that no copy is left.
  claim if cluster.office.certified_on is not none {
    every site: Site {
      every document: DocumentId { not has_copy(cluster, site, document) }
    }
  }

  // 4. Moves lose nothing. A copy is where the office last heard, unless it's due to move on.
  claim has_begun_destruction(cluster) or is_intact(cluster)
  claim every document, location in cluster.office.locations {
    every site: Site {
      if has_copy(cluster, site, document) and not has_begun_destruction(cluster) {
        site == location
          or is_due_next(cluster.office.schedules[document], location, site, cluster.today)
      }
    }
  }

  // No document moves before it's old enough.
  claim every document, schedule in cluster.office.schedules {
    if not has_begun_destruction(cluster) {
      (not has_copy(cluster, :archive, document) or schedule.archive_on <= cluster.today)
        and (not has_copy(cluster, :offsite, document) or schedule.offsite_on <= cluster.today)
    }
  }

  // 5. No hold is called too late without cause.
  claim every hold in cluster.office.holds {
    if hold.answer is :too_late(_) { has_begun_destruction(cluster) }
  }

  // No repository has acknowledged a hold that's unanswered when destruction has begun.
  claim every index, hold in cluster.office.holds {
    if hold.answer == :unanswered and has_begun_destruction(cluster) {
      every site: Site { not cluster.sent.has(:report(site, :held(index + 1))) }
    }
  }
}

pub fn Cluster.new(schedules: [Schedule], today: Day, certify_after: Days? = none) -> Cluster {
  require schedules.size > 0
  claim result.office.schedules == schedules and result.today == today
  claim result.office.holds.size == 0 and result.office.certify_after == certify_after
  claim every document in 0..schedules.size { last_erased_on(result, document) is none }

  Cluster {
    today,
    office: Office(schedules, certify_after),
    working: Repository(:working, schedules.size),
    archive: Repository(:archive, schedules.size),
    offsite: Repository(:offsite, schedules.size),
  }
}

pub fn Cluster.repository(self, site: Site) -> read Repository {
  match site {
    :working => @working
    :archive => @archive
    :offsite => @offsite
  }
}

// Returns the repositories that really have a copy, whatever the office has heard.
pub fn Cluster.copies(self, document: DocumentId) -> List<Site> {
  claim every site: Site { result.has(site) == has_copy(self, site, document) }

  Site.all.filter(site => @repository(site).has_copy(document))
}

// Returns the day on which the document's last copy was erased, or none if it has a copy.
pub fn Cluster.gone_on(self, document: DocumentId) -> Day? {
  claim (result is none) == is_stored(self, document)
  claim result is none or result == last_erased_on(self, document)

  if Site.all.any(site => @repository(site).has_copy(document)) { return none }
  Site.all.filter_map(site => @repository(site).erased_on[document]).max()
}

pub fn Cluster.destruction_began_on(self) -> Day? {
  claim (result is not none) == has_begun_destruction(self)
  claim if result is some(day) { began_destruction_on(self, day) and day <= @today }

  Site.all.filter_map(site => @repository(site).destroyed_on).min()
}

pub fn Cluster.advance_to(edit self, day: Day) {
  require day >= @today
  claim identical(self, Cluster { ..old self, today: day })

  @today = day
}

pub fn Cluster.place_hold(edit self) -> HoldNumber {
  claim @today == old @today and result == @office.holds.size
  claim releases(@office) == releases(old @office) + [false]

  @office.place_hold(@today)
}

pub fn Cluster.release_hold(edit self, number: HoldNumber) {
  require 1 <= number <= @office.holds.size
  claim @today == old @today
  claim releases(@office) == releases(old @office).with_item_at(number - 1, true)

  @office.release_hold(number)
}

pub fn Cluster.stop_waiting(edit self) {
  claim @today == old @today and @office.holds == old @office.holds

  // Once the wait has passed, only a repository that may have a copy holds up the certificate.
  claim if has_waited(old @office, @today) and can_vouch(old self) {
    @office.certified_on is not none
  }

  @office.stop_waiting(@today)
}

// Has the office write its outstanding requests, and returns them for the network to carry.
pub fn Cluster.send_requests(edit self) -> List<Message> {
  claim @today == old @today and @office.holds == old @office.holds
  claim @office.locations == old @office.locations and @office.emptied == old @office.emptied
  claim @office.certified_on == old @office.certified_on
  claim never panics

  // Rule 8. While any hold stands, nothing that's sent orders destruction.
  claim if has_standing_hold(@office) {
    every message in result { not orders_destruction(message) }
  }

  // Rule 14. While a hold may yet lose to a disposal order, no amendment is ordered moved.
  claim if are_amendments_paused(old @office) {
    every message in result { not orders_amendment_moved(message) }
  }

  // Until the office hears of destruction, every other move that's due is ordered.
  claim every document, site in @office.locations {
    if @office.schedules[document].is_due_to_leave(site, @today)
        and @office.emptied.size == 0
        and (document == contract or not are_amendments_paused(old @office)) {
      result.has(:request(site, :move(document)))
    }
  }

  claim if @office.certified_on is not none { result.size == 0 }

  requests = @office.send_requests(@today)
  @sent.extend(requests)
  requests
}

// Returns how a repository responded, or none if the message was for the office.
pub fn Cluster.deliver(edit self, message: Message) -> Response? {
  require @sent.has(message)
  claim @today == old @today and releases(@office) == releases(old @office)
  claim never panics

  match message {
    :report(from, report) => {
      @office.receive(from, report, @today)
      none
    }
    :request(to, request) => {
      response = match to {
        :working => @working.receive(request, @today)
        :archive => @archive.receive(request, @today)
        :offsite => @offsite.receive(request, @today)
      }

      if response is :send(reply) { @sent.add(reply) }

      response
    }
  }
}
