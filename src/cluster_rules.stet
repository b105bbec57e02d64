// What's claimed of a cluster: first of each state, and then of each step from one to the next. The
// terms that the claims use come last, and proofs/cluster.stet has the reasons that they hold.
part of cluster

// Rules 1 to 5 in NOTES.md, for every state that a cluster can reach.
pub proof fn does_no_harm(cluster: Cluster) {
  // 1. An acknowledged hold preserves the family, from the moment that a repository sends word.
  claim every hold in cluster.office.holds {
    if hold.answer is :acknowledged(_) and not hold.is_released { is_intact(cluster) }
  }

  claim every index, hold in cluster.office.holds {
    if any site: Site { cluster.sent.has(:report(site, :held(index + 1))) } {
      hold.answer is not :too_late(_) and (hold.is_released or is_intact(cluster))
    }
  }

  // 2. Any member's retention period preserves the family.
  claim every schedule in cluster.office.schedules {
    if cluster.today <= schedule.keep_through { is_intact(cluster) }
  }

  // 3. A certificate means that no copy is left.
  claim if cluster.office.certified_on is not none {
    every site: Site {
      every document: DocumentId { not has_copy(cluster, site, document) }
    }
  }

  // 4. Moves lose nothing. A copy is where the office last heard, unless it's due to move on.
  claim has_begun_destruction(cluster) or is_intact(cluster)
  claim every document, location in cluster.office.locations {
    every site: Site {
      if has_copy(cluster, site, document) and not has_begun_destruction(cluster) {
        site == location
          or is_due_next(cluster.office.schedules[document], location, site, cluster.today)
      }
    }
  }

  // No document moves before it's old enough.
  claim every document, schedule in cluster.office.schedules {
    if not has_begun_destruction(cluster) {
      (not has_copy(cluster, :archive, document) or schedule.archive_on <= cluster.today)
        and (not has_copy(cluster, :offsite, document) or schedule.offsite_on <= cluster.today)
    }
  }

  // 5. No hold is called too late without cause.
  claim every hold in cluster.office.holds {
    if hold.answer is :too_late(_) { has_begun_destruction(cluster) }
  }

  // No repository has acknowledged a hold that's unanswered when destruction has begun.
  claim every index, hold in cluster.office.holds {
    if hold.answer == :unanswered and has_begun_destruction(cluster) {
      every site: Site { not cluster.sent.has(:report(site, :held(index + 1))) }
    }
  }
}

// Rules 2 and 4 rely on this. No retention period or date of a move changes.
spec fn are_periods_fixed(before: Cluster, after: Cluster) -> Bool {
  after.office.schedules == before.office.schedules
}

// Rule 5. The office never takes back an answer.
spec fn are_answers_final(before: Cluster, after: Cluster) -> Bool {
  after.office.holds.size >= before.office.holds.size and every index, hold in before.office.holds {
    hold.answer == :unanswered or after.office.holds[index].answer == hold.answer
  }
}

// Rule 5. Once destruction has begun, its date is fixed, and no more holds are acknowledged. That's
// what lets the register call a hold too late before the office has heard.
spec fn is_destruction_final(before: Cluster, after: Cluster) -> Bool {
  (every day: Day {
    if began_destruction_on(before, day) { began_destruction_on(after, day) }
  })
    and if has_begun_destruction(before) {
      every index, hold in after.office.holds {
        hold.answer is not :acknowledged(_) or before.office.holds.get(index)?.answer == hold.answer
      }
    }
}

// Rule 5. Destruction takes an order. With `are_new_orders_allowed`, that means a hold can only
// lose to an order that was written before it was placed.
spec fn is_destruction_ordered(before: Cluster, after: Cluster) -> Bool {
  if has_begun_destruction(after) and not has_begun_destruction(before) {
    any number: HoldNumber { is_disposal_ordered(before, number) }
  }
}

// Rules 5 and 8. A disposal order is only written when every hold so far is acknowledged and
// released, and an order to purge when no hold stands.
spec fn are_new_orders_allowed(before: Cluster, after: Cluster) -> Bool {
  office = after.office
  (every number: HoldNumber {
    if is_disposal_ordered(after, number) and not is_disposal_ordered(before, number) {
      number == office.holds.size
        and every hold in office.holds { hold.answer is :acknowledged(_) and hold.is_released }
    }
  })
    and every site: Site {
      if after.sent.has(:request(site, :purge)) and not before.sent.has(:request(site, :purge)) {
        not has_standing_hold(office)
      }
    }
}

// Rule 11 relies on this. The wait begins with the first report of destruction, and nothing moves
// its start or its end.
spec fn is_wait_fixed(before: Cluster, after: Cluster) -> Bool {
  is_first_news = before.office.emptied.size == 0 and after.office.emptied.size > 0
  after.office.certify_after == before.office.certify_after
    and after.office.first_heard_on
      == if is_first_news { after.today } else { before.office.first_heard_on }
}

// Rule 12. A certificate names just the repositories that hadn't reported, and never changes.
spec fn is_certificate_exact(before: Cluster, after: Cluster) -> Bool {
  office = after.office
  if office.certified_on == before.office.certified_on {
    office.certified_without == before.office.certified_without
  } else {
    before.office.certified_on is none and every site: Site {
      office.certified_without.has(site) != office.emptied.has(site)
    }
  }
}

// An acknowledgment, a certificate and the start of destruction bear the day that they happened.
spec fn are_events_dated(before: Cluster, after: Cluster) -> Bool {
  office = after.office
  (every index, hold in office.holds {
    if hold.answer is :acknowledged(day) {
      day == after.today or before.office.holds.get(index)?.answer == hold.answer
    }
  })
    and (office.certified_on == before.office.certified_on or office.certified_on == after.today)
    and if has_begun_destruction(after) and not has_begun_destruction(before) {
      began_destruction_on(after, after.today)
    }
}

// Each erasure bears its day, whatever its cause, and nothing else is recorded as one.
spec fn are_erasures_dated(before: Cluster, after: Cluster) -> Bool {
  every site: Site {
    every document in 0..after.office.schedules.size {
      is_erased = has_copy(before, site, document) and not has_copy(after, site, document)
      erased_on(after, site, document)
        == if is_erased { after.today } else { erased_on(before, site, document) }
    }
  }
}

// The terms.

pub spec fn has_copy(cluster: Cluster, site: Site, document: Int) -> Bool {
  stage(cluster, site, document) is :stored | :leaving
}

pub spec fn is_stored(cluster: Cluster, document: Int) -> Bool {
  has_copy(cluster, :working, document)
    or has_copy(cluster, :archive, document)
    or has_copy(cluster, :offsite, document)
}

pub spec fn is_intact(cluster: Cluster) -> Bool {
  not has_begun_destruction(cluster)
    and every document in 0..cluster.office.schedules.size { is_stored(cluster, document) }
}

pub spec fn has_begun_destruction(cluster: Cluster) -> Bool {
  has_tombstone(cluster, :working)
    or has_tombstone(cluster, :archive)
    or has_tombstone(cluster, :offsite)
}

// The day of the first tombstone.
pub spec fn began_destruction_on(cluster: Cluster, day: Day) -> Bool {
  working = cluster.working.destroyed_on
  archive = cluster.archive.destroyed_on
  offsite = cluster.offsite.destroyed_on
  (working == day or archive == day or offsite == day)
    and (working else day) >= day
    and (archive else day) >= day
    and (offsite else day) >= day
}

spec fn erased_on(cluster: Cluster, site: Site, document: Int) -> Day? {
  match site {
    :working => try cluster.working.erased_on.get(document)
    :archive => try cluster.archive.erased_on.get(document)
    :offsite => try cluster.offsite.erased_on.get(document)
  }
}

// The last day on which any repository erased a copy of the document.
pub spec fn last_erased_on(cluster: Cluster, document: Int) -> Day? {
  later(
    erased_on(cluster, :working, document),
    later(erased_on(cluster, :archive, document), erased_on(cluster, :offsite, document)),
  )
}

spec fn later(one: Day?, other: Day?) -> Day? {
  (some(first), some(second)) = (one, other) else return one else other
  if first < second { other } else { one }
}

spec fn is_due_next(schedule: Schedule, from: Site, to: Site, today: Day) -> Bool {
  (from == :working and to == :archive and schedule.archive_on <= today)
    or (from == :archive and to == :offsite and schedule.offsite_on <= today)
}

// A disposal order has been sent, to whichever repository, that releases the holds through
// `number`.
spec fn is_disposal_ordered(cluster: Cluster, number: HoldNumber) -> Bool {
  cluster.sent.has(:request(:working, :dispose(number)))
    or cluster.sent.has(:request(:archive, :dispose(number)))
    or cluster.sent.has(:request(:offsite, :dispose(number)))
}

spec fn is_move_ordered(cluster: Cluster, site: Site, document: DocumentId) -> Bool {
  cluster.sent.has(:request(site, :move(document)))
}

pub spec fn orders_destruction(message: Message) -> Bool {
  message is :request(_, :dispose(_) | :purge)
}

pub spec fn orders_amendment_moved(message: Message) -> Bool {
  message is :request(_, :move(document)) and document != contract
}

// Which holds are released. The methods' claims say that only a reviewer's release changes this.
pub spec fn releases(office: Office) -> [Bool] { office.holds.map(hold => hold.is_released) }
