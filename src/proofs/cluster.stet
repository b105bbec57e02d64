// What holds of a cluster between any two steps, whatever the network does.
part of cluster

pub spec fn stage(cluster: Cluster, site: Site, document: Int) -> Stage {
  match site {
    :working => cluster.working.stages.get(document) else :gone
    :archive => cluster.archive.stages.get(document) else :gone
    :offsite => cluster.offsite.stages.get(document) else :gone
  }
}

spec fn has_sent_on(cluster: Cluster, site: Site, document: Int) -> Bool {
  stage(cluster, site, document) is :leaving | :gone
}

spec fn is_well_formed(cluster: Cluster) -> Bool {
  count = cluster.office.schedules.size
  count > 0
    and cluster.office.locations.size == count
    and cluster.office.orders.destinations.size == count
    and cluster.working.site == :working
    and cluster.working.stages.size == count
    and cluster.archive.site == :archive
    and cluster.archive.stages.size == count
    and cluster.offsite.site == :offsite
    and cluster.offsite.stages.size == count
    and cluster.working.latest_hold <= cluster.office.holds.size
    and cluster.archive.latest_hold <= cluster.office.holds.size
    and cluster.offsite.latest_hold <= cluster.office.holds.size
    and (cluster.working.destroyed_on else cluster.today) <= cluster.today
    and (cluster.archive.destroyed_on else cluster.today) <= cluster.today
    and (cluster.offsite.destroyed_on else cluster.today) <= cluster.today
}

// These are the only states that a document can be in, until its family is destroyed.
spec fn is_on_course(cluster: Cluster, document: Int) -> Bool {
  schedule = cluster.office.schedules.get(document) else return false
  location = cluster.office.locations.get(document) else return false
  working = stage(cluster, :working, document)
  archive = stage(cluster, :archive, document)
  offsite = stage(cluster, :offsite, document)
  match location {
    :working => offsite == :awaited
      and is_at_or_moving(working, archive, schedule.archive_on <= cluster.today)
    :archive => working == :gone
      and schedule.archive_on <= cluster.today
      and is_at_or_moving(archive, offsite, schedule.offsite_on <= cluster.today)
    :offsite => working == :gone
      and archive == :gone
      and offsite == :stored
      and max(schedule.archive_on, schedule.offsite_on) <= cluster.today
  }
}

spec fn is_at_or_moving(here: Stage, next: Stage, is_due: Bool) -> Bool {
  match (here, next) {
    (:stored, :awaited) => true
    (:leaving, :awaited) | (:leaving, :stored) | (:gone, :stored) => is_due
    else => false
  }
}

// The latest hold that's known to the last repository that the contract has reached.
spec fn latest_hold_with_contract(cluster: Cluster) -> Int {
  if stage(cluster, :offsite, contract) != :awaited { return cluster.offsite.latest_hold }
  if stage(cluster, :archive, contract) != :awaited { return cluster.archive.latest_hold }
  cluster.working.latest_hold
}

// No repository is in charge of the contract, or can come to be, so no hold can be acknowledged.
spec fn is_decided(cluster: Cluster) -> Bool {
  stage(cluster, :working, contract) != :stored
    and stage(cluster, :archive, contract) != :stored
    and stage(cluster, :offsite, contract) != :stored
    and (stage(cluster, :working, contract) != :leaving
      or stage(cluster, :archive, contract) != :awaited)
    and (stage(cluster, :archive, contract) != :leaving
      or stage(cluster, :offsite, contract) != :awaited)
}

spec fn is_cleared_through(cluster: Cluster, number: Int) -> Bool {
  number <= cluster.office.holds.size and every index, hold in cluster.office.holds {
    index >= number or (hold.is_released and hold.answer is :acknowledged(_))
  }
}

// A hold either travels with the contract, or was released before destruction began.
spec fn is_honored(cluster: Cluster, number: Int) -> Bool {
  if has_begun_destruction(cluster) {
    is_cleared_through(cluster, number)
  } else {
    number <= latest_hold_with_contract(cluster)
  }
}

spec fn is_justified_transfer(cluster: Cluster, to: Site, document: Int, latest_hold: Int) -> Bool {
  if has_begun_destruction(cluster) {
    return document != contract or stage(cluster, to, contract) != :awaited
  }

  // A repository's latest hold can't change once it has sent the contract on.
  match to {
    :working => false
    :archive => has_sent_on(cluster, :working, document)
      and latest_hold <= cluster.working.latest_hold
      and (document != contract or latest_hold == cluster.working.latest_hold)
    :offsite => has_sent_on(cluster, :archive, document)
      and (document != contract or latest_hold == cluster.archive.latest_hold)
  }
}

spec fn is_justified_move(cluster: Cluster, site: Site, document: Int) -> Bool {
  schedule = cluster.office.schedules.get(document) else return false
  location = cluster.office.locations.get(document) else return false
  match site {
    :working => schedule.archive_on <= cluster.today
    :archive => schedule.offsite_on <= cluster.today and location != :working
    :offsite => false
  }
}

spec fn are_repositories_consistent(cluster: Cluster) -> Bool {
  if has_begun_destruction(cluster) { return has_expired(cluster) and is_decided(cluster) }

  (every document in 0..cluster.office.schedules.size { is_on_course(cluster, document) })
    and (stage(cluster, :archive, contract) == :awaited
      or cluster.working.latest_hold <= cluster.archive.latest_hold)
}

spec fn is_closed(office: Office, site: Site) -> Bool {
  office.emptied.has(site) or office.certified_without.has(site)
}

// The office has heard that each document left this repository, or has never ordered it there.
spec fn is_ruled_out(cluster: Cluster, site: Site) -> Bool {
  every document, location in cluster.office.locations {
    location != site
      and (location.next() != site or not is_move_ordered(cluster, location, document))
  }
}

// Each repository has reported destruction, or can't have a copy.
spec fn can_vouch(cluster: Cluster) -> Bool {
  every site: Site {
    cluster.office.emptied.has(site) or is_ruled_out(cluster, site)
  }
}

// The office may be behind the repositories, but is never wrong about them.
spec fn is_office_right(cluster: Cluster) -> Bool {
  office = cluster.office
  (every site in office.emptied { has_tombstone(cluster, site) })
    and (office.certified_on is not none)
      == (is_closed(office, :working)
        and is_closed(office, :archive)
        and is_closed(office, :offsite))
    and (office.certified_on is none or can_vouch(cluster))
    and every index, hold in office.holds {
      match hold.answer {
        :unanswered => office.emptied.size == 0
        :acknowledged(_) => is_honored(cluster, index + 1)
        :too_late(_) => office.emptied.size > 0
      }
    }
}

// A repository only erases the contract for a tombstone, or once the next one has had it. So a
// request that follows the contract from where the office last heard doesn't meet a dead end.
spec fn has_trail(cluster: Cluster) -> Bool {
  location = cluster.office.locations.get(contract) else return false
  stage(cluster, location, contract) != :awaited
    and (stage(cluster, :working, contract) != :gone
      or has_tombstone(cluster, :working)
      or stage(cluster, :archive, contract) != :awaited)
    and (stage(cluster, :archive, contract) != :gone
      or has_tombstone(cluster, :archive)
      or stage(cluster, :offsite, contract) != :awaited)
    and (not has_sent_on(cluster, :offsite, contract) or has_tombstone(cluster, :offsite))
}

spec fn is_consistent(cluster: Cluster) -> Bool {
  is_well_formed(cluster)
    and are_repositories_consistent(cluster)
    and has_trail(cluster)
    and is_office_right(cluster)
}

// A message only names documents and holds that exist.
spec fn is_in_range(cluster: Cluster, message: Message) -> Bool {
  documents = cluster.office.schedules.size
  holds = cluster.office.holds.size
  match message {
    :request(_, :move(document) | :receipt(document)) | :report(_, :moved(document)) =>
      document < documents
    :request(_, :transfer(document, latest_hold)) => document < documents and latest_hold <= holds
    :request(_, :hold(number)) | :report(_, :held(number)) => 1 <= number <= holds
    else => true
  }
}

// Every step of a move goes back to the office's order.
spec fn follows_an_order(cluster: Cluster, message: Message) -> Bool {
  match message {
    :request(:archive, :transfer(document, _)) => is_move_ordered(cluster, :working, document)
    :request(:offsite, :transfer(document, _)) => is_move_ordered(cluster, :archive, document)
    :request(site, :receipt(document)) | :report(site, :moved(document)) =>
      is_move_ordered(cluster, site, document)
    else => true
  }
}

// A document is bound for the next repository if it's been ordered to move, and otherwise stays.
spec fn is_destination_right(cluster: Cluster, document: DocumentId) -> Bool {
  location = cluster.office.locations.get(document) else return false
  destination = cluster.office.orders.destinations.get(document) else return false
  if is_move_ordered(cluster, location, document) {
    location.next() == destination
  } else {
    location == destination
  }
}

// Even once destruction has begun, no copy is ahead of the office's orders or behind its reports.
spec fn is_where_ordered(cluster: Cluster, document: DocumentId) -> Bool {
  location = cluster.office.locations.get(document) else return false
  (not has_copy(cluster, :archive, document) or is_move_ordered(cluster, :working, document))
    and (not has_copy(cluster, :offsite, document) or is_move_ordered(cluster, :archive, document))
    and (location == :working or stage(cluster, :working, document) == :gone)
    and (location != :offsite or stage(cluster, :archive, document) == :gone)
}

// What was true when a message was sent, and stays true however long it's delayed.
spec fn is_justified(cluster: Cluster, message: Message) -> Bool {
  match message {
    :request(to, :move(document)) => is_justified_move(cluster, to, document)
    :request(to, :transfer(document, latest_hold)) =>
      is_justified_transfer(cluster, to, document, latest_hold)
    :request(:working, :receipt(document)) => stage(cluster, :archive, document) != :awaited
    :request(:archive, :receipt(document)) => stage(cluster, :offsite, document) != :awaited
    :request(:offsite, :receipt(_)) => false
    :request(_, :hold(_)) => true
    :request(_, :dispose(number)) => has_expired(cluster) and is_cleared_through(cluster, number)
    :request(_, :purge) => has_begun_destruction(cluster)
    :report(from, :moved(document)) => stage(cluster, from, document) == :gone
      and (document != contract
        or (from.next() is some(next) and stage(cluster, next, contract) != :awaited))
    :report(_, :held(number)) => is_honored(cluster, number)
    :report(from, :destroyed) => has_tombstone(cluster, from)
  }
}

spec fn has_tombstone(cluster: Cluster, site: Site) -> Bool {
  match site {
    :working => cluster.working.destroyed_on is not none
    :archive => cluster.archive.destroyed_on is not none
    :offsite => cluster.offsite.destroyed_on is not none
  }
}

spec fn has_expired(cluster: Cluster) -> Bool {
  every schedule in cluster.office.schedules { schedule.keep_through < cluster.today }
}
