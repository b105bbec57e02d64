// Why each request gets its job done, and why five rounds of them are enough.
part of healing

// Deliveries don't change the date, the periods or the releases, and never undo any work.
spec fn is_later(before: Cluster, after: Cluster) -> Bool {
  after.today == before.today
    and after.office.schedules == before.office.schedules
    and after.office.holds.size == before.office.holds.size
    and after.office.locations.size == before.office.locations.size
    and (every index, hold in before.office.holds {
      after.office.holds[index].is_released == hold.is_released
        and (hold.answer == :unanswered or after.office.holds[index].answer == hold.answer)
    })
    and (every document, site in before.office.locations {
      position(site) <= position(after.office.locations[document])
    })
    and (every site: Site {
      (not before.office.emptied.has(site) or after.office.emptied.has(site))
        and (stage(before, site, contract) == :awaited or stage(after, site, contract) != :awaited)
    })
    and (before.office.emptied.size == 0 or after.office.emptied.size > 0)
    and (before.office.certified_on is none or after.office.certified_on is not none)
    and (not has_begun_destruction(before) or has_begun_destruction(after))
    and every message in before.sent { after.sent.has(message) }
}

spec fn position(site: Site) -> Int {
  match site {
    :working => 0
    :archive => 1
    :offsite => 2
  }
}

// A limit on how many deliveries can follow from a message, so that none goes round in circles.
spec fn deliveries_left(message: Message) -> Int {
  match message {
    :report(_, _) => 0
    :request(_, :receipt(_) | :purge) => 1
    :request(_, :transfer(_, _)) => 2
    :request(_, :move(_)) => 3
    :request(site, :hold(_) | :dispose(_)) => 3 - position(site)
  }
}

// The document has no move left to make today.
spec fn is_at_rest(cluster: Cluster, document: Int) -> Bool {
  schedule = cluster.office.schedules.get(document) else return false
  has_begun_destruction(cluster)
    or cluster.office.locations.get(document) == site_by_age(schedule, cluster.today)
}

spec fn is_done(cluster: Cluster, request: Message) -> Bool {
  office = cluster.office
  match request {
    :request(site, :move(document)) => has_begun_destruction(cluster)
      or (office.locations.get(document) is some(now) and position(site) < position(now))
    :request(_, :hold(number)) =>
      office.holds.get(number - 1) is some(hold) and hold.answer != :unanswered
    :request(_, :dispose(_)) => office.emptied.size > 0
    :request(site, :purge) => office.emptied.has(site)
    else => false
  }
}

// A hold or a disposal order may overtake a contract that's moving, and then has to be sent again.
spec fn can_get_through(cluster: Cluster, request: Message) -> Bool {
  request is :request(_, :move(_) | :purge) or is_at_rest(cluster, contract)
}

// The message is a link in the chain that leads from the request to its report.
spec fn is_on_its_way(cluster: Cluster, request: Message, message: Message) -> Bool {
  office = cluster.office
  match request {
    :request(site, :move(document)) => is_done(cluster, request)
      or (office.locations.get(document) == site and match message {
        :request(to, :move(id) | :receipt(id)) | :report(to, :moved(id)) =>
          to == site and id == document
        :request(to, :transfer(id, _)) => site.next() == to and id == document
        else => false
      })
    :request(_, :hold(number)) => 1 <= number <= office.holds.size and match message {
      :request(to, :hold(each)) => each == number and leads_to_contract(cluster, to)
      :report(_, report) => report == :held(number) or report == :destroyed
      else => false
    }
    :request(_, :dispose(_)) => match message {
      :request(to, :dispose(number)) =>
        number == office.holds.size and leads_to_contract(cluster, to)
      :report(_, report) => report == :destroyed
      else => false
    }
    :request(site, :purge) => message == request or message == :report(site, :destroyed)
    else => false
  }
}

spec fn leads_to_contract(cluster: Cluster, site: Site) -> Bool {
  is_at_rest(cluster, contract) and stage(cluster, site, contract) != :awaited
}

spec fn has_done_requests(before: Cluster, after: Cluster) -> Bool {
  every request: Message {
    if is_called_for(before.office, request, before.today) and can_get_through(before, request) {
      is_done(after, request)
    }
  }
}

// Each round takes the document one repository further, so after two it's at rest.
spec fn has_had_moves(cluster: Cluster, document: Int, rounds: Int) -> Bool {
  site = cluster.office.locations.get(document) else return false
  is_at_rest(cluster, document) or (rounds < 2 and rounds <= position(site))
}

// At worst, two rounds go on the contract's moves and one on holds. The last two go on the moves of
// amendments that were paused for those holds, or on the disposal order and the purges.
spec fn has_had_rounds(cluster: Cluster, rounds: Int) -> Bool {
  office = cluster.office
  has_had_moves(cluster, contract, rounds)
    and (every document in 0..office.locations.size {
      has_had_moves(cluster, document, rounds - 3)
    })
    and (rounds < 3 or every hold in office.holds { hold.answer != :unanswered })
    and (rounds < 4 or is_kept(cluster) or office.emptied.size > 0)
    and (rounds < 5 or is_kept(cluster) or is_stopped(cluster) or office.certified_on is not none)
}

proof fn stays_done(before: Cluster, after: Cluster, request: Message) {
  require is_later(before, after)
  claim if is_done(before, request) { is_done(after, request) }
}

proof fn stays_on_its_way(before: Cluster, after: Cluster, request: Message, message: Message) {
  require is_later(before, after)
  claim if is_on_its_way(before, request, message) { is_on_its_way(after, request, message) }
}

proof fn each_round_gets_further(before: Cluster, after: Cluster, round: Int) {
  require 0 <= round < 5, has_had_rounds(before, round)
  require is_later(before, after), has_done_requests(before, after)
  claim has_had_rounds(after, round + 1)

  office = before.office
  prove every document, site in office.locations {
    if document == contract or round >= 3 {
      is_at_rest(before, document) or is_done(after, :request(site, :move(document)))
    }
  }

  prove every document in 0..office.locations.size {
    if is_at_rest(before, document) { is_at_rest(after, document) }
  }

  if is_at_rest(before, contract) {
    site = office.locations[contract]
    prove every index, hold in office.holds {
      hold.answer != :unanswered or is_done(after, :request(site, :hold(index + 1)))
    }

    if round >= 3 and not is_kept(before) and office.emptied.size == 0 {
      prove is_done(after, :request(site, :dispose(office.holds.size)))
    }
  }

  if office.emptied.size > 0 and not has_standing_hold(office) and office.certified_on is none {
    prove is_done(after, :request(:working, :purge))
    prove is_done(after, :request(:archive, :purge))
    prove is_done(after, :request(:offsite, :purge))
  }
}
