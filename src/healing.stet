// Rule 6: from any state that a cluster can reach, the work is finished once the network delivers.
// The command never calls this module. It's a proof, which drives the nodes' real code.
import ./cluster { Cluster, has_begun_destruction, has_copy, releases, stage }
import ./office { Schedule, has_standing_hold, is_called_for }
import ./protocol { Day, Message, Site, contract }

part proofs/healing

// Messages that turn up again, or very late. One batch arrives ahead of each delivery.
pub type Strays = List<List<Message>>

spec fn site_by_age(schedule: Schedule, today: Day) -> Site {
  if today < schedule.archive_on { return :working }
  if today < schedule.offsite_on { :archive } else { :offsite }
}

spec fn is_kept(cluster: Cluster) -> Bool {
  (any schedule in cluster.office.schedules { cluster.today <= schedule.keep_through })
    or any hold in cluster.office.holds { hold.answer is :acknowledged(_) and not hold.is_released }
}

spec fn is_stopped(cluster: Cluster) -> Bool {
  any hold in cluster.office.holds { hold.answer is :too_late(_) and not hold.is_released }
}

// The network heals for five rounds of the office's requests.
pub fn heal(edit cluster: Cluster, take strays: Strays) {
  claim terminates
  claim never panics
  claim cluster.today == old cluster.today
    and releases(cluster.office) == releases(old cluster.office)

  // Every hold is answered.
  claim every hold in cluster.office.holds { hold.answer != :unanswered }

  // If anything keeps the family, each document has one copy, in the repository for its age.
  claim if is_kept(cluster) {
    every document, schedule in cluster.office.schedules {
      every site: Site {
        has_copy(cluster, site, document) == (site == site_by_age(schedule, cluster.today))
      }
    }
  }

  // Otherwise its disposal is certified, unless a late hold has stopped it.
  claim is_kept(cluster) or is_stopped(cluster) or cluster.office.certified_on is not none

  // Once no hold stands, a disposal that has begun is finished.
  claim if has_begun_destruction(old cluster) and not has_standing_hold(old cluster.office) {
    cluster.office.certified_on is not none
  }

  for round in 0..5 {
    invariant is_later(old cluster, cluster) and has_had_rounds(cluster, round)

    spec before = cluster
    carry_requests(edit cluster, edit strays)
    proof each_round_gets_further(before, cluster, round)
  }
}

// One round: each of the office's requests gets through, and so does every message that it leads
// to.
fn carry_requests(edit cluster: Cluster, edit strays: Strays) {
  claim terminates
  claim never panics
  claim is_later(old cluster, cluster) and has_done_requests(old cluster, cluster)

  requests = cluster.send_requests()
  for at, request in requests {
    invariant is_later(old cluster, cluster)
    invariant every each in requests { cluster.sent.has(each) }
    invariant every earlier in 0..at {
      if can_get_through(old cluster, requests[earlier]) { is_done(cluster, requests[earlier]) }
    }

    spec before = cluster
    proof stays_on_its_way(old cluster, cluster, request, request)
    carry(edit cluster, request, edit strays)
    prove every earlier in 0..at {
      if is_done(before, requests[earlier]) { is_done(cluster, requests[earlier]) }
    } by {
      stays_done(before, cluster, requests[earlier])
    }
  }
}

fn carry(edit cluster: Cluster, request: Message, edit strays: Strays) {
  proved require cluster.sent.has(request)
  claim terminates
  claim never panics
  claim is_later(old cluster, cluster)
  claim if is_on_its_way(old cluster, request, request) { is_done(cluster, request) }

  var message = request
  loop {
    invariant is_later(old cluster, cluster) and cluster.sent.has(message)
    invariant if is_on_its_way(old cluster, request, request) {
      is_on_its_way(cluster, request, message)
    }

    decreases deliveries_left(message)

    spec before = cluster
    deliver_strays(edit cluster, strays.pop() else [])
    proof stays_on_its_way(before, cluster, request, message)
    message = relay(edit cluster, message, request) else return
  }
}

fn deliver_strays(edit cluster: Cluster, batch: [Message]) {
  claim terminates
  claim never panics
  claim is_later(old cluster, cluster)

  for stray in batch {
    invariant is_later(old cluster, cluster)

    if cluster.sent.has(stray) { _ = relay(edit cluster, stray, stray) }
  }
}

// Delivers a message on behalf of a request, and returns any reply.
fn relay(edit cluster: Cluster, message: Message, request: Message) -> Message? {
  proved require cluster.sent.has(message)
  claim terminates
  claim never panics
  claim is_later(old cluster, cluster)
  claim if result is some(reply) {
    cluster.sent.has(reply) and deliveries_left(reply) < deliveries_left(message)
  }

  claim if is_on_its_way(old cluster, request, message) {
    if result is some(reply) {
      is_on_its_way(cluster, request, reply)
    } else {
      is_done(cluster, request)
    }
  }

  if cluster.deliver(message) is some(:send(reply)) { reply } else { none }
}
