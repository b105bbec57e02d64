// What the register has to say about each document and hold, before it's put into words. It goes by
// what's really in the repositories, which may be ahead of what the office has heard.
import ./cluster { Cluster, began_destruction_on, has_begun_destruction, is_intact, is_stored }
import ./plan { Document, Family, PlannedHold }
import ./protocol { Day, DocumentId, Site }
import ./simulation { follows_plan, is_held_on, is_released_by, stands_on }

pub type Reason =
  | hold(name: Text)
  | unanswered_hold(name: Text)  // Released or not, the disposal waits for its answer.
  | own_retention(through: Day)
  | retention_of(name: Text, through: Day)  // Another member of the family is kept longer.

pub type Status =
  | unsigned(to_be_signed: Day)
  | kept(List<Reason>)
  | awaiting_order
  | awaiting_destruction(began: Day)
  | kept_late(holds: List<Text>)  // Destruction has begun, but a copy is left and holds stand.
  | stopped(holds: List<Text>)    // The same, with no copy.
  | uncertified(silent: List<Site>)
  | certified(Day, without: List<Site>)

pub type Outcome = pending | acknowledged(Day) | too_late(destruction_began: Day)

// The reason that one of the plan's holds gives for keeping its family, if it gives any.
spec fn is_reason_from(reason: Reason, index: Int, family: Family, cluster: Cluster) -> Bool {
  planned = family.holds.get(index) else return false
  hold = cluster.office.holds.get(index) else return false
  match reason {
    :hold(name) => name == planned.name
      and hold.answer is :acknowledged(_)
      and not is_released_by(planned, cluster.today)
    :unanswered_hold(name) => name == planned.name and hold.answer == :unanswered
    else => false
  }
}

spec fn is_true_of_a_hold(reason: Reason, family: Family, cluster: Cluster) -> Bool {
  any index in 0..family.holds.size { is_reason_from(reason, index, family, cluster) }
}

spec fn is_true_of_a_period(
  reason: Reason,
  document: Document,
  family: Family,
  today: Day,
) -> Bool {
  match reason {
    :own_retention(through) => today <= through and through == document.schedule.keep_through
    :retention_of(name, through) => today <= through and any member in family.documents {
      member.name == name and member.schedule.keep_through == through
    }
    else => false
  }
}

// The reasons name each hold that's unanswered or unreleased.
spec fn cites_holds(reasons: [Reason], family: Family, cluster: Cluster) -> Bool {
  every index, hold in cluster.office.holds {
    if family.holds.get(index) is some(planned) {
      if hold.answer == :unanswered {
        reasons.has(:unanswered_hold(planned.name))
      } else {
        is_released_by(planned, cluster.today) or reasons.has(:hold(planned.name))
      }
    }
  }
}

// The reasons give the document's own period, and one that's as long as any other member's.
spec fn cites_retention(reasons: [Reason], document: Document, family: Family, today: Day) -> Bool {
  own_end = document.schedule.keep_through
  (own_end < today or reasons.has(:own_retention(own_end))) and every member in family.documents {
    end = member.schedule.keep_through
    if today <= end and own_end < end {
      any reason in reasons { reason is :retention_of(_, through) and end <= through }
    }
  }
}

spec fn names_standing_holds(names: [Text], holds: [PlannedHold], today: Day) -> Bool {
  names == holds.filter(planned => stands_on(planned, today)).map(planned => planned.name)
}

// These are the holds that stand, in order, and each came too late for a disposal that's
// unfinished.
spec fn are_late_holds(names: [Text], family: Family, cluster: Cluster) -> Bool {
  names.size > 0
    and names_standing_holds(names, family.holds, cluster.today)
    and has_begun_destruction(cluster)
    and cluster.office.certified_on is none
    and every hold in cluster.office.holds {
      hold.is_released or hold.answer is not :acknowledged(_)
    }
}

spec fn is_true_status(status: Status, id: DocumentId, family: Family, cluster: Cluster) -> Bool {
  document = family.documents.get(id) else return false
  office = cluster.office
  has_any_copy = is_stored(cluster, id)
  (status is :unsigned(_)) == (cluster.today < document.signed) and match status {
    :unsigned(day) => day == document.signed
    :kept(reasons) => is_intact(cluster)
      and reasons.size > 0
      and (every reason in reasons {
        is_true_of_a_hold(reason, family, cluster)
          or is_true_of_a_period(reason, document, family, cluster.today)
      })
      and cites_holds(reasons, family, cluster)
      and cites_retention(reasons, document, family, cluster.today)
    :awaiting_order => is_intact(cluster)
      and (every member in family.documents { member.schedule.keep_through < cluster.today })
      and (every hold in office.holds { hold.answer is :acknowledged(_) })
      and every planned in family.holds {
        cluster.today < planned.placed or is_released_by(planned, cluster.today)
      }
    :awaiting_destruction(day) =>
      has_any_copy and began_destruction_on(cluster, day) and not is_held_on(family, cluster.today)
    :kept_late(holds) => has_any_copy and are_late_holds(holds, family, cluster)
    :stopped(holds) => not has_any_copy and are_late_holds(holds, family, cluster)
    :uncertified(silent) => not has_any_copy
      and not is_held_on(family, cluster.today)
      and has_begun_destruction(cluster)
      and office.certified_on is none
      and silent.size > 0
      and every site: Site { silent.has(site) != office.emptied.has(site) }
    :certified(day, without) =>
      not has_any_copy and office.certified_on == day and without == office.certified_without
  }
}

// Returns the status of each of the family's documents.
pub fn of_documents(family: Family, cluster: Cluster) -> List<Status> {
  proved require follows_plan(cluster, family)
  claim result.size == family.documents.size
  claim every id, each in result { is_true_status(each, id, family, cluster) }

  last = family.documents.max_by(document => document.schedule.keep_through)
    else panic("a family has a contract")
  holds = hold_reasons(family, cluster)
  standing = standing_holds(family, cluster)
  var all = List<Status>()
  for id in 0..family.documents.size {
    all.push(status(id, last, holds, standing, family, cluster))
  }

  all
}

// `last` is the member of the family whose retention period ends last.
fn status(
  id: DocumentId,
  last: Document,
  holds: [Reason],
  standing: [Text],
  family: Family,
  cluster: Cluster,
) -> Status {
  proved require follows_plan(cluster, family) and is_kept_longest(last, family)
  proved require if is_intact(cluster) { are_hold_reasons(holds, family, cluster) }
  proved require names_standing_holds(standing, family.holds, cluster.today)
  claim is_true_status(result, id, family, cluster)

  document = family.documents[id]
  if document.signed > cluster.today { return :unsigned(document.signed) }
  if cluster.office.certified_on is some(day) {
    return :certified(day, cluster.office.certified_without)
  }

  if cluster.destruction_began_on() is some(day) {
    has_any_copy = not cluster.copies(id).is_empty()
    if not standing.is_empty() {
      return if has_any_copy { :kept_late(standing) } else { :stopped(standing) }
    }

    if has_any_copy { return :awaiting_destruction(day) }
    return :uncertified(Site.all.filter(site => not cluster.office.emptied.has(site)))
  }

  reasons = holds + retention_reasons(document, last, cluster.today)
  if reasons.is_empty() { :awaiting_order } else { :kept(reasons) }
}

spec fn is_kept_longest(last: Document, family: Family) -> Bool {
  family.documents.has(last) and every member in family.documents {
    member.schedule.keep_through <= last.schedule.keep_through
  }
}

spec fn are_hold_reasons(reasons: [Reason], family: Family, cluster: Cluster) -> Bool {
  (every reason in reasons { is_true_of_a_hold(reason, family, cluster) })
    and cites_holds(reasons, family, cluster)
}

fn hold_reasons(family: Family, cluster: Cluster) -> List<Reason> {
  proved require follows_plan(cluster, family)
  claim if is_intact(cluster) { are_hold_reasons(result, family, cluster) }

  var reasons = List<Reason>()
  for index, hold in cluster.office.holds {
    name = family.holds[index].name
    if hold.answer == :unanswered {
      reasons.push(:unanswered_hold(name))
    } else if not hold.is_released {
      reasons.push(:hold(name))
    }
  }

  reasons
}

fn standing_holds(family: Family, cluster: Cluster) -> List<Text> {
  proved require follows_plan(cluster, family)
  claim names_standing_holds(result, family.holds, cluster.today)

  var names = List<Text>()
  for index, hold in cluster.office.holds {
    invariant names_standing_holds(names, family.holds[..index], cluster.today)

    if not hold.is_released { names.push(family.holds[index].name) }
  }

  // The plan's other holds are yet to be placed.
  prove names_standing_holds([], family.holds[cluster.office.holds.size..], cluster.today)
  names
}

fn retention_reasons(document: Document, last: Document, today: Day) -> List<Reason> {
  own_end = document.schedule.keep_through
  family_end = last.schedule.keep_through
  var reasons = List<Reason>()
  if today <= own_end { reasons.push(:own_retention(own_end)) }
  if today <= family_end and own_end < family_end {
    reasons.push(:retention_of(last.name, family_end))
  }

  reasons
}

// A hold that's unanswered once destruction has begun is lost, though the office hasn't heard.
pub fn outcome(cluster: Cluster, index: Size) -> Outcome {
  claim match result {
    :pending => cluster.office.holds[index].answer == :unanswered and is_intact(cluster)
    :acknowledged(day) => cluster.office.holds[index].answer == :acknowledged(day)
      and (cluster.office.holds[index].is_released or is_intact(cluster))
    :too_late(day) => began_destruction_on(cluster, day)
      and cluster.office.holds[index].answer is not :acknowledged(_)
      and every site: Site { not cluster.sent.has(:report(site, :held(index + 1))) }
  }

  if cluster.office.holds[index].answer is :acknowledged(day) { return :acknowledged(day) }
  if cluster.destruction_began_on() is some(day) { :too_late(day) } else { :pending }
}
