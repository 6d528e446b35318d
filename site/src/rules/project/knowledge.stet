// What the director knows of a mirror's fault, from visits and from memos.
part of project

pub fn Project.has_seen_fault(self, mirror: Mirror) -> Bool {
  @visits.any((_, visit) => visit.mirror == mirror and visit.found is :faulty(_))
}

// The last week in which a visit found this mirror faulty.
pub fn Project.last_sighting(self, mirror: Mirror) -> Week? {
  claim (result is not none) == @has_seen_fault(mirror)
  claim if result is some(week) {
    @visits.get(week) is some(visit) and visit.mirror == mirror and visit.found is :faulty(_)
  }

  var last: Week? = none
  for week, visit in @visits {
    invariant (last is not none) == any earlier, made in @visits {
      not _rest.has(earlier) and made.mirror == mirror and made.found is :faulty(_)
    }

    if visit.mirror == mirror and visit.found is :faulty(_) { last = week }
  }

  last
}

spec fn Project.was_ever_stamped(self, mirror: Mirror) -> Bool {
  any bulletin in @archive { bulletin.trail(mirror).memo.severity() >= 20 }
}

// The last memo that admitted a fault in this mirror: its week, and what it said.
pub fn Project.last_admission(self, mirror: Mirror) -> (Week, Condition)? {
  claim (result is not none) == @was_ever_stamped(mirror)
  claim if result is some((week, said)) {
    week <= @week and said == @archive[week - 1].trail(mirror).memo and said.severity() >= 20
  }

  bulletin = try @archive.last_where(it => it.admits_fault_in(mirror))
  (bulletin.week, bulletin.trail(mirror).memo)
}

// A fault is known for good once it has been seen, or any memo has stamped it Minor or worse.
spec fn Project.is_known(self, mirror: Mirror) -> Bool {
  @has_seen_fault(mirror) or @was_ever_stamped(mirror)
}

// The same as of an earlier week, for the claims on the record.
spec fn was_known_by(
  week: Int,
  mirror: Mirror,
  visits: Map<Week, Visit>,
  archive: [Bulletin],
) -> Bool {
  any made, visit in visits {
    made <= week and visit.mirror == mirror and visit.found is :faulty(_)
  }
    or any bulletin in archive {
      bulletin.week <= week and bulletin.trail(mirror).memo.severity() >= 20
    }
}

fn Project.knows_of_fault(self, mirror: Mirror) -> Bool {
  claim result == @is_known(mirror)

  @has_seen_fault(mirror) or @last_admission(mirror) is not none
}

// How the director takes a mirror to be this week. A fault that has been seen is believed until
// it's repaired, but one that a memo admitted can be taken back by the next.
pub fn Project.belief(self, mirror: Mirror) -> Condition {
  // An unseen fault is known only by what the memo says of it.
  claim if not @has_seen_fault(mirror) and result is :faulty(_) { result == @memo(mirror) }

  // A fault that has been seen is known as it is now, and no fault is thought worse than it is.
  claim if @has_seen_fault(mirror) { is_true_of(result, @faults.get(mirror), @week) }
  claim result.severity() <= condition_of(mirror, @faults, @week).severity()

  // It could all be worked out from the receipts, the visits and the memo.
  claim match @order_for(mirror) {
    some(order) if order.back_in_week <= @week => result == :repaired
    some(order) => result == :in_repair(order.back_in_week)
    none => @has_seen_fault(mirror) or result == @memo(mirror)
  }

  claim every week, visit in @visits {
    if visit.mirror == mirror and visit.found is :faulty(seen) and @order_for(mirror) is none {
      result is :faulty(now)
        and now.kind == seen.kind
        and now.severity == seen.severity + 4 * (@week - week)
    }
  }

  truth = condition_of(mirror, @faults, @week)
  if truth is :faulty(_) and not @has_seen_fault(mirror) { @memo(mirror) } else { truth }
}
