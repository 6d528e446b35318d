// That the desk gives away no hidden fault. Each rule here compares two projects.
part of project

// The director has done the same in both, found the same on each visit, and has the same memos from
// the same managers. This says nothing of their faults.
pub spec fn look_alike(one: Project, other: Project) -> Bool {
  one.week == other.week
    and one.booked_week == other.booked_week
    and one.launch_week == other.launch_week
    and one.has_launched == other.has_launched
    and one.reserve == other.reserve
    and identical(one.orders, other.orders)
    and identical(one.visits, other.visits)
    and identical(one.words, other.words)
    and identical(one.hearings, other.hearings)
    and identical(one.minds, other.minds)
    and identical(one.archive[one.week - 1].minds, other.archive[other.week - 1].minds)
    and every mirror: Mirror { one.memo(mirror) == other.memo(mirror) }
}

// Any fault that this week's memo admits is really the same in both, so the rest are still hidden.
pub spec fn differ_only_in_hidden_faults(one: Project, other: Project) -> Bool {
  look_alike(one, other) and every mirror: Mirror {
    if one.memo(mirror).admits_trouble() { one.faults.get(mirror) == other.faults.get(mirror) }
  }
}

// Every memo so far has said the same of every mirror.
pub spec fn have_had_the_same_memos(one: Project, other: Project) -> Bool {
  one.week == other.week and every i in 0..one.week {
    every mirror: Mirror {
      one.archive[i].trail(mirror).memo == other.archive[i].trail(mirror).memo
    }
  }
}

// The map, the margins and the estimate for a repair are drawn from these.
pub proof fn mirrors_give_nothing_away(one: Project, other: Project, mirror: Mirror) {
  require look_alike(one, other)
  claim one.belief(mirror) == other.belief(mirror)
  claim one.has_seen_fault(mirror) == other.has_seen_fault(mirror)
  claim one.last_visit_to(mirror) == other.last_visit_to(mirror)
  claim one.order_for(mirror) == other.order_for(mirror)
  claim one.inbox().says(mirror) == other.inbox().says(mirror)
}

// The agenda and the question before the launch are drawn from these.
pub proof fn lists_give_nothing_away(one: Project, other: Project) {
  require look_alike(one, other)
  claim one.this_weeks_visit() == other.this_weeks_visit()
  claim one.this_weeks_words() == other.this_weeks_words()
  claim one.awaiting_repair() == other.awaiting_repair()
  claim one.standing_faults() == other.standing_faults()

  // Both lists go by what the director believes of each mirror.
  prove every mirror: Mirror { one.belief(mirror) == other.belief(mirror) } by {
    mirrors_give_nothing_away(one, other, mirror)
  }

  filter_same(
    Mirror.all,
    it => one.belief(it).admits_trouble(),
    it => other.belief(it).admits_trouble(),
  )
  filter_same(
    Mirror.all,
    it => one.belief(it).admits_trouble() or one.belief(it) is :in_repair(_),
    it => other.belief(it).admits_trouble() or other.belief(it) is :in_repair(_),
  )
}

// Each line of a hearing says how the director knows of its fault.
pub proof fn evidence_gives_nothing_away(one: Project, other: Project, mirror: Mirror) {
  require look_alike(one, other) and have_had_the_same_memos(one, other)
  claim one.was_ever_stamped(mirror) == other.was_ever_stamped(mirror)
  claim one.last_sighting(mirror) == other.last_sighting(mirror)
  claim one.last_admission(mirror) == other.last_admission(mirror)

  if one.archive.find_last_where(it => it.admits_fault_in(mirror)) is some(i) {
    prove other.archive[i].admits_fault_in(mirror)
  }

  if other.archive.find_last_where(it => it.admits_fault_in(mirror)) is some(i) {
    prove one.archive[i].admits_fault_in(mirror)
  }
}

// A hearing lists the same mirrors in both, and the same choices would have the same outcome.
pub proof fn hearings_give_nothing_away(one: Project, other: Project, passed: [Mirror]) {
  require look_alike(one, other) and have_had_the_same_memos(one, other)
  claim one.hearing_is_due() == other.hearing_is_due()
  claim one.docket() == other.docket()
  claim identical(one.hearing_if(passed), other.hearing_if(passed))

  prove every mirror: Mirror {
    one.was_ever_stamped(mirror) == other.was_ever_stamped(mirror)
  } by {
    evidence_gives_nothing_away(one, other, mirror)
  }

  filter_same(Mirror.all, it => one.is_on_docket(it), it => other.is_on_docket(it))
}

// The question before the launch also recalls earlier memos, so here those are the same too.
pub proof fn recollections_give_nothing_away(one: Project, other: Project) {
  require look_alike(one, other) and have_had_the_same_memos(one, other)
  claim one.retracted_faults() == other.retracted_faults()

  lists_give_nothing_away(one, other)
  prove every mirror: Mirror {
    one.was_ever_stamped(mirror) == other.was_ever_stamped(mirror)
  } by {
    evidence_gives_nothing_away(one, other, mirror)
  }

  filter_same(
    Mirror.all,
    it => one.last_admission(it) is not none
      and one.order_for(it) is none
      and not one.standing_faults().has(it),
    it => other.last_admission(it) is not none
      and other.order_for(it) is none
      and not other.standing_faults().has(it),
  )
}

// Nor does its forecast tell of a hidden fault, or of how bad an admitted one really is.
pub proof fn forecasts_give_nothing_away(one: Project, other: Project) {
  require look_alike(one, other) and have_had_the_same_memos(one, other)
  require one.forecast() returns _ and other.forecast() returns _
  claim one.forecast() == other.forecast()

  lists_give_nothing_away(one, other)
  recollections_give_nothing_away(one, other)
  spec named = one.named_at_launch()
  prove named == other.named_at_launch()
  prove every mirror in named {
    one.severity_at_best(mirror) == other.severity_at_best(mirror)
  } by {
    evidence_gives_nothing_away(one, other, mirror)
  }

  sum_same(named, it => one.severity_at_best(it), it => other.severity_at_best(it))
}

// Two projects may differ in anything but this week's memos, its visit and the papers of a fault
// that it found, and the director is told the same of every manager.
pub proof fn occasions_give_nothing_away(one: Project, other: Project, manager: Manager) {
  require every mirror: Mirror { one.memo(mirror) == other.memo(mirror) }
  require one.this_weeks_visit() == other.this_weeks_visit()
  require if one.this_weeks_visit() is some(visit) and visit.found is :faulty(_) {
    one.archive[one.week - 1].trail(visit.mirror)
      == other.archive[other.week - 1].trail(visit.mirror)
  }

  claim one.occasion(manager) == other.occasion(manager)
  claim one.caught_over(manager) == other.caught_over(manager)
  claim one.admitted_by(manager) == other.admitted_by(manager)

  prove every mirror: Mirror {
    one.is_known_to_have_reported(manager, mirror)
      == other.is_known_to_have_reported(manager, mirror)
  }

  filter_same(
    Mirror.all,
    mirror => one.is_known_to_have_reported(manager, mirror),
    mirror => other.is_known_to_have_reported(manager, mirror),
  )
}

// A manager's file, and the tone of their memo, are drawn from these.
pub proof fn managers_give_nothing_away(one: Project, other: Project, manager: Manager) {
  require look_alike(one, other)
  claim identical(one.mind(manager), other.mind(manager))
  claim one.inbox().fear(manager) == other.inbox().fear(manager)
  claim one.occasion(manager) == other.occasion(manager)
  claim one.caught_over(manager) == other.caught_over(manager)
  claim one.admitted_by(manager) == other.admitted_by(manager)
  claim every reaction: Reaction {
    one.would_dock(manager, reaction) == other.would_dock(manager, reaction)
  }

  occasions_give_nothing_away(one, other, manager)
}
