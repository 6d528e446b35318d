// The week's one visit, which always shows a mirror as it really is.
part of project

pub data Visit { mirror: Mirror, found: Condition }

pub fn Project.this_weeks_visit(self) -> Visit? { @visits.get(@week) }

pub fn Project.last_visit_to(self, mirror: Mirror) -> (Week, Visit)? {
  claim match result {
    some((week, visit)) => @visits.get(week) == visit
      and visit.mirror == mirror
      and every other, made in @visits { made.mirror != mirror or other <= week }
    none => every _, made in @visits { made.mirror != mirror }
  }

  var last: (Week, Visit)? = none
  for week, visit in @visits {
    if visit.mirror == mirror { last = (week, visit) }
  }

  last
}

pub fn Project.visit(edit self, mirror: Mirror) {
  claim succeeds == (not @has_launched and not (old @visits).has(@week))
  claim if fails { identical(self, old self) }
  claim identical(self, Project { ..old self, visits: @visits })
  claim every week: Week {
    week == @week or @visits.get(week) == (old @visits).get(week)
  }

  // A visit shows the truth. That's spelled out here from the fault's record.
  claim if succeeds {
    @visits.get(@week) is some(visit)
      and visit.mirror == mirror
      and is_true_of(visit.found, @faults.get(mirror), @week)
  }

  if @has_launched { fail Refusal.has_launched }
  if @visits.has(@week) { fail Refusal.visit_used }
  found = condition_of(mirror, @faults, @week)
  @visits[@week] = Visit { mirror, found }
}

spec fn is_true_of(condition: Condition, record: Fault?, week: Week) -> Bool {
  fault = record else return condition == :sound
  match condition {
    :sound => week < fault.began
    :faulty(trouble) => week >= fault.began
      and fault.repair_ordered is none
      and trouble.kind == fault.kind
      and trouble.severity == fault.first_severity + 4 * (week - fault.began)
    :in_repair(back) => fault.back_in_week() == back and week < back
    :repaired => fault.is_repaired_by(week)
  }
}

// A repair that was ordered in the week of a visit may have come before it or after it.
spec fn was_true(visit: Visit, record: Fault?, week: Week) -> Bool {
  is_true_of(visit.found, as_of_monday(record, week), week)
    or is_true_of(visit.found, as_of_monday(record, week + 1), week)
}
