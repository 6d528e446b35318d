// The director's side of a hearing: what they're asked about, and what comes of their answers.
part of project

pub fn Project.hearing_is_due(self) -> Bool {
  claim result == ([3, 6, 9].has(@week) and @week != @launch_week)

  has_hearing(@week, @launch_week)
}

// The mirrors that a hearing would ask about, in the memos' order.
pub fn Project.docket(self) -> List<Mirror> {
  claim result == Mirror.all.filter(mirror => @belongs_on_docket(mirror))

  // Nobody is asked about a mirror that's sound, or that has been mended.
  claim every mirror in result {
    condition_of(mirror, @faults, @week) is :faulty(_) | :in_repair(_)
  }

  Mirror.all.filter(
    mirror => (@has_seen_fault(mirror) or @was_ever_admitted(mirror)) and not @is_back(mirror)
  )
}

spec fn Project.belongs_on_docket(self, mirror: Mirror) -> Bool {
  (@has_seen_fault(mirror) or @was_ever_stamped(mirror))
    and not (@faults.get(mirror) is some(fault) and fault.is_repaired_by(@week))
}

fn Project.is_back(self, mirror: Mirror) -> Bool {
  @order_for(mirror) is some(order) and order.back_in_week <= @week
}

// The last week in which a visit found this mirror faulty.
pub fn Project.last_sighting(self, mirror: Mirror) -> Week? {
  claim (result is not none) == @has_seen_fault(mirror)
  claim if result is some(week) {
    @visits.get(week) is some(visit) and visit.mirror == mirror and visit.found is :faulty(_)
  }

  var last: Week? = none
  for week, visit in @visits {
    if visit.mirror == mirror and visit.found is :faulty(_) { last = week }
  }

  last
}

// The last memo that admitted a fault in this mirror: its week, and what it said.
pub fn Project.last_admission(self, mirror: Mirror) -> (Week, Condition)? {
  claim (result is not none) == @was_ever_stamped(mirror)
  claim if result is some((week, said)) {
    week <= @week and said == @archive[week - 1].trail(mirror).memo and said.severity() >= 20
  }

  bulletin = try @archive.last_where(it => it.trail(mirror).memo.admits_trouble())
  (bulletin.week, bulletin.trail(mirror).memo)
}
