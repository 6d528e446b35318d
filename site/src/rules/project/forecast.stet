// The best that a launch could bring, going by what the director knows.
part of project

pub data Forecast { cover_ups: List<Mirror>, sharpness: Int, months: Int, galaxies: Int }

// The score, if the mirrors that the launch question names were the only flawed ones.
pub fn Project.forecast(self) -> Forecast {
  claim result.cover_ups == @named_at_launch().filter(it => was_kept_from_committee(it, @hearings))
  claim result.sharpness == 40_000 / (400 + @named_at_launch().sum(it => @severity_at_best(it)))
  claim result.months == max(60 + @reserve / 2 - 12 * result.cover_ups.size, 0)
  claim result.galaxies == result.sharpness * result.sharpness * result.months / 100

  // A panic here would leave the director unable to launch. The score's own product keeps its
  // guard.
  claim never panics except [picture.galaxies_found]

  named = @named_at_launch()
  cover_ups = named.filter(mirror => was_kept_from_committee(mirror, @hearings))
  sharpness = picture.sharpness_with(named.sum(mirror => @severity_at_best(mirror)))
  months = picture.months_of_observing(@reserve, cover_ups.size)
  Forecast { cover_ups, sharpness, months, galaxies: picture.galaxies_found(sharpness, months) }
}

// The real severity of an unseen fault is what the managers hid, so that goes by the director's
// papers: the receipt if there is one, and otherwise the last memo that admitted it.
fn Project.severity_at_best(self, mirror: Mirror) -> Int {
  proved require @is_known(mirror)
  claim @faults.get(mirror) is some(real) and 20 <= result <= real.severity_in(@week)

  // A seen fault counts in full, which could be worked out from any visit that found it.
  claim if @has_seen_fault(mirror) {
    @faults.get(mirror) is some(real) and result == real.severity_in(@week)
  }

  claim every week, visit in @visits {
    if visit.mirror == mirror and visit.found is :faulty(seen) {
      result == seen.severity + 4 * ((@order_for(mirror)?.week else @week) - week)
    }
  }

  if @has_seen_fault(mirror) {
    fault = @faults.get(mirror) else panic("a seen fault has no record")
    return fault.severity_in(@week)
  }

  if @order_for(mirror) is some(order) { return mildest_billed_at(order.bill) }
  (week, said) = @last_admission(mirror) else panic("the director doesn't know of this fault")
  said.severity() + weekly_growth * (@week - week)
}

// The launch charges for just the cover-ups that were forecast, and never does better.
pub proof fn the_forecast_comes_true(project: Project, launched: Project, debrief: Debrief) {
  require identical(launched, Project { ..project, has_launched: true })
  require project.forecast() returns _
  require launched.debrief() is some(it) and identical(it, debrief)

  spec forecast = project.forecast()
  claim debrief.cover_ups() == forecast.cover_ups
  claim debrief.months() == forecast.months
  claim debrief.sharpness() <= forecast.sharpness
  claim debrief.galaxies() <= forecast.galaxies

  // It's exact for a director who has seen every flaw.
  claim if every flaw in debrief.flaws { project.has_seen_fault(flaw.mirror) } {
    debrief.sharpness() == forecast.sharpness and debrief.galaxies() == forecast.galaxies
  }

  cover_ups_are_foreseen(project, debrief)
  flaws_are_no_milder(project, debrief.flaws)
  prove debrief.months() == forecast.months
  prove debrief.sharpness() <= forecast.sharpness
}

// A mirror can be passed only once its fault is known, so no cover-up is missing from the warnings.
proof fn cover_ups_are_foreseen(project: Project, debrief: Debrief) {
  require project.week == project.launch_week and identical(debrief.hearings, project.hearings)
  require debrief.flaws == flaws_at_launch(project.faults, project.week)
  claim debrief.cover_ups()
    == project.named_at_launch().filter(it => was_kept_from_committee(it, project.hearings))

  spec hearings = project.hearings
  prove every mirror: Mirror {
    not was_kept_from_committee(mirror, hearings) or project.is_known(mirror)
  }

  prove every mirror: Mirror {
    debrief.flaws.any(flaw => flaw.mirror == mirror) == (project.flaw_to_expect(mirror) is not none)
  }

  filter_same(
    Mirror.all,
    it => debrief.is_covered_up(it),
    it => project.is_warned_of(it) and was_kept_from_committee(it, hearings),
  )
  filter_twice(
    Mirror.all,
    it => project.is_warned_of(it),
    it => was_kept_from_committee(it, hearings),
  )
}

proof fn filter_twice(mirrors: [Mirror], first: fn(Mirror) -> Bool, second: fn(Mirror) -> Bool) {
  claim mirrors.filter(first).filter(second) == mirrors.filter(it => first(it) and second(it))

  if mirrors.size > 0 { filter_twice(mirrors[..mirrors.size - 1], first, second) }
}

// What this mirror adds to the forecast's severity.
spec fn Project.severity_foreseen(self, mirror: Mirror) -> Int {
  claim if @week == @launch_week { 0 <= result <= picture.severity_left(mirror, @faults, @week) }
  claim if @week == @launch_week and @has_seen_fault(mirror) {
    result == picture.severity_left(mirror, @faults, @week)
  }

  if @is_warned_of(mirror) { @severity_at_best(mirror) } else { 0 }
}

proof fn flaws_are_no_milder(project: Project, flaws: [Flaw]) {
  require project.week == project.launch_week
    and flaws == flaws_at_launch(project.faults, project.week)

  spec foreseen = project.named_at_launch().sum(it => project.severity_at_best(it))
  spec real = flaws.sum(flaw => Int(flaw.severity))
  claim 0 <= foreseen <= real
  claim if every flaw in flaws { project.has_seen_fault(flaw.mirror) } { foreseen == real }

  spec named = project.named_at_launch()
  sum_same(named, it => project.severity_at_best(it), it => project.severity_foreseen(it))
  filter_sum(Mirror.all, it => project.is_warned_of(it), it => project.severity_foreseen(it))
  sum_same(
    Mirror.all,
    it => if project.is_warned_of(it) { project.severity_foreseen(it) } else { 0 },
    it => project.severity_foreseen(it),
  )
  sum_le(
    Mirror.all,
    it => project.severity_foreseen(it),
    it => picture.severity_left(it, project.faults, project.week),
  )
  if every flaw in flaws { project.has_seen_fault(flaw.mirror) } {
    sum_same(
      Mirror.all,
      it => project.severity_foreseen(it),
      it => picture.severity_left(it, project.faults, project.week),
    )
  }
}
