// Putting off the launch, making it, and the debrief that it opens.
part of project

pub fn Project.delay_launch(edit self) {
  claim succeeds
    == (not @has_launched and old @launch_week < last_week and old @reserve >= cost_of_a_delay)
  claim if fails { identical(self, old self) } else { @launch_week == old @launch_week + 1 }

  if @has_launched { fail Refusal.has_launched }
  if @launch_week == last_week { fail Refusal.no_later_date }
  if @reserve < cost_of_a_delay { fail Refusal.too_costly(cost_of_a_delay) }
  @launch_week += 1
  @reserve -= cost_of_a_delay
}

pub fn Project.launch(edit self) {
  claim succeeds == (@week == @launch_week and not old @has_launched)
  claim identical(self, Project { ..old self, has_launched: succeeds or old @has_launched })

  if @has_launched { fail Refusal.has_launched }
  if @week < @launch_week { fail Refusal.too_early }
  @has_launched = true
}

pub fn Project.debrief(self) -> Debrief? {
  claim (result is not none) == @has_launched
  claim if result is some(it) {
    identical(it.faults, @faults)
      and it.flaws == flaws_at_launch(@faults, @launch_week)
      and identical(it.archive, @archive)
      and identical(it.hearings, @hearings)
  }

  // The score rests on the reserve that the project really had left.
  claim if result is some(it) { it.launch_week == @launch_week and it.reserve == @reserve }

  // Going by the receipts, a mirror that was promised back in time has no flaw. Any other fault is
  // as bad as it had grown by the launch, or by the order for its repair.
  claim if result is some(it) {
    every mirror: Mirror {
      every flaw in it.flaws { flaw.mirror != mirror or flaw == @flaw_to_expect(mirror) }
        and (@flaw_to_expect(mirror) is none or it.flaws.any(flaw => flaw.mirror == mirror))
    }
  }

  // Nobody is charged for a fault that they didn't know of, or that was mended in time.
  claim if result is some(it) {
    every mirror in it.cover_ups() { @is_known(mirror) and @flaw_to_expect(mirror) is not none }
  }

  // Every fault, and so every flaw, has a worried note to unfold.
  claim if result is some(it) {
    every mirror, _ in @faults { it.last_worry(mirror) is not none }
  }

  if not @has_launched { return none }
  prove every mirror, fault in @faults {
    @archive[fault.began - 1].trail(mirror).note is :faulty(_)
  }

  prove every mirror: Mirror {
    not was_kept_from_committee(mirror, @hearings) or @is_known(mirror)
  }

  flaws = flaws_at_launch(@faults, @launch_week)
  Debrief {
    launch_week: @launch_week,
    reserve: @reserve,
    faults: @faults,
    flaws,
    archive: @archive,
    hearings: @hearings,
  }
}

spec fn Project.flaw_to_expect(self, mirror: Mirror) -> Flaw? {
  fault = try @faults.get(mirror)
  receipt = @order_for(mirror)
  if receipt is some(order) and order.back_in_week <= @launch_week { return none }
  grew_until = receipt?.week else @launch_week
  Flaw { mirror, kind: fault.kind, severity: fault.first_severity + 4 * (grew_until - fault.began) }
}
