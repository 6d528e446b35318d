import ./fault { Fault }
import ./news { Fear, Severity, Trouble }

// B3 is hazy from the start, and A1 is scratched in week 3.
fn sample(fear: Fear, launch_week: LaunchWeek = 10) -> Project {
  var faults = Faults()
  faults[:b3] = Fault { kind: :haze, began: 1, first_severity: 40 }
  faults[:a1] = Fault { kind: :scratch, began: 3, first_severity: 24 }
  Project.with_faults(faults, List.filled(10, Mind(fear)), launch_week)
}

fn hazy(severity: Severity) -> Condition { :faulty(Trouble { kind: :haze, severity }) }

fn Project.skip_to(edit self, week: Week) {
  while @week < week { @end_week() }
}

test "a visit shows a fault that the memo left out" {
  var project = sample(8)
  project.skip_to(2)
  project.visit(:b3)
  expect project.this_weeks_visit() == Visit { mirror: :b3, found: hazy(44) }
  expect project.memo(:b3) == :sound
}

test "there's time for one visit a week" {
  var project = sample(5)
  project.visit(:a1)
  expect project.this_weeks_visit()?.found == :sound
  expect project.visit(:b3) fails Refusal.visit_used
  project.end_week()
  project.visit(:b3)
}

test "the weeks stop at the launch date" {
  var project = sample(5, launch_week: 8)
  project.skip_to(8)
  expect project.end_week() fails Refusal.launch_is_due
}

test "in the first week, all mirrors are reported ready" (seed: u32) {
  project = Project(seed, 10)
  expect Mirror.all.all(mirror => not project.memo(mirror).admits_trouble())
}

test "a repair can't be ordered for a fault that nobody has admitted or seen" {
  var project = sample(8)
  expect project.order_repair(:b3) fails Refusal.no_fault_known
  project.visit(:b3)
  project.order_repair(:b3)
  expect project.orders == [Order { mirror: :b3, week: 1, estimate: 10, bill: 10, back_in_week: 3 }]
  expect project.order_repair(:b3) fails Refusal.no_fault_known
}

test "a repair that's ordered from a memo is estimated from the memo, and billed in full" {
  var project = sample(4)
  project.skip_to(6)

  // The team writes 60, and the three managers make that 48, 37 and 28.
  expect project.memo(:b3) == hazy(28)
  project.order_repair(:b3)
  expect project.orders == [Order { mirror: :b3, week: 6, estimate: 7, bill: 15, back_in_week: 8 }]
  expect project.reserve == 135
  project.end_week()
  expect project.memo(:b3) == :in_repair(8)
  project.end_week()
  expect project.memo(:b3) == :repaired
}

test "a repair that the reserve can't cover is refused" {
  var faults = Faults()
  for mirror in Mirror.all {
    faults[mirror] = Fault { kind: :warp, began: 1, first_severity: 40 }
  }

  var project = Project.with_faults(faults, List.filled(10, Mind(0)), 15)
  project.skip_to(15)
  for mirror in Mirror.all[..5] { project.order_repair(mirror) }
  expect project.reserve == 10
  expect project.order_repair(:c6) fails Refusal.too_costly(24)
}

test "the launch can be put off, at a price, until week 16" {
  var project = sample(5, launch_week: 15)
  project.delay_launch()
  expect (project.launch_week, project.reserve) == (16, 123)
  expect project.delay_launch() fails Refusal.no_later_date
}

// B3's 40 becomes 22 in the bay's report, 9 in the wing's summary and nothing in the memo.
test "a visit that finds a hidden fault catches those who passed it as ready, for that week" {
  var project = sample(8)
  project.visit(:b3)
  expect Manager.all.filter(it => project.occasion(it) == :caught) == [:desmond, :conrad]
  expect Manager.all.filter(it => project.occasion(it) == :bad_news) == [:nkechi]
  project.end_week()
  expect Manager.all.all(it => project.occasion(it) == :good_news)
}

test "a visit that finds a repair already ordered catches nobody" {
  var project = sample(8)
  project.visit(:b3)
  project.end_week()
  project.order_repair(:b3)
  project.visit(:b3)
  expect project.this_weeks_visit()?.found == :in_repair(4)
  expect Manager.all.all(it => project.occasion(it) == :good_news)
}

test "nobody is caught by a visit to a fault that they admitted" {
  var project = sample(0)
  project.visit(:b3)
  expect project.occasion(:nkechi) == :bad_news and project.occasion(:walt) == :good_news
}

test "a reaction changes next week's memo, and not this week's" {
  var forgiving = sample(5), blaming = sample(5)
  forgiving.visit(:b3)
  blaming.visit(:b3)
  for manager in [Manager.nkechi, :desmond] {
    forgiving.react(manager, :forgive)
    blaming.react(manager, :blame)
  }

  expect forgiving.memo(:b3) == hazy(10) and blaming.memo(:b3) == hazy(10)
  expect (forgiving.reserve, blaming.reserve) == (150, 156)
  forgiving.end_week()
  blaming.end_week()

  // From 44, it goes by 34 and 29 to 19, or by 23 and 9 to nothing.
  expect forgiving.memo(:b3) == hazy(19) and blaming.memo(:b3) == :sound
}

test "there's time for a word with two different managers each week" {
  var project = sample(5)
  project.react(:walt, :blame)
  expect project.reserve == 150
  expect project.react(:walt, :forgive) fails Refusal.already_spoken_to
  project.react(:suki, :praise)
  expect project.react(:odile, :praise) fails Refusal.no_words_left
  project.end_week()
  project.react(:walt, :forgive)
}

test "the launch waits for its date, and opens the archive" {
  var project = sample(0, launch_week: 8)
  project.order_repair(:b3)
  expect project.launch() fails Refusal.too_early
  project.skip_to(8)
  expect project.debrief() is none
  project.launch()
  debrief = project.debrief() else panic("no debrief")
  expect debrief.flaws == [picture.Flaw { mirror: :a1, kind: :scratch, severity: 44 }]
  expect (debrief.sharpness(), debrief.months(), debrief.galaxies()) == (90, 134, 10_854)

  // The notes came to 40 for B3 and 204 for A1, and the memos to 36 and 182.
  expect debrief.truth_heard() == 89
  expect project.order_repair(:a1) fails Refusal.has_launched
}

test "the committee sits in weeks 3, 6 and 9, unless that's the week of the launch" {
  (launch_week, expected): (LaunchWeek, List<Week>) =
    each((8, [3, 6]), (9, [3, 6]), (10, [3, 6, 9]), (16, [3, 6, 9]))
  var project = sample(5, launch_week: launch_week), due = List<Week>()
  for week in 1..=launch_week {
    project.skip_to(week)
    if project.hearing_is_due() { due.push(week) }
  }

  expect due == expected
}

test "a fault that has been seen is on the docket until it's back from repair" {
  var project = sample(8)
  project.visit(:a1)
  project.end_week()
  expect project.docket().is_empty() and project.last_sighting(:a1) is none
  project.visit(:b3)
  project.order_repair(:b3)
  project.end_week()
  project.visit(:a1)
  expect project.docket() == [:a1, :b3]
  expect project.last_sighting(:b3) == 2 and project.last_admission(:b3) is none
  project.end_week()
  expect project.docket() == [:a1]
}

// In weeks 2, 3 and 4, the memos make B3 17, 20 and 9.
test "a memo's stamp puts a fault on the docket for good, and a hint doesn't" {
  var project = sample(4)
  project.skip_to(2)
  expect project.memo(:b3) == hazy(17) and project.docket().is_empty()
  project.end_week()
  for manager in [Manager.desmond, :conrad] { project.react(manager, :blame) }
  project.end_week()
  expect project.memo(:b3) == hazy(9) and project.docket() == [:b3]
  expect project.last_admission(:b3) == some((3, hazy(20)))
}

test "the evidence is the latest visit that found the fault, and the latest memo that admitted it" {
  var project = sample(4)
  for week in [1, 5] {
    project.skip_to(week)
    project.visit(:b3)
  }

  project.skip_to(6)
  project.order_repair(:b3)
  project.end_week()
  project.visit(:b3)
  expect project.last_sighting(:b3) == 5 and project.last_admission(:b3) == some((6, hazy(28)))
}

test "testimony is refused outside a hearing, and for a mirror that isn't open to be passed" {
  var project = sample(8)
  project.visit(:b3)
  expect project.testify([]) fails Refusal.no_hearing
  project.skip_to(3)
  expect project.testify([:b3, :a1]) fails Refusal.not_open_to_pass
  project.testify([])
  project.skip_to(6)
  expect project.testify([:b3]) fails Refusal.not_open_to_pass
  expect (project.week, project.reserve) == (6, 147)
}

test "a mirror that's named twice in one testimony is passed once" {
  var project = sample(5)
  project.visit(:b3)
  project.skip_to(3)
  project.testify([:b3, :b3])
  expect project.mind(:nkechi).memories == [:saw_pass(:b3, 3)] and project.mind(:nkechi).fear == 7
  expect project.mind(:walt).memories.is_empty()
  expect (project.week, project.reserve) == (4, 154)
}

test "a disclosed mirror stands in the way of the grant until it's back from repair" {
  var project = sample(8)
  project.visit(:b3)
  project.skip_to(3)
  project.testify([])
  project.skip_to(6)
  project.order_repair(:b3)
  project.testify([])
  project.skip_to(9)
  project.testify([])
  expect project.hearings.map(it => (it.grant, it.cut)) == [(0, 3), (0, 0), (4, 0)]
}

// B3's haze is 68 by week 8, and A1's scratch is 44. These managers admit neither.
test "the forecast counts a seen fault as it really is, and leaves out a hidden one" {
  var project = sample(10, launch_week: 8)
  project.visit(:b3)
  project.skip_to(8)
  expect project.forecast()
    == Forecast { cover_ups: [], sharpness: 85, months: 139, galaxies: 10_042 }
}

test "in the forecast, a fault stops growing when its repair is ordered" {
  var project = sample(10, launch_week: 8)
  project.visit(:b3)
  project.skip_to(7)
  project.order_repair(:b3)
  project.end_week()
  expect project.forecast().sharpness == 86
}

test "the forecast takes an unseen fault from the memo, and then from its bill" {
  var project = sample(4, launch_week: 8)
  project.skip_to(8)

  // A1 gets only a hint, which doesn't count.
  expect project.memo(:b3) == hazy(34) and project.memo(:a1).severity() == 17
  expect project.forecast().sharpness == 92
  project.order_repair(:b3)
  expect project.orders[0].bill == 17 and project.forecast().sharpness == 85
}

test "the forecast lets a fault grow after the memos have taken it back" {
  var project = sample(4, launch_week: 8)
  project.skip_to(6)
  expect project.memo(:b3) == hazy(28)
  for _ in 0..2 {
    for manager in [Manager.conrad, :desmond] { project.react(manager, :blame) }
    project.end_week()
    expect not project.memo(:b3).admits_trouble()
  }

  // Two weeks have made that 36.
  expect project.forecast().sharpness == 91
}
