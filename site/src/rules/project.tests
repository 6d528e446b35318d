import ./fault { Fault }
import ./news { Fear, Severity, Trouble }

// B3 is hazy from the start, and A1 is scratched in week 3.
fn sample(fear: Fear, launch_week: LaunchWeek = 10) -> Project {
  var faults = Faults()
  faults[:b3] = Fault { kind: :haze, began: 1, first_severity: 40 }
  faults[:a1] = Fault { kind: :scratch, began: 3, first_severity: 24 }
  Project.with_faults(faults, List.filled(10, Mind(fear)), launch_week)
}

fn hazy(severity: Severity) -> Condition { :faulty(Trouble { kind: :haze, severity }) }

fn Project.skip_to(edit self, week: Week) {
  while @week < week { @end_week() }
}

test "a visit shows a fault that the memo left out" {
  var project = sample(8)
  project.skip_to(2)
  project.visit(:b3)
  expect project.this_weeks_visit() == Visit { mirror: :b3, memo_said: :sound, found: hazy(44) }
}

test "there's time for one visit a week" {
  var project = sample(5)
  project.visit(:a1)
  expect project.this_weeks_visit()?.found == :sound
  expect project.visit(:b3) fails Refusal.visit_used
  project.end_week()
  project.visit(:b3)
}

test "the weeks stop at the launch date" {
  var project = sample(5, launch_week: 8)
  project.skip_to(8)
  expect project.end_week() fails Refusal.launch_is_due
}

test "in the first week, all mirrors are reported ready" (seed: u32) {
  project = Project(seed, 10)
  expect Mirror.all.all(mirror => not project.memo(mirror).admits_trouble())
}
