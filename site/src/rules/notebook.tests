// Plays random games beside a director's notebook, which follows the rules in README.md. It's kept
// from what the desk showed each week, and never asks the rules about a hearing or the forecast.
import ./budget { LaunchWeek }
import ./chart { Manager, Mirror }
import ./debrief { Debrief }
import ./mind { Reaction }
import ./project { Forecast, Project }

data Turn {
  visited: Mirror,
  repaired: Mirror,
  delays: Bool,
  reaction: Reaction,
  passes: [Bool; 18],
  passes_all: Bool,
}

type Notebook {
  known: Set<Mirror> = Set(),
  due_back: Map<Mirror, Int> = Map(),
  passed: Set<Mirror> = Set(),
  disclosed: Set<Mirror> = Set(),
  seen: Set<Mirror> = Set(),
  least_severity: Map<Mirror, Int> = Map(),
}

fn Notebook.is_back(self, mirror: Mirror, week: Int) -> Bool {
  @due_back.get(mirror) is some(back) and back <= week
}

fn Notebook.cover_ups(self, launch_week: Int) -> List<Mirror> {
  Mirror.all.filter(
    it => @passed.has(it) and not @disclosed.has(it) and not @is_back(it, launch_week)
  )
}

fn play_until_friday(edit project: Project, edit notebook: Notebook, turn: Turn) {
  for mirror in Mirror.all {
    if project.memo(mirror).severity() >= 20 { notebook.known.add(mirror) }
  }

  project.visit(turn.visited)
  if project.this_weeks_visit()?.found is some(:faulty(_)) { notebook.known.add(turn.visited) }
  project.react(:conrad, turn.reaction)
  project.order_repair(turn.repaired) catch _ {}
  for order in project.orders { notebook.due_back[order.mirror] = order.back_in_week }
  if turn.delays {
    project.delay_launch() catch _ {}
  }
}

// This is written up each Friday, with how bad the director can tell that each fault is.
fn note_severities(project: Project, edit notebook: Notebook) {
  for mirror in Mirror.all {
    order = project.order_for(mirror)
    if order is some(it) and it.week < project.week { continue }
    if edit notebook.least_severity.get(mirror) is some(severity) { severity += 4 }
    if notebook.seen.has(mirror) { continue }
    if order is some(it) {
      notebook.least_severity[mirror] = 4 * it.bill
    } else if project.memo(mirror).severity() >= 20 {
      notebook.least_severity[mirror] = project.memo(mirror).severity()
    }
  }

  if project.this_weeks_visit() is some(visit) and visit.found is :faulty(trouble) {
    notebook.seen.add(visit.mirror)
    notebook.least_severity[visit.mirror] = trouble.severity
  }
}

fn expect_hearing(edit project: Project, edit notebook: Notebook, turn: Turn) {
  week = project.week
  listed = Mirror.all.filter(it => notebook.known.has(it) and not notebook.is_back(it, week))
  expect project.docket() == listed

  var passed = List<Mirror>(), reserve = project.reserve
  var fears = Manager.all.map(it => Int(project.mind(it).fear))
  for mirror in listed.filter(it => not notebook.disclosed.has(it)) {
    if turn.passes_all or turn.passes[Int(mirror)] {
      passed.push(mirror)
      notebook.passed.add(mirror)
      for it in [mirror.supervisor, mirror.head, :conrad] {
        fears[Int(it)] = min(fears[Int(it)] + 2, 10)
      }
    } else {
      notebook.disclosed.add(mirror)
      reserve = max(reserve - 3, 0)
    }
  }

  if passed == listed { reserve += 4 }
  project.testify(passed)
  expect (project.week, project.reserve) == (week + 1, reserve)
  expect Manager.all.map(it => Int(project.inbox().fear(it))) == fears
}

// This compares each hearing with the notebook on the way.
fn play_until_launch(seed: u32, booked_week: LaunchWeek, turns: [Turn]) -> (Project, Notebook) {
  var project = Project(seed, booked_week), notebook = Notebook {}
  for turn in turns {
    play_until_friday(edit project, edit notebook, turn)
    note_severities(project, edit notebook)
    is_launch_week = project.week == project.launch_week
    expect project.hearing_is_due() == ([3, 6, 9].has(project.week) and not is_launch_week)
    if is_launch_week { break }
    if project.hearing_is_due() {
      expect_hearing(edit project, edit notebook, turn)
    } else {
      project.end_week()
    }
  }

  (project, notebook)
}

fn debrief_of(take project: Project) -> Debrief {
  project.launch()
  project.debrief() else panic("it didn't launch")
}

test "any game's hearings and cover-ups are as the director's own notebook has them" (
  seed: u32,
  booked_week: LaunchWeek,
  turns: [Turn; 16],
) {
  (project, notebook) = play_until_launch(seed, booked_week, turns)
  (debrief, cover_ups) = (debrief_of(project), notebook.cover_ups(project.week))
  expect debrief.cover_ups() == cover_ups
  expect debrief.months() == max(60 + project.reserve / 2 - 12 * cover_ups.size, 0)
}

test "any game's forecast is as the notebook has it, and the launch never does better" (
  seed: u32,
  booked_week: LaunchWeek,
  turns: [Turn; 16],
) {
  (project, notebook) = play_until_launch(seed, booked_week, turns)
  (debrief, cover_ups) = (debrief_of(project), notebook.cover_ups(project.week))
  var severity = 0
  for mirror, least in notebook.least_severity {
    if not notebook.is_back(mirror, project.week) { severity += least }
  }

  sharpness = 40_000 / (400 + severity)
  months = debrief.months()
  galaxies = sharpness * sharpness * months / 100
  expect project.forecast() == Forecast { cover_ups, sharpness, months, galaxies }
  expect debrief.sharpness() <= sharpness and debrief.galaxies() <= galaxies
}
