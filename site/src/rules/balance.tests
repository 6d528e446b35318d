// Plays whole games in several styles, to check that the game teaches what it's meant to.
import ./budget { LaunchWeek }
import ./chart { Manager, Mirror }
import ./debrief { Debrief }
import ./mind { Reaction }
import ./project { Project, words_a_week }

// A trusting director never leaves the office. The others all visit and repair in the same way.
// They all disclose what they know at a hearing.
type Style = trusting | silent | flattering | blaming | listening

fn visit_the_likeliest(edit project: Project) {
  unknown = Mirror.all.filter(
    it => not project.belief(it).admits_trouble() and project.order_for(it) is none
  )
  chosen = unknown.max_by(mirror => {
    visits = project.visits.count((_, visit) => visit.mirror == mirror)
    (project.memo(mirror).severity(), -visits)
  })

  if chosen is some(mirror) { project.visit(mirror) }
}

fn repair_what_is_known(edit project: Project) {
  for mirror in Mirror.all {
    project.order_repair(mirror) catch _ { continue }
  }
}

fn have_words(edit project: Project, style: Style) {
  involved = Manager.all.filter(manager => project.occasion(manager) != :good_news)
  managers = match style {
    :trusting | :silent => return
    :flattering => Manager.all.filter(manager => not involved.has(manager)).reversed()
    :blaming => involved.reversed()
    :listening => involved.sorted_by(it => -project.mind(it).fear * (2 + Int(it.rank)))
  }

  for manager in managers[..min(words_a_week, managers.size)] {
    reaction: Reaction = match style {
      :blaming => :blame
      :listening if project.occasion(manager) == :caught => :forgive
      else => :praise
    }

    project.react(manager, reaction)
  }
}

fn play(style: Style, seed: u32, launch_week: LaunchWeek) -> Debrief {
  var project = Project(seed, launch_week)
  loop {
    if style != :trusting { visit_the_likeliest(edit project) }
    have_words(edit project, style)
    if project.week == launch_week { break }
    repair_what_is_known(edit project)
    if project.hearing_is_due() { project.testify([]) } else { project.end_week() }
  }

  project.launch()
  project.debrief() else panic("it didn't launch")
}

fn average(style: Style, launch_week: LaunchWeek, figure: fn(Debrief) -> Int) -> Int {
  var total = 0
  for seed in 0..20 { total += figure(play(style, u32(seed), launch_week)) }
  total / 20
}

fn score(style: Style, launch_week: LaunchWeek) -> Int {
  average(style, launch_week, debrief => debrief.galaxies())
}

test "listening finds the most galaxies, whatever the date" {
  launch_week = each(8, 12, 16)
  other = each(Style.trusting, Style.silent, Style.flattering, Style.blaming)
  expect score(:listening, launch_week) > score(other, launch_week)
}

test "blame leaves more money than silence does, and a worse picture" {
  expect average(:blaming, 12, it => it.reserve) > average(:silent, 12, it => it.reserve)
  expect average(:blaming, 12, it => it.sharpness()) < average(:silent, 12, it => it.sharpness())
}

test "for a listener, the best date is neither the first nor the last" {
  expect score(:listening, 10) > max(score(:listening, 8), score(:listening, 16))
}
