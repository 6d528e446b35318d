import ./picture

test "a saved game reads back the same" (game: Game) {
  expect json.decode<Game>(json.encode(game)) == game
}

test "a refused move is passed over" {
  game = Game { seed: 1, booked_week: 9, moves: [:launch, :visit(:a1), :visit(:b1), :end_week] }
  project = game.replay()
  expect project.week == 2 and project.visits.get(1)?.mirror == :a1
}

// Each inner list is a week's moves, so that most games get somewhere before the launch.
test "every flaw is the fault in that team's last note, or one still being repaired" (
  seed: u32,
  booked_week: LaunchWeek,
  weeks: List<List<Move>>,
) {
  moves = weeks.flat_map(week => week + [:end_week]) + List.filled(16, Move.end_week) + [:launch]
  project = Game { seed, booked_week, moves }.replay()
  debrief = project.debrief() else panic("it didn't launch")
  for mirror in Mirror.all {
    shown = debrief.flaws.filter(flaw => flaw.mirror == mirror)
    match debrief.bulletin(project.week).trail(mirror).note {
      :faulty(it) => expect shown == [picture.Flaw { mirror, kind: it.kind, severity: it.severity }]
      :in_repair(_) => expect shown.size == 1
      :sound | :repaired => expect shown.is_empty()
    }
  }
}

test "a hearing's week can't be ended without one, though an old save that did so still replays" {
  var game = Game { seed: 7, booked_week: 10, moves: [:end_week, :end_week] }
  seen = game
  expect game.play(:end_week, seen) fails Refusal.hearing_is_due
  (project, left_out) = Game { ..game, moves: game.moves + [:end_week] }.replay_and_count()
  expect (project.week, project.reserve, project.hearings.size, left_out) == (4, 150, 0, 0)
}
