// The game that's being played, and the moves and questions that change it.
import widgets/dialog
import widgets/toasts
import ./rules/budget { LaunchWeek }
import ./rules/game { Game, Move }
import ./rules/project { Refusal }
import ./save { Saved, Seen }
import ./words/terms { explain }

live outcome = save.current.game?.replay_and_count()

// This is none until a launch date has been chosen.
pub live project = @outcome.map(it => it.0)

// How many of the saved moves today's rules refuse.
pub live moves_left_out = @outcome.map(it => it.1) else 0

// This tells one telescope from the next.
pub live seed = save.current.game?.seed

// If another tab has started a game meanwhile, this one joins it.
pub fn start(booked_week: LaunchWeek) {
  game = Game { seed: u32(Random.below(1_000_000_000)), booked_week }
  _ = save.change(save.seen_now(), it => {
    if it.game is none { it.game = game }
  })
}

// For a move that needs no question.
pub fn play(move: Move) { _ = play_as_seen(move, save.seen_now()) }

// The game can change while a question is open. So a yes gives the game that was asked about, to
// pass to the functions below, and a no gives none.
pub fn ask(
  question: Str,
  detail: Str,
  accept: Str,
  decline: Str? = none,
  is_destructive: Bool = false,
) -> Seen? {
  seen = save.seen_now()
  if seen.game is none { return none }
  is_yes = await dialog.confirm(
    question,
    detail: detail,
    accept: accept,
    decline: decline,
    is_destructive: is_destructive,
  )

  if is_yes { seen } else { none }
}

// The move is made in that game and in no other. Returns false, and says why, if it's refused.
pub fn play_as_seen(move: Move, seen: Seen) -> Bool {
  game = seen.game else return false
  save.change(seen, it => {
    if edit it.game is some(newest) {
      newest.play(move, game)
    } else {
      fail Refusal.game_has_changed
    }
  })
}

// For a yes that leads to no move yet. If the game has changed, this says so and returns false.
pub fn is_still(seen: Seen) -> Bool {
  if not save.catch_up(seen) { return false }
  if save.current.game == seen.game { return true }
  toasts.show(explain(:game_has_changed), kind: :warning)
  false
}

// Puts that telescope away. Another tab may have launched it meanwhile, or started on a new one.
pub fn leave(seen: Seen) {
  _ = save.change(seen, it => {
    if it.game is some(newest) and newest.seed == seen.game?.seed {
      score = newest.replay().debrief()?.galaxies() else 0
      it = Saved { game: none, best_score: max(it.best_score, score) }
    }
  })
}
