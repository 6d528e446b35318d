// The game that's being played, and the moves and questions that change it.
import widgets/dialog
import widgets/toasts
import ./rules/budget { LaunchWeek }
import ./rules/game { Game, Move }
import ./rules/project { Refusal }
import ./save { Saved }
import ./words/terms { explain }

live outcome = save.current.game?.replay_and_count()

// This is none until a launch date has been chosen.
pub live project = @outcome.map(it => it.0)

// How many of the saved moves today's rules refuse.
pub live moves_left_out = @outcome.map(it => it.1) else 0

// This tells one telescope from the next.
pub live seed = save.current.game?.seed

// If another tab has started a game meanwhile, this one joins it.
pub fn start(booked_week: LaunchWeek) {
  game = Game { seed: u32(Random.below(1_000_000_000)), booked_week }
  _ = save.change(save.drops, it => {
    if it.game is none { it.game = game }
  })
}

pub fn play(move: Move) {
  if save.current.game is some(seen) { _ = save_move(move, seen, save.drops) }
}

// A yes is for the game as it was when the question was put. Returns whether the move was made.
pub fn ask_to_play(
  move: Move,
  question: Str,
  detail: Str,
  accept: Str,
  decline: Str? = none,
) -> Bool {
  seen = save.current.game else return false
  drops_seen = save.drops
  await dialog.confirm(question, detail: detail, accept: accept, decline: decline)
    and save_move(move, seen, drops_seen)
}

// For a question that leads to no move yet. Returns whether it had a yes, in an unchanged game.
pub fn ask_to_go_on(question: Str, detail: Str, accept: Str) -> Bool {
  seen = save.current.game else return false
  drops_seen = save.drops
  if not await dialog.confirm(question, detail: detail, accept: accept) { return false }
  if not save.catch_up(drops_seen) { return false }
  if save.current.game == seen { return true }
  toasts.show(explain(:game_has_changed), kind: :warning)
  false
}

fn save_move(move: Move, seen: Game, drops_seen: Int) -> Bool {
  save.change(drops_seen, it => {
    if edit it.game is some(newest) {
      newest.play(move, seen)
    } else {
      fail Refusal.game_has_changed
    }
  })
}

pub fn ask_to_leave(question: Str, detail: Str, accept: Str, is_destructive: Bool = false) {
  asked_about = @seed else return
  drops_seen = save.drops
  if await dialog.confirm(
    question,
    detail: detail,
    accept: accept,
    is_destructive: is_destructive,
  ) {
    leave(asked_about, drops_seen)
  }
}

// Another tab may have launched this telescope meanwhile, or started on a new one.
fn leave(asked_about: u32, drops_seen: Int) {
  _ = save.change(drops_seen, it => {
    if it.game is some(newest) and newest.seed == asked_about {
      score = newest.replay().debrief()?.galaxies() else 0
      it = Saved { game: none, best_score: max(it.best_score, score) }
    }
  })
}
