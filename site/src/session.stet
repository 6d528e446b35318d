// The game that's being played, which is saved in the browser after every move.
import json { Json }
import storage
import widgets/dialog
import widgets/toasts
import ./rules/budget { LaunchWeek }
import ./rules/game { Game, Move }
import ./rules/project { Refusal }
import ./words/terms { explain }

pub data Saved { game: Game? = none, best_score: Int = 0 }
pub Saved is Json

const save_key = "all-mirrors"

live saved = storage.slot(save_key, Saved {}, shows_notice: false)

// The same text, read without its game, in case that's the only part that's damaged.
data Score is Json { best_score: Int = 0 }
live salvaged = storage.slot(save_key, Score {})

// If the storage is full, the damaged text is still there after the booking that replaced it.
pub live is_unreadable = @saved.is_unreadable and not @saved.has_failed

live outcome = @saved.value.game?.replay_and_count()

// This is none until a launch date has been chosen.
pub live project = @outcome.map(it => it.0)

// How many of the saved moves today's rules refuse.
pub live moves_left_out = @outcome.map(it => it.1) else 0

// This tells one telescope from the next.
pub live seed = @saved.value.game?.seed

// The most galaxies that any earlier telescope found, or 0 if none has been launched.
pub live best_score = max(@saved.value.best_score, @salvaged.value.best_score)

// Any change may be written over a damaged save, so it takes that save's best score along.
fn change_save<E>(make_change: pure fn(edit Saved) fails E) fails E {
  @salvaged.read_again()
  best = @salvaged.value.best_score
  @saved.change(it => {
    it.best_score = max(it.best_score, best)
    make_change(edit it)
  })

  if @saved.has_failed { warn_of_failed_save() } else { warn_of_failed_save.stop() }
}

// The slot's own notice would stay away, once it was dismissed, until a save had worked.
action warn_of_failed_save() {
  restart if running

  warning = "Your changes couldn't be saved on this device."
  _ = await toasts.show_with_button(warning, "Dismiss", kind: :error, duration: 0s)
}

// If another tab has started a game meanwhile, this one joins it.
pub fn start(booked_week: LaunchWeek) {
  game = Game { seed: u32(Random.below(1_000_000_000)), booked_week }
  change_save(it => {
    if it.game is none { it.game = game }
  })
}

pub fn play(move: Move) {
  if @saved.value.game is some(seen) { _ = save_move(move, seen) }
}

// A yes is for the game as it was when the question was put. Returns whether the move was made.
pub fn ask_to_play(
  move: Move,
  question: Str,
  detail: Str,
  accept: Str,
  decline: Str? = none,
) -> Bool {
  seen = @saved.value.game else return false
  await dialog.confirm(question, detail: detail, accept: accept, decline: decline)
    and save_move(move, seen)
}

// For a question that leads to no move yet. Returns whether it had a yes, in an unchanged game.
pub fn ask_to_go_on(question: Str, detail: Str, accept: Str) -> Bool {
  seen = @saved.value.game else return false
  if not await dialog.confirm(question, detail: detail, accept: accept) { return false }
  @saved.read_again()
  if @saved.value.game == seen { return true }
  toasts.show(explain(:game_has_changed), kind: :warning)
  false
}

// The move is tried on the newest saved game, in case another tab has played meanwhile.
fn save_move(move: Move, seen: Game) -> Bool {
  change_save(it => {
    if edit it.game is some(current) {
      current.play(move, seen)
    } else {
      fail Refusal.game_has_changed
    }
  }) catch refusal {
    toasts.show(explain(refusal), kind: :warning)
    return false
  }

  true
}

pub fn ask_to_leave(question: Str, detail: Str, accept: Str, is_destructive: Bool = false) {
  asked_about = @seed else return
  if await dialog.confirm(
    question,
    detail: detail,
    accept: accept,
    is_destructive: is_destructive,
  ) {
    leave(asked_about)
  }
}

// Another tab may have launched this telescope meanwhile, or started on a new one.
fn leave(asked_about: u32) {
  change_save(it => {
    if it.game is some(current) and current.seed == asked_about {
      score = current.replay().debrief()?.galaxies() else 0
      it = Saved { game: none, best_score: max(it.best_score, score) }
    }
  })
}
