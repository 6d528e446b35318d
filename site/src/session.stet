// The game that's being played, which is saved in the browser after every move.
import json { Json }
import storage
import widgets/dialog
import widgets/toasts
import ./rules/budget { LaunchWeek }
import ./rules/game { Game, Move }
import ./rules/project { Refusal }
import ./words/terms { explain }

pub data Saved { game: Game? = none, best_score: Int = 0 }
pub Saved is Json

const save_key = "all-mirrors"

// A slot whose save has failed stops following the storage. So this one, which says what's there,
// is never written to, and the other is never read.
live stored = storage.slot(save_key, Saved {}, on.outside_change: give_way_to_the_save())
live writer = storage.slot(save_key, Saved {}, shows_notice: false)

// The same text, read without its game, in case that's the only part that's damaged.
data Score is Json { best_score: Int = 0 }
live salvaged = storage.slot(save_key, Score {})

// What this tab last failed to save. Without moves, it's only a better score than the stored one.
data Unsaved { value: Saved, has_moves: Bool }

var unsaved: Unsaved? = none

// How often this tab's unsaved moves have been dropped for another tab's save.
pub var drops = 0

live current = @unsaved?.value else @stored.value

// If the storage is full, the damaged text is still there after the booking that replaced it.
pub live is_unreadable = @stored.is_unreadable and @unsaved is none

live outcome = @current.game?.replay_and_count()

// This is none until a launch date has been chosen.
pub live project = @outcome.map(it => it.0)

// How many of the saved moves today's rules refuse.
pub live moves_left_out = @outcome.map(it => it.1) else 0

// This tells one telescope from the next.
pub live seed = @current.game?.seed

// The most galaxies that any earlier telescope found, or 0 if none has been launched.
pub live best_score = max(@current.best_score, @salvaged.value.best_score)

fn write(value: Saved, has_moves: Bool) {
  // This comes first, since `stored` hears this tab's save as it would another's.
  @unsaved = none
  @writer.set(value)
  if @writer.has_failed {
    @unsaved = Unsaved { value, has_moves }
    warn_of_failed_save()
  } else {
    warn_of_failed_save.stop()
    @stored.read_again()
  }
}

// Another tab's save wins over whatever this one hasn't saved, apart from a better score.
fn give_way_to_the_save() {
  newer = @stored.found else return
  own = @unsaved.take() else return
  warn_of_failed_save.stop()
  if own.has_moves {
    @drops += 1
    warn_of_dropped_moves()
  }

  if own.value.best_score > newer.best_score {
    write(Saved { ..newer, best_score: own.value.best_score }, has_moves: false)
  }
}

// The slot's own notice would stay away, once it was dismissed, until a save had worked.
action warn_of_failed_save() {
  restart if running

  warning = "Your changes couldn't be saved on this device."
  _ = await toasts.show_with_button(warning, "Dismiss", kind: :error, duration: 0s)
}

// It stays, since the player is usually in the other tab when it comes.
action warn_of_dropped_moves() {
  restart if running

  warning = "The game has changed in another tab, so your unsaved moves were dropped."
  _ = await toasts.show_with_button(warning, "Dismiss", kind: :warning, duration: 0s)
}

// Takes up any save that this tab has missed. If the game that the player saw has been dropped
// since, this says so and returns false.
fn catch_up(drops_seen: Int) -> Bool {
  @salvaged.read_again()
  @stored.read_again()
  if @drops != drops_seen { warn_of_dropped_moves() }
  @drops == drops_seen
}

// The change is tried on the newest game. Returns false, and says why, if it's refused.
fn change_save(drops_seen: Int, make_change: fn(edit Saved) fails Refusal) -> Bool {
  if not catch_up(drops_seen) { return false }

  // It may be written over a damaged save, so it takes that save's best score along.
  var changed = Saved { game: @current.game, best_score: @best_score }
  make_change(edit changed) catch refusal {
    toasts.show(explain(refusal), kind: :warning)
    return false
  }

  if changed != @current { write(changed, has_moves: true) }
  true
}

// If another tab has started a game meanwhile, this one joins it.
pub fn start(booked_week: LaunchWeek) {
  game = Game { seed: u32(Random.below(1_000_000_000)), booked_week }
  _ = change_save(@drops, it => {
    if it.game is none { it.game = game }
  })
}

pub fn play(move: Move) {
  if @current.game is some(seen) { _ = save_move(move, seen, @drops) }
}

// A yes is for the game as it was when the question was put. Returns whether the move was made.
pub fn ask_to_play(
  move: Move,
  question: Str,
  detail: Str,
  accept: Str,
  decline: Str? = none,
) -> Bool {
  seen = @current.game else return false
  drops_seen = @drops
  await dialog.confirm(question, detail: detail, accept: accept, decline: decline)
    and save_move(move, seen, drops_seen)
}

// For a question that leads to no move yet. Returns whether it had a yes, in an unchanged game.
pub fn ask_to_go_on(question: Str, detail: Str, accept: Str) -> Bool {
  seen = @current.game else return false
  drops_seen = @drops
  if not await dialog.confirm(question, detail: detail, accept: accept) { return false }
  if not catch_up(drops_seen) { return false }
  if @current.game == seen { return true }
  toasts.show(explain(:game_has_changed), kind: :warning)
  false
}

fn save_move(move: Move, seen: Game, drops_seen: Int) -> Bool {
  change_save(drops_seen, it => {
    if edit it.game is some(newest) {
      newest.play(move, seen)
    } else {
      fail Refusal.game_has_changed
    }
  })
}

pub fn ask_to_leave(question: Str, detail: Str, accept: Str, is_destructive: Bool = false) {
  asked_about = @seed else return
  drops_seen = @drops
  if await dialog.confirm(
    question,
    detail: detail,
    accept: accept,
    is_destructive: is_destructive,
  ) {
    leave(asked_about, drops_seen)
  }
}

// Another tab may have launched this telescope meanwhile, or started on a new one.
fn leave(asked_about: u32, drops_seen: Int) {
  _ = change_save(drops_seen, it => {
    if it.game is some(newest) and newest.seed == asked_about {
      score = newest.replay().debrief()?.galaxies() else 0
      it = Saved { game: none, best_score: max(it.best_score, score) }
    }
  })
}
