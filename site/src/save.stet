// Keeps the game and the best score in the browser, where all of its tabs share them.
//
// They're one text in the storage. A tab goes by that text, which is `stored`, until a write fails.
// It then goes by its own copy, which is `unsaved`, until one of two things happens:
//
// - A later write works, and takes all of the unsaved moves with it.
// - Another tab saves. Its save wins, and `drops` counts that this tab's moves were dropped.
//
// A frozen tab doesn't hear of a save, so every change begins by catching up with the storage.
import json { Json }
import storage
import widgets/toasts
import ./rules/game { Game }
import ./rules/project { Refusal }
import ./words/terms { explain }

pub data Saved { game: Game? = none, best_score: Int = 0 }
pub Saved is Json

data Score is Json { best_score: Int = 0 }

// The next three slots are all on that one text.
const save_key = "all-mirrors"

// This one is only read, since a slot whose write has failed stops following the storage.
live stored = storage.slot(save_key, Saved {}, on.outside_change: give_way_to_the_save())

// So this one is only written.
live writer = storage.slot(save_key, Saved {}, shows_notice: false)

// And this one reads the text without its game, in case that's the only part that's damaged.
live salvaged = storage.slot(save_key, Score {})

// What this tab last failed to save. Without moves, it's only a better score than the stored one.
data Unsaved { value: Saved, has_moves: Bool }

var unsaved: Unsaved? = none

// How often this tab's unsaved moves have been dropped for another tab's save.
pub var drops = 0

// What this tab goes by.
pub live current = @unsaved?.value else @stored.value

// If the storage is full, the damaged text is still there after the booking that replaced it.
pub live is_unreadable = @stored.is_unreadable and @unsaved is none

// The most galaxies that any earlier telescope found, or 0 if none has been launched.
pub live best_score = max(@current.best_score, @salvaged.value.best_score)

// The game that the player saw when they chose to do something. It has the count of drops too,
// since another tab may have saved the very moves that were dropped.
pub type Seen { pub readonly game: Game?, drops: Int }

pub fn seen_now() -> Seen { Seen { game: @current.game, drops: @drops } }

// The change is tried on the newest game. Returns false, and says why, if it's refused.
pub fn change(seen: Seen, make_change: fn(edit Saved) fails Refusal) -> Bool {
  if not catch_up(seen) { return false }

  // It may be written over a damaged save, so it takes that save's best score along.
  var changed = Saved { game: @current.game, best_score: @best_score }
  make_change(edit changed) catch refusal {
    toasts.show(explain(refusal), kind: :warning)
    return false
  }

  if changed != @current { write(changed, has_moves: true) }
  true
}

// Takes up any save that this tab has missed. If the game that the player saw has been dropped
// since, this says so and returns false.
pub fn catch_up(seen: Seen) -> Bool {
  @salvaged.read_again()

  // If this finds a new save, it runs `give_way_to_the_save` at once, which may add to `drops`.
  @stored.read_again()
  if @drops != seen.drops { warn_of_dropped_moves() }
  @drops == seen.drops
}

fn write(value: Saved, has_moves: Bool) {
  // This comes first, since `stored` hears this tab's save as it would another's.
  @unsaved = none
  @writer.set(value)
  if @writer.has_failed {
    @unsaved = Unsaved { value, has_moves }
    warn_of_failed_save()
  } else {
    warn_of_failed_save.stop()

    // By itself, `stored` would hear of this write only later, and `current` would be the old game
    // until then.
    @stored.read_again()
  }
}

// Another tab's save wins over whatever this one hasn't saved, apart from a better score.
fn give_way_to_the_save() {
  newer = @stored.found else return
  own = @unsaved.take() else return
  warn_of_failed_save.stop()
  if own.has_moves {
    @drops += 1
    warn_of_dropped_moves()
  }

  if own.value.best_score > newer.best_score {
    write(Saved { ..newer, best_score: own.value.best_score }, has_moves: false)
  }
}

// The slot's own notice would stay away, once it was dismissed, until a save had worked.
action warn_of_failed_save() {
  restart if running

  warning = "Your changes couldn't be saved on this device."
  _ = await toasts.show_with_button(warning, "Dismiss", kind: :error, duration: 0s)
}

// It stays, since the player is usually in the other tab when it comes.
action warn_of_dropped_moves() {
  restart if running

  warning = "The game has changed in another tab, so your unsaved moves were dropped."
  _ = await toasts.show_with_button(warning, "Dismiss", kind: :warning, duration: 0s)
}
