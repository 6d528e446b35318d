// What becomes of moves that the browser's storage had no room for.
import test_tabs { BrowserTab, css, open_tab, role, wait }
import ./helpers {
  another_tab_saves, ask_to_end_week, delay, end_week, end_weeks_and_launch, launch_button,
  open_game, reserve, resign, saved_game, saved_in, start_again, store_text, visit, weeks_pass,
}
import ./rules/chart { Mirror }
import ./rules/game { Game, Move }
import ./save { Saved }

with test_tabs

const not_saved = "Your changes couldn't be saved on this device."
const dropped = "The game has changed in another tab, so your unsaved moves were dropped."

fn dismiss_only(tab: BrowserTab, notice: Str) {
  expect tab.texts(css(".toast span")) == [notice]
  tab.click("Dismiss")
  expect not tab.is_visible(notice)
}

test "each move that isn't saved brings the notice back, until a save takes them all" {
  tab = open_game(weeks_pass(2), booked_week: 8)
  tab.set_storage_full(true)
  visit(tab, :c2)
  dismiss_only(tab, not_saved)
  tab.click("Order the repair")
  dismiss_only(tab, not_saved)
  tab.click("Close")
  end_week(tab)
  expect tab.is_visible(not_saved)
  tab.set_storage_full(false)
  visit(tab, :b1)
  expect not tab.is_visible(not_saved)
  tab.reload()
  expect tab.texts(css("h1")) == ["Week 4"] and reserve(tab) == "$145M"
  expect tab.texts(css("#line-c2 .stamp")) == ["In repair"] and tab.is_visible("Visited B1")
}

// The storage is freed, and another tab visits B1 in week 1. A frozen tab doesn't hear of that.
fn another_tab_visits_b1(tab: BrowserTab, is_frozen: Bool) {
  tab.set_storage_full(false)
  if is_frozen {
    another_tab_saves(tab, saved_game([:visit(:b1)], booked_week: 8), is_heard: false)
  } else {
    visit(open_tab("/"), :b1)
  }
}

test "a tab with unsaved moves takes up another tab's save, says so, and saves as usual" {
  set_time_limit(240s)
  is_frozen = each(false, true)
  tab = open_game(booked_week: 8)
  tab.set_storage_full(true)
  visit(tab, :c2)
  dismiss_only(tab, not_saved)
  tab.click("Close")
  another_tab_visits_b1(tab, is_frozen)
  if is_frozen { tab.click("End the week") }

  // The player may be a while coming back from the other tab.
  wait(1h)
  dismiss_only(tab, dropped)
  expect saved_in(tab) == saved_game([:visit(:b1)], booked_week: 8)
  expect tab.texts(css("h1, .agenda .done b")) == ["Week 1", "Visited B1"]
  for _ in 0..2 { end_week(tab) }
  ask_to_end_week(tab)
  expect tab.texts(css(".item .label")) == ["B1"]
  tab.click("Testify")
  end_weeks_and_launch(tab)
  expect tab.texts(css(".score dd"))[..3] == ["2,083", "39%", "137"]
  tab.reload()
  expect tab.texts(css(".score dd"))[..3] == ["2,083", "39%", "137"]
  start_again(tab)
  tab.reload()
  expect tab.is_visible("Your best telescope found 2,083 galaxies.")
}

test "a best score that wasn't saved outlasts the moves that led to it" {
  set_time_limit(240s)
  is_frozen = each(false, true)
  tab = open_game(booked_week: 8)
  tab.set_storage_full(true)
  end_weeks_and_launch(tab)
  start_again(tab)
  another_tab_visits_b1(tab, is_frozen)
  if is_frozen { tab.click("Book the rocket") }
  expect tab.texts(css("h1, .agenda .done b")) == ["Week 1", "Visited B1"]
  expect saved_in(tab) == Saved { ..saved_game([:visit(:b1)], booked_week: 8), best_score: 2_175 }
  tab.click("End the week")
  tab.reload()
  resign(tab)
  expect tab.is_visible("Your best telescope found 2,175 galaxies.")
}

// What the player feels like doing. If it isn't on offer, they move on to the next week or screen.
type Wish = visit | repair | word | delay | resignation | none_of_those

type Change = booking | move(Move) | leaving

fn change_for(wish: Wish, saved: Saved) -> Change {
  game = saved.game else return :booking
  project = game.replay()
  if project.has_launched { return :leaving }
  match wish {
    :visit if project.this_weeks_visit() is none => :move(:visit(:b1))
    :repair if game.seed == 7 and project.awaiting_repair().has(:c2) => :move(:order_repair(:c2))
    :word if project.this_weeks_words().is_empty() => :move(:react(:suki, :praise))
    :delay if project.launch_week == 8 => :move(:delay_launch)
    :resignation => :leaving
    _ if project.week == project.launch_week => :move(:launch)
    _ if project.hearing_is_due() => :move(:testify([]))
    else => :move(:end_week)
  }
}

fn after(change: Change, saved: Saved, new_seed: u32) -> Saved {
  game = saved.game else return Saved { ..saved, game: Game { seed: new_seed, booked_week: 11 } }
  if change is :move(move) {
    return Saved { ..saved, game: Game { ..game, moves: game.moves + [move] } }
  }

  Saved { best_score: max(saved.best_score, game.replay().debrief()?.galaxies() else 0) }
}

// The model can't know which seed a booking drew.
fn without_drawn_seed(take saved: Saved) -> Saved {
  if edit saved.game is some(game) and game.seed != 7 { game.seed = 0 }
  saved
}

fn press_for(change: Change, tab: BrowserTab) {
  buttons: List<Text> = match change {
    :booking => ["Book the rocket"]
    :move(:visit(mirror)) => [css("#line-{mirror.name}"), "Visit the workshop"]
    :move(:order_repair(mirror)) => [css("#line-{mirror.name}"), "Order the repair"]
    :move(:react(_, _)) => [css("#person-suki"), "Praise Suki"]
    :move(:delay_launch) => ["Delay", "Pay $7M"]
    :move(:end_week | :testify(_)) => ["End the week"]
    :move(:launch) => [launch_button, "Go"]
    :leaving if tab.is_visible("Help") => ["Help", "Resign and start over", "Resign"]
    :leaving => ["Build a new telescope", "Start again"]
  }

  for button in buttons { tab.click(button) }
  for button in ["End it anyway", "Testify", "Skip to first light", "Close"] {
    if tab.is_visible(role(:button, button)) { tab.click(button) }
  }
}

// What the storage and the tab should hold, and what the tab should be saying.
data Model {
  stored: Saved,
  shown: Saved,
  is_full: Bool = true,
  has_unsaved_moves: Bool = false,
  has_missed_a_save: Bool = false,
  has_notice: Bool = false,
  says_dropped: Bool = false,
  latest_seed: u32 = 100,
}

fn Model.new_seed(edit self) -> u32 {
  @latest_seed += 1
  @latest_seed
}

fn Model.save(edit self) {
  if not @is_full { @stored = @shown }
  @has_notice = @stored != @shown
}

fn Model.make(edit self, change: Change) {
  if @has_missed_a_save { return @take_up_the_save() }
  new_seed = @new_seed()
  @shown = after(change, @shown, new_seed)
  @save()
  @has_unsaved_moves = @stored != @shown
}

fn Model.take_up_the_save(edit self) {
  @says_dropped = @has_unsaved_moves
  @has_unsaved_moves = false
  @has_missed_a_save = false
  @shown = Saved { game: @stored.game, best_score: max(@stored.best_score, @shown.best_score) }
  @save()
}

fn Model.reload(edit self) {
  @shown = @stored
  @has_unsaved_moves = false
  @has_notice = false
}

type Interlude =
  | nothing
  | dismissal
  | storage_fills_or_empties
  | reload
  | another_tab_saves(wish: Wish, is_frozen: Bool)

fn dismiss(tab: BrowserTab, notice: Str) {
  kind = if notice == not_saved { "error" } else { "warning" }
  tab.click(css(".toast[data-kind={kind}] button", text: "Dismiss"))
}

fn take_turn(tab: BrowserTab, edit model: Model, wish: Wish, interlude: Interlude) {
  change = change_for(wish, model.shown)
  press_for(change, tab)
  model.make(change)
  expect_as_modeled(tab, edit model)
  match interlude {
    :nothing => return
    :dismissal => if model.has_notice {
      dismiss(tab, not_saved)
      model.has_notice = false
    }
    :storage_fills_or_empties => {
      model.is_full = not model.is_full
      tab.set_storage_full(model.is_full)
    }
    :reload => {
      tab.reload()
      model.reload()
    }
    :another_tab_saves(its_wish, is_frozen) => {
      new_seed = model.new_seed()
      model.stored = after(change_for(its_wish, model.stored), model.stored, new_seed)

      // other_tabs.tests has the frozen tabs with nothing unsaved.
      model.has_missed_a_save = is_frozen and model.has_unsaved_moves
      is_heard = not model.has_missed_a_save
      another_tab_saves(tab, model.stored, is_heard: is_heard)
      if is_heard { model.take_up_the_save() }
    }
  }

  expect_as_modeled(tab, edit model)
}

fn expect_as_modeled(tab: BrowserTab, edit model: Model) {
  expect without_drawn_seed(saved_in(tab)) == without_drawn_seed(model.stored)
  expect tab.is_visible(not_saved) == model.has_notice
  expect tab.is_visible(dropped) == model.says_dropped
  match model.shown.game?.replay() {
    none => expect tab.is_visible("Book the rocket")
    some(project) if project.has_launched => expect tab.is_visible("Build a new telescope")
    some(project) => expect tab.texts(css("h1")) == ["Week {project.week}"]
  }

  if model.says_dropped {
    dismiss(tab, dropped)
    model.says_dropped = false
  }
}

type WeeksEnded = Int where 4 <= it <= 7

test "every change is saved or the page says that it isn't, and none replaces another tab's save" (
  weeks_ended: WeeksEnded,
  turns: [(Wish, Interlude); 6],
) {
  set_time_limit(240s)
  moves = [Move.visit(:c2)] + weeks_pass(weeks_ended)
  tab = open_game(moves, booked_week: 8)
  tab.set_storage_full(true)
  var model = Model { stored: saved_in(tab), shown: saved_in(tab) }
  for (wish, interlude) in turns { take_turn(tab, edit model, wish, interlude) }
}

// Each way to be part of the way through a change, after these unsaved buttons in week 2 or 8.
data Pending { week: Size, unsaved: List<Text>, opening: List<Text>, yes: Text }

fn pending_changes() -> List<Pending> {
  word: List<Text> = [css("#person-suki"), "Praise Suki", "Close"]
  week: List<Text> = ["End the week", "End it anyway"]
  liftoff: List<Text> = [launch_button, "Go", "Skip to first light"]
  [
    Pending { week: 2, unsaved: word, opening: ["Delay"], yes: "Pay $7M" },
    Pending { week: 2, unsaved: word, opening: ["End the week"], yes: "End it anyway" },
    Pending { week: 2, unsaved: week, opening: ["End the week"], yes: "End it anyway" },
    Pending { week: 2, unsaved: word, opening: ["Help", "Resign and start over"], yes: "Resign" },
    Pending { week: 8, unsaved: word, opening: [launch_button], yes: "Go" },
    Pending { week: 8, unsaved: liftoff, opening: ["Build a new telescope"], yes: "Start again" },
  ]
}

// The other tab has the same telescope, and may even have made the same move.
test "a yes that was asked for in a dropped game does nothing, and the page says why" {
  set_time_limit(240s)
  pending = each(pending_changes())
  is_heard = each(true, false)
  its_move = each(Move.visit(:b1), :react(:suki, :praise))
  newer = saved_game(weeks_pass(pending.week - 1) + [its_move], booked_week: 8)
  tab = open_game(weeks_pass(pending.week - 1), booked_week: 8)
  tab.set_storage_full(true)
  for button in pending.unsaved + pending.opening { tab.click(button) }
  tab.set_storage_full(false)
  another_tab_saves(tab, newer, is_heard: is_heard)
  if is_heard { dismiss_only(tab, dropped) }
  tab.click(pending.yes)
  expect saved_in(tab) == newer and tab.count(css("dialog")) == 0
  dismiss_only(tab, dropped)
  shown = tab.screen()
  tab.reload()
  expect tab.screen() == shown
}

test "a hearing that was open in a dropped game doesn't open by itself when its week comes again" {
  tab = open_game([:end_week], booked_week: 8)
  tab.set_storage_full(true)
  end_week(tab)
  ask_to_end_week(tab)
  tab.set_storage_full(false)
  another_tab_saves(tab, saved_game([:end_week, :visit(:b1)], booked_week: 8))
  tab.click("End the week")
  expect tab.texts(css("h1")) == ["Week 3"] and tab.count(css("dialog")) == 0
}

test "an inquiry that was dropped gives way to that of an earlier launch" {
  tab = open_game(weeks_pass(7), booked_week: 8)
  tab.set_storage_full(true)
  delay(tab)
  end_weeks_and_launch(tab)
  expect tab.is_visible("How week 9's news climbed")
  another_tab_saves(tab, saved_game(weeks_pass(7) + [:launch], booked_week: 8))
  expect tab.is_visible("How week 8's news climbed")
}

test "unsaved moves outlast a save that's erased or damaged, since no tab saved that" {
  tab = open_game(booked_week: 8)
  tab.set_storage_full(true)
  visit(tab, :c2)
  store_text(tab, each(none, some("[]")), is_heard: each(true, false))
  tab.set_storage_full(false)
  tab.click("Order the repair")
  expect saved_in(tab) == saved_game([:visit(:c2), :order_repair(:c2)], booked_week: 8)
  expect tab.count(css(".toast")) == 0
}
