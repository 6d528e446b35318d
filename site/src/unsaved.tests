// What becomes of moves that the browser's storage had no room for.
import json
import test_tabs { BrowserTab, css, open_tab, role, wait }
import ./helpers { ask_to_end_week, end_week, open_game, reserve, resign, saved_in, weeks_pass }
import ./rules/chart { Mirror }
import ./rules/game { Game, Move }
import ./session { Saved }

with test_tabs

const not_saved = "Your changes couldn't be saved on this device."
const dropped = "The game has changed in another tab, so your unsaved moves were dropped."

fn visit(tab: BrowserTab, mirror: Mirror) {
  for button in [css("#line-{mirror.name}"), "Visit the workshop"] { tab.click(button) }
}

fn dismiss_notice(tab: BrowserTab) {
  expect tab.is_visible(not_saved)
  tab.click("Dismiss")
  expect not tab.is_visible(not_saved)
}

test "each move that isn't saved brings the notice back, until a save takes them all" {
  tab = open_game(weeks_pass(2), booked_week: 8)
  tab.set_storage_full(true)
  visit(tab, :c2)
  dismiss_notice(tab)
  tab.click("Order the repair")
  dismiss_notice(tab)
  tab.click("Close")
  end_week(tab)
  expect tab.is_visible(not_saved)
  tab.set_storage_full(false)
  visit(tab, :b1)
  expect not tab.is_visible(not_saved)
  tab.reload()
  expect tab.texts(css("h1")) == ["Week 4"] and reserve(tab) == "$145M"
  expect tab.texts(css("#line-c2 .stamp")) == ["In repair"] and tab.is_visible("Visited B1")
}

fn launch(tab: BrowserTab) {
  while tab.is_visible("End the week") { end_week(tab) }
  for button in [css("button", text: "Launch"), "Go", "Skip to first light"] { tab.click(button) }
}

fn start_again(tab: BrowserTab) {
  for button in ["Build a new telescope", "Start again"] { tab.click(button) }
}

fn seventh(moves: [Move]) -> Saved { Saved { game: Game { seed: 7, booked_week: 8, moves } } }

// The storage is freed, and another tab visits B1 in week 1. A frozen tab doesn't hear of that.
fn another_tab_visits_b1(tab: BrowserTab, is_frozen: Bool) {
  tab.set_storage_full(false)
  if is_frozen {
    tab.store(:local, "all-mirrors", json.encode(seventh([:visit(:b1)])), is_heard: false)
  } else {
    visit(open_tab("/"), :b1)
  }
}

test "a tab with unsaved moves takes up another tab's save, says so, and saves as usual" {
  set_time_limit(240s)
  is_frozen = each(false, true)
  tab = open_game(booked_week: 8)
  tab.set_storage_full(true)
  visit(tab, :c2)
  dismiss_notice(tab)
  tab.click("Close")
  another_tab_visits_b1(tab, is_frozen)
  if is_frozen { tab.click("End the week") }

  // The player may be a while coming back from the other tab.
  wait(1h)
  expect tab.is_visible(dropped) and saved_in(tab) == seventh([:visit(:b1)])
  expect tab.texts(css("h1, .agenda .done b")) == ["Week 1", "Visited B1"]
  tab.click("Dismiss")
  for _ in 0..2 { end_week(tab) }
  ask_to_end_week(tab)
  expect tab.texts(css(".item .label")) == ["B1"]
  tab.click("Testify")
  launch(tab)
  expect tab.texts(css(".score dd"))[..3] == ["2,083", "39%", "137"]
  tab.reload()
  expect tab.texts(css(".score dd"))[..3] == ["2,083", "39%", "137"]
  start_again(tab)
  tab.reload()
  expect tab.is_visible("Your best telescope found 2,083 galaxies.")
}

test "a best score that wasn't saved outlasts the moves that led to it" {
  set_time_limit(240s)
  is_frozen = each(false, true)
  tab = open_game(booked_week: 8)
  tab.set_storage_full(true)
  launch(tab)
  start_again(tab)
  another_tab_visits_b1(tab, is_frozen)
  if is_frozen { tab.click("Book the rocket") }
  expect tab.texts(css("h1, .agenda .done b")) == ["Week 1", "Visited B1"]
  expect saved_in(tab) == Saved { ..seventh([:visit(:b1)]), best_score: 2_175 }
  tab.click("End the week")
  tab.reload()
  resign(tab)
  expect tab.is_visible("Your best telescope found 2,175 galaxies.")
}

// What the player feels like doing. If it isn't on offer, they move on to the next week or screen.
type Wish = visit | repair | word | delay | resignation | none_of_those

type Change = booking | move(Move) | leaving

fn change_for(wish: Wish, saved: Saved) -> Change {
  game = saved.game else return :booking
  project = game.replay()
  if project.has_launched { return :leaving }
  match wish {
    :visit if project.this_weeks_visit() is none => :move(:visit(:b1))
    :repair if game.seed == 7 and project.awaiting_repair().has(:c2) => :move(:order_repair(:c2))
    :word if project.this_weeks_words().is_empty() => :move(:react(:suki, :praise))
    :delay if project.launch_week == 8 => :move(:delay_launch)
    :resignation => :leaving
    _ if project.week == project.launch_week => :move(:launch)
    _ if project.hearing_is_due() => :move(:testify([]))
    else => :move(:end_week)
  }
}

// A booking draws its seed, so the model calls every telescope but the seventh number 0.
fn after(change: Change, saved: Saved) -> Saved {
  game = saved.game else return Saved { ..saved, game: Game { seed: 0, booked_week: 11 } }
  if change is :move(move) {
    return Saved { ..saved, game: Game { ..game, moves: game.moves + [move] } }
  }

  Saved { best_score: max(saved.best_score, game.replay().debrief()?.galaxies() else 0) }
}

fn in_storage(tab: BrowserTab) -> Saved {
  var saved = saved_in(tab)
  if edit saved.game is some(game) and game.seed != 7 { game.seed = 0 }
  saved
}

fn press_for(change: Change, tab: BrowserTab) {
  buttons: List<Text> = match change {
    :booking => ["Book the rocket"]
    :move(:visit(mirror)) => [css("#line-{mirror.name}"), "Visit the workshop"]
    :move(:order_repair(mirror)) => [css("#line-{mirror.name}"), "Order the repair"]
    :move(:react(_, _)) => [css("#person-suki"), "Praise Suki"]
    :move(:delay_launch) => ["Delay", "Pay $7M"]
    :move(:end_week | :testify(_)) => ["End the week"]
    :move(:launch) => [css("button", text: "Launch"), "Go"]
    :leaving if tab.is_visible("Help") => ["Help", "Resign and start over", "Resign"]
    :leaving => ["Build a new telescope", "Start again"]
  }

  for button in buttons { tab.click(button) }
  for button in ["End it anyway", "Testify", "Skip to first light", "Close"] {
    if tab.is_visible(role(:button, button)) { tab.click(button) }
  }
}

// What the storage and the tab should hold, and what the tab should be saying.
data Model { stored: Saved, shown: Saved, is_full: Bool = true, has_notice: Bool = false }

fn Model.make(edit self, change: Change) {
  @shown = after(change, @shown)
  if not @is_full { @stored = @shown }
  @has_notice = @stored != @shown
}

fn Model.reload(edit self) {
  @shown = @stored
  @has_notice = false
}

type Interlude = nothing | dismissal | storage_fills_or_empties | reload

fn take_turn(tab: BrowserTab, edit model: Model, wish: Wish, interlude: Interlude) {
  change = change_for(wish, model.shown)
  press_for(change, tab)
  model.make(change)
  expect_as_modeled(tab, model)
  match interlude {
    :nothing => {}
    :dismissal => if model.has_notice {
      tab.click("Dismiss")
      model.has_notice = false
    }
    :storage_fills_or_empties => {
      model.is_full = not model.is_full
      tab.set_storage_full(model.is_full)
    }
    :reload => {
      tab.reload()
      model.reload()
    }
  }

  expect_as_modeled(tab, model)
}

fn expect_as_modeled(tab: BrowserTab, model: Model) {
  expect in_storage(tab) == model.stored
  expect tab.is_visible(not_saved) == model.has_notice
  match model.shown.game?.replay() {
    none => expect tab.is_visible("Book the rocket")
    some(project) if project.has_launched => expect tab.is_visible("Build a new telescope")
    some(project) => expect tab.texts(css("h1")) == ["Week {project.week}"]
  }
}

type WeeksEnded = Int where 4 <= it <= 7

test "every change is saved with all those before it, or the page says that it isn't" (
  weeks_ended: WeeksEnded,
  turns: [(Wish, Interlude); 6],
) {
  set_time_limit(240s)
  moves = [Move.visit(:c2)] + weeks_pass(weeks_ended)
  tab = open_game(moves, booked_week: 8)
  tab.set_storage_full(true)
  var model = Model { stored: saved_in(tab), shown: saved_in(tab) }
  for (wish, interlude) in turns { take_turn(tab, edit model, wish, interlude) }
}
