// Most page tests play telescope number 7, and their answers were worked out from this.
//
//   Fault            B1  C1  C2  C3  C4  A2  C6  C5  A4  A5  B6  A1
//   Began in week     1   1   1   1   1   2   2   3   4   5   6   8
//   First severity   26  26  35  26  35  37  24  36  30  25  26  39
//
// Suki, Ingrid and Pilar start with a fear of 5, Rafiq and Desmond with 6, and the rest with 7.
import json
import test_tabs { BrowserTab, css, open_blank_tab }
import ./rules/budget { LaunchWeek }
import ./rules/chart { Mirror }
import ./rules/fault { Week }
import ./rules/game { Game, Move }
import ./save { Saved }

// These have no hearings, like the weeks of a save from before there were any.
pub fn weeks_pass(count: Size) -> List<Move> { List.filled(count, Move.end_week) }

// The moves up to that week's Friday. `weeks` has what's done in each week from the first, and
// `passed` has what's passed at each hearing, which discloses the rest. Both may stop short.
pub fn moves_until(
  last: Week,
  weeks: [List<Move>] = [],
  passed: [List<Mirror>] = [],
) -> List<Move> {
  var moves = List<Move>()
  for week in 1..=last {
    moves.extend(weeks.get(week - 1) else [])
    if week == last { break }
    moves.push(
      if week is 3 | 6 | 9 { :testify(passed.get(week / 3 - 1) else []) } else { :end_week }
    )
  }

  moves
}

// A week for each of these mirrors, with a visit to it.
pub fn visiting(mirrors: [Mirror]) -> List<List<Move>> {
  mirrors.map(mirror => [Move.visit(mirror)].list())
}

// The same, with each repair ordered at once.
pub fn mending(mirrors: [Mirror]) -> List<List<Move>> {
  mirrors.map(mirror => [Move.visit(mirror), :order_repair(mirror)].list())
}

pub fn delays(count: Size) -> List<Move> { List.filled(count, Move.delay_launch) }

// In week 3, B1 is back from repair, C1 has been seen, and C2 is being repaired.
pub const three_visits: List<List<Move>> = mending([:b1]) + visiting([:c1]) + mending([:c2])

// A visit a week finds a fault in each of these, if they're taken in order.
pub const nine_faults: List<Mirror> = [:c2, :c4, :b1, :c1, :a2, :c5, :c3, :c6, :a4]
pub const twelve_faults: List<Mirror> = [:b1, :c1, :c2, :c3, :c4, :a2, :c6, :c5, :a4, :a5, :b6, :a1]

const save_key = "all-mirrors"

pub fn saved_game(moves: [Move] = [], booked_week: LaunchWeek = 10, seed: u32 = 7) -> Saved {
  Saved { game: Game { seed, booked_week, moves } }
}

pub fn stored_text(tab: BrowserTab) -> Text? { tab.stored(:local, save_key) }

pub fn saved_in(tab: BrowserTab) -> Saved {
  json.decode<Saved>(stored_text(tab) else panic("nothing is saved"))
}

// The page takes this for another tab's doing. If it's frozen it doesn't hear, and goes on showing
// what it had.
pub fn store_text(tab: BrowserTab, text: Str?, is_heard: Bool = true) {
  tab.store(:local, save_key, text, is_heard: is_heard)
}

pub fn another_tab_saves(tab: BrowserTab, saved: Saved, is_heard: Bool = true) {
  store_text(tab, json.encode(saved), is_heard: is_heard)
}

pub fn open_save(text: Str) -> BrowserTab {
  tab = open_blank_tab()
  tab.visit("/")
  store_text(tab, text)
  tab.reload()
  tab
}

pub fn open_game(moves: [Move] = [], booked_week: LaunchWeek = 10, seed: u32 = 7) -> BrowserTab {
  open_save(json.encode(saved_game(moves, booked_week: booked_week, seed: seed)))
}

// Launches in week 10. C2 was repaired in good time, and C4 too late.
pub fn launched() -> BrowserTab {
  open_game(
    [Move.visit(:c2), :order_repair(:c2), :react(:tomas, :forgive)]
      + weeks_pass(8)
      + [:visit(:c4), :order_repair(:c4), :end_week, :launch]
  )
}

pub fn reserve(tab: BrowserTab) -> Text { tab.texts(css(".figures dd"))[1] }

// This leaves the mirror's file open.
pub fn visit(tab: BrowserTab, mirror: Mirror) {
  for button in [css("#line-{mirror.name}"), "Visit the workshop"] { tab.click(button) }
}

pub fn delay(tab: BrowserTab) {
  for button in ["Delay", "Pay $7M"] { tab.click(button) }
}

// This gets past the question about a missed visit, and leaves any hearing open.
pub fn ask_to_end_week(tab: BrowserTab) {
  tab.click("End the week")
  if tab.is_visible("End it anyway") { tab.click("End it anyway") }
}

// Any hearing is taken as it opens.
pub fn end_week(tab: BrowserTab) {
  ask_to_end_week(tab)
  if tab.is_visible("Testify") { tab.click("Testify") }
}

pub fn pass_everything(tab: BrowserTab) {
  for label in tab.texts(css(".item:has(input) .label")) {
    tab.click(css("#pass-{label.lower_ascii()}"))
  }

  tab.click("Testify")
}

// The bar has a date labeled "Launch" too.
pub const launch_button = css("button", text: "Launch")

// Says yes to the launch question, and goes on to the inquiry.
pub fn go(tab: BrowserTab) {
  for button in ["Go", "Skip to first light"] { tab.click(button) }
}

pub fn launch(tab: BrowserTab) {
  tab.click(launch_button)
  go(tab)
}

pub fn end_weeks_and_launch(tab: BrowserTab) {
  while tab.is_visible("End the week") { end_week(tab) }
  launch(tab)
}

pub fn start_again(tab: BrowserTab) {
  for button in ["Build a new telescope", "Start again"] { tab.click(button) }
}

pub fn resign(tab: BrowserTab) {
  for button in ["Help", "Resign and start over", "Resign"] { tab.click(button) }
}
