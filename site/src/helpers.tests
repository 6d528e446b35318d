// Most page tests play telescope number 7, and their answers were worked out from this.
//
//   Fault            B1  C1  C2  C3  C4  A2  C6  C5  A4  A5  B6  A1
//   Began in week     1   1   1   1   1   2   2   3   4   5   6   8
//   First severity   26  26  35  26  35  37  24  36  30  25  26  39
//
// Suki, Ingrid and Pilar start with a fear of 5, Rafiq and Desmond with 6, and the rest with 7.
import json
import test_tabs { BrowserTab, css, open_blank_tab }
import ./rules/budget { LaunchWeek }
import ./rules/chart { Mirror }
import ./rules/game { Game, Move }
import ./session { Saved }

pub fn open_save(text: Str) -> BrowserTab {
  tab = open_blank_tab()
  tab.visit("/")
  tab.store(:local, "all-mirrors", text)
  tab.reload()
  tab
}

pub fn open_game(moves: [Move] = [], booked_week: LaunchWeek = 10, seed: u32 = 7) -> BrowserTab {
  open_save(json.encode(Saved { game: Game { seed, booked_week, moves } }))
}

pub fn saved_in(tab: BrowserTab) -> Saved {
  json.decode<Saved>(tab.stored(:local, "all-mirrors") else panic("nothing is saved"))
}

pub fn resign(tab: BrowserTab) {
  for button in ["Help", "Resign and start over", "Resign"] { tab.click(button) }
}

pub fn reserve(tab: BrowserTab) -> Text { tab.texts(css(".figures dd"))[1] }

// This gets past the question about a missed visit, and leaves any hearing open.
pub fn ask_to_end_week(tab: BrowserTab) {
  tab.click("End the week")
  if tab.is_visible("End it anyway") { tab.click("End it anyway") }
}

// Any hearing is taken as it opens.
pub fn end_week(tab: BrowserTab) {
  ask_to_end_week(tab)
  if tab.is_visible("Testify") { tab.click("Testify") }
}

pub fn pass_everything(tab: BrowserTab) {
  for label in tab.texts(css(".item:has(input) .label")) {
    tab.click(css("#pass-{label.lower_ascii()}"))
  }

  tab.click("Testify")
}

// These have no hearings, like the weeks of a save from before there were any.
pub fn weeks_pass(count: Size) -> List<Move> { List.filled(count, Move.end_week) }

// These nine weeks have no visit and no word, and end with a hearing that lists just C2.
pub fn three_hearings(passed_last: List<Mirror>) -> List<Move> {
  [Move.end_week, :end_week, :testify([]), :end_week, :end_week, :testify([])]
    + [:end_week, :end_week, :testify(passed_last)]
}

// In week 3, B1 is back from repair, C1 has been seen, and C2 is being repaired.
pub const three_visits: List<Move> = [
  :visit(:b1), :order_repair(:b1), :end_week, :visit(:c1), :end_week, :visit(:c2),
  :order_repair(:c2),
]

// Those visits and all three hearings, at each of which these mirrors are passed.
pub fn visits_and_hearings(
  first: List<Mirror>,
  second: List<Mirror>,
  third: List<Mirror>,
) -> List<Move> {
  three_visits + [
    :testify(first),
    :end_week,
    :end_week,
    :testify(second),
    :end_week,
    :end_week,
    :testify(third),
  ]
}

// With week 8 booked, these put the launch off to week 16, and find a fault in each of nine weeks.
// They stop before week 9's hearing.
pub fn nine_visits(is_passing: Bool = false) -> List<Move> {
  visited = [Mirror.c2, :c4, :b1, :c1, :a2, :c5, :c3, :c6, :a4]
  var moves = List.filled(8, Move.delay_launch)
  for ended, mirror in visited {
    if ended is 3 | 6 {
      moves.push(:testify(if is_passing { visited[..ended].list() } else { [] }))
    } else if ended > 0 {
      moves.push(:end_week)
    }

    moves.push(:visit(mirror))
  }

  moves
}

// Launches in week 10. C2 was repaired in good time, and C4 too late.
pub fn launched() -> BrowserTab {
  open_game(
    [Move.visit(:c2), :order_repair(:c2), :react(:tomas, :forgive)]
      + weeks_pass(8)
      + [:visit(:c4), :order_repair(:c4), :end_week, :launch]
  )
}
