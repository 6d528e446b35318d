import test_tabs { BrowserTab, css, open_tab, wait }
import ./helpers {
  another_tab_saves, ask_to_end_week, delay, launch, launch_button, launched, moves_until,
  open_game, open_save, reserve, resign, saved_game, saved_in, start_again, store_text, visit,
  weeks_pass,
}
import ./rules/fault { Week }

with test_tabs

test "each move is saved as it's made, and a reload shows the same desk" {
  tab = open_game()
  visit(tab, :c2)
  tab.click("Blame Tomas")
  tab.click("Order the repair")
  tab.click("Close")
  delay(tab)
  tab.click("End the week")
  expect saved_in(tab) == saved_game([
    :visit(:c2), :react(:tomas, :blame), :order_repair(:c2), :delay_launch, :end_week,
  ])
  shown = tab.screen()
  tab.reload()
  expect tab.screen() == shown
}

test "a tab that missed another's visit is refused a second, and saves nothing" {
  tab = open_game()
  tab.click(css("#line-c2"))
  another_tab_saves(tab, saved_game([:visit(:a1)]), is_heard: false)
  tab.click("Visit the workshop")
  expect tab.is_visible("You've made this week's visit.")
  expect tab.count(css(".finding")) == 0
  expect saved_in(tab) == saved_game([:visit(:a1)])
  expect tab.is_visible("This week's visit went to A1.")
}

test "a tab that missed another's move catches up first, and then adds its own after it" {
  tab = open_game()
  tab.click(css("#person-suki"))
  another_tab_saves(tab, saved_game([:visit(:a1)]), is_heard: false)
  tab.click("Praise Suki")
  expect tab.is_visible("The game has changed in another tab, so nothing was done.")
  expect saved_in(tab) == saved_game([:visit(:a1)])
  tab.click("Praise Suki")
  expect saved_in(tab) == saved_game([:visit(:a1), :react(:suki, :praise)])
}

test "a tab that missed another's resignation says so, and saves nothing" {
  tab = open_game([:visit(:a1)])
  another_tab_saves(tab, Saved {}, is_heard: false)
  tab.click("End the week")
  expect tab.is_visible("The game has changed in another tab, so nothing was done.")
  expect saved_in(tab) == Saved {} and tab.is_visible("Book the rocket")
}

test "moves that couldn't be saved still count, and are saved once there's room" {
  tab = open_game()
  tab.set_storage_full(true)
  visit(tab, :c2)
  tab.click("Order the repair")
  expect tab.is_visible("Your changes couldn't be saved on this device.")
  tab.set_storage_full(false)
  tab.click("Forgive Tomas")
  expect saved_in(tab) == saved_game([:visit(:c2), :order_repair(:c2), :react(:tomas, :forgive)])
}

test "a tab that missed another's new game doesn't book over it" {
  tab = open_tab("/")
  another_tab_saves(tab, saved_game([:visit(:a1), :end_week]), is_heard: false)
  tab.click("Book the rocket")
  expect saved_in(tab) == saved_game([:visit(:a1), :end_week])
  expect tab.texts(css("h1")) == ["Week 2"]
}

// Left alone until week 10, the twelve flaws come to 705, and $150M is left.
test "a tab that missed another's launch keeps its score on resigning" {
  tab = open_game(weeks_pass(9))
  tab.click("Help")
  tab.click("Resign and start over")
  another_tab_saves(tab, saved_game(weeks_pass(9) + [:launch]), is_heard: false)
  tab.click("Resign")
  expect saved_in(tab) == Saved { best_score: 1_749 }
}

test "a yes puts away only the game that was asked about" {
  is_heard = each(true, false)
  tab = launched()
  tab.click("Build a new telescope")
  newer = Saved { game: Game { seed: 8, booked_week: 12, moves: [:end_week] }, best_score: 1_776 }
  another_tab_saves(tab, newer, is_heard: is_heard)
  tab.click("Start again")
  expect saved_in(tab) == newer
  expect tab.texts(css("h1")) == ["Week 2"]
}

test "a yes to a delay doesn't pay for one on a telescope that another tab has begun since" {
  first = open_game()
  second = open_tab("/")
  first.click("Delay")
  resign(second)
  second.click("Book the rocket")
  first.click("Pay $7M")
  expect first.texts(css(".figures dd")) == ["21 March, week 11", "$146M"]
}

test "a tab that missed the end of a week doesn't throw the next week away unasked" {
  tab = open_game([:visit(:a1)])
  another_tab_saves(tab, saved_game([:visit(:a1), :end_week]), is_heard: false)
  tab.click("End the week")
  expect tab.texts(css("h1")) == ["Week 2"]
}

// Every way to make a move. The last of its buttons makes it, after the `earlier` moves of week 7.
data Decision { move: Move, buttons: List<Text>, earlier: List<Move> = [], is_asked: Bool = false }

fn decisions() -> List<Decision> {
  [
    Decision { move: :visit(:b1), buttons: [css("#line-b1"), "Visit the workshop"] },
    Decision { move: :order_repair(:c2), buttons: [css("#line-c2"), "Order the repair"] },
    Decision { move: :react(:tomas, :praise), buttons: [css("#person-tomas"), "Praise Tomas"] },
    Decision { move: :end_week, buttons: ["End the week"], earlier: [:visit(:a1)] },
    Decision { move: :end_week, buttons: ["End the week", "End it anyway"], is_asked: true },
    Decision { move: :delay_launch, buttons: ["Delay", "Pay $7M"], is_asked: true },
    Decision {
      move: :launch,
      buttons: [launch_button, "Go"],
      earlier: [:end_week],
      is_asked: true,
    },
  ]
}

// Just before the last button, another tab may play on, or take another telescope as far.
test "a move is made in the game that it was decided in, and in no other" {
  set_time_limit(240s)
  decision = each(decisions())
  moves = [Move.visit(:c2)] + weeks_pass(6) + decision.earlier
  seen = Game { seed: 7, booked_week: 8, moves }
  newest = each(
    seen,
    Game { ..seen, seed: 8 },
    Game { ..seen, moves: moves + [:delay_launch] },
    Game { ..seen, moves: moves + [:delay_launch, :end_week] },
    Game { ..seen, moves: moves + [:react(:suki, :blame)] },
  )

  // A tab that hears of it shows the new game, but an open question still speaks of the old one.
  is_heard = decision.is_asked and each(true, false)
  tab = open_game(moves, booked_week: 8)
  last = decision.buttons.size - 1
  for button in decision.buttons[..last] { tab.click(button) }
  another_tab_saves(tab, Saved { game: newest }, is_heard: is_heard)
  tab.click(decision.buttons[last])
  expect saved_in(tab).game
    == if newest == seen { Game { ..seen, moves: moves + [decision.move] } } else { newest }
}

const has_changed = "The game has changed in another tab, so nothing was done."

// These reach week 3, with a fault seen in C2 and no visit yet that week.
const before_a_hearing: List<Move> = [:visit(:c2), :end_week, :end_week]

test "testimony is given in the game that it was chosen in, and in no other" {
  seen = Game { seed: 7, booked_week: 10, moves: before_a_hearing }
  newest = each(
    seen,
    Game { ..seen, seed: 8 },
    Game { ..seen, moves: before_a_hearing + [:visit(:c1)] },
    Game { ..seen, moves: before_a_hearing + [:testify([])] },
    Game { ..seen, moves: before_a_hearing + [:testify([:c2]), :end_week, :end_week] },
  )
  tab = open_game(before_a_hearing)
  ask_to_end_week(tab)
  tab.click("Pass as ready")
  another_tab_saves(tab, Saved { game: newest }, is_heard: false)
  tab.click("Testify")
  expect saved_in(tab).game
    == if newest == seen {
      Game { ..seen, moves: before_a_hearing + [:testify([:c2])] }
    } else {
      newest
    }

  expect tab.count(css(".toast")) == if newest == seen { 0 } else { 1 }
}

test "two tabs that open one hearing share it, and only one can testify" {
  first = open_game(before_a_hearing)
  second = open_tab("/")
  ask_to_end_week(first)
  first.click("Pass as ready")
  for button in [css("#line-c1"), "Visit the workshop", "Close", "End the week"] {
    second.click(button)
  }

  expect first.texts(css(".item .label, .money")) == ["C1", "C2", "No grant, and a cut of $3M."]
  second.click("Testify")
  expect first.count(css("dialog")) == 0
    and first.texts(css("h1, .ruling b")) == ["Week 4", "$6M cut"]
  another_tab_saves(first, saved_game(before_a_hearing + [:testify([]), :end_week, :end_week]))
  expect first.texts(css("h1")) == ["Week 6"] and first.count(css("dialog")) == 0
}

test "a yes to missing the visit opens no hearing in a game that has changed since" {
  tab = open_game(before_a_hearing)
  tab.click("End the week")
  newer = each(saved_game(before_a_hearing + [:visit(:c1)]), saved_game(before_a_hearing, seed: 8))
  another_tab_saves(tab, newer, is_heard: each(true, false))
  tab.click("End it anyway")
  expect tab.is_visible(has_changed) and tab.count(css("dialog")) == 0 and saved_in(tab) == newer
}

// In week 2 the yes would end the week, and in week 3 it would only open the hearing.
test "a yes to missing the visit is refused for the rules' own reason, if they have one" {
  (week, newer, reason): (Week, Saved, Text) = each(
    (2, saved_game(moves_until(4)), has_changed),
    (2, saved_game(moves_until(10)), "It's the week of the launch."),
    (2, Saved {}, has_changed),
    (3, saved_game(moves_until(10)), has_changed),
    (3, Saved {}, has_changed),
  )
  tab = open_game(moves_until(week))
  tab.click("End the week")
  another_tab_saves(tab, newer, is_heard: each(true, false))
  tab.click("End it anyway")
  expect tab.texts(css(".toast span")) == [reason]
  expect tab.count(css("dialog")) == 0 and saved_in(tab) == newer
}

test "a tab that missed the way to a hearing's week doesn't skip the hearing" {
  tab = open_game([:end_week, :visit(:a1)])
  newer = saved_game([:end_week, :visit(:a1), :end_week])
  another_tab_saves(tab, newer, is_heard: false)
  tab.click("End the week")
  expect tab.is_visible(has_changed) and saved_in(tab) == newer
}

// This is what Back does, if another telescope has been played to its launch since.
test "an inquiry that's left open shows the archive of the next telescope, which launched sooner" {
  tab = open_game(weeks_pass(15) + [:launch], booked_week: 16)
  next = Game { seed: 8, booked_week: 8, moves: weeks_pass(7) + [:launch] }
  another_tab_saves(tab, Saved { game: next })
  expect tab.is_visible("How week 8's news climbed")
}

fn played_for(weeks: LaunchWeek, seed: u32, is_launched: Bool) -> Game {
  ending: List<Move> = if is_launched { [:launch] } else { [] }
  Game { seed, booked_week: weeks, moves: weeks_pass(weeks - 1) + ending }
}

// Whatever was picked, switched on or open, it was about the old telescope.
test "a tab that finds another telescope in the save shows just what a reload would" {
  set_time_limit(240s)
  (is_launched, buttons): (Bool, List<Text>) = each(
    (false, [css("#line-c2")]),
    (false, [css("#person-tomas")]),
    (false, ["Help"]),
    (true, [css("#week-3")]),
    (true, [css("#flaw-b1"), "Unfold"]),
    (true, ["Outline the mirrors"]),
  )
  tab = open_game(played_for(12, 7, is_launched).moves, booked_week: 12)
  for button in buttons { tab.click(button) }
  next = played_for(each(8, 16), 8, each(true, false))
  another_tab_saves(tab, Saved { game: next })
  shown = tab.screen()
  tab.reload()
  expect shown == tab.screen()
}

const fresh_start = "Your saved game couldn't be read, so this is a fresh start."
const unreadable_game = `{"game":{"seed":7,"booked_week":10,"moves":["dance"]},"best_score":5000}`

test "a game that can't be read is owned up to, and the best score is kept" {
  tab = open_save(unreadable_game)
  expect tab.is_visible(fresh_start) and tab.is_visible("Your best telescope found 5,000 galaxies.")
  tab.click("Book the rocket")
  expect saved_in(tab).best_score == 5_000 and not tab.is_visible(fresh_start)
}

test "a save that's cut short has the notice and no best score, and no save has no notice" {
  tab = open_tab("/")
  expect tab.is_visible("Book the rocket") and not tab.is_visible(fresh_start)
  store_text(tab, `{"game":{"seed":7,`)
  tab.reload()
  expect tab.is_visible(fresh_start) and not tab.screen().contains("Your best telescope")
}

// Each way to damage a save, with the best score that's still to be had from it.
fn damaged_saves() -> List<(Text, Int)> {
  games = [
    `{"seed":7,"booked_week":10,"moves":["end_week",{"visit":"z9"}]}`,
    `{"seed":7,"booked_week":99}`,
    `{"booked_week":10}`,
    `"gone"`,
  ]
  wrecks = ["", "[]", `{"best_score":5000,"game":{`, `{"best_score":"high"}`]
  games.map(game => ("\{\"game\":{game},\"best_score\":5000}", 5_000))
    + wrecks.map(text => (Text(text), 0))
}

// How the first screen comes upon a damaged save. In the last, it hasn't heard of the damage.
type Encounter = opening | hearing | booking

fn come_upon(damaged: Str, encounter: Encounter) -> BrowserTab {
  if encounter == :opening { return open_save(damaged) }
  tab = open_tab("/")
  store_text(tab, damaged, is_heard: encounter == :hearing)
  tab
}

test "any damaged save is owned up to until a booking, which keeps what can be kept of it" {
  set_time_limit(240s)
  (damaged, best) = each(damaged_saves())
  encounter = each(Encounter.all)
  tab = come_upon(damaged, encounter)
  if encounter != :booking {
    expect tab.is_visible(fresh_start)
    expect tab.is_visible("Your best telescope found 5,000 galaxies.") == (best > 0)
    tab.reload()
    expect tab.is_visible(fresh_start)
  }

  tab.click("Book the rocket")
  expect saved_in(tab).best_score == best
  expect tab.stored(:local, "all-mirrors.unread") == damaged
  resign(tab)
  expect tab.is_visible("Book the rocket") and not tab.is_visible(fresh_start)
  expect saved_in(tab) == Saved { best_score: best }
}

test "a tab that still has its game plays on over a damaged save, and keeps the best score" {
  tab = open_game([:visit(:a1)])
  store_text(tab, unreadable_game, is_heard: each(true, false))
  is_resigning = each(true, false)
  if is_resigning { resign(tab) } else { tab.click("End the week") }
  game = if is_resigning { none } else { saved_game([:visit(:a1), :end_week]).game }
  expect saved_in(tab) == Saved { game, best_score: 5_000 }
}

test "a booking ends the notice and keeps the best score, even if it can't be saved yet" {
  tab = open_save(unreadable_game)
  tab.set_storage_full(true)
  tab.click("Book the rocket")
  resign(tab)
  expect tab.is_visible("Your best telescope found 5,000 galaxies.")
    and not tab.is_visible(fresh_start)
  tab.set_storage_full(false)
  tab.click("Book the rocket")
  expect saved_in(tab).best_score == 5_000
}

const two_left_out = "2 saved moves aren't allowed by today's rules, and were left out."
const one_left_out = "1 saved move isn't allowed by today's rules, and was left out."

// No memo admits C2's fault in week 1, and there's only one visit.
const older_moves: List<Move> = [:order_repair(:c2), :visit(:c1), :visit(:c2), :end_week]

test "the desk says how many saved moves were left out, if any were" {
  tab = open_game(older_moves)
  expect tab.texts(css("h1")) == ["Week 2"] and reserve(tab) == "$150M"
  expect tab.is_visible(two_left_out)
  expect not open_game([:visit(:c1), :end_week]).screen().contains("left out")
}

// Every move that's made leaves one mark on the project, so the rest must have been left out.
test "every saved move is either on the project's record or counted in the notice" (
  game: Game,
  is_launched: Bool,
) {
  set_time_limit(240s)
  moves = if is_launched { game.moves + weeks_pass(15) + [:launch] } else { game.moves }
  replayed = Game { ..game, moves }.replay()
  marks = replayed.visits.size
    + replayed.orders.size
    + replayed.words.size
    + (replayed.launch_week - replayed.booked_week)
    + (replayed.week - 1)
    + if replayed.has_launched { 1 } else { 0 }
  expected: List<Text> = match moves.size - marks {
    0 => []
    1 => [one_left_out]
    else => ["{moves.size - marks} saved moves aren't allowed by today's rules, and were left out."]
  }

  tab = open_game(moves, booked_week: game.booked_week, seed: game.seed)
  expect tab.texts(css(".left-out p")) == expected
}

test "the notice outlasts time, moves and the launch, and goes with its telescope" {
  tab = open_game(older_moves + weeks_pass(8))
  wait(1h)
  tab.click(css("#person-suki"))
  for button in ["Praise Suki", "Close"] { tab.click(button) }
  expect tab.is_visible(two_left_out)
  launch(tab)
  expect tab.is_visible(two_left_out)
  start_again(tab)
  expect not tab.is_visible(two_left_out)
  tab.click("Book the rocket")
  expect not tab.is_visible(two_left_out)
}

test "a dismissal lasts until more is left out, the telescope changes or the page is opened again" {
  tab = open_game(older_moves[1..])
  expect tab.is_visible(one_left_out)
  tab.click("Dismiss")
  for button in ["End the week", "End it anyway"] { tab.click(button) }
  expect tab.count(css(".left-out")) == 0
  another_tab_saves(tab, saved_game(older_moves))
  expect tab.is_visible(two_left_out)
  tab.click("Dismiss")
  next = Game { seed: 8, booked_week: 10, moves: [:launch] }
  another_tab_saves(tab, Saved { game: next })
  expect tab.is_visible(one_left_out)
  tab.click("Dismiss")
  tab.reload()
  expect tab.is_visible(one_left_out)
}

test "the notice lies above the desk or the inquiry, and fits a phone" {
  set_time_limit(240s)
  (later, screen): (List<Move>, Str) = each(([], ".desk"), (weeks_pass(8) + [:launch], ".inquiry"))
  tab = open_game(older_moves + later)
  for width in [1280, 360] {
    tab.resize(width, 640)
    notice = tab.bounding_box(css(".left-out"))
    expect 0.0 <= notice.y and notice.y + notice.height <= tab.bounding_box(css(screen)).y
    expect not tab.overflows_horizontally(css("html"))
  }
}
