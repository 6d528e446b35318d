// Tabs share one game, and a move is made only in the game that the player saw.
import test_tabs { css, open_tab }
import ./helpers {
  another_tab_saves, ask_to_end_week, launch_button, launched, moves_until, open_game, resign,
  saved_game, saved_in, weeks_pass,
}
import ./rules/budget { LaunchWeek }
import ./rules/fault { Week }
import ./rules/game { Game, Move }
import ./save { Saved }

with test_tabs

test "two tabs share one game, and so one visit" {
  first = open_game()
  second = open_tab("/")
  first.click(css("#line-a1"))
  second.click(css("#line-b1"))
  first.click("Visit the workshop")
  expect second.is_visible("This week's visit went to A1.")
}

test "a tab that missed another's visit is refused a second, and saves nothing" {
  tab = open_game()
  tab.click(css("#line-c2"))
  another_tab_saves(tab, saved_game([:visit(:a1)]), is_heard: false)
  tab.click("Visit the workshop")
  expect tab.is_visible("You've made this week's visit.")
  expect tab.count(css(".finding")) == 0
  expect saved_in(tab) == saved_game([:visit(:a1)])
  expect tab.is_visible("This week's visit went to A1.")
}

test "a tab that missed another's move catches up first, and then adds its own after it" {
  tab = open_game()
  tab.click(css("#person-suki"))
  another_tab_saves(tab, saved_game([:visit(:a1)]), is_heard: false)
  tab.click("Praise Suki")
  expect tab.is_visible("The game has changed in another tab, so nothing was done.")
  expect saved_in(tab) == saved_game([:visit(:a1)])
  tab.click("Praise Suki")
  expect saved_in(tab) == saved_game([:visit(:a1), :react(:suki, :praise)])
}

test "a tab that missed another's resignation says so, and saves nothing" {
  tab = open_game([:visit(:a1)])
  another_tab_saves(tab, Saved {}, is_heard: false)
  tab.click("End the week")
  expect tab.is_visible("The game has changed in another tab, so nothing was done.")
  expect saved_in(tab) == Saved {} and tab.is_visible("Book the rocket")
}

test "a tab that missed another's new game doesn't book over it" {
  tab = open_tab("/")
  another_tab_saves(tab, saved_game([:visit(:a1), :end_week]), is_heard: false)
  tab.click("Book the rocket")
  expect saved_in(tab) == saved_game([:visit(:a1), :end_week])
  expect tab.texts(css("h1")) == ["Week 2"]
}

// Left alone until week 10, the twelve flaws come to 705, and $150M is left.
test "a tab that missed another's launch keeps its score on resigning" {
  tab = open_game(weeks_pass(9))
  tab.click("Help")
  tab.click("Resign and start over")
  another_tab_saves(tab, saved_game(weeks_pass(9) + [:launch]), is_heard: false)
  tab.click("Resign")
  expect saved_in(tab) == Saved { best_score: 1_749 }
}

test "a yes puts away only the game that was asked about" {
  is_heard = each(true, false)
  tab = launched()
  tab.click("Build a new telescope")
  newer = Saved { game: Game { seed: 8, booked_week: 12, moves: [:end_week] }, best_score: 1_776 }
  another_tab_saves(tab, newer, is_heard: is_heard)
  tab.click("Start again")
  expect saved_in(tab) == newer
  expect tab.texts(css("h1")) == ["Week 2"]
}

test "a yes to a delay doesn't pay for one on a telescope that another tab has begun since" {
  first = open_game()
  second = open_tab("/")
  first.click("Delay")
  resign(second)
  second.click("Book the rocket")
  first.click("Pay $7M")
  expect first.texts(css(".figures dd")) == ["21 March, week 11", "$146M"]
}

test "a tab that missed the end of a week doesn't throw the next week away unasked" {
  tab = open_game([:visit(:a1)])
  another_tab_saves(tab, saved_game([:visit(:a1), :end_week]), is_heard: false)
  tab.click("End the week")
  expect tab.texts(css("h1")) == ["Week 2"]
}

// Every way to make a move. The last of its buttons makes it, after the `earlier` moves of week 7.
data Decision { move: Move, buttons: List<Text>, earlier: List<Move> = [], is_asked: Bool = false }

fn decisions() -> List<Decision> {
  [
    Decision { move: :visit(:b1), buttons: [css("#line-b1"), "Visit the workshop"] },
    Decision { move: :order_repair(:c2), buttons: [css("#line-c2"), "Order the repair"] },
    Decision { move: :react(:tomas, :praise), buttons: [css("#person-tomas"), "Praise Tomas"] },
    Decision { move: :end_week, buttons: ["End the week"], earlier: [:visit(:a1)] },
    Decision { move: :end_week, buttons: ["End the week", "End it anyway"], is_asked: true },
    Decision { move: :delay_launch, buttons: ["Delay", "Pay $7M"], is_asked: true },
    Decision {
      move: :launch,
      buttons: [launch_button, "Go"],
      earlier: [:end_week],
      is_asked: true,
    },
  ]
}

// Just before the last button, another tab may play on, or take another telescope as far.
test "a move is made in the game that it was decided in, and in no other" {
  set_time_limit(240s)
  decision = each(decisions())
  moves = [Move.visit(:c2)] + weeks_pass(6) + decision.earlier
  seen = Game { seed: 7, booked_week: 8, moves }
  newest = each(
    seen,
    Game { ..seen, seed: 8 },
    Game { ..seen, moves: moves + [:delay_launch] },
    Game { ..seen, moves: moves + [:delay_launch, :end_week] },
    Game { ..seen, moves: moves + [:react(:suki, :blame)] },
  )

  // A tab that hears of it shows the new game, but an open question still speaks of the old one.
  is_heard = decision.is_asked and each(true, false)
  tab = open_game(moves, booked_week: 8)
  last = decision.buttons.size - 1
  for button in decision.buttons[..last] { tab.click(button) }
  another_tab_saves(tab, Saved { game: newest }, is_heard: is_heard)
  tab.click(decision.buttons[last])
  expect saved_in(tab).game
    == if newest == seen { Game { ..seen, moves: moves + [decision.move] } } else { newest }
}

const has_changed = "The game has changed in another tab, so nothing was done."

// These reach week 3, with a fault seen in C2 and no visit yet that week.
const before_a_hearing: List<Move> = [:visit(:c2), :end_week, :end_week]

test "testimony is given in the game that it was chosen in, and in no other" {
  seen = Game { seed: 7, booked_week: 10, moves: before_a_hearing }
  newest = each(
    seen,
    Game { ..seen, seed: 8 },
    Game { ..seen, moves: before_a_hearing + [:visit(:c1)] },
    Game { ..seen, moves: before_a_hearing + [:testify([])] },
    Game { ..seen, moves: before_a_hearing + [:testify([:c2]), :end_week, :end_week] },
  )
  tab = open_game(before_a_hearing)
  ask_to_end_week(tab)
  tab.click("Pass as ready")
  another_tab_saves(tab, Saved { game: newest }, is_heard: false)
  tab.click("Testify")
  expect saved_in(tab).game
    == if newest == seen {
      Game { ..seen, moves: before_a_hearing + [:testify([:c2])] }
    } else {
      newest
    }

  expect tab.count(css(".toast")) == if newest == seen { 0 } else { 1 }
}

test "two tabs that open one hearing share it, and only one can testify" {
  first = open_game(before_a_hearing)
  second = open_tab("/")
  ask_to_end_week(first)
  first.click("Pass as ready")
  for button in [css("#line-c1"), "Visit the workshop", "Close", "End the week"] {
    second.click(button)
  }

  expect first.texts(css(".item .label, .money")) == ["C1", "C2", "No grant, and a cut of $3M."]
  second.click("Testify")
  expect first.count(css("dialog")) == 0
    and first.texts(css("h1, .ruling b")) == ["Week 4", "$6M cut"]
  another_tab_saves(first, saved_game(before_a_hearing + [:testify([]), :end_week, :end_week]))
  expect first.texts(css("h1")) == ["Week 6"] and first.count(css("dialog")) == 0
}

test "a yes to missing the visit opens no hearing in a game that has changed since" {
  tab = open_game(before_a_hearing)
  tab.click("End the week")
  newer = each(saved_game(before_a_hearing + [:visit(:c1)]), saved_game(before_a_hearing, seed: 8))
  another_tab_saves(tab, newer, is_heard: each(true, false))
  tab.click("End it anyway")
  expect tab.is_visible(has_changed) and tab.count(css("dialog")) == 0 and saved_in(tab) == newer
}

// In week 2 the yes would end the week, and in week 3 it would only open the hearing.
test "a yes to missing the visit is refused for the rules' own reason, if they have one" {
  (week, newer, reason): (Week, Saved, Text) = each(
    (2, saved_game(moves_until(4)), has_changed),
    (2, saved_game(moves_until(10)), "It's the week of the launch."),
    (2, Saved {}, has_changed),
    (3, saved_game(moves_until(10)), has_changed),
    (3, Saved {}, has_changed),
  )
  tab = open_game(moves_until(week))
  tab.click("End the week")
  another_tab_saves(tab, newer, is_heard: each(true, false))
  tab.click("End it anyway")
  expect tab.texts(css(".toast span")) == [reason]
  expect tab.count(css("dialog")) == 0 and saved_in(tab) == newer
}

test "a tab that missed the way to a hearing's week doesn't skip the hearing" {
  tab = open_game([:end_week, :visit(:a1)])
  newer = saved_game([:end_week, :visit(:a1), :end_week])
  another_tab_saves(tab, newer, is_heard: false)
  tab.click("End the week")
  expect tab.is_visible(has_changed) and saved_in(tab) == newer
}

// This is what Back does, if another telescope has been played to its launch since.
test "an inquiry that's left open shows the archive of the next telescope, which launched sooner" {
  tab = open_game(weeks_pass(15) + [:launch], booked_week: 16)
  next = Game { seed: 8, booked_week: 8, moves: weeks_pass(7) + [:launch] }
  another_tab_saves(tab, Saved { game: next })
  expect tab.is_visible("How week 8's news climbed")
}

fn played_for(weeks: LaunchWeek, seed: u32, is_launched: Bool) -> Game {
  ending: List<Move> = if is_launched { [:launch] } else { [] }
  Game { seed, booked_week: weeks, moves: weeks_pass(weeks - 1) + ending }
}

// Whatever was picked, switched on or open, it was about the old telescope.
test "a tab that finds another telescope in the save shows just what a reload would" {
  set_time_limit(240s)
  (is_launched, buttons): (Bool, List<Text>) = each(
    (false, [css("#line-c2")]),
    (false, [css("#person-tomas")]),
    (false, ["Help"]),
    (true, [css("#week-3")]),
    (true, [css("#flaw-b1"), "Unfold"]),
    (true, ["Outline the mirrors"]),
  )
  tab = open_game(played_for(12, 7, is_launched).moves, booked_week: 12)
  for button in buttons { tab.click(button) }
  next = played_for(each(8, 16), 8, each(true, false))
  another_tab_saves(tab, Saved { game: next })
  shown = tab.screen()
  tab.reload()
  expect shown == tab.screen()
}
