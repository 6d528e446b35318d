import test_tabs { BrowserTab, css }
import ../helpers {
  ask_to_end_week, delays, end_week, launch, moves_until, nine_faults, open_game, pass_everything,
  reserve, three_visits, visiting,
}
import ../rules/game { Move }

with test_tabs

fn cells(tab: BrowserTab) -> List<Text> { tab.texts(css(".transcript td")) }

test "the inquiry lists each hearing, with what was disclosed and passed, and the money" {
  expect cells(open_game(moves_until(10, three_visits, passed: [[:c1, :c2]]) + [:launch])) == [
    "Week 3", "Nothing", "C1 and C2", "$4M granted",
    "Week 6", "C1", "Nothing", "$3M cut",
    "Week 9", "Nothing new (C1 already disclosed)", "Nothing", "No money moved",
  ]
}

test "a cut takes what's in the reserve, and no more is owed" {
  repairs = [Mirror.c2, :c4, :a2, :c5, :b1].map(mirror => Move.order_repair(mirror))
  tab = open_game(delays(8) + moves_until(9, visiting(nine_faults)) + repairs, booked_week: 8)
  expect reserve(tab) == "$7M"
  ask_to_end_week(tab)
  expect tab.count(css(".item:has(input)")) == 3
  expect tab.texts(css(".money")) == ["No grant, and a cut of $7M, which is all that you have."]
  tab.click("Testify")
  expect reserve(tab) == "$0M"
  for _ in 10..16 { end_week(tab) }
  launch(tab)
  expect tab.is_visible("Months of observing, with $0M left")
  expect cells(tab)[8..] == [
    "Week 9",
    "C3, A4 and C6 (B1, C1, A2, C2, C4 and C5 already disclosed)",
    "Nothing",
    "$7M cut",
  ]
}

test "nine cover-ups leave no months, and a repair that's too late excuses none" {
  moves = moves_until(9, visiting(nine_faults), passed: [nine_faults[..3], nine_faults[..6]])
  tab = open_game(delays(8) + moves, booked_week: 8)
  ask_to_end_week(tab)
  pass_everything(tab)
  for _ in 10..16 { end_week(tab) }
  for button in [css("#line-c2"), "Order the repair", "Close"] { tab.click(button) }
  expect reserve(tab) == "$91M"
  launch(tab)
  score = tab.texts(css(".score dd"))
  expect [score[0], score[2], score[3]] == ["0", "0", "9"]
  expect tab.has_text(css(".story"), "passed B1, C1, A2, C2, C3, A4, C4, C5 and C6 as ready")
}

test "a launch in week 9 has had just two hearings" {
  tab = open_game(booked_week: 9)
  for _ in 1..9 { end_week(tab) }
  launch(tab)
  expect tab.is_visible("Months of observing, with $162M left")
  expect tab.texts(css(".score dd"))[0] == "1,930"
  expect tab.texts(css(".transcript td:first-child")) == ["Week 3", "Week 6"]
}
