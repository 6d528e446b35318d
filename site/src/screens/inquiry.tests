import test_tabs { css }
import ../helpers { launched, open_game, three_hearings, visits_and_hearings }
import ../rules/game { Move }

with test_tabs

test "the picture has one flaw for each fault that wasn't repaired in time" {
  tab = launched()
  expect tab.count(css(".flaw")) == 11 and tab.count(css("#flaw-c2")) == 0
  expect tab.texts(css(".flaw text")) == [
    "A1 · Stuck motor", "B1 · Scratch", "C1 · Loose mount", "A2 · Wrong curve", "C3 · Haze",
    "A4 · Warp", "C4 · Stuck motor", "A5 · Haze", "C5 · Warp", "B6 · Loose mount", "C6 · Scratch",
  ]

  // C4 was still on the bench, as bad as when its repair was ordered.
  expect tab.attribute(css("#flaw-c4"), "aria-label") == "Stuck motor in C4, severity 67"
  expect tab.attribute(css("#flaw-b1"), "aria-label") == "Scratch in B1, severity 62"
}

test "a flaw is drawn in its mirror's place, in its fault's shape, and to its size" {
  tab = launched()
  expect tab.attribute(css("#flaw-c5"), "transform") == "translate(-264.0,0.0)"
  expect tab.attribute(css("#flaw-c5 .kind-warp"), "transform") == "scale(1) rotate(285)"
}

// The flaws come to 630, and the repairs cost 8 and 16 of the 150.
test "the score follows from the flaws and the reserve" {
  tab = launched()
  expect tab.texts(css("h1")) == ["Nobody could have known"]
  expect tab.texts(css(".score dd")) == ["1,776", "38%", "123", "2 of 12"]
  expect tab.count(css(".galaxy")) == 37
}

test "a flaw that was disclosed costs no months, and there's no line for cover-ups" {
  tab = open_game(three_hearings([]) + [:launch])
  expect tab.texts(css("h1")) == ["Nobody could have known"]
  expect tab.texts(css(".score dd")) == ["1,775", "36%", "137", "4 of 12"]
  expect not tab.screen().contains("Cover-ups")
}

test "a flaw that was passed as ready costs 12 months, and makes the headline" {
  tab = open_game(three_hearings([:c2]) + [:launch])
  expect tab.texts(css("h1")) == ["The director knew"]
  expect tab.has_text(css(".story"), "passed C2 as ready")
  expect tab.texts(css(".cover-ups > *")) == ["Cover-ups, at 12 months each", "1"]
  expect tab.texts(css(".score dd")) == ["1,671", "36%", "129", "1", "1 of 12"]
  for button in ["Build a new telescope", "Start again"] { tab.click(button) }
  expect tab.is_visible("Your best telescope found 1,671 galaxies.")
}

// C2 is passed in all of these, and is repaired in time.
test "a mirror is charged once however often it's passed, and not at all if it's ever disclosed" {
  (moves, reserve, galaxies, months, cover_ups): (List<Move>, Str, Str, Str, List<Text>) = each(
    (visits_and_hearings([:c1, :c2], [:c1], [:c1]), "$146M", "2,034", "121", ["1"]),
    (visits_and_hearings([:c1, :c2], [:c1], []), "$139M", "2,168", "129", []),
    (visits_and_hearings([:c2], [], []), "$131M", "2,101", "125", []),
  )
  tab = open_game(moves + [:launch])
  expect tab.is_visible("Months of observing, with {reserve} left")
  expect tab.texts(css(".score dd"))[..3] == [galaxies, "41%", months]
  expect tab.texts(css(".cover-ups dd")) == cover_ups
  expect tab.is_visible("The director knew") == not cover_ups.is_empty()
}
