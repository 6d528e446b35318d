import test_tabs { BrowserTab, css }
import ../helpers {
  launched, mending, moves_until, open_game, start_again, three_visits, twelve_faults, visiting,
}
import ../rules/budget { LaunchWeek }
import ../rules/chart { Mirror }

with test_tabs

fn news(tab: BrowserTab) -> List<Text> { tab.texts(css("h1, .story")) }

fn disclosed_anyway(mirrors: Str) -> Text {
  "The director disclosed {mirrors}, and launched anyway. It's all in the minutes."
}

test "the picture has one flaw for each fault that wasn't repaired in time" {
  tab = launched()
  expect tab.count(css(".flaw")) == 11 and tab.count(css("#flaw-c2")) == 0
  expect tab.texts(css(".flaw text")) == [
    "A1 · Stuck motor", "B1 · Scratch", "C1 · Loose mount", "A2 · Wrong curve", "C3 · Haze",
    "A4 · Warp", "C4 · Stuck motor", "A5 · Haze", "C5 · Warp", "B6 · Loose mount", "C6 · Scratch",
  ]

  // C4 was still on the bench, as bad as when its repair was ordered.
  expect tab.attribute(css("#flaw-c4"), "aria-label") == "Stuck motor in C4, severity 67"
  expect tab.attribute(css("#flaw-b1"), "aria-label") == "Scratch in B1, severity 62"
}

test "a flaw is drawn in its mirror's place, in its fault's shape, and to its size" {
  tab = launched()
  expect tab.attribute(css("#flaw-c5"), "transform") == "translate(-264.0,0.0)"
  expect tab.attribute(css("#flaw-c5 .kind-warp"), "transform") == "scale(1) rotate(285)"
}

// The flaws come to 630, and the repairs cost 8 and 16 of the 150.
test "the score follows from the flaws and the reserve" {
  tab = launched()
  expect tab.texts(css("h1")) == ["Nobody could have known"]
  expect tab.texts(css(".score dd")) == ["1,776", "38%", "123", "2 of 12"]
  expect tab.count(css(".galaxy")) == 37
}

test "a flaw that was disclosed costs no months, and there's no line for cover-ups" {
  tab = open_game(moves_until(10) + [:launch])
  expect news(tab) == ["The committee was told", disclosed_anyway("C2")]
  expect tab.texts(css(".score dd")) == ["1,775", "36%", "137", "4 of 12"]
  expect not tab.screen().contains("Cover-ups")
}

test "a flaw that was passed as ready costs 12 months, and makes the headline" {
  tab = open_game(moves_until(10, passed: [[], [], [:c2]]) + [:launch])
  expect tab.texts(css("h1")) == ["The director knew"]
  expect tab.has_text(css(".story"), "passed C2 as ready")
  expect tab.texts(css(".cover-ups > *")) == ["Cover-ups, at 12 months each", "1"]
  expect tab.texts(css(".score dd")) == ["1,671", "36%", "129", "1", "1 of 12"]
  start_again(tab)
  expect tab.is_visible("Your best telescope found 1,671 galaxies.")
}

// C2 is passed in all of these, and is repaired in time.
test "a mirror is charged once however often it's passed, and not at all if it's ever disclosed" {
  (passed, left, galaxies, months, cover_ups): (List<List<Mirror>>, Str, Str, Str, List<Text>) =
    each(
      ([[:c1, :c2], [:c1], [:c1]], "$146M", "2,034", "121", ["1"]),
      ([[:c1, :c2], [:c1], []], "$139M", "2,168", "129", []),
      ([[:c2], [], []], "$131M", "2,101", "125", []),
    )
  tab = open_game(moves_until(10, three_visits, passed: passed) + [:launch])
  expect tab.is_visible("Months of observing, with {left} left")
  expect tab.texts(css(".score dd"))[..3] == [galaxies, "41%", months]
  expect tab.texts(css(".cover-ups dd")) == cover_ups
  expect tab.is_visible("The director knew") == not cover_ups.is_empty()
}

fn galaxies_and_sharpness(tab: BrowserTab) -> List<Text> { tab.texts(css(".score dd"))[..2] }

test "a perfect star's story goes by whether anything was disclosed" {
  weeks = mending([:a2, :a1, :b2, :c4, :c5, :b3, :a4, :c6, :b1, :c2])
  frank = open_game(moves_until(12, weeks) + [:launch], booked_week: 12, seed: 2)
  expect galaxies_and_sharpness(frank) == ["7,600", "100%"]
  expect news(frank) == [
    "A perfect star",
    "The director reported trouble, and had it fixed. Historians are looking for a precedent.",
  ]
  all_passed = moves_until(12, weeks, passed: [[:b2], [:b3, :c5], [:b1, :c6]])
  cheerful = open_game(all_passed + [:launch], booked_week: 12, seed: 2)
  expect galaxies_and_sharpness(cheerful) == ["8,900", "100%"]
  expect news(cheerful) == [
    "A perfect star",
    "All mirrors were reported ready, and to general astonishment, all of them were.",
  ]
}

test "a bad picture's story names the disclosed mirrors that flew flawed, in the memos' order" {
  tab = open_game(moves_until(12, visiting(twelve_faults)) + [:launch], booked_week: 12)
  expect galaxies_and_sharpness(tab) == ["1,274", "33%"]
  expect news(tab)
    == ["The committee was told", disclosed_anyway("B1, C1, A2, C2, C3, A4, C4, C5 and C6")]
}

test "a disclosure makes no headline if its mirror was mended, or another was covered up" {
  unvisited = open_game(moves_until(8) + [:launch], booked_week: 8)
  expect galaxies_and_sharpness(unvisited)[1] == "39%"
  expect news(unvisited)[0] == "Nobody could have known"
  mended_in_week_3 = moves_until(8, [[], [], [:visit(:c2), :order_repair(:c2)]])
  mended = open_game(mended_in_week_3 + [:launch], booked_week: 8)
  expect galaxies_and_sharpness(mended)[1] == "42%"
  expect news(mended)[0] == "Nobody could have known"
  c2_passed = moves_until(8, visiting([:c2, :b1]), passed: [[:c2], [:c2]])
  covered_up = open_game(c2_passed + [:launch], booked_week: 8)
  expect galaxies_and_sharpness(covered_up) == ["1,901", "39%"]
  expect news(covered_up)[0] == "The director knew"
}

const nobody_knew: List<Text> = [
  "Nobody could have known",
  "So says the agency. The engineers have kept copies of their notes.",
]

const smudge: List<Text> = [
  "The costliest smudge in history",
  "An inquiry has been called. It has asked to see the memos.",
]

const one_star: List<Text> = [
  "It's meant to be one star",
  "The agency says that the extra shapes are “an opportunity for software”.",
]

const nearly_flawless: List<Text> = [
  "Nearly flawless",
  "Astronomers are thrilled, and have agreed not to look at one part of the picture.",
]

test "the headline changes at 45%, 65% and 85%" {
  (booked_week, mended, score, paper): (LaunchWeek, List<Mirror>, List<Text>, List<Text>) = each(
    (10, [:c2, :c4, :a2], ["2,361", "44%"], nobody_knew),
    (8, [:c2, :c4], ["2,652", "45%"], smudge),
    (9, [:c2, :c4, :a2, :b1, :c1, :c3, :c5], ["3,932", "64%"], smudge),
    (11, [:c2, :c4, :a2, :c1, :c3, :c5, :c6, :a4], ["3,591", "65%"], one_star),
    (13, [:c2, :c4, :a2, :c1, :c3, :c5, :c6, :a4, :a5, :b6, :a1], ["4,515", "84%"], one_star),
    (
      13,
      [:c2, :c4, :a2, :b1, :c1, :c3, :c5, :a4, :a5, :b6, :a1],
      ["4,551", "85%"],
      nearly_flawless,
    ),
  )
  tab = open_game(moves_until(booked_week, mending(mended)) + [:launch], booked_week: booked_week)
  expect galaxies_and_sharpness(tab) == score and news(tab) == paper
}
