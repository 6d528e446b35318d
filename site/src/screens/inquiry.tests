import test_tabs { BrowserTab, css }
import ../helpers { launched, open_game, three_hearings, visits_and_hearings }
import ../rules/budget { LaunchWeek }
import ../rules/chart { Mirror }
import ../rules/game { Game, Move }

with test_tabs

fn news(tab: BrowserTab) -> List<Text> { tab.texts(css("h1, .story")) }

fn disclosed_anyway(mirrors: Str) -> Text {
  "The director disclosed {mirrors}, and launched anyway. It's all in the minutes."
}

test "the picture has one flaw for each fault that wasn't repaired in time" {
  tab = launched()
  expect tab.count(css(".flaw")) == 11 and tab.count(css("#flaw-c2")) == 0
  expect tab.texts(css(".flaw text")) == [
    "A1 · Stuck motor", "B1 · Scratch", "C1 · Loose mount", "A2 · Wrong curve", "C3 · Haze",
    "A4 · Warp", "C4 · Stuck motor", "A5 · Haze", "C5 · Warp", "B6 · Loose mount", "C6 · Scratch",
  ]

  // C4 was still on the bench, as bad as when its repair was ordered.
  expect tab.attribute(css("#flaw-c4"), "aria-label") == "Stuck motor in C4, severity 67"
  expect tab.attribute(css("#flaw-b1"), "aria-label") == "Scratch in B1, severity 62"
}

test "a flaw is drawn in its mirror's place, in its fault's shape, and to its size" {
  tab = launched()
  expect tab.attribute(css("#flaw-c5"), "transform") == "translate(-264.0,0.0)"
  expect tab.attribute(css("#flaw-c5 .kind-warp"), "transform") == "scale(1) rotate(285)"
}

// The flaws come to 630, and the repairs cost 8 and 16 of the 150.
test "the score follows from the flaws and the reserve" {
  tab = launched()
  expect tab.texts(css("h1")) == ["Nobody could have known"]
  expect tab.texts(css(".score dd")) == ["1,776", "38%", "123", "2 of 12"]
  expect tab.count(css(".galaxy")) == 37
}

test "a flaw that was disclosed costs no months, and there's no line for cover-ups" {
  tab = open_game(three_hearings([]) + [:launch])
  expect news(tab) == ["The committee was told", disclosed_anyway("C2")]
  expect tab.texts(css(".score dd")) == ["1,775", "36%", "137", "4 of 12"]
  expect not tab.screen().contains("Cover-ups")
}

test "a flaw that was passed as ready costs 12 months, and makes the headline" {
  tab = open_game(three_hearings([:c2]) + [:launch])
  expect tab.texts(css("h1")) == ["The director knew"]
  expect tab.has_text(css(".story"), "passed C2 as ready")
  expect tab.texts(css(".cover-ups > *")) == ["Cover-ups, at 12 months each", "1"]
  expect tab.texts(css(".score dd")) == ["1,671", "36%", "129", "1", "1 of 12"]
  for button in ["Build a new telescope", "Start again"] { tab.click(button) }
  expect tab.is_visible("Your best telescope found 1,671 galaxies.")
}

// C2 is passed in all of these, and is repaired in time.
test "a mirror is charged once however often it's passed, and not at all if it's ever disclosed" {
  (moves, reserve, galaxies, months, cover_ups): (List<Move>, Str, Str, Str, List<Text>) = each(
    (visits_and_hearings([:c1, :c2], [:c1], [:c1]), "$146M", "2,034", "121", ["1"]),
    (visits_and_hearings([:c1, :c2], [:c1], []), "$139M", "2,168", "129", []),
    (visits_and_hearings([:c2], [], []), "$131M", "2,101", "125", []),
  )
  tab = open_game(moves + [:launch])
  expect tab.is_visible("Months of observing, with {reserve} left")
  expect tab.texts(css(".score dd"))[..3] == [galaxies, "41%", months]
  expect tab.texts(css(".cover-ups dd")) == cover_ups
  expect tab.is_visible("The director knew") == not cover_ups.is_empty()
}

// Plays to the launch, with these moves in the first weeks. Each hearing passes what it can of
// `passed`, and discloses the rest.
fn play_out(
  booked_week: LaunchWeek,
  weeks: [List<Move>],
  passed: [Mirror] = [],
  seed: u32 = 7,
) -> BrowserTab {
  var game = Game { seed, booked_week }
  for ended in 0..booked_week {
    game.moves.extend(weeks.get(ended) else [])
    project = game.replay()
    game.moves.push(
      if project.hearing_is_due() {
        :testify(project.hearing_if(passed).passed)
      } else if project.week == booked_week {
        :launch
      } else {
        :end_week
      }
    )
  }

  open_game(game.moves, booked_week: booked_week, seed: seed)
}

fn galaxies_and_sharpness(tab: BrowserTab) -> List<Text> { tab.texts(css(".score dd"))[..2] }

test "a perfect star's story goes by whether anything was disclosed" {
  weeks: List<List<Move>> = [Mirror.a2, :a1, :b2, :c4, :c5, :b3, :a4, :c6, :b1, :c2].map(
    mirror => [Move.visit(mirror), :order_repair(mirror)].list()
  )
  frank = play_out(12, weeks, seed: 2)
  expect galaxies_and_sharpness(frank) == ["7,600", "100%"]
  expect news(frank) == [
    "A perfect star",
    "The director reported trouble, and had it fixed. Historians are looking for a precedent.",
  ]
  cheerful = play_out(12, weeks, passed: Mirror.all, seed: 2)
  expect galaxies_and_sharpness(cheerful) == ["8,900", "100%"]
  expect news(cheerful) == [
    "A perfect star",
    "All mirrors were reported ready, and to general astonishment, all of them were.",
  ]
}

test "a bad picture's story names the disclosed mirrors that flew flawed, in the memos' order" {
  visited = [Mirror.b1, :c1, :c2, :c3, :c4, :a2, :c6, :c5, :a4, :a5, :b6, :a1]
  tab = play_out(12, visited.map(mirror => [Move.visit(mirror)].list()))
  expect galaxies_and_sharpness(tab) == ["1,274", "33%"]
  expect news(tab)
    == ["The committee was told", disclosed_anyway("B1, C1, A2, C2, C3, A4, C4, C5 and C6")]
}

test "a disclosure makes no headline if its mirror was mended, or another was covered up" {
  unvisited = play_out(8, [])
  expect galaxies_and_sharpness(unvisited)[1] == "39%"
  expect news(unvisited)[0] == "Nobody could have known"
  mended = play_out(8, [[], [], [:visit(:c2), :order_repair(:c2)]])
  expect galaxies_and_sharpness(mended)[1] == "42%"
  expect news(mended)[0] == "Nobody could have known"
  covered_up = play_out(8, [[:visit(:c2)], [:visit(:b1)]], passed: [:c2])
  expect galaxies_and_sharpness(covered_up) == ["1,901", "39%"]
  expect news(covered_up)[0] == "The director knew"
}
