// These play the same moves on two telescopes that have the same managers and different faults.
// A search found pairs of seeds whose memos stay the same, so any difference on the page is a leak.
import test_tabs { BrowserTab, css }
import ./helpers { ask_to_end_week, go, launch_button, open_game, store_text, stored_text }
import ./rules/chart { Manager, Mirror }
import ./rules/game { Move }

with test_tabs

// A color or a tooltip could leak as well as a word, so this lists every element under `path`.
fn markup(tab: BrowserTab, path: Str) -> List<Text> {
  values = ["class", "style", "fill", "title"].filter_map(name => tab.attribute(css(path), name))
  var lines: List<Text> = ["{path}: {values.join(", ")}"]
  for i in 1..=tab.count(css("{path} > *")) {
    lines.append(markup(tab, "{path} > :nth-child({i})"))
  }

  lines
}

// Help, and the question that each of the bar's decisions asks. The game is left as it was.
fn help_and_questions(tab: BrowserTab) -> List<Text> {
  save = stored_text(tab)
  tab.click("Help")
  var shown = tab.texts(css("dialog")) + markup(tab, ".help .contents")
  tab.click("Resign and start over")
  shown.append(tab.texts(css("dialog")))
  for button in ["Cancel", "Close"] { tab.click(button) }
  for i in 2..=tab.count(css(".decisions > button")) {
    tab.click(css(".decisions > button:nth-child({i})"))
    shown.append(tab.texts(css("dialog")))
    store_text(tab, save)
    tab.reload()
  }

  shown
}

// The words of the desk and of every file and question, with the markup of the desk and of one
// mirror's file.
fn all_that_shows(tab: BrowserTab, examined: Mirror) -> List<Text> {
  var shown = markup(tab, ".desk") + [tab.screen()]
  for mirror in Mirror.all {
    tab.click(css("#line-{mirror.name}"))
    shown.push(tab.screen())
    if mirror == examined { shown.append(markup(tab, ".desk dialog .contents")) }
    tab.click("Close")
  }

  for manager in Manager.all {
    tab.click(css("#person-{manager.name}"))
    shown.push(tab.screen())
    tab.click("Close")
  }

  shown + help_and_questions(tab)
}

// Each pair of managers is blamed in a week of their own, so that the memos hide all that they can.
fn weeks_of_blame(pairs: [(Manager, Manager)]) -> List<Move> {
  pairs.flat_map(((one, other)) => [Move.react(one, :blame), :react(other, :blame), :end_week])
}

// B3 has the same fault in both, and A1 is sound in week 2. Only the first has a fault in A6.
const twins: [u32; 2] = [10013, 23463]

fn twins_moves() -> List<Move> {
  [Move.visit(:b3)]
    + weeks_of_blame([(:conrad, :desmond)])
    + [:visit(:a1)]
    + weeks_of_blame([(:ingrid, :pilar)])
    + [:order_repair(:b3)]
    + weeks_of_blame([(:ingrid, :pilar), (:odile, :tomas), (:suki, :rafiq), (:nkechi, :walt)])
    + [:end_week]
}

test "two telescopes whose hidden faults differ show the same desk" {
  set_time_limit(240s)

  // That's with a manager caught, with a seen fault left waiting, and with its repair under way.
  moves = twins_moves()[..each(2, 5, 12)]
  desks = twins.map(seed => all_that_shows(open_game(moves, booked_week: 8, seed: seed), :a6))
  expect desks[0] == desks[1]
}

test "Help and every question read the same in both, in every week" {
  set_time_limit(240s)

  // These stop on each of the eight Mondays.
  moves = twins_moves()[..each(0, 4, 8, 12, 15, 18, 21, 22)]
  said = twins.map(seed => help_and_questions(open_game(moves, booked_week: 8, seed: seed)))
  expect said[0] == said[1]
  last = if moves == twins_moves() { "Go for launch?" } else { "End the week without a visit?" }
  for title in ["How to direct", "Resign as director?", "Delay the launch by a week?", last] {
    expect said[0].any(screen => screen.contains(title))
  }
}

// Only the second has a hint about B4 in week 3's memo.
test "a hearing reads the same in both, whichever choice is made, and so does the chair's answer" {
  set_time_limit(240s)
  choice = each("Disclose", "Pass as ready")
  var lines = List<List<Text>>(), shown = List<List<Text>>()
  for seed in twins {
    tab = open_game([:visit(:b3), :end_week, :end_week], booked_week: 8, seed: seed)
    lines.push(tab.texts(css("#line-b4 .sentence")))
    ask_to_end_week(tab)
    expect tab.texts(css(".item .label")) == ["B3"]
    tab.click(choice)
    hearing = tab.texts(css("dialog")) + markup(tab, ".hearing .contents")
    tab.click("Testify")
    shown.push(hearing + tab.texts(css(".minutes, .figures")))
  }

  expect lines[0] != lines[1] and shown[0] == shown[1]
}

// Each mirror is faulty from the start in one of the first twelve telescopes, and never in another.
test "in week 1, Help and the questions are the same whichever mirrors have faults" {
  set_time_limit(240s)
  expected = help_and_questions(open_game(seed: 0))
  for seed in 1..12 {
    expect help_and_questions(open_game(seed: u32(seed))) == expected
  }
}

test "the twins ask the same question before the launch, and only the picture tells them apart" {
  var questions = List<Text>(), pictures = List<List<Text>>()
  for seed in twins {
    tab = open_game(twins_moves(), booked_week: 8, seed: seed)
    tab.click(launch_button)
    questions.push(tab.screen())
    go(tab)
    pictures.push(tab.texts(css(".flaw text")))
  }

  expect questions[0] == questions[1] and questions[0].contains("You know of nothing wrong")
  expect pictures[0] != pictures[1]
}

// In week 7, B1's warp is 59 in one and 62 in the other, and both memos make it 23.
fn until_b1_is_admitted() -> List<Move> {
  weeks_of_blame([
    (:desmond, :pilar), (:desmond, :pilar), (:nkechi, :walt), (:suki, :rafiq), (:nkechi, :walt),
    (:suki, :rafiq),
  ])
}

test "an estimate goes by the memo alone, although the real bills differ" {
  set_time_limit(240s)
  var desks = List<List<Text>>()
  for (seed, bill) in [(u32(1_877_035), "$14M"), (4_426_329, "$15M")] {
    tab = open_game(until_b1_is_admitted(), seed: seed)
    desks.push(all_that_shows(tab, :b1))
    tab.click(css("#line-b1"))
    expect tab.texts(css(".repair b")) == ["$5M and 1 week"]
    tab.click("Order the repair")
    expect tab.texts(css(".repair b")) == [bill]
  }

  expect desks[0] == desks[1]
}

// Week 8's memos take it back. By its real severity, B1 alone would leave 86% in one and 85% in the
// other.
test "the forecast goes by the memo alone, although the real faults differ" {
  moves = until_b1_is_admitted() + weeks_of_blame([(:conrad, :ingrid)])
  for seed in [u32(1_877_035), 4_426_329] {
    tab = open_game(moves, booked_week: 8, seed: seed)
    tab.click(launch_button)
    expect tab.texts(css("dialog p")) == [
      "Trouble was reported earlier with B1, and no repair was ordered. At best, expect 93% sharpness, 142 months of observing and 12,281 galaxies. Nothing can be fixed in space.",
    ]
  }
}
