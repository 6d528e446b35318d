import test_tabs { BrowserTab, css, open_tab, wait }
import ../helpers {
  delay, delays, end_week, go, launch_button, moves_until, nine_faults, open_game, reserve,
  stored_text, twelve_faults, visiting, weeks_pass,
}
import ../rules/budget { LaunchWeek }
import ../rules/chart { Manager }
import ../rules/game { Game, Move }
import ../rules/mind { Reaction }
import ../words/terms { stamp_of }

with test_tabs

test "the launch names the faults that the director knows of, and can be held" {
  tab = open_game(
    [Move.visit(:b1)] + weeks_pass(7) + [:visit(:c4), :order_repair(:c4)],
    booked_week: 8,
  )
  tab.click(launch_button)
  expect tab.is_visible(
    "You know that B1 and C4 will fly unrepaired. At best, expect 77% sharpness, 131 months of observing and 7,766 galaxies. Nothing can be fixed in space."
  )
  tab.click("Hold")
  delay(tab)
  expect tab.is_visible("End the week")
}

test "the rocket climbs, and then the picture comes" {
  tab = open_game(weeks_pass(7), booked_week: 8)
  tab.click(launch_button)
  expect tab.is_visible(
    "You know of nothing wrong with any mirror. At best, expect 100% sharpness, 139 months of observing and 13,900 galaxies. Nothing can be fixed in space."
  )
  always(() => tab.count(css(".flaw")) == 0, () => tab.click("Go"))
  expect tab.texts(css("h1")) == ["Liftoff."]
  wait(5s)
  expect tab.count(css(".flaw")) == 12
}

test "the climb can be skipped, and a reload doesn't take the launch back" {
  tab = open_game(weeks_pass(7), booked_week: 8)
  tab.click(launch_button)
  tab.click("Go")
  if each(true, false) { tab.click("Skip to first light") } else { tab.reload() }
  expect tab.texts(css("h1")) == ["Nobody could have known"]
}

// Week 9's memo stamps C2 Minor, at 20, and week 10's stamps it Ready. The forecast makes it 24.
test "the launch recalls a fault that a memo took back" {
  tab = open_game(weeks_pass(8) + [:react(:conrad, :blame)])
  expect reserve(tab) == "$153M"
  tab.click("End the week")
  tab.click("End it anyway")
  tab.click("Testify")
  tab.click(launch_button)
  expect tab.is_visible(
    "Trouble was reported earlier with C2, and no repair was ordered. At best, expect 94% sharpness, 135 months of observing and 11,928 galaxies. Nothing can be fixed in space."
  )
  tab.click("Hold")
  tab.click(css("#line-c2"))
  expect tab.is_visible("You can order a repair once a memo admits a fault, or you see one.")
}

// Week 10's memo admits A2, C2, C4 and C5, and week 11's admits none of them. The forecast has 75
// for C4 from the visit, 64 for C5 from its bill, and 24 and 25 for the others from that memo.
test "a mirror that's known to fly unrepaired isn't also recalled" {
  tab = open_game(
    weeks_pass(9) + [:react(:conrad, :blame), :order_repair(:c5), :end_week, :visit(:c4)],
    booked_week: 11,
  )
  tab.click(launch_button)
  expect tab.is_visible(
    "You know that C4 and C5 will fly unrepaired. Trouble was reported earlier with A2 and C2, and no repair was ordered. At best, expect 68% sharpness, 126 months of observing and 5,826 galaxies. Nothing can be fixed in space."
  )
}

data Turn { visited: Mirror?, repaired: Mirror, spoken_to: Manager, reaction: Reaction }

// Conrad is forgiven and then blamed, so that the memos admit faults and then take them back.
fn moves_with_retractions(booked_week: LaunchWeek, turns: [Turn]) -> List<Move> {
  var moves = List<Move>()
  for i, turn in turns[..booked_week] {
    if i > 0 { moves.push(:end_week) }
    if turn.visited is some(mirror) { moves.push(:visit(mirror)) }
    moves.extend([:order_repair(turn.repaired), :react(turn.spoken_to, turn.reaction)])
    moves.push(:react(:conrad, if i < booked_week - 3 { :forgive } else { :blame }))
  }

  moves
}

test "the launch names each mirror that flies flawed and was ever seen or reported, and no other" (
  seed: u32,
  booked_week: LaunchWeek,
  turns: [Turn; 16],
) {
  set_time_limit(240s)
  moves = moves_with_retractions(booked_week, turns)
  project = Game { seed, booked_week, moves: moves + [:launch] }.replay()
  debrief = project.debrief() else panic("it didn't launch")
  expected = Mirror.all.filter(mirror => {
    was_seen = project.visits.any((_, it) => it.mirror == mirror and it.found is :faulty(_))
    was_stamped =
      debrief.archive.any(it => stamp_of(it.trail(mirror).memo) is :minor | :serious | :critical)
    debrief.flaws.any(flaw => flaw.mirror == mirror) and (was_seen or was_stamped)
  })

  tab = open_game(moves, booked_week: booked_week, seed: seed)
  tab.click(launch_button)
  question = tab.texts(css("dialog")).join("")
  for mirror in Mirror.all {
    times_named = question.split_text(mirror.label).list().size - 1
    expect times_named == if expected.has(mirror) { 1 } else { 0 }
  }

  expect question.contains("nothing wrong") == expected.is_empty()
}

// Opens the launch question, and reads all that's under its title.
fn ask(tab: BrowserTab) -> Text {
  tab.click(launch_button)
  tab.texts(css("dialog p")).join(" ")
}

// The score is its galaxies, its sharpness, its months and any cover-ups.
fn go_and_read_score(tab: BrowserTab) -> List<Text> {
  go(tab)
  tab.texts(css(".score dd"))[..3] + tab.texts(css(".cover-ups dd"))
}

fn ending(sharpness: Int, months: Int, galaxies: Str) -> Text {
  "At best, expect {sharpness}% sharpness, {months} months of observing and {galaxies} galaxies. Nothing can be fixed in space."
}

test "a director who knows of nothing is told to expect a perfect star" {
  tab = open_game(booked_week: 8)
  for _ in 1..8 { end_week(tab) }
  expect reserve(tab) == "$166M"
  expect ask(tab) == "You know of nothing wrong with any mirror. {ending(100, 143, "14,300")}"
  expect go_and_read_score(tab) == ["2,175", "39%", "143"]
}

test "a disclosed mirror is no cover-up, even if it was passed first" {
  early = open_game(moves_until(8, visiting([:c2])), booked_week: 8)
  expect reserve(early) == "$155M"
  expect ask(early) == "You know that C2 will fly unrepaired. {ending(86, 137, "10,132")}"
  late = open_game(moves_until(8, visiting([:c2]), passed: [[:c2], []]), booked_week: 8)
  expect reserve(late) == "$159M"
  expect ask(late) == "You know that C2 will fly unrepaired. {ending(86, 139, "10,280")}"
}

const c2_covered_up =
  "You know that C2 will fly unrepaired. C2 would be a cover-up, which costs 12 months."

test "the question names a cover-up, and holding changes nothing" {
  tab = open_game(moves_until(8, visiting([:c2]), passed: [[:c2], [:c2]]), booked_week: 8)
  (desk, save) = (tab.screen(), stored_text(tab))
  question = "{c2_covered_up} {ending(86, 131, "9,688")}"
  expect ask(tab) == question
  if each(true, false) { tab.click("Hold") } else { tab.press("escape") }
  expect tab.screen() == desk and stored_text(tab) == save
  tab.reload()
  expect tab.texts(css("h1")) == ["Week 8"] and reserve(tab) == "$166M"
  expect ask(tab) == question
  expect go_and_read_score(tab) == ["1,992", "39%", "131", "1"]
}

test "a mirror in repair is a cover-up, until a delay brings it back in time" {
  moves = moves_until(7, visiting([:c2]), passed: [[:c2], [:c2]]) + [:order_repair(:c2), :end_week]
  tab = open_game(moves, booked_week: 8)
  expect reserve(tab) == "$152M"
  expect ask(tab) == "{c2_covered_up} {ending(87, 124, "9,385")}"
  for button in ["Hold", "Delay", "Pay $7M"] { tab.click(button) }
  end_week(tab)
  expect reserve(tab) == "$145M"
  expect ask(tab) == "You know of nothing wrong with any mirror. {ending(100, 132, "13,200")}"
}

test "the question follows a repair that was ordered since it was last opened, in any tab" {
  moves = moves_until(8, visiting([:c2, :b1]), passed: [[:c2, :b1], [:c2, :b1]])
  tab = open_game(moves, booked_week: 8)
  both = "You know that B1 and C2 will fly unrepaired. B1 and C2 would be cover-ups, which cost 12 months each."
  expect reserve(tab) == "$166M"
  expect ask(tab) == "{both} {ending(77, 119, "7,055")}"
  tab.click("Hold")
  ordering = if each(true, false) { tab } else { open_tab("/") }
  for button in [css("#line-b1"), "Order the repair", "Close"] { ordering.click(button) }
  expect reserve(tab) == "$153M"
  expect ask(tab) == "{both} {ending(77, 112, "6,640")}"
}

test "a director who has seen every fault gets just what was forecast" {
  tab = open_game(moves_until(12, visiting(twelve_faults)), booked_week: 12)
  twelve = "A1, B1, C1, A2, C2, C3, A4, C4, A5, C5, B6 and C6"
  expect reserve(tab) == "$115M"
  expect ask(tab) == "You know that {twelve} will fly unrepaired. {ending(33, 117, "1,274")}"
  expect go_and_read_score(tab) == ["1,274", "33%", "117"]
}

fn nine_cover_ups() -> BrowserTab {
  passed: List<List<Mirror>> = [nine_faults[..3], nine_faults[..6], nine_faults]
  moves = moves_until(16, visiting(nine_faults), passed: passed) + [:order_repair(:c2)]
  open_game(delays(8) + moves, booked_week: 8)
}

test "nine cover-ups take the forecast down to nothing, and no further" {
  tab = nine_cover_ups()
  nine = "B1, C1, A2, C2, C3, A4, C4, C5 and C6"
  expect reserve(tab) == "$91M"
  expect ask(tab)
    == "You know that {nine} will fly unrepaired. {nine} would be cover-ups, which cost 12 months each. {ending(33, 0, "0")}"
  score = go_and_read_score(tab)
  expect score[0] == "0" and score[2..] == ["0", "9"]
}

test "a 1 takes month and galaxy" {
  expect outlook(Forecast { cover_ups: [], sharpness: 10, months: 1, galaxies: 1 })
    == "At best, expect 10% sharpness, 1 month of observing and 1 galaxy."
}

// No telescope has more than 13 faults. Nine of these are seen, and the memos admit the other four.
// All are passed at the only hearing, which frightens the managers into taking those four back.
fn thirteen_cover_ups() -> BrowserTab {
  weeks: List<List<Move>> = [
    [:visit(:b3), :react(:desmond, :forgive), :react(:nkechi, :forgive)],
    [:visit(:b4), :react(:conrad, :forgive), :react(:desmond, :forgive)],
    [:visit(:b1), :react(:conrad, :forgive), :react(:ingrid, :forgive)],
    [:visit(:c2), :react(:ingrid, :forgive), :react(:walt, :praise)],
    [:visit(:c4), :react(:pilar, :praise), :react(:suki, :praise)],
    [:visit(:a3), :react(:pilar, :praise), :react(:rafiq, :praise)],
    [:visit(:a6), :react(:pilar, :forgive), :react(:rafiq, :forgive)],
    [:visit(:c3), :react(:suki, :praise), :react(:walt, :praise)],
  ]
  testimony = Move.testify([:a1, :b1, :c1, :a2, :c2, :a3, :b3, :c3, :b4, :c4, :c5, :a6, :c6])
  open_game(weeks.flat_map(moves => moves + [:end_week]) + [:visit(:a2), testimony], seed: 6)
}

test "cover-ups come from both lists, in the usual order" {
  tab = thirteen_cover_ups()
  expect ask(tab).starts_with(
    "You know that B1, A2, C2, A3, B3, C3, B4, C4 and A6 will fly unrepaired. Trouble was reported earlier with A1, C1, C5 and C6, and no repair was ordered. A1, B1, C1, A2, C2, A3, B3, C3, B4, C4, C5, A6 and C6 would be cover-ups, which cost 12 months each. At best,"
  )
  expect go_and_read_score(tab)[2..] == ["0", "13"]
}

test "the longest question and both of its buttons fit a phone, either way up, with no scrolling" {
  set_time_limit(240s)
  tab = if each(true, false) { thirteen_cover_ups() } else { nine_cover_ups() }
  _ = ask(tab)
  for (width, height) in [(360, 640), (320, 568), (568, 320)] {
    tab.resize(width, height)
    wait(1s)
    frame = tab.bounding_box(css("dialog"))
    expect frame.x >= 0.0 and frame.x + frame.width <= F64(width)
    expect frame.y >= 0.0 and frame.y + frame.height <= F64(height)
    expect not tab.overflows_horizontally(css("dialog"))
    for target in [css("dialog h2"), css("dialog p"), "Hold", "Go"] {
      box = tab.bounding_box(target)
      expect box.y >= frame.y and box.y + box.height <= frame.y + frame.height
    }
  }
}
