import test_tabs { css, wait }
import ../helpers { open_game, weeks_pass }
import ../rules/budget { LaunchWeek }
import ../rules/chart { Manager }
import ../rules/game { Game, Move }
import ../rules/mind { Reaction }
import ../words/terms { stamp_of }

with test_tabs

test "the launch names the faults that the director knows of, and can be held" {
  tab = open_game(
    [Move.visit(:b1)] + weeks_pass(7) + [:visit(:c4), :order_repair(:c4)],
    booked_week: 8,
  )
  tab.click(css("button", text: "Launch"))
  expect tab.is_visible(
    "You know that B1 and C4 will fly unrepaired. Nothing can be fixed in space."
  )
  tab.click("Hold")
  tab.click("Delay")
  tab.click("Pay $7M")
  expect tab.is_visible("End the week")
}

test "the rocket climbs, and then the picture comes" {
  tab = open_game(weeks_pass(7), booked_week: 8)
  tab.click(css("button", text: "Launch"))
  expect tab.is_visible("You know of nothing wrong with any mirror. Nothing can be fixed in space.")
  always(() => tab.count(css(".flaw")) == 0, () => tab.click("Go"))
  expect tab.texts(css("h1")) == ["Liftoff."]
  wait(5s)
  expect tab.count(css(".flaw")) == 12
}

test "the climb can be skipped, and a reload doesn't take the launch back" {
  tab = open_game(weeks_pass(7), booked_week: 8)
  tab.click(css("button", text: "Launch"))
  tab.click("Go")
  if each(true, false) { tab.click("Skip to first light") } else { tab.reload() }
  expect tab.texts(css("h1")) == ["Nobody could have known"]
}

// Week 9's memo stamps C2 Minor, and week 10's stamps it Ready.
test "the launch recalls a fault that a memo took back" {
  tab = open_game(weeks_pass(8) + [:react(:conrad, :blame)])
  expect tab.texts(css(".figures dd"))[1] == "$153M"
  tab.click("End the week")
  tab.click("End it anyway")
  tab.click("Testify")
  tab.click(css("button", text: "Launch"))
  expect tab.is_visible(
    "Trouble was reported earlier with C2, and no repair was ordered. Nothing can be fixed in space."
  )
  tab.click("Hold")
  tab.click(css("#line-c2"))
  expect tab.is_visible("You can order a repair once a memo admits a fault, or you see one.")
}

// Week 10's memo admits A2, C2, C4 and C5, and week 11's admits none of them.
test "a mirror that's known to fly unrepaired isn't also recalled" {
  tab = open_game(
    weeks_pass(9) + [:react(:conrad, :blame), :order_repair(:c5), :end_week, :visit(:c4)],
    booked_week: 11,
  )
  tab.click(css("button", text: "Launch"))
  expect tab.is_visible(
    "You know that C4 and C5 will fly unrepaired. Trouble was reported earlier with A2 and C2, and no repair was ordered. Nothing can be fixed in space."
  )
}

data Turn { visited: Mirror?, repaired: Mirror, spoken_to: Manager, reaction: Reaction }

// Conrad is forgiven and then blamed, so that the memos admit faults and then take them back.
fn moves_until_launch(booked_week: LaunchWeek, turns: [Turn]) -> List<Move> {
  var moves = List<Move>()
  for i, turn in turns[..booked_week] {
    if i > 0 { moves.push(:end_week) }
    if turn.visited is some(mirror) { moves.push(:visit(mirror)) }
    moves.extend([:order_repair(turn.repaired), :react(turn.spoken_to, turn.reaction)])
    moves.push(:react(:conrad, if i < booked_week - 3 { :forgive } else { :blame }))
  }

  moves
}

test "the launch names each mirror that flies flawed and was ever seen or reported, and no other" (
  seed: u32,
  booked_week: LaunchWeek,
  turns: [Turn; 16],
) {
  set_time_limit(240s)
  moves = moves_until_launch(booked_week, turns)
  project = Game { seed, booked_week, moves: moves + [:launch] }.replay()
  debrief = project.debrief() else panic("it didn't launch")
  expected = Mirror.all.filter(mirror => {
    was_seen = project.visits.any((_, it) => it.mirror == mirror and it.found is :faulty(_))
    was_stamped =
      debrief.archive.any(it => stamp_of(it.trail(mirror).memo) is :minor | :serious | :critical)
    debrief.flaws.any(flaw => flaw.mirror == mirror) and (was_seen or was_stamped)
  })

  tab = open_game(moves, booked_week: booked_week, seed: seed)
  tab.click(css("button", text: "Launch"))
  question = tab.texts(css("dialog")).join("")
  for mirror in Mirror.all {
    times_named = question.split_text(mirror.label).list().size - 1
    expect times_named == if expected.has(mirror) { 1 } else { 0 }
  }

  expect question.contains("nothing wrong") == expected.is_empty()
}
