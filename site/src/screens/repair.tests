import test_tabs { css }
import ../helpers { delays, open_game, reserve, weeks_pass }
import ../rules/game { Game, Move }

with test_tabs

test "a fault that was seen is repaired at the price that was offered" {
  tab = open_game()
  tab.click(css("#line-c2"))
  expect not tab.is_visible("Order the repair")
  tab.click("Visit the workshop")
  expect tab.texts(css(".repair b")) == ["$8M and 2 weeks"]
  tab.click("Order the repair")
  expect tab.texts(css(".repair p")) == ["The repair cost $8M. It will be back in week 3."]
  tab.click("Close")
  expect reserve(tab) == "$142M"
  tab.click("End the week")
  expect tab.texts(css("#line-c2 .stamp")) == ["In repair"]
  expect tab.texts(css(".cover h2")) == ["17 of 18 mirrors reported ready."]
}

test "a fault that was seen and left costs more the next week" {
  tab = open_game([:visit(:c2), :end_week])
  tab.click(css("#line-c2"))
  expect tab.texts(css(".repair b")) == ["$9M and 2 weeks"]
}

test "a repair that's ordered from a memo costs more and takes longer than the memo suggested" {
  tab = open_game(weeks_pass(9), booked_week: 11)
  tab.click(css("#line-c2"))
  expect tab.texts(css(".repair b")) == ["$5M and 1 week"] and tab.count(css(".repair strong")) == 0
  expect tab.has_text(css(".repair p"), "It may really cost more, and take longer.")
  tab.click("Order the repair")
  expect tab.has_text(
    css(".repair p"),
    "cost $17M, though the memo suggested $5M. It will be back in week 13.",
  )
  expect tab.has_text(css(".repair strong"), "after the launch")
}

test "a repair that can't be finished in time says so before it's ordered" {
  tab = open_game(weeks_pass(9))
  tab.click(css("#line-c2"))
  expect tab.texts(css(".repair strong"))
    == ["It won't be back in time unless you delay the launch."]
}

test "a bill that's more than the reserve is refused, and nothing is spent" {
  // In week 16 these cost 21, 21, 23, 22 and 23 of the 126.
  repairs = [
    Move.order_repair(:b1), :order_repair(:c1), :order_repair(:c2), :order_repair(:c5),
    :order_repair(:a2),
  ]
  tab = open_game(weeks_pass(15) + repairs, booked_week: 16)
  tab.click(css("#line-c4"))
  tab.click("Order the repair")
  expect tab.is_visible("The real bill would be $23M, which is more than your reserve.")
  expect reserve(tab) == "$16M"
}

// In week 14, C2's repair takes until week 17.
test "a repair that would end after the last launch date doesn't suggest a delay" {
  tab = open_game(weeks_pass(13) + [:visit(:c2)], booked_week: 14)
  tab.click(css("#line-c2"))
  expect tab.texts(css(".repair strong"))
    == ["It won't be back in time, even for the last launch date."]
  tab.click("Order the repair")
  expect tab.texts(css(".repair strong"))
    == ["That's after the last launch date, so it will fly with its fault."]
}

// Five delays and five repairs leave $26M. C1 takes $18M of that, and needs three more delays.
test "nor does one that would leave too little to pay for it" {
  repairs = [Mirror.b1, :a2, :c2, :c4, :c5].map(mirror => Move.order_repair(mirror))
  moves = delays(5) + weeks_pass(12) + repairs + [:visit(:c1)]
  tab = open_game(moves, booked_week: 8)
  tab.click(css("#line-c1"))
  expect tab.texts(css(".repair b")) == ["$18M and 3 weeks"]
  expect tab.texts(css(".repair strong"))
    == ["It won't be back in time, and you wouldn't have enough left for the delay."]
  tab.click("Order the repair")
  expect reserve(tab) == "$8M"
  expect tab.texts(css(".repair strong"))
    == ["That's after the launch, and your reserve won't cover the delay."]
}

// The advice is judged by taking it: order the repair, buy every delay there is, and see the
// picture.
test "the offer and the receipt suggest a delay just when one is needed and would save the mirror" {
  set_time_limit(240s)
  launch_week = each(11..=16)
  week = launch_week - each(0..=3)
  other_repairs = Mirror.all.filter(it => it != :c1)[..each(0, 17)]
  moves = delays(launch_week - 8)
    + weeks_pass(week - 1)
    + other_repairs.map(mirror => Move.order_repair(mirror))
    + [:visit(:c1)]

  ordered = moves + [:order_repair(:c1)]
  is_saved_by_delay =
    flies_with_flaw(:c1, ordered) and not flies_with_flaw(:c1, ordered + delays(8))

  tab = open_game(moves, booked_week: 8)
  tab.click(css("#line-c1"))
  expect tab.has_text(css(".repair p"), "unless you delay") == is_saved_by_delay
  if tab.is_enabled("Order the repair") { tab.click("Order the repair") }
  expect tab.has_text(css(".repair p"), "unless you delay") == is_saved_by_delay
}

fn flies_with_flaw(mirror: Mirror, moves: [Move]) -> Bool {
  game = Game { seed: 7, booked_week: 8, moves: moves + weeks_pass(16) + [:launch] }
  debrief = game.replay().debrief() else panic("it didn't launch")
  debrief.flaws.any(flaw => flaw.mirror == mirror)
}
