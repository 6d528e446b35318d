import test_tabs { css, wait }
import ../helpers { open_game, weeks_pass }
import ../rules/game { Move }

with test_tabs

test "the launch names the faults that the director knows of, and can be held" {
  tab = open_game(
    [Move.visit(:b1)] + weeks_pass(7) + [:visit(:c4), :order_repair(:c4)],
    booked_week: 8,
  )
  tab.click(css("button", text: "Launch"))
  expect tab.is_visible(
    "You know that B1 and C4 will fly unrepaired. Nothing can be fixed in space."
  )
  tab.click("Hold")
  tab.click("Delay")
  tab.click("Pay $7M")
  expect tab.is_visible("End the week")
}

test "the rocket climbs, and then the picture comes" {
  tab = open_game(weeks_pass(7), booked_week: 8)
  tab.click(css("button", text: "Launch"))
  expect tab.is_visible("You know of nothing wrong with any mirror. Nothing can be fixed in space.")
  always(() => tab.count(css(".flaw")) == 0, () => tab.click("Go"))
  expect tab.texts(css("h1")) == ["Liftoff."]
  wait(5s)
  expect tab.count(css(".flaw")) == 12
}

test "the climb can be skipped, and a reload doesn't take the launch back" {
  tab = open_game(weeks_pass(7), booked_week: 8)
  tab.click(css("button", text: "Launch"))
  tab.click("Go")
  if each(true, false) { tab.click("Skip to first light") } else { tab.reload() }
  expect tab.texts(css("h1")) == ["Nobody could have known"]
}
