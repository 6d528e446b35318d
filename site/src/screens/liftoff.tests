import test_tabs { css, wait }
import ../helpers { open_game, weeks_pass }
import ../rules/game { Move }

with test_tabs

test "the launch names the faults that the director knows of, and can be held" {
  tab = open_game(
    [Move.visit(:b1)] + weeks_pass(7) + [:visit(:c4), :order_repair(:c4)],
    booked_week: 8,
  )
  tab.click(css("button", text: "Launch"))
  expect tab.is_visible(
    "You know that B1 and C4 will fly unrepaired. Nothing can be fixed in space."
  )
  tab.click("Hold")
  tab.click("Delay")
  tab.click("Pay $7M")
  expect tab.is_visible("End the week")
}

test "the rocket climbs, and then the picture comes" {
  tab = open_game(weeks_pass(7), booked_week: 8)
  tab.click(css("button", text: "Launch"))
  expect tab.is_visible("You know of nothing wrong with any mirror. Nothing can be fixed in space.")
  always(() => tab.count(css(".flaw")) == 0, () => tab.click("Go"))
  expect tab.texts(css("h1")) == ["Liftoff."]
  wait(5s)
  expect tab.count(css(".flaw")) == 12
}

test "the climb can be skipped, and a reload doesn't take the launch back" {
  tab = open_game(weeks_pass(7), booked_week: 8)
  tab.click(css("button", text: "Launch"))
  tab.click("Go")
  if each(true, false) { tab.click("Skip to first light") } else { tab.reload() }
  expect tab.texts(css("h1")) == ["Nobody could have known"]
}

// Week 9's memo stamps C2 Minor, and week 10's stamps it Ready.
test "the launch recalls a fault that a memo took back" {
  tab = open_game(weeks_pass(8) + [:react(:conrad, :blame)])
  expect tab.texts(css(".figures dd"))[1] == "$153M"
  tab.click("End the week")
  tab.click("End it anyway")
  tab.click(css("button", text: "Launch"))
  expect tab.is_visible(
    "Trouble was reported earlier with C2, and no repair was ordered. Nothing can be fixed in space."
  )
  tab.click("Hold")
  tab.click(css("#line-c2"))
  expect tab.is_visible("You can order a repair once a memo admits a fault, or you see one.")
}

// Week 10's memo admits A2, C2, C4 and C5, and week 11's admits none of them.
test "a mirror that's known to fly unrepaired isn't also recalled" {
  tab = open_game(
    weeks_pass(9) + [:react(:conrad, :blame), :order_repair(:c5), :end_week, :visit(:c4)],
    booked_week: 11,
  )
  tab.click(css("button", text: "Launch"))
  expect tab.is_visible(
    "You know that C4 and C5 will fly unrepaired. Trouble was reported earlier with A2 and C2, and no repair was ordered. Nothing can be fixed in space."
  )
}
