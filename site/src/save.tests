// Saving when all goes well. The rest is in unsaved, other_tabs, damaged_saves and old_saves.tests.
import test_tabs { css }
import ./helpers { delay, launched, open_game, resign, saved_game, saved_in, start_again, visit }

with test_tabs

test "each move is saved as it's made, and a reload shows the same desk" {
  tab = open_game()
  visit(tab, :c2)
  tab.click("Blame Tomas")
  tab.click("Order the repair")
  tab.click("Close")
  delay(tab)
  tab.click("End the week")
  expect saved_in(tab) == saved_game([
    :visit(:c2), :react(:tomas, :blame), :order_repair(:c2), :delay_launch, :end_week,
  ])
  shown = tab.screen()
  tab.reload()
  expect tab.screen() == shown
}

test "a new telescope is asked about first, and the best score outlasts a resignation" {
  tab = launched()
  tab.click("Build a new telescope")
  tab.click("Cancel")
  expect tab.count(css(".flaw")) == 11
  start_again(tab)
  expect tab.is_visible("Your best telescope found 1,776 galaxies.")
  tab.click("Book the rocket")
  resign(tab)
  expect tab.is_visible("Your best telescope found 1,776 galaxies.")
}
