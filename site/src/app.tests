import test_tabs { css, open_tab, wait }
import ./helpers { launched, open_game }

with test_tabs

test "a later launch date leaves a smaller reserve" {
  tab = open_tab("/")
  expect tab.texts(css("output")) == ["21 March, week 11", "$146M in reserve"]
  tab.type("Choose your launch date", "16")
  expect tab.texts(css("output")) == ["25 April, week 16", "$126M in reserve"]
  tab.click("Book the rocket")
  tab.reload()
  expect tab.texts(css(".figures dd")) == ["25 April, week 16", "$126M"]
}

test "a new telescope is asked about first, and the best score outlasts a resignation" {
  tab = launched()
  tab.click("Build a new telescope")
  tab.click("Cancel")
  expect tab.count(css(".flaw")) == 11
  tab.click("Build a new telescope")
  tab.click("Start again")
  expect tab.is_visible("Your best telescope found 1,776 galaxies.")
  tab.click("Book the rocket")
  tab.click("Help")
  tab.click("Resign and start over")
  tab.click("Resign")
  expect tab.is_visible("Your best telescope found 1,776 galaxies.")
}

test "a saved game that can't be read gives a fresh start" {
  tab = open_game()
  tab.store(:local, "all-mirrors", `{"game": {"seed": 7, "booked_week": 99}}`)
  tab.reload()
  tab.click("Book the rocket")
  expect tab.texts(css("h1")) == ["Week 1"]
}

test "on a phone, the desk opens at its top" {
  tab = open_tab("/")
  tab.resize(360, 640)
  tab.click("Book the rocket")
  wait(1s)
  expect tab.bounding_box(css("h1")).y >= 0.0
}
