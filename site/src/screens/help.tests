import test_tabs { css, open_tab }
import ../helpers { open_game }

with test_tabs

test "the first screen and Help explain hearings" {
  tab = open_tab("/")
  expect tab.has_text(css(".duties"), "Testify in weeks 3, 6 and 9.")
  for button in ["Book the rocket", "Help"] { tab.click(button) }
  for rule in ["grants $4M", "cuts $3M for each new", "fear rises by 2", "costs 12 months"] {
    expect tab.has_text(css(".help"), rule)
  }
}

test "Help says that blame doesn't pay in the launch week" {
  tab = open_game()
  tab.click("Help")
  expect tab.has_text(css(".help"), "wins back a little money, except in the week of the launch")
}

test "resigning asks first, and then goes back to the start" {
  tab = open_game([:end_week])
  tab.click("Help")
  tab.click("Resign and start over")
  tab.click("Cancel")
  expect tab.texts(css("h1")) == ["Week 2"]
  tab.click("Resign and start over")
  tab.click("Resign")
  tab.click("Book the rocket")
  expect tab.texts(css("h1")) == ["Week 1"]
}
