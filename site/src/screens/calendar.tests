import test_tabs { css, open_tab }
import ../helpers { open_game }

with test_tabs

test "a double click doesn't end two weeks" {
  tab = open_game([:visit(:a1)])
  tab.double_click("End the week")
  expect tab.texts(css("h1")) == ["Week 2"] and tab.is_visible("End the week without a visit?")
  tab.click("Cancel")
  expect tab.texts(css("h1, .timeline .now")) == ["Week 2", "2"]
}

test "a delay costs seven million once it's agreed to, and week 16 is the last" {
  tab = open_game(booked_week: 15)
  tab.click("Delay")
  tab.press("escape")
  expect tab.texts(css(".figures dd")) == ["18 April, week 15", "$130M"]
  tab.click("Delay")
  tab.click("Pay $7M")
  expect tab.texts(css(".figures dd")) == ["25 April, week 16", "$123M"]
  expect tab.count(css(".timeline li")) == 16 and tab.is_disabled("Delay")
}

test "resigning asks first, and then goes back to the start" {
  tab = open_game([:end_week])
  tab.click("Help")
  tab.click("Resign and start over")
  tab.click("Cancel")
  expect tab.texts(css("h1")) == ["Week 2"]
  tab.click("Resign and start over")
  tab.click("Resign")
  tab.click("Book the rocket")
  expect tab.texts(css("h1")) == ["Week 1"]
}

test "two tabs share one game, and so one visit" {
  first = open_game()
  second = open_tab("/")
  first.click(css("#line-a1"))
  second.click(css("#line-b1"))
  first.click("Visit the workshop")
  expect second.is_visible("This week's visit went to A1.")
}
