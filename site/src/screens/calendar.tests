import test_tabs { css }
import ../helpers { delay, moves_until, open_game, weeks_pass }

with test_tabs

test "a double click doesn't end two weeks" {
  tab = open_game([:visit(:a1)])
  tab.double_click("End the week")
  expect tab.texts(css("h1")) == ["Week 2"] and tab.is_visible("End the week without a visit?")
  tab.click("Cancel")
  expect tab.texts(css("h1, .timeline .now")) == ["Week 2", "2"]
}

test "a delay costs seven million once it's agreed to, and week 16 is the last" {
  tab = open_game(booked_week: 15)
  tab.click("Delay")
  tab.press("escape")
  expect tab.texts(css(".figures dd")) == ["18 April, week 15", "$130M"]
  delay(tab)
  expect tab.texts(css(".figures dd")) == ["25 April, week 16", "$123M"]
  expect tab.count(css(".timeline li")) == 16 and tab.is_disabled("Delay")
}

test "the timeline marks the hearings that were held and are to come, by the date as it stands" {
  marked = css(".timeline [title=Hearing]:has(svg)")
  tab = open_game(moves_until(5), booked_week: 9)
  expect tab.texts(marked) == ["3", "6"]
  delay(tab)
  expect tab.texts(marked) == ["3", "6", "9"]
  expect open_game(weeks_pass(4)).texts(marked) == ["6", "9"]
}
