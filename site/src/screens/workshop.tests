import test_tabs { css }
import ../helpers { open_game, weeks_pass }

with test_tabs

test "a visit shows the fault that the memo called ready" {
  tab = open_game(weeks_pass(5))
  tab.click(css("#line-c2"))
  expect tab.texts(css(".excerpt q")) == ["On track, with an independent focus."]
  expect tab.count(css(".fringe")) == 0 and not tab.is_visible(css(".finding"))
  tab.click("Visit the workshop")
  expect tab.texts(css(".finding > *")) == ["Wrong curve, severity 55", "Serious"]
  expect tab.has_text(css("blockquote"), "polishing it beautifully, to the wrong shape")
  expect tab.attribute(css(".room"), "aria-label") == "The test bands on the mirror are bent"
}

test "a visit before a fault appears finds nothing, and is remembered" {
  tab = open_game()
  tab.click(css("#line-a1"))
  tab.click("Visit the workshop")
  expect tab.texts(css(".finding > *")) == ["Nothing wrong", "Ready"]
  tab.click("Close")
  tab.click("End the week")
  tab.click(css("#line-a1"))
  expect tab.texts(css(".last-visit")) == ["What you saw in week 1: nothing wrong."]
}

test "opening a file isn't a visit, and a reload doesn't give a second one" {
  tab = open_game()
  tab.click(css("#line-a1"))
  tab.press("escape")
  tab.click(css("#line-b1"))
  tab.click("Visit the workshop")
  tab.reload()
  tab.click(css("#line-c1"))
  expect tab.is_visible("This week's visit went to B1.")
    and not tab.is_visible("Visit the workshop")
}
