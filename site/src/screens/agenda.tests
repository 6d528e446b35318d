import test_tabs { css }
import ../helpers { open_game, weeks_pass }

with test_tabs

test "the agenda follows the week, and starts afresh in the next" {
  tab = open_game([:visit(:c2), :react(:tomas, :forgive)])
  expect tab.texts(css(".agenda b"))
    == ["Visited C2", "Forgave Tomas", "Have another", "Repair C2?"]
  expect tab.texts(css(".agenda .done small"))
    == ["Wrong curve, severity 35.", "Fear falls from 7 to 6."]
  tab.click("End the week")
  expect tab.texts(css(".agenda b"))
    == ["Visit a workshop", "Have a word", "Have another", "Repair C2?"]
}

test "the map and the margin show what the director knows, and no more" {
  tab = open_game([:visit(:b2), :end_week, :visit(:c2), :end_week, :visit(:c4), :order_repair(:c4)])
  expect tab.texts(css(".tile .state")).filter(it => it != "")
    == ["OK wk 1", "Serious", "In repair"]
  expect tab.texts(css(".tile:not(.is-ready) .name")) == ["C2", "C4"]
  expect tab.texts(css(".line:has(.margin) .label")) == ["C2", "C4"]
  expect tab.texts(css(".margin")) == ["I saw it. Not fixed!", "Repair ordered."]
}

test "the map takes a memo's word for a fault, and opens that mirror's file" {
  tab = open_game(weeks_pass(9))
  expect tab.texts(css("#tile-c2 .state")) == ["Minor"]
  tab.click(css("#tile-c2"))
  expect tab.texts(css("dialog h2")) == ["Mirror C2"]
}
