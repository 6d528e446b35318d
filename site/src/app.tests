import test_tabs { BrowserTab, css, open_tab, wait }
import ./helpers {
  end_weeks_and_launch, launch, launched, open_game, open_save, pass_everything, reserve, visit,
  weeks_pass,
}
import ./rules/chart { Mirror }

with test_tabs

test "a later launch date leaves a smaller reserve" {
  tab = open_tab("/")
  expect tab.texts(css("output")) == ["21 March, week 11", "$146M in reserve"]
  tab.type("Choose your launch date", "16")
  expect tab.texts(css("output")) == ["25 April, week 16", "$126M in reserve"]
  tab.click("Book the rocket")
  tab.reload()
  expect tab.texts(css(".figures dd")) == ["25 April, week 16", "$126M"]
}

test "the example in README.md plays as it says" {
  tab = open_save(`{"game":{"seed":7,"booked_week":10}}`)
  expect tab.texts(css("h1")) == ["Week 1"] and reserve(tab) == "$150M"
  expect tab.count(css(".line .is-ready")) == 18
  expect tab.texts(css("#line-c2 .sentence")) == ["On track, with its paperwork in order."]
  visit(tab, :c2)
  expect tab.texts(css(".finding b")) == ["Wrong curve, severity 35"]
  expect tab.texts(css(".occasion"))[1..] == List.filled(2, Text("Caught passing C2 as ready."))
  for button in ["Forgive Ingrid", "Forgive Conrad"] { tab.click(button) }
  expect tab.texts(css(".effect")) == ["Fear falls from 5 to 2.", "Fear falls from 7 to 4."]
  for button in ["Order the repair", "Close"] { tab.click(button) }
  expect reserve(tab) == "$142M"
  end_weeks_and_launch(tab)
  expect tab.count(css(".flaw")) == 11 and tab.texts(css(".score dd"))[0] == "1,805"
  for button in [css("#flaw-b1"), "Unfold", "Unfold", "Unfold"] { tab.click(button) }
  expect tab.texts(css(".said"))[3].starts_with("The scratch runs from edge to edge.")
}

test "on a phone, the desk opens at its top" {
  tab = open_tab("/")
  tab.resize(360, 640)
  tab.click("Book the rocket")
  wait(1s)
  expect tab.bounding_box(css("h1")).y >= 0.0
}

// The director visits a mirror, forgives whoever was caught, and repairs all that's known.
fn direct_one_week(tab: BrowserTab, mirror: Mirror) {
  visit(tab, mirror)
  for manager in [mirror.supervisor, mirror.head] { tab.click("Forgive {manager.first_name}") }
  tab.click("Order the repair")
  tab.click("Close")
}

// The bills are 8, 9, 10, 9, 10, 11, 13, 12, 12, 11, 11 and 13, which leave 5 of the 134. That
// wouldn't pay for disclosures, so the mirrors in repair are passed, and three grants make it 17.
test "a director who finds every fault in time gets a perfect star" {
  set_time_limit(240s)
  tab = open_game(booked_week: 14)
  for mirror in [Mirror.c2, :c4, :a2, :b1, :c1, :c3, :c5, :c6, :a4, :a5, :b6, :a1] {
    direct_one_week(tab, mirror)
    tab.click("End the week")
    if tab.is_visible("Testify") { pass_everything(tab) }
  }

  tab.click("End the week")
  tab.click("End it anyway")
  launch(tab)
  expect tab.texts(css("h1")) == ["A perfect star"] and tab.count(css(".flaw")) == 0
  expect tab.texts(css(".score dd"))[..3] == ["6,800", "100%", "68"]
}

test "every screen fits a phone" {
  set_time_limit(240s)
  tab = open_tab("/")
  tab.resize(360, 640)
  expect not tab.overflows_horizontally(css("html"))
  desk = open_game([:visit(:c2)], booked_week: 16)
  desk.resize(360, 640)
  expect not desk.overflows_horizontally(css("html"))
  desk.click(css("#line-c2"))
  expect not desk.overflows_horizontally(css("dialog"))
  inquiry = launched()
  inquiry.resize(360, 640)
  expect not inquiry.overflows_horizontally(css("html"))
}

test "random clicks don't break the desk or the inquiry" {
  set_time_limit(240s)
  tab = if each(true, false) { launched() } else { open_game(weeks_pass(7), booked_week: 9) }
  tab.run_random_steps(120)
}
