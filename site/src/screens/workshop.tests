import random
import test_tabs { BrowserTab, css }
import ../helpers { mending, moves_until, open_game, reserve, visit, weeks_pass }
import ../rules/fault { Week, draw_faults }
import ../words/terms { name_of }

with test_tabs

test "a visit shows the fault that the memo called ready" {
  tab = open_game(weeks_pass(5))
  tab.click(css("#line-c2"))
  expect tab.texts(css(".excerpt q")) == ["On track, with an independent focus."]
  expect tab.count(css(".fringe")) == 0 and not tab.is_visible(css(".finding"))
  tab.click("Visit the workshop")
  expect tab.texts(css(".finding > *")) == ["Wrong curve, severity 55", "Serious"]
  expect tab.has_text(css("blockquote"), "polishing it beautifully, to the wrong shape")
  expect tab.attribute(css(".room"), "aria-label") == "The test bands on the mirror are bent"
}

fn middle_band_is_straight(tab: BrowserTab) -> Bool {
  points = tab.attribute(css(".fringe:nth-of-type(10)"), "points") else panic("no band")
  points.split(' ').list().all(point => point.ends_with(",0.0"))
}

test "the mirror is drawn as it is, though the memo leaves its fault out" {
  (mirror, is_sound) = each((Mirror.c2, false), (Mirror.b2, true))
  tab = open_game()
  visit(tab, mirror)
  expect middle_band_is_straight(tab) == is_sound
}

// A warp twists the mirror about its middle band, so this looks at the next one.
fn is_drawn_bent(tab: BrowserTab) -> Bool {
  points = tab.attribute(css(".fringe:nth-of-type(11)"), "points") else panic("no band")
  points.split(' ').list().any(point => not point.ends_with(",12.3"))
}

test "a visit to any mirror of any telescope shows it as the record has it" (
  seed: u32,
  week: Week,
  mirror: Mirror,
) {
  set_time_limit(240s)
  var rng = random.new(seed)
  faults = draw_faults(edit rng)
  tab = open_game(weeks_pass(week - 1), booked_week: 16, seed: seed)
  visit(tab, mirror)
  if faults.get(mirror) is some(fault) and fault.began <= week {
    severity = fault.first_severity + 4 * (week - fault.began)
    expect tab.texts(css(".finding b")) == ["{name_of(fault.kind)}, severity {severity}"]
    expect is_drawn_bent(tab)
  } else {
    expect tab.texts(css(".finding b")) == ["Nothing wrong"] and not is_drawn_bent(tab)
  }
}

test "a visit before a fault appears finds nothing, and is remembered" {
  tab = open_game()
  visit(tab, :a1)
  expect tab.texts(css(".finding > *")) == ["Nothing wrong", "Ready"]
  tab.click("Close")
  tab.click("End the week")
  tab.click(css("#line-a1"))
  expect tab.texts(css(".last-visit")) == ["What you saw in week 1: nothing wrong."]
}

test "a visit finds a mirror off its stand while it's in repair, and fully repaired once it's back" {
  away = open_game(moves_until(2, mending([:c2])))
  visit(away, :c2)
  expect away.texts(css(".finding b")) == ["In repair until week 3"]
  expect away.attribute(css(".room"), "aria-label") == "The mirror is off its stand"
  back = open_game(moves_until(3, mending([:c2])))
  visit(back, :c2)
  expect back.texts(css(".finding b")) == ["Fully repaired"]
  expect back.texts(css(".repair p")) == ["The repair cost $8M. It came back in week 3."]
}

test "opening a file isn't a visit, and a reload doesn't give a second one" {
  tab = open_game()
  tab.click(css("#line-a1"))
  tab.press("escape")
  visit(tab, :b1)
  tab.reload()
  tab.click(css("#line-c1"))
  expect tab.is_visible("This week's visit went to B1.")
    and not tab.is_visible("Visit the workshop")
}

test "a double click on a button makes its move once" {
  tab = open_game([:visit(:c2)])
  tab.click(css("#line-c2"))
  tab.double_click("Order the repair")
  expect reserve(tab) == "$142M" and tab.count(css(".toast")) == 0
}

test "a double click on a memo's line doesn't press the button that appears under it" {
  tab = open_game()
  tab.click(css("#line-b4"))
  button = tab.bounding_box("Praise Conrad")
  tab.click("Close")
  (x, y) = (button.x + button.width / 2.0, button.y + button.height / 2.0)
  name = ["a4", "b4", "c4"].last_where(it => tab.bounding_box(css("#line-{it}")).y <= y) else "a4"
  line = tab.bounding_box(css("#line-{name}"))
  tab.point_at(css("#line-{name}"), x - line.x, y - line.y)
  tab.double_click(css("#line-{name}"))
  expect tab.is_visible("Praise Conrad") and tab.count(css(".agenda .done")) == 0
}
