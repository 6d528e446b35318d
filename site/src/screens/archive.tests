import test_tabs { css }
import ../helpers { launched }

with test_tabs

// In week 1 the notes are 26, 26, 35, 26 and 35, and nothing reaches the memos. In week 10 they're
// the eleven flaws, less the 67 of C4, which was in the shop.
test "each week's bars add up that week's notes and memos, and the worst week is open" {
  tab = launched()
  expect tab.texts(css("#week-1 small")) == ["148", "0"]
  expect tab.texts(css("#week-10 small")) == ["563", "135"]
  expect tab.attribute(css("#week-10 .told"), "style") == "height: 22%;"
  expect tab.has_text(css(".summary"), "notes, 13% reached your desk")
  expect tab.attribute(css("#week-9"), "aria-pressed") == "true"
  expect tab.attribute(css("#week-9 .written"), "style") == "height: 100%;"
  expect tab.attribute(css("#week-1 .written"), "style") == "height: 25%;"
}

test "the climb shows a mirror's news at each level, and each manager's fear" {
  tab = launched()
  tab.click(css("#week-10"))
  expect tab.texts(css("#climb-b1 text")) == ["62", "42", "30", "16", "B1"]
  heights = ["critical", "serious", "minor", "ready"].map(
    stamp => tab.attribute(css("#climb-b1 .is-{stamp}"), "transform") else ""
  )
  expect heights == ["translate(0 290)", "translate(0 212)", "translate(0 134)", "translate(0 56)"]
  expect tab.texts(css("#climb-b2 text")) == ["B2"]
  expect tab.count(css("#climb-c2 .is-repaired")) == 4
    and tab.count(css("#climb-c4 .is-in_repair")) == 4
  expect tab.texts(css(".occupant"))[..2] == ["Odile, fear 7", "Tomas, fear 6"]
}

test "any week's memos can be read again, corrected, and unfolded" {
  tab = launched()
  tab.click(css("#week-1"))
  expect tab.texts(css(".cover h2")) == ["All mirrors reported ready."]
  expect tab.texts(css(".line:has(.correction) .label")) == ["B1", "C1", "C2", "C3", "C4"]
  expect tab.texts(css("#line-c3 .correction")) == ["Haze, severity 26"]
  tab.click(css("#line-c3"))
  for _ in 0..3 { tab.click("Unfold") }
  expect tab.texts(css(".gauge small"))
    == ["Severity 0", "Severity 0", "Severity 13", "Severity 26"]
}

test "a sound mirror's memo unfolds into a contented note" {
  tab = launched()
  tab.click(css("#climb-b2"))
  expect tab.has_text(css("dialog .heading"), "No fault on record")
  for _ in 0..3 { tab.click("Unfold") }
  expect tab.texts(css(".gauge .stamp")) == List.filled(4, Text("Ready"))
}
