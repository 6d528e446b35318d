import test_tabs { css }
import ../helpers { launched }

with test_tabs

test "the picture has one flaw for each fault that wasn't repaired in time" {
  tab = launched()
  expect tab.count(css(".flaw")) == 11 and tab.count(css("#flaw-c2")) == 0
  expect tab.texts(css(".flaw text")) == [
    "A1 · Stuck motor", "B1 · Scratch", "C1 · Loose mount", "A2 · Wrong curve", "C3 · Haze",
    "A4 · Warp", "C4 · Stuck motor", "A5 · Haze", "C5 · Warp", "B6 · Loose mount", "C6 · Scratch",
  ]

  // C4 was still on the bench, as bad as when its repair was ordered.
  expect tab.attribute(css("#flaw-c4"), "aria-label") == "Stuck motor in C4, severity 67"
  expect tab.attribute(css("#flaw-b1"), "aria-label") == "Scratch in B1, severity 62"
}

test "a flaw is drawn in its mirror's place, in its fault's shape, and to its size" {
  tab = launched()
  expect tab.attribute(css("#flaw-c5"), "transform") == "translate(-264.0,0.0)"
  expect tab.attribute(css("#flaw-c5 .kind-warp"), "transform") == "scale(1) rotate(285)"
}

// The flaws come to 630, and the repairs cost 8 and 16 of the 150.
test "the score follows from the flaws and the reserve" {
  tab = launched()
  expect tab.texts(css("h1")) == ["Nobody could have known"]
  expect tab.texts(css(".score dd")) == ["1,776", "38%", "123", "2 of 12"]
  expect tab.count(css(".galaxy")) == 37
}
