import test_tabs { css }
import ../helpers { launched, moves_until, open_game }

with test_tabs

test "the record has every fault, with its prices and its fate" {
  tab = launched()
  expect tab.texts(css(".ledger .link"))
    == ["B1", "C1", "C2", "C3", "C4", "A2", "C6", "C5", "A4", "A5", "B6", "A1"]
  cells = tab.texts(css(".ledger tbody :is(td, th)"))
  expect cells[14..21] == ["C2", "Wrong curve", "Week 1", "Never", "$8M", "$8M", "Repaired"]
  expect cells[28..35] == [
    "C4",
    "Stuck motor",
    "Week 1",
    "Never",
    "$8M",
    "$16M",
    "In the picture at severity 67, repair unfinished",
  ]

  // In week 8 it was 61, which became 44, 32 and 18. A week later it was 65, 47, 34 and 20.
  expect cells[35..42]
    == ["A2", "Wrong curve", "Week 2", "Week 9", "$9M", "Nothing", "In the picture at severity 69"]
}

test "a repaired fault can be traced too" {
  tab = launched()
  tab.click("Unfold C2")
  expect tab.has_text(css("dialog .heading"), "Wrong curve from week 1, repaired")
  expect tab.texts(css(".stepper b")) == ["Week 1, 6 January"]
}

test "the record sorts by the first price either way, with ties in the memos' order" {
  tab = open_game(moves_until(10) + [:launch])
  tab.click("Price at first")
  expect tab.texts(css(".ledger .link"))
    == ["B1", "C1", "C3", "A5", "B6", "C6", "A4", "C2", "C4", "A1", "A2", "C5"]
  tab.click("Price at first")
  expect tab.texts(css(".ledger .link"))
    == ["A1", "A2", "C5", "C2", "C4", "A4", "B1", "C1", "C3", "A5", "B6", "C6"]
}
