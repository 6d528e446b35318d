// Saves that earlier versions of the game wrote, which are spelled out as they were stored.
import test_tabs { BrowserTab, css }
import ./helpers { end_week, launch, open_save, reserve }

with test_tabs

// When this was saved, forgiving Tomas took his fear to 4, and so week 6's memo admitted A2.
test "an earlier save is replayed by today's rules, without the moves that they refuse" {
  moves = """
    "end_week", "end_week", "end_week",
    \{"visit": "c2"}, \{"react": ["tomas", "forgive"]}, \{"react": ["conrad", "forgive"]},
    "end_week", "end_week", \{"order_repair": "a2"}, "end_week"
    """
  tab = open_save(`{"game": {"seed": 7, "booked_week": 12, "moves": [` + moves + "]}}")
  expect tab.texts(css("h1")) == ["Week 7"] and reserve(tab) == "$142M"
  tab.click(css("#person-tomas"))
  expect tab.texts(css(".memories li")) == ["Forgiven for bad news in week 4"]
  expect tab.count(css(".pips .lit")) == 6
}

// When this was saved, the two words docked $6M and the telescope found 1,788 galaxies.
test "an earlier save gets nothing for blame in its launch week, and its best score stays" {
  moves = `"end_week",`.repeat(9) + `{"react":["conrad","blame"]},{"react":["ingrid","blame"]}`
  tab = open_save(
    `{"game":{"seed":7,"booked_week":10,"moves":[` + moves + `,"launch"]},"best_score":1788}`
  )
  expect tab.texts(css(".score dd")) == ["1,749", "36%", "135", "4 of 12", "1,788"]
  expect tab.count(css(".left-out")) == 0
}

// These are from before there were hearings.
fn open_old_save(moves: Str) -> BrowserTab {
  open_save(`{"game":{"seed":7,"booked_week":10,"moves":[` + moves + `]},"best_score":0}`)
}

test "an old save keeps its numbers, and has just the hearings that were still to come" {
  tab = open_old_save(`"end_week","end_week","end_week","end_week"`)
  expect tab.texts(css("h1")) == ["Week 5"] and reserve(tab) == "$150M"
  expect tab.count(css(".left-out, .minutes")) == 0
  for _ in 5..10 { end_week(tab) }
  tab.reload()
  expect reserve(tab) == "$151M" and tab.count(css(".left-out")) == 0
  launch(tab)
  expect tab.texts(css(".transcript td"))
    == ["Week 6", "Nothing", "Nothing", "$4M granted", "Week 9", "C2", "Nothing", "$3M cut"]
}

test "an old save that has launched had no hearing" {
  tab = open_old_save(`"end_week",`.repeat(9) + `"launch"`)
  expect tab.is_visible("Months of observing, with $150M left")
  expect tab.texts(css(".score dd"))[0] == "1,749"
  expect tab.count(css(".transcript, .left-out")) == 0
}
