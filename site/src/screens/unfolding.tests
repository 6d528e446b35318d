import random
import test_tabs { BrowserTab, css, wait }
import ../helpers { launched, moves_until, open_game, three_visits }
import ../rules/fault { draw_faults }
import ../rules/game { Game, Move }
import ../rules/mind { Reaction }

with test_tabs

test "a flaw's cheerful memo unfolds, a level at a time, into the worried note" {
  tab = launched()
  tab.click(css("#flaw-b1"))
  expect tab.has_text(css("dialog .heading"), "Scratch from week 1, launched unrepaired")
  expect tab.texts(css(".said")) == ["Good to go, with a richly detailed surface."]
  for _ in 0..3 { tab.click("Unfold") }
  expect tab.texts(css(".gauge small"))
    == ["Severity 16", "Severity 30", "Severity 42", "Severity 62"]
  expect tab.attribute(css(".note .track i"), "style") == "width: 62%;"
  expect tab.texts(css(".gauge .stamp")) == ["Ready", "Minor", "Serious", "Critical"]
  expect tab.texts(css(".fold .nameplate b"))
    == ["Conrad Fairweather", "Ingrid Solberg", "Odile Marsh"]
  expect tab.texts(css(".said"))[1..] == [
    "The bay is monitoring a faint mark on the gold. No effect on the schedule is foreseen.",
    "Failed inspection, with a scratch across the coating. We could use money and bench time.",
    "The scratch runs from edge to edge. Every star will have a line through it. I've written this every week. Is anybody reading these?",
  ]
  tab.click("Fold it up again")
  expect tab.count(css(".fold")) == 1
  tab.click(css(".letter"))
  expect tab.count(css(".fold")) == 2
}

test "each week's papers show their authors as they were that Monday" {
  tab = launched()
  tab.press_in(css("#flaw-a2"), "enter")
  expect tab.is_disabled("Week after")
  for _ in 0..3 { tab.click("Unfold") }
  expect tab.texts(css(".memory"))[2] == "Fear 6. Forgiven for bad news in week 1."
  for _ in 0..9 { tab.click("Week before") }
  expect tab.texts(css(".memory"))[2] == "Fear 7. You hadn't yet spoken."
  expect tab.texts(css(".gauge small"))[3] == "Severity 0" and tab.is_disabled("Week before")
}

test "a flaw that was being repaired opens at its team's last worried note" {
  tab = launched()
  wait(5s)

  // This is a real press, which the frame that pans and zooms the picture has to let through.
  box = tab.bounding_box(css("#flaw-c4"))
  tab.point_at(css("#flaw-c4"), box.width / 2.0, box.height / 2.0)
  tab.pointer_down()
  tab.pointer_up()
  expect tab.texts(css(".stepper b")) == ["Week 9, 3 March"]
}

fn papers(tab: BrowserTab) -> List<Text> { tab.texts(css(".fold h3")) }

test "in a hearing's week, a mirror that it listed unfolds from what the committee was told" {
  tab = open_game(moves_until(10, passed: [[], [], [:c2]]) + [:launch])
  for button in [css("#week-9"), css("#line-c2")] { tab.click(button) }
  expect papers(tab) == ["What you told the committee"]
  for _ in 0..4 { tab.click("Unfold") }
  expect papers(tab)[..2] == ["What you told the committee", "The memo you read"]
  expect tab.texts(css(".gauge .stamp")) == ["Ready", "Minor", "Minor", "Serious", "Critical"]
  expect tab.texts(css(".gauge small"))
    == ["Severity 20", "Severity 34", "Severity 46", "Severity 67"]

  // A letter that's open stays open, whichever week it's turned to.
  tab.click("Week after")
  expect papers(tab).size == 4 and papers(tab)[0] == "The memo you read"
  expect tab.texts(css(".memory"))[0] == "Fear 9. Saw you pass C2 as ready in week 9."
  for button in ["Fold it up again", "Week before"] { tab.click(button) }
  expect papers(tab) == ["What you told the committee"]
  tab.click("Week before")
  expect papers(tab) == ["The memo you read"]
  for button in ["Close", css("#line-a2")] { tab.click(button) }
  expect papers(tab) == ["The memo you read"] and tab.is_visible("Week 9, 3 March")
}

test "the testimony on a mirror is quoted, with whom it was given to and when" {
  (passed, said): (List<Mirror>, Text) = each(
    ([], "I have to report that there is trouble with C2."),
    ([:c2], "I am pleased to report that C2 is ready."),
  )
  tab = open_game(moves_until(10, passed: [[], [], passed]) + [:launch])
  for button in [css("#week-9"), css("#line-c2")] { tab.click(button) }
  expect tab.texts(css(".memory, .said"))
    == ["To Senator Edith Crane, at the hearing of 7 March.", said]
}

test "each hearing's stamp is its own, and a mirror that was already disclosed is stamped so" {
  (week, stamp) = each((3, "Ready"), (6, "Disclosed"), (9, "Disclosed"))
  tab = open_game(moves_until(10, three_visits, passed: [[:c1]]) + [:launch])
  for button in [css("#week-{week}"), css("#line-c1")] { tab.click(button) }
  expect tab.texts(css(".fold h3, .fold .stamp")) == ["What you told the committee", stamp]
}

// The rule for softening, written out apart from the code.
fn passed_on(heard: Int, fear: Int) -> Int {
  left = heard - (1 + fear) - heard * (1 + fear) / 40
  if left >= 8 { left } else { 0 }
}

// In each of the first seven weeks, the director has a word with one of a faulty mirror's managers.
test "a line unfolds from the memo that was read, by the fears that its authors had that week" {
  set_time_limit(240s)
  seed = u32(each(0..16))
  var rng = random.new(seed)
  mirror = draw_faults(edit rng).keys()[seed % 10]
  var moves = List<Move>()
  for _ in 0..7 {
    manager = mirror.manager(Rank.all[rng.below(3)])
    moves.extend([:react(manager, Reaction.all[rng.below(3)]), :end_week])
  }

  week = rng.between(4, 8)
  that_monday = Game { seed, booked_week: 8, moves: moves[..2 * (week - 1)] }
  desk = open_game(that_monday.moves, booked_week: 8, seed: seed)
  read_then = desk.texts(css("#line-{mirror.name} .sentence"))
  desk.close()

  var project = that_monday.replay()
  project.visit(mirror)
  var severities: List<Int> = [project.this_weeks_visit()?.found.severity() else panic("no visit")]
  for rank in Rank.all {
    severities.insert(0, passed_on(severities[0], project.mind(mirror.manager(rank)).fear))
  }

  tab = open_game(moves + [:launch], booked_week: 8, seed: seed)
  tab.click(css("#week-{week}"))
  tab.click(css("#line-{mirror.name}"))
  expect tab.texts(css(".said")) == read_then
  for _ in 0..3 { tab.click("Unfold") }
  expect tab.texts(css(".gauge small")) == severities.map(severity => "Severity {severity}")
}
