import test_tabs { BrowserTab, css }
import ../helpers {
  ask_to_end_week, delay, delays, end_week, launch, moves_until, nine_faults, open_game, reserve,
  stored_text, three_visits, visiting,
}
import ../rules/fault { Week }
import ../rules/game { Move }

with test_tabs

fn open_hearing(moves: [Move]) -> BrowserTab {
  tab = open_game(moves)
  ask_to_end_week(tab)
  tab
}

fn listed(tab: BrowserTab) -> List<Text> { tab.texts(css(".item .label")) }

fn rises(tab: BrowserTab) -> List<Text> { tab.texts(css(".watching b, .rise")) }

fn minutes(tab: BrowserTab) -> List<Text> { tab.texts(css(".minutes q, .ruling b")) }

test "with nothing to list, all mirrors are reported ready, and the committee grants $4M" {
  tab = open_game([:end_week, :end_week])
  tab.click("End the week")
  expect tab.is_visible("End the week without a visit?") and not tab.is_visible("Testify")
  tab.click("Cancel")
  expect tab.count(css("dialog")) == 0
  ask_to_end_week(tab)
  expect listed(tab).is_empty() and tab.texts(css("h1")) == ["Week 3"]
  expect tab.texts(css(".testimony q, .money"))
    == ["All mirrors reported ready.", "A grant of $4M."]
  tab.click("Testify")
  expect tab.texts(css("h1")) == ["Week 4"] and reserve(tab) == "$154M"
  for _ in 0..3 { end_week(tab) }
  expect tab.texts(css("h1")) == ["Week 7"] and reserve(tab) == "$158M"
}

test "a disclosure starts out chosen, costs $3M and frightens nobody" {
  tab = open_hearing(moves_until(9))
  expect tab.texts(css(".item .label, .evidence")) == ["C2", "Week 9's memo stamped it Minor."]
  expect tab.is_checked("Disclose") and not tab.is_checked("Pass as ready")
  for choice in ["Pass as ready", "Disclose"] { tab.click(choice) }
  expect tab.texts(css(".testimony q, .money"))
    == ["There is trouble with C2. The rest are reported ready.", "No grant, and a cut of $3M."]
  expect rises(tab).is_empty() and tab.is_visible("Nobody's fear would change.")
  tab.click("Testify")
  expect reserve(tab) == "$155M"
  expect tab.texts(css(".line:has(.is-minor) .label")) == ["A2", "C2", "C4", "C5"]
  tab.click(css("#person-tomas"))
  expect tab.count(css(".pips .lit")) == 7 and tab.count(css(".memories li")) == 0
}

test "a pass wins the grant and frightens its three managers, just as was shown" {
  tab = open_hearing(moves_until(9))
  tab.click("Pass as ready")
  expect tab.texts(css(".testimony q, .money"))
    == ["All mirrors reported ready.", "A grant of $4M."]
  expect rises(tab) == [
    "Tomas Reyk", "Fear rises from 7 to 9.", "Ingrid Solberg", "Fear rises from 5 to 7.",
    "Conrad Fairweather", "Fear rises from 7 to 9.",
  ]
  expect tab.has_text(css(".penalty"), "is a cover-up. Each costs 12 months of observing.")
  tab.click("Testify")
  expect reserve(tab) == "$162M" and tab.count(css(".line .is-ready")) == 18
  expect tab.texts(css(".agenda b")) == ["Visit a workshop", "Have a word", "Have another"]
  for (manager, fear) in [("tomas", 9), ("ingrid", 7), ("conrad", 9)] {
    tab.click(css("#person-{manager}"))
    expect tab.texts(css(".memories li")) == ["Saw you pass C2 as ready in week 9"]
    expect tab.count(css(".pips .lit")) == fear
    tab.click("Close")
  }
}

test "a mirror in repair is listed until it's back, and one that was passed is offered again" {
  tab = open_hearing(moves_until(3, three_visits))
  expect reserve(tab) == "$134M" and listed(tab) == ["C1", "C2"]
  expect tab.texts(css(".evidence")) == [
    "You saw its fault in week 2.",
    "You saw its fault in week 3. Its repair is due back in week 5.",
  ]
  for mirror in ["c1", "c2"] { tab.click(css("#pass-{mirror}")) }
  expect rises(tab) == [
    "Odile Marsh", "Fear rises from 7 to 9.", "Tomas Reyk", "Fear rises from 7 to 9.",
    "Ingrid Solberg", "Fear rises from 5 to 9.", "Conrad Fairweather", "Fear rises from 7 to 10.",
  ]
  tab.click("Testify")
  expect reserve(tab) == "$138M"
  for _ in 0..2 { end_week(tab) }
  ask_to_end_week(tab)
  expect listed(tab) == ["C1"] and tab.is_checked("Disclose")

  // Conrad can't be any more afraid, though he'll remember it.
  tab.click("Pass as ready")
  expect rises(tab)
    == ["Odile Marsh", "Fear rises from 9 to 10.", "Ingrid Solberg", "Fear rises from 9 to 10."]
  for button in ["Testify", css("#person-conrad")] { tab.click(button) }
  expect tab.texts(css(".memories li")) == [
    "Saw you pass C1 as ready in week 3",
    "Saw you pass C2 as ready in week 3",
    "Saw you pass C1 as ready in week 6",
  ]
}

test "one disclosure loses the grant, and is paid for once" {
  tab = open_hearing(moves_until(3, three_visits))
  tab.click(css("#pass-c2"))
  expect tab.texts(css(".money, .balance"))
    == ["No grant, and a cut of $3M.", "That leaves $131M in reserve."]
  expect rises(tab) == [
    "Tomas Reyk", "Fear rises from 7 to 9.", "Ingrid Solberg", "Fear rises from 5 to 7.",
    "Conrad Fairweather", "Fear rises from 7 to 9.",
  ]
  tab.click("Testify")
  for _ in [6, 9] {
    expect reserve(tab) == "$131M"
    for _ in 0..2 { end_week(tab) }
    ask_to_end_week(tab)
    expect tab.texts(css(".item .label, .settled")) == ["C1", "Already disclosed"]
    expect tab.count(css(".item input")) == 0 and tab.is_visible("No grant, and no cut.")
    tab.click("Testify")
  }

  expect reserve(tab) == "$131M"
}

test "the launch week has no hearing until it's put off, and closing one changes nothing" {
  tab = open_game(moves_until(9), booked_week: 9)
  expect reserve(tab) == "$162M" and not tab.is_visible("End the week")
  delay(tab)
  (desk, save) = (tab.screen(), stored_text(tab))
  ask_to_end_week(tab)
  expect listed(tab) == ["C2"]
  tab.click("Pass as ready")
  if each(true, false) { tab.click("Close") } else { tab.press("escape") }
  expect tab.screen() == desk and stored_text(tab) == save
  if each(true, false) { tab.reload() }
  expect tab.texts(css("h1")) == ["Week 9"] and reserve(tab) == "$155M"
  ask_to_end_week(tab)
  expect tab.is_checked("Disclose")
}

test "the chair answers the testimony, and her answer stays on the desk for a week" {
  (passed, answer): (List<Mirror>, List<Text>) = each(
    (
      [:c1, :c2],
      ["All eighteen? How refreshing. I see no need to spoil it with questions.", "$4M granted"],
    ),
    ([], ["The committee values your candor, and has worked out by how much.", "$6M cut"]),
  )
  tab = open_hearing(moves_until(3, three_visits))
  expect tab.has_text(css("dialog .chair"), "Senator Edith Crane")
    and tab.count(css(".minutes")) == 0
  for mirror in passed { tab.click(css("#pass-{mirror.name}")) }
  tab.click("Testify")
  expect minutes(tab) == answer and tab.count(css(".minutes .portrait")) == 1
  end_week(tab)
  expect tab.count(css(".minutes")) == 0
}

test "a hearing with nothing new to disclose moves no money, and the chair has heard it before" {
  tab = open_hearing(moves_until(6, visiting([:c2])))
  expect tab.texts(css(".testimony q"))
    == ["You've already heard about C2. The rest are reported ready."]
  tab.click("Testify")
  expect minutes(tab)
    == ["Yes, you told us. We had rather hoped you'd have stopped.", "No money moved"]
}

test "the chair has new thanks for each hearing's good news" {
  (week, thanks): (Week, Text) = each(
    (6, "It's a pleasure to fund a project in which nothing ever happens."),
    (9, "Splendid. I shall quote you, by name, at the launch."),
  )
  tab = open_hearing(moves_until(week, visiting([:c2]), passed: [[:c2], [:c2]]))
  for button in [css("#pass-c2"), "Testify"] { tab.click(button) }
  expect minutes(tab) == [thanks, "$4M granted"]
}

test "an empty reserve buys no delay and no repair, and leaves the committee nothing to cut" {
  visited = [Mirror.c2, :c4, :a2, :b1, :c1, :c3, :c5, :c6, :a4]
  repairs = visited[..8].map(mirror => Move.order_repair(mirror))
  tab = open_game(delays(2) + moves_until(9, visiting(visited)) + repairs)
  expect reserve(tab) == "$0M" and tab.is_disabled("Delay")
  tab.click(css("#line-a4"))
  expect tab.texts(css(".repair b, .repair strong"))
    == ["$12M and 2 weeks", "That's more than your reserve."]
  expect tab.is_disabled("Order the repair")
  for button in ["Close", "End the week"] { tab.click(button) }
  expect tab.texts(css(".item:has(input) .label")) == ["A4", "C5", "C6"]
  expect tab.texts(css(".money")) == ["No grant, and there's nothing left to cut."]
  tab.click("Testify")
  expect minutes(tab)
    == ["We'd cut your budget, Director, but somebody has got there first.", "No money moved"]
  expect reserve(tab) == "$0M"
}

// Week 9's memo stamps C2 Minor, and its repair then takes two weeks.
test "a line gives both a visit and a memo, and says when a repair will be too late" {
  tab = open_hearing(moves_until(9) + [:visit(:c2), :order_repair(:c2)])
  expect tab.texts(css(".evidence")) == [
    "You saw its fault in week 9. Week 9's memo stamped it Minor. Its repair is due back in week 11, after the launch.",
  ]
}

test "a double click opens a hearing and leaves it open, and gives one testimony" {
  set_time_limit(240s)
  tab = open_game(moves_until(3, three_visits))
  tab.resize(each(1280, 360), 720)
  tab.double_click("End the week")
  expect tab.texts(css("h1, dialog h2")) == ["Week 3", "The committee's hearing"]
  tab.double_click("Testify")
  expect tab.texts(css("h1, dialog h2")) == ["Week 4"] and reserve(tab) == "$128M"
}

test "a long hearing, the chair's answer and the inquiry's list all fit a phone" {
  set_time_limit(240s)
  tab = open_game(delays(8) + moves_until(9, visiting(nine_faults)), booked_week: 8)
  tab.resize(360, 640)
  ask_to_end_week(tab)
  for mirror in ["c3", "a4", "c6"] { tab.click(css("#pass-{mirror}")) }
  expect not tab.overflows_horizontally(css("dialog"))
    and not tab.overflows_horizontally(css(".statement"))
  tab.click("Testify")
  expect tab.count(css(".minutes")) == 1 and not tab.overflows_horizontally(css("html"))
  for _ in 10..16 { end_week(tab) }
  launch(tab)
  expect tab.count(css(".transcript")) == 1 and not tab.overflows_horizontally(css("html"))
}
