import test_tabs { BrowserTab, css }
import ../helpers { delay, launch, open_game, reserve, weeks_pass }
import ../rules/bulletin { Bulletin }
import ../rules/fault { Week }
import ../words/terms { listed, stamp_of }

with test_tabs

test "forgiving the managers over a fault brings more truth the next week" {
  tab = open_game(weeks_pass(4) + [:visit(:c2)])
  tab.click(css("#line-c2"))
  expect tab.texts(css(".occasion"))
    == ["Sent bad news about C2.", "Sent bad news about C2.", "Caught passing C2 as ready."]
  tab.click("Forgive Tomas")
  tab.click("Forgive Conrad")
  expect tab.texts(css(".effect")) == ["Fear falls from 7 to 6.", "Fear falls from 7 to 4."]
  expect tab.is_visible("You've had this week's two words.")
    and not tab.is_visible("Forgive Ingrid")
  tab.click("Close")
  expect tab.texts(css("#line-a2 .stamp")) == ["Ready"]
  tab.click("End the week")

  // A2 is 53, which becomes 37, 26 and 18. C2 is 55, which becomes 39, 28 and 20.
  expect tab.texts(css(".line:has(.is-minor) .label")) == ["C2"]
  expect tab.texts(css("#line-a2 .sentence")) == ["Signed off with an independent focus."]
}

test "blaming the messenger pays three million, and the bad news goes away" {
  tab = open_game(weeks_pass(9), booked_week: 12)
  tab.click(css("#person-tomas"))
  expect tab.texts(css(".occasion")) == ["Sent bad news about A2 and C2."]
  expect tab.texts(css(".choices small")) == ["+$3M"]
  tab.click("Blame Tomas")
  expect tab.texts(css(".effect")) == ["Fear rises from 7 to 10. You dock $3M."]
  expect tab.texts(css(".memories li")) == ["Blamed for bad news in week 10"]
  expect tab.count(css(".pips .lit")) == 10
  tab.click("Close")
  expect reserve(tab) == "$145M"
  expect tab.count(css("#person-tomas .sweat")) == 2 and tab.count(css("#person-suki .sweat")) == 0
  expect tab.texts(css("#person-tomas small")) == ["Bay 2 · Beaming"]
  tab.click("End the week")
  tab.click("End it anyway")
  expect tab.texts(css("#line-a2 .stamp, #line-c2 .stamp")) == ["Ready", "Ready"]
}

test "praise for good news teaches a manager to hide more, and can't be given twice in a week" {
  tab = open_game()
  tab.click(css("#person-suki"))
  expect tab.count(css(".choices small")) == 0
  tab.click("Praise Suki")
  expect tab.texts(css(".effect")) == ["Fear rises from 5 to 6."]
  tab.click("Close")
  tab.click(css("#line-a5"))
  expect tab.is_visible("Praise Pilar") and not tab.is_visible("Praise Suki")
}

fn blame_conrad(tab: BrowserTab) {
  for button in [css("#person-conrad"), "Blame Conrad", "Close"] { tab.click(button) }
}

test "blame in the launch week frightens as much as ever, and docks nothing" {
  tab = open_game(weeks_pass(9))
  tab.click(css("#line-c2"))
  expect tab.is_visible("Blame Tomas") and tab.count(css(".choices small")) == 0
  tab.click("Blame Conrad")
  tab.click("Blame Ingrid")
  expect tab.texts(css(".effect")) == ["Fear rises from 5 to 9.", "Fear rises from 7 to 10."]
  tab.click("Close")
  expect reserve(tab) == "$150M"
  launch(tab)
  expect tab.texts(css(".score dd"))[0] == "1,749"
}

test "blame goes by the launch date as it stands when the word is had" {
  tab = open_game(weeks_pass(9))
  is_delayed_first = each(true, false)
  if is_delayed_first { delay(tab) }
  blame_conrad(tab)
  if not is_delayed_first { delay(tab) }
  expected = if is_delayed_first { "$146M" } else { "$143M" }
  expect reserve(tab) == expected
  tab.reload()
  expect reserve(tab) == expected
}

// In week 10, a visit to C1 catches Conrad, Ingrid has sent bad news, and Rafiq only good.
test "money is spoken of just when it's docked, before the word and after it" {
  set_time_limit(240s)
  booked_week = each(10, 11)
  manager = each(Manager.conrad, Manager.ingrid, Manager.rafiq)
  pays = booked_week == 11 and manager != :rafiq
  tab = open_game(weeks_pass(9) + [:visit(:c1)], booked_week: booked_week)
  for button in [css("#person-{manager.name}"), "Blame {manager.first_name}"] {
    tab.click(button)
    expect tab.has_text(css(".conversation"), "$3M") == pays
    expect tab.has_text(css(".conversation"), "budget") == (pays and manager == :conrad)
  }

  // A delay doesn't change what was said.
  said = tab.texts(css(".conversation"))
  tab.click("Close")
  delay(tab)
  tab.click(css("#person-{manager.name}"))
  expect tab.texts(css(".conversation")) == said
}

const only_good_news = "Only good news has reached you."

// Opens a mirror's file in that week of a game in which nothing else has been done.
fn open_file(mirror: Mirror, week: Week) -> BrowserTab {
  tab = open_game(weeks_pass(week - 1), booked_week: 12)
  tab.click(css("#line-{mirror.name}"))
  tab
}

fn visited_file(mirror: Mirror, week: Week) -> BrowserTab {
  tab = open_file(mirror, week)
  tab.click("Visit the workshop")
  tab
}

// What a mirror's file says of its supervisor, its head and the deputy.
fn occasions(tab: BrowserTab) -> List<Text> { tab.texts(css(".occasion")) }

fn memories_of(manager: Manager, tab: BrowserTab) -> List<Text> {
  tab.click("Close")
  tab.click(css("#person-{manager.name}"))
  tab.texts(css(".memories li"))
}

// C2 is 47 in the note, 30 in the bay's report, 20 in the wing's summary and 8 in the memo.
test "a visit catches only the manager who passed the fault as ready, even after its repair" {
  tab = visited_file(:c2, 4)
  expected: List<Text> = [
    "Sent bad news about C2.",
    "Sent bad news about C2.",
    "Caught passing C2 as ready.",
  ]
  expect occasions(tab) == expected
  tab.click("Order the repair")
  expect reserve(tab) == "$131M"
  expect occasions(tab) == expected
}

test "a word follows from the manager's own paper, and the visit counts only in its week" {
  tab = visited_file(:c2, 4)
  tab.click("Praise Tomas")
  tab.click("Forgive Conrad")
  expect tab.texts(css(".reply"))
    == ["“Oh. I had my resignation all typed.”", "“I will. What a weight off.”"]
  expect tab.texts(css(".effect")) == ["Fear falls from 7 to 5.", "Fear falls from 7 to 4."]
  expect memories_of(:tomas, tab) == ["Thanked for bad news in week 4"]
  expect memories_of(:conrad, tab) == ["Forgiven for hiding a fault in week 4"]
  tab.click("Close")
  tab.click("End the week")

  // C2 is now 51, 38, 27 and 19.
  tab.click(css("#line-c2"))
  expect occasions(tab) == List.filled(3, Text(only_good_news))
}

// C2 is 35, 20, 11 and 0.
test "a manager who drops a hint is caught, and the one who spoke up is blamed for bad news" {
  tab = visited_file(:c2, 1)
  expect occasions(tab)
    == ["Sent bad news about C2.", "Caught passing C2 as ready.", "Caught passing C2 as ready."]
  expect reserve(tab) == "$142M"
  tab.click("Blame Tomas")
  expect tab.texts(css(".effect")) == ["Fear rises from 7 to 10. You dock $3M."]
  expect reserve(tab) == "$145M"
  expect memories_of(:tomas, tab) == ["Blamed for bad news in week 1"]
}

// B1 is 26, 13, 0 and 0.
test "a manager who was told nothing isn't caught, and has nothing to be docked for" {
  tab = visited_file(:b1, 1)
  expect occasions(tab)
    == ["Caught passing B1 as ready.", "Caught passing B1 as ready.", only_good_news]
  expect tab.count(css(".choices small")) == 2
  tab.click("Blame Conrad")
  expect tab.texts(css(".effect")) == ["Fear rises from 7 to 9."]
  expect reserve(tab) == "$142M"
}

// The memos admit A2, C2, C4 and C5. B1 and C1 are both 62, 42, 30 and 16.
test "the visited mirror joins the memos' bad news, and no other paper is given away" {
  tab = open_file(:c1, 10)
  expect occasions(tab)[0] == only_good_news
  tab.click("Visit the workshop")
  expect occasions(tab) == [
    "Sent bad news about C1.",
    "Sent bad news about C1, A2 and C2.",
    "Caught passing C1 as ready.",
  ]
}

// C2 is 71, 49, 36 and 21.
test "a visit to a fault that the memo admits catches nobody, and names the mirror once" {
  expect occasions(visited_file(:c2, 10)) == [
    "Sent bad news about A2 and C2.",
    "Sent bad news about A2 and C2.",
    "Sent bad news about A2, C2, C4 and C5.",
  ]
}

test "a visit to a sound mirror says nothing of the fault next door" {
  expect occasions(visited_file(:b2, 4)) == List.filled(3, Text(only_good_news))
}

// What should have been said of a manager, going by the stamps that the archive shows.
fn occasion_by_the_archive(manager: Manager, visited: Mirror?, bulletin: Bulletin) -> Text {
  var bad_news = List<Str>()
  for mirror in Mirror.all {
    level = [mirror.supervisor, mirror.head, :conrad].find(manager) else continue
    trail = bulletin.trail(mirror)
    papers = [trail.note, trail.bay_report, trail.wing_summary, trail.memo]
    is_exposed = visited == mirror and papers[level] is :faulty(_)
    stamp = stamp_of(if is_exposed { papers[level + 1] } else { trail.memo })
    if is_exposed and stamp == :ready { return "Caught passing {mirror.label} as ready." }
    if stamp is :minor | :serious | :critical { bad_news.push(mirror.label) }
  }

  if bad_news.is_empty() { only_good_news } else { "Sent bad news about {listed(bad_news)}." }
}

data Turn { visited: Mirror?, repairs: Bool, spoken_to: Rank, reaction: Reaction }

test "whatever is said of a manager in any week, the archive bears it out" (
  seed: u32,
  turns: [Turn; 12],
) {
  var project = Project(seed, 12), said = List<List<Text>>()
  for turn in turns {
    if turn.visited is some(mirror) {
      project.visit(mirror)
      project.react(mirror.manager(turn.spoken_to), turn.reaction)
      if turn.repairs {
        project.order_repair(mirror) catch _ {}
      }
    }

    said.push(Manager.all.map(manager => occasion_text(project, manager)))
    if project.week < 12 { project.end_week() } else { project.launch() }
  }

  debrief = project.debrief() else panic("it didn't launch")
  for i, bulletin in debrief.archive {
    for manager in Manager.all {
      expect said[i][Int(manager)] == occasion_by_the_archive(manager, turns[i].visited, bulletin)
    }
  }
}
