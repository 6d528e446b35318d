// What becomes of a save that can't be read.
import test_tabs { BrowserTab, css, open_tab }
import ./helpers { open_game, open_save, resign, saved_game, saved_in, store_text }
import ./save { Saved }

with test_tabs

const fresh_start = "Your saved game couldn't be read, so this is a fresh start."
const unreadable_game = `{"game":{"seed":7,"booked_week":10,"moves":["dance"]},"best_score":5000}`

test "a save that's cut short has the notice and no best score, and no save has no notice" {
  tab = open_tab("/")
  expect tab.is_visible("Book the rocket") and not tab.is_visible(fresh_start)
  store_text(tab, `{"game":{"seed":7,`)
  tab.reload()
  expect tab.is_visible(fresh_start) and not tab.screen().contains("Your best telescope")
}

// Each way to damage a save, with the best score that's still to be had from it.
fn damaged_saves() -> List<(Text, Int)> {
  games = [
    `{"seed":7,"booked_week":10,"moves":["end_week",{"visit":"z9"}]}`,
    `{"seed":7,"booked_week":10,"moves":["dance"]}`,
    `{"seed":7,"booked_week":99}`,
    `{"booked_week":10}`,
    `"gone"`,
  ]
  wrecks = [
    "",
    "[]",
    `{"best_score":5000,"game":{`,
    `{"best_score":"high"}`,
    `{"game": {"seed": 7, "booked_week": 99}}`,
  ]
  games.map(game => ("\{\"game\":{game},\"best_score\":5000}", 5_000))
    + wrecks.map(text => (Text(text), 0))
}

// How the first screen comes upon a damaged save. In the last, it hasn't heard of the damage.
type Encounter = opening | hearing | booking

fn come_upon(damaged: Str, encounter: Encounter) -> BrowserTab {
  if encounter == :opening { return open_save(damaged) }
  tab = open_tab("/")
  store_text(tab, damaged, is_heard: encounter == :hearing)
  tab
}

test "any damaged save is owned up to until a booking, which keeps what can be kept of it" {
  set_time_limit(240s)
  (damaged, best) = each(damaged_saves())
  encounter = each(Encounter.all)
  tab = come_upon(damaged, encounter)
  if encounter != :booking {
    expect tab.is_visible(fresh_start)
    expect tab.is_visible("Your best telescope found 5,000 galaxies.") == (best > 0)
    tab.reload()
    expect tab.is_visible(fresh_start)
  }

  tab.click("Book the rocket")
  expect tab.texts(css("h1")) == ["Week 1"] and not tab.is_visible(fresh_start)
  expect saved_in(tab).best_score == best
  expect tab.stored(:local, "all-mirrors.unread") == damaged
  resign(tab)
  expect tab.is_visible("Book the rocket") and not tab.is_visible(fresh_start)
  expect saved_in(tab) == Saved { best_score: best }
}

test "a tab that still has its game plays on over a damaged save, and keeps the best score" {
  tab = open_game([:visit(:a1)])
  store_text(tab, unreadable_game, is_heard: each(true, false))
  is_resigning = each(true, false)
  if is_resigning { resign(tab) } else { tab.click("End the week") }
  game = if is_resigning { none } else { saved_game([:visit(:a1), :end_week]).game }
  expect saved_in(tab) == Saved { game, best_score: 5_000 }
}

test "a booking ends the notice and keeps the best score, even if it can't be saved yet" {
  tab = open_save(unreadable_game)
  tab.set_storage_full(true)
  tab.click("Book the rocket")
  resign(tab)
  expect tab.is_visible("Your best telescope found 5,000 galaxies.")
    and not tab.is_visible(fresh_start)
  tab.set_storage_full(false)
  tab.click("Book the rocket")
  expect saved_in(tab).best_score == 5_000
}
