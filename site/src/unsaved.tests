// What becomes of moves that the browser's storage had no room for.
import test_tabs { BrowserTab, css }
import ./helpers { end_week, open_game, reserve, weeks_pass }
import ./rules/chart { Mirror }

with test_tabs

const not_saved = "Your changes couldn't be saved on this device."

fn visit(tab: BrowserTab, mirror: Mirror) {
  for button in [css("#line-{mirror.name}"), "Visit the workshop"] { tab.click(button) }
}

fn dismiss_notice(tab: BrowserTab) {
  expect tab.is_visible(not_saved)
  tab.click("Dismiss")
  expect not tab.is_visible(not_saved)
}

test "each move that isn't saved brings the notice back, until a save takes them all" {
  tab = open_game(weeks_pass(2), booked_week: 8)
  tab.set_storage_full(true)
  visit(tab, :c2)
  dismiss_notice(tab)
  tab.click("Order the repair")
  dismiss_notice(tab)
  tab.click("Close")
  end_week(tab)
  expect tab.is_visible(not_saved)
  tab.set_storage_full(false)
  visit(tab, :b1)
  expect not tab.is_visible(not_saved)
  tab.reload()
  expect tab.texts(css("h1")) == ["Week 4"] and reserve(tab) == "$145M"
  expect tab.texts(css("#line-c2 .stamp")) == ["In repair"] and tab.is_visible("Visited B1")
}
