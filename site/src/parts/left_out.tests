import test_tabs { css, wait }
import ../helpers {
  another_tab_saves, launch, open_game, reserve, saved_game, start_again, weeks_pass,
}
import ../rules/game { Game, Move }
import ../save { Saved }

with test_tabs

const two_left_out = "2 saved moves aren't allowed by today's rules, and were left out."
const one_left_out = "1 saved move isn't allowed by today's rules, and was left out."

// No memo admits C2's fault in week 1, and there's only one visit.
const older_moves: List<Move> = [:order_repair(:c2), :visit(:c1), :visit(:c2), :end_week]

test "the desk says how many saved moves were left out, if any were" {
  tab = open_game(older_moves)
  expect tab.texts(css("h1")) == ["Week 2"] and reserve(tab) == "$150M"
  expect tab.is_visible(two_left_out)
  expect not open_game([:visit(:c1), :end_week]).screen().contains("left out")
}

// Every move that's made leaves one mark on the project, so the rest must have been left out.
test "every saved move is either on the project's record or counted in the notice" (
  game: Game,
  is_launched: Bool,
) {
  set_time_limit(240s)
  moves = if is_launched { game.moves + weeks_pass(15) + [:launch] } else { game.moves }
  replayed = Game { ..game, moves }.replay()
  marks = replayed.visits.size
    + replayed.orders.size
    + replayed.words.size
    + (replayed.launch_week - replayed.booked_week)
    + (replayed.week - 1)
    + if replayed.has_launched { 1 } else { 0 }
  expected: List<Text> = match moves.size - marks {
    0 => []
    1 => [one_left_out]
    else => ["{moves.size - marks} saved moves aren't allowed by today's rules, and were left out."]
  }

  tab = open_game(moves, booked_week: game.booked_week, seed: game.seed)
  expect tab.texts(css(".left-out p")) == expected
}

test "the notice outlasts time, moves and the launch, and goes with its telescope" {
  tab = open_game(older_moves + weeks_pass(8))
  wait(1h)
  tab.click(css("#person-suki"))
  for button in ["Praise Suki", "Close"] { tab.click(button) }
  expect tab.is_visible(two_left_out)
  launch(tab)
  expect tab.is_visible(two_left_out)
  start_again(tab)
  expect not tab.is_visible(two_left_out)
  tab.click("Book the rocket")
  expect not tab.is_visible(two_left_out)
}

test "a dismissal lasts until more is left out, the telescope changes or the page is opened again" {
  tab = open_game(older_moves[1..])
  expect tab.is_visible(one_left_out)
  tab.click("Dismiss")
  for button in ["End the week", "End it anyway"] { tab.click(button) }
  expect tab.count(css(".left-out")) == 0
  another_tab_saves(tab, saved_game(older_moves))
  expect tab.is_visible(two_left_out)
  tab.click("Dismiss")
  next = Game { seed: 8, booked_week: 10, moves: [:launch] }
  another_tab_saves(tab, Saved { game: next })
  expect tab.is_visible(one_left_out)
  tab.click("Dismiss")
  tab.reload()
  expect tab.is_visible(one_left_out)
}

test "the notice lies above the desk or the inquiry, and fits a phone" {
  set_time_limit(240s)
  (later, screen): (List<Move>, Str) = each(([], ".desk"), (weeks_pass(8) + [:launch], ".inquiry"))
  tab = open_game(older_moves + later)
  for width in [1280, 360] {
    tab.resize(width, 640)
    notice = tab.bounding_box(css(".left-out"))
    expect 0.0 <= notice.y and notice.y + notice.height <= tab.bounding_box(css(screen)).y
    expect not tab.overflows_horizontally(css("html"))
  }
}
