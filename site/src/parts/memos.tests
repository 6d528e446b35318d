import test_tabs { css }
import ../helpers { open_game, weeks_pass }

with test_tabs

test "in the first week every mirror is stamped ready, though five are faulty" {
  tab = open_game()
  expect tab.texts(css(".cover h2")) == ["All mirrors reported ready."]
  expect tab.texts(css(".line .stamp")) == List.filled(18, Text("Ready"))
}

test "a growing fault surfaces as a hint, and later as an admission" {
  tab = open_game(weeks_pass(5))

  // The team writes 55, which becomes 36, 25 and 12.
  expect tab.texts(css("#line-c2 .sentence")) == ["On track, with an independent focus."]
  expect tab.texts(css("#line-c2 .stamp")) == ["Ready"]

  // Now it's 71, 49, 36 and 21.
  later = open_game(weeks_pass(9))
  expect later.texts(css("#line-c2 .sentence"))
    == ["Very nearly ready, but for a small offset in focus."]
  expect later.texts(css(".line:has(.is-minor) .label")) == ["A2", "C2", "C4", "C5"]
  expect later.texts(css(".cover h2")) == ["14 of 18 mirrors reported ready."]
}

test "each memo shows its own head and supervisors, and their moods" {
  tab = open_game()
  expect tab.texts(css(".memo:nth-child(4) .nameplate b"))
    == ["Pilar Quesada", "Suki Harada", "Rafiq Noor"]
  expect tab.texts(css(".memo:nth-child(4) .nameplate small"))
    == ["West wing · Careful", "Bay 5 · Careful", "Bay 6 · Upbeat"]
}
