import test_tabs { css }
import ../helpers { open_game, weeks_pass }

with test_tabs

test "forgiving the managers who were caught brings more truth the next week" {
  tab = open_game(weeks_pass(3) + [:visit(:c2)])
  tab.click(css("#line-c2"))
  expect tab.texts(css(".occasion")) == List.filled(3, Text("Caught passing C2 as ready."))
  tab.click("Forgive Tomas")
  tab.click("Forgive Conrad")
  expect tab.texts(css(".effect")) == ["Fear falls from 7 to 4.", "Fear falls from 7 to 4."]
  expect tab.is_visible("You've had this week's two words.")
    and not tab.is_visible("Forgive Ingrid")
  tab.click("Close")
  expect tab.texts(css("#line-a2 .stamp")) == ["Ready"]
  tab.click("End the week")

  // A2 is 49, which becomes 38, 27 and 19. C2 is 51, which becomes 40, 28 and 20.
  expect tab.texts(css(".line:has(.is-minor) .label")) == ["C2"]
  expect tab.texts(css("#line-a2 .sentence")) == ["Looking well, with an independent focus."]
}

test "blaming the messenger pays three million, and the bad news goes away" {
  tab = open_game(weeks_pass(9), booked_week: 12)
  tab.click(css("#person-tomas"))
  expect tab.texts(css(".occasion")) == ["Sent bad news about A2 and C2."]
  expect tab.texts(css(".choices small")) == ["+$3M"]
  tab.click("Blame Tomas")
  expect tab.texts(css(".effect")) == ["Fear rises from 7 to 10. You dock $3M."]
  expect tab.texts(css(".memories li")) == ["Blamed for bad news in week 10"]
  expect tab.count(css(".pips .lit")) == 10
  tab.click("Close")
  expect tab.texts(css(".figures dd"))[1] == "$145M"
  expect tab.count(css("#person-tomas .sweat")) == 2 and tab.count(css("#person-suki .sweat")) == 0
  expect tab.texts(css("#person-tomas small")) == ["Bay 2 · Beaming"]
  tab.click("End the week")
  tab.click("End it anyway")
  expect tab.texts(css("#line-a2 .stamp, #line-c2 .stamp")) == ["Ready", "Ready"]
}

test "praise for good news teaches a manager to hide more, and can't be given twice in a week" {
  tab = open_game()
  tab.click(css("#person-suki"))
  expect tab.count(css(".choices small")) == 0
  tab.click("Praise Suki")
  expect tab.texts(css(".effect")) == ["Fear rises from 5 to 6."]
  tab.click("Close")
  tab.click(css("#line-a5"))
  expect tab.is_visible("Praise Pilar") and not tab.is_visible("Praise Suki")
}
