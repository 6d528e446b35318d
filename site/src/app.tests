import test_tabs { css, open_tab }

with test_tabs

test "a later launch date leaves a smaller reserve" {
  tab = open_tab("/")
  expect tab.texts(css("output")) == ["21 March, week 11", "$146M in reserve"]
  tab.type("Choose your launch date", "16")
  expect tab.texts(css("output")) == ["25 April, week 16", "$126M in reserve"]
  tab.click("Book the rocket")
  tab.reload()
  expect tab.texts(css(".figures dd")) == ["25 April, week 16", "$126M"]
}
