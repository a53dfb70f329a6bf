import test_tabs { open_tab, role }

with test_tabs

test "the help calls Show answers by its name" {
  tab = open_tab("/")
  tab.click("How it works")
  expect tab.has_text(role(:dialog), "press Show answers")
  tab.click("Got it")
  tab.click("Show answers")
  expect tab.name_of(role(:dialog)) == "The answers"
}
