import test_tabs { BrowserTab, css, open_tab, wait }
import ../helpers { points, type_keys }

with test_tabs

fn look_at_another_tab(tab: BrowserTab) {
  tab.hide()
  wait(9s)
  tab.show()
}

test "after a look at another tab, a refused time still holds up the next ones" {
  tab = open_tab("/")
  tab.click("Times")
  tab.click("Time of car 1")
  type_keys(tab, "9:04:45\n")
  look_at_another_tab(tab)
  expect tab.value("Time of car 1") == "9:04:45" and tab.is_focused("Time of car 1")
  type_keys(tab, "09:06:50\n09:08:40\n")
  expect points(tab).is_empty() and tab.count(css(".toast")) == 2
  tab.press("escape")
  type_keys(tab, "09:04:45\n09:06:50\n09:08:40\n")
  expect points(tab) == ["2", "7", "3"]
}

test "a half-typed time or start can be finished after a look at another tab" {
  tab = open_tab("/")
  tab.click("Times")
  tab.click("Time of car 1")
  type_keys(tab, "09:04:")
  look_at_another_tab(tab)
  type_keys(tab, "45\n")
  expect points(tab) == ["2"]

  tab.click("Crews")
  tab.click("Actual start of car 2")
  type_keys(tab, "09:02:")
  look_at_another_tab(tab)
  type_keys(tab, "30\n")
  expect tab.value("Actual start of car 2") == "09:02:30" and tab.count(css(".toast")) == 0
}
