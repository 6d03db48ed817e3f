import test_tabs { css, open_tab }
import ../helpers { ideal_times, open_rally }

with test_tabs

test "the keys step between controls, add, remove and undo" {
  tab = open_rally()
  for key in ["k", "k", "k", "k", "j"] { tab.press(key) }
  expect tab.texts(css("#clock")) == ["09:10:00"]
  tab.press("s")
  expect ideal_times(tab) == ["9:00", "3:20", "11:30"]
  tab.click("20 s pause at 5.00 km")
  tab.press(each("delete", "backspace"))
  expect tab.count(css(".pauses .marker")) == 1
  tab.press("delete")
  expect ideal_times(tab) == ["8:40", "3:20", "11:10"]
  tab.press("ctrl+z")
  expect ideal_times(tab) == ["9:00", "3:20", "11:30"]
}

test "typing in a field runs no shortcut" {
  tab = open_rally()
  tab.click("20 s pause at 5.00 km")
  tab.press_in("Name", "delete")
  tab.press_in("Name", "d")
  expect tab.texts(css(".stop")) == ["20 s", "70 s"]
}

test "the help lists the shortcuts" {
  tab = open_rally()
  tab.click("Help")
  expect tab.is_visible("Play or pause")
  tab.click("Close")
  expect not tab.is_visible("Play or pause")
}

test "Backspace removes nothing while the New menu is open" {
  tab = open_tab("/")
  tab.click("CP 2 at 7.10 km, due at 10:02")
  tab.click("New")
  tab.press("backspace")
  expect tab.count(css(".marker.checkpoint")) == 4
}
