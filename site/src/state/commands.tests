import test_tabs { css, open_tab, role }
import ../helpers { ideal_times, open_rally, saved_rally, type_keys }
import ../rules/sample { sample_rally }

with test_tabs

test "the keys step between controls, add, remove and undo" {
  tab = open_rally()
  for key in ["k", "k", "k", "k", "j"] { tab.press(key) }
  expect tab.texts(css("#clock")) == ["09:10:00"]
  tab.press("s")
  expect ideal_times(tab) == ["9:00", "3:20", "11:30"]
  tab.click("20 s pause at 5.00 km")
  tab.press(each("delete", "backspace"))
  expect tab.count(css(".pauses .marker")) == 1
  tab.press("delete")
  expect ideal_times(tab) == ["8:40", "3:20", "11:10"]
  tab.press("ctrl+z")
  expect ideal_times(tab) == ["9:00", "3:20", "11:30"]
}

test "typing in a field runs no shortcut" {
  tab = open_rally()
  tab.click("20 s pause at 5.00 km")
  tab.press_in("Name", "delete")
  tab.press_in("Name", "d")
  expect tab.texts(css(".stop")) == ["20 s", "70 s"]
}

test "the help lists the shortcuts" {
  tab = open_rally()
  tab.click("Help")
  expect tab.is_visible("Play or pause")
  tab.click("Close")
  expect not tab.is_visible("Play or pause")
}

test "Backspace removes nothing while the New menu is open" {
  tab = open_tab("/")
  tab.click("CP 2 at 7.10 km, due at 10:02")
  tab.click("New")
  tab.press("backspace")
  expect tab.count(css(".marker.checkpoint")) == 4
}

test "no key edits the track while a menu or a dialog is open, wherever the focus is" {
  set_time_limit(120s)
  (buttons, popup) = each(
    (["New"][..], role(:menu)),
    (["Help"][..], role(:dialog)),
    (["New", "Empty rally"][..], css("dialog.confirm")),
  )

  // This leaves a step to undo, one to redo, a marker selected and room to add anything.
  tab = open_rally()
  marker = css("#handle-checkpoints-0")
  for key in ["right", "right", "ctrl+z"] { tab.press_in(marker, key) }
  tab.type("Distance", "7")
  before = saved_rally(tab)

  for button in buttons { tab.click(button) }
  shortcut_keys = all.map(command => command.keys.replace("mod", "ctrl"))
  for key in shortcut_keys.filter(key => key != "escape") + ["backspace", "right"] {
    tab.press(key)
    expect tab.is_visible(popup) and saved_rally(tab) == before
  }

  // A screen reader can take the focus out of a menu, though not out of a dialog.
  if popup == role(:menu) {
    tab.press_in(marker, each("right", "delete"))
    expect tab.is_visible(popup) and saved_rally(tab) == before
    tab.focus("Empty rally")
  }

  tab.press("escape")
  tab.press_in(marker, "enter")
  tab.press("backspace")
  expect tab.count(css(".marker.checkpoint")) == 1
}

test "a name typed on \"Retired\", or Backspace in a table, leaves the route alone" {
  tab = open_tab("/")
  tab.click("Crews")
  tab.type("Crew of car 1", "Ann Lee")
  for key in ["tab", "tab"] { tab.press(key) }
  expect tab.is_focused("Car 1 has retired")
  type_keys(tab, "Rose\n")
  expect ideal_times(tab).last() == "22:38"

  for (target, key) in [
    ("Car 2 has retired", "backspace"),
    (css("th", text: "Planned start"), "delete"),
    ("Speedometer in mph", "s"),
  ] {
    tab.click("15 s pause at 4.50 km")
    tab.click(target)
    tab.press(key)
    rally = saved_rally(tab)
    expect (rally.route, rally.crew) == (sample_rally().route, sample_rally().crew)
  }

  tab.click("15 s pause at 4.50 km")
  tab.press("backspace")
  expect ideal_times(tab).last() == "22:23"
}
