import test_tabs { BrowserTab, css, open_tab }
import ../helpers { enter, ideal_times, sample_with_two_times, type_keys }

with test_tabs

fn points(tab: BrowserTab) -> List<Text> {
  tab.texts(css(".points")).filter(text => not text.is_empty())
}

test "Ctrl+Z takes back a new pause, and not the times before it" {
  tab = sample_with_two_times()
  tab.click("Add a pause")
  tab.press("ctrl+z")
  expect ideal_times(tab).last() == "22:38" and points(tab) == ["2", "7"]
  tab.press("ctrl+shift+z")
  expect ideal_times(tab).last() == "23:08" and points(tab) == ["2", "7"]
}

test "Ctrl+Z takes back a new pause, and not the name or the setting before it" {
  (field, text) = each(("Crew of car 1", "Ann Lee"), ("Top speed (km/h)", "70"))
  tab = open_tab("/")
  tab.click("Crews")
  enter(tab, field, text)
  tab.click("Add a pause")
  shown = tab.value(field)
  tab.press("ctrl+z")
  expect ideal_times(tab).last() == "22:38" and tab.value(field) == shown
  expect shown.starts_with(text)
}

test "Ctrl+Z in the empty list erases no time" {
  tab = sample_with_two_times()
  tab.click("Paste a list")
  for _ in 0..3 { tab.press("ctrl+z") }
  expect points(tab) == ["2", "7"]
  tab.reload()
  tab.click("Times")
  expect points(tab) == ["2", "7"]
}

test "Ctrl+Z takes back a half-typed time, and only then the last one that was entered" {
  tab = sample_with_two_times()
  type_keys(tab, "0908")
  tab.press("ctrl+z")
  expect tab.value("Time of car 3") == "" and points(tab) == ["2", "7"]
  tab.press("ctrl+z")
  expect points(tab) == ["2"]
  if each(false, true) { tab.click("Redo") } else { tab.press("ctrl+shift+z") }
  expect tab.value("Time of car 3") == "" and points(tab) == ["2", "7"]
}
