import json
import test_tabs { css, open_tab }
import ../helpers { enter, ideal_times, open_rally, simple_rally }

with test_tabs

test "a saved file opens in another browser" {
  tab = open_rally()
  enter(tab, "Rally name", "Autumn Trial")
  tab.click("Save")
  file = tab.downloads()[0]
  expect file.name == "Autumn Trial.json"

  other = open_tab("/", browser: "laptop")
  other.add_file(file.name, "application/json", file.body)
  other.type(css("input[type=file]"), file.name)
  expect other.value("Rally name") == "Autumn Trial"
  expect ideal_times(other) == ["9:00", "3:20", "11:00"] and other.count(css(".shift")) == 0
}

test "a file that isn't a rally changes nothing" {
  tab = open_rally()
  tab.add_file("notes.json", "application/json", `{"name":"Notes"}`.bytes)
  tab.type(css("input[type=file]"), "notes.json")
  expect tab.is_visible("That file isn't a rally that this page can read.")
  expect tab.value("Rally name") == "Spring Trial"
}

test "a file with two checkpoints at one place isn't opened" {
  tab = open_tab("/")
  doubled = json.encode(simple_rally()).replace(`"at":6.00`, `"at":2.00`)
  tab.add_file("doubled.json", "application/json", doubled.bytes)
  tab.type(css("input[type=file]"), "doubled.json")
  expect tab.is_visible("That file isn't a rally that this page can read.")
  expect tab.value("Rally name") == "Col des Chèvres Classic"
}

test "a new rally asks before it replaces someone's work, and can be undone" {
  tab = open_rally()
  tab.click("20 s pause at 5.00 km")
  for answer in ["Cancel", "Replace"] {
    expect tab.value("Rally name") == "Spring Trial"
    tab.click("New")
    tab.click("Empty rally")
    tab.click(answer)
  }

  expect ideal_times(tab) == ["13:20"] and not tab.is_visible("Remove")
  tab.click("Undo")
  expect tab.value("Rally name") == "Spring Trial"
}
