import json
import test_tabs { BrowserTab, css, open_tab }
import ../helpers { enter, ideal_times, open_rally, open_text, saved_rally, simple_rally }

with test_tabs

test "a saved file opens in another browser" {
  tab = open_rally()
  enter(tab, "Rally name", "Autumn Trial")
  tab.click("Save")
  file = tab.downloads()[0]
  expect file.name == "Autumn Trial.json"

  other = open_tab("/", browser: "laptop")
  open_text(other, file.text())
  expect other.value("Rally name") == "Autumn Trial"
  expect ideal_times(other) == ["9:00", "3:20", "11:00"] and other.count(css(".shift")) == 0
}

test "a file that isn't a rally changes nothing" {
  tab = open_rally()
  open_text(tab, `{"name":"Notes"}`)
  expect tab.is_visible("That file isn't a rally that this page can read.")
  expect tab.value("Rally name") == "Spring Trial"
}

test "a file with two checkpoints at one place isn't opened" {
  tab = open_tab("/")
  doubled = json.encode(simple_rally()).replace(`"at":6.00`, `"at":2.00`)
  open_text(tab, doubled)
  expect tab.is_visible("That file isn't a rally that this page can read.")
  expect tab.value("Rally name") == "Col des Chèvres Classic"
}

fn saved_sample() -> Text {
  tab = open_tab("/", browser: "laptop")
  tab.click("Save")
  tab.downloads()[0].text()
}

test "a file with a misspelled name is refused, and the page says which" {
  (right, wrong, name) =
    each((`"pauses"`, `"pause"`, `"pause"`), (`"name":"Chapel"`, `"nmae":"Chapel"`, `"nmae"`))

  tab = open_rally()
  open_text(tab, saved_sample().replace(right, wrong))
  expect not tab.is_visible("Replace this rally?") and tab.has_text(css(".toast"), name)
  expect saved_rally(tab) == simple_rally() and tab.is_disabled("Undo")
}

test "a file that leaves out its pauses opens" {
  pauses = `"pauses":[{"at":4.50,"seconds":15,"name":"Main road junction"},`
    + `{"at":11.60,"seconds":30,"name":"Level crossing"}],`

  tab = open_tab("/")
  open_text(tab, saved_sample().replace(pauses, ""))
  expect ideal_times(tab).last() == "21:53"
}

test "a new rally asks before it replaces someone's work, and can be undone" {
  tab = open_rally()
  tab.click("20 s pause at 5.00 km")
  for answer in ["Cancel", "Replace"] {
    expect tab.value("Rally name") == "Spring Trial"
    tab.click("New")
    tab.click("Empty rally")
    tab.click(answer)
  }

  expect ideal_times(tab) == ["13:20"] and not tab.is_visible("Remove")
  tab.click("Undo")
  expect tab.value("Rally name") == "Spring Trial"
}
