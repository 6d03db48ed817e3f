import json
import test_tabs { css, open_tab }
import ./helpers { ideal_times, open_rally, simple_rally }

with test_tabs

test "the page opens the rally that was saved" {
  expect ideal_times(open_rally()) == ["9:00", "3:20", "11:00"]
}

test "a saved rally that breaks the rules gives way to the sample, with a warning" {
  tab = open_tab("/")
  expect tab.count(css(".alert")) == 0
  tab.store(:local, "rally", json.encode(simple_rally()).replace(`"length":8.00`, `"length":5.50`))
  tab.reload()
  expect tab.has_text(css(".alert"), "couldn't be read")
  expect ideal_times(tab).last() == "22:38"
}

test "the page and each of its tables fit a phone" {
  tab = open_tab("/")
  tab.resize(390, 800)
  for report in ["Score", "Catch-up", "Road book", "Timetable", "Pace table"] {
    tab.click(report)
    expect not tab.overflows_horizontally(css("html"))
    expect not tab.overflows_horizontally(css("article:first-of-type .figures"))
  }
}
