import test_tabs { css }
import ../../helpers { crowded_rally, night_rally, open_rally, rows }
import ../../rules/fixtures { set_cars }
import ../../rules/rally { Rally }
import ../../rules/starts { StartList }
import ../../rules/units { Km }

with test_tabs

test "the timetable gives each car's time of day at each control" {
  tab = open_rally()
  tab.click("Timetable")
  expect rows(tab) == [
    "1 | 09:00:00 | 09:03:20 | 09:09:00 | 09:11:00",
    "2 | 09:01:00 | 09:04:20 | 09:10:00 | 09:12:00",
    "3 | 09:02:00 | 09:05:20 | 09:11:00 | 09:13:00",
  ]
  expect tab.is_visible("CP 1 (Mill) at 2.00 km · CP 2 (Bridge) at 6.00 km · Finish at 8.00 km")
}

test "a night rally's timetable says which day each time is on" {
  tab = open_rally(night_rally())
  tab.click("Timetable")
  expect rows(tab)[0] == "1 | 23:50:00 | 00:03:20 +1d"
  expect rows(tab)[4..] == ["5 | 23:58:00 | 00:11:20 +1d", "6 | 00:00:00 +1d | 00:13:20 +1d"]
}

test "a start list can run on for days" {
  var rally = Rally.blank()
  set_cars(edit rally, 40)
  rally.set_starts(StartList { ..rally.starts, interval: 3600 })
  tab = open_rally(rally)
  tab.click("Timetable")
  expect rows(tab)[14] == "15 | 23:00:00 | 23:13:20"
  expect rows(tab)[38..] == ["39 | 23:00:00 +1d | 23:13:20 +1d", "40 | 00:00:00 +2d | 00:13:20 +2d"]
}

test "a timetable that's too wide for the paper goes on in a second one" {
  var rally = Rally.blank()
  for km in 1..=8 { _ = rally.add(:checkpoints, Km(km)) }
  tab = open_rally(rally)
  tab.click("Timetable")
  expect rows(tab, sheet: 2)[0] == "1 | 09:00:00 | 09:10:40 | 09:13:20"
}

test "no timetable of 60 cars and 14 checkpoints scrolls sideways" {
  tab = open_rally(crowded_rally())
  tab.click("Timetable")
  expect tab.count(css(".figures")) == 3 and not tab.overflows_horizontally(css(".figures"))
}
