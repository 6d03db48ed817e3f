import json
import test_tabs { css, open_tab }
import ./helpers { enter, ideal_times, open_rally, rows, simple_rally, totals }
import ./rules/fixtures { set_cars }
import ./rules/rally { Rally }
import ./rules/units { Km }
import ./views/tables { Report }

with test_tabs

test "the example in README.md runs as it's shown" {
  tab = open_tab("/")
  tab.click("New")
  tab.click("Empty rally")
  expect ideal_times(tab) == ["13:20"]
  tab.click("Average speed 45 km/h from 0.00 km")
  enter(tab, "Average speed (km/h)", "40")
  tab.double_click(css("[aria-label='Checkpoints'] .lane-body"))
  enter(tab, "At (km)", "4")
  expect ideal_times(tab) == ["6:00", "15:00"]

  // A kilometer takes 90 seconds at 40 and 45 at 80, so they win back 18 of the 30 by CP 1.
  tab.double_click(css("[aria-label='Crew delays'] .lane-body"))
  enter(tab, "At (km)", "3.6")
  tab.click("Catch-up")
  expect rows(tab) == ["3.60 to 4.27 | 80 | 80 | 30.0 s | 0.0 s"]
  expect totals(tab) == "The trial crew loses 12 points following the advice, and 60 ignoring it."

  first_car = css("tr:has(#mark-1) :is(.error, .points)")
  tab.click("Times")
  tab.type("Control", "CP 1")
  enter(tab, "Time of car 1", "09:06:07")
  expect tab.texts(first_car) == ["7 s late", "7"]
  tab.type("Control", "Finish")
  enter(tab, "Time of car 1", "09:14:58")
  expect tab.texts(first_car) == ["2 s early", "2"]
  tab.click("Results")
  expect tab.texts(css("article h2, tbody tr:has(td + td)"))[..2]
    == ["Provisional results", "1 1 7 2 9"]
}

test "the page opens the rally that was saved" {
  expect ideal_times(open_rally()) == ["9:00", "3:20", "11:00"]
}

test "a saved rally that breaks the rules gives way to the sample, with a warning" {
  tab = open_tab("/")
  expect tab.count(css(".alert")) == 0

  // One has a checkpoint beyond its finish, and the other has two at one place.
  (sound, broken) = each((`"length":8.00`, `"length":5.50`), (`"at":6.00`, `"at":2.00`))
  tab.store(:local, "rally", json.encode(simple_rally()).replace(sound, broken))
  tab.reload()
  expect tab.has_text(css(".alert"), "couldn't be read")
  expect ideal_times(tab).last() == "22:38"
}

test "a saved rally with a name that the page doesn't know isn't opened without that part" {
  tab = open_tab("/")
  tab.store(:local, "rally", json.encode(simple_rally()).replace(`"pauses"`, `"pause"`))
  tab.reload()
  expect ideal_times(tab).last() == "22:38" and tab.has_text(css(".alert"), "couldn't be read")
}

test "a name that's still being typed outlasts a reload" {
  tab = open_rally()
  tab.type("Rally name", "Autumn Trial")
  tab.reload()
  expect tab.value("Rally name") == "Autumn Trial"
}

test "the page and each of its tables fit a phone" {
  tab = open_tab("/")
  tab.resize(390, 800)
  for report in Report.all {
    tab.click(report.title)
    expect not tab.overflows_horizontally(css("html"))
    expect not tab.overflows_horizontally(css("article:first-of-type .figures"))
  }
}

test "the longest route, crowded with zones and checkpoints, can be edited" {
  set_time_limit(120s)

  // Every 5 km there's a checkpoint, and the average changes between 36 and 60.
  var rally = Rally.blank()
  rally.move_finish(300)
  set_cars(edit rally, 150)
  for count in 1..60 {
    at = Km(count * 5)
    zone = rally.add(:averages, at)
    rally.set_speed(zone, if count % 2 == 0 { 36 } else { 60 })
    _ = rally.add(:checkpoints, at + 1)
    _ = rally.add(if count % 2 == 0 { :limits } else { :delays }, at + 2)
  }

  tab = open_rally(rally)
  tab.click("Road book")
  for _ in 0..10 { tab.press_in(css("#handle-averages-1"), "shift+right") }
  tab.click("Pace table")
  tab.type("Distance between rows", "Every 0.10 km")

  // That's 6 km at 45, 149 at 60 and 145 at 36.
  expect ideal_times(tab).last() == "6:38:40"
}

test "nothing that's pressed or typed breaks the page" {
  set_time_limit(120s)
  tab = open_rally()
  tab.run_random_steps(150)
  expect tab.is_visible("Regularity Rally Route Timer")
}
