import test_tabs { BrowserTab, css, open_tab }
import ../../helpers {
  a4_width, cancel_control, crowded_places, crowded_rally, enter, entered_in_full, open_rally,
  open_text, the_day,
}
import ../../rules/rally { Rally }
import ../../rules/units { Km }

with test_tabs

fn results(tab: BrowserTab) -> List<Text> {
  tab.click("Results")
  tab.texts(css("article h2, tbody tr:has(td + td)"))
}

// Each has a car's place, its number, its points at each control and its total.
const on_the_day: List<Text> = [
  "Provisional results",
  "1 2 0 0 6 4 0 10",
  "2 3 1 4 0 3 2 10",
  "3 1 2 3 0 4 1 10",
  "4 5 0 300 1 0 1 302",
  "5 4 0 0 0 3 400 403",
  "– 6 0 0 6 – – 6",
]

fn enter_time(tab: BrowserTab, control: Str, car: Int, text: Str) {
  tab.click("Times")
  tab.type("Control", control)
  enter(tab, "Time of car {car}", text)
}

test "the day's results are the same after a reload, and after Save and Open" {
  tab = open_rally(the_day())
  expect results(tab) == on_the_day
  expect tab.texts(css("thead th")).join(" | ")
    == "Place | Car | Crew | CP 1 | CP 2 | CP 3 | CP 4 | Finish | Total"
  tab.click("Timetable")
  expect tab.texts(css("tbody tr:has(td + td)"))[2].starts_with("3 09:04:00 09:08:43")
  tab.reload()
  expect results(tab) == on_the_day

  tab.click("Save")
  other = open_tab("/", browser: "laptop")
  open_text(other, tab.downloads()[0].text())
  expect results(other) == on_the_day
}

test "a car with no actual start is scored from its planned one" {
  tab = open_rally(the_day())
  tab.click("Crews")
  enter(tab, "Actual start of car 3", "")
  enter(tab, "Crew of car 3", "Moss")
  expect results(tab)[3] == "3 3 Moss 31 34 30 27 32 154"
  enter(tab, "Interval (s)", "135")
  expect results(tab)[1..3] == ["1 3 Moss 1 4 0 3 2 10", "2 1 2 3 0 4 1 10"]
}

test "equal cars share a place, and a retired one comes last without holding up the results" {
  tab = open_rally(the_day())
  enter_time(tab, "CP 4 (Old sawmill)", 6, "092857")
  enter_time(tab, "Finish", 6, "093238")
  expect results(tab)[..4]
    == ["Results", "1 2 0 0 6 4 0 10", "1 6 0 0 6 4 0 10", "3 3 1 4 0 3 2 10"]

  tab.click("Crews")
  tab.click("Car 2 has retired")
  enter_time(tab, "Finish", 2, "")
  expect results(tab)[..3] == ["Results", "1 6 0 0 6 4 0 10", "2 3 1 4 0 3 2 10"]
  expect results(tab)[6] == "Retired 2 0 0 6 4 – 10"
}

test "a cap limits a time's points, but not a missed control's" {
  tab = open_rally(the_day())
  enter(tab, "Cap per control", "20")
  expect results(tab)[4..6] == ["4 4 0 0 0 3 20 23", "5 5 0 300 1 0 1 302"]
  enter(tab, "Missed control", "20")
  expect results(tab)[4] == "4 5 0 20 1 0 1 22"
}

test "a cancelled control is marked, and counts for nothing until it's restored" {
  tab = open_rally(the_day())
  cancel_control(tab, "CP 2 (Stone bridge)")
  expect results(tab)[1..6] == [
    "1 5 0 × 1 0 1 2",
    "2 3 1 × 0 3 2 6",
    "3 1 2 × 0 4 1 7",
    "4 2 0 × 6 4 0 10",
    "5 4 0 × 0 3 400 403",
  ]
  expect tab.texts(css("thead th"))[4] == "CP 2 cancelled"
  tab.click("Times")
  tab.click("This control is cancelled")
  expect results(tab) == on_the_day
}

test "correcting the route rescores everyone at once" {
  tab = open_rally(the_day())
  tab.click("Average speed 42 km/h from 14.30 km")
  enter(tab, "Average speed (km/h)", "40")
  expect results(tab)[1..4] == ["1 3 1 4 0 3 5 13", "2 1 2 3 0 4 6 15", "3 2 0 0 6 4 7 17"]
  tab.click(css("#handle-checkpoints-0"))
  enter(tab, "At (km)", "8")
  moved = results(tab)
  expect moved[1..3] == ["1 1 3 383 0 4 6 396", "2 3 4 384 0 3 5 396"]

  tab.type("Distance", "1")
  tab.click("Add a checkpoint")
  waiting = results(tab)
  expect [1, 2, 3, 4, 5, 6].all(car => waiting[car].starts_with("– {car} –"))
  tab.click("Remove")
  expect results(tab) == moved
}

test "a rally with nothing entered has its cars, and no trial crew, waiting" {
  expect results(open_rally())
    == ["Provisional results", "– 1 – – – 0", "– 2 – – – 0", "– 3 – – – 0"]
}

test "16 controls take two parts, and each says \"cancelled\" in full only if it has room" {
  var rally = Rally.blank()
  rally.move_finish(16)
  for km in 1..=15 { _ = rally.add(:checkpoints, Km(km)) }
  titles: List<Text> = ["Provisional results, part 1 of 2", "Provisional results, part 2 of 2"]
  second_headings = css("article:last-of-type thead th")
  tab = open_rally(rally)
  tab.click("Results")
  expect tab.texts(css("article h2")) == titles
  expect tab.texts(second_headings) == ["Place", "Car", "Crew", "Finish", "Total"]

  for control in ["CP 3", "Finish"] { cancel_control(tab, control) }
  tab.click("Results")
  expect tab.texts(css("article h2")) == titles
  expect tab.texts(css("article:first-of-type thead th"))[5] == "CP 3 ×"
  expect tab.texts(second_headings) == ["Place", "Car", "Crew", "Finish cancelled", "Total"]
}

test "the printed results of 60 cars at 15 controls are whole, and within the width of A4" {
  set_time_limit(120s)
  (worst, tables) = each((999, 1), (43_200, 2))
  tab = open_rally(entered_in_full(crowded_rally(), worst))
  tab.click("Results")
  tab.resize(a4_width, 1000)
  tab.set_printing(true)
  expect not tab.overflows_horizontally(css("html, article, .figures, th, th *, td, td *"))
  expect tab.count(css("article")) == tables
  expect tab.count(css("tbody tr:has(td + td)")) == 60 * tables

  headings = tab.texts(css("thead th"))
  expect headings.filter(heading => heading is not "Place" | "Car" | "Crew" | "Total")
    == List.filled_by(14, index => "CP {index + 1}") + ["Finish"]
  totals = List.filled_by(60, index => "{15 * (worst - 59 + index)}")
  expect tab.texts(css("article:last-of-type tbody td:last-child:not(:first-child)")) == totals
}

test "15 controls are one table within the width of A4, however many are cancelled" {
  set_time_limit(120s)
  count = each(1, 7, 14)
  var rally = entered_in_full(crowded_rally(), 999)
  for at in crowded_places[14 - count..] { rally.set_cancelled(at, true) }
  tab = open_rally(rally)
  tab.click("Results")
  tab.resize(a4_width, 1000)
  tab.set_printing(true)
  expect tab.count(css("article")) == 1 and tab.texts(css("thead th"))[16] == "CP 14 ×"
  expect not tab.overflows_horizontally(css("html, article, .figures, th, th *, td, td *"))
}
