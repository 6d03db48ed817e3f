import test_tabs { BrowserTab, css, open_tab }
import ../helpers {
  a4_height, a4_width, cancel_control, crowded_rally, enter, mph_rally, night_rally, open_rally,
  simple_rally, the_day,
}
import ../rules/clock_time { read_time }
import ../rules/crew { Crew }
import ../rules/rally { Item, Rally }
import ../rules/route { Route, Stop }
import ../rules/sample { sample_rally }
import ../rules/starts { Entrant, StartList }
import ../rules/units { Km, Speed }
import ../rules/zones { Zones }

with test_tabs

fn rows(tab: BrowserTab, sheet: Int = 1) -> List<Text> {
  article = "article:nth-of-type({sheet})"
  cells = tab.texts(css("{article} tbody td")).filter(cell => not cell.is_empty())
  var found = List<Text>()
  for row in cells.chunks(tab.count(css("{article} thead th"))) { found.push(row.join(" | ")) }
  found
}

test "the score counts seconds early as well as seconds late" {
  // The odometer takes 1% off 200, 520 and 640 seconds of driving, but at the mill they're still
  // hurrying after the sheep, so only the first kilometer's second shows.
  var rally = simple_rally()
  rally.set_odometer_error(-1)
  tab = open_rally(rally)
  expect rows(tab) == [
    "CP 1 (Mill) | 2.00 | 3:20 | 3:49 | 29 s late | 29",
    "CP 2 (Bridge) | 6.00 | 9:00 | 8:55 | 5 s early | 5",
    "Finish | 8.00 | 11:00 | 10:54 | 6 s early | 6",
  ]
  expect tab.is_visible("The trial crew loses 40 points")
}

test "each column is under its own heading" {
  tab = open_rally()
  for (report, headings) in [
    ("Score", "Control | km | Ideal time | Trial crew | Error | Points"),
    (
      "Catch-up",
      "km | Drive at | Limit | Wins back | Left to win | km | Average | Limit | Time to gain",
    ),
    ("Road book", "Instruction | Total km | Interval km | Ideal time"),
    ("Timetable", "Car | Start | CP 1 | CP 2 | Finish"),
    ("Pace table", "km | Ideal time | Trial odometer"),
  ] {
    tab.click(report)
    expect tab.texts(css("thead th")).join(" | ") == headings
  }
}

test "a route with no checkpoints is still timed at its finish" {
  expect rows(open_rally(Rally.blank())) == ["Finish | 10.00 | 13:20 | 13:20 | on time | 0"]
}

test "the road book lists the instructions in order, without the trial crew's delays" {
  tab = open_rally()
  tab.click("Road book")
  expect rows(tab) == [
    "Start · Average 36 km/h · Limit 60 | 0.00 | 0.00 | 0:00",
    "CP 1 (Mill) · Limit 36 | 2.00 | 2.00 | 3:20",
    "Limit 90 | 3.00 | 1.00 | 5:00",
    "Average 60 km/h | 4.00 | 1.00 | 6:40",
    "Pause 20 s (Gate) | 5.00 | 1.00 | 7:40",
    "CP 2 (Bridge) | 6.00 | 1.00 | 9:00",
    "Finish | 8.00 | 2.00 | 11:00",
  ]
}

test "the timetable gives each car's time of day at each control" {
  tab = open_rally()
  tab.click("Timetable")
  expect rows(tab) == [
    "1 | 09:00:00 | 09:03:20 | 09:09:00 | 09:11:00",
    "2 | 09:01:00 | 09:04:20 | 09:10:00 | 09:12:00",
    "3 | 09:02:00 | 09:05:20 | 09:11:00 | 09:13:00",
  ]
  expect tab.is_visible("CP 1 (Mill) at 2.00 km · CP 2 (Bridge) at 6.00 km · Finish at 8.00 km")
}

test "a night rally's timetable says which day each time is on" {
  tab = open_rally(night_rally())
  tab.click("Timetable")
  expect rows(tab)[0] == "1 | 23:50:00 | 00:03:20 +1d"
  expect rows(tab)[4..] == ["5 | 23:58:00 | 00:11:20 +1d", "6 | 00:00:00 +1d | 00:13:20 +1d"]
}

test "a start list can run on for days" {
  var rally = Rally.blank()
  rally.set_cars(40)
  rally.set_starts(StartList { ..rally.starts, interval: 3600 })
  tab = open_rally(rally)
  tab.click("Timetable")
  expect rows(tab)[14] == "15 | 23:00:00 | 23:13:20"
  expect rows(tab)[38..] == ["39 | 23:00:00 +1d | 23:13:20 +1d", "40 | 00:00:00 +2d | 00:13:20 +2d"]
}

test "a timetable that's too wide for the paper goes on in a second one" {
  var rally = Rally.blank()
  for km in 1..=8 { _ = rally.add(:checkpoints, Km(km)) }
  tab = open_rally(rally)
  tab.click("Timetable")
  expect rows(tab, sheet: 2)[0] == "1 | 09:00:00 | 09:10:40 | 09:13:20"
}

test "the pace table ends at the finish, whatever its step" {
  var rally = simple_rally()
  rally.set_odometer_error(2)
  tab = open_rally(rally)
  tab.click("Pace table")
  expect rows(tab).size == 8
  tab.type("Distance between rows", "Every 5.00 km")
  expect rows(tab) == ["5.00 | 7:40 | 5.10", "8.00 | 11:00 | 8.16"]
}

test "a report's tools are as they were left, after a look at another" {
  (title, tool, choice) = each(
    ("Pace table", "Distance between rows", "Every 5.00 km"),
    ("Marshals' sheets", "Sheets", "One control"),
  )

  tab = open_rally()
  tab.click(title)
  at_first = tab.texts(css(".sheets"))
  tab.type(tool, choice)
  chosen = tab.texts(css(".sheets"))
  tab.click("Score")
  tab.click(title)
  expect chosen != at_first and tab.texts(css(".sheets")) == chosen
}

test "a printout has the rally's name and every row, and none of the editor" {
  tab = open_rally()
  tab.click("Pace table")
  tab.type("Distance between rows", "Every 0.10 km")
  expect tab.is_visible("Play") and tab.is_visible(css(".track"))
  tab.set_printing(true)
  expect rows(tab).size == 80 and tab.texts(css(".printed-name")) == ["Spring Trial"]
  expect not tab.is_visible("Play") and not tab.is_visible(css(".track"))
}

test "the catch-up advice keeps to each stretch's limit, and follows a change to one" {
  tab = open_rally()
  tab.click("Catch-up")
  expect rows(tab)
    == ["1.00 to 2.00 | 60 | 60 | 40.0 s | 30.0 s", "3.00 to 3.60 | 72 | 90 | 30.0 s | 0.0 s"]
  expect rows(tab, sheet: 2) == [
    "0.00 to 2.00 | 36 | 60 | 80.0 s",
    "2.00 to 3.00 | 36 | 36 | none",
    "3.00 to 4.00 | 36 | 90 | 50.0 s",
    "4.00 to 8.00 | 60 | 90 | 40.0 s",
  ]

  tab.click("Speed limit 90 km/h from 3.00 km")
  enter(tab, "Speed limit (km/h)", "45")
  expect rows(tab)[1..] == ["3.00 to 4.00 | 45 | 45 | 20.0 s | 10.0 s"]
  expect rows(tab, sheet: 2)[3] == "4.00 to 8.00 | 60 | 45 | loses 80.0 s"
}

test "a crew with nothing to win back gets no advice" {
  tab = open_rally(Rally.blank())
  tab.click("Catch-up")
  expect tab.has_text(css(".tables"), "has no lost time that it can win back")
}

fn totals(tab: BrowserTab) -> Text { tab.texts(css(".totals")).join(" ") }

test "the catch-up report gives the score both ways, on paper too, however the switch is set" {
  both = "The trial crew loses 61 points following the advice, and 301 ignoring it."
  tab = open_tab("/")
  for points in [61, 301] {
    tab.click("Score")
    expect tab.is_visible("The trial crew loses {points} points")
    tab.click("Catch-up")
    expect totals(tab) == both
    tab.click("Follows the catch-up advice")
  }

  tab.set_printing(true)
  expect totals(tab) == both
}

test "the odometer is blamed only where following the advice costs more" {
  var rally = Rally.blank()
  rally.set_odometer_error(-5)
  _ = rally.add(:delays, 5)
  tab = open_rally(rally)
  tab.click("Catch-up")
  expect totals(tab).starts_with(
    "The trial crew loses 40 points following the advice, and 10 ignoring it. The odometer's error is the cause"
  )

  enter(tab, "Odometer error (%)", "0")
  expect totals(tab) == "The trial crew loses 0 points following the advice, and 30 ignoring it."
  enter(tab, "Odometer error (%)", "-5")
  tab.click("30 s delay at 5.00 km")
  tab.click("Remove")
  expect totals(tab) == "The trial crew loses 40 points following the advice, and 40 ignoring it."
}

test "a cap limits the trial crew's points wherever they appear, but not their seconds" {
  tab = open_tab("/")
  enter(tab, "Cap per control", "20")
  expect tab.is_visible("The trial crew loses 52 points")
  expect rows(tab)[2] == "CP 3 (Chapel) | 9.85 | 13:51 | 14:20 | 29 s late | 20"
  expect tab.has_text(css("article p"), "costs a point, up to 20 at each control.")
  tab.click("Catch-up")
  expect totals(tab) == "The trial crew loses 52 points following the advice, and 100 ignoring it."
  tab.type("Distance", "16")
  expect tab.texts(css("#points")) == ["52"] and tab.texts(css(".score"))[2] == "+29"
}

test "a cancelled control costs the trial crew nothing, and is marked wherever their points are" {
  var rally = sample_rally()
  rally.set_cancelled(7.1, true)
  tab = open_rally(rally)
  expect tab.is_visible("The trial crew loses 56 points")
  expect rows(tab)[1] == "CP 2 (Stone bridge) | 7.10 | 10:02 | 9:57 | 5 s early | cancelled"
  tab.click("Catch-up")
  expect totals(tab)
    == "The trial crew loses 56 points following the advice, and 261 ignoring it. "
      + "CP 2 is cancelled, and counts for nothing."
  tab.type("Distance", "16")
  expect tab.texts(css("#points, #points + dd")) == ["56", "CP 2 cancelled"]
}

test "two cancelled controls are both named, in the reports and on the dashboard" {
  tab = open_tab("/")
  for control in ["CP 1 (Village pump)", "CP 3 (Chapel)"] { cancel_control(tab, control) }
  both = "These are cancelled, and count for nothing: CP 1, CP 3."
  tab.click("Score")
  expect tab.is_visible("The trial crew loses 23 points")
  tab.click("Catch-up")
  expect totals(tab)
    == "The trial crew loses 23 points following the advice, and 184 ignoring it. {both}"
  tab.click("Results")
  expect tab.has_text(css("article p"), both)
  tab.type("Distance", "16")
  expect tab.texts(css("#points, #points + dd")) == ["23", "CP 1, CP 3 cancelled"]
}

fn advised_speeds(tab: BrowserTab) -> List<Text> {
  tab.texts(css("article:first-of-type tbody td:nth-child(2)"))
}

fn advice_headings(tab: BrowserTab) -> Text {
  tab.texts(css("article:first-of-type thead th")).join(" | ")
}

test "advice in mph says which column is in which unit, on screen and on paper" {
  both = "The trial crew loses 0 points following the advice, and 90 ignoring it."
  tab = open_rally(mph_rally())
  tab.click("Catch-up")
  for is_printing in [true, false] {
    tab.set_printing(is_printing)
    expect advice_headings(tab) == "km | Drive at (mph) | Limit (km/h) | Wins back | Left to win"
    expect rows(tab) == [
      "1.00 to 2.00 | 47 | 100 | 32.0 s | 58.0 s",
      "2.00 to 3.00 | 37 | 60 | 20.0 s | 38.0 s",
      "3.00 to 4.00 | 31 | 50 | 8.0 s | 30.0 s",
      "4.00 to 5.05 | 43 | 70 | 30.0 s | 0.0 s",
    ]
    expect totals(tab) == both
    expect tab.has_text(css("article:first-of-type p"), "true speeds, to the nearest mph")
  }

  tab.click("Speedometer in mph")
  expect advice_headings(tab) == "km | Drive at | Limit | Wins back | Left to win"
  expect rows(tab) == [
    "1.00 to 2.00 | 75 | 100 | 32.0 s | 58.0 s",
    "2.00 to 3.00 | 60 | 60 | 20.0 s | 38.0 s",
    "3.00 to 4.00 | 50 | 50 | 8.0 s | 30.0 s",
    "4.00 to 5.05 | 70 | 70 | 30.0 s | 0.0 s",
  ]
  expect totals(tab) == both
  expect tab.has_text(css("article:first-of-type p"), "These are true speeds, in km/h. A crew")
}

test "the top speed is typed in km/h, whatever the speedometer shows" {
  tab = open_rally(mph_rally())
  tab.click("Catch-up")
  enter(tab, "Top speed (km/h)", "62")
  expect advised_speeds(tab) == ["39", "37", "31", "39"]
  expect rows(tab)[3] == "4.00 to 5.83 | 39 | 70 | 40.1 s | 0.0 s"
  enter(tab, "Top speed (km/h)", "65")
  expect advised_speeds(tab) == ["40", "37", "31", "40"]
    and rows(tab)[3].starts_with("4.00 to 5.52")
}

test "advice in mph makes no allowance for the odometer's error" {
  tab = open_rally(mph_rally())
  enter(tab, "Odometer error (%)", "2")
  for speeds in ["47 37 31 43", "75 60 50 70"] {
    tab.click("Catch-up")
    expect advised_speeds(tab).join(" ") == speeds and rows(tab)[3].starts_with("4.00 to 4.84")
    tab.click("Score")
    expect rows(tab) == ["Finish | 10.00 | 13:20 | 13:36 | 16 s late | 16"]
    tab.click("Speedometer in mph")
  }
}

test "the sample is in km/h, and its advice in mph keeps to the village's limit of 40" {
  tab = open_tab("/")
  tab.click("Catch-up")
  expect not tab.is_checked("Speedometer in mph")
    and rows(tab)[0].starts_with("1.90 to 2.90 | 65 |")
  tab.click("Speedometer in mph")
  expect advised_speeds(tab) == ["40", "24", "37", "40"]
  expect not tab.has_text(css(".sheets"), no_gain)
}

const no_gain = "No gain at this speed"

// The crew loses 20 seconds at 1 km, and has only the room between the average and a limit of 40.
fn village_rally(average: Speed) -> Rally {
  route = Route { length: 10, averages: Zones(average), limits: Zones(40) }
  crew = Crew { top_speed: 65, delays: [Stop { at: 1, seconds: 20 }] }
  var rally = Rally("Village", route, crew: crew)
  rally.set_speedometer_in_mph(true)
  rally
}

test "a row says so if its mph gains nothing, on screen, on a phone and on paper" {
  tab = open_rally(village_rally(39))
  tab.click("Catch-up")
  for (width, is_printing) in [(1280, false), (390, false), (a4_width, true)] {
    tab.resize(width, 1000)
    tab.set_printing(is_printing)
    expect rows(tab) == ["1.00 to 9.67 | 24 | 40 | 20.0 s | 0.0 s | {no_gain}"]
    expect tab.has_text(css("article:first-of-type p"), "seconds and totals are for the exact km/h")
    expect not tab.overflows_horizontally(css("html, article:first-of-type .figures"))
  }
}

test "only the row that gains nothing has a note" {
  var rally = village_rally(39)
  rally.set_speed(rally.add(:limits, 2), 60)
  tab = open_rally(rally)
  tab.click("Catch-up")
  expect advice_headings(tab).ends_with("Left to win | Note")
  expect tab.texts(css("article:first-of-type tbody tr:has(td + td) td")) == [
    "1.00 to 2.00", "24", "40", "2.3 s", "17.7 s", no_gain,
    "2.00 to 2.55", "37", "60", "17.7 s", "0.0 s", "",
  ]
}

test "24 mph gains on an average of 38.6 but not of 38.7, and km/h always gains" {
  (average, is_said) = each((Speed(38.7), true), (Speed(38.6), false))
  tab = open_rally(village_rally(average))
  tab.click("Catch-up")
  expect tab.has_text(css(".sheets"), no_gain) == is_said
  tab.click("Speedometer in mph")
  expect not tab.has_text(css(".sheets"), no_gain) and not tab.has_text(css(".sheets"), "exact")
}

const long_name = "The Forty-Second International Winter Regularity Trial of the Alps, Day Two"

test "a printout has the whole of a long name" {
  tab = open_rally()
  enter(tab, "Rally name", long_name)
  tab.resize(a4_width, 1000)
  tab.set_printing(true)
  expect not tab.overflows_horizontally(css(".masthead .title > :last-child"))
}

test "nothing on any printout is cut off, however long the names are" {
  set_time_limit(120s)
  name = each(long_name, long_name.replace(" ", "_").repeat(2))
  var rally = Rally.blank()
  rally.name = name
  rally.rename(rally.add(:pauses, 1), name)
  for km in 1..=8 { rally.rename(rally.add(:checkpoints, Km(km)), name) }
  _ = rally.add(:delays, 1)
  rally.set_entrant(1, Entrant { crew: name, is_retired: true })
  rally.set_cancelled(2, true)

  tab = open_rally(rally)
  tab.resize(a4_width, 1000)
  for report in Report.all {
    tab.click(report.title)
    tab.set_printing(true)
    expect not tab.overflows_horizontally(css("html, .masthead *, article, .figures, td, td *"))
    tab.set_printing(false)
  }
}

fn is_at_top(tab: BrowserTab) -> Bool {
  tab.bounding_boxes(css(".figures table"))[0].y >= tab.bounding_boxes(css(".figures"))[0].y
}

test "each table opens at its first row, however far the last one was scrolled" {
  var rally = Rally.blank()
  rally.move_finish(60)
  rally.set_cars(60)
  for km in 1..60 { _ = rally.add(:checkpoints, Km(km)) }

  tab = open_rally(rally)
  for report in ["Road book", "Timetable", "Pace table", "Score"] {
    tab.scroll_by(css("article:first-of-type .figures"), 0.0, 5000.0)
    expect not is_at_top(tab)
    tab.click(report)
    expect is_at_top(tab)
  }
}

test "no timetable of 60 cars and 14 checkpoints scrolls sideways" {
  tab = open_rally(crowded_rally())
  tab.click("Timetable")
  expect tab.count(css(".figures")) == 3 and not tab.overflows_horizontally(css(".figures"))
}

// Every time in its timetables has a day after it.
fn widest_rally() -> Rally {
  var rally = crowded_rally()
  rally.set_starts(StartList { ..night_rally().starts, cars: 60, interval: 3600 })
  rally
}

test "no table scrolls sideways or breaks a line, in a window that has room for it" {
  set_time_limit(120s)
  tab = open_rally(if each(false, true) { widest_rally() } else { crowded_rally() })
  for report in Report.all {
    tab.click(report.title)
    for width in [1100, 1280, 1440, 1920] {
      tab.resize(width, 800)
      expect not tab.overflows_horizontally(css("html, .figures"))
      expect tab.bounding_boxes(css("tbody tr")).all(row => row.height < 40.0)
    }
  }
}

test "45 rows of any table but a marshal's fit a sheet of A4 under their headings" {
  set_time_limit(120s)
  tab = open_rally(widest_rally())
  tab.resize(a4_width, 1000)
  for report in Report.all {
    // These have taller rows, to write in.
    if report == :marshals { continue }
    tab.click(report.title)
    tab.set_printing(true)
    expect not tab.overflows_horizontally(css("html, .figures"))
    heights = tab.bounding_boxes(css("tr:has(td + td, th)")).map(row => row.height)
    if report == :results {
      // Its headings take two lines, so that 15 controls fit across.
      expect heights[1..].all(height => heights[0] + height * 45.0 <= a4_height)
    } else {
      expect heights.all(height => height * 46.0 <= a4_height)
    }

    tab.set_printing(false)
  }
}

test "the marshals' sheets are for all the controls or for one, and give no time at all" {
  var rally = the_day()
  rally.set_entrant(2, Entrant { crew: "Moss" })
  rally.set_speed(Item { lane: :limits, index: 0 }, 40)
  tab = open_rally(rally)
  tab.click("Marshals' sheets")
  expect tab.is_visible(css(".summary")) and tab.is_visible(css(".speeding"))

  tab.resize(a4_width, 1000)
  tab.set_printing(true)
  expect tab.texts(css("article h2")) == [
    "CP 1 (Village pump) at 3.35 km",
    "CP 2 (Stone bridge) at 7.10 km",
    "CP 3 (Chapel) at 9.85 km",
    "CP 4 (Old sawmill) at 13.20 km",
    "Finish at 16.00 km",
  ]
  expect tab.texts(css("tbody tr:has(td + td)")).join(",") == ",1,2 Moss,3,4,5,6".repeat(5)[1..]
  expect not tab.has_text(css("body"), ":") and not tab.is_visible(css(".speeding"))

  // Each time has 7 by 40 mm or more.
  boxes = tab.bounding_boxes(css("tbody td:nth-child(3)"))
  expect boxes.all(box => box.height >= 26.5 and box.width >= 151.0)

  tab.set_printing(false)
  tab.type("Sheets", "One control")
  tab.type("Control", "CP 3 (Chapel)")
  expect tab.texts(css("article h2, thead th"))
    == ["CP 3 (Chapel) at 9.85 km", "Car", "Crew", "Time at CP 3", "Notes"]
}

test "nothing that's entered on the day changes an ideal time, the trial crew's or the advice" {
  set_time_limit(120s)
  var entered = the_day()
  entered.set_entrant(1, Entrant { start: read_time("085500"), is_retired: true })
  printed = [sample_rally(), entered].map(rally => {
    tab = open_rally(rally)
    ["Score", "Catch-up", "Road book", "Timetable", "Pace table"].map(report => {
      tab.click(report)
      tab.texts(css(".sheets"))
    })
  })

  expect printed[0] == printed[1]
}
