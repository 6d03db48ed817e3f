import test_tabs { BrowserTab, css, open_tab }
import ../../helpers { a4_width, enter, mph_rally, open_rally, rows, totals }
import ../../rules/crew { Crew }
import ../../rules/rally { Rally }
import ../../rules/route { Route, Stop }
import ../../rules/units { Speed }
import ../../rules/zones { Zones }

with test_tabs

test "the catch-up advice keeps to each stretch's limit, and follows a change to one" {
  tab = open_rally()
  tab.click("Catch-up")
  expect rows(tab)
    == ["1.00 to 2.00 | 60 | 60 | 40.0 s | 30.0 s", "3.00 to 3.60 | 72 | 90 | 30.0 s | 0.0 s"]
  expect rows(tab, sheet: 2) == [
    "0.00 to 2.00 | 36 | 60 | 80.0 s",
    "2.00 to 3.00 | 36 | 36 | none",
    "3.00 to 4.00 | 36 | 90 | 50.0 s",
    "4.00 to 8.00 | 60 | 90 | 40.0 s",
  ]

  tab.click("Speed limit 90 km/h from 3.00 km")
  enter(tab, "Speed limit (km/h)", "45")
  expect rows(tab)[1..] == ["3.00 to 4.00 | 45 | 45 | 20.0 s | 10.0 s"]
  expect rows(tab, sheet: 2)[3] == "4.00 to 8.00 | 60 | 45 | loses 80.0 s"
}

test "a crew with nothing to win back gets no advice" {
  tab = open_rally(Rally.blank())
  tab.click("Catch-up")
  expect tab.has_text(css(".tables"), "has no lost time that it can win back")
}

test "the catch-up report gives the score both ways, on paper too, however the switch is set" {
  both = "The trial crew loses 61 points following the advice, and 301 ignoring it."
  tab = open_tab("/")
  for points in [61, 301] {
    tab.click("Score")
    expect tab.is_visible("The trial crew loses {points} points")
    tab.click("Catch-up")
    expect totals(tab) == both
    tab.click("Follows the catch-up advice")
  }

  tab.set_printing(true)
  expect totals(tab) == both
}

test "the odometer is blamed only where following the advice costs more" {
  var rally = Rally.blank()
  rally.set_odometer_error(-5)
  _ = rally.add(:delays, 5)
  tab = open_rally(rally)
  tab.click("Catch-up")
  expect totals(tab).starts_with(
    "The trial crew loses 40 points following the advice, and 10 ignoring it. The odometer's error is the cause"
  )

  enter(tab, "Odometer error (%)", "0")
  expect totals(tab) == "The trial crew loses 0 points following the advice, and 30 ignoring it."
  enter(tab, "Odometer error (%)", "-5")
  tab.click("30 s delay at 5.00 km")
  tab.click("Remove")
  expect totals(tab) == "The trial crew loses 40 points following the advice, and 40 ignoring it."
}

fn advised_speeds(tab: BrowserTab) -> List<Text> {
  tab.texts(css("article:first-of-type tbody td:nth-child(2)"))
}

fn advice_headings(tab: BrowserTab) -> Text {
  tab.texts(css("article:first-of-type thead th")).join(" | ")
}

test "advice in mph says which column is in which unit, on screen and on paper" {
  both = "The trial crew loses 0 points following the advice, and 90 ignoring it."
  tab = open_rally(mph_rally())
  tab.click("Catch-up")
  for is_printing in [true, false] {
    tab.set_printing(is_printing)
    expect advice_headings(tab) == "km | Drive at (mph) | Limit (km/h) | Wins back | Left to win"
    expect rows(tab) == [
      "1.00 to 2.00 | 47 | 100 | 32.0 s | 58.0 s",
      "2.00 to 3.00 | 37 | 60 | 20.0 s | 38.0 s",
      "3.00 to 4.00 | 31 | 50 | 8.0 s | 30.0 s",
      "4.00 to 5.05 | 43 | 70 | 30.0 s | 0.0 s",
    ]
    expect totals(tab) == both
    expect tab.has_text(css("article:first-of-type p"), "true speeds, to the nearest mph")
  }

  tab.click("Speedometer in mph")
  expect advice_headings(tab) == "km | Drive at | Limit | Wins back | Left to win"
  expect rows(tab) == [
    "1.00 to 2.00 | 75 | 100 | 32.0 s | 58.0 s",
    "2.00 to 3.00 | 60 | 60 | 20.0 s | 38.0 s",
    "3.00 to 4.00 | 50 | 50 | 8.0 s | 30.0 s",
    "4.00 to 5.05 | 70 | 70 | 30.0 s | 0.0 s",
  ]
  expect totals(tab) == both
  expect tab.has_text(css("article:first-of-type p"), "These are true speeds, in km/h. A crew")
}

test "the top speed is typed in km/h, whatever the speedometer shows" {
  tab = open_rally(mph_rally())
  tab.click("Catch-up")
  enter(tab, "Top speed (km/h)", "62")
  expect advised_speeds(tab) == ["39", "37", "31", "39"]
  expect rows(tab)[3] == "4.00 to 5.83 | 39 | 70 | 40.1 s | 0.0 s"
  enter(tab, "Top speed (km/h)", "65")
  expect advised_speeds(tab) == ["40", "37", "31", "40"]
    and rows(tab)[3].starts_with("4.00 to 5.52")
}

test "advice in mph makes no allowance for the odometer's error" {
  tab = open_rally(mph_rally())
  enter(tab, "Odometer error (%)", "2")
  for speeds in ["47 37 31 43", "75 60 50 70"] {
    tab.click("Catch-up")
    expect advised_speeds(tab).join(" ") == speeds and rows(tab)[3].starts_with("4.00 to 4.84")
    tab.click("Score")
    expect rows(tab) == ["Finish | 10.00 | 13:20 | 13:36 | 16 s late | 16"]
    tab.click("Speedometer in mph")
  }
}

test "the sample is in km/h, and its advice in mph keeps to the village's limit of 40" {
  tab = open_tab("/")
  tab.click("Catch-up")
  expect not tab.is_checked("Speedometer in mph")
    and rows(tab)[0].starts_with("1.90 to 2.90 | 65 |")
  tab.click("Speedometer in mph")
  expect advised_speeds(tab) == ["40", "24", "37", "40"]
  expect not tab.has_text(css(".sheets"), no_gain)
}

const no_gain = "No gain at this speed"

// The crew loses 20 seconds at 1 km, and has only the room between the average and a limit of 40.
fn village_rally(average: Speed) -> Rally {
  route = Route { length: 10, averages: Zones(average), limits: Zones(40) }
  crew = Crew { top_speed: 65, delays: [Stop { at: 1, seconds: 20 }] }
  var rally = Rally("Village", route, crew: crew)
  rally.set_speedometer_in_mph(true)
  rally
}

test "a row says so if its mph gains nothing, on screen, on a phone and on paper" {
  tab = open_rally(village_rally(39))
  tab.click("Catch-up")
  for (width, is_printing) in [(1280, false), (390, false), (a4_width, true)] {
    tab.resize(width, 1000)
    tab.set_printing(is_printing)
    expect rows(tab) == ["1.00 to 9.67 | 24 | 40 | 20.0 s | 0.0 s | {no_gain}"]
    expect tab.has_text(css("article:first-of-type p"), "seconds and totals are for the exact km/h")
    expect not tab.overflows_horizontally(css("html, article:first-of-type .figures"))
  }
}

test "only the row that gains nothing has a note" {
  var rally = village_rally(39)
  rally.set_speed(rally.add(:limits, 2), 60)
  tab = open_rally(rally)
  tab.click("Catch-up")
  expect advice_headings(tab).ends_with("Left to win | Note")
  expect tab.texts(css("article:first-of-type tbody tr:has(td + td) td")) == [
    "1.00 to 2.00", "24", "40", "2.3 s", "17.7 s", no_gain,
    "2.00 to 2.55", "37", "60", "17.7 s", "0.0 s", "",
  ]
}

test "24 mph gains on an average of 38.6 but not of 38.7, and km/h always gains" {
  (average, is_said) = each((Speed(38.7), true), (Speed(38.6), false))
  tab = open_rally(village_rally(average))
  tab.click("Catch-up")
  expect tab.has_text(css(".sheets"), no_gain) == is_said
  tab.click("Speedometer in mph")
  expect not tab.has_text(css(".sheets"), no_gain) and not tab.has_text(css(".sheets"), "exact")
}
