import test_tabs { BrowserTab, css }
import ../helpers { enter, open_rally }

with test_tabs

// Returns what the page says to an entry, which has to leave the field and the rally as they were.
fn refusal_of(tab: BrowserTab, field: Str, text: Str) -> Text {
  (shown, saved) = (tab.value(field), tab.stored(:local, "rally"))
  enter(tab, field, text)
  tab.press("tab")
  expect tab.value(field) == shown and tab.stored(:local, "rally") == saved
  said = tab.texts(css(".toast, #notices")).join(" ")
  tab.click("Dismiss")
  said.replace(" ×", "")
}

// Tries the two ends of a field's range, and the numbers just beyond them.
fn expect_range(tab: BrowserTab, field: Str, inside: [Str], outside: [Str], hint: Str) {
  for text in outside { expect refusal_of(tab, field, text) == hint }
  for text in inside {
    enter(tab, field, text)
    tab.press("tab")
    expect tab.value(field) == text and tab.count(css(".toast, #notices")) == 0
  }
}

test "a speed is from 5 to 150, and its field says so" {
  tab = open_rally()
  hint = "Enter a speed from 5 to 150 km/h."
  expect_range(tab, "Top speed (km/h)", ["5.0", "150.0"], ["4.9", "150.1"], hint)
  tab.click("Average speed 60 km/h from 4.00 km")
  expect_range(tab, "Average speed (km/h)", ["5.0", "150.0"], ["4.9", "150.1"], hint)
  tab.click("Speed limit 90 km/h from 3.00 km")
  expect_range(tab, "Speed limit (km/h)", ["5.0", "150.0"], ["4.9", "150.1"], hint)
}

test "a distance is from 0 to 300, and its field says so" {
  tab = open_rally()
  hint = "Enter a distance from 0 to 300 km."
  expect_range(tab, "Length (km)", ["300.00"], ["-0.01", "300.01"], hint)
  tab.click("20 s pause at 5.00 km")
  expect_range(tab, "At (km)", ["0.00", "299.99"], ["-0.01", "300.01"], hint)
}

test "a stop or an interval is from a second to an hour, and its field says so" {
  tab = open_rally()
  tab.click("20 s pause at 5.00 km")
  for field in ["Seconds", "Interval (s)"] {
    expect_range(tab, field, ["1", "3600"], ["0", "3601"], "Enter from 1 to 3600 seconds.")
  }
}

test "a car's number is from 1 to 150, and its field says so" {
  tab = open_rally()
  for field in ["Cars", "Trial car"] {
    expect_range(tab, field, ["1", "150"], ["0", "151"], "Enter a number from 1 to 150.")
  }
}

test "an odometer is up to 10% out, and its field says so" {
  hint = "Enter an error from -10% to 10%."
  expect_range(open_rally(), "Odometer error (%)", ["-10.0", "10.0"], ["-10.1", "10.1"], hint)
}

test "a number that would be rounded or misread is refused, with the reason" {
  tab = open_rally()
  expect refusal_of(tab, "Top speed (km/h)", "45.55").contains("45.5 and 45.6")
  expect refusal_of(tab, "Length (km)", "9.125").contains("9.12 and 9.13")
  expect refusal_of(tab, "Top speed (km/h)", "7,5").contains("would take for 75")
}

test "the cap and a missed control are from 1 to 9999, and their fields say so" {
  tab = open_rally()
  for field in ["Missed control", "Cap per control"] {
    expect_range(tab, field, ["1", "9999"], ["0", "10000"], "Enter from 1 to 9999 points.")
  }
}

test "the cap is never above the cost of a missed control, and a blank one is none" {
  tab = open_rally()
  too_high = "The cap can't be more than a missed control costs."
  enter(tab, "Cap per control", "20")
  expect refusal_of(tab, "Cap per control", "301") == too_high
  expect refusal_of(tab, "Missed control", "19") == too_high
  for text in ["2.5", "2e"] { expect refusal_of(tab, "Cap per control", text) != "" }
  enter(tab, "Cap per control", "")
  enter(tab, "Missed control", "19")
  expect tab.value("Cap per control") == "" and tab.value("Missed control") == "19"
}
