import test_tabs { css, open_tab }
import ../helpers { enter, ideal_times, mph_rally, open_rally, open_text }

with test_tabs

test "the crew's settings change how late they are, at the place that was scrubbed to" {
  tab = open_rally()
  tab.type("Distance", "3.5")
  expect tab.texts(css("#lateness")) == ["5 s late"]
  enter(tab, "Top speed (km/h)", "45")
  expect tab.texts(css("#lateness")) == ["40 s late"]
  tab.click("Follows the catch-up advice")
  expect tab.texts(css("#lateness")) == ["70 s late"]
  enter(tab, "Odometer error (%)", "2")
  expect tab.texts(css("#lateness")) == ["77 s late"]
}

test "the start list decides when the trial crew sets off" {
  tab = open_rally()
  tab.type("Distance", "0.5")
  enter(tab, "First start", "23:58")
  enter(tab, "Interval (s)", "90")
  enter(tab, "Trial car", "3")
  expect tab.texts(css("#clock")) == ["00:01:50 +1d"]
}

test "the trial car is always one of the cars" {
  tab = open_rally()
  enter(tab, "Trial car", "4")
  expect tab.is_visible("The last car is number 3.") and tab.value("Trial car") == "2"
  enter(tab, "Cars", "1")
  expect tab.value("Trial car") == "1"
}

test "the finish comes back as far as the last item, and brings the replay with it" {
  tab = open_rally()
  tab.type("Distance", "8")
  tab.click(css(".marker.finish"))
  expect tab.is_focused("Length (km)")
  enter(tab, "Length (km)", "6")
  expect tab.is_visible("That has to be between 6.01 and 300.00 km.")
  enter(tab, "Length (km)", "7")
  expect ideal_times(tab) == ["9:00", "3:20", "10:00"]
  expect tab.texts(css("#clock")) == ["09:11:00"]
}

test "a real crew's points and the road book are the same in mph" {
  tab = open_rally(mph_rally())
  tab.click("Times")
  enter(tab, "Time of car 1", "09:13:25")
  for is_on in [true, false] {
    expect tab.is_checked("Speedometer in mph") == is_on
    tab.click("Times")
    expect tab.texts(css("tbody tr:has(#mark-1) td:nth-child(n+4)")) == ["5 s late", "5"]
    tab.click("Road book")
    expect tab.is_visible("Start · Average 45 km/h · Limit 100")
    tab.click("Speedometer in mph")
  }
}

test "the speedometer's unit is kept, saved, opened and undone" {
  tab = open_tab("/")
  tab.click("Speedometer in mph")
  tab.reload()
  expect tab.is_checked("Speedometer in mph")
  tab.click("Save")
  file = tab.downloads()[0]

  other = open_tab("/", browser: "laptop")
  expect not other.is_checked("Speedometer in mph")
  open_text(other, file.text())
  expect other.is_checked("Speedometer in mph")
  other.click("Speedometer in mph")
  expect not other.is_checked("Speedometer in mph")
  other.click("Undo")
  expect other.is_checked("Speedometer in mph")
}
