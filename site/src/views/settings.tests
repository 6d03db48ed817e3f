import test_tabs { css }
import ../helpers { enter, ideal_times, open_rally }

with test_tabs

test "the crew's settings change how late they are, at the place that was scrubbed to" {
  tab = open_rally()
  tab.type("Distance", "3.5")
  expect tab.texts(css("#lateness")) == ["5 s late"]
  enter(tab, "Top speed (km/h)", "45")
  expect tab.texts(css("#lateness")) == ["40 s late"]
  tab.click("Follows the catch-up advice")
  expect tab.texts(css("#lateness")) == ["70 s late"]
  enter(tab, "Odometer error (%)", "2")
  expect tab.texts(css("#lateness")) == ["77 s late"]
}

test "the start list decides when the trial crew sets off" {
  tab = open_rally()
  tab.type("Distance", "0.5")
  enter(tab, "First start", "23:58")
  enter(tab, "Interval (s)", "90")
  enter(tab, "Trial car", "3")
  expect tab.texts(css("#clock")) == ["00:01:50 +1d"]
}

test "the trial car is always one of the cars" {
  tab = open_rally()
  enter(tab, "Trial car", "4")
  expect tab.is_visible("The last car is number 3.") and tab.value("Trial car") == "2"
  enter(tab, "Cars", "1")
  expect tab.value("Trial car") == "1"
}

test "the finish comes back as far as the last item, and brings the replay with it" {
  tab = open_rally()
  tab.type("Distance", "8")
  tab.click(css(".marker.finish"))
  expect tab.is_focused("Length (km)")
  enter(tab, "Length (km)", "6")
  expect tab.is_visible("That has to be between 6.01 and 300.00 km.")
  enter(tab, "Length (km)", "7")
  expect ideal_times(tab) == ["9:00", "3:20", "10:00"]
  expect tab.texts(css("#clock")) == ["09:11:00"]
}
