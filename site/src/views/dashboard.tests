import test_tabs { BrowserTab, css, open_tab, wait }
import ../helpers { enter, mph_rally, night_rally, open_rally, simple_rally }
import ../rules/rally { Rally }
import ../rules/route { Checkpoint, Route }
import ../rules/zones { zones_of }

with test_tabs

fn readings(tab: BrowserTab) -> List<Text> {
  tab.texts(css("#clock, #points, #lateness, #activity"))
}

fn drums(tab: BrowserTab, id: Str) -> Text? { tab.attribute(css("#{id} .drums"), "aria-label") }

test "scrubbing by distance sets the clock" {
  tab = open_rally()
  expect readings(tab) == ["09:00:00", "0", "on time", "Waiting to start"]
  tab.type("Distance", "1.5")
  expect readings(tab) == ["09:04:20", "0", "50 s late", "Catching up at 60 km/h"]
  expect tab.value("Time") == "260"
  tab.type("Distance", "2")
  expect readings(tab) == ["09:04:50", "30", "30 s late", "Catching up at 60 km/h"]
  expect tab.attribute(css(".needle"), "transform") == "rotate(53)"
}

test "scrubbing by time sets the distance" {
  tab = open_rally()
  tab.type("Time", "180")
  expect readings(tab) == ["09:03:00", "0", "20 s late", "Stopped by a delay"]
  expect drums(tab, "road-km") == "1.00 km"
  tab.type("Time", "530")
  expect readings(tab) == ["09:08:50", "30", "on time", "Stopped for a pause"]
  expect tab.value("Distance").to_float() == 5.0
}

test "the odometer shows its error" {
  var rally = simple_rally()
  rally.set_odometer_error(2)
  tab = open_rally(rally)
  tab.type("Distance", "7.5")
  expect drums(tab, "road-km") == "7.50 km" and drums(tab, "odometer") == "7.65 km"
  expect tab.texts(css("#odometer .drums span")) == ["0", "7", "6", "5"]
  expect readings(tab)[2..] == ["12 s late", "Holding 58.8 km/h"]
}

fn activity_at(tab: BrowserTab, km: Str) -> Text {
  tab.type("Distance", km)
  readings(tab)[3]
}

test "whatever the crew is doing, their speed is in mph" {
  tab = open_rally(mph_rally())
  expect activity_at(tab, "0.5") == "Holding 28 mph"
  expect activity_at(tab, "1.5") == "Catching up at 47 mph"
  expect activity_at(tab, "2.5") == "Catching up at 37 mph" and readings(tab)[2] == "48 s late"

  // They're on time again partway along this stretch.
  expect ["5", "5.1"].map(km => activity_at(tab, km)) == ["Catching up at 43 mph", "Holding 28 mph"]

  tab.click("Average speed 45 km/h from 0.00 km")
  enter(tab, "Average speed (km/h)", "55")
  expect activity_at(tab, "3.5") == "Held back to 31 mph"
  tab.click("Speedometer in mph")
  expect readings(tab)[3] == "Held back to 50 km/h"
}

test "a speed in mph is the true one, rounded once" {
  // They really do 44.248 km/h, which is 27.494 mph. 44.3 would be 27.53, and 45 is 27.96.
  tab = open_rally(mph_rally())
  enter(tab, "Odometer error (%)", "1.7")
  expect activity_at(tab, "0.5") == "Holding 27 mph"
}

test "the dashboard and the chart round advice down to the limit, as the report does" {
  tab = open_tab("/")
  tab.click("Speedometer in mph")
  expect tab.texts(css(".advised")) == ["40", "24", "37", "40"]
  expect activity_at(tab, "3.5") == "Catching up at 24 mph"

  // The limit is 40 here too, but this isn't advice.
  expect activity_at(tab, "9.4") == "Held back to 25 mph"
}

test "at a control, the dashboard agrees with the score" {
  // The crew takes 14.54 seconds where 14.4 are due. That's close, but the marshal has 15
  // against 14.
  route = Route {
    length: 1,
    averages: zones_of(50),
    limits: zones_of(80),
    checkpoints: [Checkpoint { at: 0.2 }],
  }

  var rally = Rally("Short", route)
  rally.set_odometer_error(1)
  tab = open_rally(rally)
  tab.type("Distance", "0.2")
  expect readings(tab)[..3] == ["09:02:15", "1", "1 s late"]
}

test "a crew that's delayed at a checkpoint gets later as it stands there" {
  // They reach the mill on time, at 09:04:20, and then the sheep hold them up.
  tab = open_rally()
  tab.click("70 s delay at 1.00 km")
  enter(tab, "At (km)", "2")
  tab.type("Time", "320")
  expect readings(tab) == ["09:05:20", "0", "60 s late", "Stopped by a delay"]
}

test "the replay runs until the last car is in, and then plays again from the start" {
  tab = open_rally()
  tab.set_frame_rate(10)
  tab.type("Replay speed", "100×")
  tab.click("Play")
  wait(7s)
  expect tab.is_visible("Pause")
  wait(2s)
  expect readings(tab) == ["09:13:00", "30", "on time", "Finished"]
  tab.click("Play")
  wait(1s)
  tab.click("Pause")
  wait(5s)
  expect 80 <= (tab.value("Time").to_int() else 0) <= 100
}

test "scrubbing stops the replay" {
  tab = open_rally()
  tab.click("Play")
  tab.type("Time", "90")
  wait(1s)
  expect readings(tab)[0] == "09:01:30" and tab.is_visible("Play")
}

test "the needle leans the other way for an early crew" {
  tab = open_rally()
  enter(tab, "Odometer error (%)", "-3")
  tab.type("Distance", "4")
  expect readings(tab)[2] == "12 s early"
  expect tab.attribute(css(".needle"), "transform") == "rotate(-34)"
}

test "the replay waits for a crew that's behind the last ideal car" {
  tab = open_rally()
  enter(tab, "Trial car", "3")
  tab.click("Follows the catch-up advice")
  expect tab.attribute("Time", "max") == "850"
}

test "the clock says which day it is after midnight, and the sliders stay where they are" {
  tab = open_rally(night_rally())
  tab.resize(each(1280, 390), 800)
  tab.type("Time", "599")
  slider = tab.bounding_box("Time")
  expect readings(tab)[0] == "23:59:59"
  tab.type("Time", "600")
  expect readings(tab)[0] == "00:00:00 +1d"
  expect tab.bounding_box("Time") == slider and not tab.overflows_horizontally(css("html"))
}
