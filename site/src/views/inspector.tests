import test_tabs { css, open_tab }
import ../helpers { enter, ideal_times, open_rally, ruler_reading }

with test_tabs

const second_zone = "Average speed 60 km/h from 4.00 km"

test "a new speed changes the later times and not the earlier one, and is saved" {
  tab = open_rally()
  tab.click(second_zone)
  enter(tab, "Average speed (km/h)", "45")
  expect ideal_times(tab) == ["9:40", "3:20", "12:20"]
  tab.reload()
  expect tab.texts(css(".summary")) == ["8.00 km in 12:20 · 2 checkpoints"]
}

test "a zone is trimmed at either end" {
  tab = open_rally()
  tab.click(second_zone)
  expect tab.is_disabled("To (km)")
  enter(tab, "From (km)", "3")
  expect ideal_times(tab) == ["8:20", "3:20", "10:20"]
  tab.click("Average speed 36 km/h from 0.00 km")
  enter(tab, "To (km)", "7")
  expect ideal_times(tab) == ["10:20", "3:20", "13:00"]
}

test "a checkpoint is added at the red line, and only once" {
  tab = open_rally()
  tab.type("Distance", "3")
  tab.click("Add a checkpoint")
  expect tab.is_focused("Name")
  tab.click("Add a checkpoint")
  expect tab.is_visible(
    "There's already a checkpoint there. Move the red line, or double-click where you want it."
  )
  expect tab.texts(css(".checkpoint b")) == ["CP 3", "CP 1", "CP 2"]
  expect tab.value("Ideal time") == "5:00"
}

test "a double click adds to a lane, unless it's on a marker" {
  tab = open_rally()
  tab.double_click(css(".pauses .lane-body"))
  enter(tab, "Seconds", "45")
  tab.double_click("20 s pause at 5.00 km")
  expect ideal_times(tab) == ["9:45", "3:20", "11:45"]
  expect tab.count(css(".toast")) == 0
}

test "an entry that's refused leaves the rally and its field as they were" {
  tab = open_rally()
  tab.click(second_zone)
  enter(tab, "From (km)", "8")
  expect tab.is_visible("That has to be between 0.01 and 7.99 km.")
  expect tab.value("From (km)") == "4.00"
  for text in ["0", "", "45.55"] { enter(tab, "Average speed (km/h)", text) }
  expect tab.is_disabled("Undo")
}

test "a half-typed entry goes to the item that it was typed for" {
  tab = open_rally()
  tab.click(second_zone)
  tab.type("Average speed (km/h)", "45")
  tab.click("Average speed 36 km/h from 0.00 km")
  expect tab.texts(css(".averages .zone b")) == ["36", "45"]
}

test "a removal can be undone and redone, and the last zone stays" {
  tab = open_rally()
  tab.click(second_zone)
  tab.click("Remove")
  tab.click(css(".averages .zone"))
  tab.click("Remove")
  expect tab.is_visible("The road needs at least one of these.")
  tab.click("Undo")
  expect ideal_times(tab) == ["9:00", "3:20", "11:00"] and not tab.is_visible("Remove")
  tab.click("Redo")
  expect ideal_times(tab) == ["10:20", "3:20", "13:40"]
}

test "an edit in another tab ends this one's selection and history" {
  tab = open_rally()
  other = open_tab("/")
  tab.click(second_zone)
  enter(tab, "Average speed (km/h)", "45")
  other.click("Average speed 45 km/h from 4.00 km")
  other.click("Remove")
  expect tab.texts(css(".averages .zone b")) == ["36"]
  expect tab.is_disabled("Undo") and not tab.is_visible("Remove")
}

test "a zone says which checkpoints it can't affect" {
  tab = open_rally()
  tab.click(second_zone)
  expect tab.is_visible("This speed sets the times from CP 2 on, and none before.")
  enter(tab, "From (km)", "6")
  expect tab.is_visible("This speed only sets the time at the finish.")
}

test "a double click cuts a zone in two, and moves no time" {
  tab = open_rally()
  tab.double_click(second_zone)
  expect tab.texts(css(".averages .zone b")) == ["36", "60", "60"]
    and ruler_reading(tab, tab.bounding_boxes(css(".averages .zone"))[2].x) == "6.0"
  expect ideal_times(tab) == ["9:00", "3:20", "11:00"]
}

test "adding on the start line says what to do instead" {
  tab = open_rally()
  tab.click("Add a checkpoint")
  expect tab.has_text(css(".toast"), "Move the red line")
}

test "each kind of marker keeps its own name and seconds" {
  tab = open_rally()
  tab.click("70 s delay at 1.00 km")
  enter(tab, "Name", "Puncture")
  enter(tab, "Seconds", "300")
  tab.type("Time", "400")
  expect tab.texts(css(".stop")) == ["20 s", "300 s"] and tab.texts(css(".excuse")) == ["Puncture"]

  tab.click("20 s pause at 5.00 km")
  enter(tab, "Name", "Ford")
  tab.click("CP 2 at 6.00 km, due at 9:00")
  enter(tab, "Name", "Inn")
  enter(tab, "At (km)", "5")
  tab.click("Road book")
  expect tab.is_visible("CP 2 (Inn) · Pause 20 s (Ford)")
}
