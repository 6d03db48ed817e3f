import test_tabs { css }
import ../../helpers { enter, open_rally, saved_rally, simple_rally }

with test_tabs

test "a car's crew, actual start and retirement are kept, and undone one at a time" {
  tab = open_rally()
  tab.click("Crews")
  enter(tab, "Crew of car 2", " Moss / Jenkinson ")
  expect tab.is_focused("Crew of car 3")
  enter(tab, "Actual start of car 2", "090130")
  tab.click("Car 3 has retired")
  tab.click("Undo")
  expect not tab.is_checked("Car 3 has retired")
  tab.click("Redo")

  tab.reload()
  tab.click("Crews")
  expect tab.value("Crew of car 2") == "Moss / Jenkinson"
  expect tab.value("Actual start of car 2") == "09:01:30"
  expect tab.is_checked("Car 3 has retired") and not tab.is_checked("Car 2 has retired")
  expect tab.texts(css("tbody td:nth-child(3)")) == ["09:00:00", "09:01:00", "09:02:00"]
}

test "an actual start has to be a time" {
  tab = open_rally()
  tab.click("Crews")
  enter(tab, "Actual start of car 1", each("missed", "09:01"))
  expect tab.has_text(css(".toast"), "Write a time as 09:04:45 or 090445.")
  expect saved_rally(tab) == simple_rally()
}

test "a car that has anything entered can't be cut off until that's cleared" {
  tab = open_rally()
  tab.click("Crews")
  field = each("Crew of car 3", "Actual start of car 3", "Car 3 has retired")
  for (text, cars) in [("090300", "3"), ("", "2")] {
    if field.ends_with("retired") { tab.click(field) } else { enter(tab, field, text) }
    enter(tab, "Cars", "2")
    expect tab.value("Cars") == cars
    expect tab.is_visible("Car 3 has something entered, so it can't be cut off.")
  }
}
