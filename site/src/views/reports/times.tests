import test_tabs { BrowserTab, css, open_tab }
import time { TimeOfDay }
import ../../helpers { enter, open_rally, saved_rally, simple_rally, the_day, type_keys }
import ../../rules/rally { Rally }
import ../../rules/sample { sample_rally }
import ../../rules/starts { StartList }

with test_tabs

fn times_of(rally: Rally, control: Str) -> BrowserTab {
  tab = open_rally(rally)
  tab.click("Times")
  tab.type("Control", control)
  tab
}

// A car's time, how far off it is, and its points.
fn row(tab: BrowserTab, car: Int) -> Text {
  cells = tab.texts(css("tbody tr:has(#mark-{car}) td:nth-child(n+4)"))
  "{tab.value("Time of car {car}")} | {cells.join(" | ")}"
}

test "a control's times are entered, corrected and cleared from the keyboard" {
  tab = times_of(sample_rally(), "CP 2 (Stone bridge)")
  tab.focus("Time of car 1")
  type_keys(tab, "090959\n09:12:02\n\nmissed\n091810\n")
  tab.press("up")
  type_keys(tab, "091803")
  for key in ["shift+enter", "up", "up", "backspace", "down"] { tab.press(key) }
  expect [1, 2, 3, 4, 5].map(car => row(tab, car)) == [
    "09:09:59 | 3 s early | 3",
    " |  | ",
    " |  | ",
    "missed |  | 300",
    "09:18:03 | 1 s late | 1",
  ]

  // None of the letters of "missed" was taken for a shortcut.
  rally = saved_rally(tab)
  expect (rally.route, rally.crew) == (sample_rally().route, sample_rally().crew)

  tab.press("ctrl+z")
  expect row(tab, 2) == "09:12:02 | on time | 0"
  tab.press_in("Time of car 6", "enter")
  expect tab.is_focused("Control")
}

test "a time that's refused changes nothing, and nor do those typed straight after it" {
  (text, reason) = each(("24:00:00", "The hour has to be 00 to 23."), ("09:28", "or 090445."))
  tab = times_of(the_day(), "CP 4 (Old sawmill)")
  enter(tab, "Time of car 5", text)
  expect tab.has_text(css(".toast"), reason) and tab.is_focused("Time of car 5")
  type_keys(tab, "092857\n")
  tab.press(each("escape", "tab"))
  expect row(tab, 5) == "09:26:53 | on time | 0" and saved_rally(tab) == the_day()
}

test "a time that's still being typed is entered at its own control, however it's left" {
  tab = times_of(simple_rally(), "CP 2 (Bridge)")
  tab.type("Time of car 1", "090903")
  tab.type("Control", "Finish")
  tab.type("Time of car 1", "091058")
  tab.reload()
  tab.click("Times")
  expect ["CP 1 (Mill)", "CP 2 (Bridge)", "Finish"].map(control => {
    tab.type("Control", control)
    row(tab, 1)
  }) == [" |  | ", "09:09:03 | 3 s late | 3", "09:10:58 | 2 s early | 2"]
}

test "a time is the one nearest to when the car is due, across midnight too" {
  var rally = Rally.blank()
  rally.set_starts(StartList { first_start: TimeOfDay { hour: 23, minute: 46, second: 0, ms: 0 } })
  tab = open_rally(rally)
  tab.click("Crews")
  enter(tab, "Actual start of car 4", "00:10:00")
  tab.click("Times")
  tab.focus("Time of car 1")
  type_keys(tab, "00:00:05\n23:59:50\n12:01:20\n00:23:21\n12:03:21\n")
  expect tab.texts(css(".error"))[..5]
    == ["45 s late", "30 s early", "43200 s late", "1 s late", "43199 s early"]
}

test "a cancelled control is marked so, and keeps its times" {
  tab = times_of(the_day(), "CP 2 (Stone bridge)")
  tab.click("This control is cancelled")
  expect tab.is_visible("CP 2 is cancelled, and counts for nothing.")
  expect row(tab, 1) == "09:09:59 | 3 s early | cancelled"
  tab.click("This control is cancelled")
  expect row(tab, 1) == "09:09:59 | 3 s early | 3" and saved_rally(tab) == the_day()
}

test "a retired car is marked so and still scored, but the marshals aren't told" {
  tab = open_tab("/")
  tab.click("Crews")
  enter(tab, "Crew of car 2", "Ann Lee")
  tab.click("Car 2 has retired")
  tab.click("Times")
  enter(tab, "Time of car 2", "09:06:50")
  expect tab.texts(css("tr:has(#mark-2) .crew")) == ["Ann Lee Retired"]
  expect row(tab, 2) == "09:06:50 | 7 s late | 7"

  tab.click("Marshals' sheets")
  expect tab.texts(css("tbody tr")).count(line => line == "2 Ann Lee") == 5
  expect not tab.texts(css(".sheets")).join("").lower_ascii().contains("retir")
}

fn title(tab: BrowserTab) -> Text { tab.texts(css("article h2")).join("") }

test "times stay with their checkpoint, which stays chosen, as it's moved and renumbered" {
  tab = times_of(the_day(), "CP 1 (Village pump)")
  tab.click(css("#handle-checkpoints-0"))
  enter(tab, "At (km)", "8")
  enter(tab, "Name", "Pump")
  expect title(tab) == "CP 2 (Pump) at 8.00 km" and row(tab, 1) == "09:04:45 | 383 s early | 383"
  tab.type("Control", "CP 1 (Stone bridge)")
  expect row(tab, 1) == "09:09:59 | 3 s early | 3"

  tab.type("Distance", "1")
  tab.click("Add a checkpoint")
  expect title(tab) == "CP 2 (Stone bridge) at 7.10 km"
  tab.type("Control", "CP 1")
  tab.click("Remove")
  expect title(tab) == "CP 1 (Stone bridge) at 7.10 km"

  tab.type("Control", "Finish")
  enter(tab, "Length (km)", "16.7")
  expect title(tab) == "Finish at 16.70 km" and row(tab, 1) == "09:22:39 | 59 s early | 59"
}

test "a checkpoint that has entries can't be removed, nor a car that has one cut off" {
  tab = open_rally(the_day())
  tab.click(css("#handle-checkpoints-2"))
  tab.click("Remove")
  expect tab.has_text(css(".toast"), "That checkpoint has entries, so it can't be removed.")
  enter(tab, "Cars", "5")
  expect tab.is_visible("Car 6 has something entered, so it can't be cut off.")
  expect saved_rally(tab) == the_day() and tab.value("Cars") == "6"
}

fn paste_list(tab: BrowserTab, text: Str) {
  tab.type("Paste a list", "")
  tab.paste("Paste a list", text)
  tab.click("Enter the list at CP 4")
}

const list = "6, 092857\n\n1 missed"

test "a pasted list replaces only its own cars' entries, as one step of Undo" {
  tab = times_of(the_day(), "CP 4 (Old sawmill)")
  paste_list(tab, list)
  expect tab.texts(css(".points")) == ["300", "4", "3", "3", "0", "4"]
  expect tab.is_visible("Entered 2 cars at CP 4.") and tab.value("Paste a list") == ""
  tab.press("ctrl+z")
  expect saved_rally(tab) == the_day() and tab.is_disabled("Undo")
}

test "a list with a line at fault changes nothing, and stays to be put right" {
  tab = times_of(the_day(), "CP 4 (Old sawmill)")
  for (line, reason) in [
    ("7 09:30:00", "There's no car 7."),
    ("6 09:28:58", "Car 6 is given twice."),
    ("2 09:61:00", "The minutes have to be 00 to 59."),
  ] {
    paste_list(tab, "{list}\n{line}")
    expect tab.is_visible("The list was refused because of line 4. {reason}")
    expect saved_rally(tab) == the_day() and tab.value("Paste a list") == "{list}\n{line}"
  }
}

test "two tabs can take turns at entering times, and neither loses the other's" {
  first = times_of(simple_rally(), "CP 1 (Mill)")
  second = open_tab("/")
  second.click("Times")
  first.type("Time of car 1", "090321")
  enter(second, "Time of car 2", "090422")
  second.click(css("#handle-checkpoints-1"))
  enter(second, "At (km)", "7")
  first.press_in("Time of car 1", "enter")
  for tab in [first, second] {
    expect title(tab) == "CP 2 (Mill) at 7.00 km"
    expect [1, 2].map(car => tab.value("Time of car {car}")) == ["09:03:21", "09:04:22"]
  }
}
