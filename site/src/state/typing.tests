import test_tabs { BrowserTab, css, open_tab }
import ../helpers {
  enter, entry_for, fields_in, ideal_times, open_rally, points, sample_with_two_times, saved_rally,
  type_keys,
}

with test_tabs

test "Ctrl+Z takes back a new pause, and not the times before it" {
  tab = sample_with_two_times()
  tab.click("Add a pause")
  tab.press("ctrl+z")
  expect ideal_times(tab).last() == "22:38" and points(tab) == ["2", "7"]
  tab.press("ctrl+shift+z")
  expect ideal_times(tab).last() == "23:08" and points(tab) == ["2", "7"]
}

test "Ctrl+Z takes back a new pause, and not the name or the setting before it" {
  (field, text) = each(("Crew of car 1", "Ann Lee"), ("Top speed (km/h)", "70"))
  tab = open_tab("/")
  tab.click("Crews")
  enter(tab, field, text)
  tab.click("Add a pause")
  shown = tab.value(field)
  tab.press("ctrl+z")
  expect ideal_times(tab).last() == "22:38" and tab.value(field) == shown
  expect shown.starts_with(text)
}

test "Ctrl+Z in the empty list erases no time" {
  tab = sample_with_two_times()
  tab.click("Paste a list")
  for _ in 0..3 { tab.press("ctrl+z") }
  expect points(tab) == ["2", "7"]
  tab.reload()
  tab.click("Times")
  expect points(tab) == ["2", "7"]
}

test "Ctrl+Z takes back a half-typed time, and only then the last one that was entered" {
  tab = sample_with_two_times()
  type_keys(tab, "0908")
  tab.press("ctrl+z")
  expect tab.value("Time of car 3") == "" and points(tab) == ["2", "7"]
  tab.press("ctrl+z")
  expect points(tab) == ["2"]
  if each(false, true) { tab.click("Redo") } else { tab.press("ctrl+shift+z") }
  expect tab.value("Time of car 3") == "" and points(tab) == ["2", "7"]
}

// The rest try every field, with a time typed just before, which is what a stray Undo would reach.
fn just_after_a_time() -> BrowserTab {
  tab = open_rally()
  tab.click("Times")
  enter(tab, "Time of car 1", "09:03:21")
  tab
}

// Shows one part of the page, and lists its fields.
fn show_fields(tab: BrowserTab, part: Str) -> List<Text> {
  match part {
    "Settings" => ["Rally name"] + fields_in(tab, ".settings:not(aside)")
    "Times" => ["Time of car 3"]
    "Crews" => {
      tab.click("Crews")
      ["Crew of car 3", "Actual start of car 3"]
    }
    else => {
      tab.click(css(part))
      fields_in(tab, ".inspector")
    }
  }
}

fn each_part() -> Text {
  each("Settings", "Times", "Crews", "#handle-limits-1", "#handle-pauses-0")
}

test "in any field that has nothing typed, the keys do what the Undo and Redo buttons do" {
  set_time_limit(240s)
  tab = just_after_a_time()
  latest = saved_rally(tab)
  tab.click("Undo")
  undone = saved_rally(tab)
  tab.click("Redo")
  fields = show_fields(tab, each_part())
  expect not fields.is_empty()
  for field in fields + ["Distance", "Replay speed", "Speedometer in mph", "Print"] {
    tab.press_in(field, "ctrl+z")
    expect saved_rally(tab) == undone and tab.is_focused(field)
    tab.press("ctrl+shift+z")
    expect saved_rally(tab) == latest and tab.is_focused(field)
  }
}

test "in any field, the keys work on what's typed alone, until it's entered" {
  set_time_limit(240s)
  tab = just_after_a_time()
  before = saved_rally(tab)

  // "First start" is entered at each key, and has a test of its own.
  for field in show_fields(tab, each_part()).filter(field => field != "First start") {
    (old_text, new_text) = (tab.value(field), entry_for(field))
    tab.press_in(field, "ctrl+a")
    type_keys(tab, new_text)
    for (key, text) in [("ctrl+z", old_text), ("ctrl+shift+z", new_text)] {
      tab.press(key)
      expect (tab.value(field), saved_rally(tab)) == (text, before) and tab.is_focused(field)
    }

    // What's brought back can be entered. Typing that goes on from there is undone only that far.
    tab.press("enter")
    entered = saved_rally(tab)
    expect entered != before
    tab.press_in(field, "end")
    type_keys(tab, "1")
    tab.press("ctrl+z")
    expect (tab.value(field), saved_rally(tab)) == (new_text, entered)
    tab.press("ctrl+z")
    expect (tab.value(field), saved_rally(tab)) == (old_text, before)
  }
}

test "typing that can't be entered is undone like any other" {
  set_time_limit(120s)
  (field, keys) = each(
    ("Time of car 3", ["9", "enter"][..]),
    ("Cap per control", ["e"][..]),
    ("First start", ["backspace"][..]),
    ("Top speed (km/h)", ["end", "5", "enter"][..]),
    ("Cars", ["ctrl+a", "backspace", "enter"][..]),
  )

  tab = just_after_a_time()
  (text, before) = (tab.value(field), saved_rally(tab))
  tab.focus(field)
  for key in keys { tab.press(key) }
  tab.press("ctrl+z")
  expect (tab.value(field), saved_rally(tab)) == (text, before) and tab.is_focused(field)
  tab.press("ctrl+z")
  tab.focus("Print")
  expect tab.value("Time of car 1") == "" and tab.count(css("input:invalid")) == 0
}

test "the list keeps its own steps, whatever is typed elsewhere between them" {
  tab = just_after_a_time()
  tab.paste("Paste a list", "2 090422\n3 missed")
  type_keys(tab, "xy")
  enter(tab, "Time of car 2", "09:04:20")
  before = saved_rally(tab)
  for (key, text) in [
    ("ctrl+z", "2 090422\n3 missed"),
    ("ctrl+z", ""),
    ("ctrl+z", ""),
    ("ctrl+shift+z", "2 090422\n3 missed"),
    ("ctrl+y", "2 090422\n3 missedxy"),
    ("ctrl+shift+z", "2 090422\n3 missedxy"),
    ("ctrl+z", "2 090422\n3 missed"),
  ] {
    tab.press_in("Paste a list", key)
    expect (tab.value("Paste a list"), saved_rally(tab)) == (text, before)
  }

  tab.click("Enter the list at CP 1")
  tab.press_in("Paste a list", "ctrl+z")
  expect points(tab) == ["1", "2", "300"] and tab.value("Paste a list") == ""
}

test "behind a menu or a dialog, the keys change no field" {
  tab = just_after_a_time()
  before = saved_rally(tab)
  tab.click(each("New", "Help"))
  for key in ["ctrl+z", "ctrl+z", "escape"] { tab.press(key) }
  expect (tab.value("Time of car 1"), saved_rally(tab)) == ("09:03:21", before)
}

test "with nothing to redo, the key does as little as the disabled button" {
  tab = open_rally()
  tab.press_in("20 s pause at 5.00 km", "right")
  enter(tab, "Seconds", "30")
  tab.press_in("Print", "ctrl+shift+z")
  expect tab.texts(css(".shift")) == ["+10 s", "+10 s"]
}
