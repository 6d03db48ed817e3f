import test_tabs { BrowserTab, css, open_tab, role }
import ../helpers { ideal_times, open_rally, saved_rally, type_keys }
import ../rules/sample { sample_rally }
import ../views/tables { Report }

with test_tabs

test "the keys step between controls, add, remove and undo" {
  tab = open_rally()
  for key in ["k", "k", "k", "k", "j"] { tab.press(key) }
  expect tab.texts(css("#clock")) == ["09:10:00"]
  tab.press("s")
  expect ideal_times(tab) == ["9:00", "3:20", "11:30"]
  tab.click("20 s pause at 5.00 km")
  tab.press(each("delete", "backspace"))
  expect tab.count(css(".pauses .marker")) == 1
  tab.press("delete")
  expect ideal_times(tab) == ["8:40", "3:20", "11:10"]
  tab.press("ctrl+z")
  expect ideal_times(tab) == ["9:00", "3:20", "11:30"]
}

const sample_times: List<Text> = ["4:43", "10:02", "13:51", "18:53", "22:38"]

test "A is refused where a speed zone begins, but L begins a limit there" {
  tab = open_tab("/")
  tab.type("Distance", "2.6")
  tab.press("a")
  expect tab.is_visible(
    "A speed zone already begins there. Move the red line, or double-click where you want it."
  )
  expect tab.is_disabled("Undo") and ideal_times(tab) == sample_times
  tab.press("l")
  expect tab.is_visible("Speed limit 80 km/h from 2.60 km") and ideal_times(tab) == sample_times
}

test "D delays the trial crew at the red line, and moves no ideal time" {
  tab = open_tab("/")
  tab.type("Distance", "6")
  tab.press("d")
  expect tab.is_visible("30 s delay at 6.00 km") and ideal_times(tab) == sample_times
}

test "typing in a field runs no shortcut" {
  tab = open_rally()
  tab.click("20 s pause at 5.00 km")
  tab.press_in("Name", "delete")
  tab.press_in("Name", "d")
  expect tab.texts(css(".stop")) == ["20 s", "70 s"]
}

test "the help lists the shortcuts" {
  tab = open_rally()
  tab.click("Help")
  expect tab.is_visible("Play or pause")
  tab.click("Close")
  expect not tab.is_visible("Play or pause")
}

test "Backspace removes nothing while the New menu is open" {
  tab = open_tab("/")
  tab.click("CP 2 at 7.10 km, due at 10:02")
  tab.click("New")
  tab.press("backspace")
  expect tab.count(css(".marker.checkpoint")) == 4
}

test "no key edits the track while a menu or a dialog is open, wherever the focus is" {
  set_time_limit(120s)
  (buttons, popup) = each(
    (["New"][..], role(:menu)),
    (["Help"][..], role(:dialog)),
    (["New", "Empty rally"][..], css("dialog.confirm")),
  )

  // This leaves a step to undo, one to redo, a marker selected and room to add anything.
  tab = open_rally()
  marker = css("#handle-checkpoints-0")
  for key in ["right", "right", "ctrl+z"] { tab.press_in(marker, key) }
  tab.type("Distance", "7")
  before = saved_rally(tab)

  for button in buttons { tab.click(button) }
  shortcut_keys = all.map(command => command.keys.replace("mod", "ctrl"))
  for key in shortcut_keys.filter(key => key != "escape") + ["backspace", "right"] {
    tab.press(key)
    expect tab.is_visible(popup) and saved_rally(tab) == before
  }

  // A screen reader can take the focus out of a menu, though not out of a dialog.
  if popup == role(:menu) {
    tab.press_in(marker, each("right", "delete"))
    expect tab.is_visible(popup) and saved_rally(tab) == before
    tab.focus("Empty rally")
  }

  tab.press("escape")
  tab.press_in(marker, "enter")
  tab.press("backspace")
  expect tab.count(css(".marker.checkpoint")) == 1
}

test "a name typed on \"Retired\", or Backspace in a table, leaves the route alone" {
  tab = open_tab("/")
  tab.click("Crews")
  tab.type("Crew of car 1", "Ann Lee")
  for key in ["tab", "tab"] { tab.press(key) }
  expect tab.is_focused("Car 1 has retired")
  type_keys(tab, "Rose\n")
  expect ideal_times(tab).last() == "22:38"

  for (target, key) in [
    ("Car 2 has retired", "backspace"),
    (css("th", text: "Planned start"), "delete"),
    ("Speedometer in mph", "s"),
  ] {
    tab.click("15 s pause at 4.50 km")
    tab.click(target)
    tab.press(key)
    rally = saved_rally(tab)
    expect (rally.route, rally.crew) == (sample_rally().route, sample_rally().crew)
  }

  tab.click("15 s pause at 4.50 km")
  tab.press("backspace")
  expect ideal_times(tab).last() == "22:23"
}

// All of the page is in view, and there's room to add anything at the red line.
fn ready_to_edit() -> BrowserTab {
  tab = open_rally()
  tab.resize(1280, 2400)
  tab.type("Distance", "7")
  tab
}

fn count_items(tab: BrowserTab) -> Int { tab.count(css(".lane-body .marker, .lane-body .zone")) }

// In a text field the keys are typing, which other tests cover.
fn expect_no_edit_by(tab: BrowserTab, keys: [Str]) {
  if tab.count(css(":focus:is(input:not([type=checkbox]), textarea, select)")) > 0 { return }
  before = count_items(tab)
  for key in keys {
    tab.press(key)
    expect count_items(tab) == before
  }
}

const a_pause = "20 s pause at 5.00 km"

test "wherever a report or the settings are clicked, no key adds or removes an item" {
  set_time_limit(240s)
  tab = ready_to_edit()
  tab.click(each("Score", "Crews", "Times"))
  for panel in [".tables", ".sidebar > :nth-child(2)", ".sidebar > :nth-child(3)"] {
    for (across, down) in [(0.02, 0.02), (0.3, 0.15), (0.5, 0.5), (0.3, 0.8), (0.98, 0.98)] {
      tab.click(a_pause)
      box = tab.bounding_box(css(panel))
      tab.point_at(css(panel), box.width * across, box.height * down)
      tab.pointer_down()
      tab.pointer_up()
      expect_no_edit_by(tab, ["s", "backspace"])
    }
  }
}

test "wherever Tab goes in the settings or a report, no key adds or removes an item" {
  set_time_limit(240s)
  tab = ready_to_edit()
  tab.click(a_pause)
  for index, report in Report.all {
    tab.click(report.title)
    if index == 0 { tab.focus("Odometer error (%)") }
    while tab.count(css(":is(.sidebar, .tables) :focus")) > 0 {
      expect_no_edit_by(tab, ["s", "delete"])
      tab.press("tab")
    }
  }
}

test "no letter at all adds an item from a table, though the replay's keys still work there" {
  tab = ready_to_edit()
  tab.click("Road book")
  tab.press("j")
  expect tab.value("Distance") == "6"
  tab.type("Distance", "7")
  tab.click("Road book")
  expect_no_edit_by(tab, "a b c d e f g h i l m n o q r s t u v w x y z j k p".words().list())
}

test "a setting that's left by turning the wheel doesn't hand the keys to the track" {
  tab = ready_to_edit()
  tab.click(a_pause)
  tab.click("Top speed (km/h)")
  tab.scroll_by("Top speed (km/h)", 0.0, 100.0)
  expect not tab.is_focused("Top speed (km/h)")
  expect_no_edit_by(tab, ["backspace", "s"])
}

test "the keys work again on the track and in the replay's controls" {
  set_time_limit(120s)
  tab = ready_to_edit()
  tab.click("Crews")
  tab.click("Car 1 has retired")
  match each("marker", "ruler", "lane", "instruments", "slider") {
    "marker" => tab.click(a_pause)
    "ruler" => tab.click(css("#ruler"))
    "lane" => tab.click(css(".delays .lane-body"))
    "instruments" => tab.click(css("#clock"))
    else => tab.focus("Distance")
  }

  tab.press("s")
  expect tab.count(css(".pauses .marker")) == 2
}
