import test_tabs { BrowserTab, css, open_tab }
import ../helpers { enter, ruler_reading, open_rally, point_at_km }

with test_tabs

test "the sample's checkpoints show their ideal times" {
  // The first is 2.6 km at 45 and 0.75 km at 36, which is 208 + 75 seconds.
  tab = open_tab("/")
  expect tab.texts(css(".checkpoints .marker b")) == ["CP 1", "CP 2", "CP 3", "CP 4", "Finish"]
  expect tab.texts(css(".checkpoints .marker span")) == ["4:43", "10:02", "13:51", "18:53", "22:38"]
}

test "the lanes show the zones, pauses and delays" {
  tab = open_tab("/")
  expect tab.texts(css(".averages .zone b")) == ["45", "36", "49.5", "40", "50", "42"]
  expect tab.texts(css(".limits .zone b")) == ["80", "40", "60", "40", "70", "50"]
  expect tab.texts(css(".pauses .marker")) == ["15 s", "30 s"]
  expect tab.texts(css(".delays .marker")) == ["45 s", "35 s"]
}

test "a zone is drawn over its own part of the ruler" {
  tab = open_tab("/")
  ruler = tab.bounding_box(css("#ruler"))
  zone = tab.bounding_boxes(css(".averages .zone"))[2]
  expect ((zone.x - ruler.x) / ruler.width * 16.0).to_fixed(1) == "4.5"
  expect (zone.width / ruler.width * 16.0).to_fixed(1) == "3.7"
}

test "dragging along the ruler scrubs by distance, until it's let go" {
  tab = open_rally()
  point_at_km(tab, "ruler", 1.0)
  tab.pointer_down()
  point_at_km(tab, "ruler", 3.0)
  tab.pointer_up()
  point_at_km(tab, "ruler", 5.0)
  expect ruler_reading(tab, tab.bounding_box(css(".playhead")).x) == "3.0"
  expect tab.texts(css("#lateness")) == ["30 s late"]
}

test "a zoomed track keeps the replay in view" {
  tab = open_rally()
  frame = tab.bounding_box(css("#scroller"))
  tab.type("Distance", "7")
  tab.click("Zoom in")
  tab.click("Zoom in")
  expect tab.bounding_box(css("#ruler")).width > frame.width * 3.0
  expect tab.bounding_box(css(".playhead")).overlaps(frame)
  tab.type("Distance", "1")
  expect tab.bounding_box(css(".playhead")).overlaps(frame)
  expect ruler_reading(tab, tab.bounding_box(css(".playhead")).x) == "1.0"
}

// Whether what has the focus is between the lane titles and the far edge. A zone that's wider than
// that has to fill it.
fn is_focus_in_sight(tab: BrowserTab) -> Bool {
  (item, frame) = (tab.bounding_box(css(".lane-body :focus")), tab.bounding_box(css("#scroller")))
  titles = tab.bounding_box(css("#ruler-title"))
  (left, right) = (titles.x + titles.width, frame.x + frame.width)
  min(item.x + item.width, right) - max(item.x, left) > min(item.width, right - left) - 1.0
}

test "the track scrolls after a marker that the arrow keys move" {
  set_time_limit(120s)
  tab = open_tab("/")
  for _ in 0..3 { tab.click("Zoom in") }
  tab.click("CP 1 at 3.35 km, due at 4:43")
  for _ in 0..30 { tab.press("shift+right") }
  expect tab.value("At (km)") == "6.35" and is_focus_in_sight(tab)
}

fn zoomed_rally() -> BrowserTab {
  tab = open_rally()
  for _ in 0..5 { tab.click("Zoom in") }
  tab
}

test "whichever item a key moves, and whichever way, it stays in sight" {
  set_time_limit(120s)
  tab = zoomed_rally()
  for handle in ["checkpoints-0", "averages-1", "limits-1", "pauses-0", "delays-0"] {
    tab.focus(css("#handle-{handle}"))
    for key in ["shift+left", "shift+right", "ctrl+z", "ctrl+shift+z"] {
      for _ in 0..3 {
        tab.press(key)
        expect is_focus_in_sight(tab)
      }
    }
  }
}

test "whatever Tab reaches on a zoomed track is in sight" {
  set_time_limit(120s)
  tab = zoomed_rally()
  tab.focus("Add a checkpoint")
  var seen = 0
  for key in ["tab", "shift+tab"] {
    for _ in 0..17 {
      tab.press(key)
      if tab.count(css(".lane-body :focus")) == 0 { continue }
      expect is_focus_in_sight(tab)
      seen += 1
    }
  }

  expect seen == 25
}

test "an arrow key brings back a marker that was scrolled away, even if it can't move" {
  tab = zoomed_rally()
  tab.click("70 s delay at 1.00 km")
  enter(tab, "At (km)", "0")
  tab.focus(css("#handle-delays-0"))
  tab.scroll_by(css("#scroller"), 3000.0, 0.0)
  expect not is_focus_in_sight(tab)
  tab.press("left")
  expect is_focus_in_sight(tab)
}

fn point_without_scrolling(tab: BrowserTab, lane: Str, km: F64) {
  (body, frame) = (tab.bounding_box(css(".{lane} .lane-body")), tab.bounding_box(css("#scroller")))
  (x, y) = (body.x + body.width * km / 8.0, body.y + body.height / 2.0)
  tab.point_at(css("#scroller"), x - frame.x, y - frame.y)
}

test "the track doesn't scroll under a pointer that presses or drags something" {
  tab = open_rally()
  tab.click("Zoom in")
  start = tab.bounding_box(css("#ruler")).x

  // This zone runs on past the edge, and the marker is dragged there.
  point_without_scrolling(tab, "limits", 3.3)
  tab.pointer_down()
  tab.pointer_up()
  point_without_scrolling(tab, "checkpoints", 2.0)
  tab.pointer_down()
  point_without_scrolling(tab, "checkpoints", 4.2)
  expect tab.bounding_box(css("#ruler")).x == start and not is_focus_in_sight(tab)
  tab.pointer_up()
  expect tab.value("At (km)") == "4.20" and is_focus_in_sight(tab)
}
