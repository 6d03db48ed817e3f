import test_tabs { BrowserTab, css, open_blank_tab }
import ../helpers { ideal_times, open_rally, point_at_km, saved_rally }
import ../rules/rally { Rally }
import ../rules/sample { sample_rally }

with test_tabs

fn start_dragging(tab: BrowserTab, lane: Str, from: F64, to: F64) {
  point_at_km(tab, lane, from)
  tab.pointer_down()
  point_at_km(tab, lane, to)
}

test "trimming a zone shows which times move, and is one step to undo" {
  tab = open_rally()
  start_dragging(tab, "averages", 4.0, 4.5)

  // This is near enough to snap to the pause at 5 km.
  point_at_km(tab, "averages", 5.03)
  expect ideal_times(tab) == ["9:40", "3:20", "11:40"]
  expect tab.texts(css(".shift")) == ["+40 s", "+40 s"]
  tab.pointer_up()
  point_at_km(tab, "averages", 7.0)
  expect tab.value("From (km)") == "5.00"
  tab.click("Undo")
  expect ideal_times(tab) == ["9:00", "3:20", "11:00"] and tab.is_disabled("Undo")
  expect tab.count(css(".shift")) == 0
}

test "a zone can't be dragged past its neighbor" {
  tab = open_rally()
  start_dragging(tab, "limits", 2.0, 7.0)
  tab.pointer_up()
  expect tab.value("From (km)") == "2.99"
}

test "the advice keeps out of a low limit even while that's being dragged" {
  tab = open_rally()
  tab.click("Catch-up")
  start_dragging(tab, "limits", 3.0, 4.0)
  expect tab.texts(css("article:first-of-type tbody tr")).map(row => row.first_bytes(12))
    == ["1.00 to 2.00", "4.00 to 7.00"]
  tab.pointer_up()
}

test "a checkpoint is renumbered when it's dragged past another" {
  tab = open_rally()
  start_dragging(tab, "checkpoints", 6.0, 1.0)
  tab.pointer_up()
  expect tab.is_visible("CP 1 at 1.00 km, due at 1:40") and tab.value("Name") == "Bridge"
}

test "a shaky click moves nothing" {
  tab = open_rally()
  start_dragging(tab, "checkpoints", 6.0, 6.02)
  tab.pointer_up()
  expect tab.value("At (km)") == "6.00" and tab.is_disabled("Undo")
}

test "a touch that's canceled puts the item back" {
  tab = open_rally()
  tab.finger_down("20 s pause at 5.00 km", 10.0, 10.0)
  tab.finger_move(css(".pauses .lane-body"), 20.0, 10.0)
  expect ideal_times(tab)[1] == "3:40"
  tab.cancel_touch()
  expect ideal_times(tab)[1] == "3:20" and tab.is_disabled("Undo")
}

test "the arrow keys move an item by ten meters, or a hundred with Shift" {
  tab = open_rally()
  tab.press_in("70 s delay at 1.00 km", "shift+right")
  tab.press("left")
  expect tab.value("At (km)") == "1.09"
}

test "a half-typed entry is kept when a finger picks something else" {
  tab = open_rally()
  tab.click("20 s pause at 5.00 km")
  tab.type("Seconds", "45")
  tab.tap("70 s delay at 1.00 km")
  expect tab.texts(css(".stop")) == ["45 s", "70 s"] and tab.value("Name") == "Sheep"
}

test "a key calls off a drag, even if the pointer goes on moving" {
  tab = open_rally()
  start_dragging(tab, "averages", 4.0, 5.0)
  tab.press(each("escape", "ctrl+z"))
  point_at_km(tab, "averages", 7.0)
  tab.pointer_up()
  expect ideal_times(tab) == ["9:00", "3:20", "11:00"] and tab.is_disabled("Undo")
}

test "removing an item as it's dragged leaves the others alone" {
  tab = open_rally()
  start_dragging(tab, "checkpoints", 6.0, 7.0)
  tab.press("delete")
  point_at_km(tab, "checkpoints", 4.0)
  tab.pointer_up()
  expect ideal_times(tab) == ["3:20", "11:00"]
}

test "a zone that's added in the middle of a drag isn't dragged in place of the one that's held" {
  tab = open_rally()
  tab.type("Distance", "1")
  start_dragging(tab, "averages", 4.0, 4.5)
  tab.press("a")
  point_at_km(tab, "averages", 3.5)
  tab.pointer_up()
  expect saved_rally(tab).places(:averages) == [0, 1, 4.5]
}

test "whatever key is pressed while an item is held, the pointer moves no other" {
  set_time_limit(120s)
  (lane, add_key) = each((Lane.averages, "a"), (Lane.checkpoints, "c"))
  key = each(add_key, "delete", "ctrl+z", "right")
  has_moved = each(false, true)

  var rally = Rally.blank()
  rally.move_finish(8)
  for km in [2, 4, 6] { _ = rally.add(lane, Km(km)) }

  // This leaves a step to undo, and another item selected, which both come before the one at 4 km.
  tab = open_rally(rally)
  tab.type("Distance", "1")
  tab.press(add_key)
  tab.type("Distance", "0.5")
  point_at_km(tab, lane.name, 2.0)
  tab.pointer_down()
  tab.pointer_up()

  start_dragging(tab, lane.name, 4.0, if has_moved { 4.5 } else { 4.0 })
  tab.press(key)
  others = saved_rally(tab).places(lane).filter(at => not 4 <= at < 5)
  point_at_km(tab, lane.name, 3.5)
  tab.pointer_up()
  places = saved_rally(tab).places(lane)
  expect others.filter(at => places.has(at)) == others
}

fn on_a_phone() -> BrowserTab {
  tab = open_blank_tab()
  tab.add_touch_screen()
  tab.resize(390, 800)
  tab.visit("/")
  tab
}

// Puts a finger on the middle of the target, takes it by each of the moves, and lifts it. Returns
// how far the page scrolled.
fn swipe(tab: BrowserTab, target: Str, moves: [(F64, F64)]) -> F64 {
  box = tab.bounding_box(target)
  tab.finger_down(target, box.width / 2.0, box.height / 2.0)
  top = tab.bounding_box(css("main")).y
  start = tab.bounding_box(target)
  var x = start.x + start.width / 2.0, y = start.y + start.height / 2.0
  for (across, down) in moves {
    (x, y) = (x + across, y + down)
    frame = tab.bounding_box(css("main"))
    tab.finger_move(css("main"), x - frame.x, y - frame.y)
  }

  tab.finger_up()
  top - tab.bounding_box(css("main")).y
}

const second_checkpoint = "CP 2 at 7.10 km, due at 10:02"

test "a swipe up that begins on a checkpoint scrolls the page, and one to the right moves it" {
  tab = on_a_phone()
  expect swipe(tab, second_checkpoint, [(10.0, -150.0)]) > 100.0
  expect tab.is_visible(second_checkpoint) and tab.is_disabled("Undo")
  expect swipe(tab, second_checkpoint, [(25.0, 0.0)]) == 0.0
  expect tab.value("At (km)") == "7.82"
}

test "wherever on the track a swipe sets off up or down, it scrolls and does nothing else" {
  set_time_limit(240s)
  moves =
    each([(10.0, -90.0)][..], [(-4.0, 0.0), (-20.0, -90.0)][..], [(0.0, -40.0), (-50.0, -10.0)][..])

  // Losing the focus would enter this.
  tab = on_a_phone()
  tab.type("Length (km)", "17")
  clock = tab.texts(css("#clock"))
  handles = Lane.all.map(lane => css("#handle-{lane.name}-1"))
  others = ["#ruler", "#ruler-title", ".marker.finish", ".averages .zone:first-child", ".scene"]
  for target in handles + others.map(selector => css(selector)) {
    tab.hover(target)
    tab.scroll_by(target, 0.0, tab.bounding_box(target).y - 300.0)
    expect swipe(tab, target, moves) > 10.0
    expect swipe(tab, target, moves.map(((across, down)) => (across, -down))) < -10.0
    expect tab.is_disabled("Undo") and tab.is_focused("Length (km)")
    expect tab.texts(css("#clock")) == clock and tab.count(css("[aria-pressed=true]")) == 0
  }
}

test "a swipe up that's too short to scroll moves nothing" {
  tab = on_a_phone()
  _ = swipe(tab, second_checkpoint, [(5.0, -11.0)])
  expect tab.is_visible(second_checkpoint) and tab.is_disabled("Undo")
}

test "a swipe that sets off sideways drags any marker or grip, wherever it goes next" {
  set_time_limit(120s)
  tab = on_a_phone()
  for lane in Lane.all {
    expect swipe(tab, css("#handle-{lane.name}-1"), [(-24.0, 4.0), (-11.0, -80.0)]) == 0.0
    expect saved_rally(tab).places(lane)[1] < sample_rally().places(lane)[1] - 0.8
  }
}

test "a half-typed entry is kept when a finger drags something else" {
  tab = on_a_phone()
  tab.tap("15 s pause at 4.50 km")
  tab.type("Seconds", "45")
  _ = swipe(tab, css("#handle-checkpoints-1"), [(25.0, 0.0)])
  expect tab.texts(css(".pauses .stop")) == ["45 s", "30 s"] and tab.value("At (km)") == "7.82"
}

test "a finger scrubs the ruler by a tap, or by a swipe along it" {
  tab = on_a_phone()
  tab.tap(css("#ruler"))
  expect tab.value("Distance") == "8"
  _ = swipe(tab, css("#ruler"), [(-35.0, 0.0)])
  expect tab.value("Distance") == "6.99"
}
