import random
import test_tabs { BrowserTab, css }
import ../helpers {
  crowded_places, crowded_rally, enter, open_rally, overlaps, point_at_km, saved_rally,
}
import ../rules/controls { controls_of }
import ../rules/crew { Percent }
import ../rules/rally { Rally }

with test_tabs

test "a checkpoint or the finish that's moved shows how far its time has moved" {
  tab = open_rally()
  tab.press_in("CP 1 at 2.00 km, due at 3:20", "shift+right")
  expect tab.texts(css(".checkpoints .marker")) == ["CP 2 9:00", "CP 1 3:30 +10 s", "Finish 11:00"]
  enter(tab, "Length (km)", "7")
  expect tab.texts(css(".checkpoints .marker")) == ["CP 2 9:00", "CP 1 3:30", "Finish 10:00 −60 s"]
}

// The page goes by places and indexes, so this tells the controls apart by their names.
fn expect_tags(tab: BrowserTab, make_edit: fn()) {
  before = saved_rally(tab)
  make_edit()
  after = saved_rally(tab)
  expect after != before

  expected = controls_of(after.route).map(control => {
    earlier = controls_of(before.route).first_where(other => {
      (other.name, other.label == "Finish") == (control.name, control.label == "Finish")
    })

    moved = control.ideal - (earlier?.ideal else control.ideal)
    tag = if moved == 0 { "" } else { " {format.signed(moved)} s" }
    "{control.label} {format.duration(control.ideal)}{tag}"
  })

  expect tab.texts(css(".checkpoints .marker")).sorted() == expected
}

test "after any edit, the controls whose times moved have tags, and no others" {
  lane = each(Lane.all)
  (index, from) = match lane {
    :checkpoints => (0, 6.0)
    :averages => (1, 4.0)
    :limits => (1, 2.0)
    :pauses => (0, 5.0)
    :delays => (0, 1.0)
  }

  tab = open_rally()
  handle = css("#handle-{lane.name}-{index}")
  expect_tags(tab, () => {
    point_at_km(tab, lane.name, from)
    tab.pointer_down()
    point_at_km(tab, lane.name, 1.5)
    tab.pointer_up()
  })

  expect_tags(tab, () => tab.press_in(handle, "shift+left"))
  expect_tags(tab, () => enter(tab, css("#first-field"), "50"))
  expect_tags(tab, () => enter(tab, "Length (km)", "9"))
  tab.type("Distance", "3.5")
  expect_tags(tab, () => tab.click("Add a {lane.noun}"))
  tab.press_in(handle, "enter")
  expect_tags(tab, () => tab.click("Remove"))
}

test "each of 14 checkpoints in 42 km can be read and clicked" {
  tab = open_rally(crowded_rally())
  expect overlaps(tab, ".marker") == 0 and overlaps(tab, ".score b") == 0
  for index, at in crowded_places {
    tab.click(css("#handle-checkpoints-{index}"))
    expect tab.value("At (km)") == "{at}"
  }
}

// The markers come in bunches, of any kind and out of order, on a road of any length.
fn drawn_rally(seed: u64) -> Rally {
  var rng = random.new(seed), rally = Rally.blank()
  rally.move_finish([Km(2), Km(42), Km(300)][rng.below(3)])
  rally.set_speed(Item { lane: :averages, index: 0 }, if rng.below(2) == 0 { 5 } else { 45 })
  rally.set_odometer_error(Percent.units(rng.below(201) - 100))
  steps = rally.route.length.units
  bunches = [0, steps, rng.below(steps), rng.below(steps)]
  for _ in 0..40 {
    at = (bunches[rng.below(4)] + rng.below(steps / 5) - steps / 10).clamp(1, steps - 1)
    lane = [Lane.checkpoints, Lane.checkpoints, Lane.pauses, Lane.delays][rng.below(4)]
    item = rally.add(lane, Km.units(at)) catch _ { continue }
    if lane != :checkpoints { rally.set_seconds(item, [5, 45, 120, 3600][rng.below(4)]) }
  }

  rally
}

// A tag overlaps the edge of its own marker, but not the text.
fn expect_nothing_covered(tab: BrowserTab) {
  expect overlaps(tab, ".marker") == 0
  expect overlaps(tab, ".checkpoints .marker > *, .score b, .lane-title") == 0
}

test "no marker, tag or figure covers another, on any road, in any window and at any zoom" {
  set_time_limit(120s)
  tab = open_rally(drawn_rally(u64(each(0..8))))
  expect_nothing_covered(tab)

  // This gives every control a tag.
  tab.press_in(css(".averages .zone"), "enter")
  enter(tab, "Average speed (km/h)", "44")
  for width in [390, 1600, 1000] {
    tab.resize(width, 800)
    expect_nothing_covered(tab)
  }

  tab.click("Zoom in")
  expect_nothing_covered(tab)
}

test "markers half a kilometer apart in 42 km each take a click" {
  lane = each(Lane.checkpoints, Lane.pauses, Lane.delays)
  var rally = Rally.blank()
  rally.move_finish(42)
  for count in 0..12 { _ = rally.add(lane, 41.5 - Km(0.5) * count) }
  tab = open_rally(rally)
  for index, at in rally.places(lane) {
    tab.click(css("#handle-{lane.name}-{index}"))
    expect tab.value("At (km)") == "{at}"
  }
}
