import test_tabs { BrowserTab, css }
import ../helpers {
  crowded_places, crowded_rally, enter, open_rally, overlaps, point_at_km, saved_rally,
}
import ../rules/controls { controls_of }

with test_tabs

test "a checkpoint or the finish that's moved shows how far its time has moved" {
  tab = open_rally()
  tab.press_in("CP 1 at 2.00 km, due at 3:20", "shift+right")
  expect tab.texts(css(".checkpoints .marker")) == ["CP 2 9:00", "CP 1 3:30 +10 s", "Finish 11:00"]
  enter(tab, "Length (km)", "7")
  expect tab.texts(css(".checkpoints .marker")) == ["CP 2 9:00", "CP 1 3:30", "Finish 10:00 −60 s"]
}

// The page goes by places and indexes, so this tells the controls apart by their names.
fn expect_tags(tab: BrowserTab, make_edit: fn()) {
  before = saved_rally(tab)
  make_edit()
  after = saved_rally(tab)
  expect after != before

  expected = controls_of(after.route).map(control => {
    earlier = controls_of(before.route).first_where(other => {
      (other.name, other.label == "Finish") == (control.name, control.label == "Finish")
    })

    moved = control.ideal - (earlier?.ideal else control.ideal)
    tag = if moved == 0 { "" } else { " {format.signed(moved)} s" }
    "{control.label} {format.duration(control.ideal)}{tag}"
  })

  expect tab.texts(css(".checkpoints .marker")).sorted() == expected
}

test "after any edit, the controls whose times moved have tags, and no others" {
  lane = each(Lane.all)
  (index, from) = match lane {
    :checkpoints => (0, 6.0)
    :averages => (1, 4.0)
    :limits => (1, 2.0)
    :pauses => (0, 5.0)
    :delays => (0, 1.0)
  }

  tab = open_rally()
  handle = css("#handle-{lane.name}-{index}")
  expect_tags(tab, () => {
    point_at_km(tab, lane.name, from)
    tab.pointer_down()
    point_at_km(tab, lane.name, 1.5)
    tab.pointer_up()
  })

  expect_tags(tab, () => tab.press_in(handle, "shift+left"))
  expect_tags(tab, () => enter(tab, css("#first-field"), "50"))
  expect_tags(tab, () => enter(tab, "Length (km)", "9"))
  tab.type("Distance", "3.5")
  expect_tags(tab, () => tab.click("Add a {lane.noun}"))
  tab.press_in(handle, "enter")
  expect_tags(tab, () => tab.click("Remove"))
}

test "each of 14 checkpoints in 42 km can be read and clicked" {
  tab = open_rally(crowded_rally())
  expect overlaps(tab, ".marker") == 0 and overlaps(tab, ".score b") == 0
  for index, at in crowded_places {
    tab.click(css("#handle-checkpoints-{index}"))
    expect tab.value("At (km)") == "{at}"
  }
}
