import test_tabs { css }
import ../helpers { enter, open_rally }

with test_tabs

test "a checkpoint or the finish that's moved shows how far its time has moved" {
  tab = open_rally()
  tab.press_in("CP 1 at 2.00 km, due at 3:20", "shift+right")
  expect tab.texts(css(".checkpoints .marker")) == ["CP 2 9:00", "CP 1 3:30 +10 s", "Finish 11:00"]
  enter(tab, "Length (km)", "7")
  expect tab.texts(css(".checkpoints .marker")) == ["CP 2 9:00", "CP 1 3:30", "Finish 10:00 −60 s"]
}
