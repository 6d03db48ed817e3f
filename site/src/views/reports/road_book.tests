import test_tabs
import ../../helpers { open_rally, rows }

with test_tabs

test "the road book lists the instructions in order, without the trial crew's delays" {
  tab = open_rally()
  tab.click("Road book")
  expect rows(tab) == [
    "Start · Average 36 km/h · Limit 60 | 0.00 | 0.00 | 0:00",
    "CP 1 (Mill) · Limit 36 | 2.00 | 2.00 | 3:20",
    "Limit 90 | 3.00 | 1.00 | 5:00",
    "Average 60 km/h | 4.00 | 1.00 | 6:40",
    "Pause 20 s (Gate) | 5.00 | 1.00 | 7:40",
    "CP 2 (Bridge) | 6.00 | 1.00 | 9:00",
    "Finish | 8.00 | 2.00 | 11:00",
  ]
}
