import test_tabs
import ../../helpers { open_rally, rows, simple_rally }

with test_tabs

test "the pace table ends at the finish, whatever its step" {
  var rally = simple_rally()
  rally.set_odometer_error(2)
  tab = open_rally(rally)
  tab.click("Pace table")
  expect rows(tab).size == 8
  tab.type("Distance between rows", "Every 5.00 km")
  expect rows(tab) == ["5.00 | 7:40 | 5.10", "8.00 | 11:00 | 8.16"]
}
