import test_tabs { css, open_tab }
import ../../helpers { cancel_control, enter, open_rally, rows, simple_rally, totals }
import ../../rules/rally { Rally }
import ../../rules/sample { sample_rally }

with test_tabs

test "the score counts seconds early as well as seconds late" {
  // The odometer takes 1% off 200, 520 and 640 seconds of driving, but at the mill they're still
  // hurrying after the sheep, so only the first kilometer's second shows.
  var rally = simple_rally()
  rally.set_odometer_error(-1)
  tab = open_rally(rally)
  expect rows(tab) == [
    "CP 1 (Mill) | 2.00 | 3:20 | 3:49 | 29 s late | 29",
    "CP 2 (Bridge) | 6.00 | 9:00 | 8:55 | 5 s early | 5",
    "Finish | 8.00 | 11:00 | 10:54 | 6 s early | 6",
  ]
  expect tab.is_visible("The trial crew loses 40 points")
}

test "a route with no checkpoints is still timed at its finish" {
  expect rows(open_rally(Rally.blank())) == ["Finish | 10.00 | 13:20 | 13:20 | on time | 0"]
}

test "a cap limits the trial crew's points wherever they appear, but not their seconds" {
  tab = open_tab("/")
  enter(tab, "Cap per control", "20")
  expect tab.is_visible("The trial crew loses 52 points")
  expect rows(tab)[2] == "CP 3 (Chapel) | 9.85 | 13:51 | 14:20 | 29 s late | 20"
  expect tab.has_text(css("article p"), "costs a point, up to 20 at each control.")
  tab.click("Catch-up")
  expect totals(tab) == "The trial crew loses 52 points following the advice, and 100 ignoring it."
  tab.type("Distance", "16")
  expect tab.texts(css("#points")) == ["52"] and tab.texts(css(".score"))[2] == "+29"
}

test "a cancelled control costs the trial crew nothing, and is marked wherever their points are" {
  var rally = sample_rally()
  rally.set_cancelled(7.1, true)
  tab = open_rally(rally)
  expect tab.is_visible("The trial crew loses 56 points")
  expect rows(tab)[1] == "CP 2 (Stone bridge) | 7.10 | 10:02 | 9:57 | 5 s early | cancelled"
  tab.click("Catch-up")
  expect totals(tab)
    == "The trial crew loses 56 points following the advice, and 261 ignoring it. "
      + "CP 2 is cancelled, and counts for nothing."
  tab.type("Distance", "16")
  expect tab.texts(css("#points, #points + dd")) == ["56", "CP 2 cancelled"]
}

test "two cancelled controls are both named, in the reports and on the dashboard" {
  tab = open_tab("/")
  for control in ["CP 1 (Village pump)", "CP 3 (Chapel)"] { cancel_control(tab, control) }
  both = "These are cancelled, and count for nothing: CP 1, CP 3."
  tab.click("Score")
  expect tab.is_visible("The trial crew loses 23 points")
  tab.click("Catch-up")
  expect totals(tab)
    == "The trial crew loses 23 points following the advice, and 184 ignoring it. {both}"
  tab.click("Results")
  expect tab.has_text(css("article p"), both)
  tab.type("Distance", "16")
  expect tab.texts(css("#points, #points + dd")) == ["23", "CP 1, CP 3 cancelled"]
}
