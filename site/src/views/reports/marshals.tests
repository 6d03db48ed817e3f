import test_tabs { css }
import ../../helpers { a4_width, open_rally, the_day }
import ../../rules/rally { Item }
import ../../rules/starts { Entrant }

with test_tabs

test "the marshals' sheets are for all the controls or for one, and give no time at all" {
  var rally = the_day()
  rally.set_entrant(2, Entrant { crew: "Moss" })
  rally.set_speed(Item { lane: :limits, index: 0 }, 40)
  tab = open_rally(rally)
  tab.click("Marshals' sheets")
  expect tab.is_visible(css(".summary")) and tab.is_visible(css(".speeding"))

  tab.resize(a4_width, 1000)
  tab.set_printing(true)
  expect tab.texts(css("article h2")) == [
    "CP 1 (Village pump) at 3.35 km",
    "CP 2 (Stone bridge) at 7.10 km",
    "CP 3 (Chapel) at 9.85 km",
    "CP 4 (Old sawmill) at 13.20 km",
    "Finish at 16.00 km",
  ]
  expect tab.texts(css("tbody tr:has(td + td)")).join(",") == ",1,2 Moss,3,4,5,6".repeat(5)[1..]
  expect not tab.has_text(css("body"), ":") and not tab.is_visible(css(".speeding"))

  // Each time has 7 by 40 mm or more.
  boxes = tab.bounding_boxes(css("tbody td:nth-child(3)"))
  expect boxes.all(box => box.height >= 26.5 and box.width >= 151.0)

  tab.set_printing(false)
  tab.type("Sheets", "One control")
  tab.type("Control", "CP 3 (Chapel)")
  expect tab.texts(css("article h2, thead th"))
    == ["CP 3 (Chapel) at 9.85 km", "Car", "Crew", "Time at CP 3", "Notes"]
}
