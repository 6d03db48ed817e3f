import test_tabs { BrowserTab, css }
import ../helpers { crowded_rally, enter, mph_rally, open_rally, ruler_reading }

with test_tabs

// Where each shape begins and ends along the ruler.
fn spans(tab: BrowserTab, selector: Str) -> List<Text> {
  tab.bounding_boxes(css(selector)).map(box => {
    "{ruler_reading(tab, box.x).replace("-", "")} to {ruler_reading(tab, box.x + box.width)}"
  })
}

fn corners(tab: BrowserTab, selector: Str) -> Text {
  tab.attribute(css(selector), "points") else panic("it has points")
}

test "the speed chart shows room everywhere but the village, and the advice on either side" {
  tab = open_rally()
  expect spans(tab, ".room") == ["0.0 to 2.0", "3.0 to 4.0", "4.0 to 8.0"]
  expect spans(tab, ".advised") == ["1.0 to 2.0", "3.0 to 3.6"]
  expect tab.texts(css(".advised")) == ["60", "72"]
  expect corners(tab, ".room:last-of-type") == "4.00,60 8.00,60 8.00,72 4.00,72"
  expect corners(tab, ".advice:last-of-type") == "3.00,72 3.60,72"
  expect corners(tab, ".speeds .limit").starts_with("0.00,60 2.00,60 2.00,36 3.00,36 3.00,90")
  expect corners(tab, ".speeds .average").ends_with("4.00,36 4.00,60 8.00,60")
}

test "the speed chart's figures are in mph, and nothing on it moves" {
  tab = open_rally(mph_rally())
  tab.resize(each(1280, 390), 800)
  drawn = [("47 37 31 43", "Advised (mph)"), ("75 60 50 70", "Advised speed")].map(
    ((figures, key)) => {
      expect tab.texts(css(".advised")).join(" ") == figures
        and tab.texts(css(".key-advice")) == [key]
      tab.focus("Speedometer in mph")
      boxes = tab.bounding_boxes(css(".speeds :is(polyline, polygon, .advised)"))
      tab.click("Speedometer in mph")
      boxes
    }
  )

  expect drawn[0] == drawn[1]
}

test "the lateness chart climbs at the delay and comes down where there's room" {
  tab = open_rally()
  expect corners(tab, ".lateness .crew")
    .starts_with("0.000,0.00 1.000,0.00 1.000,70.00 2.000,30.00 3.000,30.00 3.600,0.00")
  expect tab.texts(css(".score")) == ["+30", "0", "0"]
  dots = tab.bounding_boxes(css(".score"))
  expect dots[0].y < dots[1].y

  // The dot of a control that's reached on time sits on the ideal time's line.
  line = tab.bounding_box(css(".gap"))
  expect dots[1].y < line.y + line.height < dots[1].y + dots[1].height
}

test "a figure that has no room is left out until the track is zoomed in" {
  // The crew gains 2.4 seconds in each kilometer. The figures for 4.55, 14.9, 24 and 40.5 km go.
  tab = open_rally(crowded_rally())
  expect tab.count(css(".score")) == 15
  expect tab.texts(css(".score b")).join(" ") == "−5 −12 −21 −29 −37 −49 −59 −72 −79 −89 −101"
  for _ in 0..2 { tab.click("Zoom in") }
  expect tab.count(css(".score b")) == 15
}

test "an average above the limit is pointed out" {
  tab = open_rally()
  expect tab.count(css(".too-fast, .speeding")) == 0
  tab.click("Speed limit 36 km/h from 2.00 km")
  enter(tab, "Speed limit (km/h)", "30")
  expect corners(tab, ".too-fast") == "2.00,36 3.00,36 3.00,30 2.00,30"
  expect tab.has_text(css(".speeding"), "2.00 to 3.00 km (36 km/h where the limit is 30)")
}
