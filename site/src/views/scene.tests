import test_tabs { BrowserTab, css }
import ../helpers { ruler_reading, open_rally }

with test_tabs

fn noses(tab: BrowserTab, selector: Str) -> List<Text> {
  tab.bounding_boxes(css(selector)).map(car => ruler_reading(tab, car.x + car.width))
}

test "the ideal cars run a start interval apart, beside the delayed crew" {
  tab = open_rally()
  tab.type("Time", "200")
  expect tab.texts(css(".ideal text")) == ["1", "2", "3"]
  expect noses(tab, ".car.ideal") == ["2.0", "1.4", "0.8"]
  expect noses(tab, ".car.trial") == ["1.0"]
  expect tab.texts(css(".excuse")) == ["Sheep"]
}

test "only one car is on the start line, and one at the finish" {
  tab = open_rally()
  expect tab.texts(css(".ideal text")) == ["1"]
  tab.type("Time", "780")
  expect tab.texts(css(".ideal text")) == ["3"]
}
