// A rally whose numbers are easy to work out by hand, for the page tests.
import json
import test_tabs { BrowserTab, css, open_tab }
import time { TimeOfDay }
import ./rules/crew { Crew }
import ./rules/rally { Rally }
import ./rules/route { Checkpoint, Route, Stop }
import ./rules/starts { StartList }
import ./rules/units { Km }
import ./rules/zones { zones_of }

// A kilometer takes 100 seconds up to 4 km and 60 after that, so with the pause the controls are
// due at 200, 540 and 660 seconds. The crew starts at 09:01:00, and loses 70 seconds at 1 km. They
// win back 40 by 2 km, none in the village, and the other 30 between 3 and 3.6 km.
pub fn simple_rally() -> Rally {
  route = Route {
    length: 8,
    averages: zones_of(36, [(4, 60)]),
    limits: zones_of(60, [(2, 36), (3, 90)]),
    pauses: [Stop { at: 5, seconds: 20, name: "Gate" }],
    checkpoints: [Checkpoint { at: 6, name: "Bridge" }, Checkpoint { at: 2, name: "Mill" }],
  }

  crew = Crew { top_speed: 72, delays: [Stop { at: 1, seconds: 70, name: "Sheep" }] }

  Rally("Spring Trial", route, crew: crew, starts: StartList {
    interval: 60,
    cars: 3,
    trial_car: 2,
  })
}

pub const crowded_places: List<Km> = [
  2.1, 4.55, 5.2, 8.8, 12.1, 14.9, 15.6, 20.3, 24, 24.75, 29.8, 33.1, 37, 40.5,
]

// At 42 km, several of its checkpoints are nearer each other than a marker is wide.
pub fn crowded_rally() -> Rally {
  var rally = Rally.blank()
  rally.move_finish(42)
  rally.set_cars(60)
  rally.set_odometer_error(-3)
  for at in crowded_places { _ = rally.add(:checkpoints, at) }
  rally
}

// Car 1 finishes after midnight, and car 6 starts just then.
pub fn night_rally() -> Rally {
  var rally = Rally.blank()
  first_start = TimeOfDay { hour: 23, minute: 50, second: 0, ms: 0 }
  rally.set_starts(StartList { first_start, interval: 120, cars: 6 })
  rally
}

pub fn open_rally(rally: Rally = simple_rally()) -> BrowserTab {
  tab = open_tab("/")
  tab.store(:local, "rally", json.encode(rally))
  tab.reload()
  tab
}

pub fn saved_rally(tab: BrowserTab) -> Rally {
  json.try_decode<Rally>(tab.stored(:local, "rally") else "") else panic("a rally is saved")
}

pub fn ideal_times(tab: BrowserTab) -> List<Text> { tab.texts(css(".checkpoints .marker span")) }

// These two go by the ruler of the simple rally, which is 8 km long.
pub fn ruler_reading(tab: BrowserTab, x: F64) -> Text {
  ruler = tab.bounding_box(css("#ruler"))
  ((x - ruler.x) / ruler.width * 8.0).to_fixed(1)
}

pub fn point_at_km(tab: BrowserTab, lane: Str, km: F64) {
  body = css(".{lane} .lane-body")
  box = tab.bounding_box(body)
  tab.point_at(body, box.width * km / 8.0, box.height / 2.0)
}

pub fn enter(tab: BrowserTab, field: Str, text: Str) {
  tab.type(field, text)
  tab.press("enter")
}

// How many pairs of the matching elements overlap.
pub fn overlaps(tab: BrowserTab, selector: Str) -> Int {
  boxes = tab.bounding_boxes(css(selector))
  var count = 0
  for index, box in boxes { count += boxes[..index].count(other => other.overlaps(box)) }
  count
}
