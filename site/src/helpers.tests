// A rally whose numbers are easy to work out by hand, for the page tests.
import json
import test_tabs { BrowserTab, css, open_tab }
import time { TimeOfDay }
import ./rules/clock_time { read_time }
import ./rules/controls { controls_of }
import ./rules/crew { Crew }
import ./rules/fixtures { mark_at, set_cars }
import ./rules/marks { read_mark }
import ./rules/rally { Rally }
import ./rules/route { Checkpoint, Route, Stop }
import ./rules/sample { sample_rally }
import ./rules/starts { Entrant, StartList }
import ./rules/units { Km }
import ./rules/zones { zones_of }

// A kilometer takes 100 seconds up to 4 km and 60 after that, so with the pause the controls are
// due at 200, 540 and 660 seconds. The crew starts at 09:01:00, and loses 70 seconds at 1 km. They
// win back 40 by 2 km, none in the village, and the other 30 between 3 and 3.6 km.
pub fn simple_rally() -> Rally {
  route = Route {
    length: 8,
    averages: zones_of(36, [(4, 60)]),
    limits: zones_of(60, [(2, 36), (3, 90)]),
    pauses: [Stop { at: 5, seconds: 20, name: "Gate" }],
    checkpoints: [Checkpoint { at: 6, name: "Bridge" }, Checkpoint { at: 2, name: "Mill" }],
  }

  crew = Crew { top_speed: 72, delays: [Stop { at: 1, seconds: 70, name: "Sheep" }] }

  Rally("Spring Trial", route, crew: crew, starts: StartList {
    interval: 60,
    cars: 3,
    trial_car: 2,
  })
}

// The crew loses 90 seconds at 1 km, and hurries under each of four limits to win them back.
pub fn mph_rally() -> Rally {
  limits = zones_of(100, [(2, 60), (3, 50), (4, 70)])
  crew = Crew { top_speed: 75, delays: [Stop { at: 1, seconds: 90 }] }
  var rally = Rally("Test road", Route { length: 10, averages: zones_of(45), limits }, crew: crew)
  rally.set_speedometer_in_mph(true)
  rally
}

pub const crowded_places: List<Km> = [
  2.1, 4.55, 5.2, 8.8, 12.1, 14.9, 15.6, 20.3, 24, 24.75, 29.8, 33.1, 37, 40.5,
]

// At 42 km, several of its checkpoints are nearer each other than a marker is wide.
pub fn crowded_rally() -> Rally {
  var rally = Rally.blank()
  rally.move_finish(42)
  set_cars(edit rally, 60)
  rally.set_odometer_error(-3)
  for at in crowded_places { _ = rally.add(:checkpoints, at) }
  rally
}

// Car 1 finishes after midnight, and car 6 starts just then.
pub fn night_rally() -> Rally {
  var rally = Rally.blank()
  first_start = TimeOfDay { hour: 23, minute: 50, second: 0, ms: 0 }
  rally.set_starts(StartList { first_start, interval: 120, cars: 6 })
  rally
}

// Every time in its timetables has a day after it.
pub fn widest_rally() -> Rally {
  var rally = crowded_rally()
  rally.set_starts(StartList { ..night_rally().starts, cars: 60, interval: 3600 })
  rally
}

// The sample, with a day's entries. Car 3 started 30 seconds late, and car 6 is still out.
pub fn the_day() -> Rally {
  var rally = sample_rally()
  rally.set_entrant(3, Entrant { start: read_time("09:04:30") })
  places = rally.places(:checkpoints) + [rally.route.length]
  for index, line in [
    "09:04:45 09:09:59 09:13:51 09:18:57 09:22:39",
    "09:06:43 09:12:02 09:15:57 09:20:49 09:24:38",
    "09:09:14 09:14:36 09:18:21 09:23:20 09:27:10",
    "09:10:43 09:16:02 09:19:51 09:24:56 09:35:18",
    "09:12:43 missed 09:21:52 09:26:53 09:30:39",
    "09:14:43 09:20:02 09:23:57",
  ] {
    for control, text in line.split(' ').list() {
      rally.enter_marks(places[control], Map.of_pairs([(index + 1, read_mark(text))]))
    }
  }

  rally
}

// Every car has a crew and every time. At each control car 1 is `worst` seconds late, and each of
// the others is a second better than the one before.
pub fn entered_in_full(rally: Rally, worst: Int) -> Rally {
  var entered = rally
  first_start = rally.starts.first_start.ms_since_midnight() / 1000
  controls = controls_of(rally.route)
  for car in 1..=rally.starts.cars {
    entered.set_entrant(car, Entrant { crew: "Carlsson / Moss {car}" })
    late_start = first_start + rally.starts.start_of(car) + worst + 1 - car
    for control in controls {
      entered.enter_marks(control.at, Map.of_pairs([(car, mark_at(late_start + control.ideal))]))
    }
  }

  entered
}

pub fn open_rally(rally: Rally = simple_rally()) -> BrowserTab {
  tab = open_tab("/")
  tab.store(:local, "rally", json.encode(rally))
  tab.reload()
  tab
}

// Gives the Open button a file that has this text.
pub fn open_text(tab: BrowserTab, text: Str) {
  tab.add_file("rally.json", "application/json", text.bytes)
  tab.type(css("input[type=file]"), "rally.json")
}

pub fn saved_rally(tab: BrowserTab) -> Rally {
  json.try_decode<Rally>(tab.stored(:local, "rally") else "") else panic("a rally is saved")
}

pub fn ideal_times(tab: BrowserTab) -> List<Text> { tab.texts(css(".checkpoints .marker span")) }

// The rows of one of the open report's tables, with bars between their cells.
pub fn rows(tab: BrowserTab, sheet: Int = 1) -> List<Text> {
  article = "article:nth-of-type({sheet})"
  cells = tab.texts(css("{article} tbody td")).filter(cell => not cell.is_empty())
  var found = List<Text>()
  for row in cells.chunks(tab.count(css("{article} thead th"))) { found.push(row.join(" | ")) }
  found
}

// The sentence at the top of the Catch-up report.
pub fn totals(tab: BrowserTab) -> Text { tab.texts(css(".totals")).join(" ") }

// These two go by the ruler of the simple rally, which is 8 km long.
pub fn ruler_reading(tab: BrowserTab, x: F64) -> Text {
  ruler = tab.bounding_box(css("#ruler"))
  ((x - ruler.x) / ruler.width * 8.0).to_fixed(1)
}

pub fn point_at_km(tab: BrowserTab, lane: Str, km: F64) {
  body = css(".{lane} .lane-body")
  box = tab.bounding_box(body)
  tab.point_at(body, box.width * km / 8.0, box.height / 2.0)
}

pub fn enter(tab: BrowserTab, field: Str, text: Str) {
  tab.type(field, text)
  tab.press("enter")
}

pub fn cancel_control(tab: BrowserTab, control: Str) {
  tab.click("Times")
  tab.type("Control", control)
  tab.click("This control is cancelled")
}

// An entry that the field accepts, and that the simple rally doesn't have.
pub fn entry_for(field: Str) -> Text {
  match field {
    "Rally name" | "Name" | "Crew of car 3" => "Ford"
    "Actual start of car 3" | "Time of car 3" => "09:05:00"
    "From (km)" | "At (km)" => "1.50"
    "To (km)" => "2.50"
    "Length (km)" => "9.00"
    "First start" => "10:30"
    "Odometer error (%)" | "Top speed (km/h)" | "Speed limit (km/h)" => "7.5"
    "Seconds" | "Cars" | "Interval (s)" => "45"
    "Trial car" => "1"
    "Cap per control" | "Missed control" => "99"
    else => panic("this field needs an entry")
  }
}

pub fn fields_in(tab: BrowserTab, panel: Str) -> List<Text> {
  tab.texts(css("{panel} label:has(input:enabled:not([type=checkbox]))"))
}

// Types wherever the focus is. A line break is Enter.
pub fn type_keys(tab: BrowserTab, text: Str) {
  for key in text.chars {
    tab.press(if key == '\n' { "enter" } else { "{key}" })
  }
}

// Opens the sample, and enters two times at CP 1 that are worth 2 and 7 points.
pub fn sample_with_two_times() -> BrowserTab {
  tab = open_tab("/")
  tab.click("Times")
  tab.click("Time of car 1")
  type_keys(tab, "09:04:45\n09:06:50\n")
  tab
}

// Under Times, the points of the cars that have an entry.
pub fn points(tab: BrowserTab) -> List<Text> {
  tab.texts(css(".points")).filter(text => not text.is_empty())
}

// A4 has about this many pixels inside its margins, which are 2 cm above and below.
pub const a4_width = 700
pub const a4_height = 970.0

// How many pairs of the matching elements overlap.
pub fn overlaps(tab: BrowserTab, selector: Str) -> Int {
  boxes = tab.bounding_boxes(css(selector))
  var count = 0
  for index, box in boxes { count += boxes[..index].count(other => other.overlaps(box)) }
  count
}
