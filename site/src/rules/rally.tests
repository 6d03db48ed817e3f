import json
import ./advice { advise }
import ./controls { controls_of, scores_of }
import ./crew { drive }
import ./fixtures { mark_at, rows_of, set_cars }
import ./reading { read_rally }
import ./replay { Replay }
import ./sample { sample_rally }
import ./sheets { advice_sheet, road_book, score_sheet, timetables }
import ./timing { ideal_seconds }

// Ten kilometers at 80 seconds each, with a second zone from 4 km and checkpoints at 2, 4 and 6.
fn two_zones() -> Rally {
  var rally = Rally.blank()
  _ = rally.add(:averages, 4)
  for km in [2, 4, 6] { _ = rally.add(:checkpoints, Km(km)) }
  rally
}

fn times(rally: Rally) -> List<Int> {
  rally.places(:checkpoints).map(at => ideal_seconds(rally.route, at))
}

const second_zone = Item { lane: :averages, index: 1 }

test "a zone's speed changes only the checkpoints past its start" {
  var rally = two_zones()
  expect times(rally) == [160, 320, 480]
  rally.set_speed(second_zone, 60)
  expect times(rally) == [160, 320, 440]
}

test "a zone that's drawn back over a checkpoint is no longer after it" {
  var rally = two_zones()
  rally.set_speed(second_zone, 60)
  rally.move(second_zone, 2)
  expect times(rally) == [160, 280, 400]
}

fn crew_times(rally: Rally) -> List<Int> {
  scores_of(controls_of(rally.route), drive(rally.route, rally.crew)).map(score => score.clocked)
}

test "a late crew's times only change past the start of the zone or the limit that's edited" {
  // They lose 30 seconds at 1 km, and at 48 km/h win back 5 in each kilometer.
  var rally = two_zones()
  _ = rally.add(:delays, 1)
  rally.set_top_speed(48)
  expect crew_times(rally) == [185, 335, 485, 800]
  rally.set_speed(second_zone, 36)
  expect crew_times(rally) == [185, 335, 520, 920]
  rally.set_speed(rally.add(:limits, 4), 30)
  expect crew_times(rally) == [185, 335, 575, 1055]
}

test "two items of a kind can't share a place" {
  var rally = two_zones()
  expect rally.add(:checkpoints, 4) fails Refusal.taken(:checkpoints)
  expect rally.move(Item { lane: :checkpoints, index: 0 }, 6) fails Refusal.taken(:checkpoints)
  expect rally.add(:pauses, 4) == Item { lane: :pauses, index: 0 }
}

test "nothing ends up beyond the finish" {
  var rally = two_zones()
  expect rally.add(:delays, 10) fails Refusal.out_of_range(0, 9.99)
  expect rally.move(second_zone, 10) fails Refusal.out_of_range(0.01, 9.99)
  expect rally.move_finish(6) fails Refusal.out_of_range(6.01, 300)
  rally.move_finish(6.01)
  expect rally.route.length == 6.01
}

test "a lane keeps its last zone" {
  var rally = two_zones()
  rally.remove(second_zone)
  expect rally.remove(Item { lane: :averages, index: 0 }) fails Refusal.only_zone
}

// A rally as the page saves it. Its checkpoint, pause and delay at 2 km rightly share a place.
const rally_json = `{"name":"Trial","route":{"length":8.00,`
  + `"averages":{"list":[{"from":0.00,"speed":36.0},{"from":4.00,"speed":60.0}]},`
  + `"limits":{"list":[{"from":0.00,"speed":60.0},{"from":3.00,"speed":90.0}]},`
  + `"pauses":[{"at":2.00,"seconds":20},{"at":5.00,"seconds":20}],`
  + `"checkpoints":[{"at":2.00},{"at":1.00},{"at":6.00}]},`
  + `"crew":{"delays":[{"at":2.00,"seconds":70},{"at":7.00,"seconds":70}]}}`

// Whether it can still be read once an item has been moved by hand.
fn opens_after_moving(from: Km, to: Km) -> Bool {
  json.try_decode<Rally>(rally_json.replace(":{from}", ":{to}")) is not none
}

test "a saved rally can't have two items of a kind at one place" {
  for from in [Km(4), Km(3), Km(5), Km(6), Km(7)] { expect opens_after_moving(from, 2.01) }

  expect not opens_after_moving(each(4, 3), 0)
  expect not opens_after_moving(each(5, 6, 7), 2)
}

test "a saved rally can't have anything at its finish, or a checkpoint at its start" {
  from: Km = each(4, 3, 5, 6, 7)
  expect opens_after_moving(from, 7.99) and not opens_after_moving(from, 8)
  expect opens_after_moving(6, 0.01) and not opens_after_moving(6, 0)
}

// Works out the tables and the replay, as the page does when it opens a rally.
fn expect_to_open(rally: Rally) {
  (route, crew) = (rally.route, rally.crew)
  (controls, legs) = (controls_of(route), drive(route, crew))
  expect rows_of(score_sheet(scores_of(controls, legs), rally.scoring)).size
    == route.checkpoints.size + 1
  expect rows_of(road_book(route, controls)).last()?.get(1) == "{route.length}"
  expect Replay(route, crew, legs).crew_at(F64(route.length)).activity == :finished
  expect rows_of(timetables(rally.starts, controls)[0]).size == rally.starts.cars
  for row in rows_of(advice_sheet(route, advise(route, crew))) {
    expect row[1].to_float() is some(speed) and row[2].to_float() is some(limit) and speed <= limit
  }
}

type Edit = add(Km) | move(Km) | remove | move_finish(Km) | fill_in(Speed, Seconds, Text)

fn make_edit(edit rally: Rally, lane: Lane, choice: u8, change: Edit) {
  item = Item { lane, index: Int(choice) % max(rally.places(lane).size, 1) }
  match change {
    :add(at) => _ = rally.add(lane, at)
    :move_finish(to) => rally.move_finish(to)
    _ if not rally.has(item) => {}
    :move(to) => rally.move(item, to)
    :remove => rally.remove(item)
    :fill_in(speed, _, _) if lane is :averages | :limits => rally.set_speed(item, speed)
    :fill_in(_, seconds, name) => {
      rally.rename(item, name)
      if lane != :checkpoints { rally.set_seconds(item, seconds) }
    }
  }
}

test "any rally that can be made in the page opens again as it was" (
  name: Text,
  starts: StartList,
  odometer_error: OdometerError,
  top_speed: Speed,
  in_mph: Bool,
  edits: List<(Lane, u8, Edit)>,
) {
  var rally = sample_rally()
  rally.name = name
  rally.set_starts(starts)
  rally.set_odometer_error(odometer_error)
  rally.set_top_speed(top_speed)
  rally.set_speedometer_in_mph(in_mph)
  rally.move_finish(300)
  for (lane, choice, change) in edits {
    make_edit(edit rally, lane, choice, change) catch _ {}
  }

  expect read_rally(json.encode(rally)) == rally
  expect_to_open(rally)
}

type Damage = Int where 0 <= it < 13

test "a file whose numbers are damaged is either refused or can be used" (
  first: (u16, Damage),
  second: (u16, Damage)?,
) {
  var bytes = json.encode(sample_rally()).into_bytes()
  digits = List.filled_by(bytes.size, at => at).filter(at => bytes[at].is_digit())
  for (choice, damage) in [first, second else first] {
    bytes[digits[Int(choice) % digits.size]] = "0123456789-e "[damage]
  }

  if json.try_decode<Rally>(bytes.utf8_lossy()) is some(rally) { expect_to_open(rally) }
}

// Each control's marks, in an order that no edit changes: by the checkpoint's name, which is its
// own in the sample, and then the finish.
fn marks_by_name(rally: Rally) -> List<(Text, Marks)> {
  finish = Checkpoint { at: rally.route.length, name: "The finish" }
  controls = rally.route.checkpoints.sorted_by(point => point.name) + [finish]
  controls.filter_map(point => rally.marks.get(point.at).map(marks => (point.name, marks)))
}

type SampleCar = Int where 1 <= it <= 6

test "no edit to the route or the start list loses an entry or gives it to another" (
  entered: List<(u8, SampleCar, u16)>,
  edits: List<(Lane, u8, Edit, SampleCar)>,
) {
  var rally = sample_rally()
  for (choice, car, seconds) in entered {
    mark = mark_at(seconds)
    rally.enter_marks(controls_of(rally.route)[Int(choice) % 5].at, Map.of_pairs([(car, mark)]))
  }

  before = marks_by_name(rally)
  rally.move_finish(300)
  for (lane, choice, change, cars) in edits {
    if change is not :fill_in(_, _, _) {
      for edited in [lane, :checkpoints] {
        make_edit(edit rally, edited, choice, change) catch _ {}
      }
    }

    set_cars(edit rally, cars) catch _ {}
    expect marks_by_name(rally) == before
    expect entered.all(((_, car, _)) => car <= rally.starts.cars)
  }

  expect read_rally(json.encode(rally)) == rally
}

test "a checkpoint or a car can go once its last entry is cleared" {
  var rally = two_zones()
  (untouched, first) = (rally, Item { lane: :checkpoints, index: 0 })
  rally.enter_marks(2, Map.of_pairs([(6, :missed)]))
  expect rally.remove(first) fails Refusal.has_entries
  expect set_cars(edit rally, 4) fails CarInUse { car: 6 }
  rally.clear_mark(2, 6)
  expect rally == untouched
  rally.remove(first)
  set_cars(edit rally, 4)
}

test "a control stays cancelled wherever it's moved, and leaves nothing behind" {
  var rally = two_zones()
  first = Item { lane: :checkpoints, index: 0 }
  for at in [Km(2), Km(10)] { rally.set_cancelled(at, true) }
  rally.move(first, 5)
  rally.move_finish(12)
  expect rally.scoring.cancelled == Set.of([Km(5), Km(12)])
  rally.remove(first)
  _ = rally.add(:checkpoints, 5)
  expect rally.scoring.cancelled == Set.of([Km(12)])
}
