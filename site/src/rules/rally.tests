import ./timing { ideal_seconds }

// Ten kilometers at 80 seconds each, with a second zone from 4 km and checkpoints at 2, 4 and 6.
fn two_zones() -> Rally {
  var rally = Rally.blank()
  _ = rally.add(:averages, 4)
  for km in [2, 4, 6] { _ = rally.add(:checkpoints, Km(km)) }
  rally
}

fn times(rally: Rally) -> List<Int> {
  rally.places(:checkpoints).map(at => ideal_seconds(rally.route, at))
}

const second_zone = Item { lane: :averages, index: 1 }

test "a zone's speed changes only the checkpoints past its start" {
  var rally = two_zones()
  expect times(rally) == [160, 320, 480]
  rally.set_speed(second_zone, 60)
  expect times(rally) == [160, 320, 440]
}

test "a zone that's drawn back over a checkpoint is no longer after it" {
  var rally = two_zones()
  rally.set_speed(second_zone, 60)
  rally.move(second_zone, 2)
  expect times(rally) == [160, 280, 400]
}

test "two items of a kind can't share a place" {
  var rally = two_zones()
  expect rally.add(:checkpoints, 4) fails Refusal.taken(:checkpoints)
  expect rally.move(Item { lane: :checkpoints, index: 0 }, 6) fails Refusal.taken(:checkpoints)
  expect rally.add(:pauses, 4) == Item { lane: :pauses, index: 0 }
}

test "nothing ends up beyond the finish" {
  var rally = two_zones()
  expect rally.add(:delays, 10) fails Refusal.out_of_range(0, 9.99)
  expect rally.move(second_zone, 10) fails Refusal.out_of_range(0.01, 9.99)
  expect rally.move_finish(6) fails Refusal.out_of_range(6.01, 300)
  rally.move_finish(6.01)
  expect rally.route.length == 6.01
}

test "a lane keeps its last zone" {
  var rally = two_zones()
  rally.remove(second_zone)
  expect rally.remove(Item { lane: :averages, index: 0 }) fails Refusal.only_zone
}
