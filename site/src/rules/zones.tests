fn three_zones() -> Zones {
  var zones = Zones(30)
  zones.apply(:begin(Zone { from: 5, speed: 50 }))
  zones.apply(:begin(Zone { from: 2, speed: 40 }))
  zones
}

fn after(change: ZoneEdit) -> Text {
  var zones = three_zones()
  if not zones.apply(change) { return "refused" }
  zones.list.map(zone => "{zone.speed} from {zone.from}").join(", ")
}

test "a boundary belongs to the zone that begins there" {
  zones = three_zones()
  expect (zones.speed_at(1.99), zones.speed_at(2), zones.speed_at(300)) == (30, 40, 50)
  expect (zones.end_of(1, 9), zones.end_of(2, 9)) == (5, 9)
}

test "a zone's start moves between its neighbors, and no further" {
  expect after(:move_start(1, 4.99)) == "30.0 from 0.00, 40.0 from 4.99, 50.0 from 5.00"
  expect after(:move_start(1, 5)) == "refused"
  expect after(:move_start(1, 0)) == "refused"
  expect after(:move_start(0, 1)) == "refused"
}

test "a neighbor takes over the road of a zone that's removed" {
  expect after(:remove(1)) == "30.0 from 0.00, 50.0 from 5.00"
  expect after(:remove(0)) == "40.0 from 0.00, 50.0 from 5.00"
}

test "the only zone can't be removed" {
  var zones = Zones(30)
  expect not zones.apply(:remove(0))
}

expect after(:set_speed(1, 42.5)) == "30.0 from 0.00, 42.5 from 2.00, 50.0 from 5.00"
expect after(:set_speed(3, 42.5)) == "refused"
expect after(:begin(Zone { from: 2, speed: 45 })) == "refused"
