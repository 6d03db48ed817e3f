import ./zones { zones_of }

fn village_road() -> Route {
  Route { length: 6, averages: zones_of(36, [(3, 60)]), limits: zones_of(90, [(2, 50), (4, 80)]) }
}

test "the road is cut wherever the average or the limit changes, and where it's asked to be" {
  found = stretches_of(village_road(), cuts: [5, 0, 3, 9, 1, 1])
  expect found.map(stretch => "{stretch.to}: {stretch.average}/{stretch.limit}") == [
    "1.00: 36.0/90.0", "2.00: 36.0/90.0", "3.00: 36.0/50.0", "4.00: 60.0/50.0", "5.00: 60.0/80.0",
    "6.00: 60.0/80.0",
  ]
}

test "the time to spare is held down by the limit and by the car" {
  found = stretches_of(village_road())
  expect found.map(stretch => stretch.spare_seconds(72).to_fixed(1))
    == ["100.0", "28.0", "-12.0", "20.0"]
  expect found.map(stretch => stretch.is_too_fast()) == [false, false, true, false]
}
