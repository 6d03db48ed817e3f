import ./fixtures { route_of }
import ./units { Seconds, Speed }
import ./zones { zones_of }

test "each zone is driven at its own speed" {
  route = route_of(10, zones_of(36, [(2, 60), (5, 45)]))
  expect ideal_seconds(route, 0) == 0
  expect ideal_seconds(route, 2) == 200
  expect ideal_seconds(route, 3.5) == 290
  expect ideal_seconds(route, 10) == 780
}

test "a pause counts once a car is past it" {
  route = route_of(10, zones_of(36), [(4, 15), (2, 30)])
  expect ideal_seconds(route, 2) == 200
  expect ideal_seconds(route, 2.01) == 231
  expect ideal_seconds(route, 5) == 545
}

test "fractions of a second carry over from zone to zone" {
  // Each zone takes 14.4 seconds, so rounding each of them would give 42.
  route = route_of(0.6, zones_of(50, [(0.2, 25), (0.3, 75)]))
  expect ideal_seconds(route, 0.6) == 43
}

test "a total that's exactly on the half second rounds up" {
  // This is 99/2 + 648/7 + 150/7 seconds, which floats add up to 163.49999999999997.
  route = route_of(1.7, zones_of(40, [(0.55, 35), (1.45, 42)]))
  expect ideal_seconds(route, 1.7) == 164
}

test "times agree with driving the road ten meters at a time" (
  first: Speed,
  others: List<(Km, Speed)>,
  pauses: List<(Km, Seconds)>,
  at: Km,
) {
  route = route_of(300, zones_of(first, others), pauses)
  var seconds = F64(pauses.filter(pause => pause.0 < at).sum(pause => pause.1))
  for step in 0..at.units {
    seconds += 36.0 / F64(route.averages.speed_at(Km.units(step)))
  }

  expect (F64(ideal_seconds(route, at)) - seconds).abs() <= 0.500001
}
