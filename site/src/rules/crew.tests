import ./fixtures { route_of, stops_of }
import ./route { Checkpoint }
import ./timing { ideal_seconds }
import ./units { Seconds }
import ./zones { zones_of }

// Each kilometer takes 100 seconds, and ends at a checkpoint.
fn steady_road() -> Route {
  checkpoints = [1, 2, 3].map(km => Checkpoint { at: Km(km) })
  Route { ..route_of(4, zones_of(36)), checkpoints }
}

fn times(route: Route, crew: Crew) -> List<Int> {
  legs = drive(route, crew)
  [1, 2, 3, 4].map(km => clocked_at(legs, Km(km)))
}

test "an odometer that reads long makes a crew late, and one that reads short makes them early" {
  expect times(steady_road(), Crew { odometer_error: 2 }) == [102, 204, 306, 408]
  expect times(steady_road(), Crew { odometer_error: -1.4 }) == [99, 197, 296, 394]
}

test "a delay stays with a crew that doesn't catch up" {
  crew = Crew { follows_advice: false, delays: stops_of([(1, 70)]) }
  expect times(steady_road(), crew) == [100, 270, 370, 470]
}

test "a crew that catches up wins back its delay, but not its odometer's error" {
  crew = Crew { top_speed: 72, delays: stops_of([(1, 70)]) }
  expect times(steady_road(), crew) == [100, 220, 300, 400]
  expect times(steady_road(), Crew { ..crew, odometer_error: 2 }) == [102, 222, 306, 408]
}

test "a late crew still stops for the whole of a pause" {
  route = Route { ..steady_road(), pauses: stops_of([(1, 30)]) }
  expect times(route, Crew { top_speed: 72, delays: stops_of([(1, 70)]) }) == [100, 250, 330, 430]
}

test "a crew keeps to a limit that's below the average, and loses time" {
  route = Route { ..steady_road(), limits: zones_of(40, [(1, 30), (2, 40)]) }
  expect times(route, Crew {}) == [100, 220, 310, 400]
}

test "a crew's time that's exactly on the half second rounds up" {
  // This is 99/2 + 648/7 + 150/7 seconds, and the delay.
  route = route_of(1.7, zones_of(40, [(0.55, 35), (1.45, 42)]))
  crew = Crew { follows_advice: false, delays: stops_of([(1, 10)]) }
  expect clocked_at(drive(route, crew), 1.7) == 174
}

test "a faultless crew is always on the ideal time" (
  first: Speed,
  others: List<(Km, Speed)>,
  pauses: List<(Km, Seconds)>,
  follows_advice: Bool,
) {
  route = route_of(300, zones_of(first, others), pauses)
  for leg in drive(route, Crew { top_speed: 150, follows_advice }) {
    expect leg.arrives.rounded() == ideal_seconds(route, leg.stretch.to)
  }
}

test "no crew goes faster than the limit or their car" (
  averages: List<(Km, Speed)>,
  limits: List<(Km, Speed)>,
  crew: Crew,
) {
  route = Route { length: 300, averages: zones_of(40, averages), limits: zones_of(80, limits) }
  var arrived = 0.0
  for leg in drive(route, crew) {
    departed = arrived + F64(seconds_stopped_at(crew.delays, leg.stretch.from))
    arrived = leg.arrives.to_float()
    speed = F64(leg.stretch.to - leg.stretch.from) * 3600.0 / (arrived - departed)
    expect speed <= F64(min(route.limits.speed_at(leg.stretch.from), crew.top_speed)) + 0.0001
  }
}
