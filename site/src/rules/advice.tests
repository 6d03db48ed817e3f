import ./fixtures { stops_of }
import ./route { Checkpoint }
import ./zones { zones_of }

// Each kilometer takes 100 seconds. The village from 2 to 3 km leaves no room to go faster.
fn village_road() -> Route {
  Route {
    length: 8,
    averages: zones_of(36),
    limits: zones_of(60, [(2, 36), (3, 90)]),
    checkpoints: [Checkpoint { at: 1.5 }],
  }
}

fn told(route: Route, crew: Crew) -> List<Text> {
  advise(route, crew).map(advice => {
    "{advice.from}-{advice.to} at {advice.speed}: {advice.regained.to_float().to_fixed(0)} won, {advice.left.to_float().to_fixed(0)} left"
  })
}

test "a crew that believes it's on time gets no advice" {
  expect told(village_road(), Crew { odometer_error: 3 }).is_empty()
}

test "the advice skips the village, and ends where the crew is back on time" {
  expect told(village_road(), Crew { top_speed: 72, delays: stops_of([(1, 100)]) })
    == ["1.00-2.00 at 60.0: 40 won, 60 left", "3.00-4.20 at 72.0: 60 won, 0 left"]
}

test "a delay near the finish can't all be won back" {
  crew = Crew { top_speed: 120, delays: stops_of([(7, 100)]) }
  expect told(village_road(), crew) == ["7.00-8.00 at 90.0: 60 won, 40 left"]
}

test "a row ends at the nearest ten meters, and is never shorter than that" {
  // Ten meters win back 0.4 seconds at 60 km/h, and 0.76 at 150.
  crew = Crew { top_speed: 150, delays: stops_of([(0.5, 1)]) }
  expect told(village_road(), crew) == ["0.50-0.53 at 60.0: 1 won, 0 left"]
  open_road = Route { ..village_road(), limits: zones_of(150) }
  expect told(open_road, crew) == ["0.50-0.51 at 150.0: 1 won, 0 left"]
  expect told(Route { ..open_road, averages: zones_of(5) }, crew)
    == ["0.50-0.51 at 150.0: 1 won, 0 left"]
}

test "following the advice wins just what it promises" (
  averages: List<(Km, Speed)>,
  limits: List<(Km, Speed)>,
  crew: Crew,
) {
  route = Route { length: 300, averages: zones_of(40, averages), limits: zones_of(80, limits) }
  finishes = [false, true].map(follows_advice => {
    legs = drive(route, Crew { ..crew, follows_advice })
    legs[legs.size - 1].arrives.to_float()
  })

  var promised = 0.0
  for advice in advise(route, crew) { promised += advice.regained.to_float() }
  expect (finishes[0] - finishes[1] - promised).abs() < 0.0001
}
