import ./advice { advise }
import ./controls { controls_of, scores_of }
import ./crew { OdometerError, drive }
import ./fixtures { route_of, stops_of }
import ./route { Checkpoint }
import ./units { Km, Seconds, Speed }
import ./zones { zones_of }

fn replay_of(route: Route, crew: Crew) -> Replay { Replay(route, crew, drive(route, crew)) }

// A kilometer takes 100 seconds at the average, and 50 flat out.
fn delayed_run(follows_advice: Bool = true) -> Replay {
  crew = Crew { top_speed: 72, follows_advice, delays: stops_of([(1, 40)]) }
  replay_of(route_of(4, zones_of(36), [(3, 20)]), crew)
}

fn describe(point: Waypoint) -> Text {
  "{point.km.to_fixed(2)} {point.activity.name} at {point.speed.to_fixed(0)}, {point.seconds_late().to_fixed(0)} late"
}

test "the crew stops, hurries until it's on time, and carries on" {
  replay = delayed_run()
  expect [-5.0, 50.0, 130.0, 160.0, 200.0, 310.0, 999.0].map(
    seconds => describe(replay.crew_after(seconds))
  )
    == [
      "0.00 waiting at 0, 0 late",
      "0.50 keeping_pace at 36, 0 late",
      "1.00 delayed at 0, 30 late",
      "1.40 catching_up at 72, 20 late",
      "2.00 keeping_pace at 36, 0 late",
      "3.00 paused at 0, 0 late",
      "4.00 finished at 0, 0 late",
    ]
}

test "a crew that ignores the advice stays late" {
  expect describe(delayed_run(follows_advice: false).crew_at(1.4))
    == "1.40 keeping_pace at 36, 40 late"
}

test "a low limit holds the crew back" {
  route = Route { length: 2, averages: zones_of(36), limits: zones_of(30) }
  expect describe(replay_of(route, Crew {}).crew_at(1.0)) == "1.00 held_back at 30, 20 late"
}

test "the replay shows the speed that the car is really doing, and that's legal" (
  averages: List<(Km, Speed)>,
  limits: List<(Km, Speed)>,
  pauses: List<(Km, Seconds)>,
  crew: Crew,
) {
  route = Route { ..route_of(300, zones_of(40, averages), pauses), limits: zones_of(80, limits) }
  points = replay_of(route, crew).waypoints
  for index in 1..points.size {
    (before, after) = (points[index - 1], points[index])
    driven = after.speed * (after.crew_time - before.crew_time) / 3600.0
    expect (after.km - before.km - driven).abs() < 0.000001

    middle = Km.units(((before.km + after.km) * 50.0).floor().to_int_clamped(0, 30_000))
    expect after.speed <= F64(min(route.limits.speed_at(middle), crew.top_speed)) + 0.000001
  }
}

test "a crew that's catching up is shown the advice's figure in mph, and any other the nearest" (
  averages: List<(Km, Speed)>,
  limits: List<(Km, Speed)>,
  crew: Crew,
) {
  route = Route { ..route_of(300, zones_of(30, averages)), limits: zones_of(40, limits) }
  (replay, plan) = (replay_of(route, crew), advise(route, crew))
  for index in 1..replay.waypoints.size {
    (before, after) = (replay.waypoints[index - 1], replay.waypoints[index])
    shown = replay.crew_after((before.crew_time + after.crew_time) / 2.0)
    if shown.activity == :catching_up {
      advice = plan.last_where(row => F64(row.from) <= before.km) else panic("they were advised to")
      expect "{shown.mph()}" == advice.figure(true)
    } else {
      expect (F64(shown.mph()) - shown.speed / 1.609344).abs() <= 0.5
    }
  }
}

test "an ideal car pauses, but isn't delayed" {
  replay = delayed_run()
  expect [130.0, 310.0, 370.0].map(seconds => replay.ideal_km_after(seconds).to_fixed(2))
    == ["1.30", "3.00", "3.50"]
}

test "scrubbing to a distance and to its time find the same place" (
  averages: List<(Km, Speed)>,
  pauses: List<(Km, Seconds)>,
  crew: Crew,
  at: Km,
) {
  replay = replay_of(route_of(300, zones_of(40, averages), pauses), crew)
  expect (replay.crew_after(replay.crew_at(F64(at)).crew_time).km - F64(at)).abs() < 0.000001
}

// There are few places, so that stops and checkpoints coincide.
type Place = Int where 0 <= it < 4

test "the lateness on show is always within a second of the gap, and the marshal's on arriving" (
  average: Speed,
  checkpoints: List<Place>,
  pauses: List<(Place, Seconds)>,
  delays: List<(Place, Seconds)>,
  odometer_error: OdometerError,
  follows_advice: Bool,
) {
  route = Route {
    ..route_of(4, zones_of(average), pauses.map(((km, seconds)) => (Km(km), seconds))),
    checkpoints: checkpoints.filter(km => km > 0).map(km => Checkpoint { at: Km(km) }),
  }

  stops = stops_of(delays.map(((km, seconds)) => (Km(km), seconds)))
  crew = Crew { odometer_error, follows_advice, delays: stops }
  replay = replay_of(route, crew)
  scores = scores_of(controls_of(route), drive(route, crew))
  for score in scores {
    expect replay.crew_at(F64(score.control.at)).lateness_to_show(scores) == score.seconds_late()
  }

  for point in replay.waypoints {
    for offset in [-1.0, -0.4, 0.0, 0.000_000_001, 0.4, 1.0] {
      moment = replay.crew_after(point.crew_time + offset)
      expect (F64(moment.lateness_to_show(scores)) - moment.seconds_late()).abs() <= 1.000001
    }
  }
}
