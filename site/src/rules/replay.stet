// The run as a list of moments, between which the cars move at a steady speed. The replay and the
// charts are drawn from these, in floats. No checkpoint time comes from here.
import ./advice { advice_for }
import ./controls { Score }
import ./crew { Crew, Leg }
import ./format
import ./mph { nearest_mph }
import ./route { Route, seconds_stopped_at }

const float_noise = 1e-9

pub type Activity = waiting | keeping_pace | catching_up | held_back | paused | delayed | finished

// Times are in seconds since the car's own start. `activity` and `speed` say how the crew got here
// from the waypoint before.
pub data Waypoint {
  km: F64,
  crew_time: F64,
  ideal_time: F64,
  activity: Activity,
  speed: F64 = 0.0,

  // While they're catching up, this is the advice's own figure, which may not be the nearest.
  advised_mph: Int? = none,
}

pub fn Waypoint.mph(self) -> Int { @advised_mph else nearest_mph(@speed) }

pub fn Waypoint.seconds_late(self) -> F64 { @crew_time - @ideal_time }

// The scores of the controls that the crew has reached.
pub fn Waypoint.scored(self, scores: [Score]) -> List<Score> {
  scores.filter(score => F64(score.control.at) <= @km + float_noise)
}

// In the second that the crew arrives at a control, this is the marshal's figure. That compares two
// rounded times, so it can be a second away from the gap itself.
pub fn Waypoint.lateness_to_show(self, scores: [Score]) -> Int {
  match @scored(scores).last() {
    some(score) if @is_arriving(score) => score.seconds_late()
    else => format.whole(@seconds_late())
  }
}

fn Waypoint.is_arriving(self, score: Score) -> Bool {
  @km <= F64(score.control.at) + float_noise and @crew_time <= F64(score.clocked) + 0.5
}

pub type Replay { pub readonly waypoints: List<Waypoint> }

pub fn Replay.new(route: Route, crew: Crew, legs: [Leg]) -> Replay {
  start = Waypoint { km: 0.0, crew_time: 0.0, ideal_time: 0.0, activity: :waiting }
  var replay = Replay { waypoints: [start] }
  for leg in legs {
    replay.add_stop(:delayed, seconds_stopped_at(crew.delays, leg.stretch.from))
    replay.add_stop(:paused, seconds_stopped_at(route.pauses, leg.stretch.from))
    replay.add_leg(leg, crew)
  }

  replay
}

pub fn Replay.end(self) -> Waypoint { @waypoints[@waypoints.size - 1] }

fn Replay.add_stop(edit self, activity: Activity, seconds: Int) {
  if seconds == 0 { return }
  last = @end()
  ideal_time = last.ideal_time + if activity == :paused { F64(seconds) } else { 0.0 }
  @waypoints.push(Waypoint {
    km: last.km,
    crew_time: last.crew_time + F64(seconds),
    ideal_time,
    activity,
  })
}

fn Replay.add_leg(edit self, leg: Leg, crew: Crew) {
  (start, stretch) = (@end(), leg.stretch)
  fastest = F64(stretch.fastest(crew.top_speed))
  spare = leg.spare.to_float()
  var end = Waypoint {
    km: F64(stretch.to),
    crew_time: leg.arrives.to_float(),
    ideal_time: start.ideal_time + stretch.seconds_at(stretch.average),
    activity: :keeping_pace,
    speed: F64(stretch.average) / crew.odometer_reading(1.0),
  }

  if spare < 0.0 {
    end = Waypoint { ..end, activity: :held_back, speed: fastest }
  } else if crew.follows_advice and advice_for(leg, crew) is some(advice) {
    (regained, advised_mph) = (advice.regained.to_float(), advice.mph())
    if regained < spare {
      turn = between(start, end, regained / spare)
      crew_time = start.crew_time + (turn.km - start.km) * 3600.0 / fastest
      @waypoints.push(Waypoint {
        ..turn,
        crew_time,
        activity: :catching_up,
        speed: fastest,
        advised_mph,
      })
    } else {
      end = Waypoint { ..end, activity: :catching_up, speed: fastest, advised_mph }
    }
  }

  @waypoints.push(end)
}

pub fn Replay.crew_after(self, seconds: F64) -> Waypoint {
  @first_reaching(seconds, point => point.crew_time)
}

// Where the crew stops at this distance, it's the moment that they arrive.
pub fn Replay.crew_at(self, km: F64) -> Waypoint { @first_reaching(km, point => point.km) }

pub fn Replay.ideal_km_after(self, seconds: F64) -> F64 {
  @first_reaching(seconds, point => point.ideal_time).km
}

fn Replay.first_reaching(self, wanted: F64, measure: fn(Waypoint) -> F64) -> Waypoint {
  if wanted <= 0.0 { return @waypoints[0] }
  if wanted >= measure(@end()) {
    return Waypoint { ..@end(), activity: :finished, speed: 0.0, advised_mph: none }
  }

  index = @waypoints.partition_point(point => measure(point) < wanted)
  (before, after) = (@waypoints[index - 1], @waypoints[index])
  between(before, after, (wanted - measure(before)) / (measure(after) - measure(before)))
}

fn between(before: Waypoint, after: Waypoint, share: F64) -> Waypoint {
  Waypoint {
    ..after,
    km: before.km + (after.km - before.km) * share,
    crew_time: before.crew_time + (after.crew_time - before.crew_time) * share,
    ideal_time: before.ideal_time + (after.ideal_time - before.ideal_time) * share,
  }
}
