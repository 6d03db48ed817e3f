// What the trial crew's times should be, worked out ten meters at a time with nothing rounded. The
// claims judge crew.stet and advice.stet by this, so it mustn't share their arithmetic.
import ./crew { Crew }
import ./exact_time { Fraction, is_in_ticks, ticks_add, ticks_in, ticks_per_second }
import ./route { Route, Stop }
import ./timing { running_total, unrounded_time }
import ./units { Km, shortest_step }
import ./zones { Zone, Zones }

part proofs/faultless

// The time from the crew's start until they arrive at a point.
pub spec fn crew_ticks(route: Route, crew: Crew, at: Km) -> Int {
  ticks_due(route, crew, at) + late_arriving(route, crew, at)
}

// When they believe that they're due, going by their odometer.
pub spec fn ticks_due(route: Route, crew: Crew, at: Km) -> Int {
  if at == 0 { return 0 }
  last: Km = at - shortest_step
  ticks_due(route, crew, last) + ticks_stopped(route.pauses, last) + step_at_pace(route, crew, last)
}

// How far behind that they are. A crew that ignores the advice never gains, but can still lose.
pub spec fn late_arriving(route: Route, crew: Crew, at: Km) -> Int {
  claim result >= 0

  if at == 0 { return 0 }
  last: Km = at - shortest_step
  late = late_arriving(route, crew, last) + ticks_stopped(crew.delays, last)
  max(late - spare_in_step(route, crew, last), if crew.follows_advice { 0 } else { late })
}

pub spec fn late_leaving(route: Route, crew: Crew, at: Km) -> Int {
  late_arriving(route, crew, at) + ticks_stopped(crew.delays, at)
}

pub spec fn ticks_stopped(stops: [Stop], at: Km) -> Int {
  claim result >= 0

  stops.filter(stop => stop.at == at).sum(stop => stop.seconds) * ticks_per_second()
}

// A step is the ten meters that begin at a point. It takes 36 seconds at 1 km/h, and the units of a
// speed and of a percentage are tenths.
pub spec fn step_at_pace(route: Route, crew: Crew, at: Km) -> Int {
  ticks_in(360 * (1000 + crew.odometer_error.units), 1000 * route.averages.speed_at(at).units)
}

pub spec fn step_flat_out(route: Route, crew: Crew, at: Km) -> Int {
  ticks_in(360, min(route.limits.speed_at(at), crew.top_speed).units)
}

// This is negative where they can't even keep their pace.
pub spec fn spare_in_step(route: Route, crew: Crew, at: Km) -> Int {
  step_at_pace(route, crew, at) - step_flat_out(route, crew, at)
}

// The next two check the model itself. Between stops, no crew beats the limit or their car.
pub proof fn never_speeds(route: Route, crew: Crew, at: Km) {
  require at < route.length

  spec stopped = ticks_stopped(route.pauses, at) + ticks_stopped(crew.delays, at)
  claim crew_ticks(route, crew, at + shortest_step) - crew_ticks(route, crew, at) - stopped
    >= step_flat_out(route, crew, at)
}

// A crew that nothing delays, misleads or holds back is on exactly the ideal time.
pub proof fn faultless_crew_is_on_time(route: Route, crew: Crew, to: Km) {
  require crew.odometer_error == 0, crew.delays.is_empty()
  require every at: Km {
    if at < to {
      route.averages.speed_at(at) <= min(route.limits.speed_at(at), crew.top_speed)
    }
  }

  claim is_in_ticks(unrounded_time(route, to), crew_ticks(route, crew, to))

  never_late(route, crew, to)
  due_by_zones(route, crew, to)
  total_in_ticks(paused_before(route, to), route.averages.entered_before(to), to)
}

// With a true odometer, the advice leaves a crew no earlier than the ideal time, and no later than
// if they'd ignored it. So only the odometer can make the advice cost points.
pub proof fn advice_never_hurts_a_true_crew(route: Route, crew: Crew, to: Km) {
  require crew.odometer_error == 0

  spec following = crew_ticks(route, Crew { ..crew, follows_advice: true }, to)
  spec ignoring = crew_ticks(route, Crew { ..crew, follows_advice: false }, to)
  claim is_in_ticks(unrounded_time(route, to), ticks_due(route, crew, to))
  claim ticks_due(route, crew, to) <= following <= ignoring

  total_in_ticks(paused_before(route, to), route.averages.entered_before(to), to)
  if to > 0 {
    advice_never_hurts_a_true_crew(route, crew, to - shortest_step)
  }

  due_by_zones(route, Crew { ..crew, follows_advice: true }, to)
  due_by_zones(route, Crew { ..crew, follows_advice: false }, to)
}

// The crew's time at a point doesn't depend on any speed from there on.
pub proof fn later_speeds_are_ignored(a: Route, b: Route, crew: Crew, to: Km) {
  require a.pauses == b.pauses
  require every at: Km {
    if at < to {
      a.averages.speed_at(at) == b.averages.speed_at(at)
        and a.limits.speed_at(at) == b.limits.speed_at(at)
    }
  }

  claim ticks_due(a, crew, to) == ticks_due(b, crew, to)
  claim late_arriving(a, crew, to) == late_arriving(b, crew, to)

  if to > 0 { later_speeds_are_ignored(a, b, crew, to - shortest_step) }
}
