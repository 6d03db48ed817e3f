// Why driving a whole stretch at once gives the same times as driving it a step at a time.
part of crew

pub proof fn along_stretch(route: Route, crew: Crew, stretch: Stretch, to: Km) {
  require is_clear(route, crew, stretch), stretch.from < to <= stretch.to

  spec from = stretch.from
  spec steps = to.units - from.units
  spec late = late_leaving(route, crew, from)
  claim ticks_due(route, crew, to)
    == ticks_due(route, crew, from)
      + ticks_stopped(route.pauses, from)
      + steps * step_at_pace(route, crew, from)
  claim late_arriving(route, crew, to) == max(
    late - steps * spare_in_step(route, crew, from),
    if crew.follows_advice { 0 } else { late },
  )

  last: Km = to - shortest_step
  if from < last {
    along_stretch(route, crew, stretch, last)
    prove ticks_stopped(route.pauses, last) == 0 and ticks_stopped(crew.delays, last) == 0
    prove spare_in_step(route, crew, last) == spare_in_step(route, crew, from)
  }
}

proof fn stops_add_up(route: Route, crew: Crew, at: Km) {
  spec paused = route.pauses.sum(stop => if stop.at == at { stop.seconds } else { 0 })
  spec delayed = crew.delays.sum(stop => if stop.at == at { stop.seconds } else { 0 })
  claim ticks_in(paused, 1) == ticks_stopped(route.pauses, at)
  claim ticks_in(delayed, 1) == ticks_stopped(crew.delays, at)
  claim ticks_in(paused + delayed, 1)
    == ticks_stopped(route.pauses, at) + ticks_stopped(crew.delays, at)

  prove paused == route.pauses.filter(stop => stop.at == at).sum(stop => stop.seconds)
}

spec fn end_of(stretches: [Stretch]) -> Km { stretches.last()?.to else 0 }

spec fn ends_at_checkpoints(route: Route, stretches: [Stretch]) -> Bool {
  every point in route.checkpoints {
    if 0 < point.at <= route.length {
      any stretch in stretches { stretch.to == point.at }
    }
  }
}

proof fn legs_end_at_checkpoints(route: Route, stretches: [Stretch], legs: [Leg]) {
  require ends_at_checkpoints(route, stretches), legs.map(leg => leg.stretch) == stretches
  claim every point in route.checkpoints {
    if 0 < point.at <= route.length {
      any leg in legs { leg.stretch.to == point.at }
    }
  }
}
