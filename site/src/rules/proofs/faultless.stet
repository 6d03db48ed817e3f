// Why a faultless crew's steps add up to the ideal time, which is summed zone by zone.
part of crew_model

spec fn paused_before(route: Route, at: Km) -> Int {
  route.pauses.filter(pause => pause.at < at).sum(pause => pause.seconds)
}

spec fn driving_ticks(zones: [Zone], to: Km) -> Int {
  last = zones.last() else return 0
  driving_ticks(zones[..zones.size - 1], last.from)
    + (to.units - last.from.units) * ticks_in(360, last.speed.units)
}

proof fn total_in_ticks(paused: Int, zones: [Zone], to: Km) {
  claim is_in_ticks(
    running_total(paused, zones, to),
    paused * ticks_per_second() + driving_ticks(zones, to),
  )

  if zones.last() is some(last) {
    (earlier, steps) = (zones[..zones.size - 1], to.units - last.from.units)
    total_in_ticks(paused, earlier, last.from)
    ticks_add(
      running_total(paused, earlier, last.from),
      Fraction { numerator: steps * 360, denominator: last.speed.units },
      paused * ticks_per_second() + driving_ticks(earlier, last.from),
      ticks_in(steps * 360, last.speed.units),
    )
  }
}

proof fn true_pace(route: Route, crew: Crew, at: Km) {
  require crew.odometer_error == 0

  spec speed = route.averages.speed_at(at).units
  claim step_at_pace(route, crew, at) == ticks_in(360, speed)
}

proof fn never_late(route: Route, crew: Crew, to: Km) {
  require crew.odometer_error == 0, crew.delays.is_empty()
  require every at: Km {
    if at < to {
      route.averages.speed_at(at) <= min(route.limits.speed_at(at), crew.top_speed)
    }
  }

  claim late_arriving(route, crew, to) == 0

  if to > 0 {
    last: Km = to - shortest_step
    never_late(route, crew, last)
  }
}

proof fn entered_are_first(zones: Zones, at: Km, count: Int) {
  require 0 <= count <= zones.list.size
  require every index, zone in zones.list { (zone.from < at) == (index < count) }
  claim zones.entered_before(at) == zones.list[..count]

  prove every size in 0..=zones.list.size {
    zones.list[..size].filter(zone => zone.from < at) == zones.list[..min(size, count)]
  }
}

proof fn one_more_step(zones: Zones, at: Km, to: Km) {
  require to.units == at.units + 1
  claim driving_ticks(zones.entered_before(to), to)
    == driving_ticks(zones.entered_before(at), at) + ticks_in(360, zones.speed_at(at).units)

  index = zones.index_at(at)
  entered_are_first(zones, to, index + 1)
  entered_are_first(zones, at, if zones.list[index].from == at { index } else { index + 1 })
}

proof fn due_by_zones(route: Route, crew: Crew, to: Km) {
  require crew.odometer_error == 0
  claim ticks_due(route, crew, to)
    == paused_before(route, to) * ticks_per_second()
      + driving_ticks(route.averages.entered_before(to), to)

  if to > 0 {
    last: Km = to - shortest_step
    due_by_zones(route, crew, last)
    true_pace(route, crew, last)
    one_more_step(route.averages, last, to)
    prove paused_before(route, to)
      == paused_before(route, last)
        + route.pauses.filter(stop => stop.at == last).sum(stop => stop.seconds)
  }
}
