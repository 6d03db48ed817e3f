// The road cut into stretches, along each of which neither the average nor the limit changes.
import ./route { Route }
import ./units { Km, Speed }
import ./zones { Zones }

pub data Stretch { from: Km, to: Km, average: Speed, limit: Speed } where from < to

// Whether the stretch's average and limit are the route's, all the way along it.
pub spec fn is_steady(route: Route, stretch: Stretch) -> Bool {
  every at: Km {
    if stretch.from <= at < stretch.to {
      route.averages.speed_at(at) == stretch.average and route.limits.speed_at(at) == stretch.limit
    }
  }
}

// Also ends a stretch at each of the `cuts`, which may be in any order.
pub fn stretches_of(route: Route, cuts: [Km] = []) -> List<Stretch> {
  claim every stretch in result { is_steady(route, stretch) }
  claim every stretch in result {
    every cut in cuts { not stretch.from < cut < stretch.to }
  }

  claim every cut in cuts {
    if 0 < cut <= route.length {
      any stretch in result { stretch.to == cut }
    }
  }

  // The stretches cover the road from start to finish.
  claim every index, stretch in result {
    stretch.from == if index == 0 { 0 } else { result[index - 1].to }
  }

  claim (result.last()?.to else 0) == route.length

  var found = List<Stretch>()
  var from: Km = 0
  while from < route.length {
    next_zone =
      min(zone_end(route.averages, from, route.length), zone_end(route.limits, from, route.length))
    next_cut = cuts.filter(cut => cut > from).min() else route.length
    to = min(min(next_zone, next_cut), route.length)
    found.push(Stretch {
      from,
      to,
      average: route.averages.speed_at(from),
      limit: route.limits.speed_at(from),
    })

    from = to
  }

  found
}

fn zone_end(zones: Zones, at: Km, finish: Km) -> Km { zones.end_of(zones.index_at(at), finish) }

pub fn Stretch.steps(self) -> Int { (@to - @from).units }

// This is for drawings and estimates. Checkpoint times never come from floats.
pub fn Stretch.seconds_at(self, speed: Speed) -> F64 { F64(@to - @from) * 3600.0 / F64(speed) }

// Nobody can keep time here without speeding.
pub fn Stretch.is_too_fast(self) -> Bool { @average > @limit }

pub fn Stretch.fastest(self, top_speed: Speed) -> Speed { min(@limit, top_speed) }

// The most that a car can gain on the ideal time here. It's negative if the car has to lose time.
pub fn Stretch.spare_seconds(self, top_speed: Speed) -> F64 {
  @seconds_at(@average) - @seconds_at(@fastest(top_speed))
}
