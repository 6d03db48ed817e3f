// Ideal times. Every table takes its times from `ideal_seconds`.
import ./exact_time { ExactTime, Fraction, add, rounds_to }
import ./route { Route }
import ./units { Km }
import ./zones { Zone }

// A hundredth of a kilometer takes this many seconds at a tenth of a km/h.
pub const seconds_per_step = 360

// The time that it takes to reach a point, with nothing rounded: the pauses on the way, and each
// zone's length divided by its speed.
pub spec fn unrounded_time(route: Route, at: Km) -> Fraction {
  paused = route.pauses.filter(pause => pause.at < at).sum(pause => pause.seconds)
  running_total(paused, route.averages.entered_before(at), at)
}

pub spec fn running_total(paused: Int, zones: [Zone], to: Km) -> Fraction {
  last = zones.last() else return Fraction { numerator: paused, denominator: 1 }
  meters = (to.units - last.from.units) * 10

  // A meter takes 3.6 seconds at 1 km/h, and a speed's units are tenths.
  in_last_zone = Fraction { numerator: meters * 36, denominator: last.speed.units }
  add(running_total(paused, zones[..zones.size - 1], last.from), in_last_zone)
}

// A car is timed as it arrives, so a pause at this very point doesn't count yet.
fn seconds_paused_before(route: Route, at: Km) -> Int {
  route.pauses.sum(pause => if pause.at < at { pause.seconds } else { 0 })
}

// The seconds from a car's start until it's due at this point.
pub fn ideal_seconds(route: Route, at: Km) -> Int {
  claim rounds_to(unrounded_time(route, at), result)

  zones = route.averages.entered_before(at)
  var total = ExactTime(seconds_paused_before(route, at))
  for index, zone in zones {
    invariant total.value() == running_total(
      seconds_paused_before(route, at),
      zones[..index],
      if index < zones.size { zones[index].from } else { at },
    )

    end = if index + 1 < zones.size { zones[index + 1].from } else { at }
    total = total.plus((end - zone.from).units * seconds_per_step, zone.speed.units)
  }

  total.rounded()
}
