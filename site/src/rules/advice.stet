// Where a late crew should hurry, and how fast, to be back on time as soon as they legally can.
import ./crew { Crew, Leg, drive }
import ./exact_time { ExactTime }
import ./route { Route }
import ./stretches { is_legal }
import ./units { Km, Speed }

pub data Advice {
  from: Km,
  to: Km,
  speed: Speed,
  limit: Speed,
  regained: ExactTime,
  left: ExactTime,
}

pub fn advise(route: Route, crew: Crew) -> List<Advice> {
  claim every advice in result { is_legal(route.limits, advice.from, advice.to, advice.speed) }
  claim every advice in result { advice.speed <= crew.top_speed }

  // Wherever the police stand, a crew that follows the advice isn't speeding.
  claim every advice in result {
    every at: Km {
      if advice.from <= at < advice.to { advice.speed <= route.limits.speed_at(at) }
    }
  }

  var found = List<Advice>()
  for leg in drive(route, Crew { ..crew, follows_advice: true }) {
    next = advice_for(leg, crew) else continue
    if found.last() is some(last) and last.joined(next) is some(both) {
      found[found.size - 1] = both
    } else {
      found.push(next)
    }
  }

  found
}

// Returns none if the crew is on time, or if there's no room to go faster.
pub fn advice_for(leg: Leg, crew: Crew) -> Advice? {
  stretch = leg.stretch
  speed = stretch.fastest(crew.top_speed)
  spare = leg.spare
  if not spare.is_positive() or not leg.behind.is_positive() { return none }

  left = leg.behind.minus(spare)
  all_the_way = Advice {
    from: stretch.from,
    to: stretch.to,
    speed,
    limit: stretch.limit,
    regained: spare,
    left,
  }

  if left.is_positive() { return all_the_way }

  steps_needed = max(leg.behind.parts_of(spare, stretch.steps()), 1)
  Advice {
    ..all_the_way,
    to: stretch.from + Km.units(steps_needed),
    regained: leg.behind,
    left: ExactTime(0),
  }
}

// A crew needn't be told twice to hold the same speed.
fn Advice.joined(self, next: Advice) -> Advice? {
  if (@to, @speed, @limit) != (next.from, next.speed, next.limit) { return none }
  Advice { ..next, from: @from, regained: @regained.plus_time(next.regained) }
}
