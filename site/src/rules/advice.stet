// Where a late crew should hurry, and how fast, to be back on time as soon as they legally can.
import ./crew { Crew, Leg, along_stretch, drive, is_driven }
import ./crew_model { late_arriving, late_leaving, spare_in_step, ticks_stopped }
import ./exact_time { ExactTime, Fraction, rounds_to, ticks_in, ticks_per_second }
import ./format
import ./mph { excess, legal_mph, mm_per_mile }
import ./route { Route }
import ./stretches { Stretch }
import ./timing { seconds_per_step }
import ./units { Km, Speed, shortest_step }
import ./zones { Zones }

part proofs/rows

// Ten meters take this many seconds at a millimeter an hour.
const seconds_per_step_at_a_mm = 36_000_000

pub data Advice {
  from: Km,
  to: Km,
  speed: Speed,
  limit: Speed,

  // The lost time that this row wins back, and what's still to win at its end.
  regained: ExactTime,
  left: ExactTime,
}

pub fn Advice.mph(self) -> Int { legal_mph(@speed, @limit) }

// The speed as it's written for the crew, without its unit.
pub fn Advice.figure(self, in_mph: Bool) -> Text {
  if in_mph { "{@mph()}" } else { format.speed(@speed) }
}

// The time that it takes to drive at the set averages, ten meters at a time and with no stops.
pub spec fn ticks_at_averages(averages: Zones, from: Km, to: Km) -> Int {
  if to <= from { return 0 }
  last: Km = to - shortest_step
  ticks_at_averages(averages, from, last) + ticks_in(360, averages.speed_at(last).units)
}

// Whether holding the figure in mph all along the row is quicker than holding the set averages.
pub fn Advice.gains_in_mph(self, averages: Zones) -> Bool {
  require @from < @to

  // An hour has 3600 seconds, a step is 10,000 mm, and a mile is 1,609,344.
  spec step_in_mph = ticks_in(3600 * 10_000, @mph() * 1_609_344)
  claim result
    == ((@to.units - @from.units) * step_in_mph < ticks_at_averages(averages, @from, @to))

  var at_averages = ExactTime(0), at = @from
  while at < @to {
    invariant @from <= at <= @to and at_averages.ticks() == ticks_at_averages(averages, @from, at)

    end: Km = min(averages.end_of(averages.index_at(at), @to), @to)
    proof along_zone(averages, @from, at, end)
    at_averages = at_averages.plus((end - at).units * seconds_per_step, averages.speed_at(at).units)
    at = end
  }

  steps = (@to - @from).units
  in_mph = ExactTime(0).plus(steps * seconds_per_step_at_a_mm, @mph() * mm_per_mile)
  at_averages.minus(in_mph).is_positive()
}

// Whether hurrying here would win a late crew any time.
pub spec fn can_gain(route: Route, crew: Crew, at: Km) -> Bool {
  late_leaving(route, crew, at) > 0 and spare_in_step(route, crew, at) > 0
}

// A row ends at the nearest ten meters, so it may stop with less than half a step's gain to go.
pub spec fn reaches(route: Route, crew: Crew, advice: Advice, at: Km) -> Bool {
  advice.from <= at < advice.to
    or (at == advice.to and 2 * late_leaving(route, crew, at) < spare_in_step(route, crew, at))
}

// Whether the rows miss no chance to gain time before `to`.
pub spec fn covers(route: Route, crew: Crew, plan: [Advice], to: Km) -> Bool {
  every at: Km {
    if at < to and can_gain(route, crew, at) {
      any advice in plan { reaches(route, crew, advice, at) }
    }
  }
}

// All along the row there's time to gain, and it gives the limit there and the fastest legal speed.
pub spec fn is_needed(route: Route, crew: Crew, advice: Advice) -> Bool {
  advice.from < advice.to <= route.length and every at: Km {
    if advice.from <= at < advice.to {
      can_gain(route, crew, at)
        and advice.limit == route.limits.speed_at(at)
        and advice.speed == min(advice.limit, crew.top_speed)
    }
  }
}

// What's left is how late the crew believes they are at the row's end, or nothing if it stopped
// just short. What's regained is the rest of what they had lost, counting any delay on the way.
pub spec fn adds_up(route: Route, crew: Crew, advice: Advice) -> Bool {
  late = late_arriving(route, crew, advice.to)
  lost = late_arriving(route, crew, advice.from) + delayed_between(crew, advice.from, advice.to)
  stops_short = late > 0 and 2 * late < spare_in_step(route, crew, advice.to)
  (advice.left.ticks() == late or (advice.left.ticks() == 0 and stops_short))
    and advice.regained.ticks() + advice.left.ticks() == lost
}

pub spec fn delayed_between(crew: Crew, from: Km, to: Km) -> Int {
  crew.delays.sum(delay => if from <= delay.at < to { delay.seconds } else { 0 })
    * ticks_per_second()
}

pub fn advise(route: Route, crew: Crew) -> List<Advice> {
  claim every advice in result { advice.speed <= crew.top_speed }

  // Wherever the police stand, a crew that follows the advice isn't speeding. `is_needed` implies
  // this, but SPEC.md names the rule, so here it is by itself.
  claim every advice in result {
    every at: Km {
      if advice.from <= at < advice.to { advice.speed <= route.limits.speed_at(at) }
    }
  }

  // They're told to hurry wherever that would win back time, and nowhere else.
  spec follower = Crew { ..crew, follows_advice: true }
  claim covers(route, follower, result, route.length)
  claim every advice in result { is_needed(route, follower, advice) }
  claim every advice in result { adds_up(route, follower, advice) }
  claim every index in 1..result.size { result[index - 1].to <= result[index].from }

  legs = drive(route, Crew { ..crew, follows_advice: true })
  var found = List<Advice>()
  for index, leg in legs {
    invariant is_plan(
      route,
      follower,
      found,
      if index == 0 { 0 } else { legs[index - 1].stretch.to },
    )

    spec before = found
    proof no_advice(route, follower, leg, found)
    next = advice_for(leg, crew) else continue
    proof leg_advice(route, follower, leg, next)
    if found.last() is some(last) and last.joined(next) is some(both) {
      proof plan_joined(route, follower, leg.stretch, before, next, both)
      found[found.size - 1] = both
    } else {
      proof plan_pushed(route, follower, leg.stretch, before, next)
      found.push(next)
    }
  }

  found
}

// A crew that holds the figure in mph isn't speeding either.
pub proof fn advice_in_mph_is_legal(route: Route, crew: Crew) {
  claim if advise(route, crew) returns plan {
    every advice in plan {
      every at: Km {
        if advice.from <= at < advice.to { excess(advice.mph(), route.limits.speed_at(at)) <= 0 }
      }
    }
  }
}

// Returns none if the crew is on time, or if there's no room to go faster.
pub fn advice_for(leg: Leg, crew: Crew) -> Advice? {
  claim (result is none) == (leg.behind.ticks() <= 0 or leg.spare.ticks() <= 0)
  claim if result is some(advice) { is_advice_for(leg, crew.top_speed, advice) }

  stretch = leg.stretch
  speed = stretch.fastest(crew.top_speed)
  spare = leg.spare
  if not spare.is_positive() or not leg.behind.is_positive() { return none }

  left = leg.behind.minus(spare)
  all_the_way = Advice {
    from: stretch.from,
    to: stretch.to,
    speed,
    limit: stretch.limit,
    regained: spare,
    left,
  }

  if left.is_positive() { return all_the_way }

  steps_needed = max(leg.behind.parts_of(spare, stretch.steps()), 1)
  Advice {
    ..all_the_way,
    to: stretch.from + Km.units(steps_needed),
    regained: leg.behind,
    left: ExactTime(0),
  }
}

// A crew needn't be told twice to hold the same speed.
fn Advice.joined(self, next: Advice) -> Advice? {
  if (@to, @speed, @limit) != (next.from, next.speed, next.limit) { return none }
  Advice { ..next, from: @from, regained: @regained.plus_time(next.regained) }
}
