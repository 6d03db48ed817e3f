// Why each leg's advice is right, and stays right as the rows are put together.
part of advice

spec fn is_advice_for(leg: Leg, top_speed: Speed, advice: Advice) -> Bool {
  (behind, spare, steps) =
    (leg.behind.ticks(), leg.spare.ticks(), advice.to.units - advice.from.units)
  needed = Fraction { numerator: leg.stretch.steps() * behind, denominator: spare }
  advice.from == leg.stretch.from < advice.to <= leg.stretch.to
    and advice.limit == leg.stretch.limit
    and advice.speed == min(advice.limit, top_speed)
    and advice.regained.ticks() == min(behind, spare)
    and advice.left.ticks() == max(behind - spare, 0)
    and if behind > spare {
      advice.to == leg.stretch.to
    } else {
      rounds_to(needed, steps) or (steps == 1 and rounds_to(needed, 0))
    }
}

// The rows are right for the road up to `to`, and the last can be joined to one that begins there.
spec fn is_plan(route: Route, crew: Crew, plan: [Advice], to: Km) -> Bool {
  covers(route, crew, plan, to)
    and (every advice in plan { is_row(route, crew, advice, to) })
    and every index in 1..plan.size { plan[index - 1].to <= plan[index].from }
}

spec fn is_row(route: Route, crew: Crew, advice: Advice, to: Km) -> Bool {
  is_needed(route, crew, advice)
    and adds_up(route, crew, advice)
    and advice.to <= to
    and if advice.to == to { advice.left.ticks() == late_arriving(route, crew, to) }
}

spec fn settles(route: Route, crew: Crew, stretch: Stretch, advice: Advice) -> Bool {
  advice.from == stretch.from and is_row(route, crew, advice, stretch.to) and every at: Km {
    if stretch.from <= at < stretch.to and can_gain(route, crew, at) {
      reaches(route, crew, advice, at)
    }
  }
}

proof fn within_leg(route: Route, crew: Crew, leg: Leg, at: Km) {
  require crew.follows_advice, is_driven(route, crew, leg), leg.stretch.from <= at < leg.stretch.to

  spec gain = spare_in_step(route, crew, leg.stretch.from)
  claim spare_in_step(route, crew, at) == gain
  claim late_leaving(route, crew, at)
    == max(leg.behind.ticks() - (at.units - leg.stretch.from.units) * gain, 0)
  claim if at > leg.stretch.from {
    late_arriving(route, crew, at) == late_leaving(route, crew, at)
  }

  if at > leg.stretch.from {
    along_stretch(route, crew, leg.stretch, at)
    prove ticks_stopped(crew.delays, at) == 0
  }
}

proof fn no_advice(route: Route, crew: Crew, leg: Leg, plan: [Advice]) {
  require crew.follows_advice,
    is_driven(route, crew, leg),
    is_plan(route, crew, plan, leg.stretch.from)
  claim if leg.behind.ticks() <= 0 or leg.spare.ticks() <= 0 {
    is_plan(route, crew, plan, leg.stretch.to)
  }

  if leg.behind.ticks() <= 0 or leg.spare.ticks() <= 0 {
    prove every at: Km {
      if leg.stretch.from <= at < leg.stretch.to { not can_gain(route, crew, at) }
    } by {
      within_leg(route, crew, leg, at)
    }
  }
}

// The last step of a row is needed, and after it there's less than half a step's gain to make.
proof fn steps_suffice(all: Int, gain: Int, spare: Int, behind: Int, steps: Int) {
  require 1 <= steps <= all, gain > 0, behind > 0, spare == all * gain

  spec needed = Fraction { numerator: all * behind, denominator: spare }

  require if behind > spare {
    steps == all
  } else {
    rounds_to(needed, steps) or (steps == 1 and rounds_to(needed, 0))
  }

  claim (steps - 1) * gain < behind
  claim if steps < all { behind <= spare and 2 * (behind - steps * gain) < gain }
}

proof fn leg_advice(route: Route, crew: Crew, leg: Leg, advice: Advice) {
  require crew.follows_advice, is_driven(route, crew, leg), leg.stretch.to <= route.length
  require leg.behind.ticks() > 0, leg.spare.ticks() > 0, is_advice_for(leg, crew.top_speed, advice)
  claim settles(route, crew, leg.stretch, advice)

  from = advice.from
  gain = spare_in_step(route, crew, from)
  behind = leg.behind.ticks()
  steps = advice.to.units - from.units
  steps_suffice(leg.stretch.steps(), gain, leg.spare.ticks(), behind, steps)
  prove every at: Km {
    if from <= at < advice.to { can_gain(route, crew, at) }
  } by {
    within_leg(route, crew, leg, at)
    scaling_keeps_order(at.units - from.units, steps - 1, gain)
  }

  prove every at: Km {
    if from <= at < leg.stretch.to and can_gain(route, crew, at) {
      reaches(route, crew, advice, at)
    }
  } by {
    within_leg(route, crew, leg, at)
  }

  along_stretch(route, crew, leg.stretch, advice.to)
  if advice.to < leg.stretch.to { within_leg(route, crew, leg, advice.to) }
  prove crew.delays.sum(delay => if from <= delay.at < advice.to { delay.seconds } else { 0 })
    == crew.delays.filter(stop => stop.at == from).sum(stop => stop.seconds)
  prove delayed_between(crew, from, advice.to) == ticks_stopped(crew.delays, from)
  prove is_needed(route, crew, advice)
}

proof fn plan_pushed(route: Route, crew: Crew, stretch: Stretch, plan: [Advice], next: Advice) {
  require is_plan(route, crew, plan, stretch.from), settles(route, crew, stretch, next)
  claim is_plan(route, crew, plan + [next], stretch.to)
}

proof fn plan_joined(
  route: Route,
  crew: Crew,
  stretch: Stretch,
  plan: [Advice],
  next: Advice,
  both: Advice,
) {
  require is_plan(route, crew, plan, stretch.from),
    settles(route, crew, stretch, next),
    plan.size > 0

  spec last = plan[plan.size - 1]

  require (last.to, last.speed, last.limit) == (next.from, next.speed, next.limit)
  require (both.from, both.to, both.speed, both.limit)
    == (last.from, next.to, next.speed, next.limit)
  require both.left.ticks() == next.left.ticks(),
    both.regained.ticks() == last.regained.ticks() + next.regained.ticks()

  claim is_plan(route, crew, plan.with_item_at(plan.size - 1, both), stretch.to)

  prove crew.delays.sum(delay => if last.from <= delay.at < next.to { delay.seconds } else { 0 })
    == crew.delays.sum(delay => if last.from <= delay.at < last.to { delay.seconds } else { 0 })
      + crew.delays.sum(delay => if next.from <= delay.at < next.to { delay.seconds } else { 0 })
  prove delayed_between(crew, last.from, next.to)
    == delayed_between(crew, last.from, last.to) + delayed_between(crew, next.from, next.to)
  prove every at: Km {
    if reaches(route, crew, last, at) or reaches(route, crew, next, at) {
      reaches(route, crew, both, at)
    }
  }
}

// Along one zone, every step takes as long as the first.
proof fn along_zone(averages: Zones, from: Km, start: Km, to: Km) {
  require from <= start <= to
  require every at: Km {
    if start <= at < to { averages.speed_at(at) == averages.speed_at(start) }
  }

  claim ticks_at_averages(averages, from, to)
    == ticks_at_averages(averages, from, start)
      + (to.units - start.units) * ticks_in(360, averages.speed_at(start).units)

  if start < to { along_zone(averages, from, start, to - shortest_step) }
}
