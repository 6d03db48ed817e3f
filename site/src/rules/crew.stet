// How the trial crew drives a route.
//
// They change speed and pause at the right places, since those are landmarks. But they judge their
// pace by their odometer, so its error builds up without their knowing. They do know what a delay
// or a speed limit has cost them, and that's the time that they can try to win back.
import json { Json }
import ./crew_model {
  crew_ticks, late_arriving, late_leaving, spare_in_step, step_at_pace, ticks_due, ticks_stopped,
}
import ./exact_time { ExactTime, ticks_in }
import ./route { Route, Stop, seconds_stopped_at }
import ./stretches { Stretch, is_steady, stretches_of }
import ./timing { seconds_per_step }
import ./units { Km, Speed, shortest_step }

part proofs/legs

pub type Percent = Decimal(1)
pub type OdometerError = Percent where -10 <= it <= 10
pub const odometer_hint = "Enter an error from -10% to 10%."

pub data Crew is Json {
  // At 2%, the odometer shows 1.02 km for each real one.
  odometer_error: OdometerError = 0,
  top_speed: Speed = 80,
  follows_advice: Bool = true,
  delays: List<Stop> = [],
}

// What the odometer counts in a real kilometer.
pub fn Crew.meters_shown_per_km(self) -> Int { 1000 + @odometer_error.units }

pub fn Crew.odometer_reading(self, km: F64) -> F64 { km * F64(@meters_shown_per_km()) / 1000.0 }

// One stretch as the crew drove it. Its time is in seconds since their own start.
pub data Leg {
  stretch: Stretch,
  arrives: ExactTime,

  // How late they believe they are as they set off.
  behind: ExactTime,

  // How much sooner they'd cover it by hurrying than by keeping their pace.
  spare: ExactTime,
}

// Nothing changes along the stretch, and nothing stops the crew once they're on it.
pub spec fn is_clear(route: Route, crew: Crew, stretch: Stretch) -> Bool {
  is_steady(route, stretch)
    and (every pause in route.pauses { not stretch.from < pause.at < stretch.to })
    and every delay in crew.delays { not stretch.from < delay.at < stretch.to }
}

// Whether a leg's times are the model's.
pub spec fn is_driven(route: Route, crew: Crew, leg: Leg) -> Bool {
  is_clear(route, crew, leg.stretch)
    and leg.arrives.ticks() == crew_ticks(route, crew, leg.stretch.to)
    and leg.behind.ticks() == late_leaving(route, crew, leg.stretch.from)
    and leg.spare.ticks() == leg.stretch.steps() * spare_in_step(route, crew, leg.stretch.from)
}

pub fn drive(route: Route, crew: Crew) -> List<Leg> {
  claim every leg in result { is_driven(route, crew, leg) }
  claim every index, leg in result {
    leg.stretch.from == if index == 0 { 0 } else { result[index - 1].stretch.to }
  }

  // Every control has a leg that ends there, to take the crew's time from.
  claim (result.last()?.stretch.to else 0) == route.length
  claim every point in route.checkpoints {
    if 0 < point.at <= route.length {
      any leg in result { leg.stretch.to == point.at }
    }
  }

  stretches = stretches_of(route, cuts: landmarks(route, crew))
  prove every stretch in stretches { is_clear(route, crew, stretch) }
  prove ends_at_checkpoints(route, stretches)

  // `late` is `now` minus `due`. Keeping it saves multiplying two long numbers on every leg.
  var legs = List<Leg>(), now = ExactTime(0), due = ExactTime(0), late = ExactTime(0)
  for index, stretch in stretches {
    invariant legs.map(leg => leg.stretch) == stretches[..index]
    invariant due.ticks() == ticks_due(route, crew, end_of(stretches[..index]))
    invariant late.ticks() == late_arriving(route, crew, end_of(stretches[..index]))
    invariant now.ticks() == due.ticks() + late.ticks()
    invariant every leg in legs { is_driven(route, crew, leg) }

    prove end_of(stretches[..index]) == stretch.from
      and end_of(stretches[..index + 1]) == stretch.to
    proof stops_add_up(route, crew, stretch.from)
    proof along_stretch(route, crew, stretch, stretch.to)
    paused = seconds_stopped_at(route.pauses, stretch.from)
    delayed = seconds_stopped_at(crew.delays, stretch.from)
    (departs, behind) = (now.plus(paused + delayed), late.plus(delayed))
    spare = crew.spare_time(stretch)
    prove behind.ticks() == late_leaving(route, crew, stretch.from)
    prove spare.ticks() == stretch.steps() * spare_in_step(route, crew, stretch.from)

    due = crew.after_keeping_pace(due.plus(paused), stretch)
    left = behind.minus(spare)
    (now, late) = if spare.is_positive() and not crew.follows_advice {
      (crew.after_keeping_pace(departs, stretch), copy behind)
    } else if left.is_positive() {
      (crew.after_hurrying(departs, stretch), left)
    } else {
      (copy due, ExactTime(0))
    }

    prove due.ticks() == ticks_due(route, crew, stretch.to)
    prove late.ticks() == late_arriving(route, crew, stretch.to)
    prove now.ticks() == due.ticks() + late.ticks()
    legs.push(Leg { stretch, arrives: now, behind, spare })
  }

  proof legs_end_at_checkpoints(route, stretches, legs)
  legs
}

fn landmarks(route: Route, crew: Crew) -> List<Km> {
  (route.pauses + crew.delays).map(stop => stop.at) + route.checkpoints.map(point => point.at)
}

// They take as long as the distance on their odometer would take at the set average.
fn Crew.after_keeping_pace(self, start: ExactTime, stretch: Stretch) -> ExactTime {
  spec step = ticks_in(360 * (1000 + @odometer_error.units), 1000 * stretch.average.units)
  claim result.ticks() == start.ticks() + stretch.steps() * step

  start.plus(
    stretch.steps() * seconds_per_step * @meters_shown_per_km(),
    stretch.average.units * 1000,
  )
}

fn Crew.after_hurrying(self, start: ExactTime, stretch: Stretch) -> ExactTime {
  spec step = ticks_in(360, min(stretch.limit, @top_speed).units)
  claim result.ticks() == start.ticks() + stretch.steps() * step

  start.plus(stretch.steps() * seconds_per_step, stretch.fastest(@top_speed).units)
}

fn Crew.spare_time(self, stretch: Stretch) -> ExactTime {
  @after_keeping_pace(ExactTime(0), stretch).minus(@after_hurrying(ExactTime(0), stretch))
}

// The time that a marshal writes down at a checkpoint or the finish.
pub fn clocked_at(legs: [Leg], at: Km) -> Int {
  leg = legs.first_where(leg => leg.stretch.to == at) else panic("a leg ends at each checkpoint")
  leg.arrives.rounded()
}
