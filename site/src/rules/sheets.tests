// Compares the printed score and advice with a crew that's driven ten meters at a time. This shares
// no arithmetic with the code, or with the model that the proofs use.
import ./advice { advise }
import ./controls { controls_of, scores_of, totals_of }
import ./crew { OdometerError, drive }
import ./fixtures { rows_of, stops_of }
import ./route { Checkpoint, Stop }
import ./scoring { Points }
import ./zones { Zones, zones_of }

// At each of these speeds, a step takes a whole number of beats whatever the odometer's error.
const speeds: List<Speed> = [14.4, 30, 36, 45, 48, 60, 72, 90, 120]
const beats_per_second = 20_000

// The road is short and the stops are brief, so that things coincide and crews do catch up.
const road_steps = 60
type Step = Int where 0 <= it < road_steps
type Choice = Int where 0 <= it < 9
type Brief = Int where 1 <= it <= 6

data Row { from: Int, to: Int, speed: Speed, limit: Speed, won: Int, left: Int }
data Run { rows: List<Row> = [], arrivals: List<Int> = [0] }

fn speed_on(zones: Zones, step: Int) -> Speed {
  zones.list.filter(zone => zone.from.units <= step).last()?.speed else panic("there's a zone at 0")
}

fn beats_stopped(stops: [Stop], step: Int) -> Int {
  stops.filter(stop => stop.at.units == step).sum(stop => stop.seconds) * beats_per_second
}

fn is_landmark(route: Route, crew: Crew, step: Int) -> Bool {
  (route.averages.list + route.limits.list).any(zone => zone.from.units == step)
    or (route.pauses + crew.delays).any(stop => stop.at.units == step)
    or route.checkpoints.any(point => point.at.units == step)
}

fn run_by_steps(route: Route, crew: Crew) -> Run {
  var run = Run {}, now = 0, due = 0
  for step in 0..road_steps {
    limit = speed_on(route.limits, step)
    speed: Speed = min(limit, crew.top_speed)
    at_pace = (1000 + crew.odometer_error.units) * 7200 / speed_on(route.averages, step).units
    flat_out = 1000 * 7200 / speed.units
    due += beats_stopped(route.pauses, step)
    now += beats_stopped(route.pauses + crew.delays, step)
    late = now - due
    due += at_pace
    now = max(now + flat_out, if crew.follows_advice { due } else { now + at_pace })
    run.arrivals.push(now)

    won = late - (now - due)
    if won <= 0 { continue }
    goes_on =
      run.rows.last() is some(last) and (last.to, last.speed, last.limit) == (step, speed, limit)
    if not goes_on {
      run.rows.push(Row { from: step, to: step, speed, limit, won: 0, left: 0 })
    }

    edit row = run.rows[run.rows.size - 1]
    row.won += won
    row.left = now - due

    // A row ends at the nearest step, but goes at least one past a landmark.
    if 2 * won >= at_pace - flat_out or is_landmark(route, crew, step) { row.to += 1 }
  }

  run
}

fn to_second(beats: Int) -> Int { (beats + beats_per_second / 2) / beats_per_second }

fn in_seconds(beats: Int) -> Text { "{(F64(beats) / F64(beats_per_second)).to_fixed(1)} s" }

// Tries every mark on the dial.
fn dial_reading(row: Row) -> Int {
  legal = List.filled_by(100, mph => mph).filter(mph => F64(mph) * 1.609344 <= F64(row.limit))
  legal.min_by(mph => (F64(mph) * 1.609344 - F64(row.speed)).abs()) else panic("0 is legal")
}

// Races a car that holds the figure on the dial against one that holds the averages.
fn remark_on(route: Route, from: Int, to: Int, mph: Int) -> Text {
  hours_ahead = List.filled_by(to - from, step => {
    0.01 / F64(speed_on(route.averages, from + step)) - 0.01 / (F64(mph) * 1.609344)
  })

  var total = 0.0
  for hours in hours_ahead { total += hours }
  if total > 0.0 { "" } else { "No gain at this speed" }
}

fn zones_from(first: Speed, others: [(Step, Choice)]) -> Zones {
  zones_of(first, others.map(((step, choice)) => (Km.units(step), speeds[choice])))
}

fn stops_from(stops: [(Step, Brief)]) -> List<Stop> {
  stops_of(stops.map(((step, seconds)) => (Km.units(step), seconds)))
}

test "the advice, the crew's times and their two totals agree with driving step by step" (
  averages: List<(Step, Choice)>,
  limits: List<(Step, Choice)>,
  pauses: List<(Step, Brief)>,
  first_delay: (Step, Brief),
  other_delays: List<(Step, Brief)>,
  checkpoints: List<Step>,
  odometer_error: OdometerError,
  top_speed: Choice,
  follows_advice: Bool,
  cap: Brief?,
  cancelled: List<Step>,
) {
  route = Route {
    length: Km.units(road_steps),
    averages: zones_from(36, averages),
    limits: zones_from(90, limits),
    pauses: stops_from(pauses),
    checkpoints: checkpoints
      .filter(step => step > 0)
      .map(step => Checkpoint { at: Km.units(step) }),
  }

  delays = stops_from(other_delays + [first_delay])
  crew = Crew { odometer_error, top_speed: speeds[8 - top_speed], follows_advice, delays }

  scoring = Scoring {
    cap: cap.map(most => Points(most)),
    cancelled: Set.of(cancelled.map(step => Km.units(step + 1))),
  }

  rows = run_by_steps(route, Crew { ..crew, follows_advice: true }).rows
  expect rows_of(advice_sheet(route, advise(route, crew))).map(row => row.join(" | "))
    == rows.map(row => {
      place = "{Km.units(row.from)} to {Km.units(row.to)}"
      "{place} | {format.speed(row.speed)} | {format.speed(row.limit)} | {in_seconds(row.won)} | {in_seconds(row.left)}"
    })

  in_mph = rows_of(advice_sheet(route, advise(route, crew), in_mph: true))
  expect in_mph.map(row => row[5..].join(""))
    == rows.map(row => remark_on(route, row.from, row.to, dial_reading(row)))
  expect in_mph.map(row => row[..5].join(" | ")) == rows.map(row => {
    place = "{Km.units(row.from)} to {Km.units(row.to)}"
    "{place} | {dial_reading(row)} | {format.speed(row.limit)} | {in_seconds(row.won)} | {in_seconds(row.left)}"
  })

  arrivals = run_by_steps(route, crew).arrivals
  controls = controls_of(route)
  expect rows_of(score_sheet(scores_of(controls, drive(route, crew)), scoring)).map(row => row[3])
    == controls.map(control => { format.duration(to_second(arrivals[control.at.units])) })

  points = [true, false].map(follows => {
    times = run_by_steps(route, Crew { ..crew, follows_advice: follows }).arrivals
    controls.filter(control => not cancelled.has(control.at.units - 1)).sum(control => {
      off = (to_second(times[control.at.units]) - control.ideal).abs()
      if cap is some(most) and off > most { most } else { off }
    })
  })

  totals = totals_of(route, crew, scoring)
  expect totals == Totals { following: points[0], ignoring: points[1] }

  // The odometer is never blamed if it's true.
  true_totals = totals_of(route, Crew { ..crew, odometer_error: 0 }, scoring)
  expect not totals_text(true_totals).contains("odometer")
}

// 24 mph is 38.6 km/h and 25 is 40.2, so a row often gains in one zone and loses in the next.
type Close = Int where 0 <= it <= 40

fn close_speed(tenths: Close) -> Speed { Speed.units(370 + tenths) }

test "a row says that there's no gain just when its mph is no quicker than the averages" (
  first_average: Close,
  averages: List<(Step, Close)>,
  limit: Close,
  pauses: List<(Step, Brief)>,
  delay: (Step, Brief),
  odometer_error: OdometerError,
) {
  others = averages.map(((step, tenths)) => (Km.units(step), close_speed(tenths)))
  route = Route {
    length: Km.units(road_steps),
    averages: zones_of(close_speed(first_average), others),
    limits: Zones(close_speed(40 - limit)),
    pauses: stops_from(pauses),
  }

  plan = advise(route, Crew { odometer_error, delays: stops_from([delay]) })
  for index, row in rows_of(advice_sheet(route, plan, in_mph: true)) {
    mph = row[1].to_int() else panic("it's a whole number")
    expect row[5..].join("") == remark_on(route, plan[index].from.units, plan[index].to.units, mph)
  }

  expect rows_of(advice_sheet(route, plan)).all(row => row.size == 5)
}
