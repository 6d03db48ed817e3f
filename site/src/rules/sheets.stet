// The timing tables, as columns of text that can be shown, printed or saved.
import ./advice { Advice }
import ./controls { Control, Score, Totals, total_points }
import ./crew { Crew }
import ./format
import ./route { Route }
import ./scoring { Scoring }
import ./starts { StartList }
import ./stretches { Stretch, stretches_of }
import ./timing { ideal_seconds }
import ./units { Km, Speed }

// Any more wouldn't fit across a sheet of paper.
const controls_per_sheet = 7

// Words can wrap, and figures line up on the right. Labels do neither.
pub type Kind = labels | words | figures

pub data Column { kind: Kind, heading: Text, cells: List<Text> }

pub fn Column.new(kind: Kind, heading: Str, take cells: List<Text>) -> Column {
  Column { kind, heading, cells }
}

pub data Sheet { title: Text, columns: List<Column>, note: Text }
  where columns.size > 0 and columns.all(column => column.cells.size == columns[0].cells.size)

pub fn Sheet.row_count(self) -> Size { @columns[0].cells.size }

pub fn score_sheet(scores: [Score], scoring: Scoring) -> Sheet {
  controls = scores.map(score => score.control)
  points = scores.map(score => {
    if scoring.counts(score.control.at) { "{score.points(scoring)}" } else { "cancelled" }
  })

  Sheet {
    title: "The trial crew loses {total_points(scores, scoring).with_noun("point", "points")}",
    columns: [
      Column(:words, "Control", controls.map(control => with_name(control.label, control.name))),
      Column(:figures, "km", controls.map(control => "{control.at}")),
      Column(:figures, "Ideal time", controls.map(control => format.duration(control.ideal))),
      Column(:figures, "Trial crew", scores.map(score => format.duration(score.clocked))),
      Column(:figures, "Error", scores.map(score => format.lateness(score.seconds_late()))),
      Column(:figures, "Points", points),
    ],
    note: "{cost_of_a_second(scoring)} Times run from the car's own start.",
  }
}

pub fn cost_of_a_second(scoring: Scoring) -> Text {
  limit = if scoring.cap is some(cap) { ", up to {cap} at each control" } else { "" }
  "Each second early or late costs a point{limit}."
}

// It's empty if no control is cancelled.
pub fn cancelled_text(labels: [Text]) -> Text {
  match labels {
    [] => ""
    [one] => "{one} is cancelled, and counts for nothing."
    else => "These are cancelled, and count for nothing: {labels.join(", ")}."
  }
}

pub fn totals_text(totals: Totals) -> Text {
  (following, ignoring) =
    (totals.following.with_noun("point", "points"), totals.ignoring.with_commas())
  both = "The trial crew loses {following} following the advice, and {ignoring} ignoring it."
  if totals.following <= totals.ignoring { return both }
  "{both} The odometer's error is the cause: the crew hurries when they're less late than they believe."
}

pub fn advice_sheet(route: Route, plan: [Advice], in_mph: Bool = false) -> Sheet {
  title = "Advice for the trial crew"
  speeds = plan.map(advice => advice.figure(in_mph))
  if in_mph {
    Sheet {
      title,
      columns: advice_columns(plan, Column(:figures, "Drive at (mph)", speeds), "Limit (km/h)")
        + no_gain_notes(route, plan),
      note: advice_note(plan, "to the nearest mph that's within the limit")
        + " This report's seconds and totals are for the exact km/h.",
    }
  } else {
    Sheet {
      title,
      columns: advice_columns(plan, Column(:figures, "Drive at", speeds), "Limit"),
      note: advice_note(plan, "in km/h"),
    }
  }
}

fn advice_columns(plan: [Advice], take speeds: Column, limit_heading: Str) -> List<Column> {
  [
    Column(:words, "km", plan.map(advice => "{advice.from} to {advice.to}")),
    speeds,
    Column(:figures, limit_heading, plan.map(advice => format.speed(advice.limit))),
    Column(:figures, "Wins back", plan.map(advice => "{advice.regained.to_float().to_fixed(1)} s")),
    Column(:figures, "Left to win", plan.map(advice => "{advice.left.to_float().to_fixed(1)} s")),
  ]
}

// There's no such column if every row's mph gains time.
fn no_gain_notes(route: Route, plan: [Advice]) -> List<Column> {
  notes: List<Text> = plan.map(advice => {
    if advice.gains_in_mph(route.averages) { "" } else { "No gain at this speed" }
  })

  if notes.all(note => note.is_empty()) { [] } else { [Column(:words, "Note", notes)] }
}

fn advice_note(plan: [Advice], unit: Str) -> Text {
  if plan.is_empty() {
    return "The crew has no lost time that it can win back. Try adding a delay."
  }

  "These are true speeds, {unit}. A crew can't see its odometer's error, so that isn't won back."
}

pub fn room_sheet(stretches: [Stretch], top_speed: Speed) -> Sheet {
  gains = stretches.map(stretch => {
    spare = stretch.spare_seconds(top_speed)
    amount = "{spare.abs().to_fixed(1)} s"
    if spare > 0.0 { amount } else if spare < 0.0 { "loses {amount}" } else { "none" }
  })

  Sheet {
    title: "Where any crew could catch up",
    columns: [
      Column(:words, "km", stretches.map(stretch => "{stretch.from} to {stretch.to}")),
      Column(:figures, "Average", stretches.map(stretch => format.speed(stretch.average))),
      Column(:figures, "Limit", stretches.map(stretch => format.speed(stretch.limit))),
      Column(:figures, "Time to gain", gains),
    ],
    note: "The most that's possible within the limit, in a car that does {format.speed(top_speed)} km/h.",
  }
}

pub fn road_book(route: Route, controls: [Control]) -> Sheet {
  landmarks = route.pauses.map(pause => pause.at) + controls.map(control => control.at)
  stretches = stretches_of(route, cuts: landmarks)
  places: List<Km> = [Km(0)] + stretches.map(stretch => stretch.to)
  intervals: List<Km> = [Km(0)] + stretches.map(stretch => Km(stretch.to - stretch.from))

  Sheet {
    title: "Road book",
    columns: [
      Column(:words, "Instruction", places.map(at => instruction(route, controls, at))),
      Column(:figures, "Total km", places.map(at => "{at}")),
      Column(:figures, "Interval km", intervals.map(interval => "{interval}")),
      ideal_times(route, places),
    ],
    note: "Each time is when a car arrives, before any pause at that place.",
  }
}

fn ideal_times(route: Route, places: [Km]) -> Column {
  Column(:figures, "Ideal time", places.map(at => format.duration(ideal_seconds(route, at))))
}

fn instruction(route: Route, controls: [Control], at: Km) -> Text {
  var steps = List<Text>()
  if at == 0 { steps.push("Start") }
  for control in controls {
    if control.at == at { steps.push(with_name(control.label, control.name)) }
  }

  for pause in route.pauses {
    if pause.at == at { steps.push(with_name("Pause {pause.seconds} s", pause.name)) }
  }

  for zone in route.averages.list {
    if zone.from == at { steps.push("Average {format.speed(zone.speed)} km/h") }
  }

  for zone in route.limits.list {
    if zone.from == at { steps.push("Limit {format.speed(zone.speed)}") }
  }

  steps.join(" · ")
}

pub fn timetables(starts: StartList, controls: [Control]) -> List<Sheet> {
  var sheets = List<Sheet>()
  for group in controls.chunks(controls_per_sheet) { sheets.push(timetable(starts, group)) }
  sheets
}

fn timetable(starts: StartList, controls: [Control]) -> Sheet {
  var columns: List<Column> = [
    Column(:words, "Car", starts.numbers().map(car => "{car}")),
    times_of_day(starts, "Start", 0),
  ]

  columns += controls.map(control => times_of_day(starts, control.label, control.ideal))
  Sheet { title: "When each car is due", columns, note: controls.map(title_of).join(" · ") }
}

// What the clock shows when each car has been running for some seconds.
fn times_of_day(starts: StartList, heading: Str, seconds: Int) -> Column {
  times = starts.numbers().map(car => starts.start_of(car) + seconds)
  Column(:figures, heading, times.map(time => format.clock(starts.first_start, time)))
}

pub fn pace_table(route: Route, crew: Crew, step: Km) -> Sheet {
  require step > 0

  count = route.length.units.ceil_div(step.units)
  places: List<Km> = List.filled_by(count, index => min(step * (index + 1), route.length))
  readings = places.map(at => crew.odometer_reading(F64(at)).to_fixed(2))

  Sheet {
    title: "Pace table",
    columns: [
      Column(:words, "km", places.map(at => "{at}")),
      ideal_times(route, places),
      Column(:figures, "Trial odometer", readings),
    ],
    note: "A crew that reaches each odometer reading at its ideal time cancels the odometer's error.",
  }
}

pub fn title_of(control: Control) -> Text {
  "{with_name(control.label, control.name)} at {control.at} km"
}

pub fn with_name(label: Str, name: Str) -> Text {
  if name.is_blank() { label } else { "{label} ({name})" }
}
