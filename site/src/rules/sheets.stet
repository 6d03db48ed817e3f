// The timing tables, as rows of text that can be shown, printed or saved.
import ./advice { Advice }
import ./controls { Control, Score, Totals, total_points }
import ./crew { Crew }
import ./format
import ./route { Route }
import ./scoring { Scoring }
import ./starts { StartList }
import ./stretches { Stretch, stretches_of }
import ./timing { ideal_seconds }
import ./units { Km, Speed }

// Any more wouldn't fit across a sheet of paper.
const controls_per_sheet = 7

pub data Sheet {
  title: Text,
  headings: List<Text>,
  rows: List<List<Text>>,
  note: Text,

  // This column says what each row is about, and can wrap. Those after it are figures.
  words_column: Size = 0,

  // The last column has words too, and can wrap.
  has_remarks: Bool = false,
}

pub fn score_sheet(scores: [Score], scoring: Scoring) -> Sheet {
  var rows = List<List<Text>>()
  for score in scores {
    rows.push([
      with_name(score.control.label, score.control.name),
      "{score.control.at}",
      format.duration(score.control.ideal),
      format.duration(score.clocked),
      format.lateness(score.seconds_late()),
      if scoring.counts(score.control.at) { "{score.points(scoring)}" } else { "cancelled" },
    ])
  }

  Sheet {
    title: "The trial crew loses {total_points(scores, scoring).with_noun("point", "points")}",
    headings: ["Control", "km", "Ideal time", "Trial crew", "Error", "Points"],
    rows,
    note: "{cost_of_a_second(scoring)} Times run from the car's own start.",
  }
}

pub fn cost_of_a_second(scoring: Scoring) -> Text {
  limit = if scoring.cap is some(cap) { ", up to {cap} at each control" } else { "" }
  "Each second early or late costs a point{limit}."
}

// It's empty if no control is cancelled.
pub fn cancelled_text(labels: [Text]) -> Text {
  match labels {
    [] => ""
    [one] => "{one} is cancelled, and counts for nothing."
    else => "These are cancelled, and count for nothing: {labels.join(", ")}."
  }
}

pub fn totals_text(totals: Totals) -> Text {
  (following, ignoring) =
    (totals.following.with_noun("point", "points"), totals.ignoring.with_commas())
  both = "The trial crew loses {following} following the advice, and {ignoring} ignoring it."
  if totals.following <= totals.ignoring { return both }
  "{both} The odometer's error is the cause: the crew hurries when they're less late than they believe."
}

pub fn advice_sheet(route: Route, plan: [Advice], in_mph: Bool = false) -> Sheet {
  is_futile = plan.map(advice => in_mph and not advice.gains_in_mph(route.averages))
  has_remarks = is_futile.has(true)
  var rows = List<List<Text>>()
  for index, advice in plan {
    rows.push([
      "{advice.from} to {advice.to}",
      advice.figure(in_mph),
      format.speed(advice.limit),
      "{advice.regained.to_float().to_fixed(1)} s",
      "{advice.left.to_float().to_fixed(1)} s",
    ])

    if has_remarks {
      rows[index].push(if is_futile[index] { "No gain at this speed" } else { "" })
    }
  }

  (drive_at, limit, unit) = if in_mph {
    ("Drive at (mph)", "Limit (km/h)", "to the nearest mph that's within the limit")
  } else {
    ("Drive at", "Limit", "in km/h")
  }

  var headings: List<Text> = ["km", drive_at, limit, "Wins back", "Left to win"]
  if has_remarks { headings.push("Note") }

  var note: Text = if plan.is_empty() {
    "The crew has no lost time that it can win back. Try adding a delay."
  } else {
    "These are true speeds, {unit}. A crew can't see its odometer's error, so that isn't won back."
  }

  if in_mph {
    note += " This report's seconds and totals are for the exact km/h."
  }

  Sheet { title: "Advice for the trial crew", headings, rows, note, has_remarks }
}

pub fn room_sheet(stretches: [Stretch], top_speed: Speed) -> Sheet {
  var rows = List<List<Text>>()
  for stretch in stretches {
    spare = stretch.spare_seconds(top_speed)
    amount = "{spare.abs().to_fixed(1)} s"
    rows.push([
      "{stretch.from} to {stretch.to}",
      format.speed(stretch.average),
      format.speed(stretch.limit),
      if spare > 0.0 { amount } else if spare < 0.0 { "loses {amount}" } else { "none" },
    ])
  }

  Sheet {
    title: "Where any crew could catch up",
    headings: ["km", "Average", "Limit", "Time to gain"],
    rows,
    note: "The most that's possible within the limit, in a car that does {format.speed(top_speed)} km/h.",
  }
}

pub fn road_book(route: Route, controls: [Control]) -> Sheet {
  landmarks = route.pauses.map(pause => pause.at) + controls.map(control => control.at)
  var rows: List<List<Text>> = [road_book_row(route, controls, 0, 0)]
  for stretch in stretches_of(route, cuts: landmarks) {
    rows.push(road_book_row(route, controls, stretch.from, stretch.to))
  }

  Sheet {
    title: "Road book",
    headings: ["Instruction", "Total km", "Interval km", "Ideal time"],
    rows,
    note: "Each time is when a car arrives, before any pause at that place.",
  }
}

fn road_book_row(route: Route, controls: [Control], previous: Km, at: Km) -> List<Text> {
  var steps = List<Text>()
  if at == 0 { steps.push("Start") }
  for control in controls {
    if control.at == at { steps.push(with_name(control.label, control.name)) }
  }

  for pause in route.pauses {
    if pause.at == at { steps.push(with_name("Pause {pause.seconds} s", pause.name)) }
  }

  for zone in route.averages.list {
    if zone.from == at { steps.push("Average {format.speed(zone.speed)} km/h") }
  }

  for zone in route.limits.list {
    if zone.from == at { steps.push("Limit {format.speed(zone.speed)}") }
  }

  [steps.join(" · "), "{at}", "{at - previous}", format.duration(ideal_seconds(route, at))]
}

pub fn timetables(starts: StartList, controls: [Control]) -> List<Sheet> {
  var sheets = List<Sheet>()
  for group in controls.chunks(controls_per_sheet) { sheets.push(timetable(starts, group)) }
  sheets
}

fn timetable(starts: StartList, controls: [Control]) -> Sheet {
  var rows = List<List<Text>>()
  for car in 1..=starts.cars {
    start = starts.start_of(car)
    var row: List<Text> = ["{car}", format.clock(starts.first_start, start)]
    row += controls.map(control => format.clock(starts.first_start, start + control.ideal))
    rows.push(row)
  }

  var headings: List<Text> = ["Car", "Start"]
  headings += controls.map(control => control.label)
  places = controls.map(title_of)
  Sheet { title: "When each car is due", headings, rows, note: places.join(" · ") }
}

pub fn pace_table(route: Route, crew: Crew, step: Km) -> Sheet {
  require step > 0

  var rows = List<List<Text>>()
  for count in 1..=route.length.units.ceil_div(step.units) {
    at: Km = min(step * count, route.length)
    rows.push([
      "{at}",
      format.duration(ideal_seconds(route, at)),
      crew.odometer_reading(F64(at)).to_fixed(2),
    ])
  }

  Sheet {
    title: "Pace table",
    headings: ["km", "Ideal time", "Trial odometer"],
    rows,
    note: "A crew that reaches each odometer reading at its ideal time cancels the odometer's error.",
  }
}

pub fn title_of(control: Control) -> Text {
  "{with_name(control.label, control.name)} at {control.at} km"
}

pub fn with_name(label: Str, name: Str) -> Text {
  if name.is_blank() { label } else { "{label} ({name})" }
}
