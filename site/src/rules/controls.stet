// A control is a place where cars are timed: a checkpoint, or the finish.
import ./crew { Leg, clocked_at }
import ./exact_time { rounds_to }
import ./route { Route }
import ./timing { ideal_seconds, unrounded_time }
import ./units { Km }

pub data Control {
  // Checkpoints are numbered in the order that a car meets them, as in "CP 2".
  label: Text,
  name: Text,
  at: Km,
  ideal: Int,
}

pub fn controls_of(route: Route) -> List<Control> {
  claim result.size == route.checkpoints.size + 1
  claim every control in result { rounds_to(unrounded_time(route, control.at), control.ideal) }

  var controls = List<Control>()
  for index, point in route.checkpoints.sorted_by(point => point.at) {
    controls.push(control_at(route, "CP {index + 1}", point.name, point.at))
  }

  controls.push(control_at(route, "Finish", "", route.length))
  controls
}

fn control_at(route: Route, label: Str, name: Str, at: Km) -> Control {
  Control { label, name, at, ideal: ideal_seconds(route, at) }
}

// How the trial crew did at a control.
pub data Score { control: Control, clocked: Int }

pub fn scores_of(controls: [Control], legs: [Leg]) -> List<Score> {
  controls.map(control => Score { control, clocked: clocked_at(legs, control.at) })
}

pub fn Score.seconds_late(self) -> Int { @clocked - @control.ideal }

// Each second costs a point, whether it's early or late.
pub fn Score.points(self) -> Int { @seconds_late().abs() }
