// A control is a place where cars are timed: a checkpoint, or the finish.
import ./route { Route }
import ./timing { ideal_seconds }
import ./units { Km }

pub data Control {
  // Checkpoints are numbered in the order that a car meets them, as in "CP 2".
  label: Text,
  name: Text,
  at: Km,
  ideal: Int,
}

pub fn controls_of(route: Route) -> List<Control> {
  var controls = List<Control>()
  for index, point in route.checkpoints.sorted_by(point => point.at) {
    controls.push(control(route, "CP {index + 1}", point.name, point.at))
  }

  controls.push(control(route, "Finish", "", route.length))
  controls
}

fn control(route: Route, label: Str, name: Str, at: Km) -> Control {
  Control { label, name, at, ideal: ideal_seconds(route, at) }
}
