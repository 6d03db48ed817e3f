// A field for each kind of number, which says what's allowed when it refuses an entry.
//
// Each holds its number in a type with no limits, or else Stet would refuse it first, with only
// "This isn't valid." Its `step` has the browser explain an entry that has too many decimals.
import widgets/toasts
import ../rules/crew { OdometerError, Percent, odometer_hint }
import ../rules/scoring { Points, points_hint }
import ../rules/starts { CarNumber, car_hint }
import ../rules/units { Distance, Km, KmPerHour, Seconds, Speed, km_hint, seconds_hint, speed_hint }

pub view KmInput(at: Km, on.enter: Km, ...input) {
  <input
    type="number"
    step="0.01"
    value={Distance(at)}
    on.change={if Km.of(value) is some(entry) { on.enter(entry) } else { refuse(km_hint) }}
    ...
  />
}

pub view SpeedInput(speed: Speed, on.enter: Speed, ...input) {
  <input
    type="number"
    step="0.1"
    value={KmPerHour(speed)}
    on.change={if Speed.of(value) is some(entry) { on.enter(entry) } else { refuse(speed_hint) }}
    ...
  />
}

pub view SecondsInput(seconds: Seconds, on.enter: Seconds) {
  <input
    type="number"
    value={Int(seconds)}
    on.change={
      if Seconds.of(value) is some(entry) { on.enter(entry) } else { refuse(seconds_hint) }
    }
  />
}

pub view CarInput(car: CarNumber, on.enter: CarNumber) {
  <input
    type="number"
    value={Int(car)}
    on.change={if CarNumber.of(value) is some(entry) { on.enter(entry) } else { refuse(car_hint) }}
  />
}

pub view OdometerInput(error: OdometerError, on.enter: OdometerError, ...input) {
  <input
    type="number"
    step="0.1"
    value={Percent(error)}
    on.change={
      if OdometerError.of(value) is some(entry) { on.enter(entry) } else { refuse(odometer_hint) }
    }
    ...
  />
}

pub view PointsInput(points: Points, on.enter: Points) {
  <input
    type="number"
    value={Int(points)}
    on.change={if Points.of(value) is some(entry) { on.enter(entry) } else { refuse(points_hint) }}
  />
}

pub view CapInput(cap: Int?, on.enter: Points?) {
  <input
    type="number"
    placeholder="None"
    value={cap}
    on.change={
      number = value else return on.enter(none)
      if Points.of(number) is some(entry) { on.enter(entry) } else { refuse(points_hint) }
    }
  />
}

fn refuse(hint: Str) { toasts.show(hint, kind: :warning) }
