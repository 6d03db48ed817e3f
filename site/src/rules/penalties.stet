// What a marshal's entry costs a real car.
import time { TimeOfDay }
import ./controls { Control }
import ./rally { Rally }
import ./results_model { is_seconds_late }
import ./starts { CarNumber }

const day = 24 * 3600

// A clock that the page prints drops any part of a second, and so does this.
fn since_midnight(time: TimeOfDay) -> Int { time.ms_since_midnight() / 1000 }

// In seconds since some midnight. Which one makes no difference, since marshals write no day.
fn start_of(rally: Rally, car: CarNumber) -> Int {
  if rally.entrant(car).start is some(actual) { return since_midnight(actual) }
  since_midnight(rally.starts.first_start) + rally.starts.start_of(car)
}

pub fn seconds_late(rally: Rally, car: CarNumber, control: Control, time: TimeOfDay) -> Int {
  claim is_seconds_late(rally, car, control, time, result)

  after_due = (since_midnight(time) - start_of(rally, car) - control.ideal).floor_mod(day)
  if after_due > day / 2 { after_due - day } else { after_due }
}

// It's none if nothing has been entered. Whether the control is cancelled is left to the caller.
pub fn penalty(rally: Rally, car: CarNumber, control: Control) -> Int? {
  match try rally.mark(control.at, car) {
    :time(time) => rally.scoring.points_for(seconds_late(rally, car, control, time))
    :missed => Int(rally.scoring.missed_cost)
  }
}
