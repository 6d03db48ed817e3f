// Who sets off when.
import json { Json }
import time { TimeOfDay }
import ./clock_time { ClockTime }
import ./units { Seconds }

pub type CarNumber = Int where 1 <= it <= 150
pub const car_hint = "Enter a number from 1 to 150."

pub data StartList is Json {
  first_start: TimeOfDay = TimeOfDay { hour: 9, minute: 0, second: 0, ms: 0 },
  interval: Seconds = 60,
  cars: CarNumber = 6,

  // The trial crew starts beside this car, and is scored against it.
  trial_car: CarNumber = 3,
} where trial_car <= cars

pub fn StartList.numbers(self) -> List<CarNumber> { List.filled_by(@cars, index => index + 1) }

// The seconds from the first car's start to this one's.
pub fn StartList.start_of(self, car: Int) -> Int { (car - 1) * @interval }

pub fn StartList.with_cars(self, cars: CarNumber) -> StartList {
  StartList { ..self, cars, trial_car: min(@trial_car, cars) }
}

// What's entered for a car, apart from its times. `start` is when it actually set off.
pub data Entrant is Json { crew: Text = "", start: ClockTime? = none, is_retired: Bool = false }
