// How times and speeds are written.
import time { TimeOfDay }
import ./units { Speed }

pub fn whole(number: F64) -> Int {
  number.round().to_int() else panic("a time or a distance is finite")
}

pub fn duration(seconds: Int) -> Text {
  (hours, minutes, rest) = (seconds / 3600, seconds / 60 % 60, (seconds % 60).zero_pad(2))
  if hours == 0 { "{minutes}:{rest}" } else { "{hours}:{minutes.zero_pad(2)}:{rest}" }
}

// The time of day that's some seconds after `start`.
pub fn clock(start: TimeOfDay, seconds: Int) -> Text {
  then = start.plus(1s * seconds)
  "{then.hour.zero_pad(2)}:{then.minute.zero_pad(2)}:{then.second.zero_pad(2)}"
}

pub fn speed(value: Speed) -> Text {
  if value.units % 10 == 0 { "{value.units / 10}" } else { "{value}" }
}

pub fn signed(number: Int) -> Text {
  if number > 0 { "+{number}" } else if number < 0 { "−{-number}" } else { "0" }
}

pub fn lateness(seconds: Int) -> Text {
  if seconds == 0 {
    "on time"
  } else if seconds > 0 {
    "{seconds} s late"
  } else {
    "{-seconds} s early"
  }
}

expect [0, 65, 3599, 3605].map(duration) == ["0:00", "1:05", "59:59", "1:00:05"]
expect clock(TimeOfDay { hour: 23, minute: 59, second: 0, ms: 0 }, 125) == "00:01:05"
expect speed(50) == "50" and speed(49.9) == "49.9"
expect [-3, 0, 2].map(signed) == ["−3", "0", "+2"]
expect [-3, 0, 2].map(lateness) == ["3 s early", "on time", "2 s late"]
