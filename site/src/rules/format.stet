// How times and speeds are written.
import time { TimeOfDay }
import ./units { Speed }

pub fn whole(number: F64) -> Int {
  number.round().to_int() else panic("a time or a distance is finite")
}

pub fn duration(seconds: Int) -> Text {
  (hours, minutes, rest) = (seconds / 3600, seconds / 60 % 60, (seconds % 60).zero_pad(2))
  if hours == 0 { "{minutes}:{rest}" } else { "{hours}:{minutes.zero_pad(2)}:{rest}" }
}

// How many midnights have come in some seconds after `start`.
pub fn days_later(start: TimeOfDay, seconds: Int) -> Int {
  (start.ms_since_midnight() / 1000 + seconds) / (24 * 3600)
}

// The time of day that's some seconds after `start`, and which day it is if that's a later one.
pub fn clock(start: TimeOfDay, seconds: Int) -> Text {
  then = start.plus(1s * seconds)
  days = days_later(start, seconds)
  day = if days == 0 { "" } else { " +{days}d" }
  "{then.hour.zero_pad(2)}:{then.minute.zero_pad(2)}:{then.second.zero_pad(2)}{day}"
}

pub fn speed(value: Speed) -> Text {
  if value.units % 10 == 0 { "{value.units / 10}" } else { "{value}" }
}

pub fn signed(number: Int) -> Text {
  if number > 0 { "+{number}" } else if number < 0 { "−{-number}" } else { "0" }
}

pub fn lateness(seconds: Int) -> Text {
  if seconds == 0 {
    "on time"
  } else if seconds > 0 {
    "{seconds} s late"
  } else {
    "{-seconds} s early"
  }
}

expect [0, 65, 3599, 3605].map(duration) == ["0:00", "1:05", "59:59", "1:00:05"]
expect clock(TimeOfDay { hour: 23, minute: 59, second: 0, ms: 0 }, 125) == "00:01:05 +1d"
expect speed(50) == "50" and speed(49.9) == "49.9"
expect [-3, 0, 2].map(signed) == ["−3", "0", "+2"]
expect [-3, 0, 2].map(lateness) == ["3 s early", "on time", "2 s late"]

test "a clock is written as its own day's time, and reads back as the same moment" (
  start: TimeOfDay,
  days: u8,
  drawn: u16,
) {
  from = start.hour * 3600 + start.minute * 60 + start.second
  midnight = (Int(days) + 1) * 86_400 - from
  seconds = each(0, Int(drawn), midnight - 1, midnight, midnight + drawn)

  (shown, day) = clock(start, seconds).cut(' ')
  then = TimeOfDay.parse(shown) else panic("it begins with a time")
  elapsed_days = (from + seconds - then.ms_since_midnight() / 1000) / 86_400
  expect then.ms_since_midnight() / 1000 + elapsed_days * 86_400 == from + seconds
  expect if elapsed_days == 0 { day is none } else { day == "+{elapsed_days}d" }
}
