// A time as a marshal writes it down, to the second and with no day.
import time { TimeOfDay }

pub type ClockTime = TimeOfDay where it.ms == 0

pub table BadTime | reason: Str {
  form            | "Write a time as 09:04:45 or 090445."
  hour            | "The hour has to be 00 to 23."
  minute          | "The minutes have to be 00 to 59."
  second          | "The seconds have to be 00 to 59."
}

pub fn read_time(text: Str) -> ClockTime {
  has_colons = text.size == 8 and text[2] == ':' and text[5] == ':'
  digits = if has_colons { text.replace(":", "") } else { "{text}" }
  if digits.size != 6 { fail BadTime.form }
  number = digits.parse_digits(10) else fail BadTime.form

  (hour, minute, second) = (number / 10_000, number / 100 % 100, number % 100)
  if hour > 23 { fail BadTime.hour }
  if minute > 59 { fail BadTime.minute }
  if second > 59 { fail BadTime.second }
  TimeOfDay { hour, minute, second, ms: 0 }
}

test "a time reads back from either way of writing it" (drawn: TimeOfDay) {
  time = TimeOfDay { ..drawn, ms: 0 }
  expect read_time("{time}") == time and read_time("{time}".replace(":", "")) == time
}

test "anything else is refused with the reason" {
  for text in [
    "", "09:28", "0928", "9:04:45", "90445", "0904450", "09:0445", "09.04.45", "+90445", "-90445",
    "09:04:4x", "09::4:45", "090:4:45", "09:04:45.0", "09 04 45", "0_0445", "missed",
  ] {
    expect read_time(text) fails BadTime.form
  }

  expect read_time("24:00:00") fails BadTime.hour
  expect read_time("096000") fails BadTime.minute
  expect read_time("09:04:60") fails BadTime.second
  expect "{read_time("235959")}" == "23:59:59" and "{read_time("000000")}" == "00:00:00"
}
