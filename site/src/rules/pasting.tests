import ./fixtures { mark_at }

const separators: List<Text> = [" ", "   ", "\t", ",", ", ", " ,\t"]

test "a list reads back, however its lines are written" (drawn: List<(CarNumber, u32?, u8)>) {
  var text = "", marks: Marks = Map()
  for (car, seconds, style) in drawn {
    if marks.has(car) { continue }
    marks[car] = seconds.map(time => mark_at(time)) else :missed
    written = marks[car].written()
    text += "{car.zero_pad(Int(style) % 4)}{separators[Int(style) % 6]}"
    text += if style % 5 < 2 { written.replace(":", "") } else { written }
    text += ["\n", "\r\n", "\n\n", " \n \t\n ", "\t\n"][Int(style) / 6 % 5]
  }

  expect read_list(text, 150) == marks
}

test "the first line at fault refuses the list, and blank lines count toward its number" {
  (line, fault) = each(
    ("7 09:30:00", Fault.unknown_car("7")),
    ("0 09:30:00", Fault.unknown_car("0")),
    ("99999999999999999999 missed", Fault.unknown_car("99999999999999999999")),
    ("6 09:28:58", Fault.repeated_car(6)),
    ("06 092857", Fault.repeated_car(6)),
    ("2 09:61:00", Fault.bad_time(:minute)),
    ("2 093000 093001", Fault.bad_time(:form)),
    ("2,,093000", Fault.bad_time(:form)),
    ("2,", Fault.bad_time(:form)),
    ("2", Fault.form),
    ("093000", Fault.form),
    (",093000", Fault.form),
    ("+2 093000", Fault.form),
    ("2 3,093000", Fault.form),
    ("Car Time", Fault.form),
  )

  expect read_list("6, 092857\n\n1 missed\n{line}\nnonsense", 6) fails BadLine { number: 4, fault }
}

test "any text is read or refused at one of its lines" (text: Text) {
  _ = read_list(text, 6) catch bad {
    expect 1 <= bad.number <= text.lines().size
    return
  }
}
