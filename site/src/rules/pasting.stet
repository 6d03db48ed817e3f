// Reads a list of one control's entries, with a line for each car.
import ./clock_time { BadTime }
import ./marks { Mark, Marks, read_mark }
import ./starts { CarNumber }

pub type Fault = form | bad_time(BadTime) | unknown_car(Text) | repeated_car(CarNumber)

// Lines are numbered from 1, blank ones included.
pub data BadLine { number: Int, fault: Fault }

pub fn read_list(text: Str, cars: CarNumber) -> Marks {
  claim if succeeds {
    every car, _ in result { car <= cars }
  }

  var marks: Marks = Map()
  for index, line in text.lines() {
    if line.is_blank() { continue }
    (car, mark) = read_line(line, cars, marks) catch fault {
      fail BadLine { number: index + 1, fault }
    }

    marks[car] = mark
  }

  marks
}

fn read_line(line: Str, cars: CarNumber, earlier: Marks) -> (CarNumber, Mark) {
  (number, written) = two_parts(line) else fail Fault.form
  if number.is_empty() or not number.bytes.all(byte => byte.is_digit()) { fail Fault.form }
  car = CarNumber.of(number.to_int() else 0) else fail Fault.unknown_car(number)
  if car > cars { fail Fault.unknown_car(number) }
  if earlier.has(car) { fail Fault.repeated_car(car) }
  (car, read_mark(written) catch bad { fail Fault.bad_time(bad) })
}

// They're separated by one comma or by none, and by any spaces or tabs.
fn two_parts(line: Str) -> (Text, Text)? {
  spaced = line.replace("\t", " ")
  (first, some(second)) = spaced.trim().cut(if line.has(',') { ',' } else { ' ' }) else return none
  (first.trim(), second.trim())
}

pub fn BadLine.message(self) -> Text {
  reason = match @fault {
    :form => "It needs a car's number, and then its time or \"missed\"."
    :bad_time(bad) => "{bad.reason}"
    :unknown_car(number) => "There's no car {number}."
    :repeated_car(car) => "Car {car} is given twice."
  }

  "The list was refused because of line {@number}. {reason}"
}
