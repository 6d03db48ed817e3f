// What a marshal enters for a car at a control.
import json { Json }
import ./clock_time { ClockTime, read_time }
import ./starts { CarNumber }

pub type Mark = time(ClockTime) | missed
pub Mark is Json

// One control's marks.
pub type Marks = Map<CarNumber, Mark>

pub fn read_mark(text: Str) -> Mark {
  if text.lower_ascii() == "missed" { :missed } else { :time(read_time(text)) }
}

pub fn Mark.written(self) -> Text {
  match self {
    :time(time) => "{time}"
    :missed => "missed"
  }
}

expect ["090445", "Missed"].map(text => read_mark(text).written()) == ["09:04:45", "missed"]
expect read_mark("miss") fails _
