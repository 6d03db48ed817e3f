// Entering what happens on the day.
import widgets/toasts
import ../rules/clock_time { read_time }
import ../rules/marks { Marks, read_mark }
import ../rules/scoring { Points }
import ../rules/starts { CarNumber, Entrant }
import ./chosen
import ./document

// What can be typed for each car. A mark is at the control that's chosen.
pub type Column = crew | start | mark

pub fn text_in(column: Column, car: CarNumber) -> Text {
  match column {
    :crew => document.rally.entrant(car).crew
    :start => document.rally.entrant(car).start.map(time => "{time}") else ""
    :mark => document.rally.mark(chosen.control.at, car)?.written() else ""
  }
}

// Returns false if the text is refused. A blank one clears what's there.
pub fn enter(column: Column, car: CarNumber, typed: Str, warns: Bool) -> Bool {
  save_text(column, car, typed.trim()) catch bad {
    if warns {
      toasts.show("Car {car}: \"{typed}\" wasn't entered. {bad.reason}", kind: :warning)
    }

    return false
  }

  true
}

fn save_text(column: Column, car: CarNumber, text: Str) {
  entrant = document.rally.entrant(car)
  match column {
    :crew => set_entrant(car, Entrant { ..entrant, crew: text })
    :start => {
      start = if text.is_empty() { none } else { some(read_time(text)) }
      set_entrant(car, Entrant { ..entrant, start })
    }
    :mark if text.is_empty() => document.change(rally => rally.clear_mark(chosen.control.at, car))
    :mark => enter_marks(Map.of_pairs([(car, read_mark(text))]))
  }
}

pub fn enter_marks(marks: Marks) {
  document.change(rally => rally.enter_marks(chosen.control.at, marks))
}

pub fn set_retired(car: CarNumber, is_retired: Bool) {
  set_entrant(car, Entrant { ..document.rally.entrant(car), is_retired })
}

fn set_entrant(car: CarNumber, entrant: Entrant) {
  document.change(rally => rally.set_entrant(car, entrant))
}

pub fn set_costs(cap: Points?, missed_cost: Points) {
  document.change(rally => rally.set_costs(cap, missed_cost)) catch _ {
    toasts.show("The cap can't be more than a missed control costs.", kind: :warning)
  }
}
