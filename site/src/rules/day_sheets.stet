// The tables for the real crews.
import ./controls { Control, cancelled_labels }
import ./rally { Rally }
import ./results { Standing, is_provisional, results_of }
import ./sheets { Column, Sheet, cancelled_text, cost_of_a_second, title_of }

// This many characters of points fit across a sheet of paper, beside a car's place, crew and total.
const characters_per_sheet = 64

// The headings name the control too, since they're all that's repeated on a second page.
pub fn marshal_sheet(rally: Rally, control: Control) -> Sheet {
  cars = rally.starts.numbers()
  blanks: List<Text> = cars.map(_ => "")

  Sheet {
    title: title_of(control),
    columns: [
      Column(:labels, "Car", cars.map(car => "{car}")),
      Column(:words, "Crew", cars.map(car => rally.entrant(car).crew)),
      Column(:figures, "Time at {control.label}", blanks),
      Column(:figures, "Notes", blanks),
    ],
    note: "{rally.name} · Write hours, minutes and seconds, or \"missed\".",
  }
}

// Controls that don't fit go on in another table, which has each car's place and total again.
pub fn results_sheets(rally: Rally, controls: [Control]) -> List<Sheet> {
  results = results_of(rally, controls)
  parts = split_to_fit(points_by_control(rally, controls, results))
  title = if is_provisional(results) { "Provisional results" } else { "Results" }
  note = results_note(rally, controls, results)
  List.filled_by(parts.size, index => Sheet {
    title: if parts.size == 1 { title } else { "{title}, part {index + 1} of {parts.size}" },
    columns: results_columns(rally, results, parts[index]),
    note,
  })
}

// Each car's points at one control, in the order of the results.
data ControlPoints { label: Text, is_cancelled: Bool, cells: List<Text> }

fn points_by_control(
  rally: Rally,
  controls: [Control],
  results: [Standing],
) -> List<ControlPoints> {
  List.filled_by(controls.size, index => {
    is_cancelled = not rally.scoring.counts(controls[index].at)
    cells: List<Text> = results.map(standing => {
      if is_cancelled { "×" } else { or_gap(standing.card.points[index]) }
    })

    ControlPoints { label: controls[index].label, is_cancelled, cells }
  })
}

// The two ways for a heading to say that its control is cancelled.
table Sign | text: Str {
  cross    | "×"
  word     | "cancelled"
}

fn ControlPoints.heading(self, sign: Sign) -> Text {
  if @is_cancelled { "{@label} {sign.text}" } else { @label }
}

// A heading can wrap, and a space goes before each column. "CP" is nearly as wide as three digits.
fn ControlPoints.width(self, sign: Sign) -> Int {
  heading = @heading(sign)
  texts = @cells + heading.split(' ').list().map(word => "{word}")
  1 + max(3, texts.map(text => text.char_count()).max() else panic("there's a heading"))
}

// This goes by the cross, so that cancelling a control never adds a table.
fn split_to_fit(take controls: List<ControlPoints>) -> List<List<ControlPoints>> {
  var parts = List<List<ControlPoints>>(), room = 0
  for control in take controls {
    width = control.width(:cross)
    if width > room {
      parts.push([])
      room = characters_per_sheet
    }

    room -= width
    parts[parts.size - 1].push(control)
  }

  parts
}

fn results_columns(rally: Rally, results: [Standing], controls: [ControlPoints]) -> List<Column> {
  has_room = controls.sum(control => control.width(:word)) <= characters_per_sheet
  sign: Sign = if has_room { :word } else { :cross }
  cars: List<Column> = [
    Column(:labels, "Place", results.map(place_of)),
    Column(:labels, "Car", results.map(standing => "{standing.card.car}")),
    Column(:words, "Crew", results.map(standing => rally.entrant(standing.card.car).crew)),
  ]

  points = controls.map(control => Column(:figures, control.heading(sign), control.cells))
  cars + points + [Column(:figures, "Total", results.map(standing => "{standing.card.total}"))]
}

fn place_of(standing: Standing) -> Text {
  if standing.card.is_retired { "Retired" } else { or_gap(standing.place) }
}

fn or_gap(number: Int?) -> Text { number.map(it => "{it}") else "–" }

fn results_note(rally: Rally, controls: [Control], results: [Standing]) -> Text {
  var sentences: List<Text> = [
    cost_of_a_second(rally.scoring),
    "A missed control costs {rally.scoring.missed_cost}.",
    cancelled_text(cancelled_labels(controls, rally.scoring)),
  ]

  if is_provisional(results) {
    sentences.push("A car that lacks an entry (–) has no place yet, and its total is so far.")
  }

  sentences.filter(sentence => not sentence.is_empty()).join(" ")
}
