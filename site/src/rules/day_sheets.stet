// The tables for the real crews.
import ./controls { Control, cancelled_labels }
import ./rally { Rally }
import ./results { Standing, is_provisional, results_of }
import ./sheets { Sheet, cancelled_text, cost_of_a_second, title_of }

// This many characters of points fit across a sheet of paper, beside a car's place, crew and total.
const characters_per_sheet = 64

// The headings name the control too, since they're all that's repeated on a second page.
pub fn marshal_sheet(rally: Rally, control: Control) -> Sheet {
  var rows = List<List<Text>>()
  for car in 1..=rally.starts.cars { rows.push(["{car}", rally.entrant(car).crew, "", ""]) }

  Sheet {
    title: title_of(control),
    headings: ["Car", "Crew", "Time at {control.label}", "Notes"],
    rows,
    note: "{rally.name} · Write hours, minutes and seconds, or \"missed\".",
    words_column: 1,
  }
}

data PointsColumn { heading: Text, cells: List<Text> }

// A heading can wrap, and a space goes before each column. "CP" is nearly as wide as three digits.
fn PointsColumn.width(self) -> Int {
  texts = @cells + @heading.split(' ').list().map(word => "{word}")
  1 + max(3, texts.map(text => text.char_count()).max() else panic("there's a heading"))
}

// A cancelled control's heading has the word in place of its cross, if the table has room for that.
fn headings_of(columns: [PointsColumn]) -> List<Text> {
  in_full = columns.map(column => {
    PointsColumn { ..column, heading: column.heading.replace("×", "cancelled") }
  })

  has_room = in_full.sum(column => column.width()) <= characters_per_sheet
  if has_room {
    in_full.map(column => column.heading)
  } else {
    columns.map(column => column.heading)
  }
}

// Controls that don't fit go on in another table, which has each car's place and total again.
pub fn results_sheets(rally: Rally, controls: [Control]) -> List<Sheet> {
  results = results_of(rally, controls)
  var groups = List<List<PointsColumn>>(), room = 0
  for index, control in controls {
    column = if rally.scoring.counts(control.at) {
      cells = results.map(standing => or_gap(standing.card.points[index]))
      PointsColumn { heading: control.label, cells }
    } else {
      PointsColumn { heading: "{control.label} ×", cells: results.map(_ => "×") }
    }

    if column.width() > room {
      groups.push([])
      room = characters_per_sheet
    }

    room -= column.width()
    groups[groups.size - 1].push(column)
  }

  title = if is_provisional(results) { "Provisional results" } else { "Results" }
  note = results_note(rally, controls, results)
  List.filled_by(groups.size, index => Sheet {
    title: if groups.size == 1 { title } else { "{title}, part {index + 1} of {groups.size}" },
    headings: ["Place", "Car", "Crew"] + headings_of(groups[index]) + ["Total"],
    rows: List.filled_by(results.size, row => {
      results_row(rally, results[row], groups[index].map(column => column.cells[row]))
    }),
    note,
    words_column: 2,
  })
}

fn results_row(rally: Rally, standing: Standing, points: List<Text>) -> List<Text> {
  card = standing.card
  var row: List<Text> = [if card.is_retired { "Retired" } else { or_gap(standing.place) }]
  row += ["{card.car}", rally.entrant(card.car).crew]
  row + points + ["{card.total}"]
}

fn or_gap(number: Int?) -> Text { number.map(it => "{it}") else "–" }

fn results_note(rally: Rally, controls: [Control], results: [Standing]) -> Text {
  var sentences: List<Text> = [
    cost_of_a_second(rally.scoring),
    "A missed control costs {rally.scoring.missed_cost}.",
    cancelled_text(cancelled_labels(controls, rally.scoring)),
  ]

  if is_provisional(results) {
    sentences.push("A car that lacks an entry (–) has no place yet, and its total is so far.")
  }

  sentences.filter(sentence => not sentence.is_empty()).join(" ")
}
