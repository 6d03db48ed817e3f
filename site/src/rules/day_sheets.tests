import ./controls { controls_of }
import ./units { Km }

type Checkpoints = Int where 0 <= it <= 40
type Digits = Int where 0 <= it < 4

fn points_columns(tables: [Sheet]) -> List<(Text, Text)> {
  var columns = List<(Text, Text)>()
  for sheet in tables {
    for column in sheet.columns[3..sheet.columns.size - 1] {
      columns.push((column.heading, column.cells[0]))
    }
  }

  columns
}

test "cancelling any controls adds no table, and marks just those" (
  checkpoints: Checkpoints,
  digits: Digits,
  cancelled: List<Checkpoints>,
) {
  var rally = Rally.blank()
  rally.move_finish(Km(checkpoints + 1))
  for km in 1..=checkpoints { _ = rally.add(:checkpoints, Km(km)) }
  cost = [9, 99, 999, 9999][digits]
  rally.set_costs(none, cost)
  controls = controls_of(rally.route)
  for control in controls { rally.enter_marks(control.at, Map.of_pairs([(1, :missed)])) }

  before = results_sheets(rally, controls)
  if controls.size <= 15 and cost <= 999 { expect before.size == 1 }
  for index in cancelled {
    rally.set_cancelled(controls[index % controls.size].at, true)
  }

  after = results_sheets(rally, controls)
  expect after.size <= before.size

  columns = points_columns(after)
  expect columns.size == controls.size
  for index, (heading, cell) in columns {
    label = controls[index].label
    if rally.scoring.counts(controls[index].at) {
      expect (heading, cell) == (label, "{cost}")
    } else {
      expect (heading == "{label} cancelled" or heading == "{label} ×") and cell == "×"
    }
  }
}
