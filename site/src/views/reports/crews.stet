// Each car's crew, its actual start, and whether it has retired.
import ../../rules/format
import ../../state/document
import ../../state/race_day
import ./car_field { CarField }
import ./figures { CarTable }
import ./frame { Frame }

table Column    | heading: Str {
  car           | "Car"
  crew          | "Crew"
  planned_start | "Planned start"
  actual_start  | "Actual start"
  retired       | "Retired"
}

pub view Crews() {
  live starts = document.rally.starts

  <Frame>
    <CarTable
      title="Crews"
      note="A car is scored from its actual start, or else its planned one."
      columns={Column.all}
      heading_of={column => column.heading}
    >
      view cell(car, column) {
        match column {
          :car => "{car}"
          :crew => <CarField column={:crew} car={car} aria-label="Crew of car {car}"/>
          :planned_start => "{format.clock(@starts.first_start, @starts.start_of(car))}"
          :actual_start => <CarField
            column={:start}
            car={car}
            aria-label="Actual start of car {car}"
          />
          :retired => <input
            type="checkbox"
            aria-label="Car {car} has retired"
            checked={document.rally.entrant(car).is_retired}
            on.change={race_day.set_retired(car, checked)}
          />
        }
      }
    </CarTable>
  </Frame>
}
