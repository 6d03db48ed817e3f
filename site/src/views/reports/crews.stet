// Each car's crew, its actual start, and whether it has retired.
import ../../rules/format
import ../../state/document
import ../../state/race_day
import ./car_field { CarField }
import ./figures { CarTable }

pub view Crews() {
  live starts = document.rally.starts

  <CarTable
    title="Crews"
    note="A car is scored from its actual start, or else its planned one."
    headings={["Car", "Crew", "Planned start", "Actual start", "Retired"]}
  >
    view cell(car, heading) {
      match heading {
        "Car" => "{car}"
        "Crew" => <CarField column={:crew} car={car} aria-label="Crew of car {car}"/>
        "Planned start" => "{format.clock(@starts.first_start, @starts.start_of(car))}"
        "Actual start" => <CarField
          column={:start}
          car={car}
          aria-label="Actual start of car {car}"
        />
        else => <input
          type="checkbox"
          aria-label="Car {car} has retired"
          checked={document.rally.entrant(car).is_retired}
          on.change={race_day.set_retired(car, checked)}
        />
      }
    }
  </CarTable>
}
