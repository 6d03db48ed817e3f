// Short ways for tests to write a rally, and to read a sheet.
import time { TimeOfDay }
import ./marks { Mark }
import ./rally { Rally }
import ./route { Route, Stop }
import ./sheets { Sheet }
import ./starts { CarNumber }
import ./units { Km, Seconds }
import ./zones { Zones }

pub fn stops_of(stops: [(Km, Seconds)]) -> List<Stop> {
  stops.map(((at, seconds)) => Stop { at, seconds })
}

pub fn route_of(length: Km, averages: Zones, pauses: [(Km, Seconds)] = []) -> Route {
  Route { length, averages, limits: Zones(150), pauses: stops_of(pauses) }
}

pub fn set_cars(edit rally: Rally, cars: CarNumber) {
  rally.set_starts(rally.starts.with_cars(cars))
}

// The time that's some seconds after a midnight.
pub fn mark_at(seconds: Int) -> Mark {
  :time(TimeOfDay.from_ms_since_midnight(seconds.floor_mod(86_400) * 1000))
}

pub fn rows_of(sheet: Sheet) -> List<List<Text>> {
  List.filled_by(sheet.row_count(), row => sheet.columns.map(column => column.cells[row]))
}
