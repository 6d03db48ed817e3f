// What's entered on the day, and the start list that it belongs to.
part of rally

// A car that can't be cut from the start list, because something has been entered for it.
pub data CarInUse { car: CarNumber }

pub fn Rally.entrant(self, car: CarNumber) -> Entrant { @entrants.get(car) else Entrant {} }

pub fn Rally.set_entrant(edit self, car: CarNumber, entrant: Entrant) {
  require car <= @starts.cars

  if entrant == Entrant {} { @entrants.swap_remove(car) } else { @entrants[car] = entrant }
}

pub fn Rally.set_starts(edit self, starts: StartList) {
  if @entrants.keys().max() is some(car) and car > starts.cars { fail CarInUse { car } }
  @starts = starts
}

pub fn Rally.set_cars(edit self, cars: CarNumber) { @set_starts(@starts.with_cars(cars)) }
