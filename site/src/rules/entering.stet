// What's entered on the day, and the start list that it belongs to.
part of rally

// A car that can't be cut from the start list, because something has been entered for it.
pub data CarInUse { car: CarNumber }

pub data CapAboveMissedCost {}

pub fn Rally.set_costs(edit self, cap: Points?, missed_cost: Points) {
  claim fails == (cap is some(most) and most > missed_cost)
  claim if fails { identical(self, old self) }
  claim if succeeds { (@scoring.cap, @scoring.missed_cost) == (cap, missed_cost) }
  claim (@marks, @entrants, @scoring.cancelled) == old (@marks, @entrants, @scoring.cancelled)
  claim keeps_the_plan(old self, self)

  if cap is some(most) and most > missed_cost { fail CapAboveMissedCost {} }
  @scoring = Scoring { ..@scoring, cap, missed_cost }
}

pub fn Rally.set_cancelled(edit self, at: Km, is_cancelled: Bool) {
  require @route.has_control(at)
  claim every other: Km {
    @scoring.counts(other)
      == if other == at { not is_cancelled } else { old @scoring.counts(other) }
  }

  claim (@marks, @entrants) == old (@marks, @entrants)
  claim (@scoring.cap, @scoring.missed_cost) == old (@scoring.cap, @scoring.missed_cost)
  claim keeps_the_plan(old self, self)

  if is_cancelled { @scoring.cancelled.add(at) } else { @scoring.cancelled.swap_remove(at) }
}

pub fn Rally.entrant(self, car: CarNumber) -> Entrant { @entrants.get(car) else Entrant {} }

pub fn Rally.set_entrant(edit self, car: CarNumber, entrant: Entrant) {
  require car <= @starts.cars
  claim every other: CarNumber {
    @entrant(other) == if other == car { entrant } else { old @entrant(other) }
  }

  claim (@marks, @scoring) == old (@marks, @scoring)
  claim keeps_the_plan(old self, self)

  if entrant == Entrant {} { @entrants.swap_remove(car) } else { @entrants[car] = entrant }
}

pub fn Rally.mark(self, at: Km, car: CarNumber) -> Mark? { (try @marks.get(at)).get(car) }

// Replaces the entries of these cars only.
pub fn Rally.enter_marks(edit self, at: Km, marks: Marks) {
  require @route.has_control(at), marks.all((car, _) => car <= @starts.cars)
  claim every place: Km {
    every car: CarNumber {
      @mark(place, car)
        == if place == at and marks.has(car) { marks.get(car) } else { old @mark(place, car) }
    }
  }

  claim (@entrants, @scoring) == old (@entrants, @scoring)
  claim keeps_the_plan(old self, self)

  if not marks.is_empty() { add_marks(edit @marks.get_or_insert(at, Map()), marks) }
}

fn add_marks(edit marks: Marks, added: Marks) {
  claim every car: CarNumber {
    marks.get(car) == if added.has(car) { added.get(car) } else { (old marks).get(car) }
  }

  for car, mark in added { marks[car] = mark }
}

pub fn Rally.clear_mark(edit self, at: Km, car: CarNumber) {
  claim every place: Km {
    every other: CarNumber {
      @mark(place, other)
        == if (place, other) == (at, car) { none } else { old @mark(place, other) }
    }
  }

  claim (@entrants, @scoring) == old (@entrants, @scoring)
  claim keeps_the_plan(old self, self)

  if edit @marks.get(at) is some(marks) {
    marks.swap_remove(car)
    if marks.is_empty() { @marks.swap_remove(at) }
  }
}

fn Rally.has_marks(self, at: Km) -> Bool { @marks.get(at) is some(marks) and not marks.is_empty() }

// Takes a control's entries along to its new place, and its cancelling too.
fn move_control(edit marks: Map<Km, Marks>, edit cancelled: Set<Km>, from: Km, to: Km) {
  if cancelled.swap_remove(from) { cancelled.add(to) }
  if marks.swap_remove(from) is some(moved) { marks[to] = moved }
}

fn Rally.is_in_use(self, car: CarNumber) -> Bool {
  @entrants.has(car) or @marks.any((_, marks) => marks.has(car))
}

pub fn Rally.set_starts(edit self, starts: StartList) {
  claim fails == any car: CarNumber {
    car > starts.cars and (old @entrants.has(car) or any at: Km { old @mark(at, car) is not none })
  }

  claim if fails { identical(self, old self) } else { @starts == starts }
  claim (@route, @crew) == old (@route, @crew) and keeps_the_day(old self, self)

  for car in reverse starts.cars + 1..=@starts.cars {
    if @is_in_use(car) { fail CarInUse { car } }
  }

  @starts = starts
}
