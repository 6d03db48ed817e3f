// What the claims in results.stet mean by a car's points, and by one car's being ahead of another.
import time { TimeOfDay }
import ./controls { Control }
import ./rally { Rally }
import ./results { Card, Standing }
import ./starts { CarNumber }

spec fn seconds_of(time: TimeOfDay) -> Int { time.hour * 3600 + time.minute * 60 + time.second }

spec fn due(rally: Rally, car: CarNumber, control: Control) -> Int {
  planned = seconds_of(rally.starts.first_start) + (car - 1) * rally.starts.interval
  start = if rally.entrants.get(car)?.start is some(actual) { seconds_of(actual) } else { planned }
  start + control.ideal
}

// A car that's this late arrives when the clock says `time`, and no other such moment is nearer.
pub spec fn is_seconds_late(
  rally: Rally,
  car: CarNumber,
  control: Control,
  time: TimeOfDay,
  late: Int,
) -> Bool {
  -43_200 < late <= 43_200
    and (due(rally, car, control) + late).floor_mod(86_400) == seconds_of(time)
}

pub spec fn is_points_at(rally: Rally, car: CarNumber, control: Control, points: Int?) -> Bool {
  if rally.scoring.cancelled.has(control.at) { return points == 0 }
  match rally.mark(control.at, car) {
    none => points is none
    some(:missed) => points == Int(rally.scoring.missed_cost)
    some(:time(time)) => any late: Int {
      is_seconds_late(rally, car, control, time, late)
        and points == min(late.abs(), rally.scoring.cap else late.abs())
    }
  }
}

pub spec fn is_own_card(rally: Rally, controls: [Control], card: Card) -> Bool {
  card.points.size == controls.size
    and (every index, control in controls {
      is_points_at(rally, card.car, control, card.points[index])
    })
    and card.total == card.points.sum(lost => lost else 0)
    and card.zeros == card.points.count(lost => lost == 0)
    and card.is_retired == (rally.entrants.get(card.car)?.is_retired else false)
}

pub spec fn is_complete(card: Card) -> Bool {
  not card.is_retired and every lost in card.points { lost is not none }
}

pub spec fn is_ahead(one: Card, other: Card) -> Bool {
  wins_first_difference = any index in 0..min(one.points.size, other.points.size) {
    (one.points[index] else 0) < (other.points[index] else 0)
      and every earlier in 0..index { one.points[earlier] == other.points[earlier] }
  }

  one.total < other.total
    or (one.total == other.total and one.zeros > other.zeros)
    or (one.total == other.total and one.zeros == other.zeros and wins_first_difference)
}

pub spec fn earned_place(cards: [Card], card: Card) -> Int? {
  if not is_complete(card) { return none }
  1 + cards.filter(is_complete).count(rival => is_ahead(rival, card))
}

pub spec fn is_fair(one: Standing, other: Standing) -> Bool {
  if one.place is some(first)
      and other.place is some(second)
      and one.card.total < other.card.total {
    first < second
  }
}

pub spec fn comes_before(one: Standing, other: Standing) -> Bool {
  by_number = one.card.car <= other.card.car
  match (one.place, other.place) {
    (some(first), some(second)) => first < second or (first == second and by_number)
    (some(_), none) => true
    (none, some(_)) => false
    (none, none) => if one.card.is_retired == other.card.is_retired {
      by_number
    } else {
      other.card.is_retired
    }
  }
}
