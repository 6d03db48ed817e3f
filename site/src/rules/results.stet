// The real cars in order, with their places.
import ./controls { Control }
import ./penalties { penalty }
import ./rally { Rally }
import ./starts { CarNumber }

// One car's points at each control, in road order, with none where it lacks an entry. A cancelled
// control has 0 for every car, so it can't come between any two.
pub data Card { car: CarNumber, is_retired: Bool, points: List<Int?>, total: Int, zeros: Int }

pub data Standing { card: Card, place: Int? }

fn card_of(rally: Rally, car: CarNumber, controls: [Control]) -> Card {
  points = controls.map(control => {
    if rally.scoring.counts(control.at) { penalty(rally, car, control) } else { some(0) }
  })

  Card {
    car,
    is_retired: rally.entrant(car).is_retired,
    points,
    total: points.sum(lost => lost else 0),
    zeros: points.count(lost => lost == 0),
  }
}

fn Card.has_gap(self) -> Bool { @points.any(lost => lost is none) }

fn Card.can_be_placed(self) -> Bool { not @is_retired and not @has_gap() }

fn Card.beats(self, other: Card) -> Bool {
  if @total != other.total { return @total < other.total }
  if @zeros != other.zeros { return @zeros > other.zeros }
  for index, lost in @points {
    if lost != other.points[index] { return (lost else 0) < (other.points[index] else 0) }
  }

  false
}

// Placed cars come first, then those that lack an entry, and then those that have retired.
fn Standing.order(self) -> (Int, Int, Int) {
  group = if @place is not none { 0 } else if @card.is_retired { 2 } else { 1 }
  (group, @place else 0, @card.car)
}

pub fn results_of(rally: Rally, controls: [Control]) -> List<Standing> {
  cards = List.filled_by(rally.starts.cars, index => card_of(rally, index + 1, controls))
  rivals = cards.filter(card => card.can_be_placed())
  standings = cards.map(card => Standing { card, place: place_among(rivals, card) })
  standings.sorted_by(standing => standing.order())
}

fn place_among(rivals: [Card], card: Card) -> Int? {
  if card.can_be_placed() { 1 + rivals.count(rival => rival.beats(card)) } else { none }
}

pub fn is_provisional(results: [Standing]) -> Bool {
  results.any(standing => standing.place is none and not standing.card.is_retired)
}
