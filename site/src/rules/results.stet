// The real cars in order, with their places.
import ./controls { Control }
import ./penalties { penalty }
import ./rally { Rally }
import ./results_model { comes_before, earned_place, is_ahead, is_complete, is_fair, is_own_card }
import ./starts { CarNumber }

part proofs/places

// One car's points at each control, in road order, with none where it lacks an entry. A cancelled
// control has 0 for every car, so it can't come between any two.
pub data Card { car: CarNumber, is_retired: Bool, points: List<Int?>, total: Int, zeros: Int }

pub data Standing { card: Card, place: Int? }

fn card_of(rally: Rally, car: CarNumber, controls: [Control]) -> Card {
  claim result.car == car and is_own_card(rally, controls, result)

  points = controls.map(control => {
    if rally.scoring.counts(control.at) { penalty(rally, car, control) } else { some(0) }
  })

  Card {
    car,
    is_retired: rally.entrant(car).is_retired,
    points,
    total: points.sum(lost => lost else 0),
    zeros: points.count(lost => lost == 0),
  }
}

fn Card.has_gap(self) -> Bool { @points.any(lost => lost is none) }

fn Card.can_be_placed(self) -> Bool { not @is_retired and not @has_gap() }

fn Card.beats(self, other: Card) -> Bool {
  require @points.size == other.points.size
  claim result == is_ahead(self, other)

  if @total != other.total { return @total < other.total }
  if @zeros != other.zeros { return @zeros > other.zeros }
  for index, lost in @points {
    if lost != other.points[index] { return (lost else 0) < (other.points[index] else 0) }
  }

  false
}

// Placed cars come first, then those that lack an entry, and then those that have retired.
fn Standing.order(self) -> (Int, Int, Int) {
  group = if @place is not none { 0 } else if @card.is_retired { 2 } else { 1 }
  (group, @place else 0, @card.car)
}

pub fn results_of(rally: Rally, controls: [Control]) -> List<Standing> {
  // Each car is there once, with the points that its own entries earn.
  claim result.size == rally.starts.cars
  claim every car in 1..=rally.starts.cars {
    any standing in result { standing.card.car == car }
  }

  claim every standing in result { is_own_card(rally, controls, standing.card) }

  claim every standing in result {
    standing.place == earned_place(result.map(it => it.card), standing.card)
  }

  claim every index in 1..result.size { comes_before(result[index - 1], result[index]) }

  // Whatever the ties, a car with a lower total always has a better place.
  claim every one in result {
    every other in result { is_fair(one, other) }
  }

  cards = List.filled_by(rally.starts.cars, index => card_of(rally, index + 1, controls))
  standings = with_places(cards)
  spec unsorted = standings
  sorted = standings.sorted_by(standing => standing.order())
  prove every car in 1..=rally.starts.cars {
    any standing in sorted { standing.card.car == car }
  } by {
    prove unsorted[car - 1].card.car == car
    permutation_has_same_items(sorted, unsorted)
  }

  proof order_changes_no_place(sorted, unsorted)
  proof places_are_fair(sorted)
  sorted
}

fn with_places(cards: [Card]) -> List<Standing> {
  claim result.map(it => it.card) == cards
  claim every standing in result { standing.place == earned_place(cards, standing.card) }

  rivals = cards.filter(card => card.can_be_placed())
  cards.map(card => Standing { card, place: place_among(rivals, card) })
}

fn place_among(rivals: [Card], card: Card) -> Int? {
  claim result
    == if is_complete(card) { some(1 + rivals.count(rival => is_ahead(rival, card))) } else { none }

  if card.can_be_placed() { 1 + rivals.count(rival => rival.beats(card)) } else { none }
}

pub fn is_provisional(results: [Standing]) -> Bool {
  results.any(standing => standing.place is none and not standing.card.is_retired)
}
