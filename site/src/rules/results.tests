import random
import time { TimeOfDay }
import ./controls { controls_of }
import ./fixtures { mark_at }
import ./marks { Mark }
import ./scoring { Points }
import ./starts { Entrant, StartList }
import ./units { Km, Seconds }

// Six cars and four controls, which are due 160, 320, 480 and 800 seconds after the start. Their
// errors are mostly a second or two, so that there are ties of every kind.
const ideal_times = [160, 320, 480, 800]
const control_places: List<Km> = [2, 4, 6, 10]
const errors = [0, 0, 0, 1, -1, 1, -1, 2, -2, 0, 1, 3, 43_200, -43_199]
const gap = 14
const missed = 15

type Car = Int where 1 <= it <= 6
type Post = Int where 0 <= it < 4
type Few = Int where 1 <= it <= 3

// Scores the cars from the errors that their times were made from, and sorts them by one key.
fn by_hand(drawn: [List<Int>], retired: Car?, counting: [Int], cap: Int, cost: Int) -> List<Text> {
  var placed = List<((Int, Int, List<Int>), Int)>(), waiting = List<Text>(), out = List<Text>()
  for car in 1..=6 {
    row = counting.map(post => drawn[car - 1][post])
    points = row
      .filter(choice => choice != gap)
      .map(choice => if choice == missed { cost } else { min(errors[choice].abs(), cap) })
    if retired == car {
      out.push("0 {car} {points.sum()}")
    } else if row.has(gap) {
      waiting.push("0 {car} {points.sum()}")
    } else {
      placed.push(((points.sum(), points.count(lost => lost > 0), points), car))
    }
  }

  placed.sort()
  var lines = List<Text>(), place = 0
  for index, (key, car) in placed {
    if index == 0 or key != placed[index - 1].0 { place = index + 1 }
    lines.push("{place} {car} {key.0}")
  }

  lines + waiting + out + if waiting.is_empty() { List<Text>() } else { ["provisional"] }
}

test "the results agree with scoring by hand" (
  seed: u32,
  first_start: TimeOfDay,
  interval: Seconds,
  actual_start: (Car, u32),
  retired: Car?,
  cancelled: (Post?, Post?),
  cap: Few?,
  above_cap: Few,
) {
  var rally = Rally.blank()
  for index in [2, 0, 1] { _ = rally.add(:checkpoints, control_places[index]) }
  rally.set_starts(StartList { first_start, interval })
  cost = (cap else 1) + above_cap - 1
  rally.set_costs(cap.map(most => Points(most)), cost)
  counting = [0, 1, 2, 3].filter(post => cancelled.0 != post and cancelled.1 != post)
  for post, at in control_places { rally.set_cancelled(at, not counting.has(post)) }

  choices = each(5, 12, 16)
  var rng = random.new(seed)
  drawn = List.filled_by(6, _ => List.filled_by(4, _ => rng.below(choices)))
  for car in 1..=6 {
    var start = first_start.ms_since_midnight() / 1000 + (car - 1) * interval
    var entrant = Entrant { is_retired: retired == car }
    if car == actual_start.0 {
      start = Int(actual_start.1) % 86_400
      entrant.start = TimeOfDay.from_ms_since_midnight(start * 1000)
    }

    rally.set_entrant(car, entrant)
    for post, choice in drawn[car - 1] {
      if choice == gap { continue }
      mark: Mark = if choice == missed {
        :missed
      } else {
        mark_at(start + ideal_times[post] + errors[choice])
      }

      rally.enter_marks(control_places[post], Map.of_pairs([(car, mark)]))
    }
  }

  results = results_of(rally, controls_of(rally.route))
  var lines = results.map(it => "{it.place else 0} {it.card.car} {it.card.total}")
  if is_provisional(results) { lines.push("provisional") }
  expect lines == by_hand(drawn, retired, counting, cap else 43_200, cost)
}
