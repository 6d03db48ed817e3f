// Converts between distances along the road and places on the track.
import ../state/document

// How far along the track a distance is drawn, in percent.
pub fn percent(km: F64) -> F64 { (km / F64(document.length) * 100_000.0).round() / 1000.0 }

// The smallest round step that divides a span into no more than `most` parts.
pub fn round_step(span: Int, most: Int) -> Int {
  var power = 1
  loop {
    for step in [power, power * 2, power * 5] {
      if span <= step * most { return step }
    }

    power *= 10
  }
}

expect [7, 160, 161, 30_000].map(span => round_step(span, 16)) == [1, 10, 20, 2000]
