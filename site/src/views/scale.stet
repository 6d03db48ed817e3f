// Converts between distances along the road and places on the track.
import page
import ../rules/units { Km }
import ../state/document

// How far along the track a distance is drawn, in percent.
pub fn percent(km: F64) -> F64 { (km / F64(document.length) * 100_000.0).round() / 1000.0 }

// The place on the road that's nearest to a position in the window.
pub fn km_under(client_x: F64) -> Km {
  ruler = page.rect("#ruler") else panic("the ruler is always drawn")
  steps = document.length.units
  Km.units(((client_x - ruler.x) / ruler.width * F64(steps)).round().to_int_clamped(0, steps))
}

// The smallest round step that divides a span into no more than `most` parts.
pub fn round_step(span: Int, most: Int) -> Int {
  var power = 1
  loop {
    for step in [power, power * 2, power * 5] {
      if span <= step * most { return step }
    }

    power *= 10
  }
}

expect [7, 160, 161, 30_000].map(span => round_step(span, 16)) == [1, 10, 20, 2000]
