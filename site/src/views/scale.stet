// Converts between distances along the road and places on the track.
import page
import ../rules/format
import ../rules/units { Distance, Km }
import ../state/document

// How far along the track a distance is drawn, in percent.
pub fn percent(km: F64) -> F64 { (km / F64(document.length) * 100_000.0).round() / 1000.0 }

// The place on the road that's nearest to a position in the window.
pub fn km_under(client_x: F64) -> Km {
  distance_across(client_x - ruler().x).clamp(0, document.length)
}

pub fn distance_across(pixels: F64) -> Distance {
  Distance.units(format.whole(pixels / ruler().width * F64(document.length.units)))
}

fn ruler() -> page.Rect { page.rect("#ruler") else panic("the ruler is always drawn") }

// The smallest round step that divides a span into no more than `most` parts.
pub fn round_step(span: Int, most: Int) -> Int {
  var power = 1
  loop {
    for step in [power, power * 2, power * 5] {
      if span <= step * most { return step }
    }

    power *= 10
  }
}

expect [7, 160, 161, 30_000].map(span => round_step(span, 16)) == [1, 10, 20, 2000]
