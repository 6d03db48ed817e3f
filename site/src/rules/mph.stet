// Speeds in whole miles an hour, for a crew whose speedometer shows nothing else.
import ./format
import ./units { Speed }

pub const mm_per_mile = 1_609_344
const mm_per_tenth_of_km = 100_000

pub fn nearest_mph(km_per_hour: F64) -> Int {
  format.whole(km_per_hour * 1_000_000.0 / F64(mm_per_mile))
}

// How much faster some mph are than a speed in km/h, in millimeters an hour.
pub spec fn excess(mph: Int, speed: Speed) -> Int { mph * 1_609_344 - speed.units * 100_000 }

// The nearest whole mph, unless that would tell the crew to break the limit.
pub fn legal_mph(speed: Speed, limit: Speed) -> Int {
  claim excess(result, limit) <= 0

  // No other legal figure is nearer.
  claim every other: Int {
    if excess(other, limit) <= 0 { excess(result, speed).abs() <= excess(other, speed).abs() }
  }

  nearest = (speed.units * mm_per_tenth_of_km + mm_per_mile / 2) / mm_per_mile
  min(nearest, limit.units * mm_per_tenth_of_km / mm_per_mile)
}
