// The dials on the dashboard.

// The needle is against its stop when the crew is this many seconds out.
const full_scale = 60.0
const widest_angle = 75.0

// A mechanical trip meter, with a drum for each digit. The hundredths are in red.
pub view Drums(km: F64) {
  live digits = km.to_fixed(2).pad_start(5, fill: '0')

  <span class="drums" role="img" aria-label="{km.to_fixed(2)} km">
    for index in 0..@digits.size {
      if @digits[index] != '.' {
        <span class.fraction={index >= @digits.size - 2}>{@digits[index..index + 1]}</span>
      }
    }
  </span>
}

// The scale is widest near zero, where single seconds matter.
fn needle_angle(seconds_late: F64) -> F64 {
  angle = (min(seconds_late.abs(), full_scale) / full_scale).sqrt() * widest_angle
  if seconds_late < 0.0 { -angle } else { angle }
}

pub view LatenessGauge(seconds_late: F64) {
  <svg class="gauge" viewBox="-56 -56 112 66" aria-hidden="true">
    <path class="face" d="M-54 8V0a54 54 0 0 1 108 0v8z"/>
    <path class="on-time" d="M-7.7 -45.4a46 46 0 0 1 15.4 0"/>
    for seconds in [-60, -30, -15, -5, 0, 5, 15, 30, 60] {
      <path class="graduation" d="M0 -49v7" transform="rotate({needle_angle(F64(seconds))})"/>
    }
    <text x="-28" y="2">"EARLY"</text>
    <text x="28" y="2">"LATE"</text>
    <path
      class="needle"
      d="M-2 4L0 -47L2 4z"
      transform="rotate({needle_angle(seconds_late).round()})"
    />
    <circle r="4"/>
  </svg>
}
