// The road seen from the side, on the track's scale. The ideal cars run in the far lane, and the
// trial crew in the near one. A car's nose marks where it is.
import ../state/document
import ../state/playback
import ./scale { percent }
import ./zoom

const paints: List<Literal> = ["#1d5c3f", "#3f72b5", "#e9e2cc", "#d9a521", "#9fb0b5", "#5a3d6b"]

pub view Scene() {
  <div class="lane scene" role="img" aria-label="The cars on the road">
    <div class="landscapes">
      for tile in 0..zoom.factor { <Landscape/> }
    </div>
    <div class="lane-body">
      for control in document.controls key control.label {
        <span
          class="post"
          class.finish={control.at == document.length}
          style.left="{percent(F64(control.at))}%"
        ></span>
      }
      for number in 1..=document.rally.starts.cars { <IdealCar number={number}/> }
      <div class="car trial" style.left="{percent(playback.crew.km)}%">
        <Roadster paint="#cf3327" number={document.rally.starts.trial_car}/>
        if playback.crew.activity == :delayed { <Excuse/> }
      </div>
    </div>
  </div>
}

// A car comes to the start line when the one ahead leaves it, and waits at the finish for the next.
view IdealCar(number: Int) {
  live starts = document.rally.starts
  live elapsed = playback.now - F64(@starts.start_of(number))
  live is_in_sight =
    -F64(@starts.interval) < @elapsed < document.run.end().ideal_time + F64(@starts.interval)

  if @is_in_sight {
    <div class="car ideal" style.left="{percent(document.run.ideal_km_after(@elapsed))}%">
      <Roadster paint={paints[(number - 1) % paints.size]} number={number}/>
    </div>
  }
}

view Excuse() {
  delay = document.rally.crew.delays.first_where(delay => delay.at == playback.place) else return

  <span class="excuse" class.leftward={percent(playback.crew.km) > 70.0}>
    if delay.name.is_blank() { "Delayed" } else { {delay.name} }
  </span>
}

view Roadster(paint: Literal, number: Int) {
  <svg viewBox="0 0 64 28">
    <circle cx="21" cy="6.5" r="3.3" fill="#efc9a0"/>
    <path d="M17.4 7a3.6 3.9 0 0 1 7.2-1.4z" fill="#5b3a1e"/>
    <path d="M31 10l-2-6" stroke="#dfeaf0" stroke-width="1.5"/>
    <path
      d="M1 17Q5 9 16 9q4 4 11 1h32q3 0 3 3v8H8z"
      fill={paint}
      stroke="#0006"
      stroke-width="0.7"
    />
    <path d="M62 11v10M42 12v4M45 12v4" stroke="#e8dcb5" stroke-width="1.2"/>
    <circle cx="32" cy="15.5" r="5.4" fill="white"/>
    <text x="32" y="18.5" font-size={if number < 100 { 8.5 } else { 6.0 }}>
      {number}
    </text>
    for x in [13, 53] {
      <circle cx={x} cy="21.5" r="5" fill="#d9d2bd" stroke="#1b1a17" stroke-width="2.6"/>
      <circle cx={x} cy="21.5" r="1.3" fill="#6d6654"/>
    }
  </svg>
}

view Landscape() {
  <svg viewBox="0 0 1200 80" preserveAspectRatio="none">
    <path
      class="peaks"
      d="M0 48l70-24 60 16 90-32 80 34 70-14 90 22 110-38 60 22 50-12 100 28 90-30 70 16 90-30 80 32 90 10v32H0z"
    />
    <path class="hills" d="M0 60q110-26 240-4t260-2 250 0 230-6 220 12v20H0z"/>
    <path class="meadow" d="M0 72q200-14 400-2t400-2 400 4v8H0z"/>
    for x in [28, 46, 62, 118, 310, 328, 470, 640, 657, 676, 860, 1010, 1028, 1120] {
      <path class="fir" d="M{x} {46 + x % 9}l6 12h-3l6 13h-18l6-13h-3z"/>
    }
  </svg>
}
