// The two charts under the lanes. Each is drawn in its own units, and stretched to fit its lane.
import ../rules/controls { Score }
import ../rules/format
import ../rules/stacking { Span, rows_for }
import ../rules/stretches { Stretch }
import ../rules/units { Km, Speed }
import ../state/document
import ./scale { percent }
import ./spacing { span_around, text_width }

data Axis { low: F64, high: F64 }

// Leaves room above and below the values, for their labels.
fn Axis.around(values: [F64]) -> Axis {
  var low = values[0], high = values[0]
  for value in values { (low, high) = (min(low, value), max(high, value)) }
  spread = max(high - low, 5.0)
  Axis { low: low - spread * 0.2, high: high + spread * 0.35 }
}

fn Axis.percent(self, value: F64) -> F64 { (value - @low) / (@high - @low) * 100.0 }

view Plot(axis: Axis, label: Str, children: view()) {
  <svg
    viewBox="0 {-axis.high} {F64(document.length)} {axis.high - axis.low}"
    preserveAspectRatio="none"
    role="img"
    aria-label={label}
  >
    <g transform="scale(1 -1)">children()</g>
  </svg>
}

pub view SpeedChart() {
  live axis =
    Axis.around(document.stretches.flat_map(stretch => [F64(stretch.average), F64(stretch.limit)]))
  live in_mph = document.rally.speedometer_in_mph

  <div class="lane chart speeds">
    <div class="lane-title">
      "Catching up"
      <small class="key-limit">"Speed limit"</small>
      <small class="key-advice">
        if @in_mph { "Advised (mph)" } else { "Advised speed" }
      </small>
      <small class="key-room">"Room to hurry"</small>
      <small class="key-average">"Set average"</small>
    </div>
    <div class="lane-body">
      <Plot axis={@axis} label="The speeds at which a crew could catch up">
        for stretch in document.stretches key stretch.from { <Room stretch={stretch}/> }
        <polyline class="limit" points={steps(stretch => stretch.limit)}/>
        <polyline class="average" points={steps(stretch => stretch.average)}/>
        for advice in document.advice key advice.from {
          <polyline class="advice" points={level(advice.from, advice.to, advice.speed)}/>
        }
      </Plot>
      for advice in document.advice key advice.from {
        <span
          class="advised"
          style.left="{percent(F64(advice.from))}%"
          style.width="{percent(F64(advice.to - advice.from))}%"
          style.bottom="{@axis.percent(F64(advice.speed))}%"
        >
          <b>{advice.figure(@in_mph)}</b>
        </span>
      }
    </div>
  </div>
}

view Room(stretch: Stretch) {
  fastest = stretch.fastest(document.rally.crew.top_speed)
  average = level(stretch.from, stretch.to, stretch.average)

  if stretch.is_too_fast() {
    <polygon class="too-fast" points="{average} {level(stretch.to, stretch.from, stretch.limit)}"/>
  } else if fastest > stretch.average {
    <polygon class="room" points="{average} {level(stretch.to, stretch.from, fastest)}"/>
  }
}

fn level(from: Km, to: Km, speed: Speed) -> Text {
  "{from},{format.speed(speed)} {to},{format.speed(speed)}"
}

fn steps(speed_of: fn(Stretch) -> Speed) -> Text {
  document.stretches.map(stretch => level(stretch.from, stretch.to, speed_of(stretch))).join(" ")
}

// The sizes here are those in charts.css.
fn figure_span(score: Score) -> Span {
  span_around(score.control.at, text_width(format.signed(score.seconds_late()), 0.72) + 0.5)
}

// There's one row of figures. The largest go in first, and those that don't fit are left out.
fn places_with_figures(scores: [Score]) -> Set<Km> {
  largest_first = scores.sorted_by(score => -score.seconds_late().abs())
  var places = Set<Km>()
  for index, row in rows_for(largest_first.map(figure_span)) {
    if row == 0 { places.add(largest_first[index].control.at) }
  }

  places
}

pub view LatenessChart() {
  live figured = places_with_figures(document.scores)
  live waypoints = document.run.waypoints
  live axis = Axis.around(@waypoints.map(point => point.seconds_late()))
  live line =
    @waypoints.map(point => "{point.km.to_fixed(3)},{point.seconds_late().to_fixed(2)}").join(" ")

  <div class="lane chart lateness">
    <div class="lane-title">
      "Seconds late"
      <small class="key-crew">"Trial crew"</small>
      <small class="key-average">"Ideal time"</small>
    </div>
    <div class="lane-body">
      <Plot axis={@axis} label="How late the trial crew is along the road">
        <polygon class="gap" points="{@line} {document.length},0"/>
        <polyline class="average" points="0,0 {document.length},0"/>
        <polyline class="crew" points={@line}/>
      </Plot>
      for score in document.scores key score.control.label {
        late = score.seconds_late()
        <span
          class="score"
          style.left="{percent(F64(score.control.at))}%"
          style.bottom="{@axis.percent(F64(late))}%"
        >
          if @figured.has(score.control.at) { <b>{format.signed(late)}</b> }
        </span>
      }
    </div>
  </div>
}
