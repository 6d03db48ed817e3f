// The replay's controls, and what the trial crew's instruments show.
import icons { Icon }
import ../rules/format
import ../rules/replay { Waypoint }
import ../state/document
import ../state/playback
import ./instruments { Drums, LatenessGauge }

live clock = format.clock(document.rally.starts.first_start, playback.second)

pub view Dashboard() {
  <section class="dashboard dark screen-only" aria-label="Replay">
    <Transport/>
    <Instruments/>
  </section>
}

view Transport() {
  <div class="transport">
    <button
      class="play"
      aria-label={if playback.is_playing { "Pause" } else { "Play" }}
      on.click={playback.play_or_pause()}
    >
      <Icon name={if playback.is_playing { icons.pause } else { icons.play }}/>
    </button>
    <select aria-label="Replay speed" value={playback.rate} on.change={playback.set_rate(value)}>
      for rate in [1, 10, 30, 100, 300] { <option value={rate}>"{rate}×"</option> }
    </select>
    <div class="scrubbers">
      <label>
        "Time"
        <input
          type="range"
          min="0"
          max={format.whole(playback.end)}
          value={playback.second}
          aria-valuetext={@clock}
          on.input={playback.go_to_time(F64(value))}
        />
      </label>
      <label>
        "Distance"
        <input
          type="range"
          min="0"
          max={F64(document.length)}
          step="0.01"
          value={playback.place}
          aria-valuetext="{playback.place} km"
          on.input={playback.go_to_distance(value)}
        />
      </label>
    </div>
  </div>
}

view Instruments() {
  live crew = playback.crew
  live is_overnight =
    format.days_later(document.rally.starts.first_start, format.whole(playback.end)) > 0

  <dl class="instruments">
    <div><dt>"Rally clock"</dt><dd id="clock" class.overnight={@is_overnight}>{@clock}</dd></div>
    <div><dt>"Road km"</dt><dd id="road-km"><Drums km={@crew.km}/></dd></div>
    <div>
      <dt>"Odometer"</dt>
      <dd id="odometer"><Drums km={document.rally.crew.odometer_reading(@crew.km)}/></dd>
    </div>
    <div>
      <dt>"Points"</dt>
      <dd id="points">{playback.points_so_far}</dd>
      if not document.cancelled.is_empty() {
        <dd class="cancelled">"{document.cancelled.join(", ")} cancelled"</dd>
      }
    </div>
  </dl>
  <div class="verdict">
    <LatenessGauge seconds_late={@crew.seconds_late()}/>
    <p>
      <b id="lateness">{format.lateness(playback.seconds_late)}</b>
      <span id="activity">{describe(@crew, document.rally.speedometer_in_mph)}</span>
    </p>
  </div>
}

fn describe(crew: Waypoint, in_mph: Bool) -> Text {
  speed = if in_mph {
    "{crew.mph()} mph"
  } else {
    "{crew.speed.to_fixed(1).replace(".0", "")} km/h"
  }

  match crew.activity {
    :waiting => "Waiting to start"
    :keeping_pace => "Holding {speed}"
    :catching_up => "Catching up at {speed}"
    :held_back => "Held back to {speed}"
    :paused => "Stopped for a pause"
    :delayed => "Stopped by a delay"
    :finished => "Finished"
  }
}
