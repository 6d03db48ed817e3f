// Where the replay has got to.
import ../rules/controls { total_points }
import ../rules/format
import ../rules/units { Km }
import ./document

// The replay stays at whichever of the two was scrubbed last, while edits change the other. A time
// is in seconds since the first car's start.
pub type Cursor = time(F64) | distance(Km)

// The sample opens partway through, so that there are cars on the road.
pub var cursor: Cursor = if document.is_first_visit { :distance(9.4) } else { :time(0.0) }
pub var is_playing = false
pub var rate = 30

live crew_start = F64(document.rally.starts.start_of(document.rally.starts.trial_car))
live last_start = F64(document.rally.starts.start_of(document.rally.starts.cars))

// When the last car is in.
pub live end = max(
  @crew_start + document.run.end().crew_time,
  @last_start + document.run.end().ideal_time,
).ceil()

pub live crew = match @cursor {
  :time(seconds) => document.run.crew_after(seconds - @crew_start)
  :distance(at) => document.run.crew_at(F64(at))
}

pub live now = match @cursor {
  :time(seconds) => min(seconds, @end)
  :distance(_) => @crew_start + @crew.crew_time
}

// The nearest place to the crew at which something can be put.
pub live place: Km = Km.units((@crew.km * 100.0).round().to_int_clamped(0, document.length.units))

pub live points_so_far = total_points(@crew.scored(document.scores), document.scoring)
pub live seconds_late = @crew.lateness_to_show(document.scores)
pub live second = format.whole(@now)

pub fn go_to_time(seconds: F64) {
  @is_playing = false
  @cursor = :time(seconds)
}

pub fn go_to_distance(at: Km) {
  @is_playing = false
  @cursor = :distance(at)
}

pub fn go_to_previous_control() {
  go_to_distance(document.controls.last_where(control => control.at < @place)?.at else 0)
}

pub fn go_to_next_control() {
  go_to_distance(
    document.controls.first_where(control => control.at > @place)?.at else document.length
  )
}

pub fn set_rate(times: Int) { @rate = times }

pub fn play_or_pause() {
  if not @is_playing and @now >= @end { @cursor = :time(0.0) }
  @is_playing = not @is_playing
}

task play {
  run while @is_playing

  var last_frame = await Window.next_frame()
  while @now < @end {
    frame = await Window.next_frame()

    // A hidden tab gets no frames, and shouldn't leap ahead when it's shown again.
    @cursor = :time(@now + min(frame - last_frame, 250.0) / 1000.0 * F64(@rate))
    last_frame = frame
  }

  @is_playing = false
}
