// The distance track: a stack of lanes that share one scale.
import browser
import icons { Icon }
import ../rules/rally { Lane }
import ../rules/units { Km }
import ../state/document
import ../state/editor
import ../state/playback
import ./charts { LatenessChart, SpeedChart }
import ./gesture { Gesture }
import ./lanes { LaneItems }
import ./scale { km_under, percent, round_step }
import ./scene { Scene }
import ./spacing
import ./zoom { ZoomButtons }

pub view Track() {
  <section class="track panel" aria-label="Distance track">
    <div class="scroller" id="scroller">
      <div class="lanes" id="lanes" style.--zoom={zoom.factor} on.focusin={zoom.show_focus()}>
        <Overlay/>
        <Scene/>
        <Ruler/>
        for lane in Lane.all { <EditableLane lane={lane}/> }
        <SpeedChart/>
        <LatenessChart/>
      </div>
    </div>
  </section>
}

// The lines that run down through every lane.
view Overlay() {
  <div class="overlay">
    for control in document.controls key control.label {
      <div class="guide" style.left="{percent(F64(control.at))}%"></div>
    }
    <div class="playhead" style.left="{percent(playback.crew.km)}%"></div>
  </div>
}

view Ruler() {
  var pointer = Gesture()
  live step = round_step(document.length.units, 16 * zoom.factor)

  fn scrub(event: PointerEvent) { playback.go_to_distance(km_under(event.client_x)) }

  fn follow(event: PointerEvent) {
    _ = @pointer.move(event)
    if @pointer.is_held { scrub(event) }
  }

  <div class="lane ruler">
    <div class="lane-title" id="ruler-title">"km"<ZoomButtons/></div>
    <div
      class="lane-body"
      id="ruler"
      on.mount={spacing.watch_ruler(element)}
      on.pointerdown={
        _ = @pointer.press(event)
        follow(event)
      }
      on.pointermove={follow(event)}
      on.pointerup={if @pointer.lift(event) is :takes_hold(_) { scrub(event) }}
      on.pointercancel={@pointer.cancel()}
    >
      for units in 0..=document.length.units by @step {
        km = F64(Km.units(units))
        <span class="tick" style.left="{percent(km)}%">
          {km.to_fixed(if @step < 100 { 2 } else { 0 })}
        </span>
      }
    </div>
  </div>
}

view EditableLane(lane: Lane) {
  <div class="lane {lane.name}" role="group" aria-label={lane.title}>
    <div class="lane-title">
      {lane.title}
      <button
        class="ghost icon small"
        aria-label="Add a {lane.noun}"
        data-tip="Add a {lane.noun} at the red line"
        on.click={editor.add(lane, playback.place)}
      >
        <Icon name={icons.plus}/>
      </button>
    </div>
    <div class="lane-body" on.dblclick={editor.add(lane, km_under(event.client_x))}>
      <LaneItems lane={lane}/>
    </div>
  </div>
}
