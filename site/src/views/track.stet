// The distance track: a stack of lanes that share one scale.
import ../rules/rally { Lane }
import ../rules/units { Km }
import ../state/document
import ./lanes { LaneItems }
import ./scale { percent, round_step }

pub view Track() {
  <section class="track panel" aria-label="Distance track">
    <div class="scroller">
      <div class="lanes">
        <Ruler/>
        for lane in Lane.all { <EditableLane lane={lane}/> }
      </div>
    </div>
  </section>
}

view Ruler() {
  live step = round_step(document.length.units, 16)

  <div class="lane ruler">
    <div class="lane-title">"km"</div>
    <div class="lane-body" id="ruler">
      for units in 0..=document.length.units by @step {
        km = F64(Km.units(units))
        <span class="tick" style.left="{percent(km)}%">
          {km.to_fixed(if @step < 100 { 2 } else { 0 })}
        </span>
      }
    </div>
  </div>
}

view EditableLane(lane: Lane) {
  <div class="lane {lane.name}" role="group" aria-label={lane.title}>
    <div class="lane-title">{lane.title}</div>
    <div class="lane-body"><LaneItems lane={lane}/></div>
  </div>
}
