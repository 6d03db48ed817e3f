// The zones and markers in the track's lanes.
import icons { Icon }
import ../rules/controls { Control }
import ../rules/format
import ../rules/rally { Item, Lane }
import ../rules/route { Stop }
import ../rules/timing { ideal_seconds }
import ../rules/units { Km }
import ../rules/zones { Zone }
import ../state/document
import ../state/editor
import ./handle { Handle }
import ./scale { percent }

pub view LaneItems(lane: Lane) {
  match lane {
    :checkpoints => for index, point in document.rally.route.checkpoints key index {
      <CheckpointMarker item={Item { lane, index }} at={point.at}/>
    }
    :averages | :limits => for index, zone in document.rally.zones(lane).list key index {
      <ZoneBlock item={Item { lane, index }} zone={zone}/>
    }
    :pauses | :delays => for index, stop in document.rally.stops(lane) key index {
      <StopMarker item={Item { lane, index }} stop={stop}/>
    }
  }
  if lane == :checkpoints and document.controls.last() is some(finish) {
    <button
      class="plain marker finish"
      on.click={Window.focus("route-length")}
      on.dblclick={event.stop_propagation()}
    >
      <b>{finish.label}</b><span>{format.duration(finish.ideal)}</span>
      <Shift control={finish} was_at={document.route_before?.length}/>
    </button>
  }
}

view ZoneBlock(item: Item, zone: Zone) {
  live end = document.rally.zones(item.lane).end_of(item.index, document.length)

  <button
    class="plain zone"
    class.limit={item.lane == :limits}
    style.left="{percent(F64(zone.from))}%"
    style.width="{percent(F64(@end - zone.from))}%"
    style.--speed={F64(zone.speed)}
    aria-label="{item.lane.title} {format.speed(zone.speed)} km/h from {zone.from} km"
    aria-pressed={editor.selected == item}
    on.click={editor.select(item)}
  >
    <span class="speed">
      <b>{format.speed(zone.speed)}</b>
      if item.lane == :averages { <small>"km/h"</small> }
    </span>
  </button>
  if item.index > 0 {
    <Handle
      item={item}
      class="grip"
      aria-label="Start of the {item.lane.noun} at {zone.from} km"
      style.left="{percent(F64(zone.from))}%"
    >
      ""
    </Handle>
  }
}

view CheckpointMarker(item: Item, at: Km) {
  control = document.controls.first_where(control => control.at == at) else return
  time = format.duration(control.ideal)

  <Handle
    item={item}
    class="marker checkpoint"
    aria-label="{control.label} at {at} km, due at {time}"
    style.left="{percent(F64(at))}%"
  >
    <b>{control.label}</b><span>{time}</span>
    <Shift control={control} was_at={place_before(item.index, at)}/>
  </Handle>
}

// Where a checkpoint was before the latest change, unless that added it. It keeps its index through
// every change but a removal, and that moves none of the others.
fn place_before(index: Size, at: Km) -> Km? {
  before = (try document.route_before).checkpoints
  if before.size > document.rally.route.checkpoints.size { at } else { before.get(index)?.at }
}

// How far the latest change moved a control's time.
view Shift(control: Control, was_at: Km?) {
  before = document.route_before else return
  place = was_at else return
  seconds = control.ideal - ideal_seconds(before, place)

  if seconds != 0 {
    <i class="shift">"{format.signed(seconds)} s"</i>
  }
}

view StopMarker(item: Item, stop: Stop) {
  <Handle
    item={item}
    class="marker stop"
    class.delay={item.lane == :delays}
    aria-label="{stop.seconds} s {item.lane.noun} at {stop.at} km"
    style.left="{percent(F64(stop.at))}%"
  >
    <Icon name={if item.lane == :delays { icons.wrench } else { icons.hourglass }}/>
    "{stop.seconds} s"
  </Handle>
}
