// The zones and markers in the track's lanes.
import icons { Icon }
import ../rules/controls { Control }
import ../rules/format
import ../rules/rally { Item, Lane }
import ../rules/route { Route, Stop }
import ../rules/stacking { Span, rows_for }
import ../rules/timing { ideal_seconds }
import ../rules/units { Km }
import ../rules/zones { Zone }
import ../state/document
import ../state/editor
import ./handle { Handle }
import ./scale { percent }
import ./spacing { span_around, text_width }

// These two have an entry for each control.
live tags = document.controls.map(tag_of)

live control_rows = rows_for(
  List.filled_by(@tags.size, index => control_span(document.controls[index], @tags[index]))
)

// The sizes here are those in lanes.css. There's always room for an ordinary tag, so that markers
// don't change rows as their tags come and go.
fn control_span(control: Control, tag: Str) -> Span {
  text = max(text_width(control.label, 0.75), text_width(format.duration(control.ideal), 0.75))
  span_around(control.at, max(text + 1.1, text_width(tag.pad_end(6), 0.65) + 0.7))
}

fn stop_span(stop: Stop) -> Span {
  span_around(stop.at, text_width("{stop.seconds} s", 0.75) + 2.2)
}

pub view LaneItems(lane: Lane) {
  match lane {
    :checkpoints => for index, point in document.rally.route.checkpoints key index {
      <CheckpointMarker item={Item { lane, index }} at={point.at}/>
    }
    :averages | :limits => for index, zone in document.rally.zones(lane).list key index {
      <ZoneBlock item={Item { lane, index }} zone={zone}/>
    }
    :pauses | :delays => <StopMarkers lane={lane}/>
  }
  if lane == :checkpoints { <FinishMarker/> }
}

view ZoneBlock(item: Item, zone: Zone) {
  live end = document.rally.zones(item.lane).end_of(item.index, document.length)

  <button
    class="plain zone"
    class.limit={item.lane == :limits}
    style.left="{percent(F64(zone.from))}%"
    style.width="{percent(F64(@end - zone.from))}%"
    style.--speed={F64(zone.speed)}
    aria-label="{item.lane.title} {format.speed(zone.speed)} km/h from {zone.from} km"
    aria-pressed={editor.selected == item}
    on.click={editor.select(item)}
  >
    <span class="speed">
      <b>{format.speed(zone.speed)}</b>
      if item.lane == :averages { <small>"km/h"</small> }
    </span>
  </button>
  if item.index > 0 {
    <Handle
      item={item}
      class="grip"
      aria-label="Start of the {item.lane.noun} at {zone.from} km"
      style.left="{percent(F64(zone.from))}%"
    >
      ""
    </Handle>
  }
}

view CheckpointMarker(item: Item, at: Km) {
  index = document.controls.find_where(control => control.at == at) else return
  control = document.controls[index]

  <Handle
    item={item}
    class="marker checkpoint"
    aria-label="{control.label} at {at} km, due at {format.duration(control.ideal)}"
    style.left="{percent(F64(at))}%"
    style.grid-row={@control_rows[index] + 1}
  >
    <ControlText control={control} tag={@tags[index]}/>
  </Handle>
}

view FinishMarker() {
  index = document.controls.size - 1

  <button
    class="plain marker finish"
    style.grid-row={@control_rows[index] + 1}
    on.click={Window.focus("route-length")}
    on.dblclick={event.stop_propagation()}
  >
    <ControlText control={document.controls[index]} tag={@tags[index]}/>
  </button>
}

view ControlText(control: Control, tag: Text) {
  <b>{control.label}</b><span>{format.duration(control.ideal)}</span>
  if not tag.is_empty() { <i class="shift">{tag}</i> }
}

// How far the latest change moved a control's time. It's empty if that didn't move it.
fn tag_of(control: Control) -> Text {
  before = document.route_before else return ""
  place = place_in(before, control.at) else return ""
  seconds = control.ideal - ideal_seconds(before, place)
  if seconds == 0 { "" } else { "{format.signed(seconds)} s" }
}

// Where a control was before the latest change, unless that added it. A checkpoint keeps its index
// through every change but a removal, and that moves none of the others.
fn place_in(before: Route, at: Km) -> Km? {
  checkpoints = document.rally.route.checkpoints
  index = checkpoints.find_where(point => point.at == at) else return before.length
  if before.checkpoints.size > checkpoints.size { at } else { before.checkpoints.get(index)?.at }
}

view StopMarkers(lane: Lane) {
  live stops = document.rally.stops(lane)
  live rows = rows_for(@stops.map(stop_span))

  for index, stop in @stops key index {
    <Handle
      item={Item { lane, index }}
      class="marker stop"
      class.delay={lane == :delays}
      aria-label="{stop.seconds} s {lane.noun} at {stop.at} km"
      style.left="{percent(F64(stop.at))}%"
      style.grid-row={@rows[index] + 1}
    >
      <Icon name={if lane == :delays { icons.wrench } else { icons.hourglass }}/>
      "{stop.seconds} s"
    </Handle>
  }
}
