// A button on the track that selects an item, and moves it when it's dragged or by the arrow keys.
import ../rules/rally { Item, Lane }
import ../rules/units { Distance, Km, shortest_step }
import ../state/commands
import ../state/document
import ../state/editor
import ./gesture { Gesture, Step, may_scroll }
import ./scale { distance_across }
import ./zoom

// A hand that moves less than this is clicking.
const slop_pixels = 3.0
const snap_pixels = 5.0

// The item was picked up at `from`, and has been dragged to `at`.
data Grab { client_x: F64, from: Km, at: Km, has_moved: Bool = false }

pub view Handle(item: Item, children: view(), ...button) {
  var grab: Grab? = none
  var pointer = Gesture()

  fn respond(step: Step, event: PointerEvent) {
    match step {
      :nothing => {}
      :takes_hold(at) => pick_up(at)
      :moves => follow(event)
    }
  }

  fn pick_up(event: PointerEvent) {
    // A finger doesn't take the focus, and a field only saves its entry when the focus leaves.
    Window.focus("handle-{item.lane.name}-{item.index}")
    at = document.rally.place_of(item)
    @grab = Grab { client_x: event.client_x, from: at, at }
  }

  fn follow(event: PointerEvent) {
    held = @grab else return

    // An edit made meanwhile can give this index to another item, which is then at another place.
    if document.rally.places(item.lane).get(item.index) != held.at { return }

    pixels = event.client_x - held.client_x
    if not held.has_moved {
      if pixels.abs() < slop_pixels { return }
      editor.select(item)
    }

    if editor.selected == item {
      editor.drag(item, snapped(item, held.from + distance_across(pixels)))
      @grab = Grab { ..held, at: document.rally.place_of(item), has_moved: true }
    }
  }

  fn put_down(event: PointerEvent) {
    // A flick may have had only the move that picked the item up, so its end counts as another.
    if may_scroll(event) { respond(@pointer.move(event), event) }
    respond(@pointer.lift(event), event)
    if @grab.take() is not none { document.keep_preview() }
  }

  fn put_back() {
    @pointer.cancel()
    if @grab.take() is not none { document.discard_preview() }
  }

  <button
    id="handle-{item.lane.name}-{item.index}"
    class="plain handle"
    aria-pressed={editor.selected == item}
    on.click={editor.select(item)}
    on.dblclick={event.stop_propagation()}
    on.pointerdown={if event.button == 0 { respond(@pointer.press(event), event) }}
    on.pointermove={respond(@pointer.move(event), event)}
    on.pointerup={put_down(event)}
    on.pointercancel={put_back()}
    on.keydown={nudge(item, event)}
    ...
  >
    children()
  </button>
}

// Lines an item up with whatever is very near it in another lane.
fn snapped(item: Item, wanted: Distance) -> Distance {
  others = Lane.all.filter(lane => lane != item.lane).flat_map(lane => document.rally.places(lane))
  nearest = others.min_by(place => (place - wanted).abs()) else return wanted
  if (nearest - wanted).abs() <= distance_across(snap_pixels) { nearest } else { wanted }
}

fn nudge(item: Item, event: KeyEvent) {
  direction = match event.key {
    "ArrowLeft" => -1
    "ArrowRight" => 1
    else => return
  }

  if commands.is_popup_open() { return }
  event.prevent_default()
  editor.select(item)
  editor.nudge(item, shortest_step * direction * if event.shift { 10 } else { 1 })
  zoom.show_focus()
}
