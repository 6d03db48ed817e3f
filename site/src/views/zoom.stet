// Zooming widens the track inside its scroller, which then follows the replay and the focus.
import icons { Icon }
import page
import ../rules/format
import ../state/document
import ../state/editor
import ../state/playback

const closest = 32

// In pixels, this leaves room for the ring round what has the focus.
const focus_margin = 8.0

pub var factor = 1

pub view ZoomButtons() {
  <span>
    <button
      class="ghost icon small"
      aria-label="Zoom out"
      data-tip="Zoom out"
      disabled={@factor == 1}
      on.click={zoom_to(@factor / 2)}
    >
      <Icon name={icons.zoom_out}/>
    </button>
    <button
      class="ghost icon small"
      aria-label="Zoom in"
      data-tip="Zoom in"
      disabled={@factor == closest}
      on.click={zoom_to(@factor * 2)}
    >
      <Icon name={icons.zoom_in}/>
    </button>
  </span>
}

action zoom_to(wanted: Int) {
  restart if running

  @factor = wanted
  await next_draw()
  bring_into_view(
    if editor.selected is some(item) {
      F64(document.rally.place_of(item))
    } else {
      playback.crew.km
    }
  )
}

// An edit can move the crew too, but that mustn't scroll the track from under someone's hand.
task follow_replay {
  restart on playback.cursor

  await next_draw()
  bring_into_view(playback.crew.km)
}

// Undo can move what has the focus, and a drag can leave it beyond the edge.
task follow_edits {
  run while not document.is_previewing
  restart on document.rally

  show_focus()
}

// Scrolls just far enough to show the item that has the focus, unless a pointer is pressing it.
pub action show_focus() {
  restart if running

  await next_draw()
  item = page.rect(".lane-body :focus:not(:active)") else return
  (left, right) = visible_edges() else return

  // Scrolling by anything between these two shows all of it, or fills the track if it's too wide.
  margin = ((right - left - item.width) / 2.0).clamp(0.0, focus_margin)
  (to_start, to_end) = (item.x - margin - left, item.x + item.width + margin - right)
  scroll_by((0.0).clamp(min(to_start, to_end), max(to_start, to_end)))
}

fn bring_into_view(km: F64) {
  ruler = page.rect("#ruler") else return
  (left, right) = visible_edges() else return

  x = ruler.x + ruler.width * km / F64(document.length)
  if not left < x < right { scroll_by(x - (left + right) / 2.0) }
}

// Where the part of the track that's in sight begins and ends, clear of the lane titles.
fn visible_edges() -> (F64, F64)? {
  (frame, titles) = (try page.rect("#scroller"), try page.rect("#ruler-title"))
  (titles.x + titles.width, frame.x + frame.width)
}

fn scroll_by(pixels: F64) {
  frame = page.rect("#scroller") else return
  lanes = page.rect("#lanes") else return
  if pixels != 0.0 {
    Window.scroll("scroller", format.whole(frame.x - lanes.x + pixels), 0)
  }
}
