// Zooming widens the track inside its scroller, which then follows the replay.
import icons { Icon }
import page
import ../rules/format
import ../state/document
import ../state/editor
import ../state/playback

const closest = 32

pub var factor = 1

pub view ZoomButtons() {
  <span>
    <button
      class="ghost icon small"
      aria-label="Zoom out"
      data-tip="Zoom out"
      disabled={@factor == 1}
      on.click={zoom_to(@factor / 2)}
    >
      <Icon name={icons.zoom_out}/>
    </button>
    <button
      class="ghost icon small"
      aria-label="Zoom in"
      data-tip="Zoom in"
      disabled={@factor == closest}
      on.click={zoom_to(@factor * 2)}
    >
      <Icon name={icons.zoom_in}/>
    </button>
  </span>
}

action zoom_to(wanted: Int) {
  restart if running

  @factor = wanted
  await next_draw()
  bring_into_view(
    if editor.selected is some(item) {
      F64(document.rally.place_of(item))
    } else {
      playback.crew.km
    }
  )
}

// An edit can move the crew too, but that mustn't scroll the track from under someone's hand.
task follow_replay {
  restart on playback.cursor

  await next_draw()
  bring_into_view(playback.crew.km)
}

fn bring_into_view(km: F64) {
  frame = page.rect("#scroller") else return
  lanes = page.rect("#lanes") else return
  titles = page.rect("#ruler-title") else return
  ruler = page.rect("#ruler") else return

  x = ruler.x + ruler.width * km / F64(document.length)
  (left, right) = (titles.x + titles.width, frame.x + frame.width)
  if not left < x < right {
    Window.scroll("scroller", format.whole(frame.x - lanes.x + x - (left + right) / 2.0), 0)
  }
}
