// Tells a finger that's dragging along the track from one that's scrolling the page. The browser
// does the scrolling, by `touch-action: pan-y`, but the page hears the first moves all the same.

// A finger that has moved less than this may be tapping, or only settling.
const slop_pixels = 8.0

pub type Heading = unclear | sideways | up_or_down

pub fn may_scroll(event: PointerEvent) -> Bool { event.touch or event.pen }

pub fn heading(start: PointerEvent, now: PointerEvent) -> Heading {
  (across, down) = ((now.client_x - start.client_x).abs(), (now.client_y - start.client_y).abs())
  if max(across, down) < slop_pixels { return :unclear }
  if across > down { :sideways } else { :up_or_down }
}
