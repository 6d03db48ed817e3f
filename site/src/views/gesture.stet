// Tells a drag along the track from a scroll of the page. A mouse takes hold as it's pressed. A
// finger or a pen waits, and takes hold only if it sets off sideways, or is lifted as a tap.
//
// The browser does the scrolling, by `touch-action: pan-y`, but the page hears the first moves all
// the same.

// A finger that has moved less than this may be tapping, or only settling.
const slop_pixels = 8.0

pub type Gesture {
  // Where a finger came down, until it's known whether it's scrolling.
  waiting: PointerEvent? = none,
  pub readonly is_held: Bool = false,
}

// What one event comes to. A pointer `moves` whether or not it holds anything.
pub type Step = nothing | takes_hold(at: PointerEvent) | moves

pub fn Gesture.new() -> Gesture { Gesture {} }

pub fn may_scroll(event: PointerEvent) -> Bool { event.touch or event.pen }

pub fn Gesture.press(edit self, event: PointerEvent) -> Step {
  if not may_scroll(event) { return @hold_if(event.button == 0, event) }
  @waiting = event
  :nothing
}

pub fn Gesture.move(edit self, event: PointerEvent) -> Step {
  start = @waiting else return :moves
  across = (event.client_x - start.client_x).abs()
  down = (event.client_y - start.client_y).abs()
  if max(across, down) < slop_pixels { return :nothing }
  @waiting = none
  @hold_if(across > down, start)
}

// A tap takes hold and lets go at once.
pub fn Gesture.lift(edit self, event: PointerEvent) -> Step {
  @is_held = false
  if @waiting.take() is none { :nothing } else { :takes_hold(event) }
}

pub fn Gesture.cancel(edit self) { self = Gesture() }

fn Gesture.hold_if(edit self, holds: Bool, at: PointerEvent) -> Step {
  @is_held = holds
  if holds { :takes_hold(at) } else { :nothing }
}
