// What's selected on the track, and the edits that can be refused.
import widgets/toasts
import ../rules/rally { Item, Lane, Rally, Refusal }
import ../rules/starts { StartList }
import ../rules/units { Distance, Km }
import ./document

pub var selected: Item? = none

pub fn select(item: Item) { @selected = item }

// This also calls off a drag, since only the selected item can be dragged.
pub fn deselect() {
  document.discard_preview()
  @selected = none
}

pub fn add(lane: Lane, at: Km) {
  hint = " Move the red line, or double-click where you want it."
  @selected = document.change(rally => rally.add(lane, at)) catch refusal {
    return explain(refusal, hint: hint)
  }

  Window.focus("first-field")
}

pub fn move(item: Item, to: Km) {
  document.change(rally => rally.move(item, to)) catch refusal { explain(refusal) }
}

pub fn move_finish(to: Km) {
  document.change(rally => rally.move_finish(to)) catch refusal { explain(refusal) }
}

pub fn set_starts(starts: StartList) {
  document.change(rally => rally.set_starts(starts)) catch in_use {
    toasts.show("Car {in_use.car} has something entered, so it can't be cut off.", kind: :warning)
  }
}

pub fn remove(item: Item) {
  document.change(rally => rally.remove(item)) catch refusal { return explain(refusal) }
  @selected = none
}

pub fn nudge(item: Item, distance: Distance) {
  move(item, nearest_in_range(item, document.rally.place_of(item) + distance))
}

// An item that's dragged onto another stays where it last was, until it's dragged past.
pub fn drag(item: Item, toward: Distance) {
  to = nearest_in_range(item, toward)
  document.preview(rally => rally.move(item, to)) catch _ {}
}

fn nearest_in_range(item: Item, wanted: Distance) -> Km {
  (low, high) = document.rally.range_of(item)
  wanted.clamp(low, high)
}

// An item is known by its index, which may mean another item once its lane has grown or shrunk.
pub fn keep_selection_from(before: Rally) {
  item = @selected else return
  if before.places(item.lane).size != document.rally.places(item.lane).size { @selected = none }
}

fn explain(refusal: Refusal, hint: Str = "") {
  message = match refusal {
    :out_of_range(low, high) => "That has to be between {low} and {high} km."
    :taken(lane) if lane is :averages | :limits => "A {lane.noun} already begins there."
    :taken(lane) => "There's already a {lane.noun} there."
    :only_zone => "The road needs at least one of these."
    :has_entries => "That checkpoint has entries, so it can't be removed. Cancel it, or clear them."
  }

  toasts.show(message + hint, kind: :warning)
}
