// The keyboard shortcuts.
import browser
import page
import widgets/shortcuts { Command }
import ../rules/rally { Lane }
import ./document
import ./editor
import ./playback
import ./typing

pub type Action =
  | play
  | previous_control
  | next_control
  | add(Lane)
  | remove
  | deselect
  | undo
  | redo

pub const all: List<Command<Action>> = [
  Command { id: :play, label: "Play or pause", keys: "p" },
  Command { id: :previous_control, label: "Go to the previous checkpoint", keys: "j" },
  Command { id: :next_control, label: "Go to the next checkpoint", keys: "k" },
  Command { id: :add(:checkpoints), label: "Add a checkpoint at the red line", keys: "c" },
  Command { id: :add(:averages), label: "Begin a speed zone there", keys: "a" },
  Command { id: :add(:limits), label: "Begin a speed limit there", keys: "l" },
  Command { id: :add(:pauses), label: "Add a pause there", keys: "s" },
  Command { id: :add(:delays), label: "Delay the trial crew there", keys: "d" },
  Command { id: :remove, label: "Remove what's selected", keys: "delete" },
  Command { id: :deselect, label: "Deselect, or call off a drag", keys: "escape" },
  Command { id: :undo, label: "Undo", keys: "mod+z" },
  Command { id: :redo, label: "Redo", keys: "mod+shift+z" },
]

var listener = shortcuts.Listener()

// Whether the last click, or the last move of the focus, was in a part that has `data-off-track`.
// The focus alone won't do, since nothing has it after a click on a heading.
var was_off_track = false

pub fn note_place(event: EventHandle) {
  @was_off_track = is_off_track(browser.event_of(event)?.target?.as<Element>())
}

fn is_off_track(element: Element?) -> Bool { element?.closest("[data-off-track]") is not none }

// While one is open the keys are its own, and mustn't change what's behind it.
pub fn is_popup_open() -> Bool { page.exists("[role=menu], dialog[open]") }

pub fn press(event: KeyEvent) {
  if is_popup_open() { return }
  typing.redo_on_ctrl_y(event)
  if @listener.press(as_shortcut(event), allowed_here()) is some(chosen) { run(chosen) }
}

// The key that a Mac calls Delete is Backspace to the browser. And the listener would leave Ctrl+Z
// to a field, so it isn't told that it's in one.
fn as_shortcut(event: KeyEvent) -> KeyEvent {
  KeyEvent {
    ..event,
    key: if event.key == "Backspace" { "Delete" } else { event.key },
    in_text_field: event.in_text_field and not (event.ctrl or event.meta),
  }
}

fn allowed_here() -> List<Command<Action>> {
  may_edit = not (@was_off_track or is_off_track(browser.document.active_element))
  all.filter(command => may_edit or command.id is not :add(_) | :remove)
}

fn run(chosen: Action) {
  match chosen {
    :play => playback.play_or_pause()
    :previous_control => playback.go_to_previous_control()
    :next_control => playback.go_to_next_control()
    :add(lane) => editor.add(lane, playback.place)
    :remove => if editor.selected is some(item) { editor.remove(item) }
    :deselect => editor.deselect()

    // What's being typed comes first, and then the rally's edits.
    :undo => if not typing.try_undo() { document.undo_edit() }
    :redo => if not typing.try_redo() { document.redo_edit() }
  }
}
