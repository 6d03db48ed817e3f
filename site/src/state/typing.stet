// Undo and Redo of what's been typed in a field and not yet entered. The browser's own are never
// let run, since it has one history for the whole page, and would change some other field.
//
// commands.stet offers Ctrl+Z and Ctrl+Shift+Z here first. If there's no such typing, it undoes or
// redoes an edit of the rally instead.
//
// Most fields are entered when they change, and need nothing for this. The others are:
// - One that keeps a draft of its own. It has `data-entered`, the text that it shows without that.
// - A time's field. It needs an id, by which `show` reports its change.
// - The paste box, "Paste a list" under Times, which is the page's only <textarea>. A button enters
//   it, so its typing outlasts the focus. It takes the keys even when it's empty.
import browser
import extra/undo

type Direction = back | forward

// A number's or a time's field doesn't say what's selected, nor what it holds if that can't be
// read.
data Contents { text: Text, is_unreadable: Bool = false, selection: (Int, Int)? = none }

data Typing {
  field: Element,
  entered: Text,
  contents: Contents,
  steps: undo.History<Contents> = undo.History<Contents>.new(),

  // A run of one kind of input, such as "insertText", is one step.
  run: Text? = none,
}

// The paste box keeps its typing when it's left, so there can be more than one.
var typings = List<Typing>()

pub fn watch_fields() {
  browser.document.on_keydown(event => prepare(event), capture: true)
  browser.document.on_beforeinput(event => {
    if event.input_type.starts_with("history") { take_over(event) } else { prepare(event) }
  })

  browser.document.on_input(event => record(event))
  browser.document.on_change(event => forget_if_entered(event))
  browser.document.on_focusout(_ => @typings.retain(typing => {
    typing.is_pending() or typing.is_paste_box()
  }))
}

// These return false if the focus isn't in a field whose typing the key belongs to.
pub fn try_undo() -> Bool { try_step(:back) }

pub fn try_redo() -> Bool { try_step(:forward) }

// Ctrl+Y is the browser's other key for redoing what's typed. It never redoes an edit of the rally.
pub fn redo_on_ctrl_y(event: KeyEvent) {
  if event.ctrl and event.key == "y" and try_redo() { event.prevent_default() }
}

fn try_step(direction: Direction) -> Bool {
  field = browser.document.active_element else return false
  var typing = typing_in(field) else return false
  can_redo = direction == :forward and typing.steps.can_redo()
  if not (typing.is_pending() or typing.is_paste_box() or can_redo) {
    forget(field)
    return false
  }

  has_moved = match direction {
    :back => typing.steps.undo(edit typing.contents)
    :forward => typing.steps.redo(edit typing.contents)
  }

  if has_moved { show(field, typing.contents) }
  keep(Typing { ..typing, contents: contents_of(field) else panic("it's a field"), run: none })
  true
}

fn Typing.is_pending(self) -> Bool { @contents.text != @entered or @contents.is_unreadable }

fn Typing.is_paste_box(self) -> Bool { @field.matches("textarea") }

// The browser's menus have an Undo too.
fn take_over(event: InputEvent) {
  event.prevent_default()
  _ = if event.input_type == "historyUndo" { try_undo() } else { try_redo() }
}

// Notes what a field holds, before a key or some other input changes it.
fn prepare(event: Event) {
  field = event.target?.as<Element>() else return
  if typing_in(field) is some(typing) { keep(typing) }
}

fn record(event: Event) {
  field = event.target?.as<Element>() else return
  var typing = kept_for(field) else return
  contents = contents_of(field) else return
  if contents.reads_as(typing.contents) { return }

  kind = event.as<InputEvent>()?.input_type else ""
  if typing.run != kind or kind == "insertFromPaste" { typing.steps.record(typing.contents) }
  keep(Typing { ..typing, contents, run: kind })
}

fn forget_if_entered(event: Event) {
  field = event.target?.as<HTMLInputElement>() else return
  if not field.has_attribute("data-entered") and field.validity.valid { forget(field) }
}

// It starts afresh if the page has put other text in the field, or entered what was there.
fn typing_in(field: Element) -> Typing? {
  contents = try contents_of(field)
  entered = field.get_attribute("data-entered")
  if kept_for(field) is some(typing) and typing.contents.reads_as(contents) {
    if entered is none or entered == typing.entered {
      is_same_run = contents.selection == typing.contents.selection
      return Typing { ..typing, contents, run: if is_same_run { typing.run } else { none } }
    }
  }

  var fresh = Typing { field, entered: entered else contents.text, contents }
  if fresh.is_pending() { fresh.steps.record(Contents { text: fresh.entered }) }
  fresh
}

fn kept_for(field: Element) -> Typing? {
  @typings.first_where(typing => typing.field.is_same_node(field))
}

fn keep(typing: Typing) {
  forget(typing.field)
  @typings.push(typing)
}

fn forget(field: Element) {
  @typings.retain(typing => typing.field.is_connected and not typing.field.is_same_node(field))
}

fn Contents.reads_as(self, other: Contents) -> Bool {
  (@text, @is_unreadable) == (other.text, other.is_unreadable)
}

fn contents_of(field: Element) -> Contents? {
  if field.as<HTMLTextAreaElement>() is some(box) {
    return Contents { text: box.value, selection: (box.selection_start, box.selection_end) }
  }

  input = try field.as<HTMLInputElement>()
  if input.matches("[type=checkbox], [type=range], [type=file]") { return none }
  Contents {
    text: input.value,
    is_unreadable: input.validity.bad_input,
    selection: input.selection_start.map(start => (start, input.selection_end else start)),
  }
}

// The text goes in as if it were typed, or the browser wouldn't report it as a change. A time's
// field can't be typed in like that.
fn show(field: Element, contents: Contents) {
  input = field.as<HTMLInputElement>()
  if input is some(time) and time.matches("[type=time]") {
    time.value = contents.text
    return Window.report_change(time.id)
  }

  _ = browser.document.exec_command(:select_all)
  _ = browser.document.exec_command(:insert_text, contents.text)
  (start, end) = contents.selection else return
  if input is some(line) { line.set_selection_range(start, end) }
  if field.as<HTMLTextAreaElement>() is some(box) { box.set_selection_range(start, end) }
}
