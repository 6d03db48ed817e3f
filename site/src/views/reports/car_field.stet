// One of a column of fields, one for each car, which Enter and the arrow keys move among.
import browser
import ../../rules/starts { CarNumber }
import ../../state/race_day { Column }

pub view CarField(column: Column, car: CarNumber, ...input) {
  // What's been typed and not yet entered. A refused text stays, with the focus, so that the times
  // that are typed straight after it are refused too, and don't each land a car too early.
  var draft: Text? = none
  live entered = race_day.text_in(column, car)

  fn enter(warns: Bool = true) -> Bool {
    if @draft is some(text) and not race_day.enter(column, car, text, warns) { return false }
    @draft = none
    true
  }

  // A field is also blurred by going to another tab or window, but then it keeps the page's focus.
  fn leave() {
    has_moved_on = browser.document.active_element?.id != field_id(column, car)
    _ = enter(warns: has_moved_on)
    if has_moved_on { @draft = none }
  }

  fn press(event: KeyEvent) {
    step = match event.key {
      "Enter" => if event.shift { -1 } else { 1 }
      "ArrowDown" => 1
      "ArrowUp" => -1
      else => return
    }

    event.prevent_default()
    if enter() { go_to(column, car + step) }
  }

  // `data-entered` tells state/typing.stet how far Ctrl+Z can take the draft back.
  <input
    id={field_id(column, car)}
    class.time={column != :crew}
    autocomplete="off"
    value={@draft else @entered}
    data-entered={@entered}
    on.input={@draft = if value == @entered { none } else { value }}
    on.keydown={press(event)}
    on.keydown.escape={@draft = none}
    on.blur={leave()}
    ...
  />
  <span>{@entered}</span>
}

fn field_id(column: Column, car: Int) -> HtmlName {
  match column {
    :crew => "crew-{car}"
    :start => "start-{car}"
    :mark => "mark-{car}"
  }
}

// Its text is selected, so that what's typed takes its place. Past either end of a control's times
// is the choice of control.
fn go_to(column: Column, car: Int) {
  found = browser.document.get_element_by_id(field_id(column, car))
  if found?.as<HTMLInputElement>() is some(field) {
    field.focus()
    field.select()
  } else if column == :mark {
    Window.focus("control")
  }
}
