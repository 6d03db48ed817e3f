// Saves what's being typed when the page is closed, reloaded or hidden.
import browser

// A field only saves its entry on Enter or when the focus leaves, and a page can go with neither.
pub fn save_entry_on_leaving() {
  window.on_pagehide(_ => finish_entry())
  document.on_visibilitychange(_ => if document.hidden { finish_entry() })
}

fn finish_entry() {
  field = document.active_element?.as<HTMLInputElement>() else return

  // The focus goes back, for someone who has only gone to look something up. It's back by the time
  // that the field's on.blur runs, so a car's field keeps a time that it can't enter.
  field.blur()
  field.focus(prevent_scroll: true)
}
