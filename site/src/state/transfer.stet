// Brings whole rallies into the page, and sends them out as files.
import browser
import json
import widgets/dialog
import widgets/toasts
import ../rules/rally { Rally }
import ../rules/reading { Unreadable, read_rally }
import ../rules/sample { sample_rally }
import ./document
import ./editor
import ./playback

pub action replace_rally(replacement: Rally) {
  skip if running

  has_work = document.rally != sample_rally() and document.rally != Rally.blank()
  warning = "This browser keeps one rally. To keep this one too, save it to a file first."
  if has_work {
    if not await dialog.confirm("Replace this rally?", detail: warning, accept: "Replace") {
      return
    }
  }

  document.change(rally => { rally = replacement })
  editor.deselect()
  playback.go_to_time(0.0)
}

pub action open_file(file: File) {
  queue if running

  text = await Files.read_text(file) else return refuse(:not_a_rally)
  opened = read_rally(text) catch reason { return refuse(reason) }
  replace_rally(opened)
}

fn refuse(reason: Unreadable) {
  message = match reason {
    :unknown_name(name) =>
      "That file wasn't opened, because this page doesn't know the name \"{name}\" in it."
    :not_a_rally => "That file isn't a rally that this page can read."
  }

  toasts.show(message, kind: :error)
}

pub fn save_rally() {
  name = if document.rally.name.is_blank() { "Rally" } else { document.rally.name }
  Files.download(File([json.encode(document.rally)], "{name}.json"))
}
