// The rallies that were kept in this browser and couldn't be read. Each stays until it's dismissed.
//
// Such a text is at the rally's own key until the next save. The slot then copies it to
// "rally.unread", and won't save if it can't.
import browser
import page
import storage
import ../rules/reading { try_read_rally }
import ./document { rally_key }

const copy_key = "{rally_key}.unread"

pub var texts = List<Text>()

live other_tabs = storage.watch(rally_key, on.outside_change: refresh())

task look_at_start { refresh() }

pub fn refresh() {
  // The slot would put its next copy over this one.
  if Storage.get(:local, copy_key) is some(text) {
    if Storage.set(:local, "{copy_key}.{page.uuid()}", text) {
      _ = Storage.set(:local, copy_key, none)
    }
  }

  @texts = Set.of(find_unread().values()).keys().sorted()
}

pub fn download(text: Str) { Files.download(File([text], "Unread rally.json")) }

pub fn dismiss(text: Str) {
  for key, kept in find_unread() {
    if kept == text { _ = Storage.set(:local, key, none) }
  }

  refresh()
}

// Each text, by the key that it's at.
fn find_unread() -> Map<Text, Text> {
  var found = Map<Text, Text>()
  for key in Storage.keys(:local) {
    text = Storage.get(:local, key) else continue
    if key.starts_with(copy_key) or (key == rally_key and try_read_rally(text) is none) {
      found[key] = text
    }
  }

  found
}
