// A button on the track that stands for an item.
import ../rules/rally { Item }
import ../state/editor

pub view Handle(item: Item, children: view(), ...button) {
  <button
    class="plain"
    aria-pressed={editor.selected == item}
    on.click={editor.select(item)}
    on.dblclick={event.stop_propagation()}
    ...
  >
    children()
  </button>
}
