// What every report is drawn in: its tools go beside Print, and the rest in the tabs' panel.
import icons { Icon }
import widgets/tabs

pub view Frame(children: view(), tools: view() = view() {}) {
  <div class="row screen-only">
    tools()
    <button class="primary" on.click={Window.print()}><Icon name={icons.printer}/>"Print"</button>
  </div>
  <tabs.Panel id="reports" class="sheets">children()</tabs.Panel>
}
