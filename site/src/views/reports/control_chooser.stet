// The choice of control, which Times and the marshals' sheets share.
import ../../rules/sheets
import ../../state/chosen
import ../../state/document

pub view ControlChooser() {
  <select
    id="control"
    aria-label="Control"
    value={chosen.control.at}
    on.change={chosen.choose(value)}
  >
    for control in document.controls key control.label {
      <option value="{control.at}">{sheets.with_name(control.label, control.name)}</option>
    }
  </select>
}
