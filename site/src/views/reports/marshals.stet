// The sheets that the marshals write each car's time on.
import ../../rules/day_sheets
import ../../state/chosen
import ../../state/document
import ./control_chooser { ControlChooser }
import ./figures { SheetTable }
import ./frame { Frame }

// This is outside the view, so that it outlasts a look at another report.
var is_for_all_controls = true

pub view MarshalsSheets() {
  live controls = if @is_for_all_controls { document.controls } else { [chosen.control] }
  live sheets = @controls.map(control => day_sheets.marshal_sheet(document.rally, control))

  <Frame>
    view tools() {
      <select aria-label="Sheets" value={edit @is_for_all_controls}>
        <option value="true">"All controls"</option>
        <option value="false">"One control"</option>
      </select>
      if not @is_for_all_controls { <ControlChooser/> }
    }
    for index, sheet in @sheets key index { <SheetTable sheet={sheet} class="marshals"/> }
  </Frame>
}
