// The ideal time at even steps along the road.
import ../../rules/sheets
import ../../rules/units { Km }
import ../../state/document
import ./figures { SheetTable }
import ./frame { Frame }

const steps: List<Km> = [0.1, 0.25, 0.5, 1, 5]

// This is outside the view, so that it outlasts a look at another report.
var step: Km = 1

pub view PaceTable() {
  live sheet = sheets.pace_table(document.rally.route, document.rally.crew, @step)

  <Frame>
    view tools() {
      <select aria-label="Distance between rows" value={edit @step}>
        for choice in steps { <option value="{choice}">"Every {choice} km"</option> }
      </select>
    }
    <SheetTable sheet={@sheet}/>
  </Frame>
}
