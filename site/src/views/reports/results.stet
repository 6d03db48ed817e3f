// The real crews' places and points.
import ../../rules/day_sheets
import ../../state/document
import ./figures { SheetTable }
import ./frame { Frame }

pub view Results() {
  live parts = day_sheets.results_sheets(document.rally, document.controls)

  <Frame>
    for index, sheet in @parts key index { <SheetTable sheet={sheet} class="results"/> }
  </Frame>
}
