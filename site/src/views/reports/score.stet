// How the trial crew does at each control.
import ../../rules/sheets
import ../../state/document
import ./figures { SheetTable }
import ./frame { Frame }

pub view Score() {
  live sheet = sheets.score_sheet(document.scores, document.scoring)

  <Frame><SheetTable sheet={@sheet}/></Frame>
}
