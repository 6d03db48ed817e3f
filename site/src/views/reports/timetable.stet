// When each car is due at each control.
import ../../rules/sheets
import ../../state/document
import ./figures { SheetTable }
import ./frame { Frame }

pub view Timetable() {
  live parts = sheets.timetables(document.rally.starts, document.controls)

  <Frame>
    for index, sheet in @parts key index { <SheetTable sheet={sheet}/> }
  </Frame>
}
