// The route's instructions, in the order that a crew meets them.
import ../../rules/sheets
import ../../state/document
import ./figures { SheetTable }
import ./frame { Frame }

pub view RoadBook() {
  live sheet = sheets.road_book(document.rally.route, document.controls)

  <Frame><SheetTable sheet={@sheet}/></Frame>
}
