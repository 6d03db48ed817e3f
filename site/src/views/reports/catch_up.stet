// Where the trial crew should hurry and what that saves them, and where any crew could.
import ../../rules/controls { totals_of }
import ../../rules/sheets
import ../../state/document
import ./figures { SheetTable }
import ./frame { Frame }

pub view CatchUp() {
  live totals = totals_of(document.rally.route, document.rally.crew, document.scoring)
  live in_mph = document.rally.speedometer_in_mph
  live advice = sheets.advice_sheet(document.rally.route, document.advice, in_mph: @in_mph)
  live room = sheets.room_sheet(document.stretches, document.rally.crew.top_speed)

  <Frame>
    <p class="totals">
      {sheets.totals_text(@totals)}
      if not document.cancelled.is_empty() { " {sheets.cancelled_text(document.cancelled)}" }
    </p>
    <SheetTable sheet={@advice}/>
    <SheetTable sheet={@room}/>
  </Frame>
}
