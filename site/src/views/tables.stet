// The timing tables, which are all that's printed.
import icons { Icon }
import widgets/tabs
import ../rules/controls { totals_of }
import ../rules/day_sheets
import ../rules/sheets { Sheet }
import ../rules/units { Km }
import ../state/chosen
import ../state/document
import ./reports/crews { Crews }
import ./reports/figures { SheetTable }
import ./reports/times { ControlChooser, Times }

table Report | title: Str {
  score      | "Score"
  catch_up   | "Catch-up"
  road_book  | "Road book"
  timetable  | "Timetable"
  pace       | "Pace table"
  crews      | "Crews"
  marshals   | "Marshals' sheets"
  times      | "Times"
  results    | "Results"
}

const pace_steps: List<Km> = [0.1, 0.25, 0.5, 1, 5]

var report = Report.score
var pace_step: Km = 1
var is_for_all_controls = true

live shown: List<Sheet> = match @report {
  :score => [sheets.score_sheet(document.scores, document.scoring)]
  :catch_up => [
    sheets.advice_sheet(
      document.rally.route,
      document.advice,
      in_mph: document.rally.speedometer_in_mph,
    ),
    sheets.room_sheet(document.stretches, document.rally.crew.top_speed),
  ]
  :road_book => [sheets.road_book(document.rally.route, document.controls)]
  :timetable => sheets.timetables(document.rally.starts, document.controls)
  :pace => [sheets.pace_table(document.rally.route, document.rally.crew, @pace_step)]
  :marshals if @is_for_all_controls =>
    document.controls.map(control => day_sheets.marshal_sheet(document.rally, control))
  :marshals => [day_sheets.marshal_sheet(document.rally, chosen.control)]
  :results => day_sheets.results_sheets(document.rally, document.controls)
  :crews | :times => []
}

pub view Tables() {
  <section class="tables panel" aria-label="Timing tables" data-off-track="">
    <header class="screen-only">
      <tabs.Tabs
        id="reports"
        aria-label="Timing tables"
        items={Report.all}
        selected={@report}
        on.select={@report = value}
      >
        view label(tab) { {tab.title} }
      </tabs.Tabs>
      <Tools/>
    </header>
    <tabs.Panel id="reports" class="sheets">
      if @report == :catch_up {
        <p class="totals">
          {sheets.totals_text(
            totals_of(document.rally.route, document.rally.crew, document.scoring)
          )}
          if not document.cancelled.is_empty() { " {sheets.cancelled_text(document.cancelled)}" }
        </p>
      }
      if @report == :crews { <Crews/> }
      if @report == :times { <Times/> }
      for index, sheet in @shown key (@report, index) {
        <SheetTable
          sheet={sheet}
          class.marshals={@report == :marshals}
          class.results={@report == :results}
        />
      }
    </tabs.Panel>
  </section>
}

view Tools() {
  <div class="row">
    if @report == :pace {
      <select aria-label="Distance between rows" value={edit @pace_step}>
        for step in pace_steps { <option value="{step}">"Every {step} km"</option> }
      </select>
    }
    if @report == :marshals {
      <select aria-label="Sheets" value={edit @is_for_all_controls}>
        <option value="true">"All controls"</option>
        <option value="false">"One control"</option>
      </select>
    }
    if @report == :times or (@report == :marshals and not @is_for_all_controls) {
      <ControlChooser/>
    }
    <button class="primary" on.click={Window.print()}><Icon name={icons.printer}/>"Print"</button>
  </div>
}
