// The timing tables, which are all that's printed.
import fields
import icons { Icon }
import extra/data_table
import widgets/tabs
import ../rules/controls { totals_of }
import ../rules/day_sheets
import ../rules/sheets { Sheet }
import ../rules/starts { CarNumber }
import ../rules/units { Km }
import ../state/chosen
import ../state/document
import ./crews { Crews }
import ./times { ControlChooser, Times }

table Report | title: Str {
  score      | "Score"
  catch_up   | "Catch-up"
  road_book  | "Road book"
  timetable  | "Timetable"
  pace       | "Pace table"
  crews      | "Crews"
  marshals   | "Marshals' sheets"
  times      | "Times"
  results    | "Results"
}

const pace_steps: List<Km> = [0.1, 0.25, 0.5, 1, 5]

var report = Report.score
var pace_step: Km = 1
var is_for_all_controls = true

live shown: List<Sheet> = match @report {
  :score => [sheets.score_sheet(document.scores, document.scoring)]
  :catch_up => [
    sheets.advice_sheet(
      document.rally.route,
      document.advice,
      in_mph: document.rally.speedometer_in_mph,
    ),
    sheets.room_sheet(document.stretches, document.rally.crew.top_speed),
  ]
  :road_book => [sheets.road_book(document.rally.route, document.controls)]
  :timetable => sheets.timetables(document.rally.starts, document.controls)
  :pace => [sheets.pace_table(document.rally.route, document.rally.crew, @pace_step)]
  :marshals if @is_for_all_controls =>
    document.controls.map(control => day_sheets.marshal_sheet(document.rally, control))
  :marshals => [day_sheets.marshal_sheet(document.rally, chosen.control)]
  :results => day_sheets.results_sheets(document.rally, document.controls)
  :crews | :times => []
}

pub view Tables() {
  <section class="tables panel" aria-label="Timing tables" data-off-track="">
    <header class="screen-only">
      <tabs.Tabs
        id="reports"
        aria-label="Timing tables"
        items={Report.all}
        selected={@report}
        on.select={@report = value}
      >
        view label(tab) { {tab.title} }
      </tabs.Tabs>
      <Tools/>
    </header>
    <tabs.Panel
      id="reports"
      class="sheets"
      class.marshals={@report == :marshals}
      class.results={@report == :results}
    >
      if @report == :catch_up {
        <p class="totals">
          {sheets.totals_text(
            totals_of(document.rally.route, document.rally.crew, document.scoring)
          )}
          if not document.cancelled.is_empty() { " {sheets.cancelled_text(document.cancelled)}" }
        </p>
      }
      if @report == :crews { <Crews/> }
      if @report == :times { <Times/> }
      for index, sheet in @shown key (@report, index) { <SheetTable sheet={sheet}/> }
    </tabs.Panel>
  </section>
}

view Tools() {
  <div class="row">
    if @report == :pace {
      <select aria-label="Distance between rows" value={edit @pace_step}>
        for step in pace_steps { <option value="{step}">"Every {step} km"</option> }
      </select>
    }
    if @report == :marshals {
      <select aria-label="Sheets" value={edit @is_for_all_controls}>
        <option value="true">"All controls"</option>
        <option value="false">"One control"</option>
      </select>
    }
    if @report == :times or (@report == :marshals and not @is_for_all_controls) {
      <ControlChooser/>
    }
    <button class="primary" on.click={Window.print()}><Icon name={icons.printer}/>"Print"</button>
  </div>
}

data Line { number: Int }
Line is fields.Fields

// How many characters wide its columns are. The first can wrap, so only its heading counts.
fn characters_across(sheet: Sheet) -> Int {
  var widths = sheet.headings.map(heading => heading.char_count())
  for row in sheet.rows {
    for column in 1..row.size {
      widths[column] = max(widths[column], row[column].char_count())
    }
  }

  widths.sum()
}

view SheetTable(sheet: Sheet) {
  live columns = sheet.headings.map(heading => {
    column = sheet.headings.find(heading) else panic("it's one of them")
    is_remark = sheet.has_remarks and column == sheet.headings.size - 1
    data_table.column(
      heading,
      heading,
      numeric: column > sheet.words_column and not is_remark,
      cell_class: if column == sheet.words_column or is_remark { "wrap" } else { none },
      has_data: false,
    )
  })

  live lines = List.filled_by(sheet.rows.size, number => Line { number })
  live table = data_table.table(@lines, line => "{line.number}", @columns, is_paged: false)

  <article style.--characters={characters_across(sheet)} style.--columns={sheet.headings.size}>
    <h2>{sheet.title}</h2>
    <p class="muted">{sheet.note}</p>
    <data_table.Table
      table={@table}
      label={sheet.title}
      empty="Nothing to list."
      cards={false}
      class="figures"
    >
      view cell(line, heading) {
        row = sheet.rows.get(line.number) else return
        column = sheet.headings.find(heading) else return
        {row[column]}
      }
    </data_table.Table>
  </article>
}

// A row for each car, with fields to fill in.
pub view CarTable(title: Str, note: Str, headings: List<Text>, cell: view(CarNumber, Text)) {
  live columns = headings.map(heading => data_table.column(heading, heading, has_data: false))
  live lines = List.filled_by(document.rally.starts.cars, number => Line { number })
  live table = data_table.table(@lines, line => "{line.number}", @columns, is_paged: false)

  <article class="cars">
    <h2>{title}</h2>
    <p class="muted">{note}</p>
    <data_table.Table table={@table} label={title} cards={false} class="figures">
      // Every row is drawn, in view or not, so that the next field is there for the very next key.
      view body() {
        for position in @table.shown key position {
          row = @table.row_at(position) else continue
          <data_table.TableRow table={@table} index={position} row={row}>
            view cell(line, heading) { cell(line.number + 1, heading) }
          </data_table.TableRow>
        }
      }
    </data_table.Table>
  </article>
}
