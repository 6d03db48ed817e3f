// The two kinds of table that the reports are made of: one to read, and one to fill in.
import fields
import extra/data_table
import ../../rules/sheets { Sheet }
import ../../rules/starts { CarNumber }
import ../../state/document

data Line { number: Int }
Line is fields.Fields

// How many characters of room a sheet asks for. Of the first column only the heading counts, since
// its cells either wrap or are just a car's number or place. Any other counts in full, even if it
// could wrap.
fn characters_across(sheet: Sheet) -> Int {
  var across = 0
  for index, column in sheet.columns {
    var width = column.heading.char_count()
    if index > 0 {
      for cell in column.cells { width = max(width, cell.char_count()) }
    }

    across += width
  }

  across
}

// The classes "marshals" and "results" give it those reports' own layouts.
pub view SheetTable(sheet: Sheet, ...article) {
  live columns = sheet.columns.map(
    column => data_table.column(
      column.heading,
      column.heading,
      numeric: column.kind == :figures,
      cell_class: if column.kind == :words { "wrap" } else { none },
      has_data: false,
    )
  )

  live lines = List.filled_by(sheet.row_count(), number => Line { number })
  live table = data_table.table(@lines, line => "{line.number}", @columns, is_paged: false)

  <article style.--characters={characters_across(sheet)} style.--columns={sheet.columns.size} ...>
    <h2>{sheet.title}</h2>
    <p class="muted">{sheet.note}</p>
    <data_table.Table
      table={@table}
      label={sheet.title}
      empty="Nothing to list."
      cards={false}
      class="figures"
    >
      view cell(line, heading) {
        column = sheet.columns.first_where(column => column.heading == heading) else return
        text = column.cells.get(line.number) else return
        {text}
      }
    </data_table.Table>
  </article>
}

// A row for each car, with fields to fill in.
pub view CarTable<C: Equal + Owned + Copy>(
  title: Str,
  note: Str,
  columns: [C],
  heading_of: fn(C) -> Text,
  cell: view(CarNumber, C),
) {
  live headings = columns.map(heading_of)
  live drawn = @headings.map(heading => data_table.column(heading, heading, has_data: false))
  live lines = List.filled_by(document.rally.starts.cars, number => Line { number })
  live table = data_table.table(@lines, line => "{line.number}", @drawn, is_paged: false)

  <article class="cars">
    <h2>{title}</h2>
    <p class="muted">{note}</p>
    <data_table.Table table={@table} label={title} cards={false} class="figures">
      // Every row is drawn, in view or not, so that the next field is there for the very next key.
      view body() {
        for position in @table.shown key position {
          row = @table.row_at(position) else continue
          <data_table.TableRow table={@table} index={position} row={row}>
            view cell(line, heading) {
              index = @headings.find(heading) else panic("it's one of them")
              cell(line.number + 1, columns[index])
            }
          </data_table.TableRow>
        }
      }
    </data_table.Table>
  </article>
}
