// Where one control's times are entered.
import widgets/toasts
import ../../rules/format
import ../../rules/pasting { read_list }
import ../../rules/penalties { penalty, seconds_late }
import ../../rules/sheets
import ../../rules/starts { CarNumber }
import ../../state/chosen
import ../../state/document
import ../../state/race_day
import ./car_field { CarField }
import ./control_chooser { ControlChooser }
import ./figures { CarTable }
import ./frame { Frame }

const how_to = "Type 09:04:45, 090445 or missed, and press Enter for the next car."

table Column | heading: Str {
  car        | "Car"
  crew       | "Crew"
  time       | "Time"
  error      | "Error"
  points     | "Points"
}

live counts = document.scoring.counts(chosen.control.at)

pub view Times() {
  <Frame>
    view tools() { <ControlChooser/> }
    <CarTable
      key={chosen.checkpoint}
      title={sheets.title_of(chosen.control)}
      note={if @counts { how_to } else { sheets.cancelled_text([chosen.control.label]) }}
      columns={Column.all}
      heading_of={column => column.heading}
    >
      view cell(car, column) {
        match column {
          :car => "{car}"
          :crew => <Crew car={car}/>
          :time => <CarField column={:mark} car={car} aria-label="Time of car {car}"/>
          :error => <span class="error">{error_of(car)}</span>
          :points => <span class="points">{points_of(car)}</span>
        }
      }
    </CarTable>
    <aside class="settings screen-only">
      <label>
        <input
          type="checkbox"
          role="switch"
          checked={not @counts}
          on.change={document.change(rally => rally.set_cancelled(chosen.control.at, checked))}
        />
        "This control is cancelled"
      </label>
      <PasteForm/>
    </aside>
  </Frame>
}

view PasteForm() {
  var list = ""
  var refusal: Text? = none

  fn enter_list() {
    marks = read_list(@list, document.rally.starts.cars) catch bad {
      @refusal = bad.message()
      return
    }

    race_day.enter_marks(marks)
    @list = ""
    toasts.show("Entered {marks.size.with_noun("car", "cars")} at {chosen.control.label}.")
  }

  <label>
    "Paste a list"
    // Entering the list empties this box, so all that's in it is typing that Ctrl+Z may take back.
    // `data-entered` tells state/typing.stet so.
    <textarea
      rows="6"
      spellcheck="false"
      placeholder="1 09:04:45\n2 missed"
      value={edit @list}
      data-entered=""
      on.input={@refusal = none}
    ></textarea>
  </label>
  if @refusal is some(message) { <p class="alert warning" role="alert">{message}</p> }
  <button on.click={enter_list()}>"Enter the list at {chosen.control.label}"</button>
}

view Crew(car: CarNumber) {
  entrant = document.rally.entrant(car)

  <span class="crew">
    {entrant.crew}
    if entrant.is_retired { " " <span class="badge">"Retired"</span> }
  </span>
}

fn error_of(car: CarNumber) -> Text {
  some(:time(time)) = document.rally.mark(chosen.control.at, car) else return ""
  format.lateness(seconds_late(document.rally, car, chosen.control, time))
}

fn points_of(car: CarNumber) -> Text {
  points = penalty(document.rally, car, chosen.control) else return ""
  if @counts { "{points}" } else { "cancelled" }
}
