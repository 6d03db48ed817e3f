// The fields for the trial crew, and for the event as a whole.
import widgets/toasts
import ../rules/starts { CarNumber, StartList }
import ../state/document
import ../state/editor
import ../state/race_day
import ./number_inputs {
  CapInput, CarInput, KmInput, OdometerInput, PointsInput, SecondsInput, SpeedInput,
}

pub view CrewSettings() {
  live crew = document.rally.crew

  <section class="panel settings" data-off-track="">
    <h2>"Trial crew"</h2>
    <div class="fields">
      <label>
        "Odometer error (%)"
        <OdometerInput
          data-tip="At 2%, the odometer shows 1.02 km for each real one"
          error={@crew.odometer_error}
          on.enter={document.change(rally => rally.set_odometer_error(value))}
        />
      </label>
      <label>
        "Top speed (km/h)"
        <SpeedInput
          speed={@crew.top_speed}
          on.enter={document.change(rally => rally.set_top_speed(value))}
        />
      </label>
      <label class="whole">
        <input
          type="checkbox"
          role="switch"
          checked={@crew.follows_advice}
          on.change={document.change(rally => rally.set_follows_advice(checked))}
        />
        "Follows the catch-up advice"
      </label>
      <label class="whole">
        <input
          type="checkbox"
          role="switch"
          checked={document.rally.speedometer_in_mph}
          on.change={document.change(rally => rally.set_speedometer_in_mph(checked))}
        />
        "Speedometer in mph"
      </label>
    </div>
  </section>
}

pub view EventSettings() {
  live starts = document.rally.starts

  <section class="panel settings" data-off-track="">
    <h2>"Event"</h2>
    <div class="fields">
      <label>
        "Length (km)"
        <KmInput id="route-length" at={document.length} on.enter={editor.move_finish(value)}/>
      </label>
      <label>
        "First start"
        // state/typing.stet reports a change by this id, when Ctrl+Z puts a time back.
        <input
          id="first-start"
          type="time"
          value={@starts.first_start}
          on.change={editor.set_starts(StartList { ..document.rally.starts, first_start: value })}
        />
      </label>
    </div>
    <div class="fields thirds">
      <label>
        "Cars"
        <CarInput
          car={@starts.cars}
          on.enter={editor.set_starts(document.rally.starts.with_cars(value))}
        />
      </label>
      <label>
        "Interval (s)"
        <SecondsInput
          seconds={@starts.interval}
          on.enter={editor.set_starts(StartList { ..document.rally.starts, interval: value })}
        />
      </label>
      <label>
        "Trial car"
        <CarInput car={@starts.trial_car} on.enter={choose_trial_car(value)}/>
      </label>
    </div>
    <div class="fields">
      <label>
        "Cap per control"
        <CapInput
          cap={document.scoring.cap}
          on.enter={race_day.set_costs(value, document.scoring.missed_cost)}
        />
      </label>
      <label>
        "Missed control"
        <PointsInput
          points={document.scoring.missed_cost}
          on.enter={race_day.set_costs(document.scoring.cap, value)}
        />
      </label>
    </div>
  </section>
}

fn choose_trial_car(number: CarNumber) {
  last = document.rally.starts.cars
  if number > last {
    return toasts.show("The last car is number {last}.", kind: :warning)
  }

  editor.set_starts(StartList { ..document.rally.starts, trial_car: number })
}
