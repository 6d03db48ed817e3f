// The fields of whatever is selected on the track.
import icons { Icon }
import ../rules/format
import ../rules/rally { Item }
import ../rules/units { Km }
import ../state/document
import ../state/editor
import ./number_inputs { KmInput, SecondsInput, SpeedInput }

pub view Inspector() {
  <section class="inspector panel settings" aria-label="Selection" tabindex="-1">
    if editor.selected is some(item) {
      <Selection key={(item.lane, item.index)} item={item}/>
    } else {
      <h2>"Lay out the route"</h2>
      <p>"Press play to watch a trial crew, in the red car, try to keep up with the ideal ones."</p>
      <p class="muted">
        "Click a zone or a marker to change it. Drag a marker to move it, or a brass grip to trim a zone."
      </p>
      <p class="muted">
        "Double-click a lane to add to it, or press its + to add at the red line."
      </p>
    }
  </section>
}

view Selection(item: Item) {
  <header>
    <h2>{item.lane.noun}</h2>
    <button class="ghost small" on.click={editor.remove(item)}>
      <Icon name={icons.trash_2}/>"Remove"
    </button>
  </header>
  <div class="fields">
    match item.lane {
      :checkpoints => <CheckpointFields item={item}/>
      :averages | :limits => <ZoneFields item={item}/>
      :pauses | :delays => <StopFields item={item}/>
    }
  </div>
}

view ZoneFields(item: Item) {
  zones = document.rally.zones(item.lane)
  zone = zones.list.get(item.index) else return
  next = Item { ..item, index: item.index + 1 }

  <label class="whole">
    "{item.lane.title} (km/h)"
    <SpeedInput
      id="first-field"
      speed={zone.speed}
      on.enter={document.change(rally => rally.set_speed(item, value))}
    />
  </label>
  <PlaceField label="From (km)" item={item} at={zone.from} disabled={item.index == 0}/>
  <PlaceField
    label="To (km)"
    item={next}
    at={zones.end_of(item.index, document.length)}
    disabled={next.index == zones.list.size}
  />
  if item.lane == :averages { <Reach from={zone.from}/> }
}

view Reach(from: Km) {
  first = document.controls.first_where(control => control.at > from) else return

  <p class="whole muted">
    if first.at == document.length {
      "This speed only sets the time at the finish."
    } else {
      "This speed sets the times from {first.label} on, and none before."
    }
  </p>
}

view CheckpointFields(item: Item) {
  point = document.rally.route.checkpoints.get(item.index) else return
  control = document.controls.first_where(control => control.at == point.at) else return

  <NameField item={item} name={point.name}/>
  <PlaceField label="At (km)" item={item} at={point.at}/>
  <label>"Ideal time" <input disabled value={format.duration(control.ideal)}/></label>
}

view StopFields(item: Item) {
  stop = document.rally.stops(item.lane).get(item.index) else return

  <NameField item={item} name={stop.name}/>
  <PlaceField label="At (km)" item={item} at={stop.at}/>
  <label>
    "Seconds"
    <SecondsInput
      seconds={stop.seconds}
      on.enter={document.change(rally => rally.set_seconds(item, value))}
    />
  </label>
}

view NameField(item: Item, name: Text) {
  <label class="whole">
    "Name"
    <input
      id="first-field"
      value={name}
      on.change={document.change(rally => rally.rename(item, value.trim()))}
    />
  </label>
}

view PlaceField(label: Str, item: Item, at: Km, ...input) {
  <label>{label} <KmInput at={at} on.enter={editor.move(item, value)} .../></label>
}
