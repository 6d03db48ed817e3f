// A route editor for regularity rallies, which replays a trial crew against the ideal times.
import widgets/dialog
import widgets/toasts
import widgets/tooltips
import ./rules/format
import ./state/commands
import ./state/document
import ./state/leaving
import ./state/typing
import ./state/unread
import ./views/dashboard { Dashboard }
import ./views/inspector { Inspector }
import ./views/masthead { Masthead }
import ./views/settings { CrewSettings, EventSettings }
import ./views/tables { Tables }
import ./views/track { Track }

view Page() {
  <main
    on.keydown={commands.press(event)}
    on.mousedown={commands.note_place(event.handle)}
    on.focusin={commands.note_place(event.handle)}
    on.mount={
      leaving.save_entry_on_leaving()
      typing.watch_fields()
    }
  >
    <Masthead/>
    for text in unread.texts { <UnreadWarning text={text}/> }
    <Dashboard/>
    <div class="workbench screen-only">
      <Track/>
      <div class="sidebar">
        <Inspector/>
        <CrewSettings/>
        <EventSettings/>
      </div>
    </div>
    <SpeedingWarning/>
    <Tables/>
    <dialog.ConfirmDialog/>
    <toasts.ToastList/>
    <tooltips.Tooltips/>
  </main>
}

view UnreadWarning(text: Text) {
  <div class="alert warning unread screen-only" role="alert">
    <p>
      "A rally that was kept in this browser couldn't be read, so the sample took its place. Download it before you dismiss this warning, which deletes it."
    </p>
    <button class="small" on.click={unread.download(text)}>"Download it"</button>
    <button class="ghost small" on.click={unread.dismiss(text)}>"Dismiss"</button>
  </div>
}

// This goes below the track, so that it can't move the track in the middle of a drag.
view SpeedingWarning() {
  places = document.stretches.filter(stretch => stretch.is_too_fast()).map(stretch => {
    (average, limit) = (format.speed(stretch.average), format.speed(stretch.limit))
    "{stretch.from} to {stretch.to} km ({average} km/h where the limit is {limit})"
  })

  if not places.is_empty() {
    <p class="alert warning speeding" role="status">
      "A crew would have to break the speed limit to keep time from {places.join(", and from ")}."
    </p>
  }
}
