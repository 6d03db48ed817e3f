import ./state/document
import ./views/dashboard { Dashboard }
import ./views/track { Track }

view Page() {
  <main>
    <h1>{document.rally.name}</h1>
    if document.is_unreadable {
      <p class="alert warning" role="alert">
        "The rally that was saved in this browser couldn't be read, so this is the sample."
      </p>
    }
    <Dashboard/>
    <Track/>
  </main>
}
