import ./state/document
import ./views/track { Track }

view Page() {
  <main>
    <h1>{document.rally.name}</h1>
    <Track/>
  </main>
}
