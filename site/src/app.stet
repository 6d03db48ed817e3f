import widgets/toasts
import widgets/tooltips
import ./state/document
import ./views/dashboard { Dashboard }
import ./views/inspector { Inspector }
import ./views/masthead { Masthead }
import ./views/settings { CrewSettings, EventSettings }
import ./views/track { Track }

view Page() {
  <main>
    <Masthead/>
    if document.is_unreadable {
      <p class="alert warning" role="alert">
        "The rally that was saved in this browser couldn't be read, so this is the sample."
      </p>
    }
    <Dashboard/>
    <div class="workbench">
      <Track/>
      <div class="sidebar">
        <Inspector/>
        <CrewSettings/>
        <EventSettings/>
      </div>
    </div>
    <toasts.ToastList/>
    <tooltips.Tooltips/>
  </main>
}
