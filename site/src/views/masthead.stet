// The top of the page: the rally's name, and the commands that apply to all of it.
import icons { Icon }
import uploads
import widgets/menus
import ../rules/format
import ../rules/rally { Rally }
import ../rules/sample { sample_rally }
import ../state/document
import ../state/transfer
import ./help { HelpButton }

pub view Masthead() {
  <header class="masthead">
    <div class="title">
      <h1>"Regularity Rally Route Timer"</h1>
      <input
        class="screen-only"
        aria-label="Rally name"
        placeholder="Name this rally"
        value={document.rally.name}
        on.change={document.change(rally => { rally.name = value.trim() })}
      />
      <p class="printed-name">{document.rally.name}</p>
    </div>
    <Summary/>
    <div class="row screen-only">
      <button
        class="ghost icon"
        aria-label="Undo"
        data-tip="Undo"
        disabled={not document.can_undo}
        on.click={document.undo_edit()}
      >
        <Icon name={icons.undo_2}/>
      </button>
      <button
        class="ghost icon"
        aria-label="Redo"
        data-tip="Redo"
        disabled={not document.can_redo}
        on.click={document.redo_edit()}
      >
        <Icon name={icons.redo_2}/>
      </button>
      <FileButtons/>
      <HelpButton/>
    </div>
  </header>
}

view Summary() {
  finish = document.controls.last() else return
  checkpoints = document.rally.route.checkpoints.size.with_noun("checkpoint", "checkpoints")

  <p class="summary muted">"{finish.at} km in {format.duration(finish.ideal)} · {checkpoints}"</p>
}

view FileButtons() {
  <menus.Menu class="ghost">
    view label() { <Icon name={icons.file_plus}/>"New" }
    <menus.MenuItem on.click={transfer.replace_rally(Rally.blank())}>"Empty rally"</menus.MenuItem>
    <menus.MenuItem on.click={transfer.replace_rally(sample_rally())}>
      "Sample rally"
    </menus.MenuItem>
  </menus.Menu>
  <uploads.FileButton
    class="ghost"
    accept=".json"
    multiple={false}
    on.files={for file in value { transfer.open_file(file) }}
  >
    <Icon name={icons.folder_open}/>"Open"
  </uploads.FileButton>
  <button class="ghost" data-tip="Save a copy as a file" on.click={transfer.save_rally()}>
    <Icon name={icons.download}/>"Save"
  </button>
}
