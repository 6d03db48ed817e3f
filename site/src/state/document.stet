// The rally that's open, which is saved in the browser, and what follows from it.
import storage
import extra/undo
import ../rules/advice { advise }
import ../rules/controls { cancelled_labels, controls_of, scores_of }
import ../rules/crew { drive }
import ../rules/rally { Rally }
import ../rules/reading { try_read_rally }
import ../rules/replay { Replay }
import ../rules/route { Route }
import ../rules/sample { sample_rally }
import ../rules/stretches { stretches_of }
import ./editor
import ./unread

pub const rally_key = "rally"

live saved = storage.slot(
  rally_key,
  sample_rally(),
  from_text: try_read_rally,
  on.outside_change: follow_other_tab(),
)

// A change that's shown but not yet saved, as during a drag.
var draft: Rally? = none
var history = undo.History<Rally>.new()

// The route before the latest change, to show which times that moved.
pub var route_before: Route? = none

pub live rally = @draft else @saved.value
pub live is_previewing = @draft is not none
pub live can_undo = @history.can_undo()
pub live can_redo = @history.can_redo()
pub live is_first_visit = @saved.found is none

pub live length = @rally.route.length
pub live stretches = stretches_of(@rally.route)
pub live controls = controls_of(@rally.route)
pub live scoring = @rally.scoring
pub live cancelled = cancelled_labels(@controls, @scoring)

live legs = drive(@rally.route, @rally.crew)
pub live scores = scores_of(@controls, @legs)
pub live advice = advise(@rally.route, @rally.crew)
pub live run = Replay(@rally.route, @rally.crew, @legs)

// Makes a change, and saves it as one step that can be undone.
pub fn change<R: Owned, E>(make_change: fn(edit Rally) -> R fails E) -> R fails E {
  var edited = @rally
  outcome = make_change(edit edited)
  save(edited)
  outcome
}

pub fn preview<E>(make_change: fn(edit Rally) fails E) fails E {
  var edited = @saved.value
  make_change(edit edited)
  @route_before = @saved.value.route
  @draft = edited
}

pub fn keep_preview() { save(@rally) }

pub fn discard_preview() {
  @draft = none
  @route_before = none
}

fn save(take edited: Rally) {
  @draft = none
  if edited == @saved.value { return }
  @route_before = @saved.value.route
  @history.record(@saved.value)
  store(edited)
}

fn store(latest: Rally) {
  @saved.set(latest)
  unread.refresh()
}

pub fn undo_edit() { restore(restored => @history.undo(edit restored)) }

pub fn redo_edit() { restore(restored => @history.redo(edit restored)) }

// `step` returns false if the history goes no further. During a drag, this only calls that off.
fn restore(step: fn(edit Rally) -> Bool) {
  if @draft is not none { return editor.deselect() }

  before = @saved.value
  var after = copy before
  if not step(edit after) { return }

  @route_before = none
  store(after)
  editor.keep_selection_from(before)
}

// Undo mustn't erase what another tab has done.
fn follow_other_tab() {
  @history.clear()
  editor.deselect()
}
