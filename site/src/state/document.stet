// The rally that's open, which is saved in the browser, and what follows from it.
import storage
import ../rules/controls { controls_of, scores_of }
import ../rules/crew { drive }
import ../rules/replay { Replay }
import ../rules/sample { sample_rally }

live saved = storage.slot("rally", sample_rally())

pub live rally = @saved.value
pub live is_unreadable = @saved.is_unreadable
pub live is_first_visit = @saved.found is none

pub live length = @rally.route.length
pub live controls = controls_of(@rally.route)

live legs = drive(@rally.route, @rally.crew)
pub live scores = scores_of(@controls, @legs)
pub live run = Replay(@rally.route, @rally.crew, @legs)
