// The rally that's open, which is saved in the browser, and what follows from it.
import storage
import ../rules/controls { controls_of }
import ../rules/sample { sample_rally }

live saved = storage.slot("rally", sample_rally())

pub live rally = @saved.value
pub live is_unreadable = @saved.is_unreadable

pub live length = @rally.route.length
pub live controls = controls_of(@rally.route)
