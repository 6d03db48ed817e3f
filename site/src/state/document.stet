// The rally that's open, and what follows from it.
import ../rules/controls { controls_of }
import ../rules/sample { sample_rally }

pub var rally = sample_rally()

pub live length = @rally.route.length
pub live controls = controls_of(@rally.route)
