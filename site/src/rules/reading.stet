// Reads a rally from a file, or from the text that the browser keeps.
import json
import time { TimeOfDay }
import ./rally { Rally }
import ./sample { sample_rally }
import ./starts { Entrant }

pub type Unreadable = unknown_name(Text) | not_a_rally

// `json.decode_strict` would refuse unknown names too, but also 60.0 for 60, and null for [].
pub fn read_rally(text: Str) -> Rally {
  given = json.parse(text) catch _ { fail Unreadable.not_a_rally }
  known = json.parse(json.encode(with_every_name())) catch _ {
    panic("what's written can be parsed")
  }

  check_names(given.root(), known.root())
  json.try_decode<Rally>(text) else fail Unreadable.not_a_rally
}

pub fn try_read_rally(text: Str) -> Rally? {
  some(read_rally(text)) catch _ { none }
}

// It has something in every list and every optional field, so its file has every name.
fn with_every_name() -> Rally {
  var rally = sample_rally()
  noon = TimeOfDay { hour: 12, minute: 0, second: 0, ms: 0 }
  rally.set_entrant(1, Entrant { start: noon })
  rally.set_costs(1, 1) catch _ { panic("a cap may equal that cost") }

  // allow(slow-guard): it checks one mark, on a route that has four checkpoints.
  rally.enter_marks(rally.route.length, Map.of_pairs([(1, :time(noon))]))
  rally
}

// A value that has the wrong shape is left for the decoder to refuse.
fn check_names(given: json.Node, known: json.Node) fails Unreadable {
  match (given.value(), known.value()) {
    (:object(members), :object(_)) => for member in members {
      example = known.get(member.name) else fail Unreadable.unknown_name(member.name)
      check_names(member.value, example)
    }
    // A list's items are all alike, but a Map is written as pairs of a key and a value.
    (:list(items), :list(examples)) => {
      last = examples.count() - 1
      for index, item in items.list() { check_names(item, known.item(min(index, last))) }
    }
    else => {}
  }
}
