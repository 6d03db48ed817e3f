// Reads a rally from a file, or from the text that the browser keeps.
import json
import ./rally { Rally }
import ./sample { sample_rally }

pub type Unreadable = unknown_name(Text) | not_a_rally

// `json.decode_strict` would refuse unknown names too, but also 60.0 for 60, and null for [].
pub fn read_rally(text: Str) -> Rally {
  given = json.parse(text) catch _ { fail Unreadable.not_a_rally }

  // The sample has something in every list, so its file has every name.
  known = json.parse(json.encode(sample_rally())) catch _ { panic("what's written can be parsed") }
  check_names(given.root(), known.root())
  json.try_decode<Rally>(text) else fail Unreadable.not_a_rally
}

pub fn try_read_rally(text: Str) -> Rally? {
  some(read_rally(text)) catch _ { none }
}

// A value that has the wrong shape is left for the decoder to refuse.
fn check_names(given: json.Node, known: json.Node) fails Unreadable {
  match (given.value(), known.value()) {
    (:object(members), :object(_)) => for member in members {
      example = known.get(member.name) else fail Unreadable.unknown_name(member.name)
      check_names(member.value, example)
    }
    (:list(items), :list(_)) => for item in items { check_names(item, known.item(0)) }
    else => {}
  }
}
