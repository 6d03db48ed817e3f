// Reads a rally from the text of a file.
import json
import ./rally { Rally }

pub type Unreadable = unknown_name(Text) | not_a_rally

pub fn read_rally(text: Str) -> Rally {
  json.try_decode<Rally>(text) else fail Unreadable.not_a_rally
}
