import ./clock_time { read_time }
import ./sample { sample_rally }

fn sample_cut_at(separator: Str) -> List<Text> {
  json.encode(entered_sample()).split_text(separator).list().map(part => "{part}")
}

test "whichever name in a file is misspelled, it's refused by that name" {
  var parts = sample_cut_at(`":`)
  index = each(0..parts.size - 1)
  parts[index] += "x"
  name = parts[index].cut_last('"').1 else panic("a name is in quotes")
  expect read_rally(parts.join(`":`)) fails Unreadable.unknown_name(name)
}

// The sample leaves nothing out, so the member is a stranger there or else is given twice.
test "a file with one more member, anywhere, is refused" (choice: u8, drawn_name: Text) {
  name = each(drawn_name, "name", "seconds", "speed", "pauses", "list")
  value = each("null", "20", `"Gate"`, `[{"at":1.00,"seconds":20}]`)
  var parts = sample_cut_at("\{")
  index = 1 + Int(choice) % (parts.size - 1)
  parts[index] = "{json.quote(name)}:{value},{parts[index]}"
  expect read_rally(parts.join("\{")) fails _
}

test "a file needs only a name, a length and its zones" {
  zones = `"averages":{"list":[{"from":0,"speed":45}]},"limits":{"list":[{"from":0,"speed":80}]}`
  expect read_rally(`{"name":"New rally","route":{"length":10,` + zones + "}}") == Rally.blank()
}

test "a file may have null for what's empty, and a point in a whole number" {
  text = json.encode(Rally.blank())
  (plain, loose) = each((`"pauses":[]`, `"pauses":null`), (`"interval":60`, `"interval":60.0`))
  expect text.contains(plain) and read_rally(text.replace(plain, loose)) == Rally.blank()
}

// Nothing is left out of the last car's entrant, which comes after one that has no start.
fn entered_sample() -> Rally {
  var rally = sample_rally()
  rally.set_entrant(1, Entrant { crew: "Moss" })
  rally.set_entrant(6, Entrant { crew: "Hill", start: read_time("091030"), is_retired: true })
  rally.set_costs(20, 300)
  rally.set_cancelled(16, true)
  rally.enter_marks(7.1, Map.of_pairs([(2, :missed), (5, :time(read_time("091802")))]))
  rally
}

test "what's entered reads back" {
  expect read_rally(json.encode(entered_sample())) == entered_sample()
}

test "a file can't have an entry that belongs to no car or control, two for one, or too high a cap" {
  (sound, broken) = each(
    (`"cap":20`, `"cap":301`),
    (`"cancelled":[16.00]`, `"cancelled":[15.00]`),
    (`"cars":6`, `"cars":5`),
    (`[5,{`, `[7,{`),
    (`[5,{`, `[2,{`),
    (`[7.10,`, `[7.11,`),
    (`[7.10,`, `[7.10,[]],[7.1,`),
    ("09:18:02", "09:18:02.5"),
  )

  text = json.encode(entered_sample())
  expect text.contains(sound)
    and read_rally(text.replace(sound, broken)) fails Unreadable.not_a_rally
}

// The names inside it wouldn't be checked.
test "a file can't have an object in place of a list of pairs" {
  text = json.encode(Rally.blank())
  pairs = `"entrants":[]`
  expect text.contains(pairs)
  expect read_rally(text.replace(pairs, `"entrants":{"1":{"crw":"Moss"}}`)) fails _
}

test "a file from before there were entries opens with nothing entered" {
  added = `,"scoring":{"missed_cost":300,"cancelled":[]},"entrants":[],"marks":[]`
  text = json.encode(sample_rally())
  expect text.contains(added) and read_rally(text.replace(added, "")) == sample_rally()
}

// The page wrote this before it had "Speedometer in mph".
const file_without_mph = `{"name":"Col des Chèvres Classic",`
  + `"starts":{"first_start":"09:00:00","interval":120,"cars":6,"trial_car":3},`
  + `"route":{"length":16.00,"averages":{"list":[{"from":0.00,"speed":45.0},`
  + `{"from":2.60,"speed":36.0},{"from":4.50,"speed":49.5},{"from":8.20,"speed":40.0},`
  + `{"from":11.60,"speed":50.0},{"from":14.30,"speed":42.0}]},`
  + `"limits":{"list":[{"from":0.00,"speed":80.0},{"from":2.90,"speed":40.0},`
  + `{"from":4.20,"speed":60.0},{"from":8.20,"speed":40.0},{"from":10.40,"speed":70.0},`
  + `{"from":14.30,"speed":50.0}]},"pauses":[{"at":4.50,"seconds":15,"name":"Main road junction"},`
  + `{"at":11.60,"seconds":30,"name":"Level crossing"}],`
  + `"checkpoints":[{"at":3.35,"name":"Village pump"},{"at":7.10,"name":"Stone bridge"},`
  + `{"at":9.85,"name":"Chapel"},{"at":13.20,"name":"Old sawmill"}]},`
  + `"crew":{"odometer_error":-0.8,"top_speed":65.0,"follows_advice":true,`
  + `"delays":[{"at":1.90,"seconds":45,"name":"Goats on the road"},`
  + `{"at":8.90,"seconds":35,"name":"Stalled on a hairpin"}]},`
  + `"scoring":{"cap":20,"missed_cost":300,"cancelled":[16.00]},`
  + `"entrants":[[1,{"crew":"Moss","is_retired":false}],`
  + `[6,{"crew":"Hill","start":"09:10:30","is_retired":true}]],`
  + `"marks":[[7.10,[[2,"missed"],[5,{"time":"09:18:02"}]]]]}`

test "a file from before there were mph opens in km/h, with everything that's in it" {
  rally = read_rally(file_without_mph)
  expect not rally.speedometer_in_mph and rally == entered_sample()
}
