// What the organizer lays out along the road.
import json { Json }
import ./units { Km, Seconds }
import ./zones { Zones }

pub data Checkpoint is Json { at: Km, name: Text = "" }

// A place where a car stands still: one of the route's pauses, or one of a crew's delays.
pub data Stop is Json { at: Km, seconds: Seconds, name: Text = "" }

pub fn seconds_stopped_at(stops: [Stop], at: Km) -> Int {
  stops.sum(stop => if stop.at == at { stop.seconds } else { 0 })
}

// Pauses and checkpoints stay in the order in which they were added, so that each keeps its index
// as it's dragged past the others.
pub data Route is Json {
  length: Km,
  averages: Zones,
  limits: Zones,
  pauses: List<Stop> = [],
  checkpoints: List<Checkpoint> = [],
}

// Whether cars are timed at this place.
pub fn Route.has_control(self, at: Km) -> Bool {
  at == @length or @checkpoints.any(point => point.at == at)
}
