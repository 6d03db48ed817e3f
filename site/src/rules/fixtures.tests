// Short ways for tests to write a route.
import ./route { Route, Stop }
import ./units { Km, Seconds, Speed }
import ./zones { Zone, Zones }

// Takes the first zone's speed, and then where each other zone begins and its speed.
pub fn zones_of(first: Speed, others: [(Km, Speed)] = []) -> Zones {
  var made = Zones(first)
  for (from, speed) in others { made.apply(:begin(Zone { from, speed })) }
  made
}

pub fn stops_of(stops: [(Km, Seconds)]) -> List<Stop> {
  stops.map(((at, seconds)) => Stop { at, seconds })
}

pub fn route_of(length: Km, averages: Zones, pauses: [(Km, Seconds)] = []) -> Route {
  Route { length, averages, limits: Zones(150), pauses: stops_of(pauses) }
}
