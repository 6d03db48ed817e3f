// The whole document: a route, who starts when, the trial crew, and what's entered on the day.
import json { Json }
import ./crew { Crew, OdometerError }
import ./crew_model { crew_ticks, later_speeds_are_ignored }
import ./edit_model {
  Entry, can_move, changes_only, drops_control, entries, entry_of, has_room, keeps_the_day,
  keeps_the_plan, moves_control, replaces,
}
import ./marks { Mark, Marks }
import ./route { Checkpoint, Route, Stop }
import ./scoring { Points, Scoring }
import ./starts { CarNumber, Entrant, StartList }
import ./timing { unrounded_time }
import ./units { Km, Seconds, Speed, longest_route, shortest_step }
import ./zones { Zone, ZoneEdit, Zones }

part editing
part entering

pub type Rally {
  pub name: Text,
  pub readonly starts: StartList = StartList {},
  pub readonly route: Route,
  pub readonly crew: Crew = Crew {},

  // This isn't part of `crew`, so that nothing that works out their driving can read it.
  pub readonly speedometer_in_mph: Bool = false,
  pub readonly scoring: Scoring = Scoring {},

  // A car is only here if something has been entered for it.
  pub readonly entrants: Map<CarNumber, Entrant> = Map(),

  // The marshals' entries, by the place of their control. One that has none isn't here.
  pub readonly marks: Map<Km, Marks> = Map(),
}
  claim is_on_the_road(@route, @crew)
  claim shares_no_place(@route, @crew)
  claim every at in @scoring.cancelled { @route.has_control(at) }
  claim every car, _ in @entrants { car <= @starts.cars }
  claim every at, marks in @marks {
    @route.has_control(at) and every car, _ in marks { car <= @starts.cars }
  }

pub Rally is Json

fn is_on_the_road(route: Route, crew: Crew) -> Bool {
  route.averages.list.all(zone => zone.from < route.length)
    and route.limits.list.all(zone => zone.from < route.length)
    and route.checkpoints.all(point => 0 < point.at < route.length)
    and route.pauses.all(pause => pause.at < route.length)
    and crew.delays.all(delay => delay.at < route.length)
}

// Items of different kinds may be at one place, but not two of a kind.
fn shares_no_place(route: Route, crew: Crew) -> Bool {
  are_apart(route.checkpoints.map(point => point.at))
    and are_apart(route.pauses.map(pause => pause.at))
    and are_apart(crew.delays.map(delay => delay.at))
}

fn are_apart(places: [Km]) -> Bool {
  every later in 0..places.size {
    every earlier in 0..later { places[earlier] != places[later] }
  }
}

pub fn Rally.new(
  name: Str,
  route: Route,
  crew: Crew = Crew {},
  starts: StartList = StartList {},
) -> Rally {
  require is_on_the_road(route, crew), shares_no_place(route, crew)

  Rally { name, starts, route, crew }
}

pub fn Rally.blank() -> Rally {
  Rally("New rally", Route { length: 10, averages: Zones(45), limits: Zones(80) })
}

pub fn Rally.set_odometer_error(edit self, error: OdometerError) { @crew.odometer_error = error }

pub fn Rally.set_top_speed(edit self, speed: Speed) { @crew.top_speed = speed }

pub fn Rally.set_follows_advice(edit self, follows: Bool) { @crew.follows_advice = follows }

pub fn Rally.set_speedometer_in_mph(edit self, in_mph: Bool) {
  claim @speedometer_in_mph == in_mph
  claim keeps_the_plan(old self, self) and keeps_the_day(old self, self)

  @speedometer_in_mph = in_mph
}
