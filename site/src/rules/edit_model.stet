// What the claims in editing.stet mean by an edit: one lane's entries change, and nothing else
// does.
import ./crew { Crew }
import ./rally { Item, Lane, Rally }
import ./route { Stop }
import ./starts { CarNumber }
import ./units { Km, Seconds, Speed }
import ./zones { Zones }

// All that's known about an item, whichever lane it's in.
pub spec data Entry { at: Km, speed: Speed?, seconds: Seconds?, name: Text }

pub spec fn entries(rally: Rally, lane: Lane) -> [Entry] {
  match lane {
    :checkpoints => rally.route.checkpoints.map(point => Entry {
      at: point.at,
      speed: none,
      seconds: none,
      name: point.name,
    })
    :averages => zone_entries(rally.route.averages)
    :limits => zone_entries(rally.route.limits)
    :pauses => stop_entries(rally.route.pauses)
    :delays => stop_entries(rally.crew.delays)
  }
}

spec fn zone_entries(zones: Zones) -> [Entry] {
  zones.list.map(zone => Entry { at: zone.from, speed: zone.speed, seconds: none, name: "" })
}

spec fn stop_entries(stops: [Stop]) -> [Entry] {
  stops.map(stop => Entry { at: stop.at, speed: none, seconds: stop.seconds, name: stop.name })
}

pub spec fn changes_only(before: Rally, after: Rally, lane: Lane) -> Bool {
  (after.name, after.starts, after.route.length)
      == (before.name, before.starts, before.route.length)
    and after.speedometer_in_mph == before.speedometer_in_mph
    and Crew { ..after.crew, delays: before.crew.delays } == before.crew
    and (lane == :checkpoints or after.route.checkpoints == before.route.checkpoints)
    and (lane == :averages or after.route.averages == before.route.averages)
    and (lane == :limits or after.route.limits == before.route.limits)
    and (lane == :pauses or after.route.pauses == before.route.pauses)
    and (lane == :delays or after.crew.delays == before.crew.delays)
}

pub spec fn entry_of(rally: Rally, item: Item) -> Entry {
  require item.index < entries(rally, item.lane).size

  entries(rally, item.lane)[item.index]
}

pub spec fn replaces(before: Rally, after: Rally, item: Item, entry: Entry) -> Bool {
  changes_only(before, after, item.lane)
    and item.index < entries(before, item.lane).size
    and entries(after, item.lane) == entries(before, item.lane).with_item_at(item.index, entry)
}

// Whether an item of this kind could be put here. Only a pause or a delay can be on the start line.
pub spec fn has_room(rally: Rally, lane: Lane, at: Km) -> Bool {
  (at > 0 or lane is :pauses | :delays)
    and at < rally.route.length
    and every entry in entries(rally, lane) { entry.at != at }
}

// A zone's start also has to stay between its neighbors', and the first one's can't move at all.
pub spec fn can_move(rally: Rally, item: Item, to: Km) -> Bool {
  require item.index < entries(rally, item.lane).size

  all = entries(rally, item.lane)
  keeps_order = item.index > 0
    and all[item.index - 1].at < to
    and (item.index + 1 == all.size or to < all[item.index + 1].at)
  to == all[item.index].at
    or (has_room(rally, item.lane, to) and (item.lane is not :averages | :limits or keeps_order))
}

// Every car's entry at `to` is the one that it had at `from`.
pub spec fn same_marks(before: Rally, from: Km, after: Rally, to: Km) -> Bool {
  every car: CarNumber { after.mark(to, car) == before.mark(from, car) }
}

spec fn same_cars_and_costs(before: Rally, after: Rally) -> Bool {
  after.entrants == before.entrants
    and after.scoring.cap == before.scoring.cap
    and after.scoring.missed_cost == before.scoring.missed_cost
}

// All that has been entered for the day is as it was.
pub spec fn keeps_the_day(before: Rally, after: Rally) -> Bool {
  (after.marks, after.entrants, after.scoring) == (before.marks, before.entrants, before.scoring)
}

// The same, except that one control's entries and cancelling have gone along with it.
pub spec fn moves_control(before: Rally, after: Rally, from: Km, to: Km) -> Bool {
  same_cars_and_costs(before, after)
    and same_marks(before, from, after, to)
    and after.scoring.counts(to) == before.scoring.counts(from)
    and every at: Km {
      if at != from and at != to {
        same_marks(before, at, after, at) and after.scoring.counts(at) == before.scoring.counts(at)
      }
    }
}

// The same, except that a control that has gone is no longer cancelled.
pub spec fn drops_control(before: Rally, after: Rally, gone: Km) -> Bool {
  same_cars_and_costs(before, after) and every at: Km {
    same_marks(before, at, after, at)
      and (at == gone or after.scoring.counts(at) == before.scoring.counts(at))
  }
}

// The ideal times, the trial crew's times and the advice are worked out from these alone.
pub spec fn keeps_the_plan(before: Rally, after: Rally) -> Bool {
  (after.route, after.crew, after.starts) == (before.route, before.crew, before.starts)
}
