// The changes that an organizer can make along the track. One that's refused changes nothing.
part of rally

const usual_stop: Seconds = 30

pub table Lane | title: Str      | noun: Str {
  checkpoints  | "Checkpoints"   | "checkpoint"
  averages     | "Average speed" | "speed zone"
  limits       | "Speed limit"   | "speed limit"
  pauses       | "Pauses"        | "pause"
  delays       | "Crew delays"   | "delay"
}

pub data Item { lane: Lane, index: Size }

pub type Refusal = out_of_range(low: Km, high: Km) | taken(lane: Lane) | only_zone | has_entries

pub fn Rally.zones(self, lane: Lane) -> read Zones {
  if lane == :limits { @route.limits } else { @route.averages }
}

pub fn Rally.stops(self, lane: Lane) -> [Stop] {
  if lane == :delays { @crew.delays } else { @route.pauses }
}

// Where each of a lane's items is. A zone is where it begins.
pub fn Rally.places(self, lane: Lane) -> List<Km> {
  match lane {
    :checkpoints => @route.checkpoints.map(point => point.at)
    :averages | :limits => @zones(lane).list.map(zone => zone.from)
    :pauses | :delays => @stops(lane).map(stop => stop.at)
  }
}

pub fn Rally.has(self, item: Item) -> Bool { item.index < @places(item.lane).size }

pub fn Rally.place_of(self, item: Item) -> Km {
  claim item.index < entries(self, item.lane).size and result == entry_of(self, item).at

  @places(item.lane)[item.index]
}

// The nearest and the farthest places that an item can be moved to.
pub fn Rally.range_of(self, item: Item) -> (Km, Km) {
  last_place = @route.length - shortest_step
  match item.lane {
    :checkpoints => (shortest_step, last_place)
    :pauses | :delays => (0, last_place)
    :averages | :limits if item.index == 0 => (0, 0)
    :averages | :limits => {
      zones = @zones(item.lane)
      end = zones.end_of(item.index, @route.length)
      (zones.list[item.index - 1].from + shortest_step, end - shortest_step)
    }
  }
}

// What an edit to a zone that begins at `start` promises: each checkpoint up to there stays where
// it is and keeps its time. If the zone is a speed limit's, every checkpoint does.
pub spec fn keeps_earlier_times(before: Route, after: Route, lane: Lane, start: Km) -> Bool {
  if lane is :averages | :limits {
    after.checkpoints == before.checkpoints and every point in before.checkpoints {
      if lane == :limits or point.at <= start {
        unrounded_time(after, point.at) == unrounded_time(before, point.at)
      }
    }
  }
}

// The same promise to the trial crew, whoever they are. A limit can hold them back, so an edit to
// one only leaves their times up to `start`.
pub spec fn keeps_earlier_crew_times(before: Route, after: Route, lane: Lane, start: Km) -> Bool {
  if lane is :averages | :limits {
    every crew: Crew {
      every at: Km {
        if at <= start { crew_ticks(after, crew, at) == crew_ticks(before, crew, at) }
      }
    }
  }
}

fn edit_zones(edit route: Route, lane: Lane, change: ZoneEdit) -> ignorable Bool {
  claim keeps_earlier_times(old route, route, lane, (old route).averages.start_of_edit(change))
  spec start =
    (if lane == :limits { old route.limits } else { old route.averages }).start_of_edit(change)
  claim keeps_earlier_crew_times(old route, route, lane, start) by {
    // No speed before `start` has changed, and those are all that the crew has met by then.
    prove every crew: Crew {
      every at: Km {
        if at <= start {
          crew_ticks(route, crew, at) == crew_ticks(old route, crew, at)
        }
      }
    } by {
      later_speeds_are_ignored(old route, route, crew, at)
    }
  }

  if lane == :limits { route.limits.apply(change) } else { route.averages.apply(change) }
}

// A new zone has the speed of the one that it's cut from.
pub fn Rally.add(edit self, lane: Lane, at: Km) -> Item {
  claim succeeds == has_room(old self, lane, at)
  claim if fails { identical(self, old self) }
  claim if succeeds {
    changes_only(old self, self, lane)
      and result.lane == lane
      and result.index < entries(self, lane).size
      and entry_of(self, result).at == at
      and entries(self, lane).without(result.index) == entries(old self, lane)
  }

  claim if succeeds and lane is :averages | :limits {
    entry_of(self, result).speed == (old self).zones(lane).speed_at(at)
  }

  claim keeps_earlier_times(old @route, @route, lane, at)
  claim keeps_earlier_crew_times(old @route, @route, lane, at)
  claim keeps_the_day(old self, self)

  first_place = if lane is :pauses | :delays { 0 } else { shortest_step }
  if @places(lane).has(at) { fail Refusal.taken(lane) }
  check_range(at, first_place, @route.length - shortest_step)

  match lane {
    :checkpoints => @route.checkpoints.push(Checkpoint { at })
    :averages | :limits =>
      edit_zones(edit @route, lane, :begin(Zone { from: at, speed: @zones(lane).speed_at(at) }))
    :pauses => @route.pauses.push(Stop { at, seconds: usual_stop })
    :delays => @crew.delays.push(Stop { at, seconds: usual_stop })
  }

  Item { lane, index: @places(lane).find(at) else panic("it was just added") }
}

pub fn Rally.move(edit self, item: Item, to: Km) {
  require @has(item)
  claim succeeds == can_move(old self, item, to)
  claim if fails { identical(self, old self) }
  claim if succeeds {
    replaces(old self, self, item, Entry { ..entry_of(old self, item), at: to })
  }

  claim keeps_earlier_times(old @route, @route, item.lane, min(to, old @place_of(item)))
  claim keeps_earlier_crew_times(old @route, @route, item.lane, min(to, old @place_of(item)))
  claim if succeeds and item.lane == :checkpoints {
    moves_control(old self, self, old @place_of(item), to)
  } else {
    keeps_the_day(old self, self)
  }

  (low, high) = @range_of(item)
  prove if can_move(self, item, to) { low <= to <= high } by { cases item.lane }
  check_range(to, low, high)
  if @places(item.lane).find(to) is some(index) and index != item.index {
    fail Refusal.taken(item.lane)
  }

  match item.lane {
    :checkpoints => {
      move_control(edit @marks, edit @scoring.cancelled, @route.checkpoints[item.index].at, to)
      @route.checkpoints[item.index].at = to
    }
    :averages | :limits => edit_zones(edit @route, item.lane, :move_start(item.index, to))
    :pauses => @route.pauses[item.index].at = to
    :delays => @crew.delays[item.index].at = to
  }
}

pub fn Rally.remove(edit self, item: Item) {
  require @has(item)
  spec is_zone = item.lane is :averages | :limits
  spec others = entries(old self, item.lane).without(item.index)
  spec has_entries = item.lane == :checkpoints
    and any car: CarNumber { old @mark(@place_of(item), car) is not none }
  claim fails == (has_entries or (is_zone and others.size == 0))
  claim if fails { identical(self, old self) }
  claim changes_only(old self, self, item.lane)
  claim if succeeds {
    entries(self, item.lane)
      == if is_zone { others.with_item_at(0, Entry { ..others[0], at: 0 }) } else { others }
  }

  claim keeps_earlier_times(old @route, @route, item.lane, old @place_of(item))
  claim keeps_earlier_crew_times(old @route, @route, item.lane, old @place_of(item))
  claim if item.lane == :checkpoints {
    drops_control(old self, self, old @place_of(item))
  } else {
    keeps_the_day(old self, self)
  }

  match item.lane {
    :checkpoints => {
      at = @place_of(item)
      if @has_marks(at) { fail Refusal.has_entries }
      @marks.swap_remove(at)
      @scoring.cancelled.swap_remove(at)
      _ = @route.checkpoints.remove(item.index)
    }
    :averages | :limits => if not edit_zones(edit @route, item.lane, :remove(item.index)) {
      fail Refusal.only_zone
    }
    :pauses => _ = @route.pauses.remove(item.index)
    :delays => _ = @crew.delays.remove(item.index)
  }
}

pub fn Rally.set_speed(edit self, zone: Item, speed: Speed) {
  require @has(zone), zone.lane is :averages | :limits
  claim replaces(old self, self, zone, Entry { ..entry_of(old self, zone), speed })
  claim keeps_earlier_times(old @route, @route, zone.lane, old @place_of(zone))
  claim keeps_earlier_crew_times(old @route, @route, zone.lane, old @place_of(zone))
  claim keeps_the_day(old self, self)

  edit_zones(edit @route, zone.lane, :set_speed(zone.index, speed))
}

pub fn Rally.set_seconds(edit self, stop: Item, seconds: Seconds) {
  require @has(stop), stop.lane is :pauses | :delays
  claim replaces(old self, self, stop, Entry { ..entry_of(old self, stop), seconds })
  claim keeps_the_day(old self, self)

  if stop.lane == :delays {
    @crew.delays[stop.index].seconds = seconds
  } else {
    @route.pauses[stop.index].seconds = seconds
  }
}

pub fn Rally.rename(edit self, item: Item, name: Str) {
  require @has(item)
  claim replaces(old self, self, item, Entry { ..entry_of(old self, item), name })
  claim keeps_the_day(old self, self)

  match item.lane {
    :checkpoints => @route.checkpoints[item.index].name = name
    :averages | :limits => panic("a zone has no name")
    :pauses => @route.pauses[item.index].name = name
    :delays => @crew.delays[item.index].name = name
  }
}

// The finish can't be brought back past anything, so that shortening a route never loses work.
pub fn Rally.move_finish(edit self, to: Km) {
  claim succeeds == every lane: Lane {
    every entry in entries(old self, lane) { entry.at < to }
  }

  claim if fails { identical(self, old self) }
  claim if succeeds {
    @route == Route { ..old @route, length: to }
      and (@name, @starts, @crew) == old (@name, @starts, @crew)
      and @speedometer_in_mph == old @speedometer_in_mph
      and moves_control(old self, self, old @route.length, to)
  }

  check_range(to, @last_place() + shortest_step, longest_route)
  move_control(edit @marks, edit @scoring.cancelled, @route.length, to)
  @route.length = to
}

fn Rally.last_place(self) -> Km {
  Lane.all.flat_map(lane => @places(lane)).max() else panic("there's always a zone")
}

fn check_range(at: Km, low: Km, high: Km) {
  if not low <= at <= high { fail Refusal.out_of_range(low, high) }
}
