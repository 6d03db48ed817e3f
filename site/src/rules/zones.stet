// A road that's divided into zones, each of which has a speed. A route has two such divisions: one
// for its average speeds, and one for its speed limits.
import json { Json }
import ./units { Km, Speed }

// A zone runs until the next one begins, so there can be no gap or overlap.
pub data Zone is Json { from: Km, speed: Speed }

pub type Zones { pub readonly list: List<Zone> }
  claim @list.size > 0 and @list[0].from == 0
  claim every index in 1..@list.size { @list[index - 1].from < @list[index].from }

pub Zones is Json

pub type ZoneEdit =
  | begin(zone: Zone)
  | set_speed(index: Size, speed: Speed)
  | move_start(index: Size, to: Km)
  | remove(index: Size)

pub fn Zones.new(speed: Speed) -> Zones { Zones { list: [Zone { from: 0, speed }] } }

// Takes the first zone's speed, and then where each other zone begins and its speed.
pub fn zones_of(first: Speed, others: [(Km, Speed)] = []) -> Zones {
  var made = Zones(first)
  for (from, speed) in others { made.apply(:begin(Zone { from, speed })) }
  made
}

// The zone that a car is in as it leaves this point.
pub fn Zones.index_at(self, at: Km) -> Size {
  claim result < @list.size and @list[result].from <= at
  claim every earlier in 0..result { @list[earlier].from < at }
  claim every later in result + 1..@list.size { at < @list[later].from }

  @list.find_last_where(zone => zone.from <= at) else panic("the first zone begins at 0")
}

pub fn Zones.speed_at(self, at: Km) -> Speed {
  claim every index, zone in @list {
    if zone.from <= at and (index + 1 == @list.size or at < @list[index + 1].from) {
      result == zone.speed
    }
  }

  @list[@index_at(at)].speed
}

pub fn Zones.end_of(self, index: Size, finish: Km) -> Km {
  if index + 1 < @list.size { @list[index + 1].from } else { finish }
}

// The zones that a car has driven in by the time it reaches this point.
pub fn Zones.entered_before(self, at: Km) -> List<Zone> { @list.filter(zone => zone.from < at) }

// Where the edited zone begins, either before or after the edit, whichever is nearer the start.
pub spec fn Zones.start_of_edit(self, change: ZoneEdit) -> Km {
  match change {
    :begin(zone) => zone.from
    :set_speed(index, _) | :remove(index) if index < @list.size => @list[index].from
    :move_start(index, to) if index < @list.size => min(@list[index].from, to)
    else => 0
  }
}

// Returns false if the edit would leave a zone with no length, or the road with no zone.
pub fn Zones.apply(edit self, change: ZoneEdit) -> ignorable Bool {
  claim result or identical(self, old self)
  claim every at: Km {
    if at <= (old self).start_of_edit(change) {
      @entered_before(at) == (old self).entered_before(at)
    }
  }

  claim every at: Km {
    if at < (old self).start_of_edit(change) { @speed_at(at) == (old self).speed_at(at) }
  }

  match change {
    :begin(zone) => {
      index = @index_at(zone.from)
      if @list[index].from == zone.from { return false }
      @list.insert(index + 1, zone)
    }
    :set_speed(index, speed) => {
      if index >= @list.size { return false }
      @list[index].speed = speed
    }
    :move_start(index, to) => {
      if not 0 < index < @list.size or to <= @list[index - 1].from { return false }
      if index + 1 < @list.size and to >= @list[index + 1].from { return false }
      @list[index].from = to
    }
    :remove(index) => {
      if index >= @list.size or @list.size == 1 { return false }

      // The zone before takes over the road. If there's none, the zone after does.
      _ = @list.remove(index)
      if index == 0 { @list[0].from = 0 }
    }
  }

  true
}
