// The control whose times are being entered. It stays chosen as it's moved or renumbered.
import ../rules/units { Km }
import ./document

// Where it was when the route last changed, and where the checkpoints were.
var last_place: Km = document.controls[0].at
var last_places = List<Km>()

live places = document.rally.places(:checkpoints) + [document.length]

// An edit that moves a control keeps its index, and any other keeps its place.
live place: Km = match @last_places.find(@last_place) {
  _ if @places.has(@last_place) => @last_place
  some(index) if @places.size == @last_places.size => @places[index]
  else => document.controls[0].at
}

pub live control = document.controls.first_where(control => control.at == @place)
  else panic("it's a control's place")

// Which checkpoint it is, wherever that's moved to. It's none for the finish.
pub live checkpoint = document.rally.places(:checkpoints).find(@place)

task follow {
  restart on @places

  choose(@place)
}

pub fn choose(at: Km) { (@last_place, @last_places) = (at, @places) }
