// The rally that a first visit opens with.
import ./crew { Crew }
import ./rally { Rally }
import ./route { Checkpoint, Route, Stop }
import ./starts { StartList }
import ./zones { zones_of }

pub fn sample_rally() -> Rally {
  route = Route {
    length: 16,
    averages: zones_of(45, [(2.6, 36), (4.5, 49.5), (8.2, 40), (11.6, 50), (14.3, 42)]),
    limits: zones_of(80, [(2.9, 40), (4.2, 60), (8.2, 40), (10.4, 70), (14.3, 50)]),
    pauses: [
      Stop { at: 4.5, seconds: 15, name: "Main road junction" },
      Stop { at: 11.6, seconds: 30, name: "Level crossing" },
    ],
    checkpoints: [
      Checkpoint { at: 3.35, name: "Village pump" },
      Checkpoint { at: 7.1, name: "Stone bridge" },
      Checkpoint { at: 9.85, name: "Chapel" },
      Checkpoint { at: 13.2, name: "Old sawmill" },
    ],
  }

  delays: List<Stop> = [
    Stop { at: 1.9, seconds: 45, name: "Goats on the road" },
    Stop { at: 8.9, seconds: 35, name: "Stalled on a hairpin" },
  ]

  crew = Crew { odometer_error: -0.8, top_speed: 65, delays }
  Rally("Col des Chèvres Classic", route, crew: crew, starts: StartList { interval: 120 })
}
