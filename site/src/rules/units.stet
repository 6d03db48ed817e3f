// The quantities that an organizer enters. They're all exact, so nothing is lost on the way in.
//
// Each limit has a sentence for someone who types a number that's outside it. Those aren't messages
// on the `where`, because Stet only shows such a message in a form.

// A rally trip meter reads to a hundredth of a kilometer, so that's the grain of the road.
pub type Distance = Decimal(2)
pub type Km = Distance where 0 <= it <= 300
pub const km_hint = "Enter a distance from 0 to 300 km."

pub type KmPerHour = Decimal(1)
pub type Speed = KmPerHour where 5 <= it <= 150
pub const speed_hint = "Enter a speed from 5 to 150 km/h."

pub type Seconds = Int where 1 <= it <= 3600
pub const seconds_hint = "Enter from 1 to 3600 seconds."

pub const shortest_step: Km = 0.01
pub const longest_route: Km = 300
