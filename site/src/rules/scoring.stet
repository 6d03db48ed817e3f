// What a control costs a crew, real or trial.
import json { Json }
import ./units { Km }

pub type Points = Int where 1 <= it <= 9999
pub const points_hint = "Enter from 1 to 9999 points."

pub data Scoring is Json {
  cap: Points? = none,
  missed_cost: Points = 300,

  // The places of the controls that are cancelled.
  cancelled: Set<Km> = Set(),
} where (cap else missed_cost) <= missed_cost

pub fn Scoring.counts(self, at: Km) -> Bool { not @cancelled.has(at) }

// Each second costs a point, whether it's early or late.
pub fn Scoring.points_for(self, seconds_late: Int) -> Int {
  if @cap is some(cap) { min(seconds_late.abs(), cap) } else { seconds_late.abs() }
}
