// A control is a place where cars are timed: a checkpoint, or the finish.
import ./crew { Crew, Leg, clocked_at, drive }
import ./crew_model { crew_ticks }
import ./exact_time { rounds_to, ticks_round_to }
import ./rally { Rally }
import ./route { Checkpoint, Route }
import ./scoring { Scoring }
import ./timing { ideal_seconds, unrounded_time }
import ./units { Km }

pub data Control {
  // Checkpoints are numbered in the order that a car meets them, as in "CP 2".
  label: Text,
  name: Text,
  at: Km,
  ideal: Int,
}

pub fn controls_of(route: Route) -> List<Control> {
  spec count = route.checkpoints.size
  claim result.size == count + 1

  // First come the checkpoints, each once and with its own name, numbered in road order.
  claim is_permutation(as_checkpoints(result[..count]), route.checkpoints)
  claim every index in 1..count { result[index - 1].at <= result[index].at }
  claim every index in 0..count { result[index].label == "CP {index + 1}" }
  claim result[count].label == "Finish" and result[count].at == route.length

  claim every control in result { rounds_to(unrounded_time(route, control.at), control.ideal) }

  in_order = route.checkpoints.sorted_by(point => point.at)
  var controls = List<Control>()
  for index, point in in_order {
    invariant as_checkpoints(controls) == in_order[..index]

    controls.push(control_at(route, "CP {index + 1}", point.name, point.at))
  }

  controls.push(control_at(route, "Finish", "", route.length))
  controls
}

pub spec fn as_checkpoints(controls: [Control]) -> [Checkpoint] {
  controls.map(control => Checkpoint { at: control.at, name: control.name })
}

// The track finds a checkpoint's control by its place, so a tie would show the wrong one.
pub proof fn controls_are_apart(rally: Rally) {
  claim if controls_of(rally.route) returns controls {
    every later in 0..controls.size {
      every earlier in 0..later { controls[earlier].at < controls[later].at }
    }
  }
}

fn control_at(route: Route, label: Str, name: Str, at: Km) -> Control {
  Control { label, name, at, ideal: ideal_seconds(route, at) }
}

pub fn cancelled_labels(controls: [Control], scoring: Scoring) -> List<Text> {
  controls.filter(control => not scoring.counts(control.at)).map(control => control.label)
}

// How the trial crew did at a control.
pub data Score { control: Control, clocked: Int }

pub fn scores_of(controls: [Control], legs: [Leg]) -> List<Score> {
  claim result.map(score => score.control) == controls

  controls.map(control => Score { control, clocked: clocked_at(legs, control.at) })
}

// What the marshal writes down is the crew's exact time at that control, rounded once.
pub proof fn crew_times_are_rounded_once(route: Route, crew: Crew, controls: [Control]) {
  claim if drive(route, crew) returns legs and scores_of(controls, legs) returns scores {
    every score in scores {
      ticks_round_to(crew_ticks(route, crew, score.control.at), score.clocked)
    }
  }
}

pub fn Score.seconds_late(self) -> Int { @clocked - @control.ideal }

spec fn points_lost(score: Score, scoring: Scoring) -> Int {
  off = (score.clocked - score.control.ideal).abs()
  if scoring.cancelled.has(score.control.at) { 0 } else { min(off, scoring.cap else off) }
}

pub fn Score.points(self, scoring: Scoring) -> Int {
  claim result == points_lost(self, scoring)

  if scoring.counts(@control.at) { scoring.points_for(@seconds_late()) } else { 0 }
}

pub fn total_points(scores: [Score], scoring: Scoring) -> Int {
  claim result == scores.sum(score => points_lost(score, scoring))

  scores.sum(score => score.points(scoring))
}

// What the crew would lose in all, if they followed the catch-up advice and if they ignored it.
pub data Totals { following: Int, ignoring: Int }

pub fn totals_of(route: Route, crew: Crew, scoring: Scoring) -> Totals {
  controls = controls_of(route)
  Totals {
    following: points_if(route, crew, scoring, controls, true),
    ignoring: points_if(route, crew, scoring, controls, false),
  }
}

fn points_if(
  route: Route,
  crew: Crew,
  scoring: Scoring,
  controls: [Control],
  follows_advice: Bool,
) -> Int {
  total_points(scores_of(controls, drive(route, Crew { ..crew, follows_advice })), scoring)
}

// However the switch is set now, setting it gives the score that the totals said it would.
pub proof fn totals_are_scores(route: Route, crew: Crew, scoring: Scoring, follows_advice: Bool) {
  claim if totals_of(route, crew, scoring) returns totals
      and controls_of(route) returns controls
      and drive(route, Crew { ..crew, follows_advice }) returns legs
      and scores_of(controls, legs) returns scores {
    scores.sum(score => points_lost(score, scoring))
      == if follows_advice { totals.following } else { totals.ignoring }
  }
}
