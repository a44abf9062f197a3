// What a change to a cue has to do for the audience, if it's to be kept.
import ./readings { Measure, Readings, Thresholds }

// To relieve a measure, a change also has to lower some over-limit reading by more than
// `least_gain`, which is a factor.
pub type Goal = relieve(measure: Measure, least_gain: F64) | do_no_harm

// What a change does. A relief is how much of the excess over a limit it takes away.
pub data Outcome { level_relief: F64 = 0.0, jump_relief: F64 = 0.0, lowers_some: Bool = false }

// A step has to relieve the measure that it's for, by more than it harms the other one.
pub fn Goal.is_met_by(self, outcome: Outcome) -> Bool {
  Outcome { level_relief, jump_relief, lowers_some } = outcome
  match self {
    :relieve(measure, _) => {
      relief = if measure.is_jump { jump_relief } else { level_relief }
      lowers_some and relief > 0.0 and level_relief + jump_relief > 0.0
    }
    :do_no_harm => level_relief >= 0.0 and jump_relief >= 0.0
  }
}

// Bounds on an outcome, which are much quicker to find than the outcome itself.
pub data Forecast { worst: Outcome = Outcome {}, best: Outcome = Outcome {} }

// Whether the goal is met, or none if the forecast is too loose to tell.
pub fn Goal.verdict(self, forecast: Forecast) -> Bool? {
  if @is_met_by(forecast.worst) { return true }
  if @is_met_by(forecast.best) { none } else { false }
}

// Compares the readings before and after a change. Moments that are within the limits in both make
// no difference, so they may be left out.
pub fn Goal.outcome(self, before: Readings, after: Readings, limits: Thresholds) -> Outcome {
  Outcome {
    level_relief: relief_of(
      excess(before.level, limits.level),
      excess(after.level, limits.level),
      limits.level,
    ),
    jump_relief: relief_of(
      excess(before.jump, limits.jump),
      excess(after.jump, limits.jump),
      limits.jump,
    ),
    lowers_some: self is :relieve(measure, least_gain)
      and is_any_lowered(
        before.values(measure),
        after.values(measure),
        limits.limit(measure),
        least_gain,
      ),
  }
}

fn is_any_lowered(before: [Int], after: [Int], limit: Int, factor: F64) -> Bool {
  for at, value in before {
    if value > limit and F64(value) > F64(after[at]) * factor { return true }
  }

  false
}

// Scales a fall in the excess by its limit, so that two measures can be weighed against each other.
pub fn relief_of(before: F64, after: F64, limit: Int) -> F64 {
  before / F64(limit).powi(2) - after / F64(limit).powi(2)
}

// How far the values are over the limit, in all. Squaring makes one sharp jolt count for more than
// the same change spread over a fade.
pub fn excess(values: [Int], limit: Int) -> F64 {
  var total = 0.0
  for value in values {
    if value > limit { total += F64(value - limit).powi(2) }
  }

  total
}
