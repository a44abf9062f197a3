// What a change to a cue has to do for the audience, if it's to be kept.
import ./readings { Measure, Readings, Thresholds }

// To relieve a measure, a change also has to lower some over-limit reading by more than
// `least_gain`, which is a factor. Harm goes by each measure's excess in all, so a change that does
// none may still worsen some moments.
pub type Goal = relieve(measure: Measure, least_gain: F64) | do_no_harm | worsen_no_moment

// What a change does. A relief is how much of the excess over a limit it takes away. A moment is
// worsened if it's left further over a limit. Each Bool is only set for the goal that needs it.
pub data Outcome {
  level_relief: F64 = 0.0,
  jump_relief: F64 = 0.0,
  lowers_some: Bool = false,
  worsens_some: Bool = false,
}

// A step has to relieve the measure that it's for, by more than it harms the other one.
pub fn Goal.is_met_by(self, outcome: Outcome) -> Bool {
  Outcome { level_relief, jump_relief, lowers_some, worsens_some } = outcome
  match self {
    :relieve(measure, _) => {
      relief = if measure.is_jump { jump_relief } else { level_relief }
      lowers_some and relief > 0.0 and level_relief + jump_relief > 0.0
    }
    :do_no_harm => level_relief >= 0.0 and jump_relief >= 0.0
    :worsen_no_moment => not worsens_some
  }
}

// Bounds on an outcome, which are much quicker to find than the outcome itself.
pub data Forecast { worst: Outcome = Outcome {}, best: Outcome = Outcome {} }

pub fn Forecast.plus(self, other: Forecast) -> Forecast {
  Forecast { worst: @worst.plus(other.worst), best: @best.plus(other.best) }
}

fn Outcome.plus(self, other: Outcome) -> Outcome {
  Outcome {
    level_relief: @level_relief + other.level_relief,
    jump_relief: @jump_relief + other.jump_relief,
    lowers_some: @lowers_some or other.lowers_some,
    worsens_some: @worsens_some or other.worsens_some,
  }
}

fn Forecast.level_doubt(self) -> F64 { @best.level_relief - @worst.level_relief }

fn Forecast.jump_doubt(self) -> F64 { @best.jump_relief - @worst.jump_relief }

// Whether the goal is met, or none if the forecast is too loose to tell.
pub fn Goal.verdict(self, forecast: Forecast) -> Bool? {
  if @is_met_by(forecast.worst) { return true }
  if @is_met_by(forecast.best) { none } else { false }
}

// How much a part of a forecast keeps the whole from having a verdict. It only affects the speed.
pub fn Goal.doubt(self, part: Forecast, whole: Forecast) -> F64 {
  if self is :worsen_no_moment {
    if not part.worst.worsens_some { return -F64.infinity() }
    return -(part.worst.level_relief + part.worst.jump_relief)
  }

  if self is :relieve(_, _) and not whole.worst.lowers_some and part.best.lowers_some {
    return F64.infinity()
  }

  // If a measure's doubt is enough to spoil the best case, then it has to be settled.
  if not @is_met_by(Outcome { ..whole.best, jump_relief: whole.worst.jump_relief }) {
    return part.jump_doubt()
  }

  if not @is_met_by(Outcome { ..whole.best, level_relief: whole.worst.level_relief }) {
    return part.level_doubt()
  }

  part.level_doubt() + part.jump_doubt()
}

// Adding up a day's floats in another order moves their sum by less than this share.
const reordering = 1e-8

// Combines some exact readings with a forecast for the rest, which lie among them.
pub fn Goal.forecast(
  self,
  before: Readings,
  after: Readings,
  limits: Thresholds,
  rest: Forecast,
) -> Forecast {
  known = @outcome(before, after, limits)
  level = if rest.level_doubt() > 0.0 {
    leeway(before.level, after.level, limits.level)
  } else {
    0.0
  }

  jump = if rest.jump_doubt() > 0.0 { leeway(before.jump, after.jump, limits.jump) } else { 0.0 }
  rest.plus(Forecast {
    worst: known.plus(Outcome { level_relief: -level, jump_relief: -jump }),
    best: known.plus(Outcome { level_relief: level, jump_relief: jump }),
  })
}

fn leeway(before: [Int], after: [Int], limit: Int) -> F64 {
  reordering * (excess(before, limit) + excess(after, limit))
}

// Compares the readings before and after a change. Moments that are within the limits in both make
// no difference, so they may be left out.
pub fn Goal.outcome(self, before: Readings, after: Readings, limits: Thresholds) -> Outcome {
  Outcome {
    level_relief: excess(before.level, limits.level) - excess(after.level, limits.level),
    jump_relief: excess(before.jump, limits.jump) - excess(after.jump, limits.jump),
    lowers_some: self is :relieve(measure, least_gain)
      and is_any_lowered(
        before.values(measure),
        after.values(measure),
        limits.limit(measure),
        least_gain,
      ),
    worsens_some: self is :worsen_no_moment
      and (is_any_worsened(before.level, after.level, limits.level)
        or is_any_worsened(before.jump, after.jump, limits.jump)),
  }
}

fn is_any_lowered(before: [Int], after: [Int], limit: Int, factor: F64) -> Bool {
  for at, value in before {
    if value > limit and F64(value) > F64(after[at]) * factor { return true }
  }

  false
}

fn is_any_worsened(before: [Int], after: [Int], limit: Int) -> Bool {
  any at in 0..before.size { after[at] > max(before[at], limit) }
}

// How far the values are over the limit, in all. Squaring makes one sharp jolt count for more than
// the same change spread over a fade.
pub fn excess(values: [Int], limit: Int) -> F64 {
  var total = 0.0
  for value in values {
    if value > limit { total += F64(value - limit).powi(2) }
  }

  total / F64(limit).powi(2)
}
