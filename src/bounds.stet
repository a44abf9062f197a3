// Bounds on the sound's readings, from estimates of its levels. They're found a row of moments at a
// time. Each list of levels begins a second before its first moment, and has a spare row at its
// end.
import ./readings { Measure, Thresholds }
import ./shows { Show }
import ./sound { no_jump }
import ./timeline { second, tenth }

pub const lanes = 16
pub type Row = [F32; lanes]

// A level that's estimated at x is within `fixed + per_root * sqrt(x + fixed)` of that. The same
// goes for an average of levels, since the square root is concave.
pub data Tolerance { fixed: F32 = 1.0, per_root: F32 = 0.0 }

// The limits and the room, as floats.
pub data Scale { level: F32, jump: F32, room: F32 }

pub fn Scale.of(show: Show) -> Scale {
  Thresholds { level, jump } = sound.thresholds(show)
  Scale { level: F32(level), jump: F32(jump), room: F32(sound.room_energy(show)) }
}

// Lifts the other measure's limit.
pub fn Scale.only(self, measure: Measure) -> Scale {
  if measure.is_jump {
    Scale { ..self, level: F32.infinity() }
  } else {
    Scale { ..self, jump: F32.infinity() }
  }
}

pub data Range { low: Row, high: Row }

pub data Bounds { level: Range, jump: Range }

// Every bound is widened by this share. That's 64 roundings of a float, and fewer than 40 go into
// finding a bound and using it.
const margin: F32 = 1.0 / 262_144.0

pub inline fn larger(a: F32, b: F32) -> F32 {
  if a > b { a } else { b }
}

// Returns the levels of a row of moments, and the averages of the seconds before them.
inline fn estimates(levels: [F32], at: Size) -> (Row, Row) {
  window = levels[at..at + second + lanes]
  var level = [F32(0); lanes], earlier = [F32(0); lanes]
  for k in 0..lanes { level[k] = window[second + k] }
  for k in 0..lanes { earlier[k] = window[k] }
  for tenths in 1..second / tenth {
    for k in 0..lanes { earlier[k] += window[tenths * tenth + k] }
  }

  for k in 0..lanes { earlier[k] *= F32(tenth) / F32(second) }
  (level, earlier)
}

inline fn around(estimate: Row, tolerance: Tolerance) -> Range {
  var error = estimate, low = estimate, high = estimate
  for k in 0..lanes {
    most = larger(estimate[k] + tolerance.fixed, 0.0)
    error[k] = tolerance.fixed + tolerance.per_root * most.sqrt() + margin * most
  }

  for k in 0..lanes { low[k] = larger(estimate[k] - error[k], 0.0) }
  for k in 0..lanes { high[k] = estimate[k] + error[k] }
  Range { low, high }
}

pub inline fn of_row(levels: [F32], at: Size, tolerance: Tolerance, scale: Scale) -> Bounds {
  (latest, earlier) = estimates(levels, at)
  (level, baseline) = (around(latest, tolerance), around(earlier, tolerance))
  var low = latest, high = latest
  for k in 0..lanes {
    low[k] = F32(no_jump) * level.low[k] / larger(baseline.high[k], scale.room)
  }

  // A jump is rounded up.
  for k in 0..lanes {
    high[k] = F32(no_jump) * level.high[k] / larger(baseline.low[k], scale.room) + 1.0
  }

  Bounds { level, jump: Range { low, high } }
}

// Any share would do here. This one is tight for levels near the usual limits.
const loose_share: F32 = 1.0 / 128.0

// This is false only if no reading in the row is over a limit. It needs no root or division, since
// `per_root * sqrt(x)` is never more than `share * x + per_root^2 / (4 * share)`.
pub inline fn may_be_over(levels: [F32], at: Size, tolerance: Tolerance, scale: Scale) -> Bool {
  (latest, earlier) = estimates(levels, at)
  share = loose_share + margin
  fixed = (tolerance.fixed + tolerance.per_root * tolerance.per_root * (0.25 / loose_share))
    * (1.0 + share)
  ratio = scale.jump / F32(no_jump)
  var over: u32 = 0
  for k in 0..lanes {
    high = latest[k] * (1.0 + share) + fixed
    steepest = ratio * larger(earlier[k] * (1.0 - share) - fixed, scale.room)
    limit = if steepest < scale.level { steepest } else { scale.level }
    over |= if high > limit { u32(1) << k } else { 0 }
  }

  over != 0
}
