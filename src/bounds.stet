// Bounds on the sound's readings, from estimates of its levels. They're found a row of moments at a
// time. Each list of levels begins a second before its first moment, and has a spare row at its
// end.
import ./readings { Measure, Thresholds }
import ./shows { Show }
import ./sound { no_jump }
import ./timeline { second, tenth }

pub const lanes = 16
pub type Row = [F32; lanes]

// A level that's estimated at x is within `fixed + per_root * sqrt(x + fixed)` of that. The same
// goes for an average of levels, since the square root is concave.
pub data Tolerance { fixed: F32 = 1.0, per_root: F32 = 0.0 }

// The limits and the room, as floats.
pub data Scale { level: F32, jump: F32, room: F32 }

pub fn Scale.of(show: Show) -> Scale {
  Thresholds { level, jump } = sound.thresholds(show)
  Scale { level: F32(level), jump: F32(jump), room: F32(sound.room_energy(show)) }
}

pub data Range { low: Row, high: Row }

// Every bound is widened by this share. That's 64 roundings of a float, and fewer than 40 go into
// finding a bound and using it.
const margin: F32 = 1.0 / 262_144.0

pub inline fn larger(a: F32, b: F32) -> F32 {
  if a > b { a } else { b }
}

pub inline fn smaller(a: F32, b: F32) -> F32 {
  if a < b { a } else { b }
}

inline fn latest(levels: [F32], at: Size) -> Row {
  window = levels[at..at + second + lanes]
  var row = [F32(0); lanes]
  for k in 0..lanes { row[k] = window[second + k] }
  row
}

// The average level in the second before each moment's tenth.
inline fn earlier(levels: [F32], at: Size) -> Row {
  window = levels[at..at + second + lanes]
  var row = [F32(0); lanes]
  for k in 0..lanes { row[k] = window[k] }
  for tenths in 1..second / tenth {
    for k in 0..lanes { row[k] += window[tenths * tenth + k] }
  }

  for k in 0..lanes { row[k] *= F32(tenth) / F32(second) }
  row
}

inline fn error_of(estimate: F32, tolerance: Tolerance) -> F32 {
  most = larger(estimate + tolerance.fixed, 0.0)
  tolerance.fixed + tolerance.per_root * most.sqrt() + margin * most
}

// Returns which of some levels is highest, unless their estimates are too close to tell.
pub fn clearly_highest(estimates: [F32], tolerance: Tolerance) -> Int? {
  top = try estimates.find_max_by(estimate => estimate)
  least = estimates[top] - error_of(estimates[top], tolerance)
  if estimates.count(estimate => estimate + error_of(estimate, tolerance) >= least) == 1 {
    top
  } else {
    none
  }
}

inline fn around(estimate: Row, tolerance: Tolerance) -> Range {
  var error = [F32(0); lanes], low = estimate, high = estimate
  for k in 0..lanes { error[k] = error_of(estimate[k], tolerance) }
  for k in 0..lanes { low[k] = larger(estimate[k] - error[k], 0.0) }
  for k in 0..lanes { high[k] = estimate[k] + error[k] }
  Range { low, high }
}

// Bounds a row of levels, or of jumps.
pub inline fn of_row(
  is_jump: Bool,
  levels: [F32],
  at: Size,
  tolerance: Tolerance,
  scale: Scale,
) -> Range {
  level = around(latest(levels, at), tolerance)
  if not is_jump { return level }

  baseline = around(earlier(levels, at), tolerance)
  var low = level.low, high = level.high
  for k in 0..lanes {
    low[k] = F32(no_jump) * low[k] / larger(baseline.high[k], scale.room)
  }

  // A jump is rounded up.
  for k in 0..lanes {
    high[k] = F32(no_jump) * high[k] / larger(baseline.low[k], scale.room) + 1.0
  }

  Range { low, high }
}

// A change to one voice. As square roots of a level, `size` is the most that it adds to the mix or
// takes away, and `rounding` is the most that the voice's own rounding can.
pub data Shift { size: F32, rounding: F32 }

// Bounds how far a row of levels falls. The other voices are rounded in the same way before and
// after, so their share of the error mostly cancels.
pub inline fn fall(
  before: [F32],
  after: [F32],
  at: Size,
  tolerance: Tolerance,
  shift: Shift,
) -> Range {
  (was, now) = (latest(before, at), latest(after, at))
  fixed = 2.0 * tolerance.fixed + tolerance.per_root * shift.size
  var error = [F32(0); lanes], low = was, high = was
  for k in 0..lanes {
    (a, b) = (larger(was[k] + tolerance.fixed, 0.0), larger(now[k] + tolerance.fixed, 0.0))
    error[k] = fixed + 2.0 * shift.rounding * (a.sqrt() + b.sqrt()) + margin * (a + b)
  }

  for k in 0..lanes { low[k] = was[k] - now[k] - error[k] }
  for k in 0..lanes { high[k] = was[k] - now[k] + error[k] }
  Range { low, high }
}

// Any share would do here. This one is tight for levels near the usual limits.
const loose_share: F32 = 1.0 / 128.0

// This is false only if no reading in the row is over its limit. It needs no root or division,
// since `per_root * sqrt(x)` is never more than `share * x + per_root^2 / (4 * share)`.
pub inline fn may_be_over(
  is_jump: Bool,
  levels: [F32],
  at: Size,
  tolerance: Tolerance,
  scale: Scale,
) -> Bool {
  share = loose_share + margin
  for_roots = tolerance.per_root * tolerance.per_root * (0.25 / loose_share)
  fixed = (tolerance.fixed + for_roots) * (1.0 + share)
  var limits = [scale.level; lanes], over: u32 = 0
  if is_jump {
    (ratio, baseline) = (scale.jump * (1.0 / F32(no_jump)), earlier(levels, at))
    for k in 0..lanes {
      limits[k] = ratio * larger(baseline[k] * (1.0 - share) - fixed, scale.room)
    }
  }

  level = latest(levels, at)
  for k in 0..lanes {
    over |= if level[k] * (1.0 + share) + fixed > limits[k] { u32(1) << k } else { 0 }
  }

  over != 0
}
