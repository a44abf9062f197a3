// Forecasts what a change does to the sound, from estimates of its levels before and after.
import ./bounds { Range, Row, Scale, Shift, lanes, larger, smaller }
import ./goals { Forecast, Goal, Outcome }
import ./products { total }
import ./sketch { Sketch }
import ./timeline { Span }

// The forecast for a span in which a measure may be over its limit, before the change or after it.
pub data Preview { is_jump: Bool, span: Span, forecast: Forecast }

// A preview that's in doubt is settled by mixing it, so it's kept short.
const longest_preview = 4 * lanes

// This is false only if the measure is within its limit throughout the span.
pub simd fn may_be_over(
  sketch: Sketch,
  levels: [F32],
  span: Span,
  scale: Scale,
  is_jump: Bool,
) -> Bool {
  for at in 0..span.size() by lanes {
    if bounds.may_be_over(is_jump, levels, at, sketch.tolerance_at(span.start + at), scale) {
      return true
    }
  }

  false
}

// The estimates of a span's levels, without a change and with it.
pub data Estimates { span: Span, before: [F32], after: [F32], shift: Shift }

// Adds the span's previews to `found`. The rest of it makes no difference to the outcome.
pub simd fn compare(
  sketch: Sketch,
  estimates: Estimates,
  scale: Scale,
  goal: Goal,
  edit found: List<Preview>,
) {
  compare_measure(false, sketch, estimates, scale, goal, edit found)
  compare_measure(true, sketch, estimates, scale, goal, edit found)
}

inline fn compare_measure(
  is_jump: Bool,
  sketch: Sketch,
  estimates: Estimates,
  scale: Scale,
  goal: Goal,
  edit found: List<Preview>,
) {
  Estimates { span, before, after, shift } = estimates
  limit = if is_jump { scale.jump } else { scale.level }
  var at: Size = 0
  while at < span.size() {
    start = at
    var relief = Relief {}
    while at < min(start + longest_preview, span.size()) {
      tolerance = sketch.tolerance_at(span.start + at)
      is_near_limit = bounds.may_be_over(is_jump, before, at, tolerance, scale)
        or bounds.may_be_over(is_jump, after, at, tolerance, scale)
      if not is_near_limit { break }

      was = bounds.of_row(is_jump, before, at, tolerance, scale)
      now = bounds.of_row(is_jump, after, at, tolerance, scale)
      limits = limits_for(i32(span.size() - at), limit)
      var change = relief_between(was, now, limits, 1.0 / limit)
      if not is_jump {
        narrow(
          edit change,
          was,
          bounds.fall(before, after, at, tolerance, shift),
          limits,
          1.0 / limit,
        )
      }

      relief.add(change)
      if goal is :relieve(measure, least_gain) and measure.is_jump == is_jump {
        relief.surely_lowered |= above(was.low, now.high, limits, F32(least_gain))
        relief.maybe_lowered |= above(was.high, now.low, limits, F32(least_gain))
      } else if goal is :worsen_no_moment {
        relief.surely_worsened |= above(now.low, was.high, limits, 1.0)
        relief.maybe_worsened |= above(now.high, was.low, limits, 1.0)
      }

      at += lanes
    }

    if at == start {
      at += lanes
    } else {
      part = Span { start: span.start + start, end: span.start + at }.until(span.end)
      found.push(Preview { is_jump, span: part, forecast: relief.forecast(is_jump) })
    }
  }
}

// Only the first `count` lanes can be over these limits.
inline fn limits_for(count: i32, limit: F32) -> Row {
  var limits = [limit; lanes]
  for k in 0..lanes {
    limits[k] = if i32(k) < count { limit } else { F32.infinity() }
  }

  limits
}

inline fn excess(value: F32, limit: F32, unit: F32) -> F32 {
  over = larger(value - limit, 0.0) * unit
  over * over
}

inline fn relief_between(was: Range, now: Range, limits: Row, unit: F32) -> Range {
  var low = limits, high = limits
  for k in 0..lanes {
    low[k] = excess(was.low[k], limits[k], unit) - excess(now.high[k], limits[k], unit)
  }

  for k in 0..lanes {
    high[k] = excess(was.high[k], limits[k], unit) - excess(now.low[k], limits[k], unit)
  }

  Range { low, high }
}

// Tightens a relief, given how far the readings fall. The excess is convex, so any one fall gives
// its least and its most relief at the two ends of `was`.
inline fn narrow(edit relief: Range, was: Range, fall: Range, limits: Row, unit: F32) {
  for k in 0..lanes {
    least = smaller(
      relief_of(was.low[k], fall.low[k], limits[k], unit),
      relief_of(was.high[k], fall.low[k], limits[k], unit),
    )
    relief.low[k] = larger(relief.low[k], least)
  }

  for k in 0..lanes {
    most = larger(
      relief_of(was.low[k], fall.high[k], limits[k], unit),
      relief_of(was.high[k], fall.high[k], limits[k], unit),
    )
    relief.high[k] = smaller(relief.high[k], most)
  }
}

inline fn relief_of(value: F32, fall: F32, limit: F32, unit: F32) -> F32 {
  excess(value, limit, unit) - excess(value - fall, limit, unit)
}

// The lanes in which one row is over the limit, and more than `factor` times another.
inline fn above(one: Row, other: Row, limits: Row, factor: F32) -> u32 {
  var found: u32 = 0
  for k in 0..lanes {
    found |= if one[k] > larger(other[k] * factor, limits[k]) { u32(1) << k } else { 0 }
  }

  found
}

// Each bit of the last four fields is for a lane in which an over-limit reading is lowered enough,
// or one is left further over.
type Relief {
  least: Row = [0.0; lanes],
  most: Row = [0.0; lanes],
  surely_lowered: u32 = 0,
  maybe_lowered: u32 = 0,
  surely_worsened: u32 = 0,
  maybe_worsened: u32 = 0,
}

inline fn Relief.add(edit self, more: Range) {
  for k in 0..lanes { @least[k] += more.low[k] }
  for k in 0..lanes { @most[k] += more.high[k] }
}

inline fn Relief.forecast(self, is_jump: Bool) -> Forecast {
  Forecast {
    worst: outcome_of(is_jump, F64(total(@least)), @surely_lowered, @maybe_worsened),
    best: outcome_of(is_jump, F64(total(@most)), @maybe_lowered, @surely_worsened),
  }
}

inline fn outcome_of(is_jump: Bool, relief: F64, lowered: u32, worsened: u32) -> Outcome {
  var outcome = Outcome { lowers_some: lowered != 0, worsens_some: worsened != 0 }
  if is_jump { outcome.jump_relief = relief } else { outcome.level_relief = relief }
  outcome
}
