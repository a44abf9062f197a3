// Forecasts what a change does to the sound, from estimates of its levels before and after.
import ./bounds { Range, Row, Scale, lanes, larger }
import ./goals { Forecast, Goal, Outcome }
import ./products { total }
import ./readings { Measure }
import ./sketch { Sketch }
import ./timeline { Span }

// The forecast for a span that may have readings over a limit, before the change or after it.
pub data Preview { span: Span, forecast: Forecast }

// A preview that's in doubt is settled by mixing it, so it's kept short.
const longest_preview = 8 * lanes

// This is false only if no reading in the span is over either limit.
pub simd fn may_be_over(sketch: Sketch, levels: [F32], span: Span, scale: Scale) -> Bool {
  for at in 0..span.size() by lanes {
    if bounds.may_be_over(levels, at, sketch.tolerance_at(span.start + at), scale) { return true }
  }

  false
}

// The rest of the span makes no difference to the outcome.
pub simd fn compare(
  sketch: Sketch,
  before: [F32],
  after: [F32],
  span: Span,
  scale: Scale,
  goal: Goal,
) -> List<Preview> {
  var found = List<Preview>(), at: Size = 0
  while at < span.size() {
    start = at
    var level = Relief {}, jump = Relief {}
    while at < min(start + longest_preview, span.size()) {
      tolerance = sketch.tolerance_at(span.start + at)
      if not bounds.may_be_over(before, at, tolerance, scale)
          and not bounds.may_be_over(after, at, tolerance, scale) {
        break
      }

      was = bounds.of_row(before, at, tolerance, scale)
      now = bounds.of_row(after, at, tolerance, scale)
      count = i32(span.size() - at)
      level.add(was.level, now.level, count, scale.level, least_gain_of(goal, :loudness))
      jump.add(was.jump, now.jump, count, scale.jump, least_gain_of(goal, :sound_jump))
      at += lanes
    }

    if at == start {
      at += lanes
    } else {
      part = Span { start: span.start + start, end: span.start + at }.until(span.end)
      found.push(Preview { span: part, forecast: forecast_of(level, jump) })
    }
  }

  found
}

// No reading can be lowered enough, unless the goal is to relieve its measure.
inline fn least_gain_of(goal: Goal, measure: Measure) -> F32 {
  if goal is :relieve(target, least_gain) and target == measure {
    F32(least_gain)
  } else {
    F32.infinity()
  }
}

// Bounds on one measure's excess before and after. Each bit of the last two fields is for a lane in
// which an over-limit reading is lowered enough.
type Relief {
  before: Range = zero,
  after: Range = zero,
  surely_lowered: u32 = 0,
  maybe_lowered: u32 = 0,
}

const zero = Range { low: [0.0; lanes], high: [0.0; lanes] }

// Adds the first `count` readings of a row.
inline fn Relief.add(edit self, was: Range, now: Range, count: i32, limit: F32, least_gain: F32) {
  var limits = was.low
  for k in 0..lanes {
    limits[k] = if i32(k) < count { limit } else { F32.infinity() }
  }

  unit = 1.0 / limit
  add_excess(edit @before.low, was.low, limits, unit)
  add_excess(edit @before.high, was.high, limits, unit)
  add_excess(edit @after.low, now.low, limits, unit)
  add_excess(edit @after.high, now.high, limits, unit)
  if least_gain == F32.infinity() { return }
  @surely_lowered |= lowered(was.low, now.high, limits, least_gain)
  @maybe_lowered |= lowered(was.high, now.low, limits, least_gain)
}

inline fn add_excess(edit sums: Row, values: Row, limits: Row, unit: F32) {
  for k in 0..lanes {
    over = larger(values[k] - limits[k], 0.0) * unit
    sums[k] += over * over
  }
}

inline fn lowered(was: Row, now: Row, limits: Row, factor: F32) -> u32 {
  var found: u32 = 0
  for k in 0..lanes {
    found |= if was[k] > larger(now[k] * factor, limits[k]) { u32(1) << k } else { 0 }
  }

  found
}

inline fn Relief.least(self) -> F64 { F64(total(@before.low)) - F64(total(@after.high)) }

inline fn Relief.most(self) -> F64 { F64(total(@before.high)) - F64(total(@after.low)) }

inline fn forecast_of(level: Relief, jump: Relief) -> Forecast {
  Forecast {
    worst: Outcome {
      level_relief: level.least(),
      jump_relief: jump.least(),
      lowers_some: (level.surely_lowered | jump.surely_lowered) != 0,
    },
    best: Outcome {
      level_relief: level.most(),
      jump_relief: jump.most(),
      lowers_some: (level.maybe_lowered | jump.maybe_lowered) != 0,
    },
  }
}
