// Gathers the moments that are over a limit into surprises.
import ./readings { Measure, Measurement, AllThresholds }
import ./timeline { Span, second }

pub data Surprise { measure: Measure, span: Span }

// Returns a show's surprises in order of time.
pub fn find(measurement: Measurement, thresholds: AllThresholds) -> List<Surprise> {
  // No moment that's over a limit is left out.
  claim every measure: Measure {
    covers(result, measure, measurement.values(measure), thresholds.limit(measure))
  }

  // There are no false alarms.
  claim every surprise in result {
    is_tight(
      surprise.span,
      measurement.values(surprise.measure),
      thresholds.limit(surprise.measure),
    )
  }

  var found = stretches_over(:sound_jump, measurement.sound.jump, thresholds.sound.jump)
    + stretches_over(:loudness, measurement.sound.level, thresholds.sound.level)
    + stretches_over(:light_jump, measurement.light.jump, thresholds.light.jump)
    + stretches_over(:brightness, measurement.light.level, thresholds.light.level)
  found.sort_by(surprise => surprise.span.start)
  found
}

// Every value that's over the limit is inside one of this measure's surprises.
spec fn covers(found: [Surprise], measure: Measure, values: [Int], limit: Int) -> Bool {
  every at in 0..values.size {
    if values[at] > limit {
      any surprise in found { surprise.measure == measure and surprise.span.has(at) }
    }
  }
}

// The span begins and ends on values that are over the limit.
spec fn is_tight(span: Span, values: [Int], limit: Int) -> Bool {
  0 <= span.start < span.end <= values.size
    and values[span.start] > limit
    and values[span.end - 1] > limit
}

// Moments with less than a second's calm between them are one surprise, as a drum roll is.
fn stretches_over(measure: Measure, values: [Int], limit: Int) -> List<Surprise> {
  claim covers(result, measure, values, limit)
  claim every surprise in result {
    surprise.measure == measure and is_tight(surprise.span, values, limit)
  }

  // The stretch that's still growing is `start..end`, which is empty until the first one is found.
  var found = List<Surprise>(), start: Size = 0, end: Size = 0
  for at, value in values {
    invariant start <= end <= at

    if value <= limit { continue }
    if start == end {
      start = at
    } else if at - end >= second {
      found.push(Surprise { measure, span: Span { start, end } })
      start = at
    }

    end = at + 1
  }

  if start < end { found.push(Surprise { measure, span: Span { start, end } }) }
  found
}
