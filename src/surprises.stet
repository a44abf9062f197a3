// Gathers the moments that are over a limit into surprises.
import ./readings { Measure }
import ./timeline { Span, second }

pub table Kind | measure: Measure | warning: Str {
  loud_sound   | :loudness        | "Loud sound"
  sudden_sound | :sound_jump      | "Sudden sound"
  bright_light | :brightness      | "Bright light"
  brighter     | :light_jump      | "Suddenly brighter"
  darker       | :light_jump      | "Suddenly darker"
  flashing     | :light_jump      | "Flashing light"
}

// `causes` has the places in the running order of the cues that are most behind it.
pub data Surprise { kind: Kind, span: Span, peak: Int, causes: List<Int> }

// Adds to the stretches that are over a limit, given the next readings, from the moment `start`.
// Moments with less than a second's calm between them are one stretch, as a drum roll is.
pub fn gather(edit found: List<Span>, start: Size, values: [Int], limit: Int) {
  require found.last() is not some(last) or 0 <= last.start < last.end <= start

  // No moment that's over the limit is left out, and none that was found before is lost.
  claim every i in 0..values.size {
    if values[i] > limit { covers(found, start + i) }
  }

  claim found.size >= old found.size
  claim every i in 0..old found.size {
    found[i].start == (old found)[i].start and found[i].end >= (old found)[i].end
  }

  // There are no false alarms: each new start and end is on a moment that's over the limit.
  claim every i in old found.size..found.size { is_over(values, found[i].start - start, limit) }

  claim every i in 0..found.size {
    (old found).get(i) == found[i] or is_over(values, found[i].end - 1 - start, limit)
  }

  claim every i in old found.size..found.size { found[i].start < found[i].end }

  // The stretch that's still growing is `from..end`, which is empty until the first one is found.
  growing = found.pop() else Span { start: 0, end: 0 }
  var from = growing.start, end = growing.end
  for i, value in values {
    invariant 0 <= from <= end <= start + i
    invariant if from < end {
      (old found).get(found.size) == Span { start: from, end }
        or is_over(values, end - 1 - start, limit)
    }

    if value <= limit { continue }
    at = start + i
    if from == end {
      from = at
    } else if at - end >= second {
      found.push(Span { start: from, end })
      from = at
    }

    end = at + 1
  }

  if from < end { found.push(Span { start: from, end }) }
}

pub spec fn covers(found: [Span], moment: Int) -> Bool {
  any span in found { span.start <= moment < span.end }
}

// The span's first and last readings are over the limit.
pub spec fn has_ends_over(values: [Int], span: Span, limit: Int) -> Bool {
  span.start < span.end
    and is_over(values, span.start, limit)
    and is_over(values, span.end - 1, limit)
}

spec fn is_over(values: [Int], at: Int, limit: Int) -> Bool {
  0 <= at < values.size and values[at] > limit
}
