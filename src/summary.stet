// Turns one measure's tally into its peak and its surprises.
import ./meters { Meter }
import ./peaks { Peak }
import ./readings { Measure }
import ./surprises { Surprise, has_ends_over }
import ./tally { Tally }
import ./timeline { Span }

// What was found in one measure's `readings`.
pub type Summary {
  pub readonly measure: Measure,
  pub readonly limit: Int,
  pub readonly peak: Peak,
  pub readonly moments_over: Int,
  pub readonly surprises: List<Surprise>,
  pub readonly readings: ProofOnly<List<Int>>,
}
  // The peak is the highest reading, at the first moment with that value.
  claim peaks.is_peak_of(@readings, @peak)
  claim @moments_over == @readings.count(value => value > @limit)
  // Every reading that's over the limit is in a surprise.
  claim every at in 0..@readings.size {
    if @readings[at] > @limit {
      any each in @surprises { each.span.start <= at < each.span.end }
    }
  }
  // Each surprise begins and ends on such a reading, and is of a kind that suits the measure.
  claim every each in @surprises {
    has_ends_over(@readings, each.span, @limit) and each.kind.measure == @measure
  }

pub spec fn Summary.is_of(self, meter: Meter, length: Int, limit: Int) -> Bool {
  @measure == meter.measure() and @limit == limit and meter.gives(@readings, length)
}

// `blame` returns the cue that's most behind each of some moments, which are in order of time.
pub fn Summary.new<E>(
  meter: Meter,
  tally: Tally,
  blame: fn([Int]) -> List<Int?> fails E,
) -> Summary {
  require tally.size > 0
  claim if succeeds {
    result.measure == meter.measure()
      and result.limit == tally.limit
      and result.readings == tally.readings
  }

  var found = List<Surprise>(), moments = List<Int>(), owners = List<Int>()
  for index, span in tally.stretches {
    invariant are_named(found, tally.stretches[..index], meter.measure())

    (kind, worst) = (meter.kind_of(span, tally.limit), tally.worst_moments[index][..])
    peak = worst[peaks.find(worst.map(each => each.value)).at]
    found.push(Surprise { kind, span, peak: peak.value, causes: [] })

    // The causes are sought where a surprise starts, and at the worst moment of each second. But a
    // bright scene is looked at as a whole, or every small change during it would be blamed.
    moments.push(span.start)
    if kind is :bright_light {
      moments.push(peak.at)
    } else {
      moments += worst.map(each => each.at)
    }

    owners.grow_to(moments.size, index)
  }

  add_causes(edit found, owners, blame(moments))
  prove are_named(found, tally.stretches, meter.measure())
  Summary {
    measure: meter.measure(),
    limit: tally.limit,
    peak: tally.peak,
    moments_over: tally.moments_over,
    surprises: found,
    readings: tally.readings,
  }
}

// There's a surprise of this measure for each stretch.
spec fn are_named(found: [Surprise], stretches: [Span], measure: Measure) -> Bool {
  found.size == stretches.size and every i in 0..found.size {
    found[i].span == stretches[i] and found[i].kind.measure == measure
  }
}

// `owners` has the number of the surprise that each cause is for.
fn add_causes(edit found: [Surprise], owners: [Int], causes: [Int?]) {
  claim every i in 0..found.size {
    found[i].span == (old found)[i].span and found[i].kind == (old found)[i].kind
  }

  for index, cause in causes {
    if cause is some(cue) { found[owners[index]].causes.push(cue) }
  }

  for edit surprise in found { surprise.causes = Set.of(surprise.causes).keys() }
}
