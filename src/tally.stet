// Sums up one measure's readings a piece at a time, so that a whole show's are never in memory.
import ./peaks { Peak }
import ./surprises
import ./timeline { Span, second }

// For each stretch, `worst_moments` has the peak of each of its seconds that's over the limit.
// `readings` has all that were added, one for each of the show's first `size` moments.
pub type Tally {
  pub readonly limit: Int,
  pub readonly peak: Peak = Peak { value: 0, at: 0 },
  pub readonly moments_over: Int = 0,
  pub readonly stretches: List<Span> = [],
  pub readonly worst_moments: List<List<Peak>> = [],
  pub readonly size: Size = 0,
  pub readonly readings: ProofOnly<List<Int>> = proof_only([]),
}
  claim @size == @readings.size
  claim @size == 0 or peaks.is_peak_of(@readings, @peak)
  claim @moments_over == @readings.count(value => value > @limit)
  claim every at in 0..@readings.size {
    if @readings[at] > @limit { surprises.covers(@stretches, at) }
  }
  claim every span in @stretches { surprises.has_ends_over(@readings, span, @limit) }

pub fn Tally.new(limit: Int) -> Tally { Tally { limit } }

// Adds the readings of the next moments.
pub fn Tally.add(edit self, values: [Int]) {
  require values.size > 0
  claim @readings == old @readings + values and @limit == old @limit

  start = @size
  @size += values.size
  @readings = proof_only(@readings + values)
  highest = peaks.find(values)
  if start == 0 or highest.value > @peak.value {
    @peak = Peak { ..highest, at: start + highest.at }
  }

  if highest.value <= @limit { return }

  @moments_over += count_over(values, @limit)
  growing = max(@stretches.size - 1, 0)
  surprises.gather(edit @stretches, start, values, @limit)
  @worst_moments.grow_to(@stretches.size, [])
  for index in growing..@stretches.size {
    note_worst_moments(edit @worst_moments[index], @stretches[index], start, values, @limit)
  }
}

simd fn count_over(values: [Int], limit: Int) -> Int { values.count(value => value > limit) }

// A stretch's seconds are counted from its start, so one may have begun in an earlier piece.
fn note_worst_moments(
  edit worst: List<Peak>,
  stretch: Span,
  start: Int,
  values: [Int],
  limit: Int,
) {
  first = max(stretch.start, start)
  for from in first - (first - stretch.start) % second..stretch.end by second {
    part = Span { start: max(from, first), end: max(min(from + second, stretch.end), first) }
    if part.size() == 0 { return }
    found = peaks.find(values[part.start - start..part.end - start])
    peak = Peak { ..found, at: part.start + found.at }
    if edit worst.last() is some(last) and last.at >= from {
      if peak.value > last.value { last = peak }
    } else if peak.value > limit {
      worst.push(peak)
    }
  }
}
