// Sums up one measure's readings a piece at a time, so that a whole show's are never in memory.
import ./peaks { Peak }
import ./surprises
import ./timeline { Span, second }

// For each stretch, `worst_moments` has the peak of each of its seconds that's over the limit.
pub type Tally {
  pub readonly limit: Int,
  pub readonly peak: Peak = Peak { value: 0, at: 0 },
  pub readonly moments_over: Int = 0,
  pub readonly stretches: List<Span> = [],
  pub readonly worst_moments: List<List<Peak>> = [],
}

pub fn Tally.new(limit: Int) -> Tally { Tally { limit } }

// Adds the readings from the moment `start`, which come after all those so far. Any that are
// neither over the limit nor the show's peak may be skipped.
pub fn Tally.add(edit self, start: Size, values: [Int]) {
  require values.size > 0

  highest = peaks.find(values)
  if highest.value > @peak.value { @peak = Peak { ..highest, at: start + highest.at } }
  if highest.value <= @limit { return }

  @moments_over += count_over(values, @limit)
  growing = max(@stretches.size - 1, 0)
  surprises.gather(edit @stretches, start, values, @limit)
  @worst_moments.grow_to(@stretches.size, [])
  for index in growing..@stretches.size {
    note_worst_moments(edit @worst_moments[index], @stretches[index], start, values, @limit)
  }
}

simd fn count_over(values: [Int], limit: Int) -> Int { values.count(value => value > limit) }

// A stretch's seconds are counted from its start, so one may have begun in an earlier piece.
fn note_worst_moments(
  edit worst: List<Peak>,
  stretch: Span,
  start: Int,
  values: [Int],
  limit: Int,
) {
  first = max(stretch.start, start)
  for from in first - (first - stretch.start) % second..stretch.end by second {
    part = Span { start: max(from, first), end: max(min(from + second, stretch.end), first) }
    if part.size() == 0 { return }
    found = peaks.find(values[part.start - start..part.end - start])
    peak = Peak { ..found, at: part.start + found.at }
    if edit worst.last() is some(last) and last.at >= from {
      if peak.value > last.value { last = peak }
    } else if peak.value > limit {
      worst.push(peak)
    }
  }
}
