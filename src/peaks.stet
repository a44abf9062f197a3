// Finds the highest of a series of readings, with vector instructions.

// A block is small enough to be still in the cache when it's searched for the peak's position.
const block_size = 1024

pub data Peak { value: Int, at: Size }

// The peak is the highest of the values, at the first place that has it.
pub spec fn is_peak_of(values: [Int], peak: Peak) -> Bool {
  peak.at < values.size
    and values[peak.at] == peak.value
    and (every i in 0..values.size { values[i] <= peak.value })
    and (every i in 0..peak.at { values[i] < peak.value })
}

simd fn highest(values: [Int]) -> Int {
  require values.size > 0
  claim every i in 0..values.size { values[i] <= result }
  claim values.has(result)

  var top = values[0]
  for i in 0..values.size { top = max(top, values[i]) }

  top
}

pub fn find(values: [Int]) -> Peak {
  require values.size > 0
  claim never panics
  claim is_peak_of(values, result)

  var value = values[0], at: Size = 0, start: Size = 0
  while start < values.size {
    // The best value so far is first found at `at` or later.
    invariant every i in 0..at { values[i] < value }
    invariant any i in at..values.size { values[i] == value }

    end = min(start + block_size, values.size)
    top = highest(values[start..end])
    if top > value { (value, at) = (top, start) }
    start = end
  }

  // So far, `at` is only the start of the peak's block.
  while values[at] != value { at += 1 }

  Peak { value, at }
}
