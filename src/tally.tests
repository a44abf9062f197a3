import sim

// Mostly readings at the limit of 5, so that there's often a second's calm.
fn any_readings() -> List<Int> {
  var values = List.filled(700, 5)
  for _ in 0..Sim.below(20) { values[Sim.below(values.size)] = Sim.below(9) }
  values
}

fn first_peak(values: [Int], start: Int, end: Int) -> Peak {
  var peak = Peak { value: values[start], at: start }
  for at in start..end {
    if values[at] > peak.value { peak = Peak { value: values[at], at } }
  }

  peak
}

test "however the readings are cut into pieces, the tally is a plain scan's" (_run: u8) {
  values = any_readings()
  var tally = Tally(5), stretches = List<Span>()
  size = sim.one_of([1, 100, 1 + Sim.below(values.size)])
  for start in 0..values.size by size { tally.add(values[start..].first_items(size)) }

  surprises.gather(edit stretches, 0, values, 5)
  expect tally.stretches == stretches
  expect tally.peak == first_peak(values, 0, values.size)
  expect tally.moments_over == values.count(value => value > 5)
  for index, stretch in stretches {
    var worst = List<Peak>()
    for start in stretch.start..stretch.end by 100 {
      worst.push(first_peak(values, start, min(start + 100, stretch.end)))
    }

    expect tally.worst_moments[index] == worst.filter(peak => peak.value > 5)
  }
}
