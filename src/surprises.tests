fn stretches_with(over: [Int]) -> List<(Int, Int)> {
  var values = List.filled(400, 5)
  for at in over { values[at] = 6 }
  var found = List<Span>()
  gather(edit found, 0, values, 5)
  found.map(span => (span.start, span.end))
}

test "a reading that's exactly at the limit is no surprise" { expect stretches_with([]).is_empty() }

test "it takes a second's calm to end a surprise" {
  expect stretches_with([0, 100]) == [(0, 101)]
  expect stretches_with([0, 101, 399]) == [(0, 1), (101, 102), (399, 400)]
}
