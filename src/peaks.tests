fn plain_scan(values: [Int]) -> Peak {
  var peak = Peak { value: values[0], at: 0 }
  for at, value in values {
    if value > peak.value { peak = Peak { value, at } }
  }

  peak
}

test "a peak matches a plain scan" (first: Int, rest: List<Int>) {
  values = [first] + rest
  expect find(values) == plain_scan(values)
}

test "the first of two equal peaks wins, on either side of a block's edge" {
  at = each(0, 1, 1023, 1024, 1025, 2047, 2048, 2499)
  var values = List.filled(2500, -3)
  values[at] = 7
  values[min(at + each(1, 1024), 2499)] = 7
  expect find(values) == Peak { value: 7, at }
}
