// Turns courses into lines that round to the exact brightness at every moment.
import ./courses { Course }
import ./exact_sum { ExactSum }
import ./lines { Line, line_fraction_bits, whole_lux }

// Makes `traced` the lines for these courses, each of which gets one or more. `sum_from` is only
// asked about moments that are very close to half a lux.
pub simd fn trace(all: [Course], edit traced: List<Line>, sum_from: fn(Int) -> ExactSum) {
  traced.clear()
  for course in all {
    line = line_above(course, course.start)
    if first_doubt(line) is none {
      traced.push(line)
    } else {
      trace_with_doubts(course, edit traced, sum_from)
    }
  }
}

simd fn trace_with_doubts(course: Course, edit traced: List<Line>, sum_from: fn(Int) -> ExactSum) {
  var start = course.start, sum = ExactSum(start, end: start)
  while start < course.end {
    line = line_above(course, start)
    doubt = first_doubt(line) else return traced.push(line)

    // On a slow fade, it's usually enough to start a new line, since that has less surplus.
    if first_doubt(Line { ..line_above(course, doubt), end: doubt + 1 }) is none {
      start = doubt
      traced.push(Line { ..line, end: start })
      continue
    }

    if sum.end <= doubt { sum = sum_from(doubt) }
    if sum.is_coarser_than((1 << line_fraction_bits) / surplus(line.end - line.start)) {
      start = min(sum.end, course.end)
      traced.push(Line { ..line, end: start })
    } else {
      (level, end) = sum.level_from(doubt)
      start = min(end, course.end)
      if doubt > line.start { traced.push(Line { ..line, end: doubt }) }
      traced.push(Line { start: doubt, end: start, initial: level << line_fraction_bits, slope: 0 })
    }
  }
}

const extra_bits = courses.course_fraction_bits - line_fraction_bits

// The rest of a course, as a line that's never below the exact sum. In a line's units, the course
// is within 1 of that sum, and the shift loses less than 1.
inline fn line_above(course: Course, start: Int) -> Line {
  initial = Int(course.output_at(start) >> extra_bits) + 2
  Line { start, end: course.end, initial, slope: -Int(-course.slope >> extra_bits) }
}

// After some moments, that line is above the exact sum by less than this.
inline fn surplus(moments: Int) -> Int { moments + 3 }

// The first moment at which the surplus might be what takes a line up to the next lux.
inline fn first_doubt(line: Line) -> Int? {
  (size, last) = (line.end - line.start, line.output_at(line.end - 1))
  (lowest, highest) = (min(line.initial, last) - surplus(size), max(line.initial, last))
  if whole_lux(lowest) == whole_lux(highest) { return none }
  over_half = u32.wrap(line.initial + (1 << (line_fraction_bits - 1)))
  clear = count_clear(over_half, u32.wrap(line.slope), size)
  if clear < size { line.start + clear } else { none }
}

const lanes = 16

// Counts the moments, at least up to `size`, until a line is over a half by less than its surplus.
// A u32 has just the `line_fraction_bits`, so whole lux are meant to wrap away.
inline fn count_clear(over_half: u32, slope: u32, size: Int) -> Int {
  var overs = [u32(0); lanes], surpluses = [u32(0); lanes]
  for k in 0..lanes { overs[k] = over_half +% slope *% u32(k) }
  for k in 0..lanes { surpluses[k] = u32(surplus(k)) }
  for row in 0..size by lanes {
    var doubts: u32 = 0
    for k in 0..lanes {
      doubts |= if overs[k] < surpluses[k] { u32(1) << k } else { 0 }
    }

    if doubts != 0 { return row + doubts.trailing_zeros() }
    for k in 0..lanes { overs[k] = overs[k] +% slope *% lanes }
    for k in 0..lanes { surpluses[k] = surpluses[k] +% lanes }
  }

  size
}
