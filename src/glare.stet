// Works out how far a line of light is over the limits, mostly without visiting its moments.
import ./lines { Line, fraction_bits, lane_lux, whole_lux }
import ./readings { Thresholds }
import ./timeline { tenth }

// Each is the sum of the squares of how far the readings are over their limit.
pub data Excess { level: Int = 0, jump: Int = 0 }

pub fn total(excesses: [Excess]) -> Excess {
  Excess { level: excesses.sum(each => each.level), jump: excesses.sum(each => each.jump) }
}

const lanes = 16

// The levels of some moments in a row.
type Row = [i32; lanes]

// Makes `excesses` those of `lines`. The lines before them are `earlier`, and if there are too few
// of those, the light is taken to have been steady.
pub simd fn weigh(earlier: [Line], lines: [Line], limits: Thresholds, edit excesses: List<Excess>) {
  excesses.clear()
  var recent = levels_before(earlier, lines.first() else return)
  for line in lines {
    size = line.end - line.start
    first = row_of(line.initial, line.slope)
    var jump = opening_jumps(recent, first, i32(min(size, tenth)), i32(limits.jump))
    if size < tenth {
      recent = slide(recent, first, size)
    } else {
      recent = row_of(line.output_at(line.end - lanes), line.slope)
      jump += later_jumps(line, first, recent, limits.jump)
    }

    excesses.push(Excess { level: level_excess(line, limits.level), jump })
  }
}

// Only the last tenth of a second of a row of recent levels is ever read.
inline fn levels_before(earlier: [Line], line: Line) -> Row {
  var row = [i32(0); lanes], count = earlier.size, current = line
  for back in 1..=tenth {
    if line.start - back < current.start and count > 0 {
      count -= 1
      current = earlier[count]
    }

    row[lanes - back] = i32(whole_lux(current.output_at(max(line.start - back, current.start))))
  }

  row
}

inline fn row_of(initial: Int, slope: Int) -> Row {
  require -(1 << 58) <= initial <= 1 << 58, -(1 << 53) <= slope <= 1 << 53

  var row = [i32(0); lanes]
  for k in 0..lanes { row[k] = lane_lux(initial + slope * k) }
  row
}

// The row that starts `count` lanes into `recent`, and goes on into `next`.
inline fn slide(recent: Row, next: Row, count: Int) -> Row {
  require 0 <= count <= lanes

  var both = [i32(0); 2 * lanes], row = [i32(0); lanes]
  for k in 0..lanes { both[k] = recent[k] }
  for k in 0..lanes { both[lanes + k] = next[k] }
  for k in 0..lanes { row[k] = both[count + k] }
  row
}

// The excess in a line's first `count` jumps, which look back at the lines before it.
inline fn opening_jumps(recent: Row, first: Row, count: i32, limit: i32) -> Int {
  var lowest = first, highest = first
  for back in 1..=tenth {
    before = slide(recent, first, lanes - back)
    for k in 0..lanes { lowest[k] = min(lowest[k], before[k]) }
    for k in 0..lanes { highest[k] = max(highest[k], before[k]) }
  }

  var over = [i32(0); lanes], sum = 0
  for k in 0..lanes {
    jump = max(first[k] -% lowest[k], highest[k] -% first[k])
    over[k] = if i32(k) < count { max(jump -% limit, 0) } else { 0 }
  }

  for k in 0..lanes { sum = sum +% Int(over[k]) * Int(over[k]) }
  sum
}

// Along one line, rounding leaves each jump at `least` or one more. Their sum telescopes to the
// difference between the line's two ends, which tells how many there are of each.
inline fn later_jumps(line: Line, first: Row, last: Row, limit: Int) -> Int {
  least = (tenth * line.slope.abs()) >> fraction_bits
  if least < limit { return 0 }
  var rise = 0
  for k in 0..tenth { rise += Int(last[lanes - tenth + k]) - first[k] }
  count = line.end - line.start - tenth
  larger = rise.abs() - least * count
  (count - larger) * square(least - limit) + larger * square(least + 1 - limit)
}

inline fn level_excess(line: Line, limit: Int) -> Int {
  size = line.end - line.start
  (first, last) = (whole_lux(line.initial), whole_lux(line.output_at(line.end - 1)))
  if max(first, last) <= limit { return 0 }
  if first == last { return size * square(first - limit) }

  narrow_limit = i32(limit)
  var output = line.initial, sum = 0
  for _ in 0..size {
    over = Int(max(lane_lux(output) -% narrow_limit, 0))
    sum = sum +% over * over
    output = output +% line.slope
  }

  sum
}

inline fn square(number: Int) -> Int { number * number }
