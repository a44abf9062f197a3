// Works out how far a line of light is over the limits, mostly without visiting its moments.
import ./lines { Line, distance, line_fraction_bits, lane_lux, max_output, nearest_lux, whole_lux }
import ./readings { Thresholds }
import ./shows { max_lux }
import ./timeline { longest_show, tenth }

// Each is the sum of the squares of how far the readings are over their limit.
pub data Excess { level: Int = 0, jump: Int = 0 }

pub fn total(excesses: [Excess]) -> Excess {
  Excess { level: excesses.sum(each => each.level), jump: excesses.sum(each => each.jump) }
}

type Lux = Int where 0 <= it <= max_lux

const lanes = 16

// The levels of some moments in a row.
type Row = [i32; lanes]

// A row goes on past its line's end, so its levels may be far beyond any real one.
spec fn is_in_range(row: Row) -> Bool {
  every k in 0..lanes { -(1 << 27) <= row[k] <= 1 << 27 }
}

spec fn plain_excess(reading: Int, limit: Int) -> Int {
  if reading > limit { (reading - limit) * (reading - limit) } else { 0 }
}

// Makes `excesses` those of `lines`. The lines before them are `earlier`, and if there are too few
// of those, the light is taken to have been steady.
pub simd fn weigh(earlier: [Line], lines: [Line], limits: Thresholds, edit excesses: List<Excess>) {
  require 0 <= limits.level <= max_lux, 0 <= limits.jump <= max_lux

  excesses.clear()
  var recent = levels_before(earlier, lines.first() else return)
  for line in lines {
    size = line.end - line.start
    first = row_of(line.initial, line.slope)
    var jump = opening_jumps(recent, first, i32(min(size, tenth)), i32(limits.jump))
    if size < tenth {
      recent = slide(recent, first, size)
    } else {
      recent = row_of(line.output_at(line.end - lanes), line.slope)
      jump += later_jumps(line, first, recent, limits.jump)
    }

    excesses.push(Excess { level: level_excess(line, limits.level), jump })
  }
}

// Only the last tenth of a second of a row of recent levels is ever read.
inline fn levels_before(earlier: [Line], line: Line) -> Row {
  claim is_in_range(result)

  var row = [i32(0); lanes], count = earlier.size, current = line
  for back in 1..=tenth {
    if line.start - back < current.start and count > 0 {
      count -= 1
      current = earlier[count]
    }

    level: Lux = whole_lux(current.output_at(max(line.start - back, current.start)))
    row[lanes - back] = i32(level)
  }

  row
}

inline fn row_of(initial: Int, slope: Int) -> Row {
  require -(1 << 58) <= initial <= 1 << 58, -(1 << 53) <= slope <= 1 << 53
  claim every k in 0..lanes { result[k] == nearest_lux(initial + slope * k) }
  claim is_in_range(result)

  var row = [i32(0); lanes]
  for k in 0..lanes { row[k] = lane_lux(initial + slope * k) }
  row
}

spec fn level_in(recent: Row, next: Row, at: Int) -> Int {
  if at < 0 or at >= 2 * lanes { 0 } else if at < lanes { recent[at] } else { next[at - lanes] }
}

// The most that a lane of `next` differs from any of the `count` levels before it.
spec fn plain_jump(recent: Row, next: Row, lane: Int, count: Int) -> Int {
  if count <= 0 { return 0 }
  change =
    distance(level_in(recent, next, lanes + lane), level_in(recent, next, lanes + lane - count))
  max(change, plain_jump(recent, next, lane, count - 1))
}

spec fn plain_jump_excess(recent: Row, next: Row, moments: Int, limit: Int) -> Int {
  if moments <= 0 { return 0 }
  jump = plain_jump(recent, next, moments - 1, tenth)
  plain_jump_excess(recent, next, moments - 1, limit) + plain_excess(jump, limit)
}

// The row that starts `count` lanes into `recent`, and goes on into `next`.
inline fn slide(recent: Row, next: Row, count: Int) -> Row {
  require 0 <= count <= lanes
  claim every k in 0..lanes { result[k] == level_in(recent, next, count + k) }

  var both = [i32(0); 2 * lanes], row = [i32(0); lanes]
  for k in 0..lanes { both[k] = recent[k] }
  for k in 0..lanes { both[lanes + k] = next[k] }
  for k in 0..lanes { row[k] = both[count + k] }
  row
}

// The excess in a line's first `count` jumps, which look back at the lines before it.
inline fn opening_jumps(recent: Row, first: Row, count: i32, limit: i32) -> Int {
  proved require is_in_range(recent)
    and is_in_range(first)
    and 0 <= limit <= max_lux
    and count <= lanes
  claim result == plain_jump_excess(recent, first, count, limit)

  var lowest = first, highest = first
  for back in 1..tenth + 1 {
    invariant is_in_range(lowest) and is_in_range(highest)
    invariant every k in 0..lanes {
      max(Int(first[k]) - lowest[k], Int(highest[k]) - first[k])
        == plain_jump(recent, first, k, back - 1)
    }

    before = slide(recent, first, lanes - back)
    for k in 0..lanes { lowest[k] = min(lowest[k], before[k]) }
    for k in 0..lanes { highest[k] = max(highest[k], before[k]) }
  }

  var over = [i32(0); lanes], sum = 0
  for k in 0..lanes {
    jump = max(first[k] -% lowest[k], highest[k] -% first[k])
    over[k] = if i32(k) < count { max(jump -% limit, 0) } else { 0 }
  }

  prove every k in 0..lanes {
    over[k] <= 1 << 28
      and over[k] == if k < count { max(plain_jump(recent, first, k, tenth) - limit, 0) } else { 0 }
  }

  for k in 0..lanes {
    invariant 0 <= sum <= k << 56
    invariant sum == plain_jump_excess(recent, first, min(k, Int(count)), limit)

    sum = sum +% Int(over[k]) * Int(over[k])
  }

  sum
}

// Along one line, rounding leaves each jump at `least` or one more. Their sum telescopes to the
// difference between the line's two ends, which tells how many there are of each.
inline fn later_jumps(line: Line, first: Row, last: Row, limit: Int) -> Int {
  least = (tenth * line.slope.abs()) >> line_fraction_bits
  if least < limit { return 0 }
  var rise = 0
  for k in 0..tenth { rise += Int(last[lanes - tenth + k]) - first[k] }
  count = line.end - line.start - tenth
  larger = rise.abs() - least * count
  (count - larger) * square(least - limit) + larger * square(least + 1 - limit)
}

spec fn plain_level_excess(line: Line, moments: Int, limit: Int) -> Int {
  if moments <= 0 { return 0 }
  level = nearest_lux(line.initial + line.slope * (moments - 1))
  plain_level_excess(line, moments - 1, limit) + plain_excess(level, limit)
}

// A whole day at `max_lux` only just fits in the sum.
inline fn level_excess(line: Line, limit: Lux) -> Int {
  require 0 < line.end - line.start <= longest_show + tenth
  require 0 <= line.initial <= max_output, 0 <= line.output_at(line.end - 1) <= max_output
  claim result == plain_level_excess(line, line.end - line.start, limit)

  size = line.end - line.start
  (first, last) = (whole_lux(line.initial), whole_lux(line.output_at(line.end - 1)))
  prove every i in 0..size {
    min(first, last) <= nearest_lux(line.initial + line.slope * i) <= max(first, last)
  }

  prove if first == last or max(first, last) <= limit {
    every n in 0..=size {
      plain_level_excess(line, n, limit) == n * plain_excess(first, limit)
    }
  }

  if max(first, last) <= limit { return 0 }
  if first == last { return size * square(first - limit) }

  narrow_limit = i32(limit)
  var output = line.initial, sum = 0
  for i in 0..size {
    invariant i == size or output == line.initial + line.slope * i
    invariant sum == plain_level_excess(line, i, limit) and 0 <= sum <= i * max_lux * max_lux

    over = Int(max(lane_lux(output) -% narrow_limit, 0))
    sum = sum +% over * over
    output = output +% line.slope
  }

  sum
}

inline fn square(number: Int) -> Int { number * number }
