// The lamps' combined output, as a series of straight lines. There are a few for each cue, however
// far apart the cues are. A line isn't exact, but it rounds to the same lux as the exact sum.
import ./readings { Readings }
import ./shows { max_lux }
import ./timeline { Span, tenth }

pub const line_fraction_bits = 32

// Lux, with that many bits after the binary point.
pub type LineUnits = Int

// The highest output that rounds to `max_lux`.
pub const max_output = (max_lux << line_fraction_bits) + (1 << (line_fraction_bits - 1)) - 1

pub inline fn whole_lux(output: LineUnits) -> Int {
  (output + (1 << (line_fraction_bits - 1))) >> line_fraction_bits
}

// The output is `initial` at the moment `start`, and changes by `slope` each moment until `end`.
pub data Line { start: Int, end: Int, initial: LineUnits, slope: LineUnits }

pub fn Line.output_at(self, moment: Int) -> LineUnits { @initial + @slope * (moment - @start) }

// Each line starts where the one before it ends.
pub fn are_joined(lines: [Line]) -> Bool {
  (lines.all(line => line.start < line.end))
    and (every i in 1..lines.size { lines[i - 1].end == lines[i].start })
}

proof fn joined_lines_are_in_order(lines: [Line]) {
  claim if are_joined(lines) {
    every j in 0..lines.size {
      every i in 0..j { lines[i].end <= lines[j].start }
    }
  }
}

pub spec fn nearest_lux(output: Int) -> Int { (output + (1 << 31)) >> 32 }

pub spec fn plain_level(lines: [Line], moment: Int) -> Int {
  number = lines.find_where(each => each.start <= moment < each.end) else return 0
  line = lines[number]
  nearest_lux(line.initial + line.slope * (moment - line.start))
}

pub spec fn distance(a: Int, b: Int) -> Int { max(a - b, b - a) }

// The most that the level differs from that of any of the `count` moments before.
pub spec fn plain_jump(lines: [Line], moment: Int, count: Int) -> Int {
  claim result >= 0
  claim every before in moment - count..moment {
    distance(plain_level(lines, moment), plain_level(lines, before)) <= result
  }

  claim count <= 0 or any before in moment - count..moment {
    distance(plain_level(lines, moment), plain_level(lines, before)) == result
  }

  if count <= 0 { return 0 }
  change = distance(plain_level(lines, moment), plain_level(lines, moment - count))
  max(change, plain_jump(lines, moment, count - 1))
}

pub fn read(lines: [Line], span: Span) -> Readings {
  Readings { level: read_levels(lines, span), jump: read_jumps(lines, span) }
}

// A moment's level is the sum of the lamps, in whole lux.
pub fn read_levels(lines: [Line], span: Span) -> List<Int> {
  claim result.size == span.end - span.start
  claim if are_joined(lines) {
    every i in 0..result.size { result[i] == plain_level(lines, span.start + i) }
  }

  brightness(lines, span).map(level => Int(level))
}

// Its jump is the most that the level differs, up or down, from any in the tenth of a second
// before.
pub fn read_jumps(lines: [Line], span: Span) -> List<Int> {
  claim result.size == span.end - span.start
  claim if are_joined(lines) {
    every i in 0..result.size { result[i] == plain_jump(lines, span.start + i, tenth) }
  }

  var jumps = List.filled(span.size(), 0)
  find_jumps(brightness(lines, span.with_earlier(tenth)), edit jumps)
  jumps
}

pub fn brightness(lines: [Line], span: Span) -> List<i32> {
  claim result.size == span.end - span.start
  claim if are_joined(lines) {
    every i in 0..result.size { result[i] == plain_level(lines, span.start + i) }
  }

  proof joined_lines_are_in_order(lines)
  var levels = List.filled(span.size(), i32(0))
  for number in lines.partition_point(each => each.end <= span.start)..lines.size {
    invariant if are_joined(lines) {
      every i in 0..levels.size {
        levels[i]
          == if number < lines.size and span.start + i >= lines[number].start {
            0
          } else {
            plain_level(lines, span.start + i)
          }
      }
    }

    line = lines[number]
    if line.start >= span.end { break }
    (start, end) = (max(line.start, span.start), min(line.end, span.end))
    draw(edit levels[start - span.start..end - span.start], line.output_at(start), line.slope)
  }

  levels
}

// `whole_lux` for vector code, which a guard would stop. Nothing wraps, because of `shows.max_lux`.
pub inline fn lane_lux(output: Int) -> i32 {
  claim if -(1 << 62) <= output <= 1 << 62 { result == nearest_lux(output) }

  i32.wrap(u64.wrap(output +% (1 << (line_fraction_bits - 1))) >> line_fraction_bits)
}

simd fn draw(edit levels: [i32], initial: Int, slope: Int) {
  require 0 <= initial <= max_output, 0 <= initial + slope * max(levels.size - 1, 0) <= max_output
  claim every i in 0..levels.size { levels[i] == nearest_lux(initial + slope * i) }

  var output = initial
  for i in 0..levels.size {
    invariant i == levels.size or output == initial + slope * i

    levels[i] = lane_lux(output)
    output = output +% slope
  }
}

simd fn find_jumps(levels: [i32], edit jumps: [Int]) {
  require levels.size == jumps.size + tenth
  claim every i in 0..jumps.size {
    (every k in i..i + tenth { distance(levels[i + tenth], levels[k]) <= jumps[i] })
      and (any k in i..i + tenth { distance(levels[i + tenth], levels[k]) == jumps[i] })
  }

  for i in 0..jumps.size {
    var lowest = levels[i], highest = levels[i]
    for later in 1..tenth {
      lowest = min(lowest, levels[i + later])
      highest = max(highest, levels[i + later])
    }

    now = Int(levels[i + tenth])
    jumps[i] = max(now - lowest, highest - now)
  }
}
