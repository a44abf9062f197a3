// The lamps' combined output, as a series of straight lines. There are a few for each cue, however
// far apart the cues are.
import ./readings { Readings }
import ./timeline { Span, tenth }

// An output is in lux, with this many bits after the binary point.
pub const fraction_bits = 32

pub inline fn whole_lux(output: Int) -> Int {
  (output + (1 << (fraction_bits - 1))) >> fraction_bits
}

// The output is `initial` at the moment `start`, and changes by `slope` each moment until `end`.
pub data Line { start: Int, end: Int, initial: Int, slope: Int }

pub fn Line.output_at(self, moment: Int) -> Int { @initial + @slope * (moment - @start) }

// From the moment `at`, the output is higher by `step`, and its slope is steeper by `bend`.
pub data Turn { at: Int, step: Int, bend: Int = 0 }

const slot_count = 1024

// A change to the output. Many lamps turn at the same moments, so `slots` has a guess at where each
// moment's turn is. A wrong guess only leaves that moment with two.
pub type Change { turns: List<Turn>, slots: [u32; slot_count] }

pub fn Change.new() -> Change { Change { turns: [], slots: [0; slot_count] } }

pub fn Change.clear(edit self) { @turns.clear() }

pub inline fn Change.add(edit self, turn: Turn) {
  edit slot = @slots[turn.at & (slot_count - 1)]
  if edit @turns.get(slot) is some(found) and found.at == turn.at {
    found.step += turn.step
    found.bend += turn.bend
  } else {
    slot = u32(@turns.size)
    @turns.push(turn)
  }
}

// Returns the turns that do anything, in order of time.
pub fn Change.finish(edit self) -> edit [Turn] {
  @turns.retain(turn => turn.step != 0 or turn.bend != 0)
  @turns.sort_by(turn => turn.at)
  @turns
}

// Makes `changed` the lines that come of turning these ones. No turn may be before the first line.
pub fn apply(lines: [Line], turns: [Turn], edit changed: List<Line>) {
  changed.clear()
  var next = 0, step = 0, bend = 0
  for line in lines {
    var start = line.start
    while start < line.end {
      while turns.get(next) is some(turn) and turn.at == start {
        step += turn.step
        bend += turn.bend
        next += 1
      }

      end = min(turns.get(next)?.at else line.end, line.end)
      initial = line.output_at(start) + step
      extend(edit changed, Line { start, end, initial, slope: line.slope + bend })
      step += bend * (end - start)
      start = end
    }
  }
}

inline fn extend(edit lines: List<Line>, line: Line) {
  if edit lines.last() is some(last)
      and last.slope == line.slope
      and last.output_at(line.start) == line.initial {
    last.end = line.end
  } else {
    lines.push(line)
  }
}

pub fn read(lines: [Line], span: Span) -> Readings {
  Readings { level: read_levels(lines, span), jump: read_jumps(lines, span) }
}

// A moment's level is the sum of the lamps, in whole lux.
pub fn read_levels(lines: [Line], span: Span) -> List<Int> {
  brightness(lines, span).map(level => Int(level))
}

// Its jump is the most that the level differs, up or down, from any in the tenth of a second
// before.
pub fn read_jumps(lines: [Line], span: Span) -> List<Int> {
  var jumps = List.filled(span.size(), 0)
  find_jumps(brightness(lines, span.with_earlier(tenth)), edit jumps)
  jumps
}

pub fn brightness(lines: [Line], span: Span) -> List<i32> {
  var levels = List.filled(span.size(), i32(0))
  for line in lines[lines.partition_point(each => each.end <= span.start)..] {
    if line.start >= span.end { break }
    (start, end) = (max(line.start, span.start), min(line.end, span.end))
    draw(edit levels[start - span.start..end - span.start], line.output_at(start), line.slope)
  }

  levels
}

// `whole_lux` for vector code, which a guard would stop. Nothing wraps, because of `shows.max_lux`.
pub inline fn lane_lux(output: Int) -> i32 {
  i32.wrap(u64.wrap(output +% (1 << (fraction_bits - 1))) >> fraction_bits)
}

simd fn draw(edit levels: [i32], initial: Int, slope: Int) {
  var output = initial
  for i in 0..levels.size {
    levels[i] = lane_lux(output)
    output = output +% slope
  }
}

simd fn find_jumps(levels: [i32], edit jumps: [Int]) {
  require levels.size == jumps.size + tenth

  for i in 0..jumps.size {
    var lowest = levels[i], highest = levels[i]
    for later in 1..tenth {
      lowest = min(lowest, levels[i + later])
      highest = max(highest, levels[i + later])
    }

    now = Int(levels[i + tenth])
    jumps[i] = max(now - lowest, highest - now)
  }
}
