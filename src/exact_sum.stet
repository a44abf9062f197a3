// Adds up lamps with no rounding, for the moments that an estimate can't settle.
import big { Integer }

// A finer unit would slow the planner, which follows a change through interrupted fades until it's
// rounded away.
pub const millionths_per_lux = 1_000_000

pub type Millionths = Int

// What the lamps whose fades have one length give at first, and gain each moment. Both are in
// millionths of a lux, and have yet to be divided by that length.
type Term { initial: i128 = 0, slope: Int = 0 }

// The sum from the moment `start` until `end`, when some fade starts or ends. `steady` has an extra
// half lux, so that the sum can be rounded down. The `terms` are by their fades' lengths.
pub type ExactSum { start: Int, pub readonly end: Int, steady: Millionths, terms: Map<Int, Term> }

pub fn ExactSum.new(start: Int, end: Int) -> ExactSum {
  ExactSum { start, end, steady: millionths_per_lux / 2, terms: Map() }
}

// Adds a lamp whose fade has taken `steps` of its steps by `start`, and which next has a cue at
// the moment `stop`.
pub inline fn ExactSum.add(
  edit self,
  from: Millionths,
  to: Millionths,
  fade: Int,
  steps: Int,
  stop: Int,
) {
  @end = min(@end, stop)
  if steps >= fade {
    @steady += to
  } else {
    @end = min(@end, @start + fade - steps)
    edit term = @terms.get_or_insert(fade, Term {})
    term.initial += i128(from) * fade + i128(to - from) * steps
    term.slope += to - from
  }
}

// This is true only if the sum moves in steps of at least `1 / parts` lux, and so never falls short
// of a half by less than that. It's much quicker than `level_from`, and is usual for round numbers.
pub fn ExactSum.is_coarser_than(self, parts: Int) -> Bool {
  var common = millionths_per_lux / @steady.gcd(millionths_per_lux)
  for fade, term in @terms {
    one_lux = fade * millionths_per_lux
    denominator = one_lux / one_lux.gcd(term.slope).gcd(Int(term.initial % one_lux))
    common = (common / common.gcd(denominator)).checked_mul(denominator) else return false
  }

  common <= parts
}

// Returns a moment's level in whole lux, and the moment when that changes or the sum ends.
pub fn ExactSum.level_from(self, moment: Int) -> (Int, Int) {
  var sum = Integer.from_int(@steady), slope = Integer.from_int(0)
  var denominator = Integer.from_int(1)
  for fade, term in @terms {
    now = Integer.from_i128(term.initial + i128(term.slope) * (moment - @start))
    sum = sum.mul_int(fade).add(denominator.mul(now))
    slope = slope.mul_int(fade).add(denominator.mul_int(term.slope))
    denominator = denominator.mul_int(fade)
  }

  one_lux = denominator.mul_int(millionths_per_lux)
  parts = sum.div_rem_floor(one_lux) else panic("no fade's length is 0")
  level = parts.quotient.to_int() else panic("the lamps add up to at most `max_lux`")
  room = if slope.sign() > 0 { one_lux.sub(parts.remainder).sub_int(1) } else { parts.remainder }
  if room.div_rounded(slope.abs(), :down)?.to_int() is some(steps) and steps < @end - moment {
    return (level, moment + steps + 1)
  }

  (level, @end)
}
