// The vector code that mixes samples and sums their squares. The sums are of integers, so the order
// in which the lanes add them makes no difference.
import ./plain_mix { mixed, sample_at, scaled, square }

// With this many sounds at once, a tenth of a second's energy still fits in an Int at the highest
// rate and the most channels.
pub const max_at_once = 128

const gain_bits = 16
pub const full_gain = 1 << gain_bits

pub type Gain = i32 where 0 <= it <= full_gain

// A row of samples fills the widest vector.
pub const lanes = 32
pub const row_bytes = 2 * lanes
pub type Row = [i16; lanes]

// One moment of several sounds. Each has `size` bytes, from `start` for the first sound and
// `stride` further on for each of the others. A whole row can be read from any of those bytes.
pub data Samples { bytes: [u8], start: u32, size: u16, stride: u32 }

pub inline fn load_row(bytes: [u8], at: Size) -> Row {
  require at + row_bytes <= bytes.size
  claim every k in 0..lanes { result[k] == sample_at(bytes, at + 2 * k) }

  var row = [i16(0); lanes]
  for k in 0..lanes { row[k] = i16.wrap(bytes.load_le16(at + 2 * k)) }
  row
}

// Silences all but the first `count` samples.
pub inline fn first_lanes(row: Row, count: i16) -> Row {
  claim every k in 0..lanes {
    result[k] == if k < count { row[k] } else { 0 }
  }

  var kept = row
  for k in 0..lanes {
    kept[k] = if i16(k) < count { row[k] } else { 0 }
  }

  kept
}

// Multiplies two rows, and adds each pair of neighbors. Only 2^31 doesn't fit, and wraps.
pub inline fn multiply_pairs(a: Row, b: Row) -> [i32; lanes / 2] {
  claim every k in 0..lanes / 2 {
    exact = a[2 * k] * b[2 * k] + a[2 * k + 1] * b[2 * k + 1]
    -(1 << 31) < exact and result[k] == if exact == 1 << 31 { -exact } else { exact }
  }

  var sums = [i32(0); lanes / 2]
  for k in 0..lanes / 2 {
    sums[k] = i32(a[2 * k]) * i32(b[2 * k]) +% i32(a[2 * k + 1]) * i32(b[2 * k + 1])
  }

  sums
}

inline fn scale(sample: i16, gain: Gain) -> i32 {
  claim result == scaled(sample, gain)

  (i32(sample) * gain + full_gain / 2) >> gain_bits
}

// `scale` in 16-bit lanes, where each case takes at most one multiplication.
inline fn scale_rows<count>(edit rows: [Row; count], gain: Gain) {
  claim every r in 0..count {
    every k in 0..lanes { rows[r][k] == scaled((old rows)[r][k], gain) }
  }

  if gain & 1 == 1 {
    for r in 0..count {
      for k in 0..lanes { rows[r][k] = scale_by_odd(rows[r][k], gain) }
    }
  } else if gain < full_gain {
    for r in 0..count {
      for k in 0..lanes { rows[r][k] = scale_by_even(rows[r][k], gain) }
    }
  }
}

// Adding 32,768 to the sample adds half of the gain to the product, whose odd half rounds it.
inline fn scale_by_odd(sample: i16, gain: Gain) -> i16 {
  proved require gain % 2 == 1
  claim result == scaled(sample, gain)

  raised = u16.wrap(sample) ^ 0x8000
  prove raised == sample + 32_768
  i16.wrap((u32(raised) * u32(u16.wrap(gain))) >> gain_bits) -% i16.wrap(gain >> 1)
}

inline fn scale_by_even(sample: i16, gain: Gain) -> i16 {
  proved require gain % 2 == 0 and gain < full_gain
  claim result == scaled(sample, gain)

  i16.wrap((i32(sample) * i32(i16.wrap(gain >> 1)) + full_gain / 4) >> (gain_bits - 1))
}

inline fn load_scaled<count>(bytes: [u8], at: Int, gain: Gain) -> [Row; count] {
  claim every r in 0..count {
    every k in 0..lanes {
      result[r][k] == scaled(sample_at(bytes, at + r * row_bytes + 2 * k), gain)
    }
  }

  part = bytes[at..at + count * row_bytes]
  var rows = [[i16(0); lanes]; count]
  for r in 0..count { rows[r] = load_row(part, r * row_bytes) }
  prove every r in 0..count {
    every k in 0..lanes { rows[r][k] == sample_at(bytes, at + r * row_bytes + 2 * k) }
  }

  scale_rows(edit rows, gain)
  rows
}

// A lane of `overflow` is nonzero once a mix hasn't fitted in it.
spec fn is_clear(overflow: Row) -> Bool {
  every k in 0..lanes { overflow[k] == 0 }
}

inline fn has_overflowed(overflow: Row) -> Bool {
  claim result != is_clear(overflow)

  var bits: i16 = 0
  for k in 0..lanes { bits |= overflow[k] }

  bits != 0
}

inline fn add_row(edit mix: Row, row: Row, edit overflow: Row) {
  claim every k in 0..lanes {
    if overflow[k] == 0 { (old overflow)[k] == 0 and mix[k] == (old mix)[k] + row[k] }
  }

  for k in 0..lanes {
    overflow[k] |= (mix[k] +% row[k]) ^ mix[k].saturating_add(row[k])
  }

  for k in 0..lanes { mix[k] = mix[k] +% row[k] }
}

// The row is the mix of the first few sounds, from `offset` bytes into the moment.
spec fn is_mix(row: Row, samples: Samples, gains: [Gain], sounds: Int, offset: Int) -> Bool {
  every k in 0..lanes { row[k] == mixed(samples, gains, sounds, offset + 2 * k) }
}

inline fn mix_rows<count>(
  samples: Samples,
  offset: u16,
  gains: [Gain],
  edit overflow: Row,
) -> [Row; count] {
  claim if is_clear(overflow) {
    is_clear(old overflow) and every r in 0..count {
      is_mix(result[r], samples, gains, gains.size, offset + r * row_bytes)
    }
  }

  var at = Int(samples.start) + offset, mix = load_scaled<count>(samples.bytes, at, gains[0])
  for sound in 1..gains.size {
    invariant at == samples.start + (sound - 1) * samples.stride + offset
    invariant if is_clear(overflow) {
      is_clear(old overflow) and every r in 0..count {
        is_mix(mix[r], samples, gains, sound, offset + r * row_bytes)
      }
    }

    at += samples.stride
    rows = load_scaled<count>(samples.bytes, at, gains[sound])
    for r in 0..count {
      invariant if is_clear(overflow) {
        is_clear(old overflow) and every i in 0..count {
          is_mix(
            mix[i],
            samples,
            gains,
            if i < r { sound + 1 } else { sound },
            offset + i * row_bytes,
          )
        }
      }

      add_row(edit mix[r], rows[r], edit overflow)
    }
  }

  mix
}

// No moment has more, since its size is a u16.
const max_rows = 1024

// The `exact` sum of the squares in some `rows`. `low` has it modulo 2^32, and `high` sums all but
// the last 16 bits of each term. Neither `high` nor what it leaves out can reach 2^32.
type Squares {
  low: [u32; lanes / 2] = [0; lanes / 2],
  high: [u32; lanes / 2] = [0; lanes / 2],
  exact: ProofOnly<Int> = proof_only(0),
  rows: ProofOnly<Int> = proof_only(0),
}
  claim 0 <= @rows <= max_rows
  claim @low.sum() % (1 << 32) == @exact % (1 << 32)
  claim every k in 0..lanes / 2 { @high[k] <= @rows << 15 }
  claim 0 <= @exact - (@high.sum() << 16) <= @rows << 20

spec fn squares_in(row: Row, count: Int) -> Int {
  if 0 < count <= lanes { squares_in(row, count - 1) + square(row[count - 1]) } else { 0 }
}

inline fn Squares.add(edit self, row: Row) {
  proved require @rows < max_rows
  claim @rows == old @rows + 1 and @exact == old @exact + squares_in(row, lanes)

  pairs = multiply_pairs(row, row)
  for k in 0..lanes / 2 {
    invariant (@low.sum() - @exact - squares_in(row, 2 * k)) % (1 << 32) == 0

    @low[k] = @low[k] +% u32.wrap(pairs[k])
  }

  for k in 0..lanes / 2 {
    invariant 0 <= @exact + squares_in(row, 2 * k) - (@high.sum() << 16) <= (16 * @rows + k) << 16

    @high[k] = @high[k] +% (u32.wrap(pairs[k]) >> 16)
  }

  (@exact, @rows) = (proof_only(@exact + squares_in(row, lanes)), proof_only(@rows + 1))
}

inline fn Squares.total(self) -> Int {
  claim result == @exact

  (low, high) = (wrapping_sum(@low), wrapping_sum(@high))
  (Int(high) << 16) + (low -% (high <<% 16))
}

inline fn wrapping_sum(sums: [u32; lanes / 2]) -> u32 {
  claim result == sums.sum() % (1 << 32)

  var total: u32 = 0
  for k in 0..lanes / 2 {
    invariant total == sums[..k].sum() % (1 << 32)

    total = total +% sums[k]
  }

  total
}

// A row that has `count` of the mix's samples, and then silence, adds just their energy.
proof fn row_adds_energy(row: Row, samples: Samples, gains: [Gain], first: Int, count: Int) {
  require 0 <= first, 0 <= count <= lanes
  claim if every k in 0..lanes {
    row[k] == if k < count { mixed(samples, gains, gains.size, 2 * first + 2 * k) } else { 0 }
  } {
    every n in 0..=lanes {
      plain_mix.energy(samples, gains, first) + squares_in(row, n)
        == plain_mix.energy(samples, gains, first + min(n, count))
    }
  }
}

const rows_at_once = 5

// Returns the sum of the squares of the mixed samples, given each sound's gain.
pub simd fn energy(samples: Samples, gains: [Gain]) -> Int {
  claim result == plain_mix.energy(samples, gains, samples.size / 2)

  var squares = Squares {}, overflow = [i16(0); lanes], at: Size = 0
  while at + rows_at_once * row_bytes <= samples.size {
    invariant at == squares.rows * row_bytes <= samples.size
    invariant if is_clear(overflow) { squares.exact == plain_mix.energy(samples, gains, at / 2) }

    mix = mix_rows<rows_at_once>(samples, u16(at), gains, edit overflow)
    for r in 0..rows_at_once {
      invariant if is_clear(overflow) {
        squares.exact == plain_mix.energy(samples, gains, at / 2 + r * lanes)
      }

      proof row_adds_energy(mix[r], samples, gains, at / 2 + r * lanes, lanes)
      squares.add(mix[r])
    }

    at += rows_at_once * row_bytes
  }

  while at < samples.size {
    invariant at == squares.rows * row_bytes
    invariant if is_clear(overflow) {
      squares.exact == plain_mix.energy(samples, gains, min(at, Int(samples.size)) / 2)
    }

    count = (samples.size - at) / 2
    row = first_lanes(mix_rows<1>(samples, u16(at), gains, edit overflow)[0], i16(count))
    proof row_adds_energy(row, samples, gains, at / 2, min(count, lanes))
    squares.add(row)
    at += row_bytes
  }

  if has_overflowed(overflow) { wide_energy(samples, gains) } else { squares.total() }
}

// The same in 32-bit lanes, for a mix that goes over full scale. The sums never wrap, because of
// `max_at_once`. They use `+%` since a guard would keep them from being vectorized.
simd fn wide_energy(samples: Samples, gains: [Gain]) -> Int {
  require gains.size <= max_at_once
  claim result == plain_mix.energy(samples, gains, samples.size / 2)

  var sums = [0; lanes / 2], offset: Size = 0
  while offset < samples.size {
    invariant sums.sum() == plain_mix.energy(samples, gains, min(offset, Int(samples.size)) / 2)

    var mix = wide_mix(samples, offset, gains)
    count = i32((samples.size - offset) / 2)
    for k in 0..lanes / 2 {
      mix[k] = if i32(k) < count { mix[k] } else { 0 }
    }

    for k in 0..lanes / 2 {
      invariant every j in 0..lanes / 2 {
        0 <= sums[j] <= (if j < k { offset + lanes } else { offset }) << 39
      }

      invariant sums.sum() == plain_mix.energy(samples, gains, offset / 2 + min(k, Int(count)))

      // That's the square of `max_at_once` sounds at full scale.
      prove 0 <= square(mix[k]) <= 1 << 44
      sums[k] = sums[k] +% Int(mix[k]) * Int(mix[k])
    }

    offset += lanes
  }

  sums.sum()
}

inline fn wide_mix(samples: Samples, offset: Size, gains: [Gain]) -> [i32; lanes / 2] {
  proved require gains.size <= max_at_once
  claim every k in 0..lanes / 2 {
    result[k] == mixed(samples, gains, gains.size, offset + 2 * k)
  }

  var mix = [i32(0); lanes / 2], at = samples.start + offset
  for sound, gain in gains {
    invariant at == samples.start + sound * samples.stride + offset

    bytes = samples.bytes[at..at + lanes]
    for k in 0..lanes / 2 {
      sample = i16.wrap(bytes.load_le16(2 * k))
      mix[k] = mix[k] +% scale(sample, gain)
    }

    at += samples.stride
  }

  mix
}
