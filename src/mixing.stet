// The vector code that mixes samples and sums their squares. The sums are of integers, so the order
// in which the lanes add them makes no difference.
import ./plain_mix { mixed, sample_at, scaled, square }

// With this many sounds at once, a tenth of a second's energy still fits in an Int at the highest
// rate and the most channels.
pub const max_at_once = 128

const gain_bits = 16
pub const full_gain = 1 << gain_bits

pub type Gain = i32 where 0 <= it <= full_gain

// A row of samples fills the widest vector.
pub const lanes = 32
pub const row_bytes = 2 * lanes
pub type Row = [i16; lanes]

// One moment of several sounds. Each has `size` bytes, from `start` for the first sound and
// `stride` further on for each of the others. A whole row can be read from any of those bytes.
pub data Samples { bytes: [u8], start: u32, size: u16, stride: u32 }

pub inline fn load_row(bytes: [u8], at: Size) -> Row {
  require at + row_bytes <= bytes.size

  var row = [i16(0); lanes]
  for k in 0..lanes { row[k] = i16.wrap(bytes.load_le16(at + 2 * k)) }
  row
}

// Silences all but the first `count` samples.
pub inline fn first_lanes(row: Row, count: i16) -> Row {
  var kept = row
  for k in 0..lanes {
    kept[k] = if i16(k) < count { row[k] } else { 0 }
  }

  kept
}

// Multiplies two rows, and adds each pair of neighbors. Only 2^31 doesn't fit, and wraps.
pub inline fn multiply_pairs(a: Row, b: Row) -> [i32; lanes / 2] {
  var sums = [i32(0); lanes / 2]
  for k in 0..lanes / 2 {
    sums[k] = i32(a[2 * k]) * i32(b[2 * k]) +% i32(a[2 * k + 1]) * i32(b[2 * k + 1])
  }

  sums
}

inline fn scale(sample: i16, gain: Gain) -> i32 {
  claim result == scaled(sample, gain)

  (i32(sample) * gain + full_gain / 2) >> gain_bits
}

// `scale` in 16-bit lanes, where each case takes at most one multiplication. For an odd gain,
// adding 32,768 to the sample adds `half` and a half to the product, which rounds it.
inline fn scale_rows<count>(edit rows: [Row; count], gain: Gain) {
  half = i16.wrap(gain >> 1)
  if gain & 1 == 1 {
    for r in 0..count {
      for k in 0..lanes {
        raised = u16.wrap(rows[r][k]) ^ 0x8000
        rows[r][k] = i16.wrap((u32(raised) * u32(u16.wrap(gain))) >> gain_bits) -% half
      }
    }
  } else if gain < full_gain {
    for r in 0..count {
      for k in 0..lanes {
        rows[r][k] = i16.wrap((i32(rows[r][k]) * i32(half) + full_gain / 4) >> (gain_bits - 1))
      }
    }
  }
}

inline fn load_scaled<count>(bytes: [u8], at: Int, gain: Gain) -> [Row; count] {
  part = bytes[at..at + count * row_bytes]
  var rows = [[i16(0); lanes]; count]
  for r in 0..count { rows[r] = load_row(part, r * row_bytes) }
  scale_rows(edit rows, gain)
  rows
}

// A sum of squares. `low` has it modulo 2^32, and `high` sums all but the last 16 bits of each
// term. `overflow` is nonzero if the mix didn't fit in 16 bits.
type Sums { low: [u32; lanes / 2], high: [u32; lanes / 2], overflow: Row }

inline fn Sums.mix<count>(edit self, samples: Samples, offset: u16, gains: [Gain]) -> [Row; count] {
  var at = Int(samples.start) + offset, mix = load_scaled<count>(samples.bytes, at, gains[0])
  for gain in gains[1..] {
    at += samples.stride
    rows = load_scaled<count>(samples.bytes, at, gain)
    for r in 0..count {
      for k in 0..lanes {
        @overflow[k] |= (mix[r][k] +% rows[r][k]) ^ mix[r][k].saturating_add(rows[r][k])
      }

      for k in 0..lanes { mix[r][k] = mix[r][k] +% rows[r][k] }
    }
  }

  mix
}

inline fn Sums.add_squares(edit self, row: Row) {
  squares = multiply_pairs(row, row)
  for k in 0..lanes / 2 { @low[k] = @low[k] +% u32.wrap(squares[k]) }
  for k in 0..lanes / 2 { @high[k] = @high[k] +% (u32.wrap(squares[k]) >> 16) }
}

// A moment has fewer than 2^16 terms, so neither `high` nor what it leaves out can reach 2^32.
inline fn Sums.total(self) -> Int? {
  var low: u32 = 0, high: u32 = 0, overflow: i16 = 0
  for k in 0..lanes / 2 { low = low +% @low[k] }
  for k in 0..lanes / 2 { high = high +% @high[k] }
  for k in 0..lanes { overflow |= @overflow[k] }
  if overflow != 0 { return none }
  (Int(high) << 16) + (low -% (high <<% 16))
}

const rows_at_once = 5

// Returns the sum of the squares of the mixed samples, given each sound's gain.
pub simd fn energy(samples: Samples, gains: [Gain]) -> Int {
  var sums = Sums { low: [0; lanes / 2], high: [0; lanes / 2], overflow: [0; lanes] }
  var at: Size = 0
  while at + rows_at_once * row_bytes <= samples.size {
    mix = sums.mix<rows_at_once>(samples, u16(at), gains)
    for r in 0..rows_at_once { sums.add_squares(mix[r]) }
    at += rows_at_once * row_bytes
  }

  while at < samples.size {
    mix = sums.mix<1>(samples, u16(at), gains)
    sums.add_squares(first_lanes(mix[0], i16((samples.size - at) / 2)))
    at += row_bytes
  }

  sums.total() else wide_energy(samples, gains)
}

// The same in 32-bit lanes, for a mix that goes over full scale. The sums never wrap, because of
// `max_at_once`. They use `+%` since a guard would keep them from being vectorized.
simd fn wide_energy(samples: Samples, gains: [Gain]) -> Int {
  require gains.size <= max_at_once
  claim result == plain_mix.energy(samples, gains, samples.size / 2)

  var sums = [0; lanes / 2], offset: Size = 0
  while offset < samples.size {
    invariant offset % lanes == 0
    invariant every k in 0..lanes / 2 { 0 <= sums[k] <= offset << 39 }
    invariant sums.sum() == plain_mix.energy(samples, gains, min(offset, Int(samples.size)) / 2)

    var mix = wide_mix(samples, offset, gains)
    count = i32((samples.size - offset) / 2)
    for k in 0..lanes / 2 {
      mix[k] = if i32(k) < count { mix[k] } else { 0 }
    }

    for k in 0..lanes / 2 {
      invariant every j in 0..lanes / 2 {
        0 <= sums[j] <= (if j < k { offset + lanes } else { offset }) << 39
      }

      invariant sums.sum() == plain_mix.energy(samples, gains, offset / 2 + min(k, Int(count)))

      prove 0 <= square(mix[k]) <= 1 << 44
      sums[k] = sums[k] +% Int(mix[k]) * Int(mix[k])
    }

    offset += lanes
  }

  sums.sum()
}

inline fn wide_mix(samples: Samples, offset: Size, gains: [Gain]) -> [i32; lanes / 2] {
  proved require gains.size <= max_at_once
  claim every k in 0..lanes / 2 {
    result[k] == mixed(samples, gains, gains.size, offset + 2 * k)
  }

  var mix = [i32(0); lanes / 2], at = samples.start + offset
  for sound, gain in gains {
    invariant at == samples.start + sound * samples.stride + offset
    invariant every k in 0..lanes / 2 { mix[k] == mixed(samples, gains, sound, offset + 2 * k) }

    bytes = samples.bytes[at..at + lanes]
    for k in 0..lanes / 2 {
      invariant every j in 0..lanes / 2 {
        mix[j] == mixed(samples, gains, if j < k { sound + 1 } else { sound }, offset + 2 * j)
      }

      sample = i16.wrap(bytes.load_le16(2 * k))
      prove sample == sample_at(samples.bytes, at + 2 * k)
      mix[k] = mix[k] +% scale(sample, gain)
    }

    at += samples.stride
  }

  mix
}
