// The plain sum that the vector code in mixing.stet is proved to equal. It goes one sample at a
// time, and its numbers have no limit, so it can't wrap.
import ./mixing { Gain, Samples }

// The sum of the squares of the mix's first `count` samples.
pub spec fn energy(samples: Samples, gains: [Gain], count: Int) -> Int {
  if count <= 0 { return 0 }
  energy(samples, gains, count - 1) + square(mixed(samples, gains, gains.size, 2 * (count - 1)))
}

pub spec fn square(number: Int) -> Int { number * number }

// The mix of the first few sounds, `offset` bytes into the moment.
pub spec fn mixed(samples: Samples, gains: [Gain], sounds: Int, offset: Int) -> Int {
  claim -32_768 * max(sounds, 0) <= result <= 32_768 * max(sounds, 0)

  if sounds <= 0 or sounds > gains.size { return 0 }
  last = sample_at(samples.bytes, samples.start + (sounds - 1) * samples.stride + offset)
  mixed(samples, gains, sounds - 1, offset) + scaled(last, gains[sounds - 1])
}

// A gain is in 65,536ths. The product is rounded to the nearest step, and a half goes up.
pub spec fn scaled(sample: i16, gain: Gain) -> Int {
  claim -32_768 <= result <= 32_767

  (Int(sample) * Int(gain) + 32_768) >> 16
}

pub spec fn sample_at(bytes: [u8], at: Int) -> i16 {
  if at < 0 or at + 2 > bytes.size { return 0 }
  unsigned = Int(bytes[at]) + 256 * Int(bytes[at + 1])
  i16(if unsigned < 32_768 { unsigned } else { unsigned - 65_536 })
}
