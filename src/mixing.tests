import random
import sim
import ./fixtures { file_of }

fn any_gain() -> Gain {
  i32(sim.one_of([0, 1, 32_768, 65_535, 65_536, Sim.below(65_537)]))
}

fn any_sound(size: Int) -> List<i16> {
  var rng = random.new(u64(Sim.below(1000)))
  (low, high) = sim.one_of([(-3, 3), (-9000, 9000), (-32_768, 32_767), (-32_768, -32_767)])
  List.filled_by(size, _ => i16(low + rng.below(high - low + 1)))
}

fn expect_plain_energy(sounds: [List<i16>], gains: [Gain]) {
  var mix = List.filled(sounds[0].size, 0)
  for number, sound in sounds {
    for i, sample in sound {
      mix[i] += (Int(sample) * gains[number] + 32_768).floor_div(65_536)
    }
  }

  // The sounds are followed by noise, which mustn't be heard.
  bytes = file_of(sounds.flatten()) + List.filled(row_bytes, u8(0x11))
  samples = Samples { bytes, start: 0, size: u16(2 * mix.size), stride: u32(2 * mix.size) }
  expect energy(samples, gains) == mix.sum(sample => sample * sample)
}

test "a moment's energy is a plain sum's" (_run: u8) {
  size = 1 + Sim.below(300)
  sounds = List.filled_by(1 + Sim.below(4), _ => any_sound(size))
  expect_plain_energy(sounds, sounds.map(_ => any_gain()))
}

test "the widest moment can be at full scale" {
  sounds = List.filled(each(1, 2), List.filled(15_360, i16(each(-32_768, 32_767))))
  expect_plain_energy(sounds, List<Gain>.filled(sounds.size, i32(each(65_534, 65_535, 65_536))))
}

test "the most sounds that may play at once can all be at full scale" {
  sounds = List.filled(max_at_once, List.filled(15_360, i16(each(-32_768, 32_767))))
  expect_plain_energy(sounds, List<Gain>.filled(sounds.size, full_gain))
}
