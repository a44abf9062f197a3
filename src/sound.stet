// Turns the mix's energy at each moment into readings of its loudness and its jumps.
import ./readings { Thresholds }
import ./shows { AudioFormat, Show }
import ./timeline { second, tenth }

// A jump is a ratio of two energies, in thousandths.
pub const no_jump = 1000

// How far back a moment's readings look.
pub const history = second + tenth

// Returns `reference`, raised or lowered by some decibels of energy. It's rounded down, since a
// higher limit or a louder room could hide a reading that's barely over.
pub fn from_decibels(decibels: Int, reference: Int) -> Int {
  (F64(reference) * F64(10).pow(F64(decibels) / 10.0)).floor().to_int()
    else panic("a show's decibels are within 90 of 0")
}

pub fn to_decibels(energy: Int, reference: Int) -> F64 {
  10.0 * (F64(energy) / F64(reference)).log10()
}

// The energy of a tenth of a second at 0 dB.
pub fn full_scale(audio: AudioFormat) -> Int {
  32_768 * 32_768 * audio.samples_per_moment() * tenth
}

pub fn room_energy(show: Show) -> Int { from_decibels(show.room, full_scale(show.audio)) }

pub fn thresholds(show: Show) -> Thresholds {
  Thresholds {
    level: from_decibels(show.limits.loudness, full_scale(show.audio)),
    jump: from_decibels(show.limits.sound_jump, no_jump),
  }
}

// A moment's level is the energy of the tenth of a second that ends with it. The first tenth of a
// second of the energies comes before the moments that are read.
pub fn levels(energies: [Int]) -> List<Int> {
  require energies.size >= tenth
  claim result.size == energies.size - tenth
  claim every at in 0..result.size { result[at] == energies[at + 1..at + 1 + tenth].sum() }

  var latest = energies[..tenth].sum(), found = List.filled(energies.size - tenth, 0)
  for at in 0..found.size {
    invariant latest == energies[at..at + tenth].sum()

    latest += energies[at + tenth] - energies[at]
    found[at] = latest
  }

  found
}

// A moment's jump compares its level with the average of the second before that tenth, or with the
// room if the room is louder. The first `history` energies come before the moments that are read.
pub fn jumps(energies: [Int], room: Int) -> List<Int> {
  require energies.size >= history, room > 0
  claim result.size == energies.size - history
  claim every at in 0..result.size {
    result[at] == plain_jump(
      energies[at + 1 + second..at + 1 + history].sum(),
      energies[at + 1..at + 1 + second].sum(),
      room,
    )
  }

  var earlier = energies[..second].sum(energy => i128(energy)), found = levels(energies[second..])
  for at in 0..found.size {
    invariant earlier == energies[at..at + second].sum()

    earlier += energies[at + second] - energies[at]
    found[at] = jump_of(found[at], earlier, room)
  }

  found
}

// The jump to a tenth of a second with the energy `latest`, from a second with the energy
// `earlier`.
pub spec fn plain_jump(latest: Int, earlier: Int, room: Int) -> Int {
  baseline = max(earlier / 10, max(room, 1))
  (1000 * latest + baseline - 1) / baseline
}

// Rounding up keeps a jump that's barely over a limit from being taken for one that's at it.
inline fn jump_of(latest: Int, earlier: i128, room: Int) -> Int {
  proved require room > 0
  claim result == plain_jump(latest, earlier, room)

  // Only a mix that's far over full scale needs the slow, wide division.
  if 0 <= latest < 1 << 53 and 0 <= earlier < 1 << 57 {
    baseline = max(u64(earlier) / (second / tenth), u64(room))
    return Int((u64(latest) * no_jump + baseline - 1) / baseline)
  }

  baseline = max(earlier / (second / tenth), i128(room))
  Int((i128(latest) * no_jump + baseline - 1) / baseline)
}
