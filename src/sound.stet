// Mixes a show's sound cues and measures the mix. The sums are of integers, so the order in which
// vector lanes and cores add them makes no difference.
import ./clips { Library }
import ./readings { Readings, Thresholds }
import ./shows { AudioFormat, Show, Sound }
import ./timeline { Span, second, tenth }

// With this many sounds at once, a tenth of a second's energy still fits in an Int at the highest
// rate and the most channels.
const max_at_once = 128

const gain_bits = 16
const full_gain = 1 << gain_bits

type Gain = i32 where 0 <= it <= full_gain

// A jump is a ratio of two energies, in thousandths.
pub const no_jump = 1000

// How far back a moment's readings look.
const history = second + tenth

pub data Unplayable { cue: Text, reason: Text }

// A sound cue as the mixer plays it. `cue` is its place in the running order.
type Voice { cue: Int, span: Span, bytes: [u8], gain: Gain, fade: Int }

pub type Mixer {
  voices: List<Voice>,
  samples_per_moment: Int,
  room_energy: Int,
  pub readonly most_at_once: Int,
}

// Returns `reference`, raised or lowered by some decibels of energy.
pub fn from_decibels(decibels: Int, reference: Int) -> Int {
  (F64(reference) * F64(10).pow(F64(decibels) / 10.0)).round().to_int()
    else panic("a show's decibels are within 90 of 0")
}

pub fn to_decibels(energy: Int, reference: Int) -> F64 {
  10.0 * (F64(energy) / F64(reference)).log10()
}

// The energy of a tenth of a second at 0 dB.
pub fn full_scale(audio: AudioFormat) -> Int {
  32_768 * 32_768 * audio.samples_per_moment() * tenth
}

pub fn thresholds(show: Show) -> Thresholds {
  Thresholds {
    level: from_decibels(show.limits.loudness, full_scale(show.audio)),
    jump: from_decibels(show.limits.sound_jump, no_jump),
  }
}

fn gain_of(level: shows.SoundLevel) -> Gain {
  i32(from_decibels(level, full_gain * full_gain).isqrt())
}

pub fn Mixer.new(show: Show, library: Library) -> Mixer {
  require show.cues.all(cue => cue.action is not :sound(sound) or library.has(sound.file))

  samples_per_moment = show.audio.samples_per_moment()
  var voices = List<Voice>(), ends = List<Int>(), most_at_once = 0
  for index, cue in show.cues {
    :sound(sound) = cue.action else continue
    bytes = (library.get(sound.file) else panic("every sound was loaded")).sample_bytes()
    span = Span { start: cue.at, end: cue.at + bytes.size.ceil_div(2 * samples_per_moment) }
    if span.end > show.length {
      fail Unplayable { cue: cue.name, reason: "it's still playing when the show ends" }
    }

    ends.retain(end => end > span.start)
    ends.push(span.end)
    most_at_once = max(most_at_once, ends.size)
    if most_at_once > max_at_once {
      fail Unplayable { cue: cue.name, reason: "{max_at_once} sounds are already playing" }
    }

    voices.push(Voice { cue: index, span, bytes, gain: gain_of(sound.level), fade: sound.fade })
  }

  Mixer {
    voices,
    samples_per_moment,
    most_at_once,
    room_energy: from_decibels(show.room, full_scale(show.audio)),
  }
}

fn Mixer.voice_index(self, cue: Int) -> Int { @voices.partition_point(voice => voice.cue < cue) }

// How many moments a sound cue plays for.
pub fn Mixer.length_of(self, cue: Int) -> Int { @voices[@voice_index(cue)].span.size() }

// The span whose readings depend on a sound cue.
pub fn Mixer.reach(self, cue: Int) -> Span {
  span = @voices[@voice_index(cue)].span
  Span { ..span, end: span.end + history }
}

// Gives a sound cue a new level and fade, and returns the span whose readings that may change.
pub fn Mixer.set(edit self, cue: Int, sound: Sound) -> Span {
  edit voice = @voices[@voice_index(cue)]
  gain = gain_of(sound.level)
  changed = if gain == voice.gain { max(voice.fade, sound.fade) } else { voice.span.size() }
  (voice.gain, voice.fade) = (gain, sound.fade)
  Span { start: voice.span.start, end: voice.span.start + changed + history }
}

// A moment's level is the energy of the tenth of a second that ends with it. Its jump compares that
// with the average of the second before that tenth, or with the room if the room is louder.
pub fn Mixer.read(self, span: Span) -> Readings {
  energies = @energies(Span { start: span.start - history, end: span.end })
  var earlier = energies[..second].sum(energy => i128(energy))
  var latest = energies[second..history].sum()
  var level = List<Int>(), jump = List<Int>()
  for at in history..energies.size {
    latest += energies[at] - energies[at - tenth]
    earlier += energies[at - tenth] - energies[at - history]
    baseline = max(earlier / (second / tenth), i128(@room_energy))
    level.push(latest)

    // Rounding up keeps a jump that's barely over a limit from being taken for one that's at it.
    jump.push(Int((i128(latest) * no_jump + baseline - 1) / baseline))
  }

  Readings { level, jump }
}

// Returns the cue that would be loudest by itself in the tenth of a second up to this moment.
pub fn Mixer.loudest_cue(self, moment: Int) -> Int? {
  window = Span { start: moment + 1 - tenth, end: moment + 1 }
  audible = @voices.filter(voice => voice.span.overlaps(window))
  audible.max_by(voice => voice.energy_alone(window, @samples_per_moment))?.cue
}

fn Voice.energy_alone(self, span: Span, samples_per_moment: Int) -> Int {
  var mix = List.filled(samples_per_moment, i32(0)), energy = 0
  for moment in span.start..span.end {
    @add_moment(moment, edit mix)
    energy += drain_energy(edit mix)
  }

  energy
}

const moments_per_job = 128

// Returns the sum of the squares of the mixed samples, for each moment of the span.
fn Mixer.energies(self, span: Span) -> List<Int> {
  audible = @voices.filter(voice => voice.span.overlaps(span))
  var energies = List.filled(span.size(), 0)
  energies.parallel_chunks(moments_per_job, (offset, edit chunk) => {
    job = Span { start: span.start + offset, end: span.start + offset + chunk.size }
    voices = audible.filter(voice => voice.span.overlaps(job))
    if voices.is_empty() { return }

    // Only one moment is mixed at a time, so the mix stays in the cache.
    var mix = List.filled(@samples_per_moment, i32(0))
    for moment in job.start..job.end {
      for voice in voices { voice.add_moment(moment, edit mix) }
      chunk[moment - job.start] = drain_energy(edit mix)
    }
  })

  energies
}

fn Voice.add_moment(self, moment: Int, edit mix: [i32]) {
  if not @span.has(moment) { return }
  elapsed = moment - @span.start
  bytes = @bytes[2 * mix.size * elapsed..].first_items(2 * mix.size)
  gain = if elapsed < @fade { i32(Int(@gain) * (elapsed + 1) / @fade) } else { @gain }
  add_samples(bytes, gain, edit mix[..bytes.size / 2])
}

// The sums here and in `drain_energy` never wrap, because of `max_at_once`. They use `+%` since a
// guard would keep them from being vectorized.
simd fn add_samples(bytes: [u8], gain: Gain, edit mix: [i32]) {
  require bytes.size == 2 * mix.size

  for i in 0..mix.size {
    sample = i32(i16.wrap(bytes.load_le16(2 * i)))
    mix[i] = mix[i] +% ((sample * gain + full_gain / 2) >> gain_bits)
  }
}

// Returns the sum of the mix's squares, and leaves it silent for the next moment.
simd fn drain_energy(edit mix: [i32]) -> Int {
  var energy = 0
  for i in 0..mix.size {
    energy = energy +% Int(mix[i]) * Int(mix[i])
    mix[i] = 0
  }

  energy
}
