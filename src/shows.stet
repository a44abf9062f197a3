// What the crew supplies: their limits, their lamps and the running order.
import ./timeline { Moments }

// Sound is in dB relative to full scale. Below these, 16-bit sound has too few steps to measure.
pub const quietest_level = -60
pub const quietest_loudness = -90

// This is ten times direct sunlight. It keeps a rig's fixed-point brightness inside an Int.
pub const max_lux = 1_000_000

pub type SoundLevel = Int where quietest_level <= it <= 0
pub type Percent = Int where 0 <= it <= 100

pub data AudioFormat { rate: Int, channels: Int }
  where 100 <= rate <= 192_000, rate % 100 == 0, 1 <= channels <= 8

pub fn AudioFormat.samples_per_moment(self) -> Int { @rate / timeline.second * @channels }

// What the audience should be spared. The first two are in dB, and the others in lux.
pub data Limits { loudness: Int, sound_jump: Int, brightness: Int, light_jump: Int }

// How far a cue may be changed: the deepest cut in level, and the longest that a fade may be made.
pub data Allowance {
  sound_cut: Size = 0,  // in dB
  sound_fade: Moments = 0,
  light_cut: Percent = 0,  // as a share of the level that was written
  light_fade: Moments = 0,
}

// `lux` is what the lamp adds to the stage at full, and `preset` is its level before the show.
pub data Lamp { name: Text, lux: Int, preset: Percent = 0, is_safety: Bool = false }

pub data Sound { file: Text, level: SoundLevel = 0, fade: Moments = 0 }

// Takes a playing sound to a new level. `sound` is the place of the cue that started it.
pub data Level { sound: Size, level: SoundLevel, fade: Moments = 0 }

// Fades a playing sound to silence, and ends it.
pub data Stop { sound: Size, fade: Moments = 0 }

// Takes one of the show's lamps to a new level.
pub data Move { lamp: Size, level: Percent, fade: Moments = 0 }

pub type Action = scene | sound(Sound) | level(Level) | stop(Stop) | light(List<Move>)

// `name` is what the crew calls the cue, and `description` is what the audience is told.
pub data Cue { at: Moments, name: Text, description: Text, action: Action }

// The cues are in order of time, and all begin before `length`.
pub data Show {
  title: Text,
  audio: AudioFormat,
  room: Int,  // the loudness of the room with no cue playing, in dB
  limits: Limits,
  allowance: Allowance,
  lamps: List<Lamp>,
  cues: List<Cue>,
  length: Moments,
}

pub spec fn Show.is_in_order(self) -> Bool {
  every j in 0..@cues.size {
    @cues[j].at < @length and every i in 0..j { @cues[i].at <= @cues[j].at }
  }
}

// The place of the cue that started the sound which this one is for, if it's for any.
pub fn Show.sound_of(self, cue: Size) -> Size? {
  require cue < @cues.size

  match @cues[cue].action {
    :sound(_) => cue
    :level(change) => change.sound
    :stop(stop) => stop.sound
    :scene | :light(_) => none
  }
}
