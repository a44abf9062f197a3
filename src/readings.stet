// The four things that are measured at each moment.
import ./timeline { Span }

pub type Department = sound | light

pub table Measure | department: Department | is_jump: Bool | label: Str {
  loudness        | :sound                 | false         | "loudness"
  sound_jump      | :sound                 | true          | "sound jump"
  brightness      | :light                 | false         | "brightness"
  light_jump      | :light                 | true          | "light jump"
}

// What's measured of the sound or the light, with an item for each moment of a span.
pub data Readings { level: List<Int>, jump: List<Int> }

pub fn Readings.values(self, measure: Measure) -> [Int] {
  if measure.is_jump { @jump } else { @level }
}

pub fn Readings.part(self, span: Span) -> Readings {
  Readings { level: @level[span.start..span.end], jump: @jump[span.start..span.end] }
}

pub fn Readings.replace_part(edit self, span: Span, part: Readings) {
  @level[span.start..span.end].copy_from(part.level)
  @jump[span.start..span.end].copy_from(part.jump)
}

// The readings of a whole show.
pub data Measurement { sound: Readings, light: Readings }

pub fn Measurement.values(self, measure: Measure) -> [Int] {
  match measure {
    :loudness => @sound.level
    :sound_jump => @sound.jump
    :brightness => @light.level
    :light_jump => @light.jump
  }
}

// The crew's limits, in the same units as the readings.
pub data Thresholds { loudness: Int, sound_jump: Int, brightness: Int, light_jump: Int }

pub fn Thresholds.limit(self, measure: Measure) -> Int {
  match measure {
    :loudness => @loudness
    :sound_jump => @sound_jump
    :brightness => @brightness
    :light_jump => @light_jump
  }
}
