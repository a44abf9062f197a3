// The four things that are measured at each moment.

pub type Department = sound | light

pub table Measure | department: Department | is_jump: Bool | label: Str {
  loudness        | :sound                 | false         | "loudness"
  sound_jump      | :sound                 | true          | "sound jump"
  brightness      | :light                 | false         | "brightness"
  light_jump      | :light                 | true          | "light jump"
}

// What's measured of the sound or the light, with an item for each moment of a span.
pub data Readings { level: List<Int> = [], jump: List<Int> = [] }

pub fn Readings.values(self, measure: Measure) -> [Int] {
  if measure.is_jump { @jump } else { @level }
}

pub fn Readings.extend(edit self, later: Readings) {
  @level.extend(later.level)
  @jump.extend(later.jump)
}

// The crew's limits for the sound or the light, in the same units as its readings.
pub data Thresholds { level: Int, jump: Int }

pub fn Thresholds.limit(self, measure: Measure) -> Int {
  if measure.is_jump { @jump } else { @level }
}
