// What's measured of the sound or the light, with an item for each moment of a span.
pub data Readings { level: List<Int>, jump: List<Int> }
