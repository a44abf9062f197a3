// A close estimate of the lamps' combined output, as a series of straight courses. It's the sum of
// each lamp's own estimate, so one lamp can be changed without looking at the rest.
import ./exact_sum { Millionths, millionths_per_lux }

// Even after a day's fade of a million lux, the rounding of `millionth` and of the slopes comes to
// less than 2^-32 lux.
pub const course_fraction_bits = 96

// Lux, with that many bits after the binary point.
pub type CourseUnits = i128

const millionth = (i128(1) << course_fraction_bits) / millionths_per_lux

// A wide product's guard is slow. Each of these is a change in the lamps' output, so none wraps.
inline fn times(output: CourseUnits, count: Int) -> CourseUnits { output *% i128(count) }

// The output is `initial` at the moment `start`, and changes by `slope` each moment until `end`.
pub data Course { start: Int, end: Int, initial: CourseUnits, slope: CourseUnits }

pub inline fn Course.output_at(self, moment: Int) -> CourseUnits {
  @initial + times(@slope, moment - @start)
}

// From the moment `at`, the output is higher by `step`, and its slope is steeper by `bend`.
pub data Corner { at: Int, step: CourseUnits, bend: CourseUnits = 0 }

// From `start` on, some millionths of a lux are added to the output, or taken away if they're
// negative. They fade over `length` moments, but jump to `to` at `arrival` if that's sooner.
pub data Fade { start: Int, length: Int, arrival: Int, from: Millionths, to: Millionths }

const slot_count = 1024

// A change to the output. Many lamps have corners at the same moments, so `slots` has a guess at
// where each moment's corner is. A wrong guess only leaves that moment with two. The `fades` have
// no corners yet.
pub type Change { fades: List<Fade>, corners: List<Corner>, slots: [u32; slot_count] }

pub fn Change.new() -> Change { Change { fades: [], corners: [], slots: [0; slot_count] } }

pub fn Change.clear(edit self) {
  @fades.clear()
  @corners.clear()
}

// A cue's lamps mostly share an old timing and a new one, so they can be added up as two fades.
pub inline fn Change.add_fade(edit self, fade: Fade) {
  for edit recent in @fades.last_items(2) {
    if (recent.start, recent.length, recent.arrival) == (fade.start, fade.length, fade.arrival) {
      recent.from += fade.from
      recent.to += fade.to
      return
    }
  }

  @fades.push(fade)
}

pub inline fn Change.add_step(edit self, at: Int, step: Millionths) {
  @add(Corner { at, step: times(millionth, step) })
}

// It's a millionth's slope that's rounded, so fades give the same corners together as apart.
fn Change.add_corners_for_fades(edit self) {
  var divided_by = 0, unit_slope = i128(0)
  for number in 0..@fades.size {
    Fade { start, length, arrival, from, to } = @fades[number]
    if length != divided_by {
      (divided_by, unit_slope) = (length, if length == 0 { i128(0) } else { millionth / length })
    }

    slope = times(unit_slope, to - from)
    left = times(millionth, to - from) - times(slope, arrival - start + 1)
    @add(Corner { at: start, step: times(millionth, from) + slope, bend: slope })
    @add(Corner { at: arrival, step: left, bend: -slope })
  }

  @fades.clear()
}

inline fn Change.add(edit self, corner: Corner) {
  edit slot = @slots[corner.at & (slot_count - 1)]
  if edit @corners.get(slot) is some(found) and found.at == corner.at {
    found.step += corner.step
    found.bend += corner.bend
  } else {
    slot = u32(@corners.size)
    @corners.push(corner)
  }
}

// Returns the corners that do anything, in order of time.
pub fn Change.finish(edit self) -> edit [Corner] {
  @add_corners_for_fades()
  @corners.retain(corner => corner.step != 0 or corner.bend != 0)
  @corners.sort_by(corner => corner.at)
  @corners
}

// Makes `changed` the courses that come of adding corners to these ones. No corner may be before
// the first.
pub fn apply(courses: [Course], corners: [Corner], edit changed: List<Course>) {
  changed.clear()
  var next = 0, step = i128(0), bend = i128(0)
  for course in courses {
    var start = course.start
    while start < course.end {
      while corners.get(next) is some(corner) and corner.at == start {
        step += corner.step
        bend += corner.bend
        next += 1
      }

      end = min(corners.get(next)?.at else course.end, course.end)
      initial = course.output_at(start) + step
      extend(edit changed, Course { start, end, initial, slope: course.slope + bend })
      step += times(bend, end - start)
      start = end
    }
  }
}

inline fn extend(edit courses: List<Course>, course: Course) {
  if edit courses.last() is some(last)
      and last.slope == course.slope
      and last.output_at(course.start) == course.initial {
    last.end = course.end
  } else {
    courses.push(course)
  }
}
