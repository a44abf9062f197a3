// Plays a show's light cues. This is the whole way from the cues to the readings:
//
// 1. Each move becomes a `Ramp` of its lamp, in `Millionths` of a lux, which hold any written level
//    exactly. The ramps are the truth that the later steps have to match.
// 2. `Rig.courses` adds up the ramps as straight courses, in `CourseUnits` of 2^-96 lux
//    (courses.stet). Their slopes are rounded, but so finely that a day's fade hardly drifts.
// 3. `Rig.lines` traces the courses as lines, in `LineUnits` of 2^-32 lux, which fit in vector
//    lanes (tracing.stet). Where a line comes too near half a lux to be sure which way it rounds,
//    the ramps are added up as exact fractions (exact_sum.stet).
// 4. `lines.read` rounds the lines to whole lux, which gives each moment's brightness and jump.
//
// light_proposal.stet revises the ramps for the planner, and light_causes.stet ranks the cues.
import ./courses { Change, Course, Fade }
import ./exact_sum { ExactSum, Millionths, millionths_per_lux }
import ./lines { Line }
import ./readings { Thresholds }
import ./shows { Percent, Show }
import ./timeline { tenth }
import ./tracing

// One lamp's straight fade, which rules the lamp until its next ramp starts. `next_finished` is the
// number of the lamp's next ramp that gets all the way to its level. No revision changes that,
// since a lengthened fade ends by the next cue.
pub data Ramp {
  start: i32,
  stop: i32,
  fade: i32,
  next_finished: u32 = 0,
  from: Millionths,
  to: Millionths,
}

pub fn Ramp.end(self) -> Int { Int(@start) + @fade }

fn Ramp.is_finished(self) -> Bool { @end() <= @stop }

// Where the next ramp takes over from. This is the only place where a lamp's level is rounded.
pub inline fn Ramp.last_level(self) -> Millionths {
  if @is_finished() { return @to }
  @from + ((@to - @from) * (@stop - @start)).ceil_div(@fade)  // A day at `max_lux` just fits.
}

inline fn Ramp.fade_between(self, from: Millionths, to: Millionths) -> Fade {
  arrival = (@end() - 1).clamp(@start, @stop)
  Fade { start: @start, length: @fade, arrival, from, to }
}

// Adds what it does to the output to play `now` in place of `was`.
pub inline fn swap_ramp(edit change: Change, was: Ramp, now: Ramp) {
  if now.start == now.stop { return }  // Any number of these could be added up, and overflow.
  if now.fade == was.fade {
    change.add_fade(now.fade_between(now.from - was.from, now.to - was.to))
  } else {
    change.add_fade(was.fade_between(-was.from, -was.to))
    change.add_fade(now.fade_between(now.from, now.to))
  }

  if now.to != was.to { change.add_step(now.stop, was.to - now.to) }
}

// All that one lamp does, in order of time, beginning with its preset.
pub data Track { lux: Int, ramps: List<Ramp> }

// Which of a lamp's ramps a move is.
pub data RampId { lamp: u32, ramp: u32 }

// For each cue, `cue_ramps` has the ramps of its moves.
pub type Rig {
  pub readonly tracks: List<Track>,
  pub readonly cue_ramps: List<List<RampId>>,
  pub readonly length: Int,
}

pub fn millionths(lux: Int, level: Percent) -> Millionths {
  lux * level * (millionths_per_lux / 100)
}

pub fn thresholds(show: Show) -> Thresholds {
  Thresholds { level: show.limits.brightness, jump: show.limits.light_jump }
}

pub fn Rig.new(show: Show) -> Rig {
  // The first moment's jump looks back a tenth of a second, so the presets start there.
  dark = Ramp { start: -tenth, stop: i32(show.length), fade: 0, from: 0, to: 0 }
  var tracks = show.lamps.map(lamp => {
    preset = millionths(lamp.lux, lamp.preset)
    Track { lux: lamp.lux, ramps: [Ramp { ..dark, from: preset, to: preset }] }
  })

  cue_ramps = List.filled_by(show.cues.size, index => {
    :light(moves) = show.cues[index].action else return List<RampId>()
    blank = Ramp { ..dark, start: i32(show.cues[index].at) }
    moves.map(move => {
      edit track = tracks[move.lamp]
      edit previous = track.ramps[track.ramps.size - 1]
      previous.stop = blank.start
      (from, to) = (previous.last_level(), millionths(track.lux, move.level))
      track.ramps.push(Ramp { ..blank, from, to, fade: i32(move.fade) })
      RampId { lamp: u32(move.lamp), ramp: u32(track.ramps.size - 1) }
    })
  })

  for edit track in tracks { link_to_finished(edit track.ramps) }
  Rig { tracks, cue_ramps, length: show.length }
}

fn link_to_finished(edit ramps: [Ramp]) {
  var next = ramps.size
  for number in reverse 0..ramps.size {
    ramps[number].next_finished = u32(next)
    if ramps[number].is_finished() { next = number }
  }
}

// The sum of the lamps, from a tenth of a second before the show.
pub fn Rig.courses(self) -> List<Course> {
  var change = Change(), sum = List<Course>()
  for track in @tracks { light_up(edit change, track.ramps[0]) }
  for ids in @cue_ramps {
    for id in ids { light_up(edit change, @tracks[id.lamp].ramps[id.ramp]) }
  }

  courses.apply(
    [Course { start: -tenth, end: @length, initial: 0, slope: 0 }],
    change.finish(),
    edit sum,
  )
  sum
}

fn light_up(edit change: Change, ramp: Ramp) {
  swap_ramp(edit change, Ramp { ..ramp, from: 0, to: 0 }, ramp)
}

pub fn Rig.lines(self) -> List<Line> {
  var traced = List<Line>(), bookmarks = @bookmarks()
  tracing.trace(@courses(), edit traced, moment => @sum_from(moment, [], edit bookmarks))
  traced
}

// A ramp to be played in place of one of the rig's, with the same start and stop.
pub data Replacement { id: RampId, ramp: Ramp }

pub fn Rig.replace_ramps(edit self, replacements: [Replacement]) {
  for Replacement { id, ramp } in replacements { @tracks[id.lamp].ramps[id.ramp] = ramp }
}

// For each lamp, the ramp that was last looked up. The next that's needed is seldom far from it.
pub type Bookmarks = List<Int>

pub fn Rig.bookmarks(self) -> Bookmarks { List.filled(@tracks.size, 0) }

// The exact sum from a moment on, as it would be with some ramps replaced.
pub fn Rig.sum_from(
  self,
  moment: Int,
  replacements: [Replacement],
  edit bookmarks: Bookmarks,
) -> ExactSum {
  var ramps =
    List.filled_by(@tracks.size, lamp => @tracks[lamp].ramp_at(moment, edit bookmarks[lamp]))
  for Replacement { id, ramp } in replacements {
    if ramp.start <= moment < ramp.stop { ramps[id.lamp] = ramp }
  }

  var sum = ExactSum(moment, @length)
  for ramp in ramps {
    sum.add(ramp.from, ramp.to, ramp.fade, steps: moment - ramp.start + 1, stop: ramp.stop)
  }

  sum
}

inline fn Track.ramp_at(self, moment: Int, edit bookmark: Int) -> Ramp {
  while @ramps[bookmark].start > moment { bookmark -= 1 }
  while @ramps[bookmark].stop <= moment { bookmark += 1 }
  @ramps[bookmark]
}
