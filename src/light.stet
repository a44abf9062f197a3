// Plays a show's light cues and measures the stage's brightness.
import ./readings { Readings, Thresholds }
import ./shows { Move, Percent, Show }
import ./timeline { Span, tenth }

// A lamp's output is in lux, with this many bits after the binary point.
const fraction_bits = 32

// One lamp's straight fade between two outputs, which rules the lamp until its next ramp starts.
// `cue` is its place in the running order, or none for the lamp's preset.
type Ramp { cue: Int?, start: Int, fade: Int, from: Int, to: Int }

fn Ramp.end(self) -> Int { @start + @fade }

fn Ramp.slope(self) -> Int { (@to - @from) / @fade }

fn Ramp.output_after(self, moments: Int) -> Int {
  if moments >= @fade { @to } else { @from + @slope() * moments }
}

// All that one lamp does, in order of time, beginning with its preset.
type Track { lux: Int, ramps: List<Ramp> }

// `totals` is the sum of the tracks at each moment, from a tenth of a second before the show. It's
// kept so that a change to a cue only has to add up that cue's lamps again.
pub type Rig { tracks: List<Track>, totals: List<Int>, length: Int }

// A job's totals stay in the cache while every lamp is added to them.
const moments_per_job = 2048

fn output(lux: Int, level: Percent) -> Int { ((lux * level) << fraction_bits) / 100 }

pub fn thresholds(show: Show) -> Thresholds {
  Thresholds { level: show.limits.brightness, jump: show.limits.light_jump }
}

pub fn Rig.new(show: Show) -> Rig {
  var tracks = show.lamps.map(lamp => {
    // The first moment's jump looks back a tenth of a second, so the preset starts there.
    preset = output(lamp.lux, lamp.preset)
    Track {
      lux: lamp.lux,
      ramps: [Ramp { cue: none, start: -tenth, fade: 0, from: preset, to: preset }],
    }
  })

  for index, cue in show.cues {
    :light(moves) = cue.action else continue
    for move in moves {
      edit track = tracks[move.lamp]
      previous = track.ramps[track.ramps.size - 1]
      from = previous.output_after(cue.at - previous.start)
      to = output(track.lux, move.level)
      track.ramps.push(Ramp { cue: index, start: cue.at, fade: move.fade, from, to })
    }
  }

  var totals = List.filled(tenth + show.length, 0)
  totals.parallel_chunks(moments_per_job, (offset, edit chunk) => {
    for track in tracks { track.add_to(edit chunk, offset - tenth, sign: 1) }
  })

  Rig { tracks, totals, length: show.length }
}

// The span whose readings depend on a light cue.
pub fn Rig.reach(self, cue: Int, moves: [Move]) -> Span {
  var start = 0, end = 0
  for move in moves {
    track = @tracks[move.lamp]
    span = track.reach(track.ramp_of(cue), @length)
    (start, end) = (span.start, max(end, span.end))
  }

  Span { start, end: end + tenth }
}

// Gives a light cue new levels and fades, and returns the span whose readings that may change.
pub fn Rig.set(edit self, cue: Int, moves: [Move]) -> Span {
  for move in moves {
    edit track = @tracks[move.lamp]
    index = track.ramp_of(cue)
    span = track.reach(index, @length)
    edit totals = @totals[tenth + span.start..tenth + span.end]
    track.add_to(edit totals, span.start, sign: -1)
    track.set(index, move)
    track.add_to(edit totals, span.start, sign: 1)
  }

  @reach(cue, moves)
}

fn Track.ramp_of(self, cue: Int) -> Int {
  @ramps.partition_point(ramp => ramp.cue is not some(its_cue) or its_cue < cue)
}

// Each ramp starts from where the one before left the lamp, so a change carries on until a ramp
// gets all the way to its level. Returns the first to do so after `index`.
fn Track.next_to_arrive(self, index: Int) -> Int? {
  for later in index + 1..@ramps.size {
    is_interrupted = @ramps.get(later + 1) is some(next) and next.start < @ramps[later].end()
    if not is_interrupted { return later }
  }

  none
}

// The span in which the lamp's output depends on one of its ramps.
fn Track.reach(self, index: Int, show_length: Int) -> Span {
  end = if @next_to_arrive(index) is some(later) { @ramps[later].end() } else { show_length }
  Span { start: @ramps[index].start, end }
}

fn Track.set(edit self, index: Int, move: Move) {
  @ramps[index].fade = move.fade
  @ramps[index].to = output(@lux, move.level)
  for later in index + 1..=(@next_to_arrive(index) else (@ramps.size - 1)) {
    previous = @ramps[later - 1]
    @ramps[later].from = previous.output_after(@ramps[later].start - previous.start)
  }
}

// A moment's level is the sum of the lamps, in whole lux. Its jump is the most that the level
// differs, up or down, from any in the tenth of a second before.
pub fn Rig.read(self, span: Span) -> Readings {
  levels = @brightness(Span { start: span.start - tenth, end: span.end })
  var jump = List.filled(span.size(), 0)
  find_jumps(levels, edit jump)
  Readings { level: levels[tenth..], jump }
}

// Returns the cue whose lamp changed most in the tenth of a second up to this moment.
pub fn Rig.fastest_cue(self, moment: Int) -> Int? {
  fastest = try @tracks.max_by(track => track.recent_change(moment))
  if fastest.recent_change(moment) == 0 { return none }
  fastest.ramps[fastest.ramp_at(moment)].cue
}

fn Track.recent_change(self, moment: Int) -> Int {
  (@output_at(moment) - @output_at(moment - tenth)).abs()
}

fn Track.output_at(self, moment: Int) -> Int {
  ramp = @ramps[@ramp_at(moment)]
  ramp.output_after(moment - ramp.start + 1)
}

// The span may begin up to a tenth of a second before the show.
pub fn Rig.brightness(self, span: Span) -> List<Int> {
  half_a_lux = 1 << (fraction_bits - 1)
  @totals[tenth + span.start..tenth + span.end].map(total => (total + half_a_lux) >> fraction_bits)
}

fn Track.ramp_at(self, moment: Int) -> Int {
  @ramps.partition_point(ramp => ramp.start <= moment) - 1
}

// Adds the lamp's output to the totals, or with a `sign` of -1 takes it away. The first total is
// for the moment `start`.
fn Track.add_to(self, edit totals: [Int], start: Int, sign: Int) {
  end = start + totals.size
  for index in @ramp_at(start)..=@ramp_at(end - 1) {
    ramp = @ramps[index]
    first = max(ramp.start, start)
    stop = min(@ramps.get(index + 1)?.start else end, end)
    arrival = (ramp.end() - 1).clamp(first, stop)
    if first < arrival {
      initial = ramp.output_after(first - ramp.start + 1)
      add_line(edit totals[first - start..arrival - start], sign * initial, sign * ramp.slope())
    }

    add_line(edit totals[arrival - start..stop - start], sign * ramp.to, 0)
  }
}

// Adds a value that changes by `slope` from each total to the next. Nothing wraps, because of
// `shows.max_lux`, and `+%` lets the loop be vectorized.
simd fn add_line(edit totals: [Int], initial: Int, slope: Int) {
  var value = initial
  for i in 0..totals.size {
    totals[i] = totals[i] +% value
    value = value +% slope
  }
}

simd fn find_jumps(levels: [Int], edit jumps: [Int]) {
  require levels.size == jumps.size + tenth

  for back in 1..=tenth {
    for i in 0..jumps.size {
      (now, before) = (levels[i + tenth], levels[i + tenth - back])
      jumps[i] = max(jumps[i], max(now -% before, before -% now))
    }
  }
}
