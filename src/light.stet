// Plays a show's light cues.
import ./lines { Change, Line, Turn, fraction_bits }
import ./readings { Thresholds }
import ./shows { Move, Percent, Show }
import ./timeline { Span, tenth }

// One lamp's straight fade between two outputs, which rules the lamp until its next ramp starts.
type Ramp { start: i32, stop: i32, fade: i32, from: Int, to: Int, slope: Int }

inline fn Ramp.reshaped(self, from: Int, to: Int, fade: i32) -> Ramp {
  Ramp { ..self, from, to, fade, slope: if fade == 0 { 0 } else { (to - from) / fade } }
}

fn Ramp.end(self) -> Int { Int(@start) + @fade }

// Where a ramp's line starts. A rise's slope is rounded down, so it starts higher by the remainder.
// The line is then never below the exact one, and stays between `from` and `to`.
inline fn Ramp.origin(self) -> Int { max(@from, @to - @slope * @fade) }

fn Ramp.output_after(self, moments: Int) -> Int {
  if moments >= @fade { @to } else { @origin() + @slope * moments }
}

fn Ramp.output_at(self, moment: Int) -> Int { @output_after(moment - @start + 1) }

// Where the next ramp takes over from.
fn Ramp.last_output(self) -> Int { @output_at(@stop - 1) }

// The turn that levels a ramp off at its last output.
inline fn Ramp.arrival(self) -> Turn {
  at = (@end() - 1).clamp(@start, @stop)
  Turn { at, step: @to - @origin() - @slope * (at - @start + 1), bend: -@slope }
}

// Adds what it does to the output to play `now` in place of `was`.
inline fn swap_ramp(edit change: Change, was: Ramp, now: Ramp) {
  bend = now.slope - was.slope
  change.add(Turn { at: now.start, step: now.origin() - was.origin() + bend, bend })
  (undone, done) = (was.arrival(), now.arrival())
  if undone.at == done.at {
    change.add(Turn { ..done, step: done.step - undone.step, bend: done.bend - undone.bend })
  } else {
    change.add(Turn { ..undone, step: -undone.step, bend: -undone.bend })
    change.add(done)
  }

  if now.to != was.to { change.add(Turn { at: now.stop, step: was.to - now.to }) }
}

// All that one lamp does, in order of time, beginning with its preset.
type Track { lux: Int, ramps: List<Ramp> }

// Which of a lamp's ramps a move is.
data Place { lamp: u32, ramp: u32 }

// `places` has those of each cue's moves.
pub type Rig { tracks: List<Track>, places: List<List<Place>>, length: Int }

// It's rounded up, so that lamps which add up to half a lux never fall just short of it.
fn output(lux: Int, level: Percent) -> Int { ((lux * level) << fraction_bits).ceil_div(100) }

pub fn thresholds(show: Show) -> Thresholds {
  Thresholds { level: show.limits.brightness, jump: show.limits.light_jump }
}

pub fn Rig.new(show: Show) -> Rig {
  // The first moment's jump looks back a tenth of a second, so the presets start there.
  dark = Ramp { start: -tenth, stop: i32(show.length), fade: 0, from: 0, to: 0, slope: 0 }
  var tracks = show.lamps.map(lamp => {
    preset = output(lamp.lux, lamp.preset)
    Track { lux: lamp.lux, ramps: [dark.reshaped(preset, preset, 0)] }
  })

  places = List.filled_by(show.cues.size, index => {
    :light(moves) = show.cues[index].action else return List<Place>()
    blank = Ramp { ..dark, start: i32(show.cues[index].at) }
    moves.map(move => {
      edit track = tracks[move.lamp]
      edit previous = track.ramps[track.ramps.size - 1]
      previous.stop = blank.start
      from = previous.last_output()
      track.ramps.push(blank.reshaped(from, output(track.lux, move.level), i32(move.fade)))
      Place { lamp: u32(move.lamp), ramp: u32(track.ramps.size - 1) }
    })
  })

  Rig { tracks, places, length: show.length }
}

// The sum of the lamps, from a tenth of a second before the show.
pub fn Rig.lines(self) -> List<Line> {
  var change = Change(), sum = List<Line>()
  for track in @tracks { light_up(edit change, track.ramps[0]) }
  for places in @places {
    for place in places { light_up(edit change, @tracks[place.lamp].ramps[place.ramp]) }
  }

  lines.apply(
    [Line { start: -tenth, end: @length, initial: 0, slope: 0 }],
    change.finish(),
    edit sum,
  )
  sum
}

fn light_up(edit change: Change, ramp: Ramp) {
  swap_ramp(edit change, Ramp { ..ramp, from: 0, to: 0, slope: 0 }, ramp)
}

// The moment by which a cue no longer affects the output. Each ramp starts from where the one
// before left the lamp, so a change carries on until a later ramp gets all the way to its level.
pub fn Rig.end_of_effect(self, cue: Int) -> Int {
  var end = 0
  for place in @places[cue] {
    arrived = @tracks[place.lamp].ramps[place.ramp + 1..].first_where(
      ramp => ramp.end() <= ramp.stop
    ) else return @length
    end = max(end, arrived.end())
  }

  end
}

// A change to some cues that the rig hasn't yet taken on.
pub type Proposal { ramps: List<(Place, Ramp)>, change: Change }

pub fn Proposal.new() -> Proposal { Proposal { ramps: [], change: Change() } }

pub fn Proposal.clear(edit self) {
  @ramps.clear()
  @change.clear()
}

pub fn Proposal.turns(edit self) -> edit [Turn] { @change.finish() }

// Adds to `proposal` the change to a cue's moves that `revise` gives, from a move's number and the
// time until its lamp's next cue or the show's end. A proposal may change each lamp only once.
pub fn Rig.propose(self, cue: Int, edit proposal: Proposal, revise: fn(Int, Int) -> Move) {
  for number, first in @places[cue] {
    track = @tracks[first.lamp]
    var place = first, was = track.ramps[place.ramp]
    move = revise(number, was.stop - was.start)
    var now = was.reshaped(was.from, output(track.lux, move.level), i32(move.fade))
    if now.to == was.to and now.fade == was.fade { continue }
    loop {
      swap_ramp(edit proposal.change, was, now)
      proposal.ramps.push((place, now))
      place.ramp += 1
      from = now.last_output()
      was = track.ramps.get(place.ramp) else break
      if from == was.from { break }
      now = was.reshaped(from, was.to, was.fade)
    }
  }
}

pub fn Rig.accept(edit self, proposal: Proposal) {
  for (place, ramp) in proposal.ramps { @tracks[place.lamp].ramps[place.ramp] = ramp }
}

// A change in the stage's light, from the moment `since` to one at most a tenth of a second later.
pub type Swing { since: Int, until: Int, is_rise: Bool }

// The swing that a moment's jump measures.
pub fn Swing.widest(sum: [Line], until: Int) -> Swing {
  levels = lines.brightness(sum, Span { start: until - tenth, end: until + 1 })
  at = levels[..tenth].find_max_by(level => (levels[tenth] - level).abs()) else panic("it has ten")
  Swing { since: until - tenth + at, until, is_rise: levels[tenth] > levels[at] }
}

// The rise to a moment from the darkest in the tenth of a second before.
pub fn Swing.rise(sum: [Line], until: Int) -> Swing {
  levels = lines.brightness(sum, Span { start: until - tenth, end: until })
  at = levels.find_min_by(level => level) else panic("it has ten")
  Swing { since: until - tenth + at, until, is_rise: true }
}

// How far a ramp has taken its lamp by a moment.
fn Ramp.progress(self, moment: Int) -> Int {
  if moment < @start { 0 } else { @output_at(min(moment, Int(@stop) - 1)) - @from }
}

fn Ramp.share_of(self, swing: Swing) -> Int {
  rise = @progress(swing.until) - @progress(swing.since)
  if swing.is_rise { rise } else { -rise }
}

// For each swing, returns the cue whose lamps together moved the light furthest that way, if any.
pub fn Rig.causes(self, swings: [Swing]) -> List<Int?> {
  require every i in 1..swings.size { swings[i - 1].until <= swings[i].until }

  var cues = List<Int?>.filled(swings.size, none), largest = List.filled(swings.size, 0)
  for cue, places in @places {
    ramps = places.map(place => @tracks[place.lamp].ramps[place.ramp])
    start = ramps.first()?.start else continue
    first = swings.partition_point(swing => swing.until < start)
    for offset, share in shares_of(ramps, swings[first..]) {
      index = first + offset
      if share > largest[index] { (largest[index], cues[index]) = (share, cue) }
    }
  }

  cues
}

// The ramps' combined share of each swing, up to the last one that they can have a part in.
fn shares_of(ramps: [Ramp], swings: [Swing]) -> List<Int> {
  var shares = List<Int>()
  for ramp in ramps {
    for index, swing in swings {
      if swing.until - tenth >= min(ramp.end(), Int(ramp.stop)) { break }
      shares.grow_to(index + 1, 0)
      shares[index] += ramp.share_of(swing)
    }
  }

  shares
}
