// Finds the light cue that's most behind a bright stage or a jump.
import ./exact_sum { Millionths, millionths_per_lux }
import ./light { Ramp, Rig }
import ./lines { Line, LineUnits, line_fraction_bits }
import ./timeline { Span, tenth }

// For each moment, returns the cue that did most to raise the light in the tenth of a second up to
// it. The moments are in order of time, and `sum` has the rig's lines.
pub fn for_brightness(rig: Rig, sum: [Line], moments: [Int]) -> List<Int?> {
  leading_cues(rig, moments.map(at => Swing.rise(sum, at)))
}

// The same for the cue that did most toward each moment's jump, up or down.
pub fn for_jumps(rig: Rig, sum: [Line], moments: [Int]) -> List<Int?> {
  leading_cues(rig, moments.map(at => Swing.widest(sum, at)))
}

// A change in the stage's light, from the moment `since` to one at most a tenth of a second later.
type Swing { since: Int, until: Int, is_rise: Bool }

// The swing that a moment's jump measures.
fn Swing.widest(sum: [Line], until: Int) -> Swing {
  levels = lines.brightness(sum, Span { start: until - tenth, end: until + 1 })
  at = levels[..tenth].find_max_by(level => (levels[tenth] - level).abs()) else panic("it has ten")
  Swing { since: until - tenth + at, until, is_rise: levels[tenth] > levels[at] }
}

// The rise to a moment from the darkest in the tenth of a second before.
fn Swing.rise(sum: [Line], until: Int) -> Swing {
  levels = lines.brightness(sum, Span { start: until - tenth, end: until })
  at = levels.find_min_by(level => level) else panic("it has ten")
  Swing { since: until - tenth + at, until, is_rise: true }
}

// A ramp with a rounded slope, which only ranks causes and gives no reading. The rounding is
// deliberate. All light was once measured this way, and the owner has settled that the cues which
// guides name are to stay the same. Exact ramps would break ties differently, and would name no cue
// for a bright stage that a crossfade leaves level or very slowly dims.
type RoughRamp { ramp: Ramp, from: LineUnits }

fn rough_output(level: Millionths) -> LineUnits {
  level.mul_div(1 << line_fraction_bits, millionths_per_lux, :ceiling)
    else panic("a lamp's output fits")
}

// How far a ramp has taken its lamp by a moment. A rise's first step has its slope's remainder.
fn RoughRamp.progress(self, moment: Int) -> LineUnits {
  Ramp { start, stop, fade, to, .. } = @ramp
  if moment < start { return 0 }
  (whole, steps) = (rough_output(to) - @from, min(moment + 1, Int(stop)) - start)
  if steps >= fade { whole } else { max(whole % fade, 0) + whole / fade * steps }
}

fn RoughRamp.share_of(self, swing: Swing) -> LineUnits {
  rise = @progress(swing.until) - @progress(swing.since)
  if swing.is_rise { rise } else { -rise }
}

// For each swing, returns the cue whose lamps together moved the light furthest that way, if any.
fn leading_cues(rig: Rig, swings: [Swing]) -> List<Int?> {
  require every i in 1..swings.size { swings[i - 1].until <= swings[i].until }

  var cues = List<Int?>.filled(swings.size, none), largest = List.filled(swings.size, 0)
  var outputs = rig.tracks.map(track => rough_output(track.ramps[0].to))
  for cue, ids in rig.cue_ramps {
    ramps = ids.map(id => {
      rough = RoughRamp { ramp: rig.tracks[id.lamp].ramps[id.ramp], from: outputs[id.lamp] }
      outputs[id.lamp] += rough.progress(rig.length)
      rough
    })

    start = ramps.first()?.ramp.start else continue
    first = swings.partition_point(swing => swing.until < start)
    for offset, share in shares_of(ramps, swings[first..]) {
      index = first + offset
      if share > largest[index] { (largest[index], cues[index]) = (share, cue) }
    }
  }

  cues
}

// The ramps' combined share of each swing, up to the last one that they can have a part in.
fn shares_of(ramps: [RoughRamp], swings: [Swing]) -> List<LineUnits> {
  var shares = List<Int>()
  for rough in ramps {
    for index, swing in swings {
      if swing.until - tenth >= min(rough.ramp.end(), Int(rough.ramp.stop)) { break }
      shares.grow_to(index + 1, 0)
      shares[index] += rough.share_of(swing)
    }
  }

  shares
}
