// Tries out changes to the sound cues. Most are decided from the sketch, and the files are only
// mixed where its bounds leave a doubt. So each verdict is the one that mixing everything would
// give.
import cores
import io
import ./bounds { Scale, Shift }
import ./goals { Forecast, Goal }
import ./mixer { Mixer }
import ./previews { Estimates, Preview }
import ./readings { Measure, Readings }
import ./revision { Adjustment }
import ./score { Fader }
import ./search { Desk, Remedy }
import ./shows { Show }
import ./sketch { Crowds, Sketch }
import ./sound { history }
import ./timeline { Span, second, tenth }

// `levels` has the whole show's estimates for the `faders`. The `proposed` ones are the same, apart
// from the change that's being tried. The last two fields are kept to reuse their memory.
pub type SoundDesk {
  show: read Show,
  mixer: read Mixer,
  sketch: read Sketch,
  most_at_once: Int,
  scale: Scale,
  faders: List<Fader>,
  proposed: List<Fader>,
  levels: List<F32>,
  trials: List<Trial> = [],
  buffer: List<u8> = [],
}

// A long sound's pieces are estimated on all cores.
const moments_per_piece = 1024

pub fn SoundDesk.new(show: Show, mixer: Mixer, sketch: Sketch) -> SoundDesk {
  (faders, whole) = (score.faders(show), Span { start: 0, end: show.length })
  crowds = sketch.mix_crowds(mixer, faders, whole)
  var levels = List.filled(second + show.length + bounds.lanes, F32(0))
  levels[second..second + show.length].parallel_chunks(moments_per_piece, (start, edit piece) => {
    var estimates = List<F32>()
    sketch.estimate(faders, crowds, Span { start, end: start + piece.size }, edit estimates)
    piece.copy_from(estimates[second..second + piece.size])
  })

  SoundDesk {
    show,
    mixer,
    sketch,
    most_at_once: mixer.most_at_once(),
    scale: Scale.of(show),
    faders,
    proposed: faders,
    levels,
  }
}

// The span whose readings depend on a cue's first `moments`.
fn SoundDesk.reach_of(self, cue: Int, moments: Int) -> Span {
  start = @show.cues[cue].at
  Span { start, end: start + moments + history }.until(@show.length)
}

pub SoundDesk is Desk {
  fn reach(self, cue: Int) -> Span { @reach_of(cue, @mixer.span_of(cue).size()) }

  fn may_be_over(edit self, measure: Measure, span: Span) -> Bool {
    previews.may_be_over(@sketch, @levels[span.start..], span, @scale, measure.is_jump)
  }

  // A sound has to be at its level by the time that it ends.
  fn allowance(self, cue: Int) -> Adjustment {
    :sound(written) = @show.cues[cue].action else panic("it's a sound cue")
    longest = min(@show.allowance.sound_fade, @mixer.span_of(cue).size())
    Adjustment { cut: @show.allowance.sound_cut, extra_fade: max(longest - written.fade, 0) }
  }

  // Of several sounds, the loudest has at least an equal share, and a cut is asked for about a
  // quarter of that. Otherwise faint music would be cut to nothing for the sake of a thunderclap
  // that it hardly adds to.
  fn least_gain(self, remedy: Remedy, amount: Int) -> F64 {
    if remedy is :fade { return 1.0 }
    F64(10).pow(F64(amount) / F64(4 * @most_at_once) / 10.0)
  }

  fn try_change(edit self, cue: Int, reach: Span, adjustment: Adjustment, goal: Goal) -> Bool
      fails io.Error {
    :sound(played) =
      revision.revise_cue(@show, cue, adjustment).action else panic("it's a sound cue")
    (was, now) = (@faders[cue], Fader.of(played))
    @proposed[cue] = now
    span = if now.gain == was.gain { @reach_of(cue, max(was.fade, now.fade)) } else { reach }
    is_met = @try_proposed(span, @sketch.shift(@mixer, cue, was, now), goal)
    if is_met { @faders[cue] = now } else { @proposed[cue] = was }
    is_met
  }
}

// A piece of the show, as it would be with the proposed faders.
type Trial { is_done: Bool = false, levels: List<F32> = [], previews: List<Preview> = [] }

// Takes on the levels of the proposed faders, if they meet the goal.
fn SoundDesk.try_proposed(edit self, span: Span, shift: Shift, goal: Goal) -> Bool {
  crowds = @sketch.mix_crowds(@mixer, @proposed, span)
  (sketch, faders, scale, current) = (@sketch, @proposed[..], @scale, @levels[..])
  pieces = span.pieces(moments_per_piece)
  @trials.grow_to(pieces.size, Trial {})
  edit trials = @trials[..pieces.size]
  for edit trial in trials {
    trial.is_done = false
    trial.previews.clear()
  }

  // Only a piece that's over a limit can be relieved, so those may be enough to refuse the change.
  var forecast = Forecast {}
  for is_last_round in [pieces.size == 1, true] {
    trials.parallel_each((number, edit trial) => {
      piece = pieces[number]
      before = current[piece.start..]
      if trial.is_done { return }
      trial.is_done = is_last_round
        or [false, true].any(is_jump => previews.may_be_over(sketch, before, piece, scale, is_jump))
      if not trial.is_done { return }
      sketch.estimate(faders, crowds, piece, edit trial.levels)
      estimates = Estimates { span: piece, before, after: trial.levels, shift }
      previews.compare(sketch, estimates, scale, goal, edit trial.previews)
    })

    forecast = Forecast {}
    for trial in trials { forecast = forecast.plus(sum_of(trial.previews)) }
    if goal.verdict(forecast) == false { return false }
    if trials.all(trial => trial.is_done) { break }
  }

  if not (goal.verdict(forecast) else @settle(trials.flat_map(trial => trial.previews), goal)) {
    return false
  }

  for number, piece in pieces {
    @levels[second + piece.start..second + piece.end].copy_from(
      @trials[number].levels[second..second + piece.size()]
    )
  }

  true
}

fn sum_of(parts: [Preview]) -> Forecast {
  var sum = Forecast {}
  for part in parts { sum = sum.plus(part.forecast) }
  sum
}

// A preview's exact readings, with the faders as they are and as proposed.
data Comparison { start: Int, before: Readings, after: Readings }

// Fewer previews than this aren't worth starting the other cores for.
const least_to_share = 6

// Mixes the previews that are most in doubt, in growing batches, until there's a verdict.
fn SoundDesk.settle(edit self, take unsettled: List<Preview>, goal: Goal) -> Bool {
  (mixer, was, now, room) = (@mixer, @faders[..], @proposed[..], sound.room_energy(@show))
  var settled = List<Comparison>()
  loop {
    forecast = forecast_of(settled, unsettled, goal, @show)
    if goal.verdict(forecast) is some(is_met) { return is_met }
    unsettled.sort_by(preview => goal.doubt(preview.forecast, forecast))
    batch = unsettled.split_off(max(unsettled.size - settled.size / 2 - 1, 0))
    if batch.size < least_to_share {
      for preview in batch {
        settled.push(compare(preview, mixer, was, now, room, edit @buffer))
      }
    } else {
      settled += cores.map(batch, preview => {
        var buffer = List<u8>()
        compare(preview, mixer, was, now, room, edit buffer)
      })
    }

    settled.sort_by(comparison => comparison.start)
  }
}

// Once nothing unsettled can be over a limit, that measure's relief is exact to the last bit.
fn forecast_of(settled: [Comparison], unsettled: [Preview], goal: Goal, show: Show) -> Forecast {
  rest = sum_of(unsettled)
  if settled.is_empty() { return rest }

  var before = Readings {}, after = Readings {}
  for comparison in settled {
    before.extend(comparison.before)
    after.extend(comparison.after)
  }

  goal.forecast(before, after, sound.thresholds(show), rest)
}

fn compare(
  preview: Preview,
  mixer: Mixer,
  was: [Fader],
  now: [Fader],
  room: Int,
  edit buffer: List<u8>,
) -> Comparison {
  needed = preview.span.with_earlier(if preview.is_jump { history } else { tenth - 1 })
  (before, after) = mixer.mix_both(was, now, needed, edit buffer)
  Comparison {
    start: preview.span.start,
    before: read(preview, before, room),
    after: read(preview, after, room),
  }
}

// Reads only the preview's own measure.
fn read(preview: Preview, energies: [Int], room: Int) -> Readings {
  if preview.is_jump { return Readings { jump: sound.read(energies, room).jump } }
  Readings { level: List.filled_by(preview.span.size(), at => energies[at..at + tenth].sum()) }
}
