// Tries out changes to the sound cues. Most are decided from the sketch, and the files are only
// mixed where its bounds leave a doubt. So each verdict is the one that mixing everything would
// give.
import io
import parallel
import ./bounds { Scale }
import ./goals { Forecast, Goal }
import ./mixer { Mixer }
import ./previews { Preview }
import ./readings { Measure, Readings }
import ./revision { Adjustment }
import ./score { Fader }
import ./search { Desk, Remedy }
import ./shows { Show }
import ./sketch { Crowds, Sketch }
import ./sound { history }
import ./timeline { Span, second }

// `levels` has the whole show's estimates for the `faders`. The `proposed` ones are the same, apart
// from the change that's being tried.
pub type SoundDesk {
  show: read Show,
  mixer: read Mixer,
  sketch: read Sketch,
  most_at_once: Int,
  scale: Scale,
  faders: List<Fader>,
  proposed: List<Fader>,
  levels: List<F32>,
  buffer: List<u8> = [],
}

// A long sound's pieces are estimated on all cores.
const moments_per_piece = 1024

pub fn SoundDesk.new(show: Show, mixer: Mixer, sketch: Sketch) -> SoundDesk {
  (faders, whole) = (score.faders(show), Span { start: 0, end: show.length })
  crowds = sketch.mix_crowds(mixer, faders, whole)
  var levels = List.filled(second + show.length + bounds.lanes, F32(0))
  levels[second..second + show.length].parallel_chunks(moments_per_piece, (start, edit piece) => {
    estimates = sketch.levels(faders, crowds, Span { start, end: start + piece.size })
    piece.copy_from(estimates[second..second + piece.size])
  })

  SoundDesk {
    show,
    mixer,
    sketch,
    most_at_once: mixer.most_at_once(),
    scale: Scale.of(show),
    faders,
    proposed: faders,
    levels,
  }
}

// The span whose readings depend on a cue's first `moments`.
fn SoundDesk.reach_of(self, cue: Int, moments: Int) -> Span {
  start = @show.cues[cue].at
  Span { start, end: start + moments + history }.until(@show.length)
}

pub SoundDesk is Desk {
  fn reach(self, cue: Int) -> Span { @reach_of(cue, @mixer.span_of(cue).size()) }

  fn may_be_over(edit self, measure: Measure, span: Span) -> Bool {
    previews.may_be_over(@sketch, @levels[span.start..], span, @scale.only(measure))
  }

  // A sound has to be at its level by the time that it ends.
  fn allowance(self, cue: Int) -> Adjustment {
    :sound(written) = @show.cues[cue].action else panic("it's a sound cue")
    longest = min(@show.allowance.sound_fade, @mixer.span_of(cue).size())
    Adjustment { cut: @show.allowance.sound_cut, extra_fade: max(longest - written.fade, 0) }
  }

  // Of several sounds, the loudest has at least an equal share, and a cut is asked for about a
  // quarter of that. Otherwise faint music would be cut to nothing for the sake of a thunderclap
  // that it hardly adds to.
  fn least_gain(self, remedy: Remedy, amount: Int) -> F64 {
    if remedy is :fade { return 1.0 }
    F64(10).pow(F64(amount) / F64(4 * @most_at_once) / 10.0)
  }

  fn try_change(edit self, cue: Int, reach: Span, adjustment: Adjustment, goal: Goal) -> Bool
      fails io.Error {
    :sound(played) =
      revision.revise_cue(@show, cue, adjustment).action else panic("it's a sound cue")
    (was, now) = (@faders[cue], Fader.of(played))
    @proposed[cue] = now
    span = if now.gain == was.gain { @reach_of(cue, max(was.fade, now.fade)) } else { reach }
    is_met = @try_proposed(span, goal)
    if is_met { @faders[cue] = now } else { @proposed[cue] = was }
    is_met
  }
}

// A piece of the show, as it would be with the proposed faders.
data Trial { span: Span, levels: List<F32>, previews: List<Preview> }

// Takes on the levels of the proposed faders, if they meet the goal.
fn SoundDesk.try_proposed(edit self, span: Span, goal: Goal) -> Bool {
  crowds = @sketch.mix_crowds(@mixer, @proposed, span)
  (sketch, faders, scale, current) = (@sketch, @proposed[..], @scale, @levels[..])
  trials = parallel.map(span.pieces(moments_per_piece), piece => {
    levels = sketch.levels(faders, crowds, piece)
    found = previews.compare(sketch, current[piece.start..], levels, piece, scale, goal)
    Trial { span: piece, levels, previews: found }
  })

  if not @decide(trials.flat_map(trial => trial.previews), goal) { return false }
  for trial in trials {
    @levels[second + trial.span.start..second + trial.span.end].copy_from(
      trial.levels[second..second + trial.span.size()]
    )
  }

  true
}

// A span's exact readings, with the faders as they are and as proposed.
data Comparison { span: Span, before: Readings, after: Readings }

// Mixes the previews that are most in doubt, twice as many each time, until there's a verdict.
fn SoundDesk.decide(edit self, take unsettled: List<Preview>, goal: Goal) -> Bool {
  var settled = List<Comparison>()
  loop {
    forecast = forecast_of(settled, unsettled, goal, @show)
    if goal.verdict(forecast) is some(is_met) { return is_met }
    unsettled.sort_by(preview => goal.doubt(preview.forecast, forecast))
    for preview in unsettled.split_off(max(unsettled.size - settled.size - 1, 0)) {
      settled.push(@compare(preview.span))
    }

    settled.sort_by(comparison => comparison.span.start)
  }
}

// Once nothing unsettled can be over a limit, that measure's relief is exact to the last bit.
fn forecast_of(settled: [Comparison], unsettled: [Preview], goal: Goal, show: Show) -> Forecast {
  var rest = Forecast {}
  for preview in unsettled { rest = rest.plus(preview.forecast) }
  if settled.is_empty() { return rest }

  var before = Readings {}, after = Readings {}
  for comparison in settled {
    before.extend(comparison.before)
    after.extend(comparison.after)
  }

  goal.forecast(before, after, sound.thresholds(show), rest)
}

fn SoundDesk.compare(edit self, span: Span) -> Comparison {
  (before, after) = @mixer.mix_both(@faders, @proposed, span.with_earlier(history), edit @buffer)
  room = sound.room_energy(@show)
  Comparison { span, before: sound.read(before, room), after: sound.read(after, room) }
}
