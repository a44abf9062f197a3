// Tries out changes to the sound cues.
import io
import ./goals { Goal }
import ./mixer { Mixer }
import ./peaks
import ./readings { Measure, Readings }
import ./revision { Adjustment }
import ./score { Fader }
import ./search { Desk, Remedy }
import ./shows { Show }
import ./sound { history }
import ./timeline { Span }

pub type SoundDesk {
  show: read Show,
  mixer: read Mixer,
  most_at_once: Int,
  faders: List<Fader>,
  readings: Readings,
}

pub fn SoundDesk.new(show: Show, mixer: Mixer) -> SoundDesk {
  faders = score.faders(show)
  readings = read(show, mixer, faders, Span { start: 0, end: show.length })
  SoundDesk { show, mixer, most_at_once: mixer.most_at_once(), faders, readings }
}

fn read(show: Show, mixer: Mixer, faders: [Fader], span: Span) -> Readings {
  needed = span.with_earlier(history)
  mixed = mixer.mix(faders, [needed])
  sound.read(mixer.energies_in(mixed, needed), sound.room_energy(show))
}

// The span whose readings depend on a cue's first `moments`.
fn SoundDesk.reach_of(self, cue: Int, moments: Int) -> Span {
  start = @show.cues[cue].at
  Span { start, end: start + moments + history }.until(@show.length)
}

pub SoundDesk is Desk {
  fn reach(self, cue: Int) -> Span { @reach_of(cue, @mixer.span_of(cue).size()) }

  fn may_be_over(edit self, measure: Measure, span: Span) -> Bool {
    peaks.find(@readings.values(measure)[span.start..span.end]).value
      > sound.thresholds(@show).limit(measure)
  }

  // A sound has to be at its level by the time that it ends.
  fn allowance(self, cue: Int) -> Adjustment {
    :sound(written) = @show.cues[cue].action else panic("it's a sound cue")
    longest = min(@show.allowance.sound_fade, @mixer.span_of(cue).size())
    Adjustment { cut: @show.allowance.sound_cut, extra_fade: max(longest - written.fade, 0) }
  }

  // Of several sounds, the loudest has at least an equal share, and a cut is asked for about a
  // quarter of that. Otherwise faint music would be cut to nothing for the sake of a thunderclap
  // that it hardly adds to.
  fn least_gain(self, remedy: Remedy, amount: Int) -> F64 {
    if remedy is :fade { return 1.0 }
    F64(10).pow(F64(amount) / F64(4 * @most_at_once) / 10.0)
  }

  fn try_change(edit self, cue: Int, reach: Span, adjustment: Adjustment, goal: Goal) -> Bool
      fails io.Error {
    :sound(played) =
      revision.revise_cue(@show, cue, adjustment).action else panic("it's a sound cue")
    now = Fader.of(played)
    was = replace(edit @faders[cue], now)
    span = if now.gain == was.gain { @reach_of(cue, max(was.fade, now.fade)) } else { reach }
    after = read(@show, @mixer, @faders, span)
    is_met = goal.is_met_by(goal.outcome(@readings.part(span), after, sound.thresholds(@show)))
    if is_met { @readings.replace_part(span, after) } else { @faders[cue] = was }
    is_met
  }
}
