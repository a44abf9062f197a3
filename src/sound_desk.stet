// Tries out changes to the sound cues.
import ./goals { Goal }
import ./peaks
import ./readings { Measure, Readings }
import ./revision { Adjustment }
import ./search { Desk, Remedy }
import ./shows { Show }
import ./sound { Mixer }
import ./timeline { Span }

pub type SoundDesk {
  show: read Show,
  mixer: Mixer,
  readings: Readings,
  adjustments: List<Adjustment>,
}

pub fn SoundDesk.new(show: Show, take mixer: Mixer) -> SoundDesk {
  readings = mixer.read(Span { start: 0, end: show.length })
  SoundDesk { show, mixer, readings, adjustments: List.filled(show.cues.size, Adjustment {}) }
}

fn SoundDesk.set(edit self, cue: Int, adjustment: Adjustment) -> Span {
  :sound(played) = revision.revise_cue(@show, cue, adjustment).action else panic("it's a sound cue")
  @mixer.set(cue, played).until(@show.length)
}

pub SoundDesk is Desk {
  fn reach(self, cue: Int) -> Span { @mixer.reach(cue).until(@show.length) }

  fn may_be_over(edit self, measure: Measure, span: Span) -> Bool {
    peaks.find(@readings.values(measure)[span.start..span.end]).value
      > sound.thresholds(@show).limit(measure)
  }

  // A sound has to be at its level by the time that it ends.
  fn allowance(self, cue: Int) -> Adjustment {
    :sound(written) = @show.cues[cue].action else panic("it's a sound cue")
    longest = min(@show.allowance.sound_fade, @mixer.length_of(cue))
    Adjustment { cut: @show.allowance.sound_cut, extra_fade: max(longest - written.fade, 0) }
  }

  // Of several sounds, the loudest has at least an equal share, and a cut is asked for about a
  // quarter of that. Otherwise faint music would be cut to nothing for the sake of a thunderclap
  // that it hardly adds to.
  fn least_gain(self, remedy: Remedy, amount: Int) -> F64 {
    if remedy is :fade { return 1.0 }
    F64(10).pow(F64(amount) / F64(4 * @mixer.most_at_once) / 10.0)
  }

  fn try_change(edit self, cue: Int, _reach: Span, adjustment: Adjustment, goal: Goal) -> Bool {
    span = @set(cue, adjustment)
    after = @mixer.read(span)
    if not goal.is_met_by(goal.outcome(@readings.part(span), after, sound.thresholds(@show))) {
      _ = @set(cue, @adjustments[cue])
      return false
    }

    @readings.replace_part(span, after)
    @adjustments[cue] = adjustment
    true
  }
}
