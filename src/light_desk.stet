// Tries out changes to the light cues.
import ./goals { Goal }
import ./light { Rig }
import ./peaks
import ./readings { Measure, Readings }
import ./revision { Adjustment }
import ./search { Desk, Remedy }
import ./shows { Show }
import ./timeline { Span }

pub type LightDesk { show: read Show, rig: Rig, readings: Readings, adjustments: List<Adjustment> }

pub fn LightDesk.new(show: Show, take rig: Rig, take readings: Readings) -> LightDesk {
  LightDesk { show, rig, readings, adjustments: List.filled(show.cues.size, Adjustment {}) }
}

fn LightDesk.set(edit self, cue: Int, adjustment: Adjustment) -> Span {
  :light(moves) = revision.revise_cue(@show, cue, adjustment).action else panic("it's a light cue")
  @rig.set(cue, moves).until(@show.length)
}

pub LightDesk is Desk {
  fn reach(self, cue: Int) -> Span {
    :light(moves) = @show.cues[cue].action else panic("it's a light cue")
    @rig.reach(cue, moves).until(@show.length)
  }

  fn may_be_over(self, measure: Measure, span: Span) -> Bool {
    peaks.find(@readings.values(measure)[span.start..span.end]).value
      > light.thresholds(@show).limit(measure)
  }

  fn allowance(self, _cue: Int) -> Adjustment {
    Adjustment { cut: @show.allowance.light_cut, extra_fade: @show.allowance.light_fade }
  }

  fn least_gain(self, _remedy: Remedy, _amount: Int) -> F64 { 1.0 }

  fn try_change(edit self, cue: Int, adjustment: Adjustment, goal: Goal) -> Bool {
    span = @set(cue, adjustment)
    after = @rig.read(span)
    if not goal.is_met_by(goal.outcome(@readings.part(span), after, light.thresholds(@show))) {
      _ = @set(cue, @adjustments[cue])
      return false
    }

    @readings.replace_part(span, after)
    @adjustments[cue] = adjustment
    true
  }
}
