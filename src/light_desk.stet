// Tries out changes to the light cues.
import ./agenda { Choice, Remedy }
import ./glare { Excess }
import ./goals { Forecast, Goal, Outcome }
import ./light { Bookmarks, Rig }
import ./light_ledger { Draft, Ledger }
import ./light_proposal { Proposal }
import ./readings { Measure }
import ./revision { Adjustment }
import ./search { Desk }
import ./shows { Show }
import ./timeline { Span, tenth }

// In a run of interrupted fades, a cue's reach is the rest of the run, though a change soon dies
// away. So a turn mustn't scan its reach unless it has to.
//
// The `rig` and the `ledger` have the changes that have been kept. The turn so far rests on no
// moment from `footprint_end` on. The last two fields are for the change that's being tried, and
// are kept to reuse their memory.
pub type LightDesk {
  show: read Show,
  rig: Rig,
  bookmarks: Bookmarks,
  ledger: Ledger,
  footprint_end: Int = 0,
  proposal: Proposal = Proposal(),
  draft: Draft = Draft(),
}

pub fn LightDesk.new(show: Show, take rig: Rig) -> LightDesk {
  (ledger, bookmarks) = (Ledger(rig, light.thresholds(show)), rig.bookmarks())
  LightDesk { show, rig, bookmarks, ledger }
}

pub LightDesk is Desk {
  fn cut_step(self) -> Int { 5 }  // percent

  fn reach(self, choices: [Choice]) -> Span {
    var end = 0
    for choice in choices {
      end = max(end, light_proposal.end_of_effect(@rig, choice.cue))
    }

    Span { start: @show.cues[choices[0].cue].at, end: end + tenth }.until(@show.length)
  }

  fn may_help(edit self, reach: Span, measure: Measure, _remedy: Remedy) -> Bool {
    if @ledger.may_be_over(reach, measure) { return true }
    @footprint_end = reach.end
    false
  }

  fn allowance(self, _cue: Int) -> Adjustment {
    Adjustment { cut: @show.allowance.light_cut, extra_fade: @show.allowance.light_fade }
  }

  fn least_gain(self, _choices: [Choice], _remedy: Remedy, _amount: Int) -> F64 { 1.0 }

  fn try_change(edit self, choices: [Choice], reach: Span, goal: Goal) -> Bool {
    @propose(choices)
    if @proposal.is_empty() { return goal.is_met_by(Outcome {}) }

    changed = reach.until(@proposal.end + tenth)
    @redraw(changed)
    if not @meets(goal, if goal is :worsen_no_moment { changed } else { reach }) { return false }

    @rig.replace_ramps(@proposal.ramps)
    @ledger.commit(@draft)
    true
  }

  fn end_turn(edit self, reach: Span) -> Span {
    reach.until(max(replace(edit @footprint_end, 0), reach.start + 1))
  }
}

// If cues with the same time share a lamp, only the last has time to fade it. So a joint fade
// changes no lamp twice.
fn LightDesk.propose(edit self, choices: [Choice]) {
  @proposal.clear()
  for Choice { cue, adjustment } in choices {
    :light(moves) = @show.cues[cue].action else panic("it's a light cue")
    @proposal.add(@rig, cue, (number, time_left) => {
      revision.revise_move(@show, moves[number], adjustment, time_left)
    })
  }
}

// Drafts the light that the proposal would give.
fn LightDesk.redraw(edit self, changed: Span) {
  @footprint_end = max(@footprint_end, changed.end)
  @ledger.redraw(changed, @proposal.corners(), edit @draft, at => {
    @rig.sum_from(at, @proposal.ramps, edit @bookmarks)
  })
}

// Judges the draft by its outcome over a span. Each of the three ways is slower than the one
// before, and is only for a change that's still too close to call.
fn LightDesk.meets(edit self, goal: Goal, span: Span) -> Bool {
  if goal.verdict(@forecast(@ledger.total, span)) is some(is_met) { return is_met }

  @footprint_end = max(@footprint_end, span.end)
  if goal.verdict(@forecast(@ledger.excess_until(span.end), span)) is some(is_met) { return is_met }

  (before, after) = @ledger.compare(@draft, span)
  goal.is_met_by(goal.outcome(before, after, @ledger.limits))
}

// Bounds the draft's outcome over a span whose excess is at most `nearby`. A relief always comes
// with a lower reading, which is all that this desk's `least_gain` asks for.
fn LightDesk.forecast(self, nearby: Excess, span: Span) -> Forecast {
  (before, after, limits) = (@draft.before, @draft.after, @ledger.limits)
  level = relief_range(before.level, after.level, nearby.level, span.size(), limits.level)
  jump = relief_range(before.jump, after.jump, nearby.jump, span.size(), limits.jump)
  may_worsen = after != Excess {}
  must_worsen = after.level > before.level or after.jump > before.jump
  Forecast {
    worst: Outcome {
      level_relief: level.0,
      jump_relief: jump.0,
      lowers_some: true,
      worsens_some: may_worsen,
    },
    best: Outcome {
      level_relief: level.1,
      jump_relief: jump.1,
      lowers_some: true,
      worsens_some: must_worsen,
    },
  }
}

// A float holds any whole number up to this, with room to spare.
const exact_in_a_float = F64(1 << 52)

// Returns the least and the most relief that `Goal.outcome` could find, by adding up floats over
// some `moments` whose excess is at most `nearby`.
//
// The ledger's sums are exact, but it's that float sum which defines a plan, here as for the sound
// and in the plain search. In a near tie, or beside a huge excess, its rounding can decide a step
// the other way. So the exact sums may only give a verdict that no such rounding could overturn.
fn relief_range(before: Int, after: Int, nearby: Int, moments: Int, limit: Int) -> (F64, F64) {
  largest_sum = F64(nearby) + F64(after)
  is_sum_exact = largest_sum <= exact_in_a_float
  if before == after and is_sum_exact { return (0.0, 0.0) }
  error = 2.0 * largest_sum * F64(if is_sum_exact { 4 } else { moments + 4 }) * F64.epsilon()
  scale = F64(limit).powi(2)
  ((F64(before - after) - error) / scale, (F64(before - after) + error) / scale)
}
