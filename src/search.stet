// Searches for lower levels and longer fades, a small step at a time. Every step is measured, since
// softening a cue can do harm: quieter music makes a bang stand out more.
import ./agenda { Agenda, Remedy, Turn }
import ./goals { Goal }
import ./readings { Measure }
import ./revision { Adjustment }
import ./timeline { Span, second }

// Plays one department's cues, with the changes that have been kept so far.
pub trait Desk {
  type Failure

  // The smallest step of a cut.
  cut_step(self) -> Int

  // The span whose readings depend on a cue.
  reach(self, cue: Int) -> Span

  // This is false only if the remedy could change no reading that's over the measure's limit.
  may_help(edit self, cue: Int, reach: Span, measure: Measure, remedy: Remedy) -> Bool
    fails Self.Failure

  // How far each remedy could go, in all.
  allowance(self, cue: Int) -> Adjustment

  // The factor by which a step has to lower some reading.
  least_gain(self, remedy: Remedy, amount: Int) -> F64

  // Keeps a cue's new adjustment if that meets the goal, and returns whether it did.
  try_change(edit self, cue: Int, reach: Span, adjustment: Adjustment, goal: Goal) -> Bool
    fails Self.Failure
}

// Returns an adjustment for each of the show's cues, which is empty for other departments' cues.
pub fn run<D: Desk>(take agenda: Agenda, take desk: D) -> List<Adjustment> fails D.Failure {
  while agenda.next() is some(turn) {
    reach = desk.reach(turn.cue)
    kept = if agenda.is_futile(turn, reach) { none } else { take_turn(edit desk, turn, reach) }
    agenda.finish(turn, reach, kept)
  }

  agenda.adjustments
}

// Returns the cue's new adjustment, unless its step is refused.
pub fn take_turn<D: Desk>(edit desk: D, turn: Turn, reach: Span) -> Adjustment? fails D.Failure {
  match turn.task {
    :soften(measure, remedy) => soften(edit desk, turn, reach, measure, remedy)
    :give_back(remedy) => {
      proposed = moved(turn.adjustment, remedy, -step_size(desk, remedy), turn.adjustment)
      is_kept =
        proposed != turn.adjustment and desk.try_change(turn.cue, reach, proposed, :do_no_harm)
      if is_kept { proposed } else { none }
    }
  }
}

fn step_size<D: Desk>(desk: D, remedy: Remedy) -> Int {
  if remedy is :cut { desk.cut_step() } else { second / 4 }
}

// A small step may do nothing, as when a sound opens with silence, so larger ones are tried too.
fn soften<D: Desk>(
  edit desk: D,
  turn: Turn,
  reach: Span,
  measure: Measure,
  remedy: Remedy,
) -> Adjustment? fails D.Failure {
  allowance = desk.allowance(turn.cue)
  var amount = step_size(desk, remedy), proposed = moved(turn.adjustment, remedy, amount, allowance)
  if proposed == turn.adjustment or not desk.may_help(turn.cue, reach, measure, remedy) {
    return none
  }

  loop {
    goal: Goal = :relieve(measure, desk.least_gain(remedy, amount))
    if desk.try_change(turn.cue, reach, proposed, goal) { return proposed }
    amount *= 2
    larger = moved(turn.adjustment, remedy, amount, allowance)
    if larger == proposed { return none }
    proposed = larger
  }
}

// Moves a remedy by `amount`, or as far as it can go.
fn moved(from: Adjustment, remedy: Remedy, amount: Int, most: Adjustment) -> Adjustment {
  match remedy {
    :cut => Adjustment { ..from, cut: (from.cut + amount).clamp(0, most.cut) }
    :fade => Adjustment { ..from, extra_fade: (from.extra_fade + amount).clamp(0, most.extra_fade) }
  }
}
