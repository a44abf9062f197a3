// Searches for lower levels and longer fades, a small step at a time. Every step is measured, since
// softening a cue can do harm: quieter music makes a bang stand out more.
import ./agenda { Agenda, Choice, Remedy, Turn }
import ./goals { Goal }
import ./readings { Measure }
import ./revision { Adjustment }
import ./timeline { Span, second }

// Plays one department's cues, with the changes that have been kept so far.
pub trait Desk {
  type Failure

  // The smallest step of a cut.
  cut_step(self) -> Int

  // The span whose readings depend on some cues, which have the same time.
  reach(self, choices: [Choice]) -> Span

  // This is false only if the remedy could change no reading that's over the measure's limit.
  may_help(edit self, reach: Span, measure: Measure, remedy: Remedy) -> Bool fails Self.Failure

  // How far each remedy could go, in all.
  allowance(self, cue: Int) -> Adjustment

  // The factor by which a step has to lower some reading.
  least_gain(self, choices: [Choice], remedy: Remedy, amount: Int) -> F64

  // Keeps all of the new choices if that meets the goal, and returns whether it did.
  try_change(edit self, choices: [Choice], reach: Span, goal: Goal) -> Bool fails Self.Failure

  // Returns the turn's footprint, which may be far less than its reach.
  end_turn(edit self, reach: Span) -> Span
}

// Returns an adjustment for each of the show's cues, which is empty for other departments' cues.
pub fn run<D: Desk>(take agenda: Agenda, take desk: D) -> List<Adjustment> fails D.Failure {
  while agenda.next() is some(turn) {
    if agenda.skip_if_futile(turn) { continue }
    reach = desk.reach(turn.choices)
    kept = take_turn(edit desk, turn, reach)
    agenda.finish(turn, desk.end_turn(reach), kept)
  }

  agenda.adjustments
}

// Returns the new choices, or an empty list if the step is refused.
pub fn take_turn<D: Desk>(edit desk: D, turn: Turn, reach: Span) -> List<Choice> fails D.Failure {
  match turn.task {
    :soften(measure, remedy) => soften(edit desk, turn.choices, reach, measure, remedy)
    :step_back(remedy) => step_back(edit desk, turn.choices, reach, remedy)
    :restore => restore(edit desk, turn.choices[0], reach)
  }
}

// A turn with no step to try reads nothing.
pub fn has_step<D: Desk>(desk: D, turn: Turn) -> Bool {
  match turn.task {
    :soften(_, remedy) => moved(desk, turn.choices, remedy, 1) != turn.choices
    :step_back(remedy) => moved(desk, turn.choices, remedy, -1) != turn.choices
    :restore => turn.choices[0].adjustment != Adjustment {}
  }
}

fn step_size<D: Desk>(desk: D, remedy: Remedy) -> Int {
  if remedy is :cut { desk.cut_step() } else { second / 4 }
}

// A small step may do nothing, as when a sound opens with silence, so larger ones are tried too.
fn soften<D: Desk>(
  edit desk: D,
  choices: [Choice],
  reach: Span,
  measure: Measure,
  remedy: Remedy,
) -> List<Choice> fails D.Failure {
  var amount = step_size(desk, remedy), proposed = moved(desk, choices, remedy, amount)
  if proposed == choices or not desk.may_help(reach, measure, remedy) { return [] }

  loop {
    goal: Goal = :relieve(measure, desk.least_gain(choices, remedy, amount))
    if desk.try_change(proposed, reach, goal) { return proposed }
    amount *= 2
    larger = moved(desk, choices, remedy, amount)
    if larger == proposed { return [] }
    proposed = larger
  }
}

// Takes one step off a change, if that adds to neither measure's excess.
fn step_back<D: Desk>(edit desk: D, choices: [Choice], reach: Span, remedy: Remedy) -> List<Choice>
    fails D.Failure {
  proposed = moved(desk, choices, remedy, -step_size(desk, remedy))
  if proposed != choices and desk.try_change(proposed, reach, :do_no_harm) { return proposed }
  if choices.size == 1 { return [] }

  // Stepping back together may have left one of them with more to spare.
  choices.flat_map(choice => step_back(edit desk, [choice], desk.reach([choice]), remedy))
}

// Returns a cue's level, its fade or both to what the crew wrote, if no moment gets worse. The
// whole way back may do no harm, even though the first step of it would.
fn restore<D: Desk>(edit desk: D, choice: Choice, reach: Span) -> List<Choice> fails D.Failure {
  Adjustment { cut, extra_fade } = choice.adjustment
  var ways = List<Adjustment>()
  if cut > 0 or extra_fade > 0 { ways.push(Adjustment {}) }
  if cut > 0 and extra_fade > 0 { ways += [Adjustment { extra_fade }, Adjustment { cut }] }
  for adjustment in ways {
    proposed: List<Choice> = [Choice { ..choice, adjustment }]
    if desk.try_change(proposed, reach, :worsen_no_moment) { return proposed }
  }

  []
}

// Moves each cue's remedy by `amount`, or as far as it can go.
fn moved<D: Desk>(desk: D, choices: [Choice], remedy: Remedy, amount: Int) -> List<Choice> {
  choices.map(choice => {
    (from, most) = (choice.adjustment, desk.allowance(choice.cue))
    adjustment = match remedy {
      :cut => Adjustment { ..from, cut: (from.cut + amount).clamp(0, most.cut) }
      :fade | :joint_fade => Adjustment {
        ..from,
        extra_fade: (from.extra_fade + amount).clamp(0, most.extra_fade),
      }
    }

    Choice { ..choice, adjustment }
  })
}
