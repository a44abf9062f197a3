// Searches for lower levels and longer fades, a small step at a time. Every step is measured, since
// softening a cue can do harm: quieter music makes a bang stand out more.
import ./goals { Goal }
import ./readings { Department, Measure }
import ./revision { Adjustment }
import ./shows { Show }
import ./timeline { Span, second }

pub type Remedy = cut | fade

// Plays one department's cues, with the changes that have been kept so far.
pub trait Desk {
  type Failure

  // The span whose readings depend on a cue.
  reach(self, cue: Int) -> Span

  // This is false only if no reading in the span is over the limit.
  may_be_over(edit self, measure: Measure, span: Span) -> Bool

  // How far each remedy could go, in all.
  allowance(self, cue: Int) -> Adjustment

  // The factor by which a step has to lower some reading.
  least_gain(self, remedy: Remedy, amount: Int) -> F64

  // Keeps a cue's new adjustment if that meets the goal, and returns whether it did.
  try_change(edit self, cue: Int, reach: Span, adjustment: Adjustment, goal: Goal) -> Bool
    fails Self.Failure
}

table step_size(department: Department, remedy: Remedy) -> Int {
  :sound | :cut  => 1  // dB
  :light | :cut  => 5  // percent
  _      | :fade => second / 4
}

// Levels come first, since a lower level is also a smaller jump. A jump is met by a fade if it can
// be, since that leaves the rest of the cue as it was designed.
table treatments(department: Department) -> [(Measure, Remedy); 3] {
  :sound => [(:loudness, :cut), (:sound_jump, :fade), (:sound_jump, :cut)]
  :light => [(:brightness, :cut), (:light_jump, :fade), (:light_jump, :cut)]
}

// The show gets a new `version` with each step that's kept, and `versions` has the last one to
// change each of its seconds.
type Search<D> { desk: D, adjustments: List<Adjustment>, version: Int = 0, versions: List<Int> }

// Returns an adjustment for each of the show's cues, which is empty for other departments' cues.
pub fn run<D: Desk>(show: Show, department: Department, take desk: D) -> List<Adjustment>
    fails D.Failure {
  var search = Search {
    desk,
    adjustments: List.filled(show.cues.size, Adjustment {}),
    versions: List.filled(show.length.ceil_div(second), 0),
  }

  cues = cues_of(show, department)
  search.soften_all(cues, department)

  // A later step can make an earlier one needless.
  for remedy in Remedy.all {
    take_turns(
      copy cues,
      cue => search.try_step(
        cue,
        search.desk.reach(cue),
        remedy,
        -step_size(department, remedy),
        :do_no_harm,
      ),
    )
  }

  search.adjustments
}

fn cues_of(show: Show, department: Department) -> List<Int> {
  List.filled_by(show.cues.size, cue => cue).filter(cue => match department {
    :sound => show.cues[cue].action is :sound(_)
    :light => show.cues[cue].action is :light(_)
  })
}

// Steps each cue in turn until its step is refused, so that overlapping cues share the change.
fn take_turns<E>(take cues: List<Int>, step: fn(Int) -> Bool fails E) {
  while not cues.is_empty() { cues.retain(cue => step(cue)) }
}

fn Search.soften_all<D: Desk>(edit self, cues: [Int], department: Department) fails D.Failure {
  // A treatment that was refused would be refused again, until something in its reach changes.
  var refused_in = List.filled(@adjustments.size, [-1; 3])
  loop {
    before = @version
    for number, (measure, remedy) in treatments(department) {
      take_turns(copy cues, cue => {
        reach = @desk.reach(cue)
        if @versions_in(reach).all(version => version <= refused_in[cue][number]) { return false }
        if @desk.may_be_over(measure, reach) and @soften(cue, reach, measure, remedy) {
          return true
        }

        refused_in[cue][number] = @version
        false
      })
    }

    if @version == before { return }
  }
}

fn Search.versions_in(self, span: Span) -> edit [Int] {
  @versions[span.start / second..span.end.ceil_div(second)]
}

// A small step may do nothing, as when a sound opens with silence, so larger ones are tried too.
fn Search.soften<D: Desk>(
  edit self,
  cue: Int,
  reach: Span,
  measure: Measure,
  remedy: Remedy,
) -> Bool fails D.Failure {
  var amount = step_size(measure.department, remedy)
  loop {
    if @try_step(cue, reach, remedy, amount, :relieve(measure, @desk.least_gain(remedy, amount))) {
      return true
    }

    if setting(@adjustments[cue], remedy) + amount >= setting(@desk.allowance(cue), remedy) {
      return false
    }

    amount *= 2
  }
}

fn setting(adjustment: Adjustment, remedy: Remedy) -> Size {
  if remedy is :cut { adjustment.cut } else { adjustment.extra_fade }
}

// Moves a remedy by `amount`, or as far as it can go, and returns whether the step was kept.
fn Search.try_step<D: Desk>(
  edit self,
  cue: Int,
  reach: Span,
  remedy: Remedy,
  amount: Int,
  goal: Goal,
) -> Bool fails D.Failure {
  current = @adjustments[cue]
  moved = (setting(current, remedy) + amount).clamp(0, setting(@desk.allowance(cue), remedy))
  proposed = match remedy {
    :cut => Adjustment { ..current, cut: moved }
    :fade => Adjustment { ..current, extra_fade: moved }
  }

  if proposed == current or not @desk.try_change(cue, reach, proposed, goal) { return false }
  @adjustments[cue] = proposed
  @version += 1
  @versions_in(reach).fill(@version)
  true
}
