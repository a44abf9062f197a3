// Searches for lower levels and longer fades, a small step at a time. Every step is measured, since
// softening a cue can do harm: quieter music makes a bang stand out more.
import ./readings { Department, Measure, Readings, Thresholds }
import ./revision { Adjustment }
import ./shows { Show }
import ./survey { Survey }
import ./timeline { second }

type Remedy = cut | fade

table step_size(department: Department, remedy: Remedy) -> Int {
  :sound | :cut  => 1  // dB
  :light | :cut  => 5  // percent
  _      | :fade => second / 4
}

// Levels come first, since a lower level is also a smaller jump. A jump is met by a fade if it can
// be, since that leaves the rest of the cue as it was designed.
const treatments: List<(Measure, Remedy)> = [
  (:loudness, :cut),
  (:sound_jump, :fade),
  (:sound_jump, :cut),
  (:brightness, :cut),
  (:light_jump, :fade),
  (:light_jump, :cut),
]

// `survey` is always of `show` with `adjustments` applied.
type Planner { show: read Show, survey: Survey, adjustments: List<Adjustment> }

// Returns the revised show, given a survey of the show as written.
pub fn plan(show: Show, take survey: Survey) -> Show {
  claim revision.keeps_the_rules(show, result)

  var planner = Planner(show, survey)
  planner.search()
  revision.revise(show, planner.adjustments)
}

fn Planner.new(show: Show, take survey: Survey) -> Planner {
  adjustments = List.filled(show.cues.size, Adjustment {})
  Planner { show, survey, adjustments }
}

fn Planner.search(edit self) {
  loop {
    before = copy @adjustments
    for (measure, remedy) in treatments {
      take_turns(@cues_of(measure.department), cue => @soften(cue, measure, remedy))
    }

    if @adjustments == before { break }
  }

  // A later step can make an earlier one needless.
  for department in Department.all {
    for remedy in Remedy.all {
      take_turns(@cues_of(department), cue => @give_back(cue, department, remedy))
    }
  }
}

fn Planner.cues_of(self, department: Department) -> List<Int> {
  List.filled_by(@show.cues.size, cue => cue).filter(cue => match department {
    :sound => @show.cues[cue].action is :sound(_)
    :light => @show.cues[cue].action is :light(_)
  })
}

// Steps each cue in turn until its step is refused, so that overlapping cues share the change.
fn take_turns(take cues: List<Int>, step: fn(Int) -> Bool) {
  while not cues.is_empty() { cues.retain(cue => step(cue)) }
}

// A small step may do nothing, as when a sound opens with silence, so larger ones are tried too.
fn Planner.soften(edit self, cue: Int, measure: Measure, remedy: Remedy) -> Bool {
  if not @survey.is_over_near(cue, @show.cues[cue].action, measure) { return false }
  thresholds = @survey.thresholds
  crowd = @survey.mixer.most_at_once
  var amount = step_size(measure.department, remedy)
  loop {
    least_gain = if measure.department is :sound and remedy is :cut {
      fair_gain(amount, crowd)
    } else {
      1.0
    }

    is_kept = @try_step(cue, remedy, amount, (before, after) => {
      helps(measure, thresholds, least_gain, before, after)
    })

    if is_kept { return true }
    if amount >= @allowance_left(cue, remedy) { return false }
    amount *= 2
  }
}

// Takes back one step, if the audience would be no worse off.
fn Planner.give_back(edit self, cue: Int, department: Department, remedy: Remedy) -> Bool {
  thresholds = @survey.thresholds
  @try_step(cue, remedy, -step_size(department, remedy), (before, after) => {
    measures_of(department).all(measure => relief(measure, thresholds, before, after) >= 0.0)
  })
}

// How much further a remedy could go. A sound has to be at its level by the time that it ends.
fn Planner.allowance_left(self, cue: Int, remedy: Remedy) -> Int {
  Adjustment { cut, extra_fade } = @adjustments[cue]
  allowed = @show.allowance
  match (@show.cues[cue].action, remedy) {
    (:scene, _) => 0
    (:sound(_), :cut) => allowed.sound_cut - cut
    (:sound(sound), :fade) => {
      longest = min(allowed.sound_fade, @survey.mixer.length_of(cue))
      max(longest - sound.fade, 0) - extra_fade
    }
    (:light(_), :cut) => allowed.light_cut - cut
    (:light(_), :fade) => allowed.light_fade - extra_fade
  }
}

// Moves a remedy by `amount`, or as far as it can go, and returns whether the step was kept.
fn Planner.try_step(
  edit self,
  cue: Int,
  remedy: Remedy,
  amount: Int,
  is_wanted: fn(Readings, Readings) -> Bool,
) -> Bool {
  var adjustment = @adjustments[cue]
  edit setting = if remedy is :cut { adjustment.cut } else { adjustment.extra_fade }
  setting += amount.clamp(-setting, @allowance_left(cue, remedy))
  if adjustment == @adjustments[cue] { return false }

  current = revision.revise_cue(@show, cue, @adjustments[cue]).action
  proposed = revision.revise_cue(@show, cue, adjustment).action
  if not @survey.try_change(cue, current, proposed, is_wanted) { return false }
  @adjustments[cue] = adjustment
  true
}

// The factor by which cutting a sound has to lower some reading. Of `crowd` sounds, the loudest
// has at least an equal share, and this asks for about a quarter of that. Without it, faint music
// would be cut to nothing for the sake of a thunderclap that it hardly adds to.
fn fair_gain(decibels: Int, crowd: Int) -> F64 {
  F64(10).pow(F64(decibels) / F64(4 * crowd) / 10.0)
}

// A step has to relieve the measure that it's for, by more than it harms the other one.
fn helps(
  measure: Measure,
  thresholds: Thresholds,
  least_gain: F64,
  before: Readings,
  after: Readings,
) -> Bool {
  relief(measure, thresholds, before, after) > 0.0
    and measures_of(measure.department).sum(each => relief(each, thresholds, before, after)) > 0.0
    and lowers_some(
      before.values(measure),
      after.values(measure),
      thresholds.limit(measure),
      least_gain,
    )
}

fn lowers_some(before: [Int], after: [Int], limit: Int, factor: F64) -> Bool {
  for at, value in before {
    if value > limit and F64(value) > F64(after[at]) * factor { return true }
  }

  false
}

table measures_of(department: Department) -> [Measure; 2] {
  :sound => [:loudness, :sound_jump]
  :light => [:brightness, :light_jump]
}

fn relief(measure: Measure, thresholds: Thresholds, before: Readings, after: Readings) -> F64 {
  limit = thresholds.limit(measure)
  excess(before.values(measure), limit) - excess(after.values(measure), limit)
}

// How far the values are over the limit, in all. Squaring makes one sharp jolt count for more than
// the same change spread over a fade.
fn excess(values: [Int], limit: Int) -> F64 {
  var total = 0.0
  for value in values {
    if value > limit { total += F64(value - limit).powi(2) }
  }

  total / F64(limit).powi(2)
}
