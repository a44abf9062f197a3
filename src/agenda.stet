// The order in which cues are stepped. They take turns at each task until their steps are refused,
// so that overlapping cues share the change. A cue only has to wait for those that it overlaps, so
// turns can be taken on several cores with the same result as on one.
import ./readings { Department, Measure }
import ./revision { Adjustment }
import ./shows { Show }
import ./timeline { Span, second }

// A joint fade is one for all the light cues that have the same time, as in a crossfade.
pub type Remedy = cut | fade | joint_fade

pub type Task = soften(Measure, Remedy) | step_back(Remedy) | restore

fn Task.is_joint(self) -> Bool { self is :soften(_, :joint_fade) | :step_back(:joint_fade) }

// The search's phases, in order. In a pass, every cue goes through the phase's tasks, and has a
// turn in each round of a task until its step is refused.
//
// Cues are softened first. A later step can make an earlier one needless, so they then step back.
// Restoring comes last, so that every change that's left has been tried against the finished plan.
table Phase     | repeats_until_unchanged: Bool {
  softening     | true
  stepping_back | false
  restoring     | true
}

fn Phase.next(self) -> Phase? { Phase.all.get(Int(self) + 1) }

// Levels come first, since a lower level is also a smaller jump. A jump is met by a fade if it can
// be, since that leaves the rest of the cue as it was designed. Cues are faded alone first, so
// that those beside them are left as they are if that will do.
table tasks_of(phase: Phase, department: Department) -> [Task] {
  :softening     | :sound => [
    :soften(:loudness, :cut),
    :soften(:sound_jump, :fade),
    :soften(:sound_jump, :cut),
  ]
  :softening     | :light => [
    :soften(:brightness, :cut),
    :soften(:light_jump, :fade),
    :soften(:light_jump, :joint_fade),
    :soften(:light_jump, :cut),
  ]
  :stepping_back | _      => [:step_back(:cut), :step_back(:fade), :step_back(:joint_fade)]
  :restoring     | _      => [:restore]
}

// No phase has more tasks than softening the light does.
const most_tasks = 4

claim every phase: Phase {
  every department: Department { tasks_of(phase, department).size <= most_tasks }
}

// A turn's place in a pass, by the numbers of its task, its round and its entry.
type Place { task: Int = 0, round: Int = 0, entry: Int }

Place is Ordered

// How many steps had been kept when a task was refused, and the span that the refusal rested on.
type Refusal { steps: Int, footprint: Span }

// One of the department's cues. `outlasted_by` is the nearest earlier entry whose span ends later,
// or -1. `waiting` has the entries that can't go until this one has had its next turn, and
// `refusals` has the latest for each of the phase's tasks. The first of several light cues with the
// same time takes their joint turns, and has the rest as `partners`.
type Entry {
  cue: Int,
  partners: List<Int> = [],
  span: Span,
  outlasted_by: Int,
  next_turn: Place,
  waiting: List<Int> = [],
  refusals: [Refusal?; most_tasks] = [none; most_tasks],
}

pub data Choice { cue: Int, adjustment: Adjustment }

// `choices` has the cues that are to be stepped, as they stand.
pub data Turn { choices: List<Choice>, span: Span, task: Task, entry: Int }

// `steps` has each one that was kept. For each second of the show, `changed_at` has how many steps
// had been kept when it last changed. `postponed` has the entries whose turns were set aside.
pub type Agenda {
  pub readonly adjustments: List<Adjustment>,
  pub readonly steps: List<Choice> = [],
  changed_at: List<Int>,
  entries: List<Entry>,
  department: Department,
  phase: Phase = :softening,
  ready: Heap<Place> = Heap(),
  postponed: List<Int> = [],
  unfinished: Int = 0,
  steps_before_pass: Int = 0,
}

// Two cues' turns may be taken in either order, or at once, unless their spans overlap. If turns
// are only ever taken one at a time, they come in strict order whatever the spans are.
pub fn Agenda.new(show: Show, department: Department, span_of: fn(Int) -> Span) -> Agenda {
  var entries = List<Entry>()
  for cue, each in show.cues {
    is_own = match department {
      :sound => each.action is :sound(_) | :level(_)
      :light => each.action is :light(_)
    }

    if not is_own { continue }
    span = span_of(cue)
    var earlier = entries.size - 1
    while earlier >= 0 and entries[earlier].span.end <= span.end {
      earlier = entries[earlier].outlasted_by
    }

    entries.push(Entry {
      cue,
      span,
      outlasted_by: earlier,
      next_turn: Place { entry: entries.size },
    })
  }

  if department is :light { find_partners(show, edit entries) }
  var agenda = Agenda {
    adjustments: List.filled(show.cues.size, Adjustment {}),
    changed_at: List.filled(show.length.ceil_div(second), 0),
    entries,
    department,
  }

  agenda.begin_pass()
  agenda
}

fn find_partners(show: Show, edit entries: [Entry]) {
  var first = 0
  for number in 1..entries.size {
    cue = entries[number].cue
    if show.cues[cue].at == show.cues[entries[first].cue].at {
      entries[first].partners.push(cue)
    } else {
      first = number
    }
  }
}

fn Agenda.tasks(self) -> [Task] { tasks_of(@phase, @department) }

fn Agenda.begin_pass(edit self) {
  (@unfinished, @steps_before_pass) = (@entries.size, @steps.size)
  for number in 0..@entries.size { @entries[number].next_turn = Place { entry: number } }
  for number in 0..@entries.size { @queue(number) }
}

// Makes an entry wait for the last of the overlapping turns that come before its own.
fn Agenda.queue(edit self, number: Int) {
  (span, own) = (@entries[number].span, @entries[number].next_turn)
  var last: Place? = none, other = number
  while @entries.get(other + 1) is some(later) and later.span.start < span.end { other += 1 }
  while other >= 0 {
    entry = @entries[other]
    if entry.span.end <= span.start {
      other = entry.outlasted_by
      continue
    }

    if entry.next_turn < own and (last is not some(place) or place < entry.next_turn) {
      last = entry.next_turn
    }

    other -= 1
  }

  if last is some(awaited) {
    @entries[awaited.entry].waiting.push(number)
  } else {
    @ready.push(own, (a, b) => a < b)
  }
}

pub fn Agenda.is_done(self) -> Bool { @unfinished == 0 }

pub fn Agenda.turns_ready(self) -> Int { @ready.size }

pub fn Agenda.next(edit self) -> Turn? {
  place = try @ready.pop((a, b) => a < b)
  (task, entry) = (@tasks()[place.task], place.entry)
  Entry { cue, partners, span, .. } = @entries[entry]
  var choices: List<Choice> = [@choice_for(cue)]
  if task.is_joint() { choices += partners.map(partner => @choice_for(partner)) }
  Turn { choices, span, task, entry }
}

// Sets aside a turn that wasn't taken. Those that wait for it go on waiting.
pub fn Agenda.postpone(edit self, turn: Turn) { @postponed.push(turn.entry) }

// Makes the postponed turns ready again, and returns the earliest one's span, or none if the search
// is done. No other turn may be ready or under way.
pub fn Agenda.resume_postponed(edit self) -> Span? {
  if @is_done() { return none }
  numbers = replace(edit @postponed, [])
  for number in numbers { @ready.push(@entries[number].next_turn, (a, b) => a < b) }
  @entries[numbers.min() else panic("some turn isn't waiting for another")].span
}

fn Agenda.choice_for(self, cue: Int) -> Choice { Choice { cue, adjustment: @adjustments[cue] } }

// An entry with no partners skips the joint tasks.
fn Agenda.task_after(self, task: Int, entry: Entry) -> Int {
  var next = task + 1
  while entry.partners.is_empty() and @tasks().get(next) is some(later) and later.is_joint() {
    next += 1
  }

  next
}

// A task that was refused would be refused again, until something in its footprint changes. So this
// finishes such a turn, and returns whether it did.
pub fn Agenda.skip_if_futile(edit self, turn: Turn) -> Bool {
  entry = @entries[turn.entry]
  Refusal { steps, footprint } = entry.refusals[entry.next_turn.task] else return false
  if @changes_in(footprint).any(changed => changed > steps) { return false }
  @finish(turn, footprint, [])
  true
}

fn Agenda.changes_in(self, span: Span) -> edit [Int] {
  @changed_at[span.start / second..span.end.ceil_div(second)]
}

// A turn's footprint has every moment that it changed, or that its answer rested on. `kept` has the
// new choices, and is empty if the step was refused.
pub fn Agenda.finish(edit self, turn: Turn, footprint: Span, kept: [Choice]) {
  (number, task) = (turn.entry, @entries[turn.entry].next_turn.task)
  if not kept.is_empty() {
    for choice in kept { @adjustments[choice.cue] = choice.adjustment }
    @steps.extend(kept)
    @changes_in(footprint).fill(@steps.size)
    @entries[number].next_turn.round += 1
  } else {
    @entries[number].refusals[task] = Refusal { steps: @steps.size, footprint }
    @entries[number].next_turn = Place { task: @task_after(task, @entries[number]), entry: number }
  }

  if @entries[number].next_turn.task < @tasks().size { @queue(number) } else { @unfinished -= 1 }
  for other in replace(edit @entries[number].waiting, []) { @queue(other) }
  if @unfinished == 0 { @end_pass() }
}

fn Agenda.end_pass(edit self) {
  if @phase.repeats_until_unchanged and @steps.size > @steps_before_pass { return @begin_pass() }
  @phase = @phase.next() else return
  for edit entry in @entries { entry.refusals.fill(none) }
  @begin_pass()
}
