// Searches the sound cues on all cores. Each core has a desk of its own, and they share the agenda.
import cores
import tasks
import ./agenda { Agenda, Choice, Turn }
import ./mixer { Mixer, bytes_worth_sharing }
import ./revision { Adjustment }
import ./score
import ./search
import ./shows { Show }
import ./sketch { Sketch }
import ./sound_desk { SoundDesk }
import ./timeline { Span }

// Returns an adjustment for each of the show's cues, which is empty unless it's for a sound. One
// core calls `meanwhile` before it joins in, and that list is returned too.
pub fn run(
  show: Show,
  mixer: Mixer,
  take sketch: Sketch,
  meanwhile: concurrent fn() -> List<Adjustment>,
) -> (List<Adjustment>, List<Adjustment>) {
  changed = tasks.Notify.new()
  faders = score.faders(show)
  turns = Agenda(show, :sound, cue => sound_desk.widest_reach(show, mixer, faders, cue))
  workers = List.filled_by(min(cores.count(), 1 + mixer.voices.size), worker => worker)
  with Turns = SharedAgenda { agenda: turns, changed } {
    results = cores.map(workers, worker => {
      var other = List<Adjustment>()
      if worker == 0 {
        other = meanwhile()
        Turns.allow_pauses()
      }

      Worker(show, mixer, sketch).take_turns(changed)
      other
    })

    loop {
      take_ready_turns(show, mixer, sketch, workers, changed)
      sketch.focus_on(show, mixer, Turns.resume() else break)
    }

    (Turns.adjustments(), results[0])
  }
}

// The workers may have been paused. Only this task can mix on several cores, so it takes over while
// the turns come one by one.
fn take_ready_turns(
  show: Show,
  mixer: Mixer,
  sketch: Sketch,
  workers: [Int],
  changed: tasks.Notify,
) {
  var soloist = Worker(show, mixer, sketch)
  while not Turns.is_idle() {
    while Turns.next_alone(soloist.steps_seen) is some(job) { soloist.take_turn(job) }
    _ = cores.map(workers, _ => Worker(show, mixer, sketch).take_turns(changed))
  }
}

type Worker { desk: SoundDesk, steps_seen: Int = 0 }

fn Worker.new(show: Show, mixer: Mixer, sketch: Sketch) -> Worker {
  Worker { desk: SoundDesk(show, mixer, sketch) }
}

fn Worker.take_turns(take self, changed: tasks.Notify) {
  while changed.wait_for_item(() => Turns.next(@steps_seen)) is :ok(:job(job)) { @take_turn(job) }
}

fn Worker.take_turn(edit self, job: Job) {
  for step in job.steps { @desk.adopt(step.cue, step.adjustment) }
  @steps_seen += job.steps.size
  if @desk.needs_focus(job.turn.span) and search.has_step(@desk, job.turn) {
    return Turns.postpone(job.turn)
  }

  bytes_before = @desk.bytes_mixed
  kept = search.take_turn(edit @desk, job.turn, job.turn.span)
  Turns.finish(job.turn, kept, @desk.bytes_mixed - bytes_before >= bytes_worth_sharing)
}

// A turn, and the steps that have been kept since its worker last had one.
data Job { turn: Turn, steps: List<Choice> }

type Order = job(Job) | stop

// The workers are paused when a turn has needed much mixing, and they had nothing to do beside it.
// A turn that's outside the sketch is `postponed` until there are no others, so that the sketch
// seldom has to move.
type SharedAgenda {
  agenda: Agenda,
  changed: tasks.Notify,
  running: Int = 0,
  postponed: List<Turn> = [],
  may_pause: Bool = false,
  is_paused: Bool = false,
}

locked port Turns = SharedAgenda {
  next,
  next_alone,
  finish,
  postpone,
  resume,
  allow_pauses,
  is_idle,
  adjustments,
}

// Returns none if the worker has to wait for another's turn to end.
fn SharedAgenda.next(edit self, steps_seen: Int) -> Order? {
  if not @is_paused and @start_job(steps_seen) is some(job) {
    if @agenda.turns_ready() > 0 { @changed.wake_one() }
    return :job(job)
  }

  if not @is_paused and not @is_idle() { return none }
  @changed.wake_all()
  :stop
}

// Ends the pause, and returns none, once there's work for more than one.
fn SharedAgenda.next_alone(edit self, steps_seen: Int) -> Job? {
  @is_paused = false
  if @agenda.turns_ready() > 1 { none } else { @start_job(steps_seen) }
}

fn SharedAgenda.start_job(edit self, steps_seen: Int) -> Job? {
  loop {
    turn = try @agenda.next()
    if not @agenda.skip_if_futile(turn) {
      @running += 1
      return Job { turn, steps: copy @agenda.steps[steps_seen..] }
    }
  }
}

// This wakes nobody, since its caller goes straight on to `next`, which does.
fn SharedAgenda.finish(edit self, turn: Turn, kept: [Choice], was_costly: Bool) {
  @agenda.finish(turn, turn.span, kept)
  @running -= 1
  @is_paused = @may_pause and was_costly and @running == 0 and @agenda.turns_ready() == 1
}

fn SharedAgenda.postpone(edit self, turn: Turn) {
  @postponed.push(turn)
  @running -= 1
}

// Offers the postponed turns again, and returns the earliest one's span, or none if all are done.
fn SharedAgenda.resume(edit self) -> Span? {
  if @agenda.is_done() { return none }
  turns = replace(edit @postponed, [])
  for turn in turns { @agenda.offer_again(turn) }
  earliest = turns.min_by(turn => turn.entry) else panic("some turn isn't waiting for another")
  earliest.span
}

fn SharedAgenda.allow_pauses(edit self) { @may_pause = true }

fn SharedAgenda.is_idle(self) -> Bool { @running == 0 and @agenda.turns_ready() == 0 }

fn SharedAgenda.adjustments(self) -> List<Adjustment> { @agenda.adjustments }
