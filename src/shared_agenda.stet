// Hands out one agenda's turns to the workers on several cores.
import tasks
import ./agenda { Agenda, Choice, Turn }
import ./revision { Adjustment }
import ./timeline { Span }

// A turn, and the steps that have been kept since its worker last had one.
pub data Job { turn: Turn, steps: List<Choice> }

pub type Order = job(Job) | stop

// A worker can only mix on its own core. So when a turn has needed much mixing, and there was
// nothing to do beside it, the workers are all stopped to let a soloist have their cores. That's
// forbidden while a core is busy with something else, since the soloist would have to wait for it.
type Pausing = forbidden | allowed | paused

// `running` counts the turns that are under way, and `changed` wakes the workers that are waiting.
pub type SharedAgenda {
  agenda: Agenda,
  changed: tasks.Notify,
  running: Int = 0,
  pausing: Pausing = :forbidden,
}

pub fn SharedAgenda.new(take agenda: Agenda, changed: tasks.Notify) -> SharedAgenda {
  SharedAgenda { agenda, changed }
}

pub locked port Turns = SharedAgenda {
  next,
  next_alone,
  finish,
  allow_pauses,
  postpone,
  resume_postponed,
  is_idle,
  adjustments,
}

// Returns none if the worker has to wait for another's turn to end.
fn SharedAgenda.next(edit self, steps_seen: Int) -> Order? {
  if @pausing is not :paused {
    if @start_job(steps_seen) is some(job) {
      if @agenda.turns_ready() > 0 { @changed.wake_one() }
      return :job(job)
    }

    if not @is_idle() { return none }
  }

  @changed.wake_all()
  :stop
}

// The soloist's next job, or none once there's work for more than one. This ends the pause.
fn SharedAgenda.next_alone(edit self, steps_seen: Int) -> Job? {
  @pausing = :allowed
  if @agenda.turns_ready() > 1 { none } else { @start_job(steps_seen) }
}

fn SharedAgenda.start_job(edit self, steps_seen: Int) -> Job? {
  loop {
    turn = try @agenda.next()
    if not @agenda.skip_if_futile(turn) {
      @running += 1
      return Job { turn, steps: copy @agenda.steps[steps_seen..] }
    }
  }
}

// This wakes nobody, since its caller goes straight on to `next`, which does.
fn SharedAgenda.finish(edit self, turn: Turn, kept: [Choice], was_costly: Bool) {
  @agenda.finish(turn, turn.span, kept)
  @running -= 1
  is_one_by_one = @running == 0 and @agenda.turns_ready() == 1
  if @pausing is :allowed and was_costly and is_one_by_one { @pausing = :paused }
}

fn SharedAgenda.allow_pauses(edit self) { @pausing = :allowed }

fn SharedAgenda.postpone(edit self, turn: Turn) {
  @agenda.postpone(turn)
  @running -= 1
}

fn SharedAgenda.resume_postponed(edit self) -> Span? { @agenda.resume_postponed() }

fn SharedAgenda.is_idle(self) -> Bool { @running == 0 and @agenda.turns_ready() == 0 }

fn SharedAgenda.adjustments(self) -> List<Adjustment> { @agenda.adjustments }
