// Searches the sound cues on all cores. Each core has a desk of its own, and they share the agenda.
// Two separate schemes save time, and neither changes the plan: `Team.finish` moves the sketch to
// the turns that were postponed, and `Team.take_ready_turns` goes on while the workers are paused.
import cores
import tasks
import ./agenda { Agenda }
import ./mixer { Mixer, bytes_worth_sharing }
import ./revision { Adjustment }
import ./score
import ./search
import ./shared_agenda { Job, SharedAgenda, Turns }
import ./shows { Show }
import ./sketch { Sketch }
import ./sound_desk { SoundDesk }

// `members` has a number for each core that takes part.
pub type Team {
  show: read Show,
  mixer: read Mixer,
  changed: tasks.Notify,
  pub readonly members: List<Int>,
}

pub fn Team.new(show: Show, mixer: Mixer) -> Team {
  members = List.filled_by(min(cores.count(), 1 + mixer.score.voices.size), core => core)
  Team { show, mixer, changed: tasks.Notify.new(), members }
}

// This has to provide `Turns` to the team's other methods.
pub fn Team.shared_agenda(self) -> SharedAgenda {
  faders = score.faders(@show)
  turns = Agenda(@show, :sound, cue => sound_desk.widest_reach(@show, @mixer, faders, cue))
  SharedAgenda(turns, @changed)
}

// Takes turns on this core, until all that are left are postponed or the workers are paused.
pub fn Team.join(self, sketch: Sketch) {
  var worker = @new_worker(sketch)
  while @changed.wait_for_item(() => Turns.next(worker.steps_seen)) is :ok(:job(job)) {
    worker.take_turn(job)
  }
}

// Takes all the turns that are left, and returns an adjustment for each of the show's cues, which
// is empty unless it's for a sound. A turn that's outside the sketch is postponed until there are
// no others, so that the sketch seldom has to move.
pub fn Team.finish(self, take sketch: Sketch) -> List<Adjustment> {
  loop {
    @take_ready_turns(sketch)
    sketch.focus_on(@show, @mixer, Turns.resume_postponed() else return Turns.adjustments())
  }
}

// Only this task can mix on several cores, so it's the soloist while the turns come one by one.
fn Team.take_ready_turns(self, sketch: Sketch) {
  var soloist = @new_worker(sketch)
  while not Turns.is_idle() {
    while Turns.next_alone(soloist.steps_seen) is some(job) { soloist.take_turn(job) }
    _ = cores.map(@members, _ => @join(sketch))
  }
}

type Worker { desk: SoundDesk, steps_seen: Int = 0 }

fn Team.new_worker(self, sketch: Sketch) -> Worker {
  Worker { desk: SoundDesk(@show, @mixer, sketch) }
}

fn Worker.take_turn(edit self, job: Job) {
  for step in job.steps { @desk.adopt(step.cue, step.adjustment) }
  @steps_seen += job.steps.size
  if @desk.needs_focus(job.turn.span) and search.has_step(@desk, job.turn) {
    return Turns.postpone(job.turn)
  }

  bytes_before = @desk.bytes_mixed
  kept = search.take_turn(edit @desk, job.turn, job.turn.span)
  Turns.finish(job.turn, kept, @desk.bytes_mixed - bytes_before >= bytes_worth_sharing)
}
