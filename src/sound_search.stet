// Searches the sound cues on all cores. Each core has a desk of its own, and they share the agenda.
import cores
import tasks
import ./agenda { Agenda, Turn }
import ./mixer { Mixer }
import ./revision { Adjustment }
import ./search
import ./shows { Show }
import ./sketch { Sketch }
import ./sound_desk { SoundDesk }

// Returns an adjustment for each of the show's cues, which is empty unless it's a sound. One core
// calls `meanwhile` before it joins in, and that list is returned too.
pub fn run(
  show: Show,
  mixer: Mixer,
  sketch: Sketch,
  meanwhile: concurrent fn() -> List<Adjustment>,
) -> (List<Adjustment>, List<Adjustment>) {
  changed = tasks.Notify.new()
  turns = Agenda(show, :sound, cue => sound_desk.reach_of(show, mixer.span_of(cue)))
  workers = List.filled_by(min(cores.count(), 1 + mixer.voices.size), worker => worker)
  with Turns = SharedAgenda { agenda: turns, changed } {
    results = cores.map(workers, worker => {
      other = if worker == 0 { meanwhile() } else { List<Adjustment>() }
      take_turns(SoundDesk(show, mixer, sketch), changed)
      other
    })

    (Turns.adjustments(), results[0])
  }
}

fn take_turns(take desk: SoundDesk, changed: tasks.Notify) {
  var steps_seen = 0
  while changed.wait_for_item(() => Turns.next(steps_seen)) is :ok(:turn(turn, steps)) {
    for (cue, adjustment) in steps { desk.adopt(cue, adjustment) }
    steps_seen += steps.size
    Turns.finish(turn, search.take_turn(edit desk, turn, turn.span))
  }
}

type SharedAgenda { agenda: Agenda, changed: tasks.Notify }

locked port Turns = SharedAgenda { next, finish, adjustments }

// A turn comes with the steps that have been kept since its core last had one.
type Work = turn(Turn, List<(Int, Adjustment)>) | done

// Returns none if the core has to wait for another's turn to end.
fn SharedAgenda.next(edit self, steps_seen: Int) -> Work? {
  while @agenda.next() is some(turn) {
    if not @agenda.is_futile(turn, turn.span) {
      if @agenda.has_turn_ready() { @changed.wake_one() }
      return :turn(turn, copy @agenda.steps[steps_seen..])
    }

    @finish(turn, none)
  }

  if not @agenda.is_done() { return none }
  @changed.wake_all()
  :done
}

// This wakes nobody, since its caller goes straight on to `next`, which does.
fn SharedAgenda.finish(edit self, turn: Turn, kept: Adjustment?) {
  @agenda.finish(turn, turn.span, kept)
}

fn SharedAgenda.adjustments(self) -> List<Adjustment> { @agenda.adjustments }
