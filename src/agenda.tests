import sim
import ./fixtures { show_of }

// Whether a step is kept depends on all the cues that overlap its own.
fn outcome(turn: Turn, spans: [Span], adjustments: [Adjustment]) -> Adjustment? {
  var mixture = turn.cue
  for cue, span in spans {
    if span.overlaps(spans[turn.cue]) { mixture = (31 * mixture + adjustments[cue].cut) % 1009 }
  }

  if turn.task is :soften(_, :fade) { mixture += 1 }
  if turn.adjustment.cut == 9 or mixture % 3 == 0 { return none }
  Adjustment { cut: turn.adjustment.cut + 1 }
}

fn work_through(show: Show, spans: [Span], at_once: Int) -> List<Adjustment> {
  var agenda = Agenda(show, :sound, cue => spans[cue]), running = List<(Turn, Adjustment?)>()
  while not agenda.is_done() {
    while running.size < at_once and agenda.next() is some(turn) {
      expect not running.any(((other, _)) => spans[other.cue].overlaps(spans[turn.cue]))
      running.push((turn, outcome(turn, spans, agenda.adjustments)))
    }

    (turn, kept) = running.remove(Sim.below(running.size))
    if agenda.is_futile(turn, spans[turn.cue]) { expect kept is none }
    agenda.finish(turn, spans[turn.cue], kept)
  }

  agenda.adjustments
}

test "turns that are taken at once, and end in any order, give the same plan" (_run: u8) {
  cues = List.filled_by(Sim.below(10), number => "0:0{number} sound S a.raw \"x\"\n")
  show = show_of(cues.join("") + "0:30 end")
  spans =
    show.cues.map(cue => Span { start: cue.at, end: cue.at + sim.one_of([1, 100, 101, 250, 900]) })
  expect work_through(show, spans, 4) == work_through(show, spans, 1)
}
