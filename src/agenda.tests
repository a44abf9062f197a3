import sim
import ./fixtures { show_of }

// Whether a step is kept depends on all the cues that overlap its own.
fn outcome(turn: Turn, spans: [Span], adjustments: [Adjustment]) -> List<Choice> {
  [own] = turn.choices else panic("a sound takes its turns alone")
  var mixture = own.cue
  for cue, span in spans {
    if span.overlaps(spans[own.cue]) { mixture = (31 * mixture + adjustments[cue].cut) % 1009 }
  }

  if turn.task is :soften(_, :fade) { mixture += 1 }
  if own.adjustment.cut == 9 or mixture % 3 == 0 { return [] }
  [Choice { ..own, adjustment: Adjustment { cut: own.adjustment.cut + 1 } }]
}

fn span_of(turn: Turn, spans: [Span]) -> Span { spans[turn.choices[0].cue] }

fn work_through(show: Show, spans: [Span], at_once: Int) -> List<Adjustment> {
  var agenda = Agenda(show, :sound, cue => spans[cue]), running = List<(Turn, List<Choice>)>()
  while not agenda.is_done() {
    while running.size < at_once and agenda.next() is some(turn) {
      expect not running.any(((other, _)) => span_of(other, spans).overlaps(span_of(turn, spans)))
      running.push((turn, outcome(turn, spans, agenda.adjustments)))
    }

    (turn, kept) = running.remove(Sim.below(running.size))
    if agenda.skip_if_futile(turn) {
      expect kept.is_empty()
    } else {
      agenda.finish(turn, span_of(turn, spans), kept)
    }
  }

  agenda.adjustments
}

test "turns that are taken at once, and end in any order, give the same plan" (_run: u8) {
  cues = List.filled_by(Sim.below(10), number => "0:0{number} sound S a.raw \"x\"\n")
  show = show_of(cues.join("") + "0:30 end")
  spans =
    show.cues.map(cue => Span { start: cue.at, end: cue.at + sim.one_of([1, 100, 101, 250, 900]) })
  expect work_through(show, spans, 4) == work_through(show, spans, 1)
}
