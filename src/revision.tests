import sim
import ./fixtures { any_show, show_of }
import ./plain

fn gentlest(running_order: Str) -> List<Cue> {
  show = show_of(running_order)
  revise(show, List.filled(show.cues.size, Adjustment { cut: 1000, extra_fade: 1000 })).cues
}

test "a proposal that asks too much is held to the allowance" {
  written = """
    0:00 sound S1 a.raw "x"
    0:00 sound S2 a.raw level -55 fade 5 "x"
    0:01 light L1 wash=99 spot=50 aisle=100 "x"
    0:01.5 light L2 spot=0 "x"
    0:10 end
    """
  expected = """
    0:00 sound S1 a.raw level -9 fade 2 "x"
    0:00 sound S2 a.raw level -60 fade 5 "x"
    0:01 light L1 wash=60/2 spot=30/0.5 aisle=100 "x"
    0:01.5 light L2 spot=0/2 "x"
    0:10 end
    """
  expect gentlest(written) == show_of(expected).cues
}

test "a fade isn't stretched past the end of the show" {
  expect gentlest("0:09 light L1 wash=0 \"x\"\n0:10 end")
    == show_of("0:09 light L1 wash=0/1 \"x\"\n0:10 end").cues
}

test "an empty proposal changes no cue" (_run: u8) {
  show = any_show()
  expect revise(show, List.filled(show.cues.size, Adjustment {})).cues == show.cues
}

fn safety_light(take show: Show) -> List<Int> {
  for edit lamp in show.lamps {
    if not lamp.is_safety { lamp.lux = 0 }
  }

  plain.light(show).level
}

test "whatever is proposed, the safety lamps give the same light at every moment" (_run: u8) {
  show = any_show()
  adjustments = show.cues.map(_ => Adjustment { cut: Sim.below(120), extra_fade: Sim.below(300) })
  expect safety_light(revise(show, adjustments)) == safety_light(show)
}
