import sim
import ./fixtures { any_revision, any_show, any_show_with_levels, show_of }
import ./plain

fn gentlest(running_order: Str) -> List<Cue> {
  show = show_of(running_order)
  revise(show, List.filled(show.cues.size, Adjustment { cut: 1000, extra_fade: 1000 })).cues
}

test "a proposal that asks too much is held to the allowance" {
  written = """
    0:00 sound S1 a.raw "x"
    0:00 sound S2 a.raw level -55 fade 5 "x"
    0:01 light L1 wash=99 spot=50 aisle=100 "x"
    0:01.5 light L2 spot=0 "x"
    0:10 end
    """
  expected = """
    0:00 sound S1 a.raw level -9 fade 2 "x"
    0:00 sound S2 a.raw level -60 fade 5 "x"
    0:01 light L1 wash=60/2 spot=30/0.5 aisle=100 "x"
    0:01.5 light L2 spot=0/2 "x"
    0:10 end
    """
  expect gentlest(written) == show_of(expected).cues
}

test "a level cue has its own cut, and keeps its fade if it turns its sound down" {
  written = """
    0:00 sound S1 a.raw level -10 "x"
    0:00.5 level V1 S1 -10 "The same"
    0:01 sound S2 a.raw fade 8 "x"
    0:02 level V2 S1 -11 fade 0.1 "Down"
    0:02 level V3 S2 -6 "Up from where it has got to"
    0:03 level V4 S1 -55 fade 9 "Down"
    0:04 level V5 S1 -20 "Down from where it has got to"
    0:05 level V6 S1 0 "Up"
    0:05.3 stop X1 S1 "x"
    0:10 end
    """
  expected = """
    0:00 sound S1 a.raw level -19 fade 0.5 "x"
    0:00.5 level V1 S1 -19 fade 1.5 "The same"
    0:01 sound S2 a.raw level -9 fade 8 "x"
    0:02 level V2 S1 -20 fade 0.1 "Down"
    0:02 level V3 S2 -15 fade 2 "Up from where it has got to"
    0:03 level V4 S1 -60 fade 9 "Down"
    0:04 level V5 S1 -29 "Down from where it has got to"
    0:05 level V6 S1 -9 fade 0.3 "Up"
    0:05.3 stop X1 S1 "x"
    0:10 end
    """
  expect gentlest(written) == show_of(expected).cues
}

test "whatever is proposed, no sound is ever turned up higher, or ends at another time" (_run: u8) {
  (show, recordings) = any_show_with_levels()
  revised = any_revision(show)
  for cue in 0..show.cues.size {
    was = plain.playback(show, recordings, cue).gains
    now = plain.playback(revised, recordings, cue).gains
    expect now.size == was.size
    for at, gain in now { expect gain <= was[at] }
  }
}

test "a fade isn't stretched past the end of the show" {
  expect gentlest("0:09 light L1 wash=0 \"x\"\n0:10 end")
    == show_of("0:09 light L1 wash=0/1 \"x\"\n0:10 end").cues
}

test "an empty proposal changes no cue" (_run: u8) {
  show = any_show()
  expect revise(show, List.filled(show.cues.size, Adjustment {})).cues == show.cues
}

fn safety_light(take show: Show) -> List<Int> {
  for edit lamp in show.lamps {
    if not lamp.is_safety { lamp.lux = 0 }
  }

  plain.light(show).level
}

test "whatever is proposed, the safety lamps give the same light at every moment" (_run: u8) {
  show = any_show()
  adjustments = show.cues.map(_ => Adjustment { cut: Sim.below(120), extra_fade: Sim.below(300) })
  expect safety_light(revise(show, adjustments)) == safety_light(show)
}
