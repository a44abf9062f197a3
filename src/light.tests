import sim
import ./fixtures { any_near_half, any_show, any_span, show_of }
import ./plain
import ./readings { Readings }
import ./shows { Move }
import ./timeline { Span }

fn readings_of(cues: [Str]) -> Readings {
  show = show_of(cues.map(cue => "{cue} \"x\"\n").join("") + "0:30 end")
  readings = lines.read(Rig(show).lines(), Span { start: 0, end: show.length })
  expect readings == plain.light(show)
  readings
}

test "the light of a whole show, and of any part, reads as a plain scan does" (_run: u8) {
  show = any_show()
  expected = plain.light(show)
  expect lines.read(Rig(show).lines(), Span { start: 0, end: show.length }) == expected

  span = any_span(show.length)
  expect lines.read(Rig(show).lines(), span).level == expected.level[span.start..span.end]
  expect lines.read(Rig(show).lines(), span).jump == expected.jump[span.start..span.end]
}

test "lamps add up, and an even fade has an even jump" {
  readings = readings_of(["0:00 light L1 spot=10", "0:19 light L2 wash=100 fade 3"])
  expect (readings.level[1899], readings.level[2049], readings.level[2199]) == (120, 420, 720)
  expect readings.jump[1909..2200].all(jump => jump == 20)
}

test "a preset is no jump, but a blackout is" {
  expect readings_of([]).jump.max() == 0
  expect readings_of(["0:00 light L1 aisle=0"]).jump[0] == 20
}

test "the shortest flash is seen" {
  expect readings_of(["0:01 light L1 spot=100", "0:01.01 light L2 spot=0"]).jump[100] == 1000
  expect readings_of(["0:01 light L1 spot=100", "0:01 light L2 spot=0 fade 1"]).jump[100] == 990
}

test "an interrupted fade goes on from where it had got to" {
  readings = readings_of(["0:01 light L1 spot=100 fade 4", "0:02 light L2 spot=0 fade 1"])
  expect (readings.level[199], readings.level[249], readings.level[299]) == (270, 145, 20)
}

test "800.5 lux reads the same, whichever lamps give it" {
  lamps = each("lamp a 1561 preset 50", "lamp a 1001 preset 30\nlamp b 2401 preset 20")
  output = Rig(show_of("{lamps}\n0:01 end")).lines()
  expect lines.read_levels(output, Span { start: 0, end: 1 }) == [801]
}

test "half a lux rounds up, both on the way up a fade and on the way down" {
  readings = readings_of(["0:00 light L1 spot=10 fade 10", "0:10 light L2 spot=0 fade 10"])
  expect (readings.level[994], readings.level[1004]) == (120, 120)
}

// In these parts of a lux, nothing has to be rounded in seven fades that each divide 60.
const exact_lux = 100 * Int(60).pow(7)

fn exact_output(show: Show, lamp: Int) -> List<Int> {
  one_percent = show.lamps[lamp].lux * exact_lux / 100
  var now = show.lamps[lamp].preset * one_percent, target = now, moments_left = 0
  List.filled_by(show.length, moment => {
    for cue in show.cues {
      if cue.at == moment
          and cue.action is :light(moves)
          and moves.first_where(each => each.lamp == lamp) is some(move) {
        (target, moments_left) = (move.level * one_percent, move.fade)
        if move.fade == 0 { now = target }
      }
    }

    if moments_left > 0 {
      expect (target - now) % moments_left == 0
      now += (target - now) / moments_left
      moments_left -= 1
    }

    now
  })
}

test "the brightness is the exact sum's nearest lux, and never leans down" (_run: u8) {
  var show = any_show()
  for edit cue in show.cues {
    if edit cue.action is :light(moves) {
      for edit move in moves { move.fade = sim.one_of([0, 1, 3, 10, 20, 30, 60]) }
    }
  }

  outputs = List.filled_by(show.lamps.size, lamp => exact_output(show, lamp))
  for at, level in lines.read_levels(Rig(show).lines(), Span { start: 0, end: show.length }) {
    raised = outputs.sum(each => each[at]) + exact_lux / 2
    expect raised / exact_lux <= level <= (raised + exact_lux / 1_000_000) / exact_lux
  }
}

fn expect_plain_readings(show: Show) {
  expect lines.read(Rig(show).lines(), Span { start: 0, end: show.length }) == plain.light(show)
}

test "slow fades that all but cancel read as a plain scan does, even if interrupted" (_run: u8) {
  set_time_limit(120s)
  (lux, seconds) = (sim.one_of([900, Sim.below(400_000)]), 1500 + Sim.below(300))
  again = sim.one_of(["aisle=20", "a=0 fade {seconds - 100}", "b=100 fade {seconds - 100}"])
  expect_plain_readings(show_of("""
    lamp a {lux + 1} preset 100
    lamp b {lux + sim.one_of([0, 2, Sim.below(5)])}
    lamp c 1 preset {sim.one_of([0, 50, Sim.below(101)])}
    0:00 light L1 a=0/{seconds}.0{sim.one_of([0, 0, 1])} b=100 fade {seconds} "x"
    1:40 light L2 {again} "x"
    30:00 end
    """))
}

test "a sum at half a lux, or as near as its fades allow, reads as a plain scan does" (_run: u8) {
  expect_plain_readings(any_near_half())
}

test "round numbers, which often come to half a lux, read as a plain scan does" (_run: u8) {
  var show = any_show()
  for edit lamp in show.lamps { lamp.lux = sim.one_of([1, 25, 100, 250]) }
  for edit cue in show.cues {
    if edit cue.action is :light(moves) {
      for edit move in moves { move.fade = sim.one_of([0, 2, 30, 50, 150, 200]) }
    }
  }

  expect_plain_readings(show)
}

test "a million lux can be moved by many cues with the same time" (_run: u8) {
  cues = List.filled_by(60, number => {
    (level, fade) = (sim.one_of([100, 100, 0]), sim.one_of([0, 1, 2]))
    "0:00.0{number / 20} light L sun={level} fade 0.0{fade} \"x\"\n"
  })

  expect_plain_readings(show_of("lamp sun 998300\n{cues.join("")}0:01 end"))
}

test "a day's fade of a million lux is exact, up or down" (_run: u8) {
  (from, to) = each((0, 100), (100, 0))
  (lux, fade) = (998_300 - Sim.below(1000), timeline.longest_show - Sim.below(1000))
  var show = show_of("lamp sun {lux} preset {from}\n0:00 light L sun={to} \"x\"\n24:00:00 end")
  show.cues[0].action = :light([Move { lamp: 3, level: to, fade }])
  last_minutes = Span { start: fade - 20_000, end: fade }
  for offset, level in lines.read_levels(Rig(show).lines(), last_minutes) {
    steps = last_minutes.start + offset + 1
    expect level == 20 + (lux * (from * (fade - steps) + to * steps) + 50 * fade) / (100 * fade)
  }
}

test "a cue can take over from a day's fade of a million lux, at its last step" {
  running_order = """
    lamp sun 998300
    0:00 light L1 sun=100 fade 86400 "x"
    23:59:59.98 light L2 sun=0 fade 0.02 "x"
    24:00:00 end
    """
  ending = Span { start: timeline.longest_show - 3, end: timeline.longest_show }
  expect lines.read_levels(Rig(show_of(running_order)).lines(), ending) == [998_320, 499_170, 20]
}
