import sim
import ./fixtures { any_show }
import ./light { Rig }
import ./plain

fn scanned_excess(values: [Int], limit: Int) -> Int {
  values.sum(value => max(value - limit, 0).pow(2))
}

fn expect_plain_excesses(show: shows.Show) {
  (expected, limits) = (plain.light(show), light.thresholds(show))
  all_lines = Rig(show).lines()

  // The first line starts before the show, where there are no readings.
  first = 1 + Sim.below(all_lines.size)
  var excesses = List<Excess>()
  weigh(all_lines[..first], all_lines[first..], limits, edit excesses)
  expect excesses == all_lines[first..].map(line => Excess {
    level: scanned_excess(expected.level[line.start..line.end], limits.level),
    jump: scanned_excess(expected.jump[line.start..line.end], limits.jump),
  })
}

test "each line's excess is a plain scan's" (_run: u8) { expect_plain_excesses(any_show()) }

test "with the brightest lamps allowed, each line's excess is a plain scan's" (_run: u8) {
  var show = any_show()
  show.lamps[0].lux = max_lux - show.lamps[1..].sum(lamp => lamp.lux)
  expect_plain_excesses(show)
}

test "a whole day's excess fits in its sum" {
  day = Line { start: 0, end: longest_show, initial: max_output, slope: -1000 }
  var excesses = List<Excess>()
  weigh([], [day], Thresholds { level: 1, jump: 1 }, edit excesses)

  // It fades by 2 lux.
  expect square(max_lux - 3) < excesses[0].level / longest_show < square(max_lux - 1)
}
