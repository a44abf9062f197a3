import sim
import ./fixtures { any_show }
import ./light { Rig }
import ./plain

fn plain_excess(values: [Int], limit: Int) -> Int {
  values.sum(value => max(value - limit, 0).pow(2))
}

test "each line's excess is a plain scan's" (_run: u8) {
  show = any_show()
  (expected, limits) = (plain.light(show), light.thresholds(show))
  all_lines = Rig(show).lines()

  // The first line starts before the show, where there are no readings.
  first = 1 + Sim.below(all_lines.size)
  var excesses = List<Excess>()
  weigh(all_lines[..first], all_lines[first..], limits, edit excesses)
  expect excesses == all_lines[first..].map(line => Excess {
    level: plain_excess(expected.level[line.start..line.end], limits.level),
    jump: plain_excess(expected.jump[line.start..line.end], limits.jump),
  })
}
