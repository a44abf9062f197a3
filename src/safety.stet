// Finds where the crew's own cues lower a safety lamp, which the planner leaves as it's written.
import ./shows { Move, Percent, Show }

// `from` is the level that the lamp was last given, whether or not a fade had got it there.
pub data Lowering { cue: Size, lamp: Size, from: Percent, to: Percent }

// They're in the order written.
pub fn lowerings(show: Show) -> List<Lowering> {
  claim every each in result {
    is_safety(show, each.lamp)
      and each.to < each.from
      and any move in moves_of(show, each.cue) { move.lamp == each.lamp and move.level == each.to }
  }

  claim every cue in 0..show.cues.size { explains(result, show, cue, moves_of(show, cue)) }

  var found = List<Lowering>(), levels = show.lamps.map(lamp => lamp.preset)
  for cue, each in show.cues {
    :light(moves) = each.action else continue
    for number, move in moves {
      invariant every done in 0..cue { explains(found, show, done, moves_of(show, done)) }
      invariant every lamp in 0..levels.size {
        explains_level(found, show, cue, lamp, levels[lamp])
      }

      invariant explains(found, show, cue, moves[..number])
      invariant every made in moves[..number] {
        if is_safety(show, made.lamp) and levels[made.lamp] < made.level {
          lists_fall(found, made.lamp, made.level, cue, cue)
        }
      }

      if show.lamps[move.lamp].is_safety and move.level < levels[move.lamp] {
        found.push(Lowering { cue, lamp: move.lamp, from: levels[move.lamp], to: move.level })
      }

      levels[move.lamp] = move.level
    }
  }

  found
}

spec fn explains(found: [Lowering], show: Show, cue: Int, moves: [Move]) -> Bool {
  every move in moves { explains_level(found, show, cue, move.lamp, move.level) }
}

// If a cue leaves a safety lamp below its preset, or below the level of any earlier cue, then a cue
// that has taken it below that level since then is listed.
spec fn explains_level(found: [Lowering], show: Show, cue: Int, lamp: Int, level: Int) -> Bool {
  if not is_safety(show, lamp) { return true }
  (level >= show.lamps[lamp].preset or lists_fall(found, lamp, show.lamps[lamp].preset, 0, cue))
    and every earlier in 0..cue {
      every move in moves_of(show, earlier) {
        if move.lamp == lamp and level < move.level {
          lists_fall(found, lamp, move.level, earlier, cue)
        }
      }
    }
}

spec fn lists_fall(found: [Lowering], lamp: Int, level: Int, first: Int, last: Int) -> Bool {
  any each in found {
    each.lamp == lamp and each.to < level <= each.from and first <= each.cue <= last
  }
}

spec fn is_safety(show: Show, lamp: Int) -> Bool {
  show.lamps.get(lamp) is some(found) and found.is_safety
}

spec fn moves_of(show: Show, cue: Int) -> [Move] {
  if show.cues.get(cue) is some(found) and found.action is :light(moves) { moves } else { [] }
}
