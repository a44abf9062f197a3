import sim
import system { FakeDisk }
import ./fixtures {
  Recordings, any_large_show, any_recordings, any_show, any_show_with_levels, library_of, show_of,
  with_levels,
}
import ./meters { moments_per_piece }
import ./plain

with Fs, Disk, FileInfo, FileControl = FakeDisk.new()

// Returns the start, the end and the highest reading of each stretch that's over a limit.
fn plain_surprises(values: [Int], limit: Int) -> List<(Int, Int, Int)> {
  var found = List<(Int, Int, Int)>()
  for at, value in values {
    if value <= limit { continue }
    if edit found.last() is some(last) and at - last.1 < 100 {
      last = (last.0, at + 1, max(last.2, value))
    } else {
      found.push((at, at + 1, value))
    }
  }

  found
}

fn expect_plain_findings(show: Show, recordings: Recordings) {
  library = library_of(recordings, show.audio)
  found = Survey(show, Mixer(show, library))
  for (measure, values) in plain.scan(show, recordings) {
    (summary, limit) = (found.summary(measure), plain.limit(show, measure))
    expect summary.peak.value == values.max() and summary.peak.at == values.find(summary.peak.value)
    expect summary.moments_over == values.count(value => value > limit)
    expect summary.surprises.map(each => (each.span.start, each.span.end, each.peak))
      == plain_surprises(values, limit)
    expect summary.surprises.all(each => each.kind.measure == measure)
  }
}

test "a show's peaks and surprises are a plain scan's" (_run: u8) {
  show = any_show()
  expect_plain_findings(show, any_recordings(show.audio))
}

test "with level and stop cues, the peaks and surprises are a plain scan's" (_run: u8) {
  (show, recordings) = any_show_with_levels()
  expect_plain_findings(show, recordings)
}

test "in a show with many pieces, the peaks and surprises are a plain scan's" (_run: u8) {
  (show, recordings) = any_large_show(:long_show)
  expect_plain_findings(show, recordings)
}

test "at a real rate, the peaks and surprises are a plain scan's" (_run: u8) {
  (show, recordings) = any_large_show(:real_rate)
  expect_plain_findings(show, recordings)
}

test "in a large show with level cues, the peaks and surprises are a plain scan's" (_run: u8) {
  (show, recordings) = with_levels(any_large_show(sim.one_of(fixtures.Scale.all)))
  expect_plain_findings(show, recordings)
}

test "a click and a flash are found on either side of a piece's edge, and at the show's ends" {
  length = 2 * moments_per_piece + each(0, 1)
  at = each(0, moments_per_piece - tenth, moments_per_piece - 1, moments_per_piece, length - 1)
  (start, end) = (timeline.time_text(at), timeline.time_text(at + 1))
  var cues = "{start} sound S1 click.raw \"x\"\n{start} light L1 spot=100 \"x\"\n"
  if at + 1 < length { cues += "{end} light L2 spot=0 \"x\"\n" }
  expect_plain_findings(
    show_of("{cues}{timeline.time_text(length)} end"),
    Map.of_pairs([("click.raw", List.filled(3, i16(32_767)))]),
  )
}

// For each cue, the lux that it adds to the stage at each moment, or takes away.
fn light_steps(show: Show) -> List<List<F64>> {
  var steps = show.cues.map(_ => List.filled(show.length, 0.0))
  var outputs = show.lamps.map(lamp => F64(lamp.lux * lamp.preset) / 100.0)
  for number, cue in show.cues {
    :light(moves) = cue.action else continue
    for move in moves {
      next = show.cues[number + 1..].first_where(later => {
        later.action is :light(others) and others.any(other => other.lamp == move.lamp)
      })

      end = if move.fade == 0 {
        cue.at + 1
      } else {
        min(cue.at + move.fade, next?.at else show.length)
      }

      target = F64(show.lamps[move.lamp].lux * move.level) / 100.0
      step = (target - outputs[move.lamp]) / F64(max(move.fade, 1))
      for at in cue.at..end {
        steps[number][at] += step
        outputs[move.lamp] += step
      }
    }
  }

  steps
}

// How far each cue has moved the light toward a moment's reading. A jump is from the level that
// differs most, and a bright light has risen from the lowest. The levels begin ten moments early.
fn light_shares(steps: [List<F64>], levels: [Int], at: Int, is_bright: Bool) -> List<F64> {
  now = levels[at + 10]
  since = levels[at..at + 10].find_max_by(level => {
    if is_bright { now - level } else { (now - level).abs() }
  }) else panic("there are ten")

  sign = if is_bright or now > levels[at + since] { 1.0 } else { -1.0 }
  steps.map(own => sign * own[max(at + since - 9, 0)..=at].sum())
}

test "the first cue that's named for the light did as much as any to bring it on" (_run: u8) {
  show = any_show()
  preset = plain.light(Show { ..show, cues: [] }).level[0]
  (steps, levels) = (light_steps(show), List.filled(10, preset) + plain.light(show).level)
  (bright, sudden) = of_light(show)
  for surprise in bright.surprises + sudden.surprises {
    (start, is_bright) = (surprise.span.start, surprise.kind is :bright_light)
    var shares = light_shares(steps, levels, start, is_bright), cause = surprise.causes.first()

    // If the presets were too bright by themselves, a cue can only be named for the peak.
    if is_bright and start == 0 and shares.all(share => share <= 0.001) {
      peak_at = levels[10..].find(surprise.peak) else panic("the peak is a reading")
      (shares, cause) = (light_shares(steps, levels, peak_at, is_bright), surprise.causes.last())
    }

    named = cause.map(cue => shares[cue]) else 0.0
    expect shares.all(share => share <= named + 0.001)
  }
}

fn any_show_with_bed() -> (Show, Recordings) {
  var show = any_show(), recordings = any_recordings(show.audio)

  // A sound that's as loud as the room plays throughout, and a small jump over it counts.
  recordings["bed.raw"] = List.filled(show.length * show.audio.samples_per_moment(), i16(20_000))
  show.cues.insert(0, show_of("0:00 sound B bed.raw \"Bed\"\n0:06 end").cues[0])
  (show.room, show.limits.sound_jump) = (-4, 1)
  (show, recordings)
}

fn expect_most_risen_named(show: Show, recordings: Recordings) {
  solos = List.filled_by(show.cues.size, cue => plain.solo(show, recordings, cue).level)
  library = library_of(recordings, show.audio)
  for surprise in Survey(show, Mixer(show, library)).summary(:sound_jump).surprises {
    at = surprise.span.start
    rises = solos.map(levels => {
      before = List.filled_by(min(10, at / 10), tenths => levels[at - 10 - 10 * tenths])
      10 * levels[at] - before.sum()
    })

    expect surprise.causes.all(cue => show.cues[cue].action is :sound(_))
    expect rises.all(rise => rise <= max(rises[surprise.causes[0]], 0))
  }
}

test "the first cue that's named for a sudden sound has risen as much as any" (_run: u8) {
  (show, recordings) = any_show_with_bed()
  expect_most_risen_named(show, recordings)
}

test "a sudden sound is named for the cue that started it, whichever turned it up" (_run: u8) {
  (show, recordings) = with_levels(any_show_with_bed())
  expect_most_risen_named(show, recordings)
}
