import sim
import system { FakeDisk }
import ./bounds { Range }
import ./fixtures {
  any_large_show, any_recordings, any_revision, any_show, any_show_with_levels, library_of, show_of,
}
import ./plain
import ./readings { Measure }

with Fs, Disk, FileInfo, FileControl = FakeDisk.new()

fn is_within(range: Range, values: [Int]) -> Bool {
  for k, value in values.first_items(lanes) {
    if not (F64(range.low[k]) <= F64(value) <= F64(range.high[k])) { return false }
  }

  true
}

fn expect_bounds_hold(show: Show, revised: Show, recordings: fixtures.Recordings, room: Int) {
  library = library_of(recordings, show.audio)
  players = Mixer(show, library)
  var sketch = make(show, players, room).1
  if room < usual_room and Sim.below(2) == 1 {
    sketch.focus_on(show, players, fixtures.any_span(show.length))
  }

  (faders, scale, limits) = (score.faders(revised), Scale.of(show), sound.thresholds(show))
  whole = Span { start: 0, end: show.length }
  var levels = List<F32>()
  sketch.estimate(faders, sketch.mix_crowds(players, faders, whole), whole, edit levels)
  expected = plain.sound(revised, recordings)
  for measure in [Measure.loudness, Measure.sound_jump] {
    for at in 0..show.length by 5 {
      (values, tolerance) = (expected.values(measure)[at..], sketch.tolerance_at(at))
      expect is_within(bounds.of_row(measure.is_jump, levels, at, tolerance, scale), values)
      if values.first_items(lanes).any(value => value > limits.limit(measure)) {
        expect bounds.may_be_over(measure.is_jump, levels, at, tolerance, scale)
      }
    }
  }

  // Taking back one cue's revision moves the levels within bounds too.
  revisable = List
    .filled_by(show.cues.size, index => index)
    .filter(index => show.cues[index].action is :sound(_) | :level(_))
  if revisable.is_empty() { return }
  cue = sim.one_of(revisable)
  var undone = copy revised, after = List<F32>()
  undone.cues[cue] = show.cues[cue]
  moved = score.faders(undone)
  sketch.estimate(moved, sketch.mix_crowds(players, moved, whole), whole, edit after)
  shift = sketch.shift(players, faders, cue, moved[cue])
  exact = plain.sound(undone, recordings).level
  falls = List.filled_by(show.length, at => expected.level[at] - exact[at])
  for at in 0..show.length by 5 {
    expect is_within(bounds.fall(levels, after, at, sketch.tolerance_at(at), shift), falls[at..])
  }
}

test "a plain scan's readings are within the bounds, whatever room there is" (_run: u8) {
  show = any_show()
  expect_bounds_hold(
    show,
    any_revision(show),
    any_recordings(show.audio),
    sim.one_of([usual_room, 300, 0]),
  )
}

test "the bounds hold with level and stop cues" (_run: u8) {
  (show, recordings) = any_show_with_levels()
  expect_bounds_hold(show, any_revision(show), recordings, sim.one_of([usual_room, 300]))
}

test "the bounds hold in a long show, and at a real rate" (_run: u8) {
  (show, recordings) = any_large_show(sim.one_of(fixtures.Scale.all))
  expect_bounds_hold(show, any_revision(show), recordings, usual_room)
}

test "the bounds hold for loud sounds that all but cancel, and for faint ones that round one way" {
  var show = show_of(
    `0:00 sound S1 a.raw level -6 "x"` + "\n" + `0:00 sound S2 b.raw level -6 "x"` + "\n0:00.4 end"
  )
  (show.audio.rate, show.room) = (48_000, -90)
  (a, b) = each((32_767, -32_768), (-32_768, -32_768), (1, 1), (30_001, -30_001))
  recordings: fixtures.Recordings =
    Map.of_pairs([("a.raw", List.filled(9600, i16(a))), ("b.raw", List.filled(9600, i16(b)))])
  expect_bounds_hold(show, show, recordings, usual_room)
}

// Each cue's levels when it's played by itself, which are -1 where it can't be heard.
fn solo_levels(show: Show, recordings: fixtures.Recordings) -> List<List<Int>> {
  List.filled_by(show.cues.size, cue => {
    (start, length) = (show.cues[cue].at, plain.playback(show, recordings, cue).gains.size)
    if length == 0 { return List.filled(show.length, -1) }
    levels = plain.solo(show, recordings, cue).level
    List.filled_by(show.length, at => if start <= at < start + length + 9 {
      levels[at]
    } else {
      -1
    })
  })
}

fn expect_loudest_named(show: Show, recordings: fixtures.Recordings) {
  library = library_of(recordings, show.audio)
  players = Mixer(show, library)
  (_, sketch) = make(show, players, sim.one_of([usual_room, 300]))
  (solos, moments) = (solo_levels(show, recordings), List.filled_by(show.length / 7, n => 7 * n))
  expected = moments.map(at => {
    top = solos.map(levels => levels[at]).max()
    solos.find_where(levels => levels[at] >= 0 and levels[at] == top)
  })

  expect sound_causes.loudest_cues(players, score.faders(show), moments) == expected
  expect sketch.loudest_cues(players, score.faders(show), moments) == expected
}

test "the loudest cue is the first with the highest level in a plain scan of it alone" (_run: u8) {
  show = any_show()
  expect_loudest_named(show, any_recordings(show.audio))
}

test "the loudest cue is the one that started the sound, whichever turned it up" (_run: u8) {
  (show, recordings) = any_show_with_levels()
  expect_loudest_named(show, recordings)
}
