import sim
import system { FakeDisk }
import ./bounds { Range }
import ./fixtures { any_recordings, any_revision, any_show, library_of, show_of }
import ./plain
import ./readings { Measure }
import ./survey

with Fs, Disk, FileInfo, FileControl = FakeDisk.new()

fn is_within(range: Range, values: [Int]) -> Bool {
  for k, value in values.first_items(lanes) {
    if not (F64(range.low[k]) <= F64(value) <= F64(range.high[k])) { return false }
  }

  true
}

fn expect_bounds_hold(show: Show, revised: Show, recordings: fixtures.Recordings, room: Int) {
  library = library_of(recordings, show.audio)
  players = Mixer(show, library)
  (_, sketch) = make(show, players, room)
  (faders, scale, limits) = (score.faders(revised), Scale.of(show), sound.thresholds(show))
  whole = Span { start: 0, end: show.length }
  var levels = List<F32>()
  sketch.estimate(faders, sketch.mix_crowds(players, faders, whole), whole, edit levels)
  expected = plain.sound(revised, recordings)
  for measure in [Measure.loudness, Measure.sound_jump] {
    for at in 0..show.length by 5 {
      (values, tolerance) = (expected.values(measure)[at..], sketch.tolerance_at(at))
      expect is_within(bounds.of_row(measure.is_jump, levels, at, tolerance, scale), values)
      if values.first_items(lanes).any(value => value > limits.limit(measure)) {
        expect bounds.may_be_over(measure.is_jump, levels, at, tolerance, scale)
      }
    }
  }

  // Taking back one cue's revision moves the levels within bounds too.
  cue = show.cues.find_where(each => each.action is :sound(_)) else return
  var undone = copy revised, after = List<F32>()
  undone.cues[cue] = show.cues[cue]
  moved = score.faders(undone)
  sketch.estimate(moved, sketch.mix_crowds(players, moved, whole), whole, edit after)
  shift = sketch.shift(players, cue, faders[cue], moved[cue])
  exact = plain.sound(undone, recordings).level
  falls = List.filled_by(show.length, at => expected.level[at] - exact[at])
  for at in 0..show.length by 5 {
    expect is_within(bounds.fall(levels, after, at, sketch.tolerance_at(at), shift), falls[at..])
  }
}

test "a plain scan's readings are within the bounds, whatever room there is" (_run: u8) {
  show = any_show()
  expect_bounds_hold(
    show,
    any_revision(show),
    any_recordings(show.audio),
    sim.one_of([usual_room, 300, 0]),
  )
}

test "the bounds hold for loud sounds that all but cancel, and for faint ones that round one way" {
  var show = show_of(
    `0:00 sound S1 a.raw level -6 "x"` + "\n" + `0:00 sound S2 b.raw level -6 "x"` + "\n0:00.4 end"
  )
  (show.audio.rate, show.room) = (48_000, -90)
  (a, b) = each((32_767, -32_768), (-32_768, -32_768), (1, 1), (30_001, -30_001))
  recordings: fixtures.Recordings =
    Map.of_pairs([("a.raw", List.filled(9600, i16(a))), ("b.raw", List.filled(9600, i16(b)))])
  expect_bounds_hold(show, show, recordings, usual_room)
}

test "measuring only the spans that the sketch picks finds all that there is" (_run: u8) {
  show = any_show()
  revised = any_revision(show)
  library = library_of(any_recordings(show.audio), show.audio)
  players = Mixer(show, library)
  (_, sketch) = make(show, players)
  expect survey.of_sound_in(revised, players, sketch.spans_to_measure(players, revised))
    == survey.of_sound(revised, players)
}
