import system { FakeDisk }
import ./fixtures {
  any_recordings, any_show, any_show_with_levels, any_span, library_of, show_of, steady_sounds,
}
import ./plain
import ./readings { Readings }
import ./score { Unplayable }
import ./sound { history, no_jump, to_decibels }
import ./timeline { tenth }

with Fs, Disk, FileInfo, FileControl = FakeDisk.new()

fn read(show: Show, mixer: Mixer, span: Span) -> Readings {
  mixed = mixer.mix(score.faders(show))
  Readings {
    level: sound.levels(mixed.during(span.with_earlier(tenth))),
    jump: sound.jumps(mixed.during(span.with_earlier(history)), sound.room_energy(show)),
  }
}

fn readings_of(cues: Str) -> Readings {
  show = show_of("{cues}\n0:10 end")
  library = library_of(steady_sounds(), show.audio)
  read(show, Mixer(show, library), Span { start: 0, end: show.length })
}

const bang = "0:01 sound S1 bang.raw \"Bang\"\n"
const bang_energy = 30 * 16_384 * 16_384

test "the sound of a whole show, and of any part, reads as a plain scan does" (_run: u8) {
  show = any_show()
  recordings = any_recordings(show.audio)
  library = library_of(recordings, show.audio)
  mixer = Mixer(show, library)
  expected = plain.sound(show, recordings)
  expect read(show, mixer, Span { start: 0, end: show.length }) == expected

  span = any_span(show.length)
  expect read(show, mixer, span).level == expected.level[span.start..span.end]
  expect read(show, mixer, span).jump == expected.jump[span.start..span.end]
}

test "the sound of a show with level and stop cues reads as a plain scan does" (_run: u8) {
  (show, recordings) = any_show_with_levels()
  library = library_of(recordings, show.audio)
  expect read(show, Mixer(show, library), Span { start: 0, end: show.length })
    == plain.sound(show, recordings)
}

test "overlapping sounds are mixed before they're measured" {
  expect readings_of(bang).level[150] == bang_energy
  expect readings_of(bang.repeat(2)).level[150] == 4 * bang_energy
  expect readings_of(bang + `0:01 sound S2 antibang.raw "Its opposite"`).level[150] == 0
}

test "a jump is from the room, or from what was playing" {
  expect to_decibels(readings_of(bang).jump[109], no_jump).round() == 34.0
  over_hum = readings_of("0:00 sound S0 hum.raw \"Hum\"\n" + bang)
  expect to_decibels(over_hum.jump[109], no_jump).round() == 30.0
}

test "a sound has to end by the end of the show" {
  expect readings_of(`0:09 sound S1 bang.raw "Bang"`).level[999] == bang_energy
  expect readings_of(`0:09.01 sound S1 bang.raw "Bang"`) fails Unplayable { cue: "S1", .. }
}

test "128 sounds may play at once, and no more" {
  expect readings_of(bang.repeat(128)).level[150] == 128 * 128 * bang_energy
  expect readings_of(bang.repeat(129)) fails Unplayable { .. }
}

test "a stopped sound makes room for another once its fade is over" {
  (crowd, late) = (bang.repeat(128), "0:01.5 sound S2 bang.raw \"x\"\n")
  full = 128 * 128 * bang_energy
  expect readings_of("{crowd}0:01.2 stop X1 S1 fade 0.3 \"x\"\n{late}").level[170] == full
  expect readings_of("{crowd}{late}0:01.5 stop X1 S1 \"x\"").level[170] == full
  expect readings_of("{crowd}{late}0:01.5 stop X1 S2 \"x\"").level[170] == full
  expect readings_of("{crowd}0:01.2 stop X1 S1 fade 0.31 \"x\"\n{late}") fails Unplayable {
    cue: "S2",
    ..,
  }
}

test "a sound ends with its file or its stop's fade, and only that has to be within the show" {
  hum = "0:05 sound S1 hum.raw \"x\"\n"
  expect readings_of(hum + `0:09 stop X1 S1 fade 1 "x"`).level[999] > 0
  expect readings_of(hum + `0:09 stop X1 S1 fade 1.01 "x"`) fails Unplayable { cue: "S1", .. }
  expect readings_of(bang + `0:01.99 stop X1 S1 fade 60 "x"`).level[209] == 0
  expect readings_of(bang + `0:02 stop X1 S1 "x"`) fails Unplayable { cue: "X1", .. }
}
