// Writes shows and sounds on the simulated machine that runs the real main, and reads its plans.
import server/scenarios { CommandResult, read_file, run_command, write_file }
import ../fixtures { Recordings, file_of }
import ../report
import ../show_reader
import ../show_writer
import ../shows { AudioFormat, Show }

const one_sample_a_moment = AudioFormat { rate: 100, channels: 1 }

// Saves the file "show", with 8 lines of settings above these. No change is allowed unless the
// lines say so.
pub fn write_show(
  lines: Str,
  room: Int = -45,
  sound_jump: Int = 12,
  audio: AudioFormat = one_sample_a_moment,
) {
  write_file(
    "show",
    """
      title "T"
      rate {audio.rate}
      channels {audio.channels}
      room {room}
      limit loudness -18
      limit sound-jump {sound_jump}
      limit brightness 900
      limit light-jump 40
      {lines}
      """,
  )
}

// How loud a steady sound reads when it's played at level 0, to the nearest dB.
pub table Loudness | sample: i16 {
  silent           | 0
  minus_12_db      | 8481
  minus_6_db       | 16_448
  full_scale       | 32_382
}

// A stretch of sound, with one sample to a moment.
pub fn steady(loudness: Loudness, length: Duration) -> List<i16> {
  List.filled(length.ms() / 10, loudness.sample)
}

// Saves a sound whose file begins with the bytes of `opening`.
pub fn write_sound(name: Str, samples: [i16], opening: [u8] = "") {
  write_file("sounds/{name}", concat([opening, file_of(samples)]))
}

pub fn write_generated(show: Show, recordings: Recordings) {
  write_file("show", show_writer.write(show))
  for name, samples in recordings { write_sound(name, samples) }
}

pub fn saved(name: Str) -> Text { read_file(name) else panic("it should have been saved") }

// Plans the show, and compares its report, and its guide from the first heading on. The saved show
// has to have just the changes that are reported.
pub fn expect_plan(report_text: Str, scenes: Str) {
  expect run_command("plan show sounds out") == CommandResult { stdout: report_text }
  expect saved("out/guide.txt").cut_text(".\n\n").1 == "{scenes}\n"
  (written, revised) = (show_reader.parse(saved("show")), show_reader.parse(saved("out/show.txt")))
  expect report_text.contains("CHANGES\n{report.changes(written, revised)}\n")
}

pub fn expect_calm_plan(report_text: Str) {
  expect_plan(report_text, "The beginning (from 0:00)\n  No surprises.")
}

pub fn report_with_no_changes(measured: Str) -> Text {
  "AS WRITTEN\n{measured}\nCHANGES\nNone.\n\nAS REVISED\n{measured}"
}
