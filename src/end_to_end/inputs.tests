// Show files and sound files that could be misread.
import server/scenarios { CommandResult, run_command }
import ../main { with_tool }
import ../shows { AudioFormat }
import ./machine { Loudness, steady, write_show, write_sound }

test "a cue isn't lost in the text of the one before it" with scenarios {
  with_tool(() => {
    cues = `0:01 sound S1 hum.raw level -50 "Hum" 0:03 sound S2 bang.raw "Bang"`
    write_show("{cues}\n0:10 end\n")
    write_sound("hum.raw", steady(:minus_6_db, 1s))
    write_sound("bang.raw", steady(:minus_6_db, 1s))
    expect run_command("plan show sounds out") == CommandResult {
      exit_code: 1,
      stderr: "gentler: show: line 9: the text has a straight double quote inside it\n",
    }
  })
}

test "a WAV file with a bare file's name isn't measured as bare samples" with scenarios {
  with_tool(() => {
    write_show("0:01 sound S1 bell.PCM \"Bell\"\n0:10 end\n")
    write_sound("bell.PCM", steady(:minus_6_db, 940ms), opening: "RIFF....WAVE")
    expect run_command("measure show sounds") == CommandResult {
      exit_code: 1,
      stderr: "gentler: S1: bell.PCM: it looks like a WAV file, so its name has to end in .wav\n",
    }
  })
}

test "a bare file that only begins like a WAV is measured, and curly quotes are text"
    with scenarios {
  expected = """
    measure         peak       at     limit  over for
    loudness    -44.9 dB  0:01.13  -18.0 dB       0 s
    sound jump    0.1 dB  0:01.13   12.0 dB       0 s
    brightness     0 lux  0:00.00   900 lux       0 s
    light jump     0 lux  0:00.00    40 lux       0 s

    Nothing is over a limit.\n
    """
  with_tool(() => {
    cue = `0:01 sound S1 song.raw level -40 "Mouse's song, “Good Morning”"`
    write_show("{cue}\n0:10 end\n")
    write_sound("song.raw", steady(:minus_6_db, 940ms), opening: "RIFF....wave")
    expect run_command("measure show sounds") == CommandResult { stdout: expected }
  })
}

// What comes before this many bytes of 16-bit samples in a WAV file.
fn wav_header(audio: AudioFormat, size: Int) -> List<u8> {
  var header = concat(["RIFF", u32(36 + size).le_bytes(), "WAVEfmt "])
  header.put_le32(16)
  header.put_le16(1)
  header.put_le16(u16(audio.channels))
  header.put_le32(u32(audio.rate))
  header.put_le32(u32(2 * audio.channels * audio.rate))
  header.put_le16(u16(2 * audio.channels))
  header.put_le16(16)
  concat([header, "data", u32(size).le_bytes()])
}

test "a WAV file with sound in one channel of two reads 3 dB lower" with scenarios {
  lines = """
    0:01 sound S1 left.wav "A knock"
    0:03 end
    """
  expected = """
    measure        peak       at     limit  over for
    loudness    -9.0 dB  0:01.09  -18.0 dB    0.27 s
    sound jump  36.0 dB  0:01.09   12.0 dB    0.16 s
    brightness    0 lux  0:00.00   900 lux       0 s
    light jump    0 lux  0:00.00    40 lux       0 s

       from       to  over in        peak  cues
    0:01.00  0:01.16  sound jump  36.0 dB  S1
    0:01.01  0:01.28  loudness    -9.0 dB  S1\n
    """
  audio = AudioFormat { rate: 6400, channels: 2 }
  frame: List<i16> = [Loudness.minus_6_db.sample, 0]
  knock = List.filled(audio.rate / 5, frame).flatten()
  with_tool(() => {
    write_show(lines, audio: audio)
    write_sound("left.wav", knock, opening: wav_header(audio, 2 * knock.size))
    expect run_command("measure show sounds") == CommandResult { stdout: expected }
  })
}

test "a sound file that's missing is named, and nothing is measured" with scenarios {
  with_tool(() => {
    write_show("0:01 sound S1 lost.raw \"A bell\"\n0:05 end\n")
    write_sound("unused.raw", steady(:minus_6_db, 10ms))
    expect run_command("measure show sounds") == CommandResult {
      exit_code: 2,
      stderr: "gentler: S1: \"sounds/lost.raw\": no such file or folder\n",
    }
  })
}
