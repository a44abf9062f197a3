// Show files and sound files that could be misread.
import server/scenarios { CommandResult, run_command }
import ../main { with_tool }
import ./machine { steady, write_show, write_sound }

test "a cue isn't lost in the text of the one before it" with scenarios {
  with_tool(() => {
    cues = `0:01 sound S1 hum.raw level -50 "Hum" 0:03 sound S2 bang.raw "Bang"`
    write_show("{cues}\n0:10 end\n")
    write_sound("hum.raw", steady(:minus_6_db, 1s))
    write_sound("bang.raw", steady(:minus_6_db, 1s))
    expect run_command("plan show sounds out") == CommandResult {
      exit_code: 1,
      stderr: "gentler: show: line 9: the text has a straight double quote inside it\n",
    }
  })
}

test "a WAV file with a bare file's name isn't measured as bare samples" with scenarios {
  with_tool(() => {
    write_show("0:01 sound S1 bell.PCM \"Bell\"\n0:10 end\n")
    write_sound("bell.PCM", steady(:minus_6_db, 940ms), opening: "RIFF....WAVE")
    expect run_command("measure show sounds") == CommandResult {
      exit_code: 1,
      stderr: "gentler: S1: bell.PCM: it looks like a WAV file, so its name has to end in .wav\n",
    }
  })
}

test "a bare file that only begins like one is measured, and curly quotes are text" with scenarios {
  expected = """
    measure         peak       at     limit  over for
    loudness    -44.9 dB  0:01.13  -18.0 dB       0 s
    sound jump    0.1 dB  0:01.13   12.0 dB       0 s
    brightness     0 lux  0:00.00   900 lux       0 s
    light jump     0 lux  0:00.00    40 lux       0 s

    Nothing is over a limit.\n
    """
  with_tool(() => {
    cue = `0:01 sound S1 song.raw level -40 "Mouse's song, “Good Morning”"`
    write_show("{cue}\n0:10 end\n")
    write_sound("song.raw", steady(:minus_6_db, 940ms), opening: "RIFF....wave")
    expect run_command("measure show sounds") == CommandResult { stdout: expected }
  })
}
