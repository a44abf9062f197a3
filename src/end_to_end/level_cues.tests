// How level and stop cues are played, refused and planned.
import server/scenarios { CommandResult, read_file, run_command }
import ../main { with_tool }
import ./machine { saved, steady, write_show, write_sound }

test "each cue takes over from where the nearest sound with that name has got to" with scenarios {
  lines = """
    0:00 sound S1 hum.raw level -30 "Hum"
    0:01 sound S1 hum.raw fade 8 "Second hum"
    0:02 level V1 S1 -6 fade 2 "Up"
    0:03 level V2 S1 -40 fade 1 "Down"
    0:04.5 level V3 S1 -11 "Up again"
    0:04.5 stop X1 S1 fade 1 "And out"
    0:06 end
    """
  expected = """
    measure         peak       at     limit  over for
    loudness    -15.4 dB  0:03.02  -18.0 dB    1.01 s
    sound jump   10.2 dB  0:04.59   12.0 dB       0 s
    brightness     0 lux  0:00.00   900 lux       0 s
    light jump     0 lux  0:00.00    40 lux       0 s

       from       to  over in       peak  cues
    0:02.54  0:03.35  loudness  -15.4 dB  S1
    0:04.56  0:04.76  loudness  -16.5 dB  S1\n
    """
  with_tool(() => {
    write_show(lines, room: -30)
    write_sound("hum.raw", steady(:minus_6_db, 6s))
    expect run_command("measure show sounds") == CommandResult { stdout: expected }
  })
}

test "a stop lets a sound's file outlast the show" with scenarios {
  lines = """
    0:00 sound S1 house.raw level -10 "House music"
    0:02 stop X1 S1 fade 2 "Music out"
    0:04 end
    """
  expected = """
    measure         peak       at     limit  over for
    loudness    -12.9 dB  0:02.59  -18.0 dB    0.71 s
    sound jump    9.4 dB  0:02.59   12.0 dB       0 s
    brightness     0 lux  0:00.00   900 lux       0 s
    light jump     0 lux  0:00.00    40 lux       0 s

       from       to  over in       peak  cues
    0:02.52  0:03.23  loudness  -12.9 dB  S1\n
    """
  with_tool(() => {
    write_show(lines, room: -30)
    write_sound("house.raw", steady(:minus_12_db, 2.5s) + steady(:full_scale, 4.5s))
    expect run_command("measure show sounds") == CommandResult { stdout: expected }
  })
}

test "a level cue is refused once its sound has ended" with scenarios {
  lines = """
    0:01 sound S1 bell.raw level -40 "Bell"
    0:02 level V1 S1 -50 "Too late"
    0:06 end
    """
  with_tool(() => {
    write_show(lines)
    write_sound("bell.raw", steady(:minus_6_db, 1s))
    expect run_command("measure show sounds")
      == CommandResult { exit_code: 1, stderr: "gentler: V1: S1 has already ended\n" }
  })
}

test "a level cue is refused while its sound's stop is still fading" with scenarios {
  lines = """
    0:01 sound S1 hum.raw level -40 "Hum"
    0:02 stop X1 S1 fade 2 "Out"
    0:03 level V1 S1 -40 "Back"
    0:06 end
    """
  with_tool(() => {
    write_show(lines)
    write_sound("hum.raw", steady(:minus_6_db, 4s))
    expect run_command("plan show sounds out") == CommandResult {
      exit_code: 1,
      stderr: "gentler: show: line 11: V1: S1 already has a stop\n",
    }
  })
}

test "a stop with the same time as the end is refused, and nothing is saved" with scenarios {
  lines = """
    0:00 sound S1 song.raw level -30 "Song"
    0:03 stop X1 S1 "Music out"
    0:03 end
    """
  with_tool(() => {
    write_show(lines)
    write_sound("song.raw", steady(:minus_6_db, 5s))
    expect run_command("plan show sounds out") == CommandResult {
      exit_code: 1,
      stderr: "gentler: show: line 11: the show ends before X1 is done\n",
    }

    expect read_file("out/show.txt") is none and read_file("out/guide.txt") is none
  })
}

test "level cues on either side of a loud bar let it be cut alone" with scenarios {
  lines = """
    allow sound-cut 12
    allow sound-fade 3
    0:00 sound S1 song.raw level -10 "Song"
    0:02 level V1 S1 -10 "The loud bar"
    0:03 level V2 S1 -10 "The last verse"
    0:06 end
    """
  expected = """
    AS WRITTEN
    measure         peak       at     limit  over for
    loudness    -10.1 dB  0:02.09  -18.0 dB    1.07 s
    sound jump   11.6 dB  0:02.09   12.0 dB       0 s
    brightness     0 lux  0:00.00   900 lux       0 s
    light jump     0 lux  0:00.00    40 lux       0 s

       from       to  over in       peak  cues
    0:02.01  0:03.08  loudness  -10.1 dB  S1

    CHANGES
    0:02.00  V1  song.raw  level -10 -> -18 dB

    AS REVISED
    measure         peak       at     limit  over for
    loudness    -18.1 dB  0:02.09  -18.0 dB       0 s
    sound jump    8.3 dB  0:00.09   12.0 dB       0 s
    brightness     0 lux  0:00.00   900 lux       0 s
    light jump     0 lux  0:00.00    40 lux       0 s

    Nothing is over a limit.\n
    """
  with_tool(() => {
    write_show(lines, room: -30)
    write_sound(
      "song.raw",
      steady(:minus_12_db, 2s) + steady(:full_scale, 1s) + steady(:minus_12_db, 2s),
    )
    expect run_command("plan show sounds out") == CommandResult { stdout: expected }
    expect saved("out/show.txt").lines().has(`0:02.00 level V1 S1 -18 fade 0 "The loud bar"`)
  })
}

test "a level cue's rise is faded, and a stop is left as it is" with scenarios {
  lines = """
    allow sound-cut 12
    allow sound-fade 3
    0:00 sound S1 song.raw level -30 "Song"
    0:02 level V1 S1 -14 "Music up"
    0:04 stop X1 S1 "Music out"
    0:06 end
    """
  expected = """
    AS WRITTEN
    measure         peak       at     limit  over for
    loudness    -20.0 dB  0:02.09  -18.0 dB       0 s
    sound jump   16.0 dB  0:02.09   12.0 dB     0.1 s
    brightness     0 lux  0:00.00   900 lux       0 s
    light jump     0 lux  0:00.00    40 lux       0 s

       from       to  over in        peak  cues
    0:02.03  0:02.13  sound jump  16.0 dB  S1

    CHANGES
    0:02.00  V1  song.raw  fade 0 -> 0.25 s

    AS REVISED
    measure         peak       at     limit  over for
    loudness    -20.0 dB  0:02.33  -18.0 dB       0 s
    sound jump   11.5 dB  0:02.23   12.0 dB       0 s
    brightness     0 lux  0:00.00   900 lux       0 s
    light jump     0 lux  0:00.00    40 lux       0 s

    Nothing is over a limit.\n
    """
  with_tool(() => {
    write_show(lines)
    write_sound("song.raw", steady(:minus_6_db, 5s))
    expect run_command("plan show sounds out") == CommandResult { stdout: expected }
    expect saved("out/show.txt").lines().has(`0:04.00 stop X1 S1 fade 0 "Music out"`)
  })
}

test "a level cue's fade is only lengthened up to the next one" with scenarios {
  lines = """
    allow sound-fade 3
    0:00 sound S1 song.raw level -34 "Song"
    0:02 level V1 S1 -14 "Music up"
    0:02.4 level V2 S1 -14 fade 9 "Hold it"
    0:06 end
    """
  expected = """
    AS WRITTEN
    measure         peak       at     limit  over for
    loudness    -20.0 dB  0:02.09  -18.0 dB       0 s
    sound jump   20.0 dB  0:02.09   12.0 dB    0.14 s
    brightness     0 lux  0:00.00   900 lux       0 s
    light jump     0 lux  0:00.00    40 lux       0 s

       from       to  over in        peak  cues
    0:02.01  0:02.15  sound jump  20.0 dB  S1

    CHANGES
    0:02.00  V1  song.raw  fade 0 -> 0.4 s

    AS REVISED
    measure         peak       at     limit  over for
    loudness    -20.0 dB  0:02.48  -18.0 dB       0 s
    sound jump   11.7 dB  0:02.22   12.0 dB       0 s
    brightness     0 lux  0:00.00   900 lux       0 s
    light jump     0 lux  0:00.00    40 lux       0 s

    Nothing is over a limit.\n
    """
  with_tool(() => {
    write_show(lines)
    write_sound("song.raw", steady(:minus_6_db, 5s))
    expect run_command("plan show sounds out") == CommandResult { stdout: expected }
  })
}

test "a cue that turns its sound down keeps its fade, though that would hide a knock"
    with scenarios {
  lines = """
    allow sound-fade 3
    0:00 sound S1 song.raw level -20 "Song"
    0:00 sound S2 knock.raw level -15 "Knock"
    0:02 level V1 S1 -50 "Under the speech"
    0:06 end
    """
  expected = """
    AS WRITTEN
    measure         peak       at     limit  over for
    loudness    -20.8 dB  0:03.59  -18.0 dB       0 s
    sound jump   15.2 dB  0:03.59   12.0 dB    0.12 s
    brightness     0 lux  0:00.00   900 lux       0 s
    light jump     0 lux  0:00.00    40 lux       0 s

       from       to  over in        peak  cues
    0:03.54  0:03.66  sound jump  15.2 dB  S2

    CHANGES
    None.

    AS REVISED
    measure         peak       at     limit  over for
    loudness    -20.8 dB  0:03.59  -18.0 dB       0 s
    sound jump   15.2 dB  0:03.59   12.0 dB    0.12 s
    brightness     0 lux  0:00.00   900 lux       0 s
    light jump     0 lux  0:00.00    40 lux       0 s

       from       to  over in        peak  cues
    0:03.54  0:03.66  sound jump  15.2 dB  S2\n
    """
  with_tool(() => {
    write_show(lines, room: -36)
    write_sound("song.raw", steady(:minus_6_db, 5s))
    write_sound("knock.raw", steady(:silent, 3.5s) + steady(:minus_6_db, 200ms))
    expect run_command("plan show sounds out") == CommandResult { stdout: expected }
  })
}
