// A plan leaves alone the cues that don't need changing.
import server/scenarios { CommandResult, run_command }
import ../main { with_tool }
import ./machine { expect_calm_plan, steady, write_show, write_sound }

test "music isn't changed if a crash's own changes will do" with scenarios {
  lines = """
    allow sound-cut 20
    allow sound-fade 3
    0:03 sound S1 music.raw level -18 fade 1 "Music"
    0:03.5 sound S2 crash.raw level -3 "Crash"
    0:10 end
    """
  expected = """
    AS WRITTEN
    measure        peak       at     limit  over for
    loudness    -2.5 dB  0:03.79  -18.0 dB    0.39 s
    sound jump  32.3 dB  0:03.59   12.0 dB    0.16 s
    brightness    0 lux  0:00.00   900 lux       0 s
    light jump    0 lux  0:00.00    40 lux       0 s

       from       to  over in        peak  cues
    0:03.50  0:03.66  sound jump  32.3 dB  S2
    0:03.50  0:03.89  loudness    -2.5 dB  S2

    CHANGES
    0:03.50  S2  crash.raw  level -3 -> -23 dB, fade 0 -> 0.3 s

    AS REVISED
    measure         peak       at     limit  over for
    loudness    -19.4 dB  0:03.79  -18.0 dB       0 s
    sound jump   11.9 dB  0:03.67   12.0 dB       0 s
    brightness     0 lux  0:00.00   900 lux       0 s
    light jump     0 lux  0:00.00    40 lux       0 s

    Nothing is over a limit.\n
    """
  with_tool(() => {
    write_show(lines, room: -35)
    write_sound("music.raw", steady(:minus_6_db, 6s))
    write_sound("crash.raw", steady(:full_scale, 300ms))
    expect_calm_plan(expected)
  })
}

test "music that needs a longer fade doesn't keep a cut as well" with scenarios {
  lines = """
    allow sound-cut 20
    allow sound-fade 3
    0:03 sound S1 music.raw level -13 fade 1 "Music"
    0:03.75 sound S2 crash.raw level -3 "Crash"
    0:10 end
    """
  expected = """
    AS WRITTEN
    measure        peak       at     limit  over for
    loudness    -2.0 dB  0:03.84  -18.0 dB    0.19 s
    sound jump  25.4 dB  0:03.84   12.0 dB    0.13 s
    brightness    0 lux  0:00.00   900 lux       0 s
    light jump    0 lux  0:00.00    40 lux       0 s

       from       to  over in        peak  cues
    0:03.75  0:03.88  sound jump  25.4 dB  S2
    0:03.75  0:03.94  loudness    -2.0 dB  S2

    CHANGES
    0:03.00  S1  music.raw  fade 1 -> 1.25 s
    0:03.75  S2  crash.raw  level -3 -> -21 dB, fade 0 -> 0.1 s

    AS REVISED
    measure         peak       at     limit  over for
    loudness    -18.1 dB  0:03.85  -18.0 dB       0 s
    sound jump   11.2 dB  0:03.84   12.0 dB       0 s
    brightness     0 lux  0:00.00   900 lux       0 s
    light jump     0 lux  0:00.00    40 lux       0 s

    Nothing is over a limit.\n
    """
  with_tool(() => {
    write_show(lines, room: -35)
    write_sound("music.raw", steady(:minus_6_db, 6s))
    write_sound("crash.raw", steady(:full_scale, 100ms))
    expect_calm_plan(expected)
  })
}

test "dusk keeps its fade if night's longer one will do" with scenarios {
  lines = """
    allow light-cut 50
    allow light-fade 4
    lamp a 700 preset 60
    lamp c 300 preset 100
    0:01 light L1 c=30 fade 1 "Dusk"
    0:02 light L2 a=0 "Night"
    0:30 end
    """
  expected = """
    AS WRITTEN
    measure        peak       at     limit  over for
    loudness     silent  0:00.00  -18.0 dB       0 s
    sound jump   silent  0:00.00   12.0 dB       0 s
    brightness  720 lux  0:00.00   900 lux       0 s
    light jump  439 lux  0:02.00    40 lux     0.1 s

       from       to  over in        peak  cues
    0:02.00  0:02.10  light jump  439 lux  L2

    CHANGES
    0:02.00  L2  a  fade 0 -> 1.25 s

    AS REVISED
    measure        peak       at     limit  over for
    loudness     silent  0:00.00  -18.0 dB       0 s
    sound jump   silent  0:00.00   12.0 dB       0 s
    brightness  720 lux  0:00.00   900 lux       0 s
    light jump   34 lux  0:02.09    40 lux       0 s

    Nothing is over a limit.\n
    """
  with_tool(() => {
    write_show(lines, room: -35)
    expect_calm_plan(expected)
  })
}

test "birds in one scene don't get the music cut in another" with scenarios {
  lines = """
    allow sound-cut 6
    0:00 sound S1 music.raw level -30 "Quiet music"
    0:02 sound S2 bang.raw "Bang"\n
    """
  birds = List.filled_by(20, n => "0:20 sound B{n + 1} bang.raw level -60 \"Birds\"\n").join("")
  expected = """
    AS WRITTEN
    measure        peak       at     limit  over for
    loudness    -5.7 dB  0:02.09  -18.0 dB    1.09 s
    sound jump  30.3 dB  0:02.09   60.0 dB       0 s
    brightness    0 lux  0:00.00   900 lux       0 s
    light jump    0 lux  0:00.00    40 lux       0 s

       from       to  over in      peak  cues
    0:02.00  0:03.09  loudness  -5.7 dB  S2

    CHANGES
    0:02.00  S2  bang.raw  level 0 -> -6 dB

    AS REVISED
    measure         peak       at     limit  over for
    loudness    -11.5 dB  0:02.09  -18.0 dB    1.05 s
    sound jump   24.5 dB  0:02.09   60.0 dB       0 s
    brightness     0 lux  0:00.00   900 lux       0 s
    light jump     0 lux  0:00.00    40 lux       0 s

       from       to  over in       peak  cues
    0:02.02  0:03.07  loudness  -11.5 dB  S2\n
    """
  with_tool(() => {
    write_show("{lines}{birds}0:30 end\n", sound_jump: 60)
    write_sound("music.raw", steady(:minus_6_db, 5s))
    write_sound("bang.raw", steady(:minus_6_db, 1s))
    expect run_command("plan show sounds out") == CommandResult { stdout: expected }
  })
}

test "two horns that are only too loud together are cut no further than they need" with scenarios {
  lines = """
    allow sound-cut 12
    0:01 sound S1 horn.raw level -14 "First horn"
    0:01 sound S2 horn.raw level -14 "Second horn"
    0:05 end
    """
  expected = """
    AS WRITTEN
    measure         peak       at     limit  over for
    loudness    -14.0 dB  0:01.09  -18.0 dB    1.03 s
    sound jump   31.0 dB  0:01.09   60.0 dB       0 s
    brightness     0 lux  0:00.00   900 lux       0 s
    light jump     0 lux  0:00.00    40 lux       0 s

       from       to  over in       peak  cues
    0:01.03  0:02.06  loudness  -14.0 dB  S1

    CHANGES
    0:01.00  S1  horn.raw  level -14 -> -19 dB
    0:01.00  S2  horn.raw  level -14 -> -18 dB

    AS REVISED
    measure         peak       at     limit  over for
    loudness    -18.5 dB  0:01.09  -18.0 dB       0 s
    sound jump   26.5 dB  0:01.09   60.0 dB       0 s
    brightness     0 lux  0:00.00   900 lux       0 s
    light jump     0 lux  0:00.00    40 lux       0 s

    Nothing is over a limit.\n
    """
  with_tool(() => {
    write_show(lines, sound_jump: 60)
    write_sound("horn.raw", steady(:minus_6_db, 1s))
    expect_calm_plan(expected)
  })
}
