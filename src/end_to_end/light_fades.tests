// How crossfades are planned, and how very slow fades are measured.
import server/scenarios { CommandResult, run_command }
import ../main { with_tool }
import ./machine { write_show }

test "a crossfade that's written as two cues is faded" with scenarios {
  lines = """
    allow light-fade 4
    lamp day 600 preset 100
    lamp night 400
    0:02 light L1 day=0 "Day ends"
    0:02 light L2 night=100 "Night"
    0:10 end
    """
  expected = """
    AS WRITTEN
    measure        peak       at     limit  over for
    loudness     silent  0:00.00  -18.0 dB       0 s
    sound jump   silent  0:00.00   12.0 dB       0 s
    brightness  600 lux  0:00.00   900 lux       0 s
    light jump  200 lux  0:02.00    40 lux     0.1 s

       from       to  over in        peak  cues
    0:02.00  0:02.10  light jump  200 lux  L1

    CHANGES
    0:02.00  L1  day    fade 0 -> 0.5 s
    0:02.00  L2  night  fade 0 -> 0.5 s

    AS REVISED
    measure        peak       at     limit  over for
    loudness     silent  0:00.00  -18.0 dB       0 s
    sound jump   silent  0:00.00   12.0 dB       0 s
    brightness  600 lux  0:00.00   900 lux       0 s
    light jump   40 lux  0:02.09    40 lux       0 s

    Nothing is over a limit.\n
    """
  with_tool(() => {
    write_show(lines)
    expect run_command("plan show sounds out") == CommandResult { stdout: expected }
  })
}

test "a crossfade around a scene keeps its safety lamp, and the allowance" with scenarios {
  lines = """
    allow light-fade 0.25
    lamp day 600 preset 100
    lamp night 400
    lamp aisle 20 preset 50 safety
    0:02 light L1 day=0 "Day ends"
    0:02 scene 2 "Night"
    0:02 light L2 night=100 aisle=100 "The moon"
    0:10 end
    """
  expected = """
    AS WRITTEN
    measure        peak       at     limit  over for
    loudness     silent  0:00.00  -18.0 dB       0 s
    sound jump   silent  0:00.00   12.0 dB       0 s
    brightness  610 lux  0:00.00   900 lux       0 s
    light jump  190 lux  0:02.00    40 lux     0.1 s

       from       to  over in        peak  cues
    0:02.00  0:02.10  light jump  190 lux  L1

    CHANGES
    0:02.00  L1  day    fade 0 -> 0.25 s
    0:02.00  L2  night  fade 0 -> 0.25 s

    AS REVISED
    measure        peak       at     limit  over for
    loudness     silent  0:00.00  -18.0 dB       0 s
    sound jump   silent  0:00.00   12.0 dB       0 s
    brightness  612 lux  0:02.00   900 lux       0 s
    light jump   80 lux  0:02.10    40 lux    0.23 s

       from       to  over in       peak  cues
    0:02.06  0:02.29  light jump  80 lux  L1\n
    """
  with_tool(() => {
    write_show(lines)
    expect run_command("plan show sounds out") == CommandResult { stdout: expected }
  })
}

test "a very slow fade peaks when it reaches half a lux, and no sooner" with scenarios {
  lines = """
    lamp a 900 preset 100
    lamp b 901
    0:00 light L1 a=0 b=100 fade 1800 "Sunset"
    31:00 end
    """
  expected = """
    measure        peak        at     limit  over for
    loudness     silent   0:00.00  -18.0 dB       0 s
    sound jump   silent   0:00.00   12.0 dB       0 s
    brightness  901 lux  14:59.99   900 lux  960.01 s
    light jump    1 lux  14:59.99    40 lux       0 s

        from        to  over in        peak  cues
    14:59.99  31:00.00  brightness  901 lux  L1\n
    """
  with_tool(() => {
    write_show(lines, room: -35)
    expect run_command("measure show sounds") == CommandResult { stdout: expected }
  })
}

test "a very slow fade is too bright until it falls below half a lux, and no longer"
    with scenarios {
  lines = """
    lamp a 901 preset 100
    lamp b 900
    0:00 light L1 a=0 b=100 fade 1800 "Dawn"
    31:00 end
    """
  expected = """
    measure        peak        at     limit  over for
    loudness     silent   0:00.00  -18.0 dB       0 s
    sound jump   silent   0:00.00   12.0 dB       0 s
    brightness  901 lux   0:00.00   900 lux     900 s
    light jump    1 lux  15:00.00    40 lux       0 s

       from        to  over in        peak  cues
    0:00.00  15:00.00  brightness  901 lux  L1\n
    """
  with_tool(() => {
    write_show(lines, room: -35)
    expect run_command("measure show sounds") == CommandResult { stdout: expected }
  })
}

test "a slow fade that takes over from a quick one is named for the bright stage" with scenarios {
  lines = """
    lamp a 1000
    0:01 light L1 a=100 fade 3 "Dawn"
    0:02 light L2 a=100 fade 40 "Slower"
    0:45 end
    """
  expected = """
    measure         peak       at     limit  over for
    loudness      silent  0:00.00  -18.0 dB       0 s
    sound jump    silent  0:00.00   12.0 dB       0 s
    brightness  1000 lux  0:41.96   900 lux    8.98 s
    light jump    34 lux  0:01.10    40 lux       0 s

       from       to  over in         peak  cues
    0:36.02  0:45.00  brightness  1000 lux  L2\n
    """
  with_tool(() => {
    write_show(lines)
    expect run_command("measure show sounds") == CommandResult { stdout: expected }
  })
}
