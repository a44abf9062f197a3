// When a sudden sound and a loud sound get one line in the guide.
import server/scenarios
import ../main { with_tool }
import ./machine { expect_plan, report_with_no_changes, steady, write_show, write_sound }

test "a door that slams once has one line in the guide, and two rows in the report" with scenarios {
  lines = """
    0:02 sound S1 bang.raw "A door slams"
    0:10 end
    """
  measured = """
    measure        peak       at     limit  over for
    loudness    -6.0 dB  0:02.09  -18.0 dB    1.09 s
    sound jump  39.0 dB  0:02.09   12.0 dB    0.16 s
    brightness    0 lux  0:00.00   900 lux       0 s
    light jump    0 lux  0:00.00    40 lux       0 s

       from       to  over in        peak  cues
    0:02.00  0:02.16  sound jump  39.0 dB  S1
    0:02.00  0:03.09  loudness    -6.0 dB  S1\n
    """
  scenes = """
    The beginning (from 0:00)
      0:02 to 0:04  Sudden loud sound: A door slams
    """
  with_tool(() => {
    write_show(lines)
    write_sound("bang.raw", steady(:minus_6_db, 1s))
    expect_plan(report_with_no_changes(measured), scenes)
  })
}

test "a bang's halves may begin 0.5 s apart, but not 0.51" with scenarios {
  lines = """
    0:02 sound S1 a.raw level -8 "Drums"
    0:06 sound S2 b.raw level -8 "Drums"
    0:10 end
    """
  measured = """
    measure        peak       at     limit  over for
    loudness    -8.1 dB  0:02.59  -18.0 dB    2.16 s
    sound jump  25.3 dB  0:02.09   12.0 dB    0.48 s
    brightness    0 lux  0:00.00   900 lux       0 s
    light jump    0 lux  0:00.00    40 lux       0 s

       from       to  over in        peak  cues
    0:02.00  0:02.62  sound jump  25.3 dB  S1
    0:02.50  0:03.58  loudness    -8.1 dB  S1
    0:06.00  0:06.63  sound jump  25.3 dB  S2
    0:06.51  0:07.59  loudness    -8.1 dB  S2\n
    """
  scenes = """
    The beginning (from 0:00)
      0:02 to 0:04  Sudden loud sound: Drums
      0:06 to 0:07  Sudden sound: Drums
      0:06 to 0:08  Loud sound: Drums
    """
  with_tool(() => {
    write_show(lines)
    write_sound("a.raw", steady(:minus_12_db, 500ms) + steady(:full_scale, 1s))
    write_sound("b.raw", steady(:minus_12_db, 510ms) + steady(:full_scale, 1s))
    expect_plan(report_with_no_changes(measured), scenes)
  })
}

test "a bang's loud sound may begin first" with scenarios {
  lines = """
    0:02 sound S1 roar.raw level -9 "The bear roars"
    0:02.3 level V1 S1 0 "Louder"
    0:10 end
    """
  measured = """
    measure        peak       at     limit  over for
    loudness    -6.0 dB  0:02.39  -18.0 dB    2.05 s
    sound jump  14.2 dB  0:02.39   12.0 dB    0.08 s
    brightness    0 lux  0:00.00   900 lux       0 s
    light jump    0 lux  0:00.00    40 lux       0 s

       from       to  over in        peak  cues
    0:02.04  0:04.09  loudness    -6.0 dB  S1
    0:02.34  0:02.42  sound jump  14.2 dB  S1\n
    """
  scenes = """
    The beginning (from 0:00)
      0:02 to 0:05  Sudden loud sound: The bear roars
    """
  with_tool(() => {
    write_show(lines, room: -24)
    write_sound("roar.raw", steady(:minus_6_db, 2s))
    expect_plan(report_with_no_changes(measured), scenes)
  })
}

test "a bang goes by its causes' text, and not by their cues" with scenarios {
  lines = """
    0:02 sound S1 bang.raw level -20 "A creak"
    0:02.3 sound S2 bang.raw level -12 fade 0.25 "Wind"
    0:06 sound S3 bang.raw level -20 "Wind"
    0:06.3 sound S4 bang.raw level -12 fade 0.25 "Wind"
    0:10 end
    """
  measured = """
    measure         peak       at     limit  over for
    loudness    -15.1 dB  0:02.63  -18.0 dB    1.62 s
    sound jump   19.0 dB  0:02.09   12.0 dB     0.3 s
    brightness     0 lux  0:00.00   900 lux       0 s
    light jump     0 lux  0:00.00    40 lux       0 s

       from       to  over in         peak  cues
    0:02.01  0:02.16  sound jump   19.0 dB  S1
    0:02.49  0:03.30  loudness    -15.1 dB  S2
    0:06.01  0:06.16  sound jump   19.0 dB  S3
    0:06.49  0:07.30  loudness    -15.1 dB  S4\n
    """
  scenes = """
    The beginning (from 0:00)
      0:02 to 0:03  Sudden sound: A creak
      0:02 to 0:04  Loud sound: Wind
      0:06 to 0:08  Sudden loud sound: Wind
    """
  with_tool(() => {
    write_show(lines)
    write_sound("bang.raw", steady(:minus_6_db, 1s))
    expect_plan(report_with_no_changes(measured), scenes)
  })
}

test "a quiet knock after a bang isn't called loud" with scenarios {
  lines = """
    0:01.98 sound S1 tap.raw level -11 "Knocks"
    0:03 sound S2 tap.raw level -15 "Knocks"
    0:10 end
    """
  measured = """
    measure         peak       at     limit  over for
    loudness    -17.0 dB  0:02.07  -18.0 dB    0.05 s
    sound jump   28.0 dB  0:02.07    6.0 dB    0.23 s
    brightness     0 lux  0:00.00   900 lux       0 s
    light jump     0 lux  0:00.00    40 lux       0 s

       from       to  over in         peak  cues
    0:01.98  0:03.15  sound jump   28.0 dB  S1 S2
    0:02.05  0:02.10  loudness    -17.0 dB  S1\n
    """
  scenes = """
    The beginning (from 0:00)
      0:01 to 0:04  Sudden sound: Knocks
      0:01 to 0:03  Sudden loud sound: Knocks
    """
  with_tool(() => {
    write_show(lines, sound_jump: 6)
    write_sound("tap.raw", steady(:minus_6_db, 100ms))
    expect_plan(report_with_no_changes(measured), scenes)
  })
}

test "a sound is only loud once the plan's fade takes its jump away" with scenarios {
  lines = """
    allow sound-cut 3
    allow sound-fade 3
    0:02 sound S1 roll.raw level -8 "Thunder"
    0:10 end
    """
  expected = """
    AS WRITTEN
    measure         peak       at     limit  over for
    loudness    -14.0 dB  0:02.09  -18.0 dB    5.03 s
    sound jump   31.0 dB  0:02.09   12.0 dB    0.16 s
    brightness     0 lux  0:00.00   900 lux       0 s
    light jump     0 lux  0:00.00    40 lux       0 s

       from       to  over in         peak  cues
    0:02.00  0:02.16  sound jump   31.0 dB  S1
    0:02.03  0:07.06  loudness    -14.0 dB  S1

    CHANGES
    0:02.00  S1  roll.raw  level -8 -> -11 dB, fade 0 -> 2 s

    AS REVISED
    measure         peak       at     limit  over for
    loudness    -17.0 dB  0:04.08  -18.0 dB     3.2 s
    sound jump   12.0 dB  0:02.35   12.0 dB       0 s
    brightness     0 lux  0:00.00   900 lux       0 s
    light jump     0 lux  0:00.00    40 lux       0 s

       from       to  over in       peak  cues
    0:03.82  0:07.02  loudness  -17.0 dB  S1\n
    """
  scenes = """
    The beginning (from 0:00)
      0:03 to 0:08  Loud sound: Thunder
    """
  with_tool(() => {
    write_show(lines)
    write_sound("roll.raw", steady(:minus_6_db, 5s))
    expect_plan(expected, scenes)
  })
}

test "a bang just before a whole second has one line, in its printed order" with scenarios {
  lines = """
    lamp flash 200
    0:01.98 sound S1 bang.raw level -9 "A door slams"
    0:02 light L1 flash=100 "A torch"
    0:10 end
    """
  measured = """
    measure         peak       at     limit  over for
    loudness    -15.0 dB  0:02.07  -18.0 dB    1.01 s
    sound jump   30.0 dB  0:02.07   12.0 dB    0.16 s
    brightness   200 lux  0:02.00   900 lux       0 s
    light jump   200 lux  0:02.00    40 lux     0.1 s

       from       to  over in         peak  cues
    0:01.98  0:02.14  sound jump   30.0 dB  S1
    0:02.00  0:02.10  light jump   200 lux  L1
    0:02.02  0:03.03  loudness    -15.0 dB  S1\n
    """
  scenes = """
    The beginning (from 0:00)
      0:01 to 0:04  Sudden loud sound: A door slams
      0:02 to 0:03  Suddenly brighter: A torch
    """
  with_tool(() => {
    write_show(lines)
    write_sound("bang.raw", steady(:minus_6_db, 1s))
    expect_plan(report_with_no_changes(measured), scenes)
  })
}

test "a bang's line is where the loud sound's was, under each scene" with scenarios {
  lines = """
    lamp flash 500
    0:00 scene 1 "The storm"
    0:02 sound S1 roll.raw level -9 "Thunder"
    0:02 light L1 flash=100 "Lightning"
    0:04 scene 2 "The cave"
    0:08 scene 3 "Morning"
    0:10 end
    """
  measured = """
    measure         peak       at     limit  over for
    loudness    -15.0 dB  0:02.09  -18.0 dB    4.01 s
    sound jump   30.0 dB  0:02.09   12.0 dB    0.16 s
    brightness   500 lux  0:02.00   900 lux       0 s
    light jump   500 lux  0:02.00    40 lux     0.1 s

       from       to  over in         peak  cues
    0:02.00  0:02.16  sound jump   30.0 dB  S1
    0:02.00  0:02.10  light jump   500 lux  L1
    0:02.04  0:06.05  loudness    -15.0 dB  S1\n
    """
  scenes = """
    The storm (from 0:00)
      0:02 to 0:03  Suddenly brighter: Lightning
      0:02 to 0:07  Sudden loud sound: Thunder

    The cave (from 0:04)
      0:02 to 0:07  Sudden loud sound: Thunder

    Morning (from 0:08)
      No surprises.
    """
  with_tool(() => {
    write_show(lines)
    write_sound("roll.raw", steady(:minus_6_db, 4s))
    expect_plan(report_with_no_changes(measured), scenes)
  })
}

test "a bang's line has the same times under each scene that has it" with scenarios {
  lines = """
    0:00 scene A "The hall"
    0:01.98 sound S1 bang.raw level -9 "A door slams"
    0:02 scene B "The cellar"
    0:03.01 scene C "The stairs"
    0:05 scene D "The attic"
    0:10 end
    """
  measured = """
    measure         peak       at     limit  over for
    loudness    -15.0 dB  0:02.07  -18.0 dB    1.01 s
    sound jump   30.0 dB  0:02.07   12.0 dB    0.16 s
    brightness     0 lux  0:00.00   900 lux       0 s
    light jump     0 lux  0:00.00    40 lux       0 s

       from       to  over in         peak  cues
    0:01.98  0:02.14  sound jump   30.0 dB  S1
    0:02.02  0:03.03  loudness    -15.0 dB  S1\n
    """
  scenes = """
    The hall (from 0:00)
      0:01 to 0:03  Sudden sound: A door slams

    The cellar (from 0:02)
      0:01 to 0:04  Sudden loud sound: A door slams

    The stairs (from 0:03)
      0:01 to 0:04  Sudden loud sound: A door slams

    The attic (from 0:05)
      No surprises.
    """
  with_tool(() => {
    write_show(lines)
    write_sound("bang.raw", steady(:minus_6_db, 1s))
    expect_plan(report_with_no_changes(measured), scenes)
  })
}
