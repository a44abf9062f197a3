// These tests run the real main on a simulated machine.
import sim
import server/scenarios {
  CommandResult, check_all_or_nothing, check_concurrent, read_file, run_command, start_command,
  write_file,
}
import ./fixtures {
  Recordings, any_large_show, any_recordings, any_show, any_show_with_levels, file_of, heading,
}
import ./plain
import ./readings { Measure }
import ./end_to_end/machine {
  expect_plan, report_with_no_changes, saved, steady, write_generated, write_show, write_sound,
}

// Runs a scene on a machine that has the tool and no files.
pub fn with_tool(scene: fn()) { scenarios.run(main, autostart: false, scene) }

const running_order = """
  0:00 scene 1 "The party"
  0:01 sound S1 bang.raw "A balloon pops"
  0:03 scene 2 "The cake"
  0:03 light L1 spot=100 aisle=40 "The candles are lit"
  0:10 end
  """

// A second at -6 dB.
fn bang() -> List<i16> { List.filled(300, i16(16_384)) }

// The same, with that show and its sound.
fn with_party(scene: fn()) {
  text = heading + running_order
  scenarios.run(
    main,
    autostart: false,
    files: [("show", text.bytes), ("sounds/bang.raw", file_of(bang()))],
    scene,
  )
}

const as_written = """
  measure         peak       at     limit  over for
  loudness     -6.0 dB  0:01.09  -12.0 dB    1.05 s
  sound jump   34.0 dB  0:01.09   15.0 dB    0.13 s
  brightness  1040 lux  0:03.00   800 lux       7 s
  light jump  1020 lux  0:03.00    50 lux     0.1 s

     from       to  over in         peak  cues
  0:01.00  0:01.13  sound jump   34.0 dB  S1
  0:01.02  0:02.07  loudness     -6.0 dB  S1
  0:03.00  0:03.10  light jump  1020 lux  L1
  0:03.00  0:10.00  brightness  1040 lux  L1\n
  """

test "measure lists the peaks and the surprises" with scenarios {
  with_party(() => {
    expect run_command("measure show sounds") == CommandResult { stdout: as_written }
  })
}

test "a show with no cues has nothing over a limit" with scenarios {
  with_party(() => {
    write_file("show", heading + "0:00.01 end")
    printed = run_command("measure show sounds").stdout
    expect printed.contains("silent") and printed.ends_with("Nothing is over a limit.\n")
  })
}

test "bad input is explained" with scenarios {
  (right, wrong, exit_code, message) = each(
    ("spot=", "moon=", 1, "show: line 20: no lamp 'moon' is declared above"),
    ("bang.raw", "../show", 1, "S1: ../show isn't a plain path inside the sounds folder"),
    ("channels 1", "channels 7", 1, "S1: bang.raw: it's cut short"),
    (
      "0:10 end",
      "0:09.5 sound S2 bang.raw \"x\"\n0:10 end",
      1,
      "S2: it's still playing when the show ends",
    ),
    ("bang.raw", "pop.raw", 2, `S1: "sounds/pop.raw": no such file or folder`),
  )
  with_party(() => {
    write_file("show", (heading + running_order).replace(right, wrong))
    expect run_command("measure show sounds")
      == CommandResult { exit_code: u8(exit_code), stderr: "gentler: {message}\n" }
  })
}

test "a reader that goes away ends the tool with 141" with scenarios {
  with_party(() => {
    process = start_command("measure show sounds")
    process.close_output()
    expect process.wait_for_exit(1m) == 141
  })
}

test "plan saves a revised show that measures as it reported, and a guide to it" with scenarios {
  // The safety lamp still snaps by 20 lux, which leaves the spot 30 in each tenth of a second.
  changes = """
    0:01.00  S1  bang.raw  level 0 -> -6 dB, fade 0 -> 1 s
    0:03.00  L1  spot      level 100 -> 60%, fade 0 -> 2 s
    """
  with_party(() => {
    planned = run_command("plan show sounds out")
    revised = run_command("measure out/show.txt sounds").stdout
    expect planned == CommandResult {
      stdout: "AS WRITTEN\n{as_written}\nCHANGES\n{changes}\n\nAS REVISED\n{revised}",
    }

    expect saved("out/guide.txt").contains("The cake (from 0:03)\n  No surprises.")
  })
}

test "planning a revised show changes nothing more" with scenarios {
  with_party(() => {
    write_file("show", (heading + running_order).replace("sound-cut 9", "sound-cut 1"))
    expect run_command("plan show sounds out").exit_code == 0
    expect run_command("plan out/show.txt sounds again").stdout.contains("CHANGES\nNone.")
    expect saved("out/guide.txt").contains("A balloon pops")
    expect saved("again/guide.txt") == saved("out/guide.txt")
  })
}

test "plan overwrites nothing" with scenarios {
  with_party(() => {
    out = each("show", "sounds")
    expect run_command("plan show sounds {out}") == CommandResult {
      exit_code: 3,
      stderr: "gentler: can't make the folder {out}: it already exists\n",
    }

    expect run_command("measure show sounds").stdout == as_written
  })
}

test "whatever fails, the show and its guide are saved together or not at all" with scenarios {
  with_party(() => check_all_or_nothing("plan show sounds out"))
}

test "two plans into one folder don't mix" with scenarios {
  with_party(() => {
    write_file("other", heading + "0:05 end")
    check_concurrent("plan show sounds out", "plan other sounds out", busy: ["in progress"])
  })
}

// Runs a command, and silences its sound just before one of its file operations, if it has so many.
fn run_with_change(command: Str, operation: Int) -> CommandResult? {
  write_sound("bang.raw", bang())
  (result, change) = sim.pause_at_file_operation(
    operation,
    1m,
    () => run_command(command),
    _ => write_sound("bang.raw", List.filled(bang().size + 3, i16(0))),
  )
  if change is none { none } else { result }
}

test "nothing is reported or saved if a sound changes after it's opened" with scenarios {
  is_plan = each(false, true)
  refusal = CommandResult {
    exit_code: 2,
    stderr: "gentler: \"sounds/bang.raw\": it has changed since it was read\n",
  }

  with_party(() => {
    var refusals = 0
    for operation in 1..1000 {
      command: Text = if is_plan {
        "plan show sounds out{operation}"
      } else {
        "measure show sounds"
      }

      result = run_with_change(command, operation) else break
      if result.exit_code != 0 {
        expect result == refusal and read_file("out{operation}/guide.txt") is none
        refusals += 1
      } else {
        // The change came before the sound was opened, or else after it was last looked at.
        expect result.stdout.contains(if refusals == 0 { "silent" } else { as_written })
      }
    }

    expect refusals > 0
  })
}

// Reads a time such as 4:05 or 1:04:05.
fn moment_of(clock: Str) -> Int {
  var seconds = 0
  for part in clock.split(':') {
    seconds = 60 * seconds + (part.to_int() else panic("it's a time"))
  }

  100 * seconds
}

table words_for(measure: Measure) -> [Str] {
  :loudness   => ["Loud sound", "Sudden loud sound"]
  :sound_jump => ["Sudden sound", "Sudden loud sound"]
  :brightness => ["Bright light"]
  :light_jump => ["Suddenly", "Flashing"]
}

// Reads a guide as a parent would, who looks only under the scene that's playing.
fn warned_moments(guide_text: Str, measure: Measure, length: Int) -> List<Bool> {
  var is_warned = List.filled(length, false), scene_start = length
  for line in guide_text.lines() {
    if line.cut_text(" (from ").1 is some(time) {
      scene_start = moment_of(time.trim_suffix(")"))

      // A heading's time is rounded down, so the scene before may have some of that second.
      is_warned[min(scene_start + 100, length)..].fill(false)
    } else if line.words().list() is [from, "to", to, ..]
        and words_for(measure).any(words => line.contains(words)) {
      is_warned[max(moment_of(from), scene_start)..min(moment_of(to), length)].fill(true)
    }
  }

  is_warned
}

fn expect_whole_guide(show: Show, recordings: Recordings) {
  write_generated(show, recordings)
  expect run_command("plan show sounds out").exit_code == 0

  for (measure, values) in plain.scan(show_reader.parse(saved("out/show.txt")), recordings) {
    is_warned = warned_moments(saved("out/guide.txt"), measure, show.length)
    limit = plain.limit(show, measure)
    for at, value in values {
      if value > limit { expect is_warned[at] }
    }
  }
}

test "the guide has every moment that a plain scan of the saved show finds" (_run: u8)
    with scenarios {
  show = any_show()
  recordings = any_recordings(show.audio)
  with_tool(() => expect_whole_guide(show, recordings))
}

test "so does the guide to a long show, or one at a real rate" (_run: u8) with scenarios {
  (show, recordings) = any_large_show(sim.one_of([:long_show, :real_rate]))
  with_tool(() => expect_whole_guide(show, recordings))
}

test "so does the guide with level and stop cues, and the saved show measures as reported" (
  _run: u8,
) with scenarios {
  (show, recordings) = any_show_with_levels()
  with_tool(() => {
    expect_whole_guide(show, recordings)
    revised = run_command("measure out/show.txt sounds").stdout
    expect run_command("plan show sounds again").stdout.ends_with("\nAS REVISED\n{revised}")
  })
}

test "a cue isn't lost in the text of the one before it" with scenarios {
  with_tool(() => {
    cues = `0:01 sound S1 hum.raw level -50 "Hum" 0:03 sound S2 bang.raw "Bang"`
    write_show("{cues}\n0:10 end\n")
    write_sound("hum.raw", steady(:minus_6_db, 1s))
    write_sound("bang.raw", steady(:minus_6_db, 1s))
    expect run_command("plan show sounds out") == CommandResult {
      exit_code: 1,
      stderr: "gentler: show: line 9: the text has a straight double quote inside it\n",
    }
  })
}

test "a WAV file with a bare file's name isn't measured as bare samples" with scenarios {
  with_tool(() => {
    write_show("0:01 sound S1 bell.PCM \"Bell\"\n0:10 end\n")
    write_sound("bell.PCM", steady(:minus_6_db, 940ms), opening: "RIFF....WAVE")
    expect run_command("measure show sounds") == CommandResult {
      exit_code: 1,
      stderr: "gentler: S1: bell.PCM: it looks like a WAV file, so its name has to end in .wav\n",
    }
  })
}

test "a bare file that only begins like one is measured, and curly quotes are text" with scenarios {
  expected = """
    measure         peak       at     limit  over for
    loudness    -44.9 dB  0:01.13  -18.0 dB       0 s
    sound jump    0.1 dB  0:01.13   12.0 dB       0 s
    brightness     0 lux  0:00.00   900 lux       0 s
    light jump     0 lux  0:00.00    40 lux       0 s

    Nothing is over a limit.\n
    """
  with_tool(() => {
    cue = `0:01 sound S1 song.raw level -40 "Mouse's song, “Good Morning”"`
    write_show("{cue}\n0:10 end\n")
    write_sound("song.raw", steady(:minus_6_db, 940ms), opening: "RIFF....wave")
    expect run_command("measure show sounds") == CommandResult { stdout: expected }
  })
}

test "birds in one scene don't get the music cut in another" with scenarios {
  lines = """
    allow sound-cut 6
    0:00 sound S1 music.raw level -30 "Quiet music"
    0:02 sound S2 bang.raw "Bang"\n
    """
  birds = List.filled_by(20, n => "0:20 sound B{n + 1} bang.raw level -60 \"Birds\"\n").join("")
  expected = """
    AS WRITTEN
    measure        peak       at     limit  over for
    loudness    -5.7 dB  0:02.09  -18.0 dB    1.09 s
    sound jump  30.3 dB  0:02.09   60.0 dB       0 s
    brightness    0 lux  0:00.00   900 lux       0 s
    light jump    0 lux  0:00.00    40 lux       0 s

       from       to  over in      peak  cues
    0:02.00  0:03.09  loudness  -5.7 dB  S2

    CHANGES
    0:02.00  S2  bang.raw  level 0 -> -6 dB

    AS REVISED
    measure         peak       at     limit  over for
    loudness    -11.5 dB  0:02.09  -18.0 dB    1.05 s
    sound jump   24.5 dB  0:02.09   60.0 dB       0 s
    brightness     0 lux  0:00.00   900 lux       0 s
    light jump     0 lux  0:00.00    40 lux       0 s

       from       to  over in       peak  cues
    0:02.02  0:03.07  loudness  -11.5 dB  S2\n
    """
  with_tool(() => {
    write_show("{lines}{birds}0:30 end\n", sound_jump: 60)
    write_sound("music.raw", steady(:minus_6_db, 5s))
    write_sound("bang.raw", steady(:minus_6_db, 1s))
    expect run_command("plan show sounds out") == CommandResult { stdout: expected }
  })
}

// The guide has no warnings, and the saved show has just the changes that are reported.
fn expect_calm_plan(report_text: Str) {
  expect_plan(report_text, "The beginning (from 0:00)\n  No surprises.")
  (written, revised) = (show_reader.parse(saved("show")), show_reader.parse(saved("out/show.txt")))
  expect report_text.contains("CHANGES\n{report.changes(written, revised)}\n")
}

test "music isn't changed if a crash's own changes will do" with scenarios {
  lines = """
    allow sound-cut 20
    allow sound-fade 3
    0:03 sound S1 music.raw level -18 fade 1 "Music"
    0:03.5 sound S2 crash.raw level -3 "Crash"
    0:10 end
    """
  expected = """
    AS WRITTEN
    measure        peak       at     limit  over for
    loudness    -2.5 dB  0:03.79  -18.0 dB    0.39 s
    sound jump  32.3 dB  0:03.59   12.0 dB    0.16 s
    brightness    0 lux  0:00.00   900 lux       0 s
    light jump    0 lux  0:00.00    40 lux       0 s

       from       to  over in        peak  cues
    0:03.50  0:03.66  sound jump  32.3 dB  S2
    0:03.50  0:03.89  loudness    -2.5 dB  S2

    CHANGES
    0:03.50  S2  crash.raw  level -3 -> -23 dB, fade 0 -> 0.3 s

    AS REVISED
    measure         peak       at     limit  over for
    loudness    -19.4 dB  0:03.79  -18.0 dB       0 s
    sound jump   11.9 dB  0:03.67   12.0 dB       0 s
    brightness     0 lux  0:00.00   900 lux       0 s
    light jump     0 lux  0:00.00    40 lux       0 s

    Nothing is over a limit.\n
    """
  with_tool(() => {
    write_show(lines, room: -35)
    write_sound("music.raw", steady(:minus_6_db, 6s))
    write_sound("crash.raw", steady(:full_scale, 300ms))
    expect_calm_plan(expected)
  })
}

test "music that needs a longer fade doesn't keep a cut as well" with scenarios {
  lines = """
    allow sound-cut 20
    allow sound-fade 3
    0:03 sound S1 music.raw level -13 fade 1 "Music"
    0:03.75 sound S2 crash.raw level -3 "Crash"
    0:10 end
    """
  expected = """
    AS WRITTEN
    measure        peak       at     limit  over for
    loudness    -2.0 dB  0:03.84  -18.0 dB    0.19 s
    sound jump  25.4 dB  0:03.84   12.0 dB    0.13 s
    brightness    0 lux  0:00.00   900 lux       0 s
    light jump    0 lux  0:00.00    40 lux       0 s

       from       to  over in        peak  cues
    0:03.75  0:03.88  sound jump  25.4 dB  S2
    0:03.75  0:03.94  loudness    -2.0 dB  S2

    CHANGES
    0:03.00  S1  music.raw  fade 1 -> 1.25 s
    0:03.75  S2  crash.raw  level -3 -> -21 dB, fade 0 -> 0.1 s

    AS REVISED
    measure         peak       at     limit  over for
    loudness    -18.1 dB  0:03.85  -18.0 dB       0 s
    sound jump   11.2 dB  0:03.84   12.0 dB       0 s
    brightness     0 lux  0:00.00   900 lux       0 s
    light jump     0 lux  0:00.00    40 lux       0 s

    Nothing is over a limit.\n
    """
  with_tool(() => {
    write_show(lines, room: -35)
    write_sound("music.raw", steady(:minus_6_db, 6s))
    write_sound("crash.raw", steady(:full_scale, 100ms))
    expect_calm_plan(expected)
  })
}

test "dusk keeps its fade if night's longer one will do" with scenarios {
  lines = """
    allow light-cut 50
    allow light-fade 4
    lamp a 700 preset 60
    lamp c 300 preset 100
    0:01 light L1 c=30 fade 1 "Dusk"
    0:02 light L2 a=0 "Night"
    0:30 end
    """
  expected = """
    AS WRITTEN
    measure        peak       at     limit  over for
    loudness     silent  0:00.00  -18.0 dB       0 s
    sound jump   silent  0:00.00   12.0 dB       0 s
    brightness  720 lux  0:00.00   900 lux       0 s
    light jump  439 lux  0:02.00    40 lux     0.1 s

       from       to  over in        peak  cues
    0:02.00  0:02.10  light jump  439 lux  L2

    CHANGES
    0:02.00  L2  a  fade 0 -> 1.25 s

    AS REVISED
    measure        peak       at     limit  over for
    loudness     silent  0:00.00  -18.0 dB       0 s
    sound jump   silent  0:00.00   12.0 dB       0 s
    brightness  720 lux  0:00.00   900 lux       0 s
    light jump   34 lux  0:02.09    40 lux       0 s

    Nothing is over a limit.\n
    """
  with_tool(() => {
    write_show(lines, room: -35)
    expect_calm_plan(expected)
  })
}
