// These tests run the real main on a simulated machine, to try its commands, exit codes and saving.
// Those in end_to_end/ run it the same way, with a file for each of the other topics.
import sim
import server/scenarios {
  CommandResult, check_all_or_nothing, check_concurrent, read_file, run_command, start_command,
  write_file,
}
import ./end_to_end/machine { expect_plan, report_with_no_changes, saved, write_show, write_sound }
import ./fixtures { file_of, heading }

// Runs a scene on a machine that has the tool and no files.
pub fn with_tool(scene: fn()) { scenarios.run(main, autostart: false, scene) }

const running_order = """
  0:00 scene 1 "The party"
  0:01 sound S1 bang.raw "A balloon pops"
  0:03 scene 2 "The cake"
  0:03 light L1 spot=100 aisle=40 "The candles are lit"
  0:10 end
  """

// A second at -6 dB.
fn bang() -> List<i16> { List.filled(300, i16(16_384)) }

// The same, with that show and its sound.
fn with_party(scene: fn()) {
  text = heading + running_order
  scenarios.run(
    main,
    autostart: false,
    files: [("show", text.bytes), ("sounds/bang.raw", file_of(bang()))],
    scene,
  )
}

const as_written = """
  measure         peak       at     limit  over for
  loudness     -6.0 dB  0:01.09  -12.0 dB    1.05 s
  sound jump   34.0 dB  0:01.09   15.0 dB    0.13 s
  brightness  1040 lux  0:03.00   800 lux       7 s
  light jump  1020 lux  0:03.00    50 lux     0.1 s

     from       to  over in         peak  cues
  0:01.00  0:01.13  sound jump   34.0 dB  S1
  0:01.02  0:02.07  loudness     -6.0 dB  S1
  0:03.00  0:03.10  light jump  1020 lux  L1
  0:03.00  0:10.00  brightness  1040 lux  L1\n
  """

test "measure lists the peaks and the surprises" with scenarios {
  with_party(() => {
    expect run_command("measure show sounds") == CommandResult { stdout: as_written }
  })
}

test "a show with no cues has nothing over a limit" with scenarios {
  with_party(() => {
    write_file("show", heading + "0:00.01 end")
    printed = run_command("measure show sounds").stdout
    expect printed.contains("silent") and printed.ends_with("Nothing is over a limit.\n")
  })
}

test "bad input is explained" with scenarios {
  (right, wrong, exit_code, message) = each(
    ("spot=", "moon=", 1, "show: line 20: no lamp 'moon' is declared above"),
    ("bang.raw", "../show", 1, "S1: ../show isn't a plain path inside the sounds folder"),
    ("channels 1", "channels 7", 1, "S1: bang.raw: it's cut short"),
    (
      "0:10 end",
      "0:09.5 sound S2 bang.raw \"x\"\n0:10 end",
      1,
      "S2: it's still playing when the show ends",
    ),
    ("bang.raw", "pop.raw", 2, `S1: "sounds/pop.raw": no such file or folder`),
  )
  with_party(() => {
    write_file("show", (heading + running_order).replace(right, wrong))
    expect run_command("measure show sounds")
      == CommandResult { exit_code: u8(exit_code), stderr: "gentler: {message}\n" }
  })
}

test "a reader that goes away ends the tool with 141" with scenarios {
  with_party(() => {
    process = start_command("measure show sounds")
    process.close_output()
    expect process.wait_for_exit(1m) == 141
  })
}

test "plan saves a revised show that measures as it reported, and a guide to it" with scenarios {
  // The safety lamp still snaps by 20 lux, which leaves the spot 30 in each tenth of a second.
  changes = """
    0:01.00  S1  bang.raw  level 0 -> -6 dB, fade 0 -> 1 s
    0:03.00  L1  spot      level 100 -> 60%, fade 0 -> 2 s
    """
  with_party(() => {
    planned = run_command("plan show sounds out")
    revised = run_command("measure out/show.txt sounds").stdout
    expect planned == CommandResult {
      stdout: "AS WRITTEN\n{as_written}\nCHANGES\n{changes}\n\nAS REVISED\n{revised}",
    }

    expect saved("out/guide.txt").contains("The cake (from 0:03)\n  No surprises.")
  })
}

test "planning a revised show changes nothing more" with scenarios {
  with_party(() => {
    write_file("show", (heading + running_order).replace("sound-cut 9", "sound-cut 1"))
    expect run_command("plan show sounds out").exit_code == 0
    expect run_command("plan out/show.txt sounds again").stdout.contains("CHANGES\nNone.")
    expect saved("out/guide.txt").contains("A balloon pops")
    expect saved("again/guide.txt") == saved("out/guide.txt")
  })
}

fn saved_plan(folder: Str) -> (Text, Text) {
  (saved("{folder}/show.txt"), saved("{folder}/guide.txt"))
}

test "a plan that leaves a warning is saved the same again, and never over the first"
    with scenarios {
  lines = """
    allow light-cut 20
    lamp sun 1200
    lamp aisle 20 preset 50 safety
    0:01 light L1 sun=100 aisle=100/1 fade 5 "Noon"
    0:10 end
    """
  before_revision = """
    AS WRITTEN
    measure         peak       at     limit  over for
    loudness      silent  0:00.00  -18.0 dB       0 s
    sound jump    silent  0:00.00   12.0 dB       0 s
    brightness  1220 lux  0:05.99   900 lux    5.34 s
    light jump    25 lux  0:01.09    40 lux       0 s

       from       to  over in         peak  cues
    0:04.66  0:10.00  brightness  1220 lux  L1

    CHANGES
    0:01.00  L1  sun  level 100 -> 80%\n
    """
  revised = """
    measure        peak       at     limit  over for
    loudness     silent  0:00.00  -18.0 dB       0 s
    sound jump   silent  0:00.00   12.0 dB       0 s
    brightness  980 lux  0:05.99   900 lux    4.42 s
    light jump   21 lux  0:01.24    40 lux       0 s

       from       to  over in        peak  cues
    0:05.58  0:10.00  brightness  980 lux  L1\n
    """
  with_tool(() => {
    write_show(lines)
    expect_plan(
      "{before_revision}\nAS REVISED\n{revised}",
      "The beginning (from 0:00)\n  0:05 to 0:10  Bright light: Noon",
    )
    files = saved_plan("out")

    expect run_command("plan out/show.txt sounds again")
      == CommandResult { stdout: report_with_no_changes(revised) }
    expect saved_plan("again") == files

    expect run_command("plan show sounds out") == CommandResult {
      exit_code: 3,
      stderr: "gentler: can't make the folder out: it already exists\n",
    }

    expect saved_plan("out") == files
  })
}

test "plan overwrites nothing" with scenarios {
  with_party(() => {
    out = each("show", "sounds")
    expect run_command("plan show sounds {out}") == CommandResult {
      exit_code: 3,
      stderr: "gentler: can't make the folder {out}: it already exists\n",
    }

    expect run_command("measure show sounds").stdout == as_written
  })
}

test "whatever fails, the show and its guide are saved together or not at all" with scenarios {
  with_party(() => check_all_or_nothing("plan show sounds out"))
}

test "two plans into one folder don't mix" with scenarios {
  with_party(() => {
    write_file("other", heading + "0:05 end")
    check_concurrent("plan show sounds out", "plan other sounds out", busy: ["in progress"])
  })
}

// Runs a command, and silences its sound just before one of its file operations, if it has so many.
fn run_with_change(command: Str, operation: Int) -> CommandResult? {
  write_sound("bang.raw", bang())
  (result, change) = sim.pause_at_file_operation(
    operation,
    1m,
    () => run_command(command),
    _ => write_sound("bang.raw", List.filled(bang().size + 3, i16(0))),
  )
  if change is none { none } else { result }
}

test "nothing is reported or saved if a sound changes after it's opened" with scenarios {
  is_plan = each(false, true)
  refusal = CommandResult {
    exit_code: 2,
    stderr: "gentler: \"sounds/bang.raw\": it has changed since it was read\n",
  }

  with_party(() => {
    var refusals = 0
    for operation in 1..1000 {
      command: Text = if is_plan {
        "plan show sounds out{operation}"
      } else {
        "measure show sounds"
      }

      result = run_with_change(command, operation) else break
      if result.exit_code != 0 {
        expect result == refusal and read_file("out{operation}/guide.txt") is none
        refusals += 1
      } else {
        // The change came before the sound was opened, or else after it was last looked at.
        expect result.stdout.contains(if refusals == 0 { "silent" } else { as_written })
      }
    }

    expect refusals > 0
  })
}
