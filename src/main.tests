// These tests run the real main on a simulated machine.
import server/scenarios { CommandResult, run_command, start_command, write_file }
import ./fixtures { heading }

const running_order = """
  0:00 scene 1 "The party"
  0:01 sound S1 bang.raw "A balloon pops"
  0:03 scene 2 "The cake"
  0:03 light L1 spot=100 aisle=40 "The candles are lit"
  0:10 end
  """

fn with_tool(scene: fn()) {
  text = heading + running_order
  bang = "\u{0}\u{40}".repeat(300)
  scenarios.run(
    main,
    autostart: false,
    files: [("show", text.bytes), ("sounds/bang.raw", bang.bytes)],
    scene,
  )
}

const as_written = """
  measure         peak       at     limit  over for
  loudness     -6.0 dB  0:01.09  -12.0 dB    1.05 s
  sound jump   34.0 dB  0:01.09   15.0 dB    0.13 s
  brightness  1040 lux  0:03.00   800 lux       7 s
  light jump  1020 lux  0:03.00    50 lux     0.1 s

     from       to  over in         peak  cues
  0:01.00  0:01.13  sound jump   34.0 dB  S1
  0:01.02  0:02.07  loudness     -6.0 dB  S1
  0:03.00  0:03.10  light jump  1020 lux  L1
  0:03.00  0:10.00  brightness  1040 lux  L1\n
  """

test "measure lists the peaks and the surprises" with scenarios {
  with_tool(() => {
    expect run_command("measure show sounds") == CommandResult { stdout: as_written }
  })
}

test "a show with no cues has nothing over a limit" with scenarios {
  with_tool(() => {
    write_file("show", heading + "0:00.01 end")
    printed = run_command("measure show sounds").stdout
    expect printed.contains("silent") and printed.ends_with("Nothing is over a limit.\n")
  })
}

test "bad input is explained" with scenarios {
  (right, wrong, exit_code, message) = each(
    ("spot=", "moon=", 1, "show: line 20: no lamp 'moon' is declared above"),
    ("bang.raw", "../show", 1, "S1: ../show isn't a plain path inside the sounds folder"),
    ("channels 1", "channels 7", 1, "S1: bang.raw: it's cut short"),
    (
      "0:10 end",
      "0:09.5 sound S2 bang.raw \"x\"\n0:10 end",
      1,
      "S2: it's still playing when the show ends",
    ),
    ("bang.raw", "pop.raw", 2, `S1: "sounds/pop.raw": no such file or folder`),
  )
  with_tool(() => {
    write_file("show", (heading + running_order).replace(right, wrong))
    expect run_command("measure show sounds")
      == CommandResult { exit_code: u8(exit_code), stderr: "gentler: {message}\n" }
  })
}

test "a reader that goes away ends the tool with 141" with scenarios {
  with_tool(() => {
    process = start_command("measure show sounds")
    process.close_output()
    expect process.wait_for_exit(1m) == 141
  })
}
