// The report's list of the safety lamps that the crew's own cues lower.
import sim
import server/scenarios { CommandResult, run_command }
import ../fixtures { any_recordings, any_show }
import ../plain
import ../show_reader
import ../shows { Show }
import ../main { with_tool }
import ./machine { saved, write_generated, write_show }

test "a plan's report ends with the safety lamp that a blackout takes out" with scenarios {
  lines = """
    allow light-fade 4
    lamp wash 700 preset 50
    lamp aisle 20 preset 100 safety
    0:02 light L1 wash=0 aisle=0 "Blackout"
    0:10 end
    """
  expected = """
    AS WRITTEN
    measure        peak       at     limit  over for
    loudness     silent  0:00.00  -18.0 dB       0 s
    sound jump   silent  0:00.00   12.0 dB       0 s
    brightness  370 lux  0:00.00   900 lux       0 s
    light jump  370 lux  0:02.00    40 lux     0.1 s

       from       to  over in        peak  cues
    0:02.00  0:02.10  light jump  370 lux  L1

    CHANGES
    0:02.00  L1  wash  fade 0 -> 1.75 s

    AS REVISED
    measure        peak       at     limit  over for
    loudness     silent  0:00.00  -18.0 dB       0 s
    sound jump   silent  0:00.00   12.0 dB       0 s
    brightness  370 lux  0:00.00   900 lux       0 s
    light jump   40 lux  0:02.09    40 lux       0 s

    Nothing is over a limit.

    SAFETY LAMPS LOWERED
    0:02.00  L1  aisle  level 100 -> 0%\n
    """
  with_tool(() => {
    write_show(lines)
    expect run_command("plan show sounds out") == CommandResult { stdout: expected }
    expect saved("out/show.txt").contains("light L1 wash=0 aisle=0/0 fade 1.75")
    expect not (saved("out/show.txt") + saved("out/guide.txt")).contains("SAFETY")
  })
}

test "a safety lamp is lowered if it's set below its last written level" with scenarios {
  lines = """
    lamp aisle 20 preset 50 safety
    lamp exit 10 preset 100 safety
    lamp wash 30 preset 100
    0:01 light L1 aisle=100 fade 10 "Aisle up"
    0:03 light L2 aisle=80 wash=0 fade 1 "Wash out"
    0:20 light L300 aisle=80 exit=100 "No change"
    10:00 light L40 exit=90 aisle=50 fade 2 "Evening"
    10:05 end
    """
  expected = """
    measure       peak       at     limit  over for
    loudness    silent  0:00.00  -18.0 dB       0 s
    sound jump  silent  0:00.00   12.0 dB       0 s
    brightness  52 lux  0:02.49   900 lux       0 s
    light jump   3 lux  0:03.09    40 lux       0 s

    Nothing is over a limit.

    SAFETY LAMPS LOWERED
     0:03.00  L2   aisle  level 100 -> 80%
    10:00.00  L40  exit   level 100 -> 90%
    10:00.00  L40  aisle  level 80 -> 50%\n
    """
  with_tool(() => {
    write_show(lines)
    expect run_command("measure show sounds") == CommandResult { stdout: expected }
  })
}

// The time of the first cue that a report lists as lowering this lamp.
fn first_lowering(report_text: Str, show: Show, lamp: Str) -> Int? {
  rows = try report_text.cut_text("\n\nSAFETY LAMPS LOWERED\n").1
  row = try rows.lines().first_where(line => line.words().get(2) == lamp)
  show.cues.first_where(cue => row.words().get(1) == cue.name)?.at
}

// What a plain scan finds of one lamp, from its preset on. It's made bright, so small dips show.
fn light_of(take show: Show, number: Int) -> List<Int> {
  for index, edit lamp in show.lamps {
    lamp.lux = if index == number { shows.max_lux } else { 0 }
  }

  plain.light(Show { ..show, cues: [] }).level[..1] + plain.light(show).level
}

test "a safety lamp never gets dimmer before a cue that the report lists for it" (_run: u8)
    with scenarios {
  show = any_show()
  recordings = any_recordings(show.audio)
  is_plan = Sim.below(2) == 0
  with_tool(() => {
    write_generated(show, recordings)
    printed =
      run_command(if is_plan { "plan show sounds out" } else { "measure show sounds" }).stdout
    played = show_reader.parse(saved(if is_plan { "out/show.txt" } else { "show" }))
    for number, lamp in show.lamps {
      listed_at = first_lowering(printed, show, lamp.name)
      if lamp.is_safety {
        expect light_of(played, number)[..=(listed_at else show.length)].is_sorted()
      } else {
        expect listed_at is none
      }
    }
  })
}
