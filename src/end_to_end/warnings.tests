// The saved guide warns of every moment that a plain scan of the saved show finds over a limit.
import sim
import server/scenarios { run_command }
import ../fixtures { Recordings, any_large_show, any_recordings, any_show, any_show_with_levels }
import ../plain
import ../readings { Measure }
import ../show_reader
import ../shows { Show }
import ../main { with_tool }
import ./machine { expect_plan, report_with_no_changes, saved, write_generated, write_show }

// Reads a time such as 4:05 or 1:04:05.
fn moment_of(clock: Str) -> Int {
  var seconds = 0
  for part in clock.split(':') {
    seconds = 60 * seconds + (part.to_int() else panic("it's a time"))
  }

  100 * seconds
}

table words_for(measure: Measure) -> [Str] {
  :loudness   => ["Loud sound", "Sudden loud sound"]
  :sound_jump => ["Sudden sound", "Sudden loud sound"]
  :brightness => ["Bright light"]
  :light_jump => ["Suddenly", "Flashing"]
}

// Reads a guide as a parent would, who looks only under the scene that's playing.
fn warned_moments(guide_text: Str, measure: Measure, length: Int) -> List<Bool> {
  var is_warned = List.filled(length, false), scene_start = length
  for line in guide_text.lines() {
    if line.cut_text(" (from ").1 is some(time) {
      scene_start = moment_of(time.trim_suffix(")"))

      // A heading's time is rounded down, so the scene before may have some of that second.
      is_warned[min(scene_start + 100, length)..].fill(false)
    } else if line.words().list() is [from, "to", to, ..]
        and words_for(measure).any(words => line.contains(words)) {
      is_warned[max(moment_of(from), scene_start)..min(moment_of(to), length)].fill(true)
    }
  }

  is_warned
}

fn expect_whole_guide(show: Show, recordings: Recordings) {
  write_generated(show, recordings)
  expect run_command("plan show sounds out").exit_code == 0

  for (measure, values) in plain.scan(show_reader.parse(saved("out/show.txt")), recordings) {
    is_warned = warned_moments(saved("out/guide.txt"), measure, show.length)
    limit = plain.limit(show, measure)
    for at, value in values {
      if value > limit { expect is_warned[at] }
    }
  }
}

test "the guide has every moment that a plain scan of the saved show finds" (_run: u8)
    with scenarios {
  show = any_show()
  recordings = any_recordings(show.audio)
  with_tool(() => expect_whole_guide(show, recordings))
}

test "the guide to a long show, or one at a real rate, misses no moment" (_run: u8) with scenarios {
  (show, recordings) = any_large_show(sim.one_of([:long_show, :real_rate]))
  with_tool(() => expect_whole_guide(show, recordings))
}

test "with level and stop cues, the guide misses no moment and the saved show measures as reported" (
  _run: u8,
) with scenarios {
  (show, recordings) = any_show_with_levels()
  with_tool(() => {
    expect_whole_guide(show, recordings)
    revised = run_command("measure out/show.txt sounds").stdout
    expect run_command("plan show sounds again").stdout.ends_with("\nAS REVISED\n{revised}")
  })
}

test "a bright preset, a drop and a flash across the hour each get their warning" with scenarios {
  lines = """
    lamp work 1000 preset 100
    lamp flash 500
    0:05 light L1 work=20 "House lights out"
    59:00 scene 2 "The storm"
    59:59.9 light L2 flash=100 "Lightning"
    1:00:00.2 light L3 flash=0 "Lightning"
    1:00:05 end
    """
  measured = """
    measure         peak       at     limit  over for
    loudness      silent  0:00.00  -18.0 dB       0 s
    sound jump    silent  0:00.00   12.0 dB       0 s
    brightness  1000 lux  0:00.00   900 lux       5 s
    light jump   800 lux  0:05.00    40 lux     0.3 s

        from          to  over in         peak  cues
     0:00.00     0:05.00  brightness  1000 lux
     0:05.00     0:05.10  light jump   800 lux  L1
    59:59.90  1:00:00.30  light jump   500 lux  L2\n
    """
  scenes = """
    The beginning (from 0:00)
      0:00 to 0:05  Bright light
      0:05 to 0:06  Suddenly darker: House lights out

    The storm (from 59:00)
      59:59 to 1:00:01  Flashing light: Lightning
    """
  with_tool(() => {
    write_show(lines)
    expect_plan(report_with_no_changes(measured), scenes)
  })
}
