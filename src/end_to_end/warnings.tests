// The saved guide warns of every moment that a plain scan of the saved show finds over a limit.
import sim
import server/scenarios { run_command }
import ../fixtures { Recordings, any_large_show, any_recordings, any_show, any_show_with_levels }
import ../plain
import ../readings { Measure }
import ../show_reader
import ../shows { Show }
import ../main { with_tool }
import ./machine { saved, write_generated }

// Reads a time such as 4:05 or 1:04:05.
fn moment_of(clock: Str) -> Int {
  var seconds = 0
  for part in clock.split(':') {
    seconds = 60 * seconds + (part.to_int() else panic("it's a time"))
  }

  100 * seconds
}

table words_for(measure: Measure) -> [Str] {
  :loudness   => ["Loud sound", "Sudden loud sound"]
  :sound_jump => ["Sudden sound", "Sudden loud sound"]
  :brightness => ["Bright light"]
  :light_jump => ["Suddenly", "Flashing"]
}

// Reads a guide as a parent would, who looks only under the scene that's playing.
fn warned_moments(guide_text: Str, measure: Measure, length: Int) -> List<Bool> {
  var is_warned = List.filled(length, false), scene_start = length
  for line in guide_text.lines() {
    if line.cut_text(" (from ").1 is some(time) {
      scene_start = moment_of(time.trim_suffix(")"))

      // A heading's time is rounded down, so the scene before may have some of that second.
      is_warned[min(scene_start + 100, length)..].fill(false)
    } else if line.words().list() is [from, "to", to, ..]
        and words_for(measure).any(words => line.contains(words)) {
      is_warned[max(moment_of(from), scene_start)..min(moment_of(to), length)].fill(true)
    }
  }

  is_warned
}

fn expect_whole_guide(show: Show, recordings: Recordings) {
  write_generated(show, recordings)
  expect run_command("plan show sounds out").exit_code == 0

  for (measure, values) in plain.scan(show_reader.parse(saved("out/show.txt")), recordings) {
    is_warned = warned_moments(saved("out/guide.txt"), measure, show.length)
    limit = plain.limit(show, measure)
    for at, value in values {
      if value > limit { expect is_warned[at] }
    }
  }
}

test "the guide has every moment that a plain scan of the saved show finds" (_run: u8)
    with scenarios {
  show = any_show()
  recordings = any_recordings(show.audio)
  with_tool(() => expect_whole_guide(show, recordings))
}

test "so does the guide to a long show, or one at a real rate" (_run: u8) with scenarios {
  (show, recordings) = any_large_show(sim.one_of([:long_show, :real_rate]))
  with_tool(() => expect_whole_guide(show, recordings))
}

test "so does the guide with level and stop cues, and the saved show measures as reported" (
  _run: u8,
) with scenarios {
  (show, recordings) = any_show_with_levels()
  with_tool(() => {
    expect_whole_guide(show, recordings)
    revised = run_command("measure out/show.txt sounds").stdout
    expect run_command("plan show sounds again").stdout.ends_with("\nAS REVISED\n{revised}")
  })
}
