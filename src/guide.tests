import sim
import system { FakeDisk }
import ./fixtures { Recordings, any_show_with_levels, library_of, show_of, steady_sounds }
import ./mixer { Mixer }
import ./plain
import ./shows { Cue }

with Fs, Disk, FileInfo, FileControl = FakeDisk.new()

fn guide_of(show: Show, recordings: Recordings) -> Text {
  library = library_of(recordings, show.audio)
  write(show, Survey(show, Mixer(show, library)))
}

fn guide_to(running_order: Str) -> Text { guide_of(show_of(running_order), steady_sounds()) }

test "each kind of surprise is put in plain words, under its scenes" {
  running_order = """
    0:00 sound S0 hum.raw "Bees"
    0:01.5 sound S1 bang.raw "A door slams"
    0:04 scene 1 "The storm"
    0:04.5 light L1 spot=50 "Lightning"
    0:04.7 light L2 spot=0 "Lightning"
    0:07 light L3 spot=100 "The sun"
    0:08 scene 2 "Noon"
    0:09 light L4 spot=0 "An eclipse"
    0:10 scene 3 "Night"
    0:11.5 end
    """
  expected = """
    Test: what to expect

    This guide lists the moments that may feel loud, bright or sudden.
    Times are counted from the start of the show, which ends at 0:12.

    The beginning (from 0:00)
      0:01 to 0:03  Sudden loud sound: A door slams

    The storm (from 0:04)
      0:04 to 0:05  Flashing light: Lightning
      0:07 to 0:08  Suddenly brighter: The sun
      0:07 to 0:09  Bright light: The sun

    Noon (from 0:08)
      0:07 to 0:09  Bright light: The sun
      0:09 to 0:10  Suddenly darker: An eclipse

    Night (from 0:10)
      No surprises.\n
    """
  expect guide_to(running_order) == expected
}

test "a preset that's too bright is listed, though no cue causes it" {
  expect guide_to("lamp work 900 preset 100\n0:05 end").ends_with("  0:00 to 0:05  Bright light\n")
}

test "a snap in the show's last moment is listed, even in a scene of its own" {
  (scene, heading) =
    each(("", "The beginning (from 0:00)"), ("0:04.99 scene 1 \"Bows\"\n", "Bows (from 0:04)"))
  text = guide_to("{scene}0:04.99 light L1 spot=50 \"A flash\"\n0:05 end")
  expect text.ends_with("{heading}\n  0:04 to 0:05  Suddenly brighter: A flash\n")
}

test "a surprise may cross a minute or an hour" {
  (at, end, times) =
    each(("0:59.95", "1:02", "0:59 to 1:01"), ("59:59.95", "1:00:02", "59:59 to 1:00:01"))
  expect guide_to("{at} light L1 spot=50 \"Dawn\"\n{end} end")
    .ends_with("  {times}  Suddenly brighter: Dawn\n")
}

const one_click = "0:01 sound S1 click.raw \"A click\"\n0:02 end"

fn guide_with_click(show: Show, take samples: List<i16>) -> Text {
  guide_of(show, Map.of_pairs([("click.raw", samples)]))
}

fn says_loud(text: Str) -> Bool {
  text.contains("Loud sound") or text.contains("Sudden loud sound")
}

fn says_sudden(text: Str) -> Bool {
  text.contains("Sudden sound") or text.contains("Sudden loud sound")
}

test "a click of -88.95 dB is over a limit of -89" {
  var show = show_of(one_click)
  show.limits.loudness = -89
  expect says_loud(guide_with_click(show, [5, 4]))
}

test "a jump of 15.00001 dB is over a limit of 15" {
  expect says_sudden(guide_with_click(show_of(one_click), [10_092, 126]))
}

// Returns a few samples whose squares add up to this energy.
fn click_of(energy: Int) -> List<i16> {
  var samples = List<i16>(), left = energy
  while left > 0 {
    sample = min(left.isqrt(), 32_767)
    samples.push(i16(sample))
    left -= sample * sample
  }

  samples
}

// The least energy that makes a tenth of a second of mono louder than this.
fn least_energy_over(decibels: Int, rate: Int) -> Int {
  plain.whole(F64(rate / 10 * 32_768 * 32_768) / F64(10).pow(F64(-decibels) / 10.0)) + 1
}

test "the faintest click that's too loud is in the guide, and no fainter one" {
  var show = show_of(one_click)
  (show.audio.rate, show.limits.loudness) = (each(1900, 44_100, 48_000), each(-90..0))
  energy = least_energy_over(show.limits.loudness, show.audio.rate)
  expect says_loud(guide_with_click(show, click_of(energy)))
  expect not says_loud(guide_with_click(show, click_of(energy - 1)))
}

test "the faintest click that's too sudden is in the guide, but not one 1% fainter" (_run: u8) {
  var show = show_of(one_click)
  (show.audio.rate, show.room) = (sim.one_of([1900, 44_100, 48_000]), -2 - Sim.below(89))
  show.limits.sound_jump = 1 + Sim.below(-show.room - 1)
  energy = least_energy_over(show.room + show.limits.sound_jump, show.audio.rate)
  expect says_sudden(guide_with_click(show, click_of(energy)))
  expect not says_sudden(guide_with_click(show, click_of(energy * 99 / 100)))
}

test "a cue that raises many small lamps is named, and not one with a single larger lamp" {
  running_order = """
    lamp left 30
    lamp right 30
    0:01 light L1 left=100 right=100 wash=5 "Lightning"
    0:01 light L2 spot=4 "A candle"
    0:02 end
    """
  expect guide_to(running_order).ends_with("Suddenly brighter: Lightning\n")
}

test "a cue that takes light away isn't named for a rise" {
  running_order = """
    lamp moon 700 preset 100
    0:01 light L1 wash=100 spot=60 "The sun"
    0:01 light L2 {each("moon=0", "wash=0 spot=0 fade 9")} "Dusk"
    0:10 end
    """
  text = guide_to(running_order)
  expect text.contains("Suddenly brighter: The sun\n") and text.contains("Bright light: The sun\n")
}

test "a steady sound isn't named for a sudden one, even if it's the loudest" {
  running_order = """
    0:00 sound S0 hum.raw fade 3 "Bees"
    0:05 sound S1 horn.raw level -23 "Horns"
    0:05 sound S2 horn.raw level -23 "Horns"
    0:08 end
    """
  var show = show_of(running_order)
  show.limits.sound_jump = 6
  expect guide_of(show, steady_sounds()).ends_with("0:05 to 0:06  Sudden sound: Horns\n")
}

test "a preset that's too bright is put down to a cue that adds to it, but not one that dims it" {
  (moves, cause) = each(("work=90 wash=100/2", ": Dawn"), ("work=98", ""))
  text = guide_to("lamp work 900 preset 100\n0:00 light L1 {moves} \"Dawn\"\n0:05 end")
  expect text.ends_with("  0:00 to 0:05  Bright light{cause}\n")
}

// What follows the guide's first heading.
fn warnings_in(text: Str) -> Str {
  text.cut_text("(from 0:00)\n").1 else panic("every guide has that heading")
}

test "a bang's line begins with its sudden sound, if that's in an earlier second" {
  expect warnings_in(guide_to("0:01.98 sound S1 bang.raw \"A door\"\n0:05 end")).lines()
    == ["  0:01 to 0:04  Sudden loud sound: A door"]
}

test "a bang keeps its sudden line if quiet knocks outlast the loud one" {
  var show = show_of("0:02 sound S1 click.raw \"Knocks\"\n0:08 end")
  show.limits.sound_jump = 6
  quiet_knock = List.filled(300, i16(0)) + List.filled(30, i16(4000))
  knocks = List.filled(9, i16(16_384)) + quiet_knock + quiet_knock
  expect warnings_in(guide_with_click(show, knocks)).lines()
    == ["  0:02 to 0:05  Sudden sound: Knocks", "  0:02 to 0:03  Sudden loud sound: Knocks"]
}

test "a bang keeps its sudden line under just the scene that doesn't have the loud one" {
  (at, scene_at, from) = each(("0:02", "0:02.01", "0:02"), ("0:01.98", "0:02", "0:01"))
  text = guide_to("{at} sound S1 bang.raw \"A door\"\n{scene_at} scene 1 \"Home\"\n0:05 end")
  expect warnings_in(text).lines() == [
    "  {from} to 0:03  Sudden sound: A door",
    "",
    "Home (from 0:02)",
    "  {from} to 0:04  Sudden loud sound: A door",
  ]
}

test "light that comes between a bang's halves doesn't part them, or join them" {
  running_order = """
    0:02 sound S1 bang.raw "A firework"
    0:02.01 light L1 spot=100 "A firework"
    0:05 end
    """
  expect warnings_in(guide_to(running_order)).lines() == [
    "  0:02 to 0:03  Suddenly brighter: A firework",
    "  0:02 to 0:05  Bright light: A firework",
    "  0:02 to 0:04  Sudden loud sound: A firework",
  ]
}

test "a bang's jump may last to the very end of the loud line's times, but no longer" {
  var show = show_of("0:02.9 sound S1 click.raw \"A pop\"\n0:05 end")
  show.limits.sound_jump = 6
  (pop, ringing) = (List.filled(3, i16(32_767)), List.filled(30, i16(7500)))
  bang = "  0:02 to 0:03  Sudden loud sound: A pop\n"
  expect warnings_in(guide_with_click(show, pop)) == bang
  expect warnings_in(guide_with_click(show, pop + ringing))
    == "  0:02 to 0:04  Sudden sound: A pop\n{bang}"
}

// A scene's lines, by README.md's words. It tries every pair of surprises, and every moment.
fn plain_lines(show: Show, found: [Surprise], scene: Span) -> Text {
  here = found.filter(surprise => surprise.span.overlaps(scene))
  if here.is_empty() { return "  No surprises.\n" }
  var lines = List<(Int, Text)>()
  for surprise in here {
    moments = List.filled_by(surprise.span.size(), i => surprise.span.start + i)
    is_dropped = here.any(loud => {
      printed = printed_times(show, found, loud)
      is_one_bang(show, surprise, loud) and moments.all(at => not scene.has(at) or at < printed.end)
    })

    if is_dropped { continue }
    is_both = found.any(sudden => is_one_bang(show, sudden, surprise))
    warning: Str = if is_both { "Sudden loud sound" } else { surprise.kind.warning }
    Span { start, end } = printed_times(show, found, surprise)
    words = "{warning}{causes_text(show, surprise)}"
    lines.push((start, "  {clock_text(start)} to {clock_text(end)}  {words}\n"))
  }

  lines.sorted_by(each => each.0).map(each => each.1).join("")
}

fn printed_times(show: Show, found: [Surprise], surprise: Surprise) -> Span {
  var start = surprise.span.start
  for sudden in found {
    if is_one_bang(show, sudden, surprise) { start = min(start, sudden.span.start) }
  }

  Span { start: start / 100 * 100, end: surprise.span.end.round_up(100) }
}

fn is_one_bang(show: Show, sudden: Surprise, loud: Surprise) -> Bool {
  sudden.kind is :sudden_sound
    and loud.kind is :loud_sound
    and (sudden.span.start - loud.span.start).abs() <= 50
    and causes_text(show, sudden) == causes_text(show, loud)
}

test "a generated show has the plain lines, wherever a scene cuts its surprises" (_run: u8) {
  (generated, recordings) = any_show_with_levels()
  var show = generated
  show.limits.loudness = -20 - Sim.below(20)
  for edit cue in show.cues { cue.description = sim.one_of(["Drums", "Drums", "Bells"]) }

  // The opening sound often has its two halves on either side of a whole second.
  delay = sim.one_of([0, 99, 90 + Sim.below(10)])
  for edit cue in show.cues { cue.at += delay }
  show.length += delay
  library = library_of(recordings, show.audio)
  survey = Survey(show, Mixer(show, library))
  found = survey.surprises()

  // The only scene cue goes last, so that the causes keep their places.
  for edit cue in show.cues {
    if cue.action is :scene { cue.action = :light([]) }
  }

  for at in found.flat_map(surprise => [surprise.span.start, surprise.span.end].list()) {
    if not 0 < at < show.length { continue }
    scene = Cue { at, name: "2", description: "Later", action: :scene }
    earlier = plain_lines(show, found, Span { start: 0, end: at })
    later = plain_lines(show, found, Span { start: at, end: show.length })
    expect warnings_in(write(Show { ..show, cues: show.cues + [scene] }, survey))
      == "{earlier}\nLater (from {clock_text(at)})\n{later}"
  }
}
