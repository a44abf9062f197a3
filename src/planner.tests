import sim
import system { FakeDisk }
import ./fixtures {
  Recordings, any_large_show, any_near_half, any_recordings, any_show, any_show_with_levels,
  library_of, show_of, steady_sounds, with_crossfade, with_levels,
}
import ./goals
import ./light
import ./library { Library }
import ./plain
import ./plain_planner
import ./readings { Measure, Readings, Thresholds }
import ./report
import ./shows { Action, Allowance, Cue }
import ./sound
import ./surprises { Surprise }
import ./survey

with Fs, Disk, FileInfo, FileControl = FakeDisk.new()

fn show_with(cues: [Str]) -> Show {
  show_of(cues.map(cue => "{cue} \"x\"\n").join("") + "0:10 end")
}

// The sketch of any show here fits in this.
const ample_room = 1 << 20

fn planned(show: Show, library: Library, room: Int = ample_room) -> Show {
  plan(show, Mixer(show, library), room).revised
}

fn expect_plan(written: [Str], expected: [Str]) {
  show = show_with(written)
  expect planned(show, library_of(steady_sounds(), show.audio)).cues == show_with(expected).cues
}

test "a show that's within its limits is left alone" {
  cues = ["0:00 sound S1 hum.raw", "0:01 light L1 wash=100 fade 1.2"]
  expect_plan(cues, cues)
}

test "a snap gets the shortest fade that will do, and keeps its level" {
  expect_plan(
    ["0:01 light L1 wash=100", "0:05 light L2 wash=50"],
    ["0:01 light L1 wash=100/1.25", "0:05 light L2 wash=50/0.75"],
  )
}

test "a stage that's too bright is dimmed, apart from its safety lamp" {
  expect_plan(
    ["0:01 light L1 spot=100 aisle=100 fade 5"],
    ["0:01 light L1 spot=70 aisle=100 fade 5"],
  )
}

test "a cue that shares a crossfade's time is left alone if it needs no fade" {
  written = """
    lamp day 600 preset 100
    0:05 light L1 day=0 "x"
    0:05 light L2 wash=1 "x"
    0:05 light L3 spot=40 "x"
    0:10 end
    """
  expected = written.replace("=0", "=0/0.5").replace("=40", "=40/0.5")
  expect planned(show_of(written), Library()).cues == show_of(expected).cues
}

test "a cue gives back more fade by itself, once its crossfade has given back some together" {
  written = """
    lamp moon 200
    lamp day 600 preset 100
    0:01 light L1 moon=100 "x"
    0:01 light L2 day=0 "x"
    0:01 light L3 wash=50 fade 1 "x"
    0:10 end
    """
  expected = written.replace("=100", "=100/0.25").replace("=0", "=0/0.75")
  expect planned(show_of(written), Library()).cues == show_of(expected).cues
}

test "sounds that are only too loud together share the cut" {
  var show = show_with(["0:01 sound S1 horn.raw", "0:01 sound S2 horn.raw"])
  show.limits.sound_jump = 90
  shared = show_with(["0:01 sound S1 horn.raw level -4", "0:01 sound S2 horn.raw level -4"])
  expect planned(show, library_of(steady_sounds(), show.audio)).cues == shared.cues
}

test "a faint hum isn't cut for the sake of a bang that can't be mended" {
  bang = "0:03 sound S2 bang.raw"
  softened = "0:03 sound S2 bang.raw level -9 fade 1"
  hum = "0:00 sound S1 hum.raw level -6"
  expect_plan([hum, bang, bang, bang], [hum, softened, softened, softened])
}

test "a lengthened fade ends by the sound's next cue, or by its end" {
  expect_plan(
    ["0:01 sound S1 bang.raw", "0:01.6 stop X1 S1"],
    ["0:01 sound S1 bang.raw level -9 fade 0.6", "0:01.6 stop X1 S1"],
  )
  expect_plan(
    ["0:01 sound S1 bang.raw level -60", "0:01.6 level V1 S1 0"],
    ["0:01 sound S1 bang.raw level -60", "0:01.6 level V1 S1 -9 fade 0.4"],
  )
}

fn surprises_in(show: Show, library: Library) -> List<Surprise> {
  Survey(show, Mixer(show, library)).surprises()
}

test "a fade is found for a sound that opens with silence" {
  var show = show_with(["0:01 sound S1 late.raw"]), recordings = steady_sounds()
  show.allowance.sound_cut = 0
  recordings["late.raw"] = List.filled_by(900, i => if i < 150 { i16(0) } else { i16(3000) })
  library = library_of(recordings, show.audio)
  expect surprises_in(show, library).size == 1
  expect surprises_in(planned(show, library), library).is_empty()
}

fn total_excess(readings: Readings, limits: Thresholds) -> F64 {
  goals.excess(readings.level, limits.level) + goals.excess(readings.jump, limits.jump)
}

test "neither sound nor light is made worse overall" (_run: u8) {
  show = any_show()
  recordings = any_recordings(show.audio)
  revised = planned(show, library_of(recordings, show.audio))
  expect total_excess(plain.sound(revised, recordings), sound.thresholds(show))
    <= total_excess(plain.sound(show, recordings), sound.thresholds(show))
  expect total_excess(plain.light(revised), light.thresholds(show))
    <= total_excess(plain.light(show), light.thresholds(show))
}

fn expect_plain_plan(show: Show, recordings: Recordings = Map(), room: Int = ample_room) {
  expect planned(show, library_of(recordings, show.audio), room)
    == plain_planner.plan(show, recordings)
}

// Room for all of the sketch, for some of it or for none.
fn any_room() -> Int { sim.one_of([ample_room, ample_room, 300, 0]) }

test "the plan is the one that a plain search finds" (_run: u8) {
  show = any_show()
  expect_plain_plan(show, any_recordings(show.audio), any_room())
}

test "the plan for a crossfade among other cues is a plain search's" (_run: u8) {
  show = with_crossfade(any_show())
  expect_plain_plan(show, any_recordings(show.audio))
}

test "the plan for a stage that's within a hair of its limit is a plain search's" (_run: u8) {
  set_time_limit(120s)
  var show = any_near_half()
  show.allowance.light_cut = 100  // A lamp at 1% can't be cut by less.
  expect_plain_plan(show)
}

// Generates a run of fades that are each interrupted near their end, so that a change dies away
// long before the run is over. A few other cues come among them.
fn any_flicker() -> Show {
  cues = List.filled_by(18, number => {
    flicker = "spot={sim.one_of([40, Sim.below(101), Sim.below(101)])}/0.5{1 + Sim.below(2)}"
    other: Text = if Sim.below(8) == 7 { " wash={Sim.below(101)}" } else { "" }
    "{timeline.time_text(50 * number)} light L {flicker}{other}"
  })

  var show = show_with(cues.map(cue => cue[..]))
  show.lamps[1].preset = 40
  (show.limits.brightness, show.limits.light_jump) = (500 + Sim.below(700), 30 + Sim.below(150))
  show
}

test "the plan for a flicker is a plain search's" (_run: u8) {
  set_time_limit(120s)
  expect_plain_plan(any_flicker())
}

test "the plan for level and stop cues is a plain search's" (_run: u8) {
  set_time_limit(120s)
  (show, recordings) = any_show_with_levels()
  expect_plain_plan(show, recordings, any_room())
}

test "the plan for level cues out of each other's reach is a plain search's" (_run: u8) {
  set_time_limit(120s)
  (show, recordings) = with_levels(any_large_show(:long_sounds))
  expect_plain_plan(show, recordings)
}

test "the plan for sounds that are estimated in several pieces is a plain search's" (_run: u8) {
  set_time_limit(120s)
  (show, recordings) = any_large_show(:long_sounds)
  expect_plain_plan(show, recordings)
}

test "the plan for a show at a real rate is a plain search's" (_run: u8) {
  set_time_limit(120s)
  (show, recordings) = any_large_show(:real_rate)
  expect_plain_plan(show, recordings)
}

test "an excess that's too large for a float to hold is planned as by a plain search" {
  running_order = """
    lamp sun 998000 preset 100
    0:00 light L1 wash=100 "x"
    0:55 light L2 wash=100 spot=10 "x"
    1:00 end
    """
  var show = show_of(running_order)
  (show.allowance.light_cut, show.allowance.light_fade) = (5, 50)
  expect_plain_plan(show)
}

test "a long show gets the same plan when the sketch has to move along it" (_run: u8) {
  set_time_limit(120s)
  var show = any_show()
  (show.audio.rate, show.length, show.cues) = (1900, 3000, [])
  for start in 0..2400 by 400 {
    cues = any_show().cues.filter(cue => cue.action is :sound(_))
    show.cues += cues.map(cue => Cue { ..cue, at: start + cue.at })
  }

  (leveled, recordings) = with_levels((show, any_recordings(show.audio)))
  library = library_of(recordings, show.audio)
  expect planned(leveled, library, room: 100 + Sim.below(2000)) == planned(leveled, library)
}

test "a plan's findings are those of measuring each show by itself" (_run: u8) {
  show = any_show()
  library = library_of(any_recordings(show.audio), show.audio)
  Plan { as_written, revised, as_revised } = plan(show, Mixer(show, library))
  for (measured, found) in [(show, as_written), (revised, as_revised)] {
    expected = Survey(measured, Mixer(measured, library))
    expect found.surprises() == expected.surprises()
    expect Measure.all.all(measure => found.summary(measure).peak == expected.summary(measure).peak)
    expect report.measurements(measured, found) == report.measurements(measured, expected)
  }
}

// Generates a show with just a crossfade, which can be given up to two seconds but no cut.
fn any_crossfade() -> Show {
  with_crossfade(Show { ..any_show(), cues: [], allowance: Allowance { light_fade: 200 } })
}

// Makes the chosen cues' fades longer or shorter, apart from their safety lamps'.
fn with_fades_moved(take show: Show, amount: Int, is_chosen: fn(Int) -> Bool) -> Show {
  for number, edit cue in show.cues {
    if is_chosen(number) and edit cue.action is :light(moves) {
      for edit move in moves {
        if not show.lamps[move.lamp].is_safety { move.fade = max(move.fade + amount, 0) }
      }
    }
  }

  show
}

// How far the light is over its two limits, for brightness and for jumps.
fn light_excess(show: Show) -> (F64, F64) {
  Readings { level, jump } = plain.light(show)
  (goals.excess(level, show.limits.brightness), goals.excess(jump, show.limits.light_jump))
}

test "a crossfade is made gentler whenever fading all of its cues would do that" (_run: u8) {
  show = any_crossfade()
  (written, revised) = (light_excess(show), light_excess(planned(show, Library())))
  for fade in [25, 50, 100, 200] {
    faded = light_excess(with_fades_moved(show, fade, _ => true))
    if faded.0 <= written.0 and faded.1 < written.1 {
      expect revised.0 + revised.1 < written.0 + written.1
    }
  }
}

test "a crossfade keeps no fade that its cues can spare, alone or together" (_run: u8) {
  revised = planned(any_crossfade(), Library())
  kept = light_excess(revised)
  alone =
    List.filled_by(revised.cues.size, own => with_fades_moved(revised, -25, cue => cue == own))
  for shorter in alone + [with_fades_moved(revised, -25, _ => true)] {
    (level, jump) = light_excess(shorter)
    expect shorter == revised or level > kept.0 or jump > kept.1
  }
}

// Generates some sound cues from a moment on, which may end with a crowd.
fn any_sounds_from(start: Int) -> List<Cue> {
  var cues = any_show().cues.filter(cue => cue.action is :sound(_))
  if cues.last() is some(last) { cues += List.filled(sim.one_of([0, 3, 20]), last) }
  cues.map(cue => Cue { ..cue, at: start + cue.at })
}

test "sounds on either side of two silent seconds are planned as if by themselves" (_run: u8) {
  set_time_limit(120s)
  show = Show { ..any_show(), cues: any_sounds_from(0), length: 1400 }
  library = library_of(any_recordings(show.audio), show.audio)
  silent_from = Mixer(show, library).passages.last()?.span.end else 0
  later = Show { ..show, cues: any_sounds_from(silent_from + 200) }
  expect planned(Show { ..show, cues: show.cues + later.cues }, library).cues
    == planned(show, library).cues + planned(later, library).cues
}

test "music that has been stopped isn't cut for a crowd that its file would have reached" {
  scene: List<Str> = [
    "0:00 sound S1 hum.raw",
    "0:01 level V1 S1 0",
    "0:02 sound S2 bang.raw",
    "0:03 stop X1 S1 fade 1",
  ]
  var show = show_with(scene + List<Str>.filled(20, "0:06 sound B horn.raw level -60"))
  (show.limits.sound_jump, show.allowance.sound_cut) = (90, 3)
  var expected = copy show.cues
  expected[2] = show_with(["0:02 sound S2 bang.raw level -3"]).cues[0]
  expect planned(show, library_of(steady_sounds(), show.audio)).cues == expected

  // If it's still fading out by then, the crowd counts, even though the level cue's part is over.
  show.cues[3] = show_with(["0:00 sound S1 hum.raw", "0:03 stop X1 S1 fade 4"]).cues[1]
  expect planned(show, library_of(steady_sounds(), show.audio)).cues[1] != show.cues[1]
}

// A revised cue's action, with its level, its fade or both as the crew wrote them.
fn put_back(take action: Action, written: Action, has_level: Bool, has_fade: Bool) -> Action {
  if edit action is :sound(now) and written is :sound(was) {
    if has_level { now.level = was.level }
    if has_fade { now.fade = was.fade }
  } else if edit action is :level(now) and written is :level(was) {
    if has_level { now.level = was.level }
    if has_fade { now.fade = was.fade }
  } else if edit action is :light(moves) and written is :light(was) {
    for number, edit now in moves {
      if has_level { now.level = was[number].level }
      if has_fade { now.fade = was[number].fade }
    }
  }

  action
}

// How far each reading of each measure is over its limit.
fn amounts_over(show: Show, recordings: Recordings) -> List<Int> {
  plain.scan(show, recordings).flat_map(((measure, values)) => {
    limit = plain.limit(show, measure)
    values.map(value => max(value - limit, 0))
  })
}

// This knows nothing of how the plan was found.
fn expect_no_needless_change(show: Show, recordings: Recordings) {
  revised = planned(show, library_of(recordings, show.audio))
  as_planned = amounts_over(revised, recordings)
  for number, cue in revised.cues {
    for (has_level, has_fade) in [(true, false), (false, true), (true, true)] {
      var other = copy revised, is_worse = false
      other.cues[number].action =
        put_back(cue.action, show.cues[number].action, has_level, has_fade)
      if other == revised { continue }
      for at, amount in amounts_over(other, recordings) {
        if amount > as_planned[at] { is_worse = true }
      }

      expect is_worse
    }
  }
}

test "putting back any cue's level, fade or both takes some moment further over" (_run: u8) {
  set_time_limit(120s)
  (show, recordings) = any_show_with_levels()
  expect_no_needless_change(show, recordings)
}

test "no change could be put back in a crossfade among other cues" (_run: u8) {
  set_time_limit(120s)
  show = with_crossfade(any_show())
  expect_no_needless_change(show, any_recordings(show.audio))
}

// Generates gentle cues that harsh ones come in on, so that they share the first steps.
fn any_interrupted_calm() -> (Show, Recordings) {
  var show = show_with([
    "0:01 sound S1 music.raw level -{10 + Sim.below(10)} fade 1",
    "0:01 light L1 spot={Sim.below(20)} fade 1",
    "0:01.{Sim.below(10)} sound S2 crash.raw level -{Sim.below(6)}",
    "0:02 light L2 wash={Sim.below(30)}",
  ])
  (show.lamps[0].preset, show.lamps[1].preset) = (50 + Sim.below(30), 30)
  (show.room, show.limits.loudness, show.limits.sound_jump) = (-35, -18, 12)
  show.allowance = Allowance { sound_cut: 20, sound_fade: 300, light_cut: 50, light_fade: 400 }
  music = List.filled(900, i16(16_384))
  crash = List.filled(30 + Sim.below(90), i16(32_000))
  (show, Map.of_pairs([("music.raw", music), ("crash.raw", crash)]))
}

test "no change could be put back where a harsh cue comes in on a gentle one" (_run: u8) {
  set_time_limit(120s)
  (show, recordings) = any_interrupted_calm()
  expect_no_needless_change(show, recordings)
}
