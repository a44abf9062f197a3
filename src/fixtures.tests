// Shows for the tests of several modules.
import io
import random
import sim
import ./library { Library }
import ./revision { Adjustment }
import ./show_reader
import ./shows { Action, Allowance, AudioFormat, Cue, Lamp, Level, Limits, Move, Show, Sound, Stop }
import ./timeline { Span }

// The top of a show file, in 16 lines. A moment has three samples.
pub const heading = """
  title "Test"
  rate 300
  channels 1
  room -40
  limit loudness -12
  limit sound-jump 15
  limit brightness 800
  limit light-jump 50
  allow sound-cut 9
  allow sound-fade 2
  allow light-cut 40
  allow light-fade 2
  lamp wash 600
  lamp spot 1000
  lamp aisle 100 preset 20 safety
  # The running order\n
  """

pub fn show_of(running_order: Str) -> Show { show_reader.parse(heading + running_order) }

pub type Recordings = Map<Text, List<i16>>

// Steady sounds for `show_of`, which last 1 second, apart from the hum's 8. They are at -6, -6, -14
// and -36 dB.
pub fn steady_sounds() -> Recordings {
  var recordings: Recordings = Map()
  recordings["bang.raw"] = List.filled(300, i16(16_384))
  recordings["antibang.raw"] = List.filled(300, i16(-16_384))
  recordings["horn.raw"] = List.filled(300, i16(6500))
  recordings["hum.raw"] = List.filled(2400, i16(512))
  recordings
}

pub fn file_of(samples: [i16]) -> List<u8> {
  var file = List<u8>()
  for sample in samples { file.put_le16(u16.wrap(sample)) }
  file
}

// Saves the recordings on the test's fake disk.
pub fn library_of(recordings: Recordings, audio: AudioFormat) -> Library {
  var library = Library()
  for name, samples in recordings {
    io.save("./{name}", file_of(samples), durable: false)
    library.add(name, "./{name}", audio)
  }

  library
}

// Generates a six-second show whose cues often overlap, interrupt each other and start together.
pub fn any_show() -> Show {
  var cues = List<Cue>(), at = 0
  for number in 0..Sim.below(8) {
    at += sim.one_of([0, 1, Sim.below(55), 55])
    cues.push(Cue { at, name: "Q{number}", description: "Effect {number}", action: any_action() })
  }

  Show {
    title: "Generated",
    audio: AudioFormat { rate: sim.one_of([100, 300, 1900]), channels: 1 + Sim.below(2) },
    room: -20 - sim.one_of([Sim.below(30), Sim.below(71)]),
    limits: Limits {
      loudness: -sim.one_of([Sim.below(30), Sim.below(91)]),
      sound_jump: 1 + Sim.below(20),
      brightness: 1 + Sim.below(1200),
      light_jump: 1 + Sim.below(200),
    },
    allowance: Allowance {
      sound_cut: Sim.below(13),
      sound_fade: any_fade(),
      light_cut: Sim.below(101),
      light_fade: any_fade(),
    },
    lamps: List.filled_by(3, any_lamp),
    cues,
    length: 600,
  }
}

fn any_fade() -> Int { sim.one_of([0, Sim.below(12), Sim.below(200), 200]) }

fn any_lamp(number: Int) -> Lamp {
  Lamp {
    name: "lamp{number}",
    lux: Sim.below(1000),
    preset: sim.one_of([0, Sim.below(101)]),
    is_safety: Sim.below(3) == 0,
  }
}

fn any_action() -> Action {
  match Sim.below(5) {
    0 => :scene
    1 | 2 => any_sound(Sim.below(2))
    else => {
      first = Sim.below(3)
      :light(List.filled_by(1 + Sim.below(3), i => any_move((first + i) % 3)))
    }
  }
}

fn any_sound(number: Int) -> Action {
  level = -sim.one_of([0, Sim.below(12), Sim.below(61)])
  :sound(Sound { file: "{number}.raw", level, fade: any_fade() })
}

fn any_move(lamp: Int) -> Move {
  Move { lamp, level: sim.one_of([0, 100, Sim.below(101)]), fade: any_fade() }
}

// Adds a crossfade to one of `any_show`'s, as two or three snaps with the same time. They're mixed
// in with any other cues that have that time.
pub fn with_crossfade(take show: Show) -> Show {
  at = sim.one_of(show.cues.map(cue => cue.at) + [Sim.below(400)])
  for lamp in 0..2 + Sim.below(2) {
    preset = 100 * (lamp % 2)
    show.lamps[lamp] = Lamp {
      name: "lamp{lamp}",
      lux: 100 * (4 + Sim.below(4)),
      preset,
      is_safety: Sim.below(8) == 7,
    }

    first = show.cues.count(cue => cue.at < at)
    place = first + Sim.below(show.cues.count(cue => cue.at == at) + 1)
    action: Action = :light([Move { lamp, level: 100 - preset }])
    show.cues.insert(place, Cue { at, name: "X{lamp}", description: "Crossfade", action })
  }

  show
}

// Generates a show whose fades come to some lux and a half, or miss that by as little as they can,
// which may be under 10^-19 lux. Their lengths have no common factor, and a blackout follows.
pub fn any_near_half() -> Show {
  fades = [307, 311, 313, 317, 331, 337, 347].first_items(1 + Sim.below(7)).list()
  (steps, miss) = (1 + Sim.below(300), sim.one_of([-1, 0, 1]))
  var common = 1, sum = i128(0), lamps = List<Lamp>(), moves = List<Move>()
  for fade in fades { common *= fade }
  for lamp, fade in fades {
    // A lamp at 1% gives a hundredth of its lux, and `sum` is in `common` parts of a hundredth.
    level = Sim.below(2)
    share = i128(common / fade) * (if level == 1 { steps } else { fade - steps })
    var lux = fade * (if level == 1 { 10 + Sim.below(30) } else { 0 })
    while (share * lux - miss) % fade != 0 { lux += 1 }
    sum += share * lux
    lamps.push(Lamp { name: "lamp{lamp}", lux, preset: 1 - level })
    moves.push(Move { lamp, level, fade })
  }

  hundredths = Int((sum - miss) / common)
  lamps.push(Lamp { name: "rest", lux: 150 - hundredths % 100, preset: 1 })
  blackout = moves.map(move => Move { lamp: move.lamp, level: 0 })
  cues: List<Cue> = [
    Cue { at: 0, name: "L1", description: "Fades", action: :light(moves) },
    Cue { at: steps, name: "L2", description: "Blackout", action: :light(blackout) },
  ]
  var show = Show { ..any_show(), lamps, cues }
  show.limits.brightness = hundredths / 100 + 1
  show
}

// Generates noise for `any_show` to play, which often ends partway through a moment.
pub fn any_recordings(audio: AudioFormat) -> Recordings {
  any_noise(List.filled_by(2, _ => (1 + Sim.below(2 * audio.rate)) * audio.channels))
}

fn any_noise(sizes: [Int]) -> Recordings {
  var recordings: Recordings = Map(), rng = random.new(u64(Sim.below(1000)))
  for number, size in sizes {
    peak = sim.one_of([32_768, 32_768, 8000, 300, 3])
    recordings["{number}.raw"] = List.filled_by(size, _ => i16(rng.below(2 * peak) - peak))
  }

  recordings
}

// The sizes that `any_show` doesn't reach. One show with them all would be too slow to scan.
pub type Scale =
  | long_sounds  // Its sounds outlast the 1,024 moments that the planner estimates at a time.
  | long_show    // It has dozens of cues, and its readings are tallied in pieces of 2,048.
  | real_rate

pub fn any_large_show(scale: Scale) -> (Show, Recordings) {
  var show = any_show()
  match scale {
    :long_sounds => {
      (show.audio.rate, show.length) = (100, sim.one_of([2049, 2300]))
      with_cues(show, count: 3, sound_lengths: [sim.one_of([2049, 1025]), 1 + Sim.below(1025)])
    }
    :long_show => {
      (show.audio.rate, show.length) = (300, sim.one_of([6145, 4096, 4097, 6200 + Sim.below(2100)]))
      with_cues(show, count: 20 + Sim.below(40), sound_lengths: [
        1 + Sim.below(2500),
        1 + Sim.below(200),
      ])
    }
    :real_rate => {
      (rate, channels) =
        sim.one_of([(44_100, 2), (44_100, 1), (48_000, 2), (96_000, 5), (192_000, 8)])
      show.audio = AudioFormat { rate, channels }

      // That's long enough for a sound to take several reads.
      show.length = 200_000 / show.audio.samples_per_moment()
      with_cues(show, count: 4, sound_lengths: [show.length - 1, 1 + Sim.below(show.length)])
    }
  }
}

// Gives a show new cues, which play both of the sounds.
fn with_cues(take show: Show, count: Int, sound_lengths: [Int]) -> (Show, Recordings) {
  show.cues = List.filled_by(count, number => {
    var action = if number < 2 { any_sound(number) } else { any_action() }
    if edit action is :light(moves) {
      for edit move in moves { move.fade = min(move.fade, show.length) }
    }

    length = match action {
      :scene | :level(_) | :stop(_) => 1
      :sound(played) => sound_lengths[if played.file == "0.raw" { 0 } else { 1 }]
      :light(moves) => max(moves.map(move => move.fade).max() else 0, 1)
    }

    at = any_start(show.length - length)
    Cue { at, name: "Q{number}", description: "Effect {number}", action }
  })

  show.cues.sort_by(cue => cue.at)
  frames = show.audio.rate / 100
  sizes = sound_lengths.map(length => (length * frames - Sim.below(frames)) * show.audio.channels)
  (show, any_noise(sizes))
}

// A cue often runs to the show's last moment, or its readings just reach the edge of a piece.
fn any_start(latest: Int) -> Int {
  near_edge = 1024 * Sim.below(latest / 1024 + 2) - sim.one_of([1, 0, -1, 9, 10, 101, 109, 110])
  sim.one_of([
    Sim.below(latest + 1),
    near_edge.clamp(0, latest),
    near_edge.clamp(0, latest),
    latest,
  ])
}

// One of `any_show`'s, which opens with a sound, and has level and stop cues.
pub fn any_show_with_levels() -> (Show, Recordings) {
  var show = any_show()
  show.cues.insert(0, Cue { at: 0, name: "S", description: "Song", action: any_sound(0) })
  with_levels((show, any_recordings(show.audio)))
}

// Gives each of a show's sounds up to three level cues, and perhaps a stop. They often share a
// time, interrupt a fade or come at the sound's last moment.
pub fn with_levels(take generated: (Show, Recordings)) -> (Show, Recordings) {
  (show, recordings) = take generated
  var cues = List<Cue>(), waiting = List<Cue>()
  for cue in show.cues {
    due = cue.at + Sim.below(2)
    while waiting.first() is some(next) and next.at < due { cues.push(waiting.remove(0)) }
    if cue.action is :sound(played) {
      samples = recordings.get(played.file) else panic("it was recorded")
      end = cue.at + samples.size.ceil_div(show.audio.samples_per_moment())
      waiting += any_cues_for(cues.size, played, Span { start: cue.at, end })
      waiting.sort_by(each => each.at)
    }

    cues.push(cue)
  }

  (Show { ..show, cues: cues + waiting }, recordings)
}

fn any_cues_for(sound: Size, played: Sound, span: Span) -> List<Cue> {
  var cues = List<Cue>(), at = span.start
  levels = Sim.below(4)
  for number in 0..levels + Sim.below(2) {
    left = span.end - at
    at += sim.one_of([left / 3, left / 2, Sim.below(left), Sim.below(left), 0, left - 1])
    level = sim.one_of([Int(played.level), -Sim.below(12), -Sim.below(61)])
    fade = sim.one_of([0, any_fade(), any_fade()])
    action: Action = if number < levels {
      :level(Level { sound, level, fade })
    } else {
      :stop(Stop { sound, fade })
    }

    cues.push(Cue { at, name: "V{sound}.{number}", description: "Change", action })
  }

  cues
}

pub fn any_revision(show: Show) -> Show {
  adjustments = show.cues.map(_ => Adjustment { cut: Sim.below(20), extra_fade: any_fade() })
  revision.revise(show, adjustments)
}

pub fn any_span(length: Int) -> Span {
  start = Sim.below(length)
  Span { start, end: start + Sim.below(length - start + 1) }
}
