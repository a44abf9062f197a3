// The plain scan, which the fast code is compared with. It follows README.md's words, goes one
// sample and one moment at a time, and calls none of the program's functions.
import ./fixtures { Recordings }
import ./readings { Measure, Readings }
import ./shows { Show }

pub fn whole(number: F64) -> Int { number.to_int() else panic("it's in range") }

pub fn energy_at(decibels: Int, show: Show) -> Int {
  samples = show.audio.rate * show.audio.channels / 10
  whole((F64(samples) * 32_768.0 * 32_768.0 * F64(10).pow(F64(decibels) / 10.0)).floor())
}

pub fn limit(show: Show, measure: Measure) -> Int {
  match measure {
    :loudness => energy_at(show.limits.loudness, show)
    :sound_jump => whole((1000.0 * F64(10).pow(F64(show.limits.sound_jump) / 10.0)).floor())
    :brightness => show.limits.brightness
    :light_jump => show.limits.light_jump
  }
}

// Returns each measure with its readings.
pub fn scan(show: Show, recordings: Recordings) -> List<(Measure, List<Int>)> {
  (heard, seen) = (sound(show, recordings), light(show))
  [
    (:loudness, heard.level),
    (:sound_jump, heard.jump),
    (:brightness, seen.level),
    (:light_jump, seen.jump),
  ]
}

pub fn sound(show: Show, recordings: Recordings) -> Readings {
  width = show.audio.rate * show.audio.channels / 100
  var mix = List.filled(show.length * width, 0)
  for cue in show.cues {
    :sound(played) = cue.action else continue
    gain = whole(65_536.0 * F64(10).pow(F64(played.level) / 20.0))
    samples = recordings.get(played.file) else panic("it was recorded")
    for i, sample in samples {
      faded = if i / width < played.fade { gain * (i / width + 1) / played.fade } else { gain }
      mix[cue.at * width + i] += (sample * faded + 32_768).floor_div(65_536)
    }
  }

  level =
    List.filled_by(show.length, at => mix[max(at - 9, 0) * width..(at + 1) * width].sum(x => x * x))
  room = energy_at(show.room, show)
  jump = List.filled_by(show.length, at => {
    var before = 0
    for tenths in 1..=min(10, at / 10) { before += level[at - 10 * tenths] }
    (level[at] * 1000).ceil_div(max(before / 10, room))
  })

  Readings { level, jump }
}

type Dimmer { output: Int, target: Int, step: Int = 0, moments_left: Int = 0 }

pub fn light(show: Show) -> Readings {
  one_lux = 4_294_967_296
  var dimmers = show.lamps.map(lamp => {
    preset = (lamp.lux * lamp.preset * one_lux).ceil_div(100)
    Dimmer { output: preset, target: preset }
  })

  var levels = List<Int>()
  for moment in -10..show.length {
    for cue in show.cues {
      if cue.at != moment { continue }
      :light(moves) = cue.action else continue
      for move in moves {
        target = (show.lamps[move.lamp].lux * move.level * one_lux).ceil_div(100)
        dimmers[move.lamp].go(target, move.fade)
      }
    }

    for edit dimmer in dimmers { dimmer.tick() }
    levels.push((dimmers.sum(dimmer => dimmer.output) + one_lux / 2) / one_lux)
  }

  jump = List.filled_by(show.length, at => {
    var widest = 0
    for before in levels[at..at + 10] { widest = max(widest, (levels[at + 10] - before).abs()) }
    widest
  })

  Readings { level: levels[10..], jump }
}

fn Dimmer.go(edit self, target: Int, fade: Int) {
  (@target, @moments_left) = (target, fade)
  if fade == 0 { @output = target } else { @step = (target - @output) / fade }
  if target > @output { @output += (target - @output) % fade }
}

fn Dimmer.tick(edit self) {
  @moments_left -= 1
  @output = if @moments_left > 0 { @output + @step } else { @target }
}
