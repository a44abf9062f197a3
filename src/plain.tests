// The plain scan, which the fast code is compared with. It follows README.md's words, goes one
// sample and one moment at a time, and calls none of the program's functions.
import ./fixtures { Recordings }
import ./readings { Measure, Readings }
import ./shows { Show }

pub fn whole(number: F64) -> Int { number.to_int() else panic("it's in range") }

pub fn energy_at(decibels: Int, show: Show) -> Int {
  samples = show.audio.rate * show.audio.channels / 10
  whole((F64(samples) * 32_768.0 * 32_768.0 * F64(10).pow(F64(decibels) / 10.0)).floor())
}

pub fn limit(show: Show, measure: Measure) -> Int {
  match measure {
    :loudness => energy_at(show.limits.loudness, show)
    :sound_jump => whole((1000.0 * F64(10).pow(F64(show.limits.sound_jump) / 10.0)).floor())
    :brightness => show.limits.brightness
    :light_jump => show.limits.light_jump
  }
}

// Returns each measure with its readings.
pub fn scan(show: Show, recordings: Recordings) -> List<(Measure, List<Int>)> {
  (heard, seen) = (sound(show, recordings), light(show))
  [
    (:loudness, heard.level),
    (:sound_jump, heard.jump),
    (:brightness, seen.level),
    (:light_jump, seen.jump),
  ]
}

// A sound's fade, which has taken `steps` of its steps so far.
type Knob { from: Int = 0, to: Int = 0, fade: Int = 0, steps: Int = 0 }

fn Knob.gain(self) -> Int {
  if @steps >= @fade { @to } else { @from + (@to - @from) * @steps / @fade }
}

fn Knob.turn(edit self, to: Int, fade: Int) { self = Knob { from: @gain(), to, fade } }

fn gain_at(level: Int) -> Int { whole(65_536.0 * F64(10).pow(F64(level) / 20.0)) }

// A sound's gain at each moment from its start to its end, and the level cues that turn it down.
pub data Playback { gains: List<Int> = [], turned_down_by: List<Int> = [] }

// It's empty unless the cue starts a sound.
pub fn playback(show: Show, recordings: Recordings, started: Int) -> Playback {
  :sound(played) = show.cues[started].action else return Playback {}
  samples = recordings.get(played.file) else panic("it was recorded")
  var found = Playback {}, knob = Knob { to: gain_at(played.level), fade: played.fade }
  var moment: Int = show.cues[started].at, next = started + 1
  var end = moment + samples.size.ceil_div(show.audio.rate * show.audio.channels / 100)
  loop {
    while show.cues.get(next) is some(cue) and cue.at == moment {
      if cue.action is :level(change) and change.sound == started {
        if gain_at(change.level) < knob.gain() { found.turned_down_by.push(next) }
        knob.turn(gain_at(change.level), change.fade)
      } else if cue.action is :stop(stop) and stop.sound == started {
        knob.turn(0, stop.fade)
        end = min(end, moment + stop.fade)
      }

      next += 1
    }

    if moment == end { return found }
    knob.steps += 1
    found.gains.push(knob.gain())
    moment += 1
  }
}

pub fn sound(show: Show, recordings: Recordings) -> Readings {
  some_sounds(show, recordings, _ => true)
}

// The readings if only one cue's sound were heard.
pub fn solo(show: Show, recordings: Recordings, started: Int) -> Readings {
  some_sounds(show, recordings, cue => cue == started)
}

fn some_sounds(show: Show, recordings: Recordings, is_heard: fn(Int) -> Bool) -> Readings {
  width = show.audio.rate * show.audio.channels / 100
  var mix = List.filled(show.length * width, 0)
  for number, cue in show.cues {
    :sound(played) = cue.action else continue
    if not is_heard(number) { continue }
    gains = playback(show, recordings, number).gains
    samples = recordings.get(played.file) else panic("it was recorded")
    for i, sample in samples.first_items(gains.size * width) {
      mix[cue.at * width + i] += (sample * gains[i / width] + 32_768).floor_div(65_536)
    }
  }

  level =
    List.filled_by(show.length, at => mix[max(at - 9, 0) * width..(at + 1) * width].sum(x => x * x))
  room = energy_at(show.room, show)
  jump = List.filled_by(show.length, at => {
    var before = 0
    for tenths in 1..=min(10, at / 10) { before += level[at - 10 * tenths] }
    (level[at] * 1000).ceil_div(max(before / 10, room))
  })

  Readings { level, jump }
}

// A lamp's fade, in millionths of a lux, which has taken `steps` of its steps so far.
type Dimmer { from: Int = 0, to: Int, fade: Int = 0, steps: Int = 0 }

const one_lux = 1_000_000

pub fn light(show: Show) -> Readings {
  var dimmers = show.lamps.map(lamp => Dimmer { to: lamp.lux * lamp.preset * one_lux / 100 })
  var levels = List<Int>()
  for moment in -10..show.length {
    for cue in show.cues {
      if cue.at != moment { continue }
      :light(moves) = cue.action else continue
      for move in moves {
        dimmers[move.lamp].go(show.lamps[move.lamp].lux * move.level * one_lux / 100, move.fade)
      }
    }

    var sum = i128(one_lux / 2), parts = i128(1)
    for edit dimmer in dimmers {
      dimmer.steps += 1
      (numerator, denominator) = dimmer.output()
      (sum, parts) = (sum * denominator + numerator * parts, parts * denominator)
    }

    levels.push(Int(sum / (parts * one_lux)))
  }

  jump = List.filled_by(show.length, at => {
    var widest = 0
    for before in levels[at..at + 10] { widest = max(widest, (levels[at + 10] - before).abs()) }
    widest
  })

  Readings { level: levels[10..], jump }
}

// Returns an exact fraction.
fn Dimmer.output(self) -> (i128, i128) {
  if @steps >= @fade { return (i128(@to), 1) }
  (i128(@from) * (@fade - @steps) + i128(@to) * @steps, i128(@fade))
}

fn Dimmer.go(edit self, to: Int, fade: Int) {
  (numerator, denominator) = @output()
  self = Dimmer { from: Int((numerator + denominator - 1) / denominator), to, fade }
}
