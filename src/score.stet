// Works out which sounds play when, and how loudly.
import ./library { Library }
import ./mixing { Gain, full_gain, max_at_once }
import ./plain_gain
import ./shows { Action, Cue, Show, SoundLevel }
import ./sound
import ./timeline { Span }

pub data Unplayable { cue: Text, reason: Text }

// The part of a sound that one cue rules, until the sound's `next` cue or its end. That may be no
// time at all. `sound` is the cue that started it, and all three are places in the running order.
// `recording` is its file's number in the library, and `origin` is when the file began to play.
pub data Voice {
  cue: Size,
  sound: Size,
  next: Size? = none,
  recording: Size,
  origin: Int,
  span: Span,
}

// For each sound cue, `crowds` has the most sounds that play together while its own does.
pub type Score { pub readonly voices: List<Voice>, crowds: List<Int> }

// Returns a show's score, and the passages in which its voices play.
pub fn lay_out(show: Show, library: Library) -> (Score, List<Passage>) {
  voices = voices_of(show, library)
  all = passages(show, voices)
  var crowds = List.filled(show.cues.size, 0)
  for passage in all {
    for voice in passage.voices {
      crowds[voice.sound] = max(crowds[voice.sound], passage.voices.size)
    }
  }

  (Score { voices, crowds }, all)
}

pub fn Score.voice_of(self, cue: Int) -> Voice {
  @voices[@voices.partition_point(voice => voice.cue < cue)]
}

// The most sounds that play together while a cue's sound does.
pub fn Score.most_at_once(self, cue: Int) -> Int { @crowds[@voice_of(cue).sound] }

// Returns a voice for each cue that's for a sound, in their order.
fn voices_of(show: Show, library: Library) -> List<Voice> {
  var voices = List<Voice>(), latest = List.filled(show.cues.size, 0)
  for index, cue in show.cues {
    sound = show.sound_of(index) else continue
    voice = if cue.action is :sound(played) {
      recording = library.number_of(played.file) else panic("every sound is in the library")
      length = library.size_of(recording).ceil_div(2 * show.audio.samples_per_moment())
      span = Span { start: cue.at, end: cue.at + length }
      Voice { cue: index, sound, recording, origin: cue.at, span }
    } else {
      voices[latest[sound]].hand_over(show, index)
    }

    latest[sound] = voices.size
    voices.push(voice)
  }

  voices
}

// Hands the rest of a sound to a later cue, and returns that cue's voice.
fn Voice.hand_over(edit self, show: Show, cue: Size) -> Voice {
  Cue { at, name, action, .. } = show.cues[cue]
  if @span.end <= at {
    fail Unplayable { cue: name, reason: "{show.cues[@sound].name} has already ended" }
  }

  rest = Span { ..@span, start: at }
  span = if action is :stop(stop) { rest.until(at + stop.fade) } else { rest }
  (@span, @next) = (@span.until(at), cue)
  Voice { ..self, cue, next: none, span }
}

// A span in which the same voices play. They're in the order of their cues.
pub data Passage { span: Span, voices: List<Voice> }

// The passages are in order of time, and leave out the silences.
fn passages(show: Show, voices: [Voice]) -> List<Passage> {
  var found = List<Passage>(), playing = List<Voice>()
  heard = voices.filter(voice => voice.span.size() > 0)
  for number, voice in heard {
    name = show.cues[voice.sound].name
    if voice.span.end > show.length {
      fail Unplayable { cue: name, reason: "it's still playing when the show ends" }
    }

    if playing.size == max_at_once {
      fail Unplayable { cue: name, reason: "{max_at_once} sounds are already playing" }
    }

    playing.push(voice)
    next_start = heard.get(number + 1)?.span.start else show.length
    var start = voice.span.start
    while start < next_start and playing.min_by(each => each.span.end) is some(first_to_end) {
      end = min(first_to_end.span.end, next_start)
      found.push(Passage { span: Span { start, end }, voices: copy playing })
      playing.retain(each => each.span.end > end)
      start = end
    }
  }

  found
}

spec fn are_in_order(all: [Passage]) -> Bool {
  every j in 0..all.size {
    every i in 0..j { all[i].span.end <= all[j].span.start }
  }
}

pub proof fn all_in_order(all: [Passage]) {
  require every i in 1..all.size { all[i - 1].span.end <= all[i].span.start }
  claim are_in_order(all)
}

// The numbers of the passages that overlap a span.
pub fn passages_in(all: [Passage], span: Span) -> Span {
  claim 0 <= result.start and result.end <= all.size
  claim if are_in_order(all) {
    (every i in 0..all.size { (i < result.start) == (all[i].span.end <= span.start) })
      and (every i in result.start..all.size { (i < result.end) == (all[i].span.start < span.end) })
  }

  start = all.partition_point(passage => passage.span.end <= span.start)
  later = all[start..]
  Span {
    start,
    end: start + (later.find_where(passage => passage.span.start >= span.end) else later.size),
  }
}

// The voices that play in a span, in the order of their cues.
pub fn voices_in(all: [Passage], span: Span) -> List<Voice> {
  var voices = List<Voice>()
  numbers = passages_in(all, span)
  for passage in all[numbers.start..numbers.end] {
    for voice in passage.voices {
      if voices.last() is not some(last) or last.cue < voice.cue { voices.push(voice) }
    }
  }

  voices
}

// The cues that started these voices' sounds, in order.
pub fn sounds_of(voices: [Voice]) -> List<Size> {
  var sounds = voices.map(voice => voice.sound)
  sounds.sort()
  sounds.dedup()
  sounds
}

// A voice moves to its gain over its first `fade` moments, `from` where its sound had got to.
pub data Fader { from: Gain = 0, gain: Gain = 0, fade: Int = 0 }

// The gain for each dB below full.
const gains_by_cut: List<Gain> = List.filled_by(1 - shows.quietest_level, cut => {
  i32(sound.from_decibels(-cut, full_gain * full_gain).isqrt())
})

pub fn gain_of(level: SoundLevel) -> Gain { gains_by_cut[-level] }

pub proof fn lower_levels_have_lower_gains() {
  claim every low: SoundLevel {
    every high: SoundLevel {
      if low <= high { gain_of(low) <= gain_of(high) }
    }
  }
}

// The fader for a cue that finds its sound at the gain `from`.
pub fn Fader.of(action: Action, from: Gain) -> Fader {
  match action {
    :sound(played) => Fader { from, gain: gain_of(played.level), fade: played.fade }
    :level(change) => Fader { from, gain: gain_of(change.level), fade: change.fade }
    :stop(stop) => Fader { from, fade: stop.fade }
    :scene | :light(_) => Fader {}
  }
}

pub inline fn Fader.highest(self) -> Gain { max(@from, @gain) }

pub fn Fader.turns_down(self) -> Bool { @gain < @from }

pub inline fn Fader.gain_after(self, elapsed: Int) -> Gain { @gain_at_step(elapsed + 1) }

// A fade takes its first step at its cue's own moment.
pub inline fn Fader.gain_at_step(self, step: Int) -> Gain {
  claim if step >= 0 { result == plain_gain.faded(@from, @gain, @fade, step) }

  if step < @fade { i32(@from + (Int(@gain) - @from) * step / @fade) } else { @gain }
}

// Makes `gains` those of the voices at a moment.
pub inline fn set_gains(edit gains: List<Gain>, voices: [Voice], faders: [Fader], moment: Int) {
  gains.clear()
  for voice in voices {
    gains.push(faders[voice.cue].gain_after(moment - voice.span.start))
  }
}

// Returns a fader for each cue, which is down unless it's for a sound.
pub fn faders(show: Show) -> List<Fader> {
  claim result.size == show.cues.size
  claim if show.is_in_order() {
    every i in 0..result.size { result[i].is_of(show, i) }
  }

  var found = List<Fader>(), latest = List<Size?>.filled(show.cues.size, none)
  for index, cue in show.cues {
    invariant every started in 0..latest.size { is_latest(show, started, index, latest[started]) }

    var from: Gain = 0
    if show.sound_of(index) is some(started)
        and replace(edit latest[started], index) is some(previous) {
      from = found[previous].gain_at_step(cue.at - show.cues[previous].at)
    }

    found.push(Fader.of(cue.action, from))
  }

  found
}

// Changes a cue's fader, and so where its sound's later cues take over from.
pub fn Score.set_fader(self, edit faders: [Fader], cue: Int, fader: Fader) {
  faders[cue] = fader
  var voice = @voice_of(cue)
  while voice.next is some(next) {
    from = faders[voice.cue].gain_at_step(voice.span.size())
    if from == faders[next].from { break }
    faders[next].from = from
    voice = @voice_of(next)
  }
}

// The span in which a cue's level affects its sound, which is until a later fade gets all the way
// to its own. That fade is taken to last for at least `least_fade`.
pub fn Score.effect_of(self, faders: [Fader], cue: Int, least_fade: Int = 0) -> Span {
  var voice = @voice_of(cue), span = voice.span
  while voice.next is some(next) {
    voice = @voice_of(next)
    span.end = voice.span.end
    fade = faders[next].fade
    if fade <= voice.span.size() { return span.until(voice.span.start + max(fade, least_fade)) }
  }

  span
}

// It has the cue's gain and fade, and starts from where the cues above have got the sound to.
pub spec fn Fader.is_of(self, show: Show, index: Int) -> Bool {
  cue = show.cues.get(index) else return false
  @gain == plain_gain.target(cue.action)
    and @fade == plain_gain.fade_of(cue.action)
    and every started in 0..show.cues.size {
      if plain_gain.is_for(show, index, started) {
        @from == plain_gain.gain(show, started, index, cue.at - 1)
      }
    }
}

// Of the first `count` cues, this one rules the sound.
spec fn is_latest(show: Show, started: Int, count: Int, latest: Size?) -> Bool {
  cue = latest else return every moment: Int { plain_gain.gain(show, started, count, moment) == 0 }
  cue < count and plain_gain.is_for(show, cue, started) and every moment: Int {
    plain_gain.gain(show, started, count, moment) == plain_gain.gain(show, started, cue + 1, moment)
  }
}
