// Works out which sounds play when, and how loudly.
import ./mixing { Gain, full_gain, max_at_once }
import ./shows { Show, Sound }
import ./sound
import ./timeline { Span }

pub data Unplayable { cue: Text, reason: Text }

// A sound cue as it's played. `cue` is its place in the running order, and `recording` is its
// file's number in the library.
pub data Voice { cue: Size, recording: Size, span: Span }

// A span in which the same voices play. They're in the order of their cues.
pub data Passage { span: Span, voices: List<Voice> }

// The passages are in order of time, and leave out the silences.
pub fn passages(show: Show, voices: [Voice]) -> List<Passage> {
  var found = List<Passage>(), playing = List<Voice>()
  for number, voice in voices {
    name = show.cues[voice.cue].name
    if voice.span.end > show.length {
      fail Unplayable { cue: name, reason: "it's still playing when the show ends" }
    }

    if playing.size == max_at_once {
      fail Unplayable { cue: name, reason: "{max_at_once} sounds are already playing" }
    }

    playing.push(voice)
    next_start = voices.get(number + 1)?.span.start else show.length
    var start = voice.span.start
    while start < next_start and playing.min_by(each => each.span.end) is some(first_to_end) {
      end = min(first_to_end.span.end, next_start)
      found.push(Passage { span: Span { start, end }, voices: copy playing })
      playing.retain(each => each.span.end > end)
      start = end
    }
  }

  found
}

spec fn are_in_order(all: [Passage]) -> Bool {
  every j in 0..all.size {
    every i in 0..j { all[i].span.end <= all[j].span.start }
  }
}

pub proof fn all_in_order(all: [Passage]) {
  require every i in 1..all.size { all[i - 1].span.end <= all[i].span.start }
  claim are_in_order(all)
}

// The numbers of the passages that overlap a span.
pub fn passages_in(all: [Passage], span: Span) -> Span {
  claim 0 <= result.start and result.end <= all.size
  claim if are_in_order(all) {
    (every i in 0..all.size { (i < result.start) == (all[i].span.end <= span.start) })
      and (every i in result.start..all.size { (i < result.end) == (all[i].span.start < span.end) })
  }

  start = all.partition_point(passage => passage.span.end <= span.start)
  later = all[start..]
  Span {
    start,
    end: start + (later.find_where(passage => passage.span.start >= span.end) else later.size),
  }
}

// The voices that play in a span, in the order of their cues.
pub fn voices_in(all: [Passage], span: Span) -> List<Voice> {
  var voices = List<Voice>()
  numbers = passages_in(all, span)
  for passage in all[numbers.start..numbers.end] {
    for voice in passage.voices {
      if voices.last() is not some(last) or last.cue < voice.cue { voices.push(voice) }
    }
  }

  voices
}

// A voice rises to its gain over its first `fade` moments.
pub data Fader { gain: Gain = 0, fade: Int = 0 }

// The gain for each dB below full.
const gains_by_cut: List<Gain> = List.filled_by(1 - shows.quietest_level, cut => {
  i32(sound.from_decibels(-cut, full_gain * full_gain).isqrt())
})

pub fn Fader.of(played: Sound) -> Fader {
  Fader { gain: gains_by_cut[-played.level], fade: played.fade }
}

pub inline fn Fader.gain_after(self, elapsed: Int) -> Gain {
  if elapsed < @fade { i32(Int(@gain) * (elapsed + 1) / @fade) } else { @gain }
}

// Makes `gains` those of the voices at a moment.
pub inline fn set_gains(edit gains: List<Gain>, voices: [Voice], faders: [Fader], moment: Int) {
  gains.clear()
  for voice in voices {
    gains.push(faders[voice.cue].gain_after(moment - voice.span.start))
  }
}

// Returns a fader for each cue, which is down unless it's a sound.
pub fn faders(show: Show) -> List<Fader> {
  show.cues.map(cue => if cue.action is :sound(played) { Fader.of(played) } else { Fader {} })
}
