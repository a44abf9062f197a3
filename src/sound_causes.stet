// Finds the sound cue that's most behind a loud moment or a sudden one, by mixing each sound alone.
import cores
import ./mixer { Mixer, jobs_of }
import ./score { Fader, Voice }
import ./timeline { Span, second, tenth }

const moments_per_job = 64

// For each moment, returns the sound cue whose sound would be loudest by itself in the tenth of a
// second up to it.
pub fn loudest_cues(mixer: Mixer, faders: [Fader], moments: [Int]) -> List<Int?> {
  leading_cues(mixer, moments, (voice, window, edit buffer) => {
    energy_alone(mixer, voice, window, faders, edit buffer)
  })
}

// The same for the cue that's furthest above its own average in the second before that tenth.
pub fn most_risen_cues(mixer: Mixer, faders: [Fader], moments: [Int]) -> List<Int?> {
  leading_cues(mixer, moments, (voice, window, edit buffer) => {
    earlier = Span { start: window.start - second, end: window.start }
    latest = energy_alone(mixer, voice, window, faders, edit buffer)
    latest * (second / tenth) - energy_alone(mixer, voice, earlier, faders, edit buffer)
  })
}

// For each moment, ranks the sounds in the tenth of a second up to it. `rank` is given that span,
// and is added up over each sound's voices in it and in the second before.
fn leading_cues<E: Copy>(
  mixer: Mixer,
  moments: [Int],
  rank: concurrent fn(Voice, Span, edit List<u8>) -> Int fails E,
) -> List<Int?> fails E {
  batches = cores.map(jobs_of(moments, moments_per_job), job => {
    var buffer = List<u8>()
    job.map(
      moment => leading_cue(mixer, moment, (voice, window) => rank(voice, window, edit buffer))
    )
  })

  batches.flatten()
}

fn leading_cue<E>(mixer: Mixer, moment: Int, rank: fn(Voice, Span) -> Int fails E) -> Int? {
  window = Span { start: moment + 1 - tenth, end: moment + 1 }
  voices = score.voices_in(mixer.passages, window.with_earlier(second))
  audible = score.sounds_of(voices.filter(voice => voice.span.overlaps(window)))
  if audible is [only] { return only }
  var ranks = List.filled(audible.size, 0)
  for voice in voices {
    place = audible.partition_point(sound => sound < voice.sound)
    if audible.get(place) == voice.sound { ranks[place] += rank(voice, window) }
  }

  audible[try ranks.find_max_by(each => each)]
}

fn energy_alone(
  mixer: Mixer,
  voice: Voice,
  span: Span,
  faders: [Fader],
  edit buffer: List<u8>,
) -> Int {
  if not voice.span.overlaps(span) { return 0 }
  mixer.mix_part([voice], voice.span.within(span), faders, edit buffer).sum()
}
