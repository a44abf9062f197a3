// Reads a show's sounds from their files and mixes them, on all cores. Most of the time goes in
// fetching the samples from main memory, so the work is arranged to keep them in the cache.
import cores
import ./energies { Energies }
import ./library { Library }
import ./mixing { Gain, Samples }
import ./score { Fader, Passage, Score, Voice }
import ./shows { Show }
import ./timeline { Span }

// The passages are in order of time, and none is longer than `passage_moments`. For each,
// `places` has its most replayed recording and how far into that it starts, as one number.
pub type Mixer {
  library: read Library,
  pub readonly score: Score,
  pub readonly passages: List<Passage>,
  pub readonly samples_per_moment: Int,
  places: List<Int>,
}

const passage_moments = 128

pub fn Mixer.new(show: Show, library: Library) -> Mixer {
  require show.cues.all(cue => {
    cue.action is not :sound(played) or library.number_of(played.file) is not none
  })

  samples_per_moment = show.audio.samples_per_moment()
  var passages = List<Passage>(), places = List<Int>()
  (laid_out, whole_passages) = score.lay_out(show, library)
  replays = replayed_moments(laid_out.voices)
  for whole in whole_passages {
    // The cuts are at the same places in a recording each time that it's played.
    lead = most_replayed(whole, replays)
    elapsed = whole.span.start - lead.origin
    for start in whole.span.start - elapsed % passage_moments..whole.span.end by passage_moments {
      span = Span { start, end: start + passage_moments }.within(whole.span)
      passages.push(Passage { span, voices: copy whole.voices })
      places.push(lead.recording * show.length + span.start - lead.origin)
    }
  }

  Mixer { library, score: laid_out, passages, samples_per_moment, places }
}

// How many moments each recording plays for, after its first time.
fn replayed_moments(voices: [Voice]) -> List<Int> {
  var replays = List<Int>(), first_sounds = Map<Size, Size>()
  for voice in voices {
    replays.grow_to(voice.recording + 1, 0)
    first = first_sounds.get_or_insert(voice.recording, voice.sound)
    if voice.sound != first { replays[voice.recording] += voice.span.size() }
  }

  replays
}

fn most_replayed(passage: Passage, replays: [Int]) -> Voice {
  passage.voices.max_by(voice => replays[voice.recording]) else panic("a passage has a voice")
}

// All the voices' samples should fit in a core's own cache.
const bytes_per_read = 128 * 1024
const bytes_per_buffer = 512 * 1024

// Calls `visit` with each moment of a span and its samples. The voices play throughout the span.
pub inline fn Mixer.play(
  self,
  voices: [Voice],
  span: Span,
  edit buffer: List<u8>,
  visit: fn(Int, Samples),
) {
  moment_bytes = 2 * @samples_per_moment
  moments_per_read = max(min(bytes_per_read, bytes_per_buffer / voices.size) / moment_bytes, 1)
  for start in span.start..span.end by moments_per_read {
    count = min(moments_per_read, span.end - start)
    stride = count * moment_bytes
    buffer.grow_to(voices.size * stride + mixing.row_bytes, 0)
    for index, voice in voices {
      at = (start - voice.origin) * moment_bytes
      @library.read(voice.recording, at, edit buffer.chunk(index, stride))
    }

    for number in 0..count {
      samples = Samples {
        bytes: buffer,
        start: u32(number * moment_bytes),
        size: u16(moment_bytes),
        stride: u32(stride),
      }

      visit(start + number, samples)
    }
  }
}

// Shares out even a few items among the cores, since each may have many voices.
pub fn jobs_of<T: Plain>(items: [T], largest: Int) -> List<[T]> {
  items.chunks(items.size.ceil_div(2 * cores.count()).clamp(1, largest)).list()
}

const passages_per_job = 96

// Returns what `work` makes of each of these passages, with its number. Passages that play the same
// part of a recording are worked on one after another, so only the first waits for its samples.
pub fn Mixer.map_passages<R: Copy + Owned, E: Copy>(
  self,
  take numbers: List<Int>,
  work: concurrent fn(Passage, edit List<u8>) -> R fails E,
) -> List<(Int, R)> fails E {
  numbers.sort_by_int(number => @places[number])
  var results = List<(Int, R)>()
  batches = cores.map(jobs_of(numbers, passages_per_job), job => {
    var buffer = List<u8>()
    job.map(number => (number, work(@passages[number], edit buffer)))
  })

  for batch in take batches { results.append(batch) }
  results
}

// Mixes the whole show.
pub fn Mixer.mix(self, faders: [Fader]) -> Energies {
  mixed = @mix_passages(List.filled_by(@passages.size, number => number), faders)
  Energies.gather(@passages, mixed)
}

// Returns the energies of each of these passages, with its number.
pub fn Mixer.mix_passages(
  self,
  take numbers: List<Int>,
  faders: [Fader],
) -> List<(Int, List<Int>)> {
  @map_passages(numbers, (passage, edit buffer) => {
    @mix_part(passage.voices, passage.span, faders, edit buffer)
  })
}

pub fn Mixer.mix_part(
  self,
  voices: [Voice],
  span: Span,
  faders: [Fader],
  edit buffer: List<u8>,
) -> List<Int> {
  var energies = List.filled(span.size(), 0), gains = List<Gain>()
  @play(voices, span, edit buffer, (moment, samples) => {
    score.set_gains(edit gains, voices, faders, moment)
    energies[moment - span.start] = mixing.energy(samples, gains)
  })

  energies
}

// How many bytes are read to mix a span.
pub fn Mixer.bytes_in(self, span: Span) -> Int {
  numbers = score.passages_in(@passages, span)
  moments = @passages[numbers.start..numbers.end].sum(
    passage => passage.voices.size * passage.span.within(span).size()
  )
  2 * @samples_per_moment * moments
}

// A span's energies for two settings of the faders.
pub data Remix { span: Span, first: List<Int>, second: List<Int> }

// Less than this isn't worth starting the other cores for.
pub const bytes_worth_sharing = 2 << 20

// Mixes some spans with two settings of the faders, from one reading of the files. Where
// `needs_first` is false, the second setting is used for both.
pub fn Mixer.remix(
  self,
  first: [Fader],
  second: [Fader],
  spans: [Span],
  edit buffer: List<u8>,
  needs_first: pure fn(Span) -> Bool,
) -> List<Remix> {
  if spans.sum(span => @bytes_in(span)) < bytes_worth_sharing {
    return spans.map(
      span => @mix_both(if needs_first(span) { first } else { second }, second, span, edit buffer)
    )
  }

  size = spans.sum(span => span.size()).ceil_div(2 * cores.count())
  pieces = spans.flat_map(span => span.pieces(size)).map(span => (span, needs_first(span)))
  batches = cores.map(jobs_of(pieces, pieces.size), job => {
    var own = List<u8>()
    job.map(
      ((span, is_needed)) => @mix_both(
        if is_needed { first } else { second },
        second,
        span,
        edit own,
      )
    )
  })

  batches.flatten()
}

fn Mixer.mix_both(
  self,
  first: [Fader],
  second: [Fader],
  span: Span,
  edit buffer: List<u8>,
) -> Remix {
  var energies = (List.filled(span.size(), 0), List.filled(span.size(), 0))
  var gains = (List<Gain>(), List<Gain>())
  numbers = score.passages_in(@passages, span)
  for passage in @passages[numbers.start..numbers.end] {
    @play(passage.voices, passage.span.within(span), edit buffer, (moment, samples) => {
      score.set_gains(edit gains.0, passage.voices, first, moment)
      score.set_gains(edit gains.1, passage.voices, second, moment)
      energy = mixing.energy(samples, gains.0)
      energies.0[moment - span.start] = energy
      energies.1[moment - span.start] = if gains.1 == gains.0 {
        energy
      } else {
        mixing.energy(samples, gains.1)
      }
    })
  }

  Remix { span, first: energies.0, second: energies.1 }
}
