// Estimates the sound's levels for any setting of the faders, without reading the files again.
import parallel
import ./bounds { Scale, Tolerance, lanes, larger }
import ./mixer { Energies, Mixer }
import ./mixing { Gain, full_gain }
import ./products { pair_count, pair_number }
import ./score { Fader, Passage }
import ./shows { Show }
import ./sound { history }
import ./timeline { Span, second, tenth }

// For each pair of a passage's voices in turn, `products` has an item for each moment. It's empty
// if there's no room for them, and the passage is then mixed whenever it's needed.
data Table { products: List<F32> = [], tolerance: Tolerance = Tolerance {} }

// There's a table for each passage. No fader may be raised above the level that it was written at.
pub type Sketch { passages: [Passage], tables: List<Table>, tolerances: List<Tolerance> }

// Each of the `tolerances` is for rows that begin in one block.
const block_moments = 32

// The number of products goes with the square of the number of voices, so a long crowded show can't
// have them all. This many take 256 MB.
const usual_room = 64 << 20

// Mixes the show as written, and makes its sketch in the same pass over the files.
pub fn make(show: Show, mixer: Mixer, room: Int = usual_room) -> (Energies, Sketch) {
  (faders, crowd) = (score.faders(show), largest_crowd(mixer.passages, room))
  numbers = List.filled_by(mixer.passages.size, number => number)
  studied = mixer.map_passages(numbers, (passage, edit buffer) => {
    if passage.voices.size <= crowd { return study(mixer, passage, faders, edit buffer) }
    (mixer.mix_part(passage.voices, passage.span, faders, edit buffer), Table {})
  })

  var by_passage = List.filled(studied.size, List<Int>())
  var tables = List.filled(studied.size, Table {})
  var tolerances = List.filled(show.length.ceil_div(block_moments), Tolerance {})
  for (number, (energies, table)) in take studied {
    span = mixer.passages[number].span
    blocks = max(span.start - lanes, 0) / block_moments
    for edit each in tolerances.first_items(
      (span.end + history).ceil_div(block_moments)
    )[blocks..] {
      each.fixed = larger(each.fixed, table.tolerance.fixed)
      each.per_root = larger(each.per_root, table.tolerance.per_root)
    }

    (by_passage[number], tables[number]) = (energies, table)
  }

  (Energies { by_passage }, Sketch { passages: mixer.passages, tables, tolerances })
}

// The most voices that a passage can have, if all such passages' products are to fit in `room`.
fn largest_crowd(passages: [Passage], room: Int) -> Int {
  var needed = List<Int>(), room_left = room
  for passage in passages {
    needed.grow_to(passage.voices.size + 1, 0)
    needed[passage.voices.size] += pair_count(passage.voices.size) * passage.span.size()
  }

  for crowd, count in needed {
    if count > room_left { return crowd - 1 }
    room_left -= count
  }

  needed.size
}

fn study(
  mixer: Mixer,
  passage: Passage,
  faders: [Fader],
  edit buffer: List<u8>,
) -> (List<Int>, Table) {
  Passage { span, voices } = passage
  var energies = List.filled(span.size(), 0), gains = List<Gain>()
  var table = List.filled(pair_count(voices.size) * span.size(), F32(0))
  mixer.play(voices, span, edit buffer, (moment, samples) => {
    score.set_gains(edit gains, voices, faders, moment)
    energies[moment - span.start] = mixing.energy(samples, gains)
    products.write(samples, voices.size, edit table[moment - span.start..], span.size())
  })

  tolerance = tolerance_of(passage, table, faders, mixer.samples_per_moment)
  (energies, Table { products: table, tolerance })
}

// An estimate is off for two reasons.
// - The mixer rounds each voice's sample by up to a half. That moves the square root of a level by
//   at most `rounding`.
// - Each float is rounded by a share of its size. The terms may cancel, so that's taken as a share
//   of the energy that the voices would have in unison.
fn tolerance_of(
  passage: Passage,
  table: [F32],
  faders: [Fader],
  samples_per_moment: Int,
) -> Tolerance {
  crowd = passage.voices.size
  rounding = F64(crowd) / 2.0 * F64(tenth * samples_per_moment).sqrt()
  var unison = 0.0
  for index, voice in passage.voices {
    loudest = highest(table.chunk(pair_number(index, index), passage.span.size()))
    unison += F64(faders[voice.cue].gain) / F64(full_gain)
      * (F64(loudest) + F64(2 * (samples_per_moment + mixing.lanes))).sqrt()
  }

  roundings = products.roundings(samples_per_moment) + pair_count(crowd) + 2 + tenth
  float_error = F64(roundings) * F64(F32.epsilon()) / 2.0 * F64(tenth) * unison * unison

  // The spare 1% is for the rounding of errors themselves, and the 1 for that of a baseline.
  Tolerance {
    fixed: F32(1.01 * (float_error + rounding * rounding) + 1.0),
    per_root: F32(1.01 * 2.0 * rounding),
  }
}

fn highest(values: [F32]) -> F32 {
  var top = F32(0)
  for value in values { top = larger(value, top) }
  top
}

// The tolerance for a row of moments that begins with this one.
pub inline fn Sketch.tolerance_at(self, moment: Int) -> Tolerance {
  @tolerances[moment / block_moments]
}

// The energies of the passages with no products, by their numbers.
pub type Crowds = Map<Int, List<Int>>

// Mixes those passages that a span's readings depend on, and that have no products.
pub fn Sketch.mix_crowds(self, mixer: Mixer, faders: [Fader], span: Span) -> Crowds {
  near = score.passages_in(@passages, span.with_earlier(history))
  var numbers = List<Int>()
  for number in near.start..near.end {
    if @tables[number].products.is_empty() { numbers.push(number) }
  }

  if numbers.is_empty() { return Map() }
  Map.of_pairs(mixer.map_passages(numbers, (passage, edit buffer) => {
    mixer.mix_part(passage.voices, passage.span, faders, edit buffer)
  }))
}

// Estimates a span's levels, in the form that `bounds` takes.
pub fn Sketch.levels(self, faders: [Fader], crowds: Crowds, span: Span) -> List<F32> {
  needed = span.with_earlier(history - 1)
  var levels = List.filled(needed.size() + 2 * lanes, F32(0)), gains = List<F32>()
  numbers = score.passages_in(@passages, needed)
  for number in numbers.start..numbers.end {
    passage = @passages[number]
    part = passage.span.within(needed)
    edit energies = levels[part.start - needed.start..part.end - needed.start]
    table = @tables[number].products
    if table.is_empty() {
      mixed = crowds.get(number) else panic("the crowds were mixed")
      for i in 0..energies.size {
        energies[i] = F32(mixed[part.start - passage.span.start + i])
      }
    } else {
      estimate(passage, table, faders, part.start, edit energies, edit gains)
    }
  }

  sum_tenths(edit levels)
  levels.truncate(second + span.size() + lanes)
  levels
}

// Adds a passage's energies from the moment `start`. `gains` is scratch space.
simd fn estimate(
  passage: Passage,
  table: [F32],
  faders: [Fader],
  start: Int,
  edit energies: [F32],
  edit gains: List<F32>,
) {
  size = energies.size
  is_steady = passage.voices.all(voice => start - voice.span.start >= faders[voice.cue].fade)
  gains.clear()
  for voice in passage.voices {
    (fader, elapsed) = (faders[voice.cue], start - voice.span.start)
    fading = (fader.fade - elapsed).clamp(0, size)
    for i in 0..fading {
      gains.push(F32(fader.gain_after(elapsed + i)) / F32(full_gain))
    }

    gains.grow_by(if is_steady { 1 } else { size - fading }, F32(fader.gain) / F32(full_gain))
  }

  var at = start - passage.span.start
  for a in 0..passage.voices.size {
    for b in 0..=a {
      (row, times) = (table[at..at + size], if a == b { F32(1) } else { F32(2) })
      if is_steady {
        weight = times * gains[a] * gains[b]
        for i in 0..size { energies[i] += weight * row[i] }
      } else {
        (gains_a, gains_b) = (gains.chunk(a, size), gains.chunk(b, size))
        for i in 0..size { energies[i] += times * gains_a[i] * gains_b[i] * row[i] }
      }

      at += passage.span.size()
    }
  }
}

// Replaces each energy with the sum of the tenth of a second that it begins, bar the last few.
simd fn sum_tenths(edit energies: [F32]) {
  var at: Size = 0
  while at + lanes + tenth - 1 <= energies.size {
    var sums = [F32(0); lanes]
    for later in 0..tenth {
      for k in 0..lanes { sums[k] += energies[at + later + k] }
    }

    for k in 0..lanes { energies[at + k] = sums[k] }
    at += lanes
  }
}

// Bounds on the highest readings in a span.
data Summit { span: Span, least_level: F32, most_level: F32, least_jump: F32, most_jump: F32 }

const summit_moments = 128
const moments_per_job = 32 * summit_moments

// Returns the spans that could have a peak, or a reading over a limit, in a revision of the show.
pub fn Sketch.spans_to_measure(self, mixer: Mixer, show: Show) -> List<Span> {
  (faders, scale) = (score.faders(show), Scale.of(show))
  whole = Span { start: 0, end: show.length }
  crowds = @mix_crowds(mixer, faders, whole)
  summits = parallel
    .map(whole.pieces(moments_per_job), job => {
      levels = @levels(faders, crowds, job)
      job.pieces(summit_moments).map(span => @summit(levels[span.start - job.start..], span, scale))
    })
    .flatten()

  level = min(scale.level, highest(summits.map(summit => summit.least_level)))
  jump = min(scale.jump, highest(summits.map(summit => summit.least_jump)))
  summits
    .filter(summit => summit.most_level >= level or summit.most_jump >= jump)
    .map(summit => summit.span)
}

simd fn Sketch.summit(self, levels: [F32], span: Span, scale: Scale) -> Summit {
  var tops = [[F32(0); lanes]; 4]
  for at in 0..span.size() by lanes {
    found = bounds.of_row(levels, at, @tolerance_at(span.start + at), scale)
    (rows, count) =
      ([found.level.low, found.level.high, found.jump.low, found.jump.high], i32(span.size() - at))
    for r in 0..4 {
      for k in 0..lanes {
        tops[r][k] = larger(if i32(k) < count { rows[r][k] } else { 0.0 }, tops[r][k])
      }
    }
  }

  Summit {
    span,
    least_level: highest(tops[0]),
    most_level: highest(tops[1]),
    least_jump: highest(tops[2]),
    most_jump: highest(tops[3]),
  }
}
