// Estimates the sound's levels for any setting of the faders, without reading the files again.
import parallel
import ./bounds { Row, Scale, Shift, Tolerance, lanes, larger, smaller }
import ./energies { Energies }
import ./mixer { Mixer }
import ./mixing { Gain, full_gain }
import ./products { pair_count, pair_number }
import ./score { Fader, Passage, Voice }
import ./shows { Show }
import ./sound { history }
import ./sound_causes
import ./timeline { Span, second, tenth }

// For each pair of a passage's voices in turn, `products` has an item for each moment. It's empty
// while there's no room for them, and the passage is then mixed whenever it's needed.
// `loudest` has a bound on the square root of each voice's own level, at full gain.
data Table {
  products: List<F32> = [],
  loudest: List<F32> = [],
  tolerance: Tolerance = Tolerance {},
}

// There's a table for each passage. No fader may be raised above the level that it was written at.
// The tables nearest to the `focus` have products, as far as there's `room`.
pub type Sketch {
  passages: [Passage],
  tables: List<Table>,
  tolerances: List<Tolerance>,
  room: Int,
  focus: Span,
}

// Each of the `tolerances` is for rows that begin in one block.
const block_moments = 32

// The number of products goes with the square of the number of voices, so a long crowded show can't
// have them all at once. This many take 256 MB.
pub const usual_room = 64 << 20

// Mixes the show as written, and makes its sketch in the same pass over the files.
pub fn make(show: Show, mixer: Mixer, room: Int = usual_room) -> (Energies, Sketch) {
  (passages, faders) = (mixer.passages[..], score.faders(show))
  var sketch = Sketch {
    passages,
    tables: List.filled(passages.size, Table {}),
    tolerances: List.filled(show.length.ceil_div(block_moments), Tolerance {}),
    room,
    focus: Span { start: 0, end: show.length },
  }

  (fitting, others) = sketch.share_room()
  var mixed = sketch.add_tables(mixer, faders, fitting)
  mixed.append(mixer.mix_passages(others, faders))
  (Energies.gather(passages, mixed), sketch)
}

// Returns the numbers of the passages whose products fit, and those of the rest. Within the focus,
// the least crowded come first.
fn Sketch.share_room(self) -> (List<Int>, List<Int>) {
  var numbers = List.filled_by(@passages.size, number => number), needed = 0, count = 0
  numbers.sort_by_int(number => @passages[number].voices.size)
  numbers.sort_by_int(number => {
    span = @passages[number].span
    max(max(span.start, @focus.start) - min(span.end, @focus.end), -1)
  })

  for number in numbers {
    needed += pair_count(@passages[number].voices.size) * @passages[number].span.size()
    if needed > @room { break }
    count += 1
  }

  others = numbers.split_off(count)
  (numbers, others)
}

// Returns these passages' energies, by their numbers. The faders have to be as written.
fn Sketch.add_tables(
  edit self,
  mixer: Mixer,
  faders: [Fader],
  take numbers: List<Int>,
) -> List<(Int, List<Int>)> {
  var mixed = List<(Int, List<Int>)>()
  studied = mixer.map_passages(numbers, (passage, edit buffer) => {
    study(mixer, passage, faders, edit buffer)
  })

  for (number, (energies, table)) in take studied {
    span = @passages[number].span
    blocks = max(span.start - lanes, 0) / block_moments
    for edit each in @tolerances.first_items(
      (span.end + history).ceil_div(block_moments)
    )[blocks..] {
      each.fixed = larger(each.fixed, table.tolerance.fixed)
      each.per_root = larger(each.per_root, table.tolerance.per_root)
    }

    @tables[number] = table
    mixed.push((number, energies))
  }

  mixed
}

// Whether a span lacks products that it could be given, and that would be less to read than the
// samples are.
pub fn Sketch.should_focus_on(self, mixer: Mixer, span: Span) -> Bool {
  numbers = score.passages_in(@passages, span)
  span != @focus and any number in numbers.start..numbers.end {
    @tables[number].products.is_empty() and @passages[number].voices.size < mixer.samples_per_moment
  }
}

// Gives the room to the passages in a span and around it.
pub fn Sketch.focus_on(edit self, show: Show, mixer: Mixer, span: Span) {
  @focus = span
  (fitting, others) = @share_room()
  for number in others { @tables[number] = Table {} }
  missing = fitting.filter(number => @tables[number].products.is_empty())
  _ = @add_tables(mixer, score.faders(show), missing)
}

fn study(
  mixer: Mixer,
  passage: Passage,
  faders: [Fader],
  edit buffer: List<u8>,
) -> (List<Int>, Table) {
  Passage { span, voices } = passage
  var energies = List.filled(span.size(), 0), gains = List<Gain>()
  var table = List.filled(pair_count(voices.size) * span.size() + lanes, F32(0))
  mixer.play(voices, span, edit buffer, (moment, samples) => {
    score.set_gains(edit gains, voices, faders, moment)
    energies[moment - span.start] = mixing.energy(samples, gains)
    products.write(samples, voices.size, edit table[moment - span.start..], span.size())
  })

  loudest = List.filled_by(voices.size, index => {
    energy = highest(table.chunk(pair_number(index, index), span.size()))
    (spare * F32(tenth) * (energy + F32(mixer.samples_per_moment))).sqrt()
  })

  tolerance = tolerance_of(voices, loudest, faders, mixer.samples_per_moment)
  (energies, Table { products: table, loudest, tolerance })
}

// Errors are overstated by this factor, to cover their own rounding.
const spare: F32 = 1.01

// The mixer rounds a voice's samples by up to a half, which can move a level's square root this
// far.
fn rounding_per_voice(samples_per_moment: Int) -> F32 {
  spare * F32(tenth * samples_per_moment).sqrt() / 2.0
}

// Besides the mixer's rounding, each float is rounded by a share of its size. The terms may cancel,
// so that's taken as a share of the level that the voices would have in unison.
fn tolerance_of(
  voices: [Voice],
  loudest: [F32],
  faders: [Fader],
  samples_per_moment: Int,
) -> Tolerance {
  rounding = F32(voices.size) * rounding_per_voice(samples_per_moment)
  var unison = F32(0)
  for index, voice in voices {
    unison += share_of(faders[voice.cue].highest()) * loudest[index]
  }

  roundings = products.roundings(samples_per_moment) + pair_count(voices.size) + 2 + tenth
  float_error = spare * F32(roundings) * F32.epsilon() / 2.0 * unison * unison

  // The 1 is because a baseline is rounded down.
  Tolerance { fixed: float_error + rounding * rounding + 1.0, per_root: 2.0 * rounding }
}

inline fn share_of(gain: Gain) -> F32 { F32(gain) * (1.0 / F32(full_gain)) }

fn highest(values: [F32]) -> F32 {
  var top = F32(0)
  for value in values { top = larger(value, top) }
  top
}

// Bounds what it does to the mix to move one cue's fader. The fades that take over from it move by
// no more than it does.
pub fn Sketch.shift(self, mixer: Mixer, faders: [Fader], cue: Int, now: Fader) -> Shift {
  (was, started) = (faders[cue], mixer.score.voice_of(cue).sound)
  var loudest = F32(0)
  numbers = score.passages_in(@passages, mixer.score.effect_of(faders, cue))
  for number in numbers.start..numbers.end {
    index = @passages[number].voices.find_where(voice => voice.sound == started) else continue
    if @tables[number].loudest.get(index) is some(own) { loudest = larger(loudest, own) }
  }

  (lower, higher) = (min(was.gain, now.gain), max(was.gain, now.gain))

  // Each step of a fade is rounded, which can add one to the difference.
  gain = if was.fade == now.fade { min(higher - lower + 1, higher) } else { max(higher, was.from) }
  Shift { size: share_of(gain) * loudest, rounding: rounding_per_voice(mixer.samples_per_moment) }
}

// The tolerance for a row of moments that begins with this one.
pub inline fn Sketch.tolerance_at(self, moment: Int) -> Tolerance {
  @tolerances[moment / block_moments]
}

// The energies of the passages with no products, by their numbers.
pub type Crowds = Map<Int, List<Int>>

// Mixes those passages that a span's readings depend on, and that have no products.
pub fn Sketch.mix_crowds(self, mixer: Mixer, faders: [Fader], span: Span) -> Crowds {
  near = score.passages_in(@passages, span.with_earlier(history))
  var numbers = List<Int>()
  for number in near.start..near.end {
    if @tables[number].products.is_empty() { numbers.push(number) }
  }

  if numbers.is_empty() { return Map() }
  Map.of_pairs(mixer.mix_passages(numbers, faders))
}

// Makes `levels` the estimates for a span, in the form that `bounds` takes.
pub fn Sketch.estimate(self, faders: [Fader], crowds: Crowds, span: Span, edit levels: List<F32>) {
  needed = span.with_earlier(history - 1)
  levels.clear()
  levels.grow_to(needed.size() + 2 * lanes, 0.0)
  var scratch = List<F32>()
  numbers = score.passages_in(@passages, needed)
  for number in numbers.start..numbers.end {
    (passage, table) = (@passages[number], @tables[number].products[..])
    part = passage.span.within(needed)
    edit energies = levels[part.start - needed.start..]
    if table.is_empty() {
      mixed = crowds.get(number) else panic("the crowds were mixed")
      for i in 0..part.size() {
        energies[i] = F32(mixed[part.start - passage.span.start + i])
      }
    } else if passage.voices.all(voice => part.start - voice.span.start >= faders[voice.cue].fade) {
      write_steady(passage, table, faders, part, edit energies, edit scratch)
    } else {
      write_fading(passage, table, faders, part, edit energies)
    }
  }

  sum_tenths(edit levels)
}

// Writes the energies of part of a passage in which nothing fades, and up to a row of zeros after.
simd fn write_steady(
  passage: Passage,
  table: [F32],
  faders: [Fader],
  part: Span,
  edit energies: [F32],
  edit weights: List<F32>,
) {
  weights.clear()
  for a, voice in passage.voices {
    share = share_of(faders[voice.cue].gain)
    for other in passage.voices[..a] {
      weights.push(2.0 * share * share_of(faders[other.cue].gain))
    }

    weights.push(share * share)
  }

  // The rows are too short for the processor to see the pattern in time.
  stride = u16(passage.span.size())
  for pair in 0..weights.size {
    first = pair * stride + part.start - passage.span.start
    for at in first..first + part.size() by lanes { table.prefetch(at) }
  }

  for offset in 0..part.size() by lanes {
    var sums = [F32(0); lanes], at = part.start - passage.span.start + offset
    for weight in weights {
      row = table[at..at + lanes]
      for k in 0..lanes { sums[k] += weight * row[k] }
      at += stride
    }

    write_row(sums, i32(part.size() - offset), edit energies[offset..offset + lanes])
  }
}

// The same for a part in which some gains change from moment to moment.
simd fn write_fading(
  passage: Passage,
  table: [F32],
  faders: [Fader],
  part: Span,
  edit energies: [F32],
) {
  var shares = List.filled(passage.voices.size, [F32(0); lanes])
  stride = u16(passage.span.size())
  for offset in 0..part.size() by lanes {
    var sums = [F32(0); lanes], at = part.start - passage.span.start + offset
    for a, voice in passage.voices {
      var with_others = [F32(0); lanes]
      for other in shares[..a] {
        row = table[at..at + lanes]
        for k in 0..lanes { with_others[k] += other[k] * row[k] }
        at += stride
      }

      own = shares_from(faders[voice.cue], part.start + offset - voice.span.start)
      row = table[at..at + lanes]
      for k in 0..lanes { sums[k] += own[k] * (own[k] * row[k] + 2.0 * with_others[k]) }
      shares[a] = own
      at += stride
    }

    write_row(sums, i32(part.size() - offset), edit energies[offset..offset + lanes])
  }
}

// `Fader.gain_after` for a row of moments. The numbers are small enough for floats to be exact.
inline fn shares_from(fader: Fader, elapsed: Int) -> Row {
  var shares = [share_of(fader.gain); lanes]
  if elapsed >= fader.fade { return shares }
  (from, first, fade) = (F64(fader.from), F64(elapsed + 1), F64(fader.fade))
  (low, high) = (share_of(min(fader.from, fader.gain)), share_of(fader.highest()))
  rise = F64(fader.gain) - from
  for k in 0..lanes {
    moving = F32(from + (rise * (first + F64(k)) / fade).trunc())
    shares[k] = larger(smaller(moving * (1.0 / F32(full_gain)), high), low)
  }

  shares
}

inline fn write_row(sums: Row, count: i32, edit energies: [F32]) {
  require energies.size == lanes

  for k in 0..lanes {
    energies[k] = if i32(k) < count { sums[k] } else { 0.0 }
  }
}

// Replaces each energy with the sum of the tenth of a second that it begins, bar the last few.
simd fn sum_tenths(edit energies: [F32]) {
  var at: Size = 0
  while at + lanes + tenth - 1 <= energies.size {
    var sums = [F32(0); lanes]
    for later in 0..tenth {
      for k in 0..lanes { sums[k] += energies[at + later + k] }
    }

    for k in 0..lanes { energies[at + k] = sums[k] }
    at += lanes
  }
}

// Gives the same answers as `sound_causes.loudest_cues`, which it only asks about the close calls.
pub fn Sketch.loudest_cues(self, mixer: Mixer, faders: [Fader], moments: [Int]) -> List<Int?> {
  var cues = parallel.map(moments, moment => @clearly_loudest(faders, moment))
  doubts = List.filled_by(cues.size, index => index).filter(index => cues[index] is none)
  for number, cue in sound_causes.loudest_cues(mixer, faders, doubts.map(index => moments[index])) {
    cues[doubts[number]] = cue
  }

  cues
}

fn Sketch.clearly_loudest(self, faders: [Fader], moment: Int) -> Int? {
  window = Span { start: moment + 1 - tenth, end: moment + 1 }
  sounds = score.sounds_of(score.voices_in(@passages, window))
  var levels = List.filled(sounds.size, F32(0))
  numbers = score.passages_in(@passages, window)
  for number in numbers.start..numbers.end {
    (passage, table) = (@passages[number], @tables[number].products[..])
    if table.is_empty() { return none }
    part = passage.span.within(window)
    for index, voice in passage.voices {
      own = table.chunk(pair_number(index, index), passage.span.size())
      edit level = levels[sounds.partition_point(other => other < voice.sound)]
      for at in part.start..part.end {
        share = share_of(faders[voice.cue].gain_after(at - voice.span.start))
        level += share * share * own[at - passage.span.start]
      }
    }
  }

  sounds[try bounds.clearly_highest(levels, @tolerance_at(moment))]
}
