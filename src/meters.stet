// Takes one measure's readings for a whole show, a piece at a time.
import ./energies { Energies }
import ./lines { Line }
import ./readings { Measure }
import ./sound { history }
import ./surprises { Kind }
import ./tally { Tally }
import ./timeline { Moments, Span, tenth }

pub type Output = List<Line> where lines.are_joined(it)

pub type Meter =
  | loudness(mixed: read Energies)
  | sound_jump(mixed: read Energies, room: Int)
  | brightness(output: read Output)
  | light_jump(output: read Output)

pub fn Meter.measure(self) -> Measure {
  match self {
    :loudness(_) => :loudness
    :sound_jump(_, _) => :sound_jump
    :brightness(_) => :brightness
    :light_jump(_) => :light_jump
  }
}

// A moment's reading as README.md describes it, which doesn't depend on any piece.
pub spec fn Meter.reading(self, at: Int) -> Int {
  match self {
    :loudness(mixed) => energy_in(mixed, at - 9, at + 1)
    :sound_jump(mixed, room) =>
      sound.plain_jump(energy_in(mixed, at - 9, at + 1), energy_in(mixed, at - 109, at - 9), room)
    :brightness(output) => lines.plain_level(output, at)
    :light_jump(output) => lines.plain_jump(output, at, 10)
  }
}

spec fn energy_in(mixed: Energies, start: Int, end: Int) -> Int {
  range_list(start, end).sum(moment => mixed.at(moment))
}

// There's a reading for each of a show's moments, and it's the right one.
pub spec fn Meter.gives(self, readings: [Int], length: Int) -> Bool {
  readings.size == length and every at in 0..length { readings[at] == @reading(at) }
}

// A piece's readings stay in the cache while they're tallied.
pub const moments_per_piece = 2048

pub fn Meter.tally(self, length: Moments, limit: Int) -> Tally {
  claim @gives(result.readings, length) and result.limit == limit

  var sum = Tally(limit)
  while sum.size < length {
    // The pieces join up, with no moment skipped or read twice.
    invariant @gives(sum.readings, sum.size)

    sum.add(@read(Span { start: sum.size, end: min(sum.size + moments_per_piece, length) }))
  }

  sum
}

fn Meter.read(self, span: Span) -> List<Int> {
  claim result.size == span.end - span.start
  claim every i in 0..result.size { result[i] == @reading(span.start + i) }

  match self {
    :loudness(mixed) => sound.levels(energies_in(mixed, span.with_earlier(tenth)))
    :sound_jump(mixed, room) => sound.jumps(energies_in(mixed, span.with_earlier(history)), room)
    :brightness(output) => lines.read_levels(output, span)
    :light_jump(output) => lines.read_jumps(output, span)
  }
}

fn energies_in(mixed: Energies, span: Span) -> List<Int> {
  claim result.size == span.end - span.start
  claim every to in 0..=result.size {
    every from in 0..=to {
      result[from..to].sum() == energy_in(mixed, span.start + from, span.start + to)
    }
  }

  mixed.during(span)
}

// What the audience is told of a stretch that's over the limit.
pub fn Meter.kind_of(self, stretch: Span, limit: Int) -> Kind {
  claim result.measure == @measure()

  match self {
    :loudness(_) => :loud_sound
    :sound_jump(_, _) => :sudden_sound
    :brightness(_) => :bright_light
    :light_jump(output) => light_change(output, stretch, limit)
  }
}

fn light_change(output: [Line], span: Span, limit: Int) -> Kind {
  levels = lines.brightness(output, Span { ..span, start: span.start - tenth })
  var rises = false, falls = false
  for at in tenth..levels.size {
    for before in levels[at - tenth..at] {
      if levels[at] - before > limit { rises = true }
      if before - levels[at] > limit { falls = true }
    }

    if rises and falls { return :flashing }
  }

  if rises { :brighter } else { :darker }
}
