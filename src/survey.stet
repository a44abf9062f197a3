// Measures a whole show against the crew's limits.
import parallel
import ./light { Rig }
import ./lines { Line }
import ./mixer { Energies, Mixer }
import ./peaks { Peak }
import ./readings { Measure, Thresholds }
import ./score { Fader }
import ./shows { Show }
import ./sound
import ./surprises { Kind, Surprise }
import ./tally { Tally }
import ./timeline { Span, tenth }

// What was found of one measure.
pub data Summary { limit: Int, peak: Peak, moments_over: Int, surprises: List<Surprise> }

// What was found of the sound or the light.
pub data Findings { level: Summary, jump: Summary }

pub data Survey { sound: Findings, light: Findings }

pub fn Survey.summary(self, measure: Measure) -> read Summary {
  match measure {
    :loudness => @sound.level
    :sound_jump => @sound.jump
    :brightness => @light.level
    :light_jump => @light.jump
  }
}

// Returns a show's surprises in order of time.
pub fn Survey.surprises(self) -> List<Surprise> {
  var found =
    @sound.jump.surprises + @sound.level.surprises + @light.jump.surprises + @light.level.surprises
  found.sort_by(surprise => surprise.span.start)
  found
}

// A piece's readings stay in the cache while they're tallied.
const moments_per_piece = 2048

fn pieces_of(show: Show) -> List<Span> {
  Span { start: 0, end: show.length }.pieces(moments_per_piece)
}

pub fn Survey.new(show: Show, mixer: Mixer) -> Survey {
  mixed = mixer.mix(score.faders(show))
  Survey.of_mix(show, mixed, (faders, moments) => mixer.loudest_cues(faders, moments))
}

pub fn Survey.of_mix<E>(
  show: Show,
  mixed: Energies,
  loudest_cues: fn([Fader], [Int]) -> List<Int?> fails E,
) -> Survey {
  (faders, room) = (score.faders(show), sound.room_energy(show))
  (seen, (level, jump)) = parallel.both_complete(
    () => of_light(show),
    () => {
      tally_both(
        pieces_of(show),
        sound.thresholds(show),
        span => sound.levels(mixed.during(span.with_earlier(tenth))),
        span => sound.jumps(mixed.during(span.with_earlier(sound.history)), room),
      )
    },
  )

  heard = Findings {
    level: summarize(level, _ => :loud_sound, moments => loudest_cues(faders, moments)),
    jump: summarize(jump, _ => :sudden_sound, moments => loudest_cues(faders, moments)),
  }

  Survey { sound: heard, light: seen }
}

fn of_light(show: Show) -> Findings {
  rig = Rig(show)
  (output, limits) = (rig.lines(), light.thresholds(show))
  (level, jump) = tally_both(
    pieces_of(show),
    limits,
    span => lines.read_levels(output, span),
    span => lines.read_jumps(output, span),
  )
  (brightness, jumps) = parallel.both_complete(
    () => summarize(level, _ => :bright_light, moments => rig.fastest_cues(moments)),
    () => summarize(
      jump,
      span => light_change(output, span, limits.jump),
      moments => rig.fastest_cues(moments),
    ),
  )

  Findings { level: brightness, jump: jumps }
}

fn tally_both(
  pieces: [Span],
  limits: Thresholds,
  levels: pure fn(Span) -> List<Int>,
  jumps: pure fn(Span) -> List<Int>,
) -> (Tally, Tally) {
  parallel.both_complete(
    () => tally_of(pieces, limits.level, levels),
    () => tally_of(pieces, limits.jump, jumps),
  )
}

fn tally_of(pieces: [Span], limit: Int, read: fn(Span) -> List<Int>) -> Tally {
  var sum = Tally(limit)
  for span in pieces { sum.add(read(span)) }
  sum
}

// `blame` returns the cue that's most behind each of some moments, which are in order of time.
fn summarize<E>(
  tally: Tally,
  kind_of: fn(Span) -> Kind,
  blame: fn([Int]) -> List<Int?> fails E,
) -> Summary {
  var found = List<Surprise>(), moments = List<Int>(), owners = List<Int>()
  for index, span in tally.stretches {
    (kind, worst) = (kind_of(span), tally.worst_moments[index][..])
    peak = worst[peaks.find(worst.map(each => each.value)).at]
    found.push(Surprise { kind, span, peak: peak.value, causes: [] })

    // The causes are sought where a surprise starts, and at the worst moment of each second. But a
    // bright scene is looked at as a whole, or every small change during it would be blamed.
    moments.push(span.start)
    if kind is :bright_light {
      moments.push(peak.at)
    } else {
      moments += worst.map(each => each.at)
    }

    owners.grow_to(moments.size, index)
  }

  for index, cause in blame(moments) {
    if cause is some(cue) { found[owners[index]].causes.push(cue) }
  }

  for edit surprise in found { surprise.causes = Set.of(surprise.causes).keys() }
  Summary {
    limit: tally.limit,
    peak: tally.peak,
    moments_over: tally.moments_over,
    surprises: found,
  }
}

fn light_change(output: [Line], span: Span, limit: Int) -> Kind {
  levels = lines.brightness(output, Span { ..span, start: span.start - tenth })
  var rises = false, falls = false
  for at in tenth..levels.size {
    for before in levels[at - tenth..at] {
      if levels[at] - before > limit { rises = true }
      if before - levels[at] > limit { falls = true }
    }

    if rises and falls { return :flashing }
  }

  if rises { :brighter } else { :darker }
}
