// Measures a whole show against the crew's limits.
import ./departments
import ./light { Rig }
import ./lines { Line }
import ./mixer { Energies, Mixer }
import ./peaks { Peak }
import ./readings { Measure, Readings, Thresholds }
import ./score
import ./shows { Show }
import ./sound
import ./surprises { Kind, Surprise }
import ./tally { Tally }
import ./timeline { Span, tenth }

// What was found of one measure.
pub data Summary { limit: Int, peak: Peak, moments_over: Int, surprises: List<Surprise> }

// What was found of the sound or the light.
pub data Findings { level: Summary, jump: Summary }

pub data Survey { sound: Findings, light: Findings }

pub fn Survey.summary(self, measure: Measure) -> read Summary {
  match measure {
    :loudness => @sound.level
    :sound_jump => @sound.jump
    :brightness => @light.level
    :light_jump => @light.jump
  }
}

// Returns a show's surprises in order of time.
pub fn Survey.surprises(self) -> List<Surprise> {
  var found =
    @sound.jump.surprises + @sound.level.surprises + @light.jump.surprises + @light.level.surprises
  found.sort_by(surprise => surprise.span.start)
  found
}

// A piece's readings stay in the cache while they're tallied.
const moments_per_piece = 2048

fn tally_all(pieces: [Span], limits: Thresholds, read: fn(Span) -> Readings) -> (Tally, Tally) {
  var level = Tally(limits.level), jump = Tally(limits.jump)
  for span in pieces {
    piece = read(span)
    level.add(span.start, piece.level)
    jump.add(span.start, piece.jump)
  }

  (level, jump)
}

pub fn pieces_of(show: Show) -> List<Span> {
  Span { start: 0, end: show.length }.pieces(moments_per_piece)
}

pub fn Survey.new(show: Show, mixer: Mixer) -> Survey {
  (heard, seen) = departments.both(() => of_sound(show, mixer), () => of_light(show, Rig(show)))
  Survey { sound: heard, light: seen }
}

pub fn of_sound(show: Show, mixer: Mixer) -> Findings { of_sound_in(show, mixer, pieces_of(show)) }

// The pieces are in order, and have to include the peaks and all that's over a limit.
pub fn of_sound_in(show: Show, mixer: Mixer, pieces: [Span]) -> Findings {
  needed = pieces.map(span => span.with_earlier(sound.history))
  of_mix(show, mixer, mixer.mix(score.faders(show), needed), pieces)
}

pub fn of_mix(show: Show, mixer: Mixer, mixed: Energies, pieces: [Span]) -> Findings {
  (faders, room) = (score.faders(show), sound.room_energy(show))
  (level, jump) = tally_all(pieces, sound.thresholds(show), span => {
    sound.read(mixer.energies_in(mixed, span.with_earlier(sound.history)), room)
  })

  Findings {
    level: summarize(level, _ => :loud_sound, moments => mixer.loudest_cues(faders, moments)),
    jump: summarize(jump, _ => :sudden_sound, moments => mixer.loudest_cues(faders, moments)),
  }
}

pub fn of_light(show: Show, rig: Rig) -> Findings {
  (output, limits) = (rig.lines(), light.thresholds(show))
  (level, jump) = tally_all(pieces_of(show), limits, span => lines.read(output, span))
  Findings {
    level: summarize(level, _ => :bright_light, moments => rig.fastest_cues(moments)),
    jump: summarize(
      jump,
      span => light_change(output, span, limits.jump),
      moments => rig.fastest_cues(moments),
    ),
  }
}

// `blame` returns the cue that's most behind each of some moments, which are in order of time.
fn summarize<E>(
  tally: Tally,
  kind_of: fn(Span) -> Kind,
  blame: fn([Int]) -> List<Int?> fails E,
) -> Summary {
  var found = List<Surprise>(), moments = List<Int>(), owners = List<Int>()
  for index, span in tally.stretches {
    (kind, worst) = (kind_of(span), tally.worst_moments[index][..])
    peak = worst[peaks.find(worst.map(each => each.value)).at]
    found.push(Surprise { kind, span, peak: peak.value, causes: [] })

    // The causes are sought where a surprise starts, and at the worst moment of each second. But a
    // bright scene is looked at as a whole, or every small change during it would be blamed.
    moments.push(span.start)
    if kind is :bright_light {
      moments.push(peak.at)
    } else {
      moments += worst.map(each => each.at)
    }

    owners.grow_to(moments.size, index)
  }

  for index, cause in blame(moments) {
    if cause is some(cue) { found[owners[index]].causes.push(cue) }
  }

  for edit surprise in found { surprise.causes = Set.of(surprise.causes).keys() }
  Summary {
    limit: tally.limit,
    peak: tally.peak,
    moments_over: tally.moments_over,
    surprises: found,
  }
}

fn light_change(output: [Line], span: Span, limit: Int) -> Kind {
  levels = lines.brightness(output, Span { ..span, start: span.start - tenth })
  var rises = false, falls = false
  for at in tenth..levels.size {
    for before in levels[at - tenth..at] {
      if levels[at] - before > limit { rises = true }
      if before - levels[at] > limit { falls = true }
    }

    if rises and falls { return :flashing }
  }

  if rises { :brighter } else { :darker }
}
