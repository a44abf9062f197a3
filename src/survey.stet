// Measures a whole show against the crew's limits.
import parallel
import ./energies { Energies }
import ./light { Rig }
import ./light_causes
import ./meters { Meter, Output }
import ./mixer { Mixer }
import ./readings { Measure, Thresholds }
import ./score { Fader }
import ./shows { Show }
import ./sound
import ./sound_causes
import ./summary { Summary }
import ./surprises { Surprise }
import ./tally { Tally }
import ./timeline { Span, tenth }

pub type Survey { loudness: Summary, sound_jump: Summary, brightness: Summary, light_jump: Summary }

pub fn Survey.summary(self, measure: Measure) -> read Summary {
  match measure {
    :loudness => @loudness
    :sound_jump => @sound_jump
    :brightness => @brightness
    :light_jump => @light_jump
  }
}

// Returns a show's surprises in order of time.
pub fn Survey.surprises(self) -> List<Surprise> {
  claim every measure: Measure {
    every each in @summary(measure).surprises { result.has(each) }
  }

  var found =
    @sound_jump.surprises + @loudness.surprises + @light_jump.surprises + @brightness.surprises
  found.sort_by(surprise => surprise.span.start)
  found
}

// Each summary is of its own measure, at every moment of the show, and against the show's limit.
spec fn Survey.is_of(self, show: Show, mixed: Energies) -> Bool {
  (heard, room, output) = (sound.thresholds(show), sound.room_energy(show), output_of(Rig(show)))
  @summary(:loudness).is_of(:loudness(mixed), show.length, heard.level)
    and @summary(:sound_jump).is_of(:sound_jump(mixed, room), show.length, heard.jump)
    and @summary(:brightness).is_of(:brightness(output), show.length, show.limits.brightness)
    and @summary(:light_jump).is_of(:light_jump(output), show.length, show.limits.light_jump)
}

pub fn Survey.new(show: Show, mixer: Mixer) -> Survey {
  claim if succeeds {
    any Mixer.mix(_, faders) returned mixed {
      faders == score.faders(show) and result.is_of(show, mixed)
    }
  }

  mixed = mixer.mix(score.faders(show))
  Survey.of_mix(
    show,
    mixer,
    mixed,
    (faders, moments) => sound_causes.loudest_cues(mixer, faders, moments),
  )
}

pub fn Survey.of_mix<E>(
  show: Show,
  mixer: Mixer,
  mixed: Energies,
  loudest_cues: fn([Fader], [Int]) -> List<Int?> fails E,
) -> Survey {
  claim if succeeds { result.is_of(show, mixed) }

  (levels, jumps) = (Meter.loudness(mixed), Meter.sound_jump(mixed, sound.room_energy(show)))
  ((brightness, light_jump), (level, jump)) = parallel.both_complete(
    () => of_light(show),
    () => tally_both(show, sound.thresholds(show), levels, jumps),
  )

  faders = score.faders(show)
  Survey {
    loudness: Summary(levels, level, moments => loudest_cues(faders, moments)),
    sound_jump: Summary(
      jumps,
      jump,
      moments => sound_causes.most_risen_cues(mixer, faders, moments),
    ),
    brightness,
    light_jump,
  }
}

// Making an `Output` checks that the lines are joined, which the proofs of the readings rely on.
// `Survey.is_of` has to share this call with `of_light`. If it made its own from `rig.lines()`,
// `Survey.new`'s claim wouldn't be proved.
fn output_of(rig: Rig) -> Output { rig.lines() }

fn of_light(show: Show) -> (Summary, Summary) {
  rig = Rig(show)
  output = output_of(rig)
  (levels, jumps) = (Meter.brightness(output), Meter.light_jump(output))
  (level, jump) = tally_both(show, light.thresholds(show), levels, jumps)
  parallel.both_complete(
    () => Summary(levels, level, moments => light_causes.for_brightness(rig, output, moments)),
    () => Summary(jumps, jump, moments => light_causes.for_jumps(rig, output, moments)),
  )
}

fn tally_both(show: Show, limits: Thresholds, levels: Meter, jumps: Meter) -> (Tally, Tally) {
  parallel.both_complete(
    () => levels.tally(show.length, limits.level),
    () => jumps.tally(show.length, limits.jump),
  )
}
