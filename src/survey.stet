// Measures a whole show against the crew's limits.
import ./clips { Library }
import ./light { Rig }
import ./peaks { Peak }
import ./readings { Measure, Measurement, Readings, Thresholds }
import ./shows { Action, Show }
import ./sound { Mixer }
import ./surprises { Surprise }
import ./timeline { Span, second }

pub type Survey {
  pub readonly mixer: Mixer,
  pub readonly rig: Rig,
  pub readonly thresholds: Thresholds,
  pub readonly measurement: Measurement,
}

pub fn Survey.new(show: Show, library: Library) -> Survey {
  mixer = Mixer(show, library)
  rig = Rig(show)
  whole = Span { start: 0, end: show.length }
  measurement = Measurement { sound: mixer.read(whole), light: rig.read(whole) }
  thresholds = Thresholds {
    loudness: sound.from_decibels(show.limits.loudness, sound.full_scale(show.audio)),
    sound_jump: sound.from_decibels(show.limits.sound_jump, sound.no_jump),
    brightness: show.limits.brightness,
    light_jump: show.limits.light_jump,
  }

  Survey { mixer, rig, thresholds, measurement }
}

pub fn Survey.surprises(self) -> List<Surprise> { surprises.find(@measurement, @thresholds) }

pub fn Survey.peak_in(self, measure: Measure, span: Span) -> Peak {
  peak = peaks.find(@measurement.values(measure)[span.start..span.end])
  Peak { ..peak, at: span.start + peak.at }
}

// Returns the places in the running order of the cues that are most behind a surprise. It looks at
// where the surprise starts, and at the worst moment of each of its seconds.
pub fn Survey.causes(self, surprise: Surprise) -> List<Int> {
  Surprise { measure, span } = surprise

  // A bright scene is looked at as a whole, or every small change during it would be blamed.
  stride = if measure is :brightness { span.size() } else { second }
  var moments: List<Int> = [span.start]
  for start in span.start..span.end by stride {
    peak = @peak_in(measure, Span { start, end: min(start + stride, span.end) })
    if peak.value > @thresholds.limit(measure) { moments.push(peak.at) }
  }

  cues = moments.filter_map(moment => match measure.department {
    :sound => @mixer.loudest_cue(moment)
    :light => @rig.fastest_cue(moment)
  })

  Set.of(cues).keys()
}

// Whether any reading that depends on a cue is over a measure's limit.
pub fn Survey.is_over_near(self, cue: Int, action: Action, measure: Measure) -> Bool {
  reach = match action {
    :scene => return false
    :sound(_) => @mixer.reach(cue)
    :light(moves) => @rig.reach(cue, moves)
  }

  values = @measurement.values(measure)[reach.start..].first_items(reach.size())
  peaks.find(values).value > @thresholds.limit(measure)
}

// Measures the part of the show that a change to one cue would affect. The change is kept if
// `is_wanted` says so, given that part's readings before and after. Returns whether it was kept.
pub fn Survey.try_change(
  edit self,
  cue: Int,
  current: Action,
  proposed: Action,
  is_wanted: fn(Readings, Readings) -> Bool,
) -> Bool {
  affected = @set(cue, proposed)
  is_sound = proposed is :sound(_)
  edit kept = if is_sound { @measurement.sound } else { @measurement.light }
  span = Span { ..affected, end: min(affected.end, kept.level.size) }
  after = if is_sound { @mixer.read(span) } else { @rig.read(span) }
  if is_wanted(kept.part(span), after) {
    kept.replace_part(span, after)
    return true
  }

  _ = @set(cue, current)
  false
}

fn Survey.set(edit self, cue: Int, action: Action) -> Span {
  match action {
    :scene => Span { start: 0, end: 0 }
    :sound(played) => @mixer.set(cue, played)
    :light(moves) => @rig.set(cue, moves)
  }
}
