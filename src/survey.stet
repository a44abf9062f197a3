// Measures a whole show against the crew's limits.
import ./clips { Library }
import ./light { Rig }
import ./lines { Line }
import ./peaks { Peak }
import ./readings { Measure, Measurement, AllThresholds }
import ./shows { Show }
import ./sound { Mixer }
import ./surprises { Surprise }
import ./timeline { Span, second }

pub type Survey {
  pub readonly mixer: Mixer,
  pub readonly rig: Rig,
  pub readonly output: List<Line>,
  pub readonly thresholds: AllThresholds,
  pub readonly measurement: Measurement,
}

pub fn Survey.new(show: Show, library: Library) -> Survey {
  mixer = Mixer(show, library)
  rig = Rig(show)
  output = rig.lines()
  whole = Span { start: 0, end: show.length }
  measurement = Measurement { sound: mixer.read(whole), light: lines.read(output, whole) }
  thresholds = AllThresholds { sound: sound.thresholds(show), light: light.thresholds(show) }
  Survey { mixer, rig, output, thresholds, measurement }
}

pub fn Survey.surprises(self) -> List<Surprise> { surprises.find(@measurement, @thresholds) }

pub fn Survey.peak_in(self, measure: Measure, span: Span) -> Peak {
  peak = peaks.find(@measurement.values(measure)[span.start..span.end])
  Peak { ..peak, at: span.start + peak.at }
}

// Returns the places in the running order of the cues that are most behind a surprise. It looks at
// where the surprise starts, and at the worst moment of each of its seconds.
pub fn Survey.causes(self, surprise: Surprise) -> List<Int> {
  Surprise { measure, span } = surprise

  // A bright scene is looked at as a whole, or every small change during it would be blamed.
  stride = if measure is :brightness { span.size() } else { second }
  var moments: List<Int> = [span.start]
  for start in span.start..span.end by stride {
    peak = @peak_in(measure, Span { start, end: min(start + stride, span.end) })
    if peak.value > @thresholds.limit(measure) { moments.push(peak.at) }
  }

  cues = moments.filter_map(moment => match measure.department {
    :sound => @mixer.loudest_cue(moment)
    :light => @rig.fastest_cue(moment)
  })

  Set.of(cues).keys()
}
