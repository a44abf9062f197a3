// How far a show turns each sound up, in the terms that the claims about faders and revisions use.
import ./score { gain_of }
import ./shows { Action, Show }

// A sound's gain at a moment, if just the first `count` cues have run.
pub spec fn gain(show: Show, sound: Int, count: Int, moment: Int) -> Int {
  if count <= 0 or count > show.cues.size { return 0 }
  if not is_for(show, count - 1, sound) { return gain(show, sound, count - 1, moment) }
  cue = show.cues[count - 1]
  from = gain(show, sound, count - 1, cue.at - 1)
  faded(from, target(cue.action), fade_of(cue.action), moment - cue.at + 1)
}

// Whether a cue starts this sound, moves it or stops it.
pub spec fn is_for(show: Show, index: Int, sound: Int) -> Bool {
  cue = show.cues.get(index) else return false
  match cue.action {
    :sound(_) => index == sound
    :level(change) => change.sound == sound
    :stop(stop) => stop.sound == sound
    :scene | :light(_) => false
  }
}

pub spec fn target(action: Action) -> Int {
  match action {
    :sound(played) => gain_of(played.level)
    :level(change) => gain_of(change.level)
    :stop(_) | :scene | :light(_) => 0
  }
}

pub spec fn fade_of(action: Action) -> Int {
  match action {
    :sound(played) => played.fade
    :level(change) => change.fade
    :stop(stop) => stop.fade
    :scene | :light(_) => 0
  }
}

pub spec fn faded(from: Int, to: Int, fade: Int, steps: Int) -> Int {
  if max(steps, 0) >= fade { to } else { from + (to - from) * max(steps, 0) / fade }
}

// A fade between lower gains is never higher. Nor is a slower one, unless the first was falling.
pub proof fn stays_below(
  from: Int,
  to: Int,
  fade: Int,
  new_from: Int,
  new_to: Int,
  new_fade: Int,
  steps: Int,
) {
  require new_from <= from, new_to <= to, new_fade == fade or (new_fade > fade and from <= to)
  claim faded(new_from, new_to, new_fade, steps) <= faded(from, to, fade, steps)

  // The end, the start and the length are put back one at a time.
  prove faded(new_from, new_to, new_fade, steps) <= faded(new_from, to, new_fade, steps)
  prove faded(new_from, to, new_fade, steps) <= faded(from, to, new_fade, steps)
  prove faded(from, to, new_fade, steps) <= faded(from, to, fade, steps)
}
