// The plain search, which the planner is compared with. It scans the whole show for every step that
// it tries, and takes no shortcuts.
import ./fixtures { Recordings }
import ./plain
import ./readings { Measure, Readings }
import ./revision { Adjustment }
import ./shows { Show }

type Search { show: read Show, recordings: read Recordings, adjustments: List<Adjustment> }

// The readings that a step affects, without it and with it.
type Trial { adjustments: List<Adjustment>, before: Readings, after: Readings }

type Way = cut | fade | fade_together

const treatments: List<(Measure, Way)> = [
  (:loudness, :cut),
  (:sound_jump, :fade),
  (:sound_jump, :cut),
  (:brightness, :cut),
  (:light_jump, :fade),
  (:light_jump, :fade_together),
  (:light_jump, :cut),
]

pub fn plan(show: Show, recordings: Recordings) -> Show {
  var search = Search { show, recordings, adjustments: show.cues.map(_ => Adjustment {}) }
  loop {
    before = copy search.adjustments
    for (measure, way) in treatments {
      var groups = groups_for(show, measure, way)
      while not groups.is_empty() {
        groups.retain(cues => search.soften(cues, measure, way is :cut))
      }
    }

    if search.adjustments == before { break }
  }

  for measure in [Measure.loudness, Measure.brightness] {
    for way in Way.all {
      var groups = groups_for(show, measure, way)
      while not groups.is_empty() {
        groups.retain(cues => search.step_back(cues, measure, way is :cut))
      }
    }
  }

  loop {
    before = copy search.adjustments
    for measure in [Measure.loudness, Measure.brightness] {
      var cues = cues_for(show, measure)
      while not cues.is_empty() { cues.retain(cue => search.restore(cue, measure)) }
    }

    if search.adjustments == before { break }
  }

  revision.revise(show, search.adjustments)
}

// The cues that are changed at once: each by itself, or else light cues with the same time.
fn groups_for(show: Show, measure: Measure, way: Way) -> List<List<Int>> {
  cues = cues_for(show, measure)
  if way is not :fade_together { return cues.map(cue => [cue].list()) }
  if measure.department is :sound { return [] }
  cues.group_by(cue => show.cues[cue].at).values().filter(group => group.size > 1)
}

fn cues_for(show: Show, measure: Measure) -> List<Int> {
  List.filled_by(show.cues.size, cue => cue).filter(cue => match show.cues[cue].action {
    :scene | :stop(_) => false
    :sound(_) | :level(_) => measure.department is :sound
    :light(_) => measure.department is :light
  })
}

fn step_size(measure: Measure, is_cut: Bool) -> Int {
  if not is_cut { 25 } else if measure.department is :sound { 1 } else { 5 }
}

fn Search.soften(edit self, cues: [Int], measure: Measure, is_cut: Bool) -> Bool {
  var amount = step_size(measure, is_cut)
  loop {
    trial = @trial(cues, is_cut, amount) else return false
    is_sound_cut = is_cut and measure.department is :sound
    factor = if is_sound_cut {
      F64(10).pow(F64(amount) / F64(4 * @crowd(cues[0])) / 10.0)
    } else {
      1.0
    }

    limit = plain.limit(@show, measure)
    var lowers_some = false
    for at, value in trial.before.values(measure) {
      if value > limit and F64(value) > F64(trial.after.values(measure)[at]) * factor {
        lowers_some = true
      }
    }

    overall = pair_of(measure).sum(each => @relief(trial, each))
    if lowers_some and @relief(trial, measure) > 0.0 and overall > 0.0 {
      @adjustments = trial.adjustments
      return true
    }

    if cues.all(cue => amount >= @allowance_left(cue, is_cut)) { return false }
    amount *= 2
  }
}

// If several cues can't step back together, each is asked by itself.
fn Search.step_back(edit self, cues: [Int], measure: Measure, is_cut: Bool) -> Bool {
  trial = @trial(cues, is_cut, -step_size(measure, is_cut)) else return false
  if pair_of(measure).all(each => @relief(trial, each) >= 0.0) {
    @adjustments = trial.adjustments
    return true
  }

  cues.size > 1 and cues.map(cue => @step_back([cue], measure, is_cut)).has(true)
}

// Restores a cue's level and fade if it can, or else its level, or else its fade.
fn Search.restore(edit self, cue: Int, measure: Measure) -> Bool {
  was = @adjustments[cue]
  for way in [Adjustment {}, Adjustment { ..was, cut: 0 }, Adjustment { ..was, extra_fade: 0 }] {
    if way == was { continue }
    var adjustments = copy @adjustments
    adjustments[cue] = way
    before = @scan(revision.revise(@show, @adjustments), cue, @show.length)
    after = @scan(revision.revise(@show, adjustments), cue, @show.length)
    is_harmless = pair_of(measure).all(each => {
      (earlier, now, limit) = (before.values(each), after.values(each), plain.limit(@show, each))
      every at in 0..now.size { now[at] <= limit or now[at] <= earlier[at] }
    })

    if is_harmless {
      @adjustments = adjustments
      return true
    }
  }

  false
}

fn pair_of(measure: Measure) -> List<Measure> {
  Measure.all.filter(each => each.department == measure.department)
}

fn Search.relief(self, trial: Trial, measure: Measure) -> F64 {
  limit = plain.limit(@show, measure)
  excess(trial.before.values(measure), limit) - excess(trial.after.values(measure), limit)
}

fn excess(values: [Int], limit: Int) -> F64 {
  var total = 0.0
  for value in values { total += F64(max(value - limit, 0)).powi(2) }
  total / F64(limit).powi(2)
}

// The cue that started a level's or a stop's sound. Any other cue stands for itself.
fn Search.starter(self, cue: Int) -> Int {
  match @show.cues[cue].action {
    :level(change) => change.sound
    :stop(stop) => stop.sound
    else => cue
  }
}

// When the sound that a cue starts is over. That's at once, if it starts none.
fn Search.end_of(self, cue: Int) -> Int {
  @show.cues[cue].at + plain.playback(@show, @recordings, cue).gains.size
}

// The time until the next cue for this one's sound, or until that sound ends.
fn Search.time_left(self, cue: Int) -> Int {
  for later in cue + 1..@show.cues.size {
    if @starter(later) == @starter(cue) { return @show.cues[later].at - @show.cues[cue].at }
  }

  @end_of(@starter(cue)) - @show.cues[cue].at
}

// The most sounds that play at once while this cue's does.
fn Search.crowd(self, cue: Int) -> Int {
  var most = 0
  ends = List.filled_by(@show.cues.size, index => @end_of(index))
  for moment in @show.cues[@starter(cue)].at..ends[@starter(cue)] {
    var playing = 0
    for index, other in @show.cues {
      if other.at <= moment < ends[index] { playing += 1 }
    }

    most = max(most, playing)
  }

  most
}

// The level and the fade of a cue that's for a sound. A stop has no level.
fn sound_setting(show: Show, cue: Int) -> (Int?, Int)? {
  match show.cues[cue].action {
    :sound(sound) => (sound.level, sound.fade)
    :level(change) => (change.level, change.fade)
    :stop(stop) => (none, stop.fade)
    :scene | :light(_) => none
  }
}

fn Search.allowance_left(self, cue: Int, is_cut: Bool) -> Int {
  (allowed, used) = (@show.allowance, @adjustments[cue])
  if sound_setting(@show, cue) is some((_, fade)) {
    if is_cut { return allowed.sound_cut - used.cut }
    if plain.playback(@show, @recordings, @starter(cue)).turned_down_by.has(cue) { return 0 }
    return max(min(allowed.sound_fade, @time_left(cue)) - fade, 0) - used.extra_fade
  }

  if is_cut { allowed.light_cut - used.cut } else { allowed.light_fade - used.extra_fade }
}

// Returns none if the cues can go no further.
fn Search.trial(self, cues: [Int], is_cut: Bool, amount: Int) -> Trial? {
  var adjustments = copy @adjustments
  for cue in cues {
    edit setting = if is_cut { adjustments[cue].cut } else { adjustments[cue].extra_fade }
    setting += amount.clamp(-setting, @allowance_left(cue, is_cut))
  }

  if adjustments == @adjustments { return none }

  current = revision.revise(@show, @adjustments)
  proposed = revision.revise(@show, adjustments)
  var end = 0
  for cue in cues {
    end = max(end, min(@end_of_change(cue, current, proposed), @show.length))
  }

  Trial { adjustments, before: @scan(current, cues[0], end), after: @scan(proposed, cues[0], end) }
}

// The readings of a cue's department, from that cue until `end`.
fn Search.scan(self, show: Show, cue: Int, end: Int) -> Readings {
  is_sound = sound_setting(show, cue) is not none
  whole = if is_sound { plain.sound(show, @recordings) } else { plain.light(show) }
  start = show.cues[cue].at
  Readings { level: whole.level[start..end], jump: whole.jump[start..end] }
}

// The excess is a sum of floats, so a near tie depends on which moments are added up.
fn Search.end_of_change(self, cue: Int, current: Show, proposed: Show) -> Int {
  if sound_setting(current, cue) is some(was) and sound_setting(proposed, cue) is some(now) {
    if was.0 == now.0 { return current.cues[cue].at + max(was.1, now.1) + 110 }
    return min(@next_sound_arrival(current, cue), @end_of(@starter(cue))) + 110
  }

  :light(moves) = current.cues[cue].action else panic("a scene isn't changed")
  (moves.map(move => next_arrival(current, cue, move.lamp)).max() else 0) + 10
}

// When a later cue first gets this one's sound all the way to a level.
fn Search.next_sound_arrival(self, show: Show, cue: Int) -> Int {
  var arrival: Int = show.length
  for later in cue + 1..show.cues.size {
    if show.cues[later].at >= arrival { break }
    if @starter(later) == @starter(cue) and sound_setting(show, later) is some((_, fade)) {
      arrival = show.cues[later].at + fade
    }
  }

  arrival
}

// When a later cue first gets this lamp all the way to a level.
fn next_arrival(show: Show, cue: Int, lamp: Int) -> Int {
  var arrival = show.length
  for later in show.cues[cue + 1..] {
    if later.at >= arrival { break }
    if later.action is :light(moves)
        and moves.first_where(move => move.lamp == lamp) is some(next) {
      arrival = later.at + next.fade
    }
  }

  arrival
}
