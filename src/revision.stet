// Applies proposed changes to a show. Whatever is proposed, the result keeps to the crew's rules,
// so the planner that does the proposing needn't be trusted.
import ./plain_gain { fade_of, gain, is_for, target }
import ./score { Fader }
import ./shows { Action, Allowance, Cue, Level, Move, Show, Sound, SoundLevel }
import ./timeline { Moments }

// A proposed change to one cue. `cut` is in dB for a sound, and in percent for a light.
pub data Adjustment { cut: Size = 0, extra_fade: Size = 0 }

// The revised show allows no more changes, so planning it again can't spend the allowance twice.
pub fn revise(show: Show, adjustments: [Adjustment]) -> Show {
  require adjustments.size == show.cues.size
  require every i in 1..show.cues.size { show.cues[i - 1].at <= show.cues[i].at }
  require show.cues.all(cue => cue.at < show.length)
  claim keeps_the_rules(show, result)

  faders = score.faders(show)
  cues = List.filled_by(show.cues.size, index => {
    revise_cue(show, index, faders[index], adjustments[index])
  })

  Show { ..show, cues, allowance: Allowance {} }
}

// The same cues are in the same order, and the lamps and limits are as they were.
pub spec fn keeps_the_rules(show: Show, revised: Show) -> Bool {
  revised == Show { ..show, cues: revised.cues, allowance: Allowance {} }
    and revised.cues.size == show.cues.size
    and every i in 0..show.cues.size {
      is_allowed_cue(show, show.cues[i], revised.cues[i])
        and has_time_to_fade(show, i, revised.cues[i])
        and may_fade_sound(show, i, revised.cues[i])
    }
}

// A sound's fade is only lengthened if it doesn't turn the sound down, and then it ends by that
// sound's next cue.
spec fn may_fade_sound(show: Show, index: Int, now: Cue) -> Bool {
  was = show.cues.get(index) else return false
  fade_of(now.action) == fade_of(was.action) or every sound in 0..show.cues.size {
    if is_for(show, index, sound) {
      gain(show, sound, index, was.at - 1) <= target(was.action)
        and plays_on(show, index, sound, was.at + fade_of(now.action))
    }
  }
}

// After this cue, the sound has no other before the moment `end`.
spec fn plays_on(show: Show, index: Int, sound: Int, end: Int) -> Bool {
  every later in 0..show.cues.size {
    if later > index and is_for(show, later, sound) { end <= show.cues[later].at }
  }
}

// However many of the cues have run, no sound is ever turned up higher than the crew wrote it.
pub proof fn no_sound_is_turned_up(
  show: Show,
  revised: Show,
  sound: Size,
  count: Size,
  moment: Int,
) {
  require keeps_the_rules(show, revised), sound < show.cues.size, count <= show.cues.size
  claim gain(revised, sound, count, moment) <= gain(show, sound, count, moment)

  if count == 0 { return }
  last = count - 1
  (was, now) = (show.cues[last], revised.cues[last])
  if is_for(show, last, sound) {
    no_sound_is_turned_up(show, revised, sound, last, was.at - 1)
    prove target(now.action) <= target(was.action) by { score.lower_levels_have_lower_gains() }
    plain_gain.stays_below(
      gain(show, sound, last, was.at - 1),
      target(was.action),
      fade_of(was.action),
      gain(revised, sound, last, was.at - 1),
      target(now.action),
      fade_of(now.action),
      moment - was.at + 1,
    )
  } else {
    no_sound_is_turned_up(show, revised, sound, last, moment)
  }
}

// A lamp whose fade was lengthened still gets to its level.
spec fn has_time_to_fade(show: Show, index: Int, now: Cue) -> Bool {
  was = show.cues.get(index) else return false
  :light(moves) = was.action else return true
  now.action is :light(revised) and revised.size == moves.size and every i in 0..moves.size {
    revised[i].fade == moves[i].fade
      or is_left_alone(show, index, moves[i].lamp, was.at + revised[i].fade)
  }
}

// After this cue, the lamp isn't moved and the show doesn't end before the moment `end`.
spec fn is_left_alone(show: Show, index: Int, lamp: Int, end: Int) -> Bool {
  end <= show.length and every later in 0..show.cues.size {
    if later > index and show.cues[later].at < end and show.cues[later].action is :light(moves) {
      every move in moves { move.lamp != lamp }
    }
  }
}

spec fn is_allowed_cue(show: Show, was: Cue, now: Cue) -> Bool {
  if now.at != was.at or now.name != was.name or now.description != was.description { return false }
  match was.action {
    :scene => now.action is :scene
    :sound(sound) =>
      now.action is :sound(revised) and is_allowed_sound(show.allowance, sound, revised)
    :level(change) =>
      now.action is :level(revised) and is_allowed_level(show.allowance, change, revised)
    :stop(stop) => now.action is :stop(revised) and revised == stop
    :light(moves) => now.action is :light(revised)
      and revised.size == moves.size
      and every i in 0..moves.size { is_allowed_move(show, moves[i], revised[i]) }
  }
}

spec fn is_allowed_sound(allowance: Allowance, was: Sound, now: Sound) -> Bool {
  now.file == was.file
    and was.level - allowance.sound_cut <= now.level <= was.level
    and was.fade <= now.fade <= max(was.fade, allowance.sound_fade)
}

spec fn is_allowed_level(allowance: Allowance, was: Level, now: Level) -> Bool {
  now.sound == was.sound
    and was.level - allowance.sound_cut <= now.level <= was.level
    and was.fade <= now.fade <= max(was.fade, allowance.sound_fade)
}

// A safety lamp keeps its fade as well as its level, since a slower rise would leave it dimmer.
spec fn is_allowed_move(show: Show, was: Move, now: Move) -> Bool {
  if show.lamps.get(was.lamp) is some(lamp) and lamp.is_safety { return now == was }
  now.lamp == was.lamp
    and 0 <= (was.level - now.level) * 100 <= was.level * show.allowance.light_cut
    and was.fade <= now.fade <= max(was.fade, show.allowance.light_fade)
}

pub fn revise_cue(show: Show, index: Size, written: Fader, adjustment: Adjustment) -> Cue {
  require index < show.cues.size
  claim is_allowed_cue(show, show.cues[index], result)
  claim if show.is_in_order() { has_time_to_fade(show, index, result) }
  claim if show.is_in_order() and written.is_of(show, index) { may_fade_sound(show, index, result) }

  cue = show.cues[index]
  action: Action = match cue.action {
    :scene => :scene
    :sound(_) | :level(_) => {
      longest = min(written.fade + adjustment.extra_fade, longest_fade(show.allowance, written))
      revise_sound(
        show.allowance,
        cue.action,
        adjustment,
        fit_before_next_cue(show, index, longest),
      )
    }
    :stop(stop) => :stop(stop)
    :light(moves) => :light(moves.map(move => {
      longest = min(move.fade + adjustment.extra_fade, show.allowance.light_fade)
      revise_move(show, move, adjustment, fit_before_next_move(show, index, move.lamp, longest))
    }))
  }

  Cue { ..cue, action }
}

// A cue that turns its sound down keeps its fade, since a slower one would leave the sound louder.
pub fn longest_fade(allowance: Allowance, written: Fader) -> Moments {
  if written.turns_down() { 0 } else { allowance.sound_fade }
}

// Revises a sound cue or a level cue, whose fade may be lengthened up to `longest`.
pub fn revise_sound(
  allowance: Allowance,
  was: Action,
  adjustment: Adjustment,
  longest: Int,
) -> Action {
  cut = min(adjustment.cut, allowance.sound_cut)
  match was {
    :sound(sound) => {
      fade = lengthened(sound.fade, adjustment, longest)
      :sound(Sound { ..sound, level: lowered(sound.level, cut), fade })
    }
    :level(change) => {
      fade = lengthened(change.fade, adjustment, longest)
      :level(Level { ..change, level: lowered(change.level, cut), fade })
    }
    else => panic("it's a sound cue or a level cue")
  }
}

fn lowered(level: SoundLevel, cut: Size) -> SoundLevel { max(level - cut, shows.quietest_level) }

fn lengthened(fade: Moments, adjustment: Adjustment, longest: Int) -> Moments {
  max(fade, min(fade + adjustment.extra_fade, longest))
}

// Shortens a fade so that it ends by its sound's next level or stop cue.
fn fit_before_next_cue(show: Show, index: Size, fade: Moments) -> Moments {
  require index < show.cues.size
  claim result <= fade
  claim if show.is_in_order() and show.sound_of(index) is some(sound) {
    plays_on(show, index, sound, show.cues[index].at + result)
  }

  for later in index + 1..show.cues.size {
    gap = show.cues[later].at - show.cues[index].at
    if gap >= fade { break }
    if show.sound_of(later) == show.sound_of(index) { return gap }
  }

  fade
}

// `time_left` is the longest that the lamp has for a fade.
pub fn revise_move(show: Show, move: Move, adjustment: Adjustment, time_left: Int) -> Move {
  claim is_allowed_move(show, move, result)

  if show.lamps[move.lamp].is_safety { return move }
  level = move.level - move.level * min(adjustment.cut, show.allowance.light_cut) / 100
  wanted = min(move.fade + adjustment.extra_fade, show.allowance.light_fade)
  Move { ..move, level, fade: max(move.fade, min(wanted, time_left)) }
}

// Shortens a fade so that it ends by the lamp's next cue, or by the show's end. Otherwise the lamp
// would never reach its level, which could be a deeper cut than the crew allowed.
fn fit_before_next_move(show: Show, index: Size, lamp: Size, fade: Moments) -> Moments {
  require index < show.cues.size
  claim if show.is_in_order() {
    is_left_alone(show, index, lamp, show.cues[index].at + result)
  }

  for later in show.cues[index + 1..] {
    gap = later.at - show.cues[index].at
    if gap >= fade { break }
    if later.action is :light(moves) and moves.any(move => move.lamp == lamp) { return gap }
  }

  min(fade, show.length - show.cues[index].at)
}
