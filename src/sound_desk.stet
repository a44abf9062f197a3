// Tries out changes to the sound cues. Most are decided from the sketch, and the files are only
// mixed where its bounds leave a doubt. So each verdict is the one that mixing everything would
// give.
import io
import ./agenda { Choice, Remedy }
import ./bounds { Scale, Shift }
import ./goals { Forecast, Goal, Outcome }
import ./mix_cache { MixCache }
import ./mixer { Mixer }
import ./previews { Estimates, Preview }
import ./readings { Measure, Readings }
import ./revision { Adjustment }
import ./score { Fader }
import ./search { Desk }
import ./shows { Show }
import ./sketch { Sketch }
import ./sound { history }
import ./timeline { Span, tenth }

// Part of a cue's reach, with the estimates of its levels for the desk's faders.
type Piece { span: Span, levels: List<F32>, may_be_loud: Bool, may_jump: Bool }

const moments_per_piece = 1024

// The `proposed` faders are the same as the others, apart from the change that's being tried.
// `known` has exact energies for the `faders`, and `bytes_mixed` counts all that was read to find
// any. A cue's steps share the `pieces` that have been estimated so far, which are in order. The
// last three fields are kept to reuse their memory.
pub type SoundDesk {
  show: read Show,
  mixer: read Mixer,
  sketch: read Sketch,
  scale: Scale,
  written: List<Fader>,
  faders: List<Fader>,
  proposed: List<Fader>,
  known: MixCache = MixCache(),
  pub readonly bytes_mixed: Int = 0,
  pieces: List<Piece> = [],
  spare_levels: List<List<F32>> = [],
  new_levels: List<F32> = [],
  buffer: List<u8> = [],
}

pub fn SoundDesk.new(show: Show, mixer: Mixer, sketch: Sketch) -> SoundDesk {
  (faders, scale) = (score.faders(show), Scale.of(show))
  SoundDesk { show, mixer, sketch, scale, written: faders, faders, proposed: faders }
}

pub fn SoundDesk.needs_focus(self, span: Span) -> Bool { @sketch.should_focus_on(@mixer, span) }

// The span whose readings depend on what's played in this one.
fn reach_of(show: Show, played: Span) -> Span {
  Span { ..played, end: played.end + history }.until(show.length)
}

// The span whose readings may depend on a cue, however the fades are lengthened.
pub fn widest_reach(show: Show, mixer: Mixer, faders: [Fader], cue: Int) -> Span {
  reach_of(show, mixer.score.effect_of(faders, cue, least_fade: show.allowance.sound_fade))
}

// The span in which a new fader changes the mix.
fn SoundDesk.changed_by(self, cue: Int, now: Fader) -> Span {
  (was, played) = (@faders[cue], @mixer.score.effect_of(@faders, cue))
  if now.gain == was.gain { played.until(played.start + max(was.fade, now.fade)) } else { played }
}

fn SoundDesk.fader_for(self, cue: Int, adjustment: Adjustment) -> Fader {
  (allowed, written) = (@show.allowance, @show.cues[cue].action)
  revised = revision.revise_sound(allowed, written, adjustment, allowed.sound_fade)
  Fader.of(revised, @faders[cue].from)
}

// Takes on a step that has been kept, whether here or at another desk.
pub fn SoundDesk.adopt(edit self, cue: Int, adjustment: Adjustment) {
  fader = @fader_for(cue, adjustment)
  if fader == @faders[cue] { return }
  @known.forget(@changed_by(cue, fader))
  @mixer.score.set_fader(edit @faders, cue, fader)
  @propose(cue, fader)
  @forget_pieces(0)
}

fn SoundDesk.propose(edit self, cue: Int, fader: Fader) {
  @mixer.score.set_fader(edit @proposed, cue, fader)
}

fn SoundDesk.forget_pieces(edit self, kept: Int) {
  while @pieces.size > kept and @pieces.pop() is some(piece) { @spare_levels.push(piece.levels) }
}

// Makes sure that a span is among the pieces, as this number.
fn SoundDesk.estimate_piece(edit self, number: Int, span: Span) {
  if @pieces.get(number) is some(known)
      and known.span.start == span.start
      and known.span.end >= span.end {
    return
  }

  @forget_pieces(number)
  var levels = @spare_levels.pop() else []
  @sketch.estimate(@faders, @sketch.mix_crowds(@mixer, @faders, span), span, edit levels)
  may_be_loud = previews.may_be_over(@sketch, levels, span, @scale, is_jump: false)
  may_jump = previews.may_be_over(@sketch, levels, span, @scale, is_jump: true)
  @pieces.push(Piece { span, levels, may_be_loud, may_jump })
}

fn Piece.may_be_over(self, measure: Measure) -> Bool {
  if measure.is_jump { @may_jump } else { @may_be_loud }
}

fn only(choices: [Choice]) -> Choice {
  [choice] = choices else panic("sounds are changed one at a time")
  choice
}

pub SoundDesk is Desk {
  fn cut_step(self) -> Int { 1 }  // dB

  fn reach(self, choices: [Choice]) -> Span {
    widest_reach(@show, @mixer, @faders, only(choices).cue)
  }

  fn may_help(edit self, reach: Span, measure: Measure, remedy: Remedy) -> Bool fails io.Error {
    longest_fade = reach.until(reach.start + @show.allowance.sound_fade + history)
    span = if remedy is :fade { longest_fade } else { reach }
    for number, part in span.pieces(moments_per_piece) {
      @estimate_piece(number, part)
      if @pieces[number].may_be_over(measure) { return true }
    }

    false
  }

  // A sound has to be at its level by its next cue, and by the time that it ends.
  fn allowance(self, cue: Int) -> Adjustment {
    if @mixer.score.most_at_once(cue) == 0 { return Adjustment {} }  // It's stopped as it starts.
    (written, time_left) = (@written[cue], @mixer.score.voice_of(cue).span.size())
    longest = min(revision.longest_fade(@show.allowance, written), time_left)
    Adjustment { cut: @show.allowance.sound_cut, extra_fade: max(longest - written.fade, 0) }
  }

  // Of several sounds, the loudest has at least an equal share, and a cut is asked for about a
  // quarter of that. Otherwise faint music would be cut to nothing for the sake of a thunderclap
  // that it hardly adds to.
  fn least_gain(self, choices: [Choice], remedy: Remedy, amount: Int) -> F64 {
    if remedy is :fade { return 1.0 }
    crowd = @mixer.score.most_at_once(only(choices).cue)
    F64(10).pow(F64(amount) / F64(4 * crowd) / 10.0)
  }

  fn try_change(edit self, choices: [Choice], _reach: Span, goal: Goal) -> Bool fails io.Error {
    Choice { cue, adjustment } = only(choices)
    (was, now) = (@faders[cue], @fader_for(cue, adjustment))
    if now == was { return goal.is_met_by(Outcome {}) }
    @propose(cue, now)
    changed = @changed_by(cue, now)
    found = @previews(goal, reach_of(@show, changed), @sketch.shift(@mixer, @faders, cue, now))
    if goal.verdict(sum_of(found)) is some(is_met) {
      if is_met { @adopt(cue, adjustment) } else { @propose(cue, was) }
      return is_met
    }

    @known.cover(reach_of(@show, changed).with_earlier(history))
    var after = @known
    after.forget(changed)
    if not @settle(found, goal, edit after) {
      @propose(cue, was)
      return false
    }

    @adopt(cue, adjustment)
    @known = after
    true
  }

  fn end_turn(edit self, reach: Span) -> Span { reach }
}

// Previews a span with the proposed faders, or as much of it as shows that they miss the goal.
fn SoundDesk.previews(edit self, goal: Goal, span: Span, shift: Shift) -> List<Preview> {
  var found = List<Preview>(), calm = List<(Int, Span)>()
  for number, part in span.pieces(moments_per_piece) {
    @estimate_piece(number, part)
    if @pieces[number].may_be_loud or @pieces[number].may_jump {
      counted = found.size
      @preview(number, part, shift, goal, edit found)
      if sum_of(found[counted..]).best.worsens_some { return found }
    } else {
      calm.push((number, part))
    }
  }

  // A piece that's within the limits can only get worse, so it can't overturn a refusal.
  var forecast = sum_of(found)
  for (number, part) in calm {
    if goal.verdict(forecast) == false { break }
    counted = found.size
    @preview(number, part, shift, goal, edit found)
    forecast = forecast.plus(sum_of(found[counted..]))
  }

  found
}

fn SoundDesk.preview(
  edit self,
  number: Int,
  span: Span,
  shift: Shift,
  goal: Goal,
  edit found: List<Preview>,
) {
  @sketch.estimate(@proposed, @sketch.mix_crowds(@mixer, @proposed, span), span, edit @new_levels)
  estimates = Estimates { span, before: @pieces[number].levels, after: @new_levels, shift }
  previews.compare(@sketch, estimates, @scale, goal, edit found)
}

fn sum_of(parts: [Preview]) -> Forecast {
  var sum = Forecast {}
  for part in parts { sum = sum.plus(part.forecast) }
  sum
}

// A preview's exact readings, with the faders as they are and as proposed.
data Comparison { start: Int, before: Readings, after: Readings }

// Mixes the previews that are most in doubt, in growing batches, until there's a verdict. `after`
// has what's known of the mix with the proposed faders.
fn SoundDesk.settle(
  edit self,
  take unsettled: List<Preview>,
  goal: Goal,
  edit after: MixCache,
) -> Bool {
  room = sound.room_energy(@show)
  var settled = List<Comparison>()
  loop {
    forecast = forecast_of(settled, unsettled, goal, @show)
    if goal.verdict(forecast) is some(is_met) { return is_met }
    unsettled.sort_by(preview => goal.doubt(preview.forecast, forecast))
    batch = unsettled.split_off(max(unsettled.size - settled.size / 2 - 1, 0))
    @fill_gaps(batch.map(needed_by), edit after)
    for preview in batch {
      (was, now) = (read(preview, @known, room), read(preview, after, room))
      settled.push(Comparison { start: preview.span.start, before: was, after: now })
    }

    settled.sort_by(comparison => comparison.start)
  }
}

// Once nothing unsettled can be over a limit, that measure's relief is exact to the last bit.
fn forecast_of(settled: [Comparison], unsettled: [Preview], goal: Goal, show: Show) -> Forecast {
  rest = sum_of(unsettled)
  if settled.is_empty() { return rest }

  var before = Readings {}, after = Readings {}
  for comparison in settled {
    before.extend(comparison.before)
    after.extend(comparison.after)
  }

  goal.forecast(before, after, sound.thresholds(show), rest)
}

fn SoundDesk.fill_gaps(edit self, spans: [Span], edit after: MixCache) {
  (gaps, known) = (after.gaps(spans), @known)
  @bytes_mixed += gaps.sum(gap => @mixer.bytes_in(gap))
  remixes = @mixer.remix(@faders, @proposed, gaps, edit @buffer, span => not known.knows(span))
  for remix in remixes {
    if not @known.knows(remix.span) { @known.during(remix.span).copy_from(remix.first) }
    after.during(remix.span).copy_from(remix.second)
  }
}

fn needed_by(preview: Preview) -> Span {
  preview.span.with_earlier(if preview.is_jump { history } else { tenth })
}

// Reads only the preview's own measure.
fn read(preview: Preview, mixed: MixCache, room: Int) -> Readings {
  energies = mixed.during(needed_by(preview))
  if preview.is_jump { return Readings { jump: sound.jumps(energies, room) } }
  Readings { level: sound.levels(energies) }
}
