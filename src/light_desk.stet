// Tries out changes to the light cues. Only the lines that a change bends are weighed again.
import ./agenda { Choice, Remedy }
import ./courses { Course }
import ./gap_list { GapList }
import ./glare { Excess }
import ./goals { Forecast, Goal, Outcome }
import ./light { Bookmarks, Rig }
import ./light_proposal { Proposal }
import ./lines { Line }
import ./readings { Measure, Thresholds }
import ./revision { Adjustment }
import ./search { Desk }
import ./shows { Show }
import ./timeline { Span, tenth }
import ./tracing

// In a run of interrupted fades, a cue's reach is the rest of the run, though a change soon dies
// away. So a turn mustn't scan its reach unless it has to.
//
// `excesses` has an item for each line, and `total` is their sum. `calm` has a span that's known to
// be within the limit, for the level and then for the jump. The turn so far rests on no moment from
// `footprint_end` on. The last four fields are for the change that's being tried, and are kept to
// reuse their memory.
pub type LightDesk {
  show: read Show,
  limits: Thresholds,
  rig: Rig,
  bookmarks: Bookmarks,
  courses: GapList<Course>,
  lines: GapList<Line>,
  excesses: GapList<Excess>,
  total: Excess,
  calm: [Span?; 2] = [none; 2],
  footprint_end: Int = 0,
  proposal: Proposal,
  new_courses: List<Course> = [],
  new_lines: List<Line> = [],
  new_excesses: List<Excess> = [],
}

pub fn LightDesk.new(show: Show, take rig: Rig) -> LightDesk {
  limits = light.thresholds(show)
  (all_courses, all_lines, bookmarks) = (rig.courses(), rig.lines(), rig.bookmarks())
  var excesses = List<Excess>()
  glare.weigh([], all_lines, limits, edit excesses)
  LightDesk {
    show,
    limits,
    rig,
    bookmarks,
    courses: GapList.of(all_courses),
    lines: GapList.of(all_lines),
    total: glare.total(excesses),
    excesses: GapList.of(excesses),
    proposal: Proposal(),
  }
}

pub LightDesk is Desk {
  fn cut_step(self) -> Int { 5 }  // percent

  fn reach(self, choices: [Choice]) -> Span {
    var end = 0
    for choice in choices {
      end = max(end, light_proposal.end_of_effect(@rig, choice.cue))
    }

    Span { start: @show.cues[choices[0].cue].at, end: end + tenth }.until(@show.length)
  }

  fn may_help(edit self, reach: Span, measure: Measure, _remedy: Remedy) -> Bool {
    if @first_excess(reach, measure) < reach.end { return true }
    @footprint_end = reach.end
    false
  }

  fn allowance(self, _cue: Int) -> Adjustment {
    Adjustment { cut: @show.allowance.light_cut, extra_fade: @show.allowance.light_fade }
  }

  fn least_gain(self, _choices: [Choice], _remedy: Remedy, _amount: Int) -> F64 { 1.0 }

  fn try_change(edit self, choices: [Choice], reach: Span, goal: Goal) -> Bool {
    // If cues with the same time share a lamp, only the last has time to fade it. So a joint fade
    // changes no lamp twice.
    @proposal.clear()
    for Choice { cue, adjustment } in choices {
      :light(moves) = @show.cues[cue].action else panic("it's a light cue")
      @proposal.add(@rig, cue, (number, time_left) => {
        revision.revise_move(@show, moves[number], adjustment, time_left)
      })
    }

    if @proposal.is_empty() { return goal.is_met_by(Outcome {}) }
    @seek(reach.start)
    changed = reach.until(@proposal.end + tenth)
    @footprint_end = max(@footprint_end, changed.end)
    bent = @courses.count_ahead(course => course.start < changed.end)
    count = @count_before(@courses.ahead()[bent - 1].end)
    courses.apply(@courses.ahead()[..bent], @proposal.corners(), edit @new_courses)
    tracing.trace(
      @new_courses,
      edit @new_lines,
      at => @rig.sum_from(at, @proposal.ramps, edit @bookmarks),
    )
    glare.weigh(@lines.behind(), @new_lines, @limits, edit @new_excesses)
    (before, after) = (glare.total(@excesses.ahead()[..count]), glare.total(@new_excesses))
    compared = if goal is :worsen_no_moment { changed } else { reach }
    is_met = goal.verdict(@forecast(before, after, @total, compared))
      else @settle(before, after, count, compared, goal)
    if not is_met { return false }

    @rig.replace_ramps(@proposal.ramps)
    @courses.splice(bent, @new_courses)
    @lines.splice(count, @new_lines)
    @excesses.splice(count, @new_excesses)
    @total.level += after.level - before.level
    @total.jump += after.jump - before.jump
    @calm.fill(none)
    true
  }

  fn end_turn(edit self, reach: Span) -> Span {
    reach.until(max(replace(edit @footprint_end, 0), reach.start + 1))
  }
}

// A moment before which none of the reach is over a measure's limit. If that's inside the reach,
// the line there has some excess.
fn LightDesk.first_excess(edit self, reach: Span, measure: Measure) -> Int {
  @seek(reach.start)
  edit calm = @calm[if measure.is_jump { 1 } else { 0 }]
  (ahead, excesses) = (@lines.ahead(), @excesses.ahead())
  var count = 0
  if calm is some(known) and known.has(reach.start) {
    if known.end >= reach.end { return known.end }
    count = ahead.partition_point(line => line.start < known.end)
  }

  while ahead.get(count) is some(line) and line.start < reach.end {
    if (if measure.is_jump { excesses[count].jump } else { excesses[count].level }) > 0 { break }
    count += 1
  }

  end = max(ahead.get(count)?.start else @show.length, reach.start)
  calm = Span { start: reach.start, end }
  end
}

// Moves the cursors to the start of the course that has this moment.
fn LightDesk.seek(edit self, moment: Int) {
  @courses.seek_past(course => course.end <= moment)
  start = @courses.ahead()[0].start
  @lines.seek_past(line => line.end <= start)
  @excesses.seek(@lines.behind().size)
}

// How many lines from the cursor on start before a moment.
fn LightDesk.count_before(self, moment: Int) -> Int {
  @lines.count_ahead(line => line.start < moment)
}

// The excess of the lines from the cursor up to a moment, including all of the last one.
fn LightDesk.excess_until(self, moment: Int) -> Excess {
  glare.total(@excesses.ahead()[..@count_before(moment)])
}

// Decides a change that's too close to call from the whole show's excess.
fn LightDesk.settle(
  edit self,
  before: Excess,
  after: Excess,
  count: Int,
  reach: Span,
  goal: Goal,
) -> Bool {
  @footprint_end = max(@footprint_end, reach.end)
  forecast = @forecast(before, after, @excess_until(reach.end), reach)
  goal.verdict(forecast) else goal.is_met_by(@outcome(count, reach, goal))
}

// What it would do to change some lines' excess, if that of the reach is at most `nearby`. A relief
// always comes with a lower reading, which is all that this desk's `least_gain` asks for.
fn LightDesk.forecast(
  self,
  before: Excess,
  after: Excess,
  nearby: Excess,
  reach: Span,
) -> Forecast {
  level = relief_range(before.level, after.level, nearby.level, reach.size(), @limits.level)
  jump = relief_range(before.jump, after.jump, nearby.jump, reach.size(), @limits.jump)
  may_worsen = after != Excess {}
  must_worsen = after.level > before.level or after.jump > before.jump
  Forecast {
    worst: Outcome {
      level_relief: level.0,
      jump_relief: jump.0,
      lowers_some: true,
      worsens_some: may_worsen,
    },
    best: Outcome {
      level_relief: level.1,
      jump_relief: jump.1,
      lowers_some: true,
      worsens_some: must_worsen,
    },
  }
}

// A float holds any whole number up to this, with room to spare.
const exact_in_a_float = F64(1 << 52)

// These sums are exact, but an outcome adds floats over all the `moments` of a cue's reach, whose
// excess is at most `nearby`. Returns the least and most relief that its rounding could give.
fn relief_range(before: Int, after: Int, nearby: Int, moments: Int, limit: Int) -> (F64, F64) {
  largest_sum = F64(nearby) + F64(after)
  is_sum_exact = largest_sum <= exact_in_a_float
  if before == after and is_sum_exact { return (0.0, 0.0) }
  error = 2.0 * largest_sum * F64(if is_sum_exact { 4 } else { moments + 4 }) * F64.epsilon()
  scale = F64(limit).powi(2)
  ((F64(before - after) - error) / scale, (F64(before - after) + error) / scale)
}

// Reads every moment of the reach, for a change that's too close to call.
fn LightDesk.outcome(self, count: Int, reach: Span, goal: Goal) -> Outcome {
  earlier = @lines.behind().last_items(tenth)
  ahead = @lines.ahead()[..max(@count_before(reach.end), count)]
  before = lines.read(earlier + ahead, reach)
  after = lines.read(earlier + @new_lines + ahead[count..], reach)
  goal.outcome(before, after, @limits)
}
