// Keeps the whole show's light, and how far it's over the limits, while the planner changes it.
// Only the lines that a change bends are traced and weighed again.
import ./courses { Corner, Course }
import ./exact_sum { ExactSum }
import ./gap_list { GapList }
import ./glare { Excess }
import ./light { Rig }
import ./lines { Line }
import ./readings { Measure, Readings, Thresholds }
import ./timeline { Span, tenth }
import ./tracing

// For each measure, a span that's known to be within its limit.
type Calm { level: Span? = none, jump: Span? = none }

// Each course has one or more `lines`, each line has one of the `excesses`, and `total` is their
// sum. The three lists' cursors are at the same moment. Only `seek` moves them, and only `commit`
// changes the light.
pub type Ledger {
  pub readonly limits: Thresholds,
  length: Int,
  courses: GapList<Course>,
  lines: GapList<Line>,
  excesses: GapList<Excess>,
  pub readonly total: Excess,
  calm: Calm = Calm {},
}

// A stretch of changed light, to replace so many courses and lines from the ledger's cursor on. Its
// excess was `before`, and would be `after`. It's only good until that cursor next moves.
pub type Draft {
  courses: List<Course> = [],
  lines: List<Line> = [],
  excesses: List<Excess> = [],
  courses_replaced: Int = 0,
  lines_replaced: Int = 0,
  pub readonly before: Excess = Excess {},
  pub readonly after: Excess = Excess {},
}

pub fn Draft.new() -> Draft { Draft {} }

pub fn Ledger.new(rig: Rig, limits: Thresholds) -> Ledger {
  all_lines = rig.lines()
  var excesses = List<Excess>()
  glare.weigh([], all_lines, limits, edit excesses)
  Ledger {
    limits,
    length: rig.length,
    courses: GapList.of(rig.courses()),
    lines: GapList.of(all_lines),
    total: glare.total(excesses),
    excesses: GapList.of(excesses),
  }
}

// Makes `draft` the light with some corners added, which change no reading outside the span.
// `sum_from` gives the changed light's exact sum.
pub fn Ledger.redraw(
  edit self,
  changed: Span,
  corners: [Corner],
  edit draft: Draft,
  sum_from: fn(Int) -> ExactSum,
) {
  @seek(changed.start)
  bent = @courses.ahead()[..@courses.count_ahead(course => course.start < changed.end)]
  draft.courses_replaced = bent.size
  draft.lines_replaced = @count_before(bent[bent.size - 1].end)
  courses.apply(bent, corners, edit draft.courses)
  tracing.trace(draft.courses, edit draft.lines, sum_from)
  glare.weigh(@lines.behind(), draft.lines, @limits, edit draft.excesses)
  draft.before = glare.total(@excesses.ahead()[..draft.lines_replaced])
  draft.after = glare.total(draft.excesses)
}

pub fn Ledger.commit(edit self, draft: Draft) {
  @courses.splice(draft.courses_replaced, draft.courses)
  @lines.splice(draft.lines_replaced, draft.lines)
  @excesses.splice(draft.lines_replaced, draft.excesses)
  @total.level += draft.after.level - draft.before.level
  @total.jump += draft.after.jump - draft.before.jump
  @calm = Calm {}
}

// Reads every moment of a span that starts with the draft's change, without it and with it.
pub fn Ledger.compare(self, draft: Draft, span: Span) -> (Readings, Readings) {
  earlier = @lines.behind().last_items(tenth)
  ahead = @lines.ahead()[..max(@count_before(span.end), draft.lines_replaced)]
  before = lines.read(earlier + ahead, span)
  after = lines.read(earlier + draft.lines + ahead[draft.lines_replaced..], span)
  (before, after)
}

// The excess of the lines from the cursor up to a moment, including all of the last one.
pub fn Ledger.excess_until(self, moment: Int) -> Excess {
  glare.total(@excesses.ahead()[..@count_before(moment)])
}

// This is false only if all of the span is within a measure's limit.
pub fn Ledger.may_be_over(edit self, span: Span, measure: Measure) -> Bool {
  @seek(span.start)
  edit calm = if measure.is_jump { @calm.jump } else { @calm.level }
  (ahead, excesses) = (@lines.ahead(), @excesses.ahead())
  var count = 0
  if calm is some(known) and known.has(span.start) {
    if known.end >= span.end { return false }
    count = ahead.partition_point(line => line.start < known.end)
  }

  while ahead.get(count) is some(line) and line.start < span.end {
    if (if measure.is_jump { excesses[count].jump } else { excesses[count].level }) > 0 { break }
    count += 1
  }

  end = max(ahead.get(count)?.start else @length, span.start)
  calm = Span { start: span.start, end }
  end < span.end
}

// Moves the cursors to the start of the course that has this moment.
fn Ledger.seek(edit self, moment: Int) {
  @courses.seek_past(course => course.end <= moment)
  start = @courses.ahead()[0].start
  @lines.seek_past(line => line.end <= start)
  @excesses.seek(@lines.behind().size)
}

// How many lines from the cursor on start before a moment.
fn Ledger.count_before(self, moment: Int) -> Int { @lines.count_ahead(line => line.start < moment) }
