// The audience's guide to a show's surprises.
import ./readings { Measure }
import ./shows { Show }
import ./surprises { Surprise }
import ./survey { Survey }
import ./timeline { Span, clock_text, plain_clock, second }

type Scene { title: Str, span: Span }

// Each of the show's readings that's over its limit is in a surprise whose notice is in the text.
pub spec fn warns_of_everything(text: [u8], show: Show, survey: Survey) -> Bool {
  every measure: Measure {
    found = survey.summary(measure)
    found.readings.size == show.length and every at in 0..show.length {
      if found.readings[at] > found.limit {
        any each in found.surprises {
          each.span.start <= at < each.span.end and includes(text, notice(each))
        }
      }
    }
  }
}

// A surprise's times, rounded outward to whole seconds, and its kind.
spec fn notice(surprise: Surprise) -> [u8] {
  (from, to) = (plain_clock(surprise.span.start / 100), plain_clock((surprise.span.end + 99) / 100))
  "  " + from + " to " + to + "  " + surprise.kind.warning
}

spec fn includes(text: [u8], part: [u8]) -> Bool {
  any at in 0..=text.size { appears_at(text, part, at) }
}

// A surprise is listed under every scene that it touches, since people look up one scene at a time.
pub fn write(show: Show, survey: Survey) -> Text {
  proved require every measure: Measure { survey.summary(measure).readings.size == show.length }
  claim warns_of_everything(result, show, survey)

  var text = """
    {show.title}: what to expect

    This guide lists the moments that may feel loud, bright or sudden.
    Times are counted from the start of the show, which ends at {clock_text(show.length.round_up(second))}.\n
    """
  found = survey.surprises()
  all_scenes = scenes(show)
  for number, scene in all_scenes {
    invariant every i in 0..number { lists(text, found, all_scenes[i].span) }

    more = section(show, scene, found)
    proof joining_keeps_notices(text, more, found)
    text.add(more)
  }

  prove every each in found {
    if 0 <= each.span.start < show.length and each.span.start < each.span.end {
      includes(text, notice(each))
    }
  }

  text
}

// The text has a notice of each of these surprises that touches the span.
spec fn lists(text: [u8], found: [Surprise], span: Span) -> Bool {
  every each in found {
    if max(each.span.start, span.start) < min(each.span.end, span.end) {
      includes(text, notice(each))
    }
  }
}

fn section(show: Show, scene: Scene, found: [Surprise]) -> Text {
  claim lists(result, found, scene.span)

  var text = "\n{scene.title} (from {clock_text(scene.span.start)})\n"
  if not found.any(surprise => surprise.span.overlaps(scene.span)) { text.add("  No surprises.\n") }
  for number, surprise in found {
    // Each surprise so far that touches the scene has its notice.
    invariant lists(text, found[..number], scene.span)

    if not surprise.span.overlaps(scene.span) { continue }
    more = line(show, surprise)
    proof joining_keeps_notices(text, more, found)
    text.add(more)
  }

  text
}

// Divides the whole show into scenes, including any time before the first.
fn scenes(show: Show) -> List<Scene> {
  claim every at in 0..show.length {
    any scene in result { scene.span.start <= at < scene.span.end }
  }

  var found = List<Scene>(), title: Str = "The beginning", start = 0
  for cue in show.cues {
    if cue.action is not :scene { continue }
    if cue.at > start {
      found.push(Scene { title, span: Span { start, end: cue.at } })
    }

    title = cue.description
    start = cue.at
  }

  found.push(Scene { title, span: Span { start, end: show.length } })
  found
}

// The times are rounded outward to whole seconds, so they take in all of the span.
fn line(show: Show, surprise: Surprise) -> Text {
  claim appears_at(result, notice(surprise), 0)

  (from, to) = (clock_text(surprise.span.start), clock_text(surprise.span.end.round_up(second)))
  "  {from} to {to}  {surprise.kind.warning}{causes_text(show, surprise)}\n"
}

fn causes_text(show: Show, surprise: Surprise) -> Text {
  causes = Set.of(surprise.causes.map(cue => show.cues[cue].description)).keys()
  if causes.is_empty() { "" } else { ": {causes.join("; ")}" }
}

proof fn joining_keeps_notices(first: [u8], last: [u8], found: [Surprise]) {
  claim every each in found {
    if includes(first, notice(each)) or includes(last, notice(each)) {
      includes(first + last, notice(each))
    }
  }
}
