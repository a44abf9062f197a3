// The audience's guide to a show's surprises.
import ./shows { Show }
import ./surprises { Surprise }
import ./survey { Survey }
import ./timeline { Span, clock_text, second }

type Scene { title: Str, span: Span }

// A surprise is listed under every scene that it touches, since people look up one scene at a time.
pub fn write(show: Show, survey: Survey) -> Text {
  var text = """
    {show.title}: what to expect

    This guide lists the moments that may feel loud, bright or sudden.
    Times are counted from the start of the show, which ends at {clock_text(show.length.round_up(second))}.\n
    """
  found = survey.surprises()
  for scene in scenes(show) {
    text.add("\n{scene.title} (from {clock_text(scene.span.start)})\n")
    during = found.filter(surprise => surprise.span.overlaps(scene.span))
    if during.is_empty() { text.add("  No surprises.\n") }
    for surprise in during {
      text.add("  {times(surprise.span)}  {warning(show, surprise)}\n")
    }
  }

  text
}

// Divides the whole show into scenes, including any time before the first.
fn scenes(show: Show) -> List<Scene> {
  var found = List<Scene>(), title: Str = "The beginning", start = 0
  for cue in show.cues {
    if cue.action is not :scene { continue }
    if cue.at > start {
      found.push(Scene { title, span: Span { start, end: cue.at } })
    }

    title = cue.description
    start = cue.at
  }

  found.push(Scene { title, span: Span { start, end: show.length } })
  found
}

// The times are rounded outward to whole seconds, so they take in all of the span.
fn times(span: Span) -> Text {
  "{clock_text(span.start)} to {clock_text(span.end.round_up(second))}"
}

fn warning(show: Show, surprise: Surprise) -> Text {
  causes = Set.of(surprise.causes.map(cue => show.cues[cue].description)).keys()
  if causes.is_empty() { return surprise.kind.warning }
  "{surprise.kind.warning}: {causes.join("; ")}"
}
