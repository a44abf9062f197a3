// The audience's guide to a show's surprises.
import ./bangs { are_partners, begin_together }
import ./readings { Measure }
import ./shows { Show }
import ./surprises { Surprise }
import ./survey { Survey }
import ./timeline { Span, clock_text, plain_clock, second }

type Scene { title: Str, span: Span }

// Each of the show's readings that's over its limit is in a surprise, and the text warns of it.
pub spec fn warns_of_everything(text: [u8], show: Show, survey: Survey) -> Bool {
  every measure: Measure {
    found = survey.summary(measure)
    found.readings.size == show.length and every at in 0..show.length {
      if found.readings[at] > found.limit {
        any each in found.surprises {
          each.span.start <= at < each.span.end and warns_of(text, each, at)
        }
      }
    }
  }
}

// The text has the surprise's own notice or, for a sound, a bang's that takes in this moment of it.
spec fn warns_of(text: [u8], surprise: Surprise, at: Int) -> Bool {
  includes(text, notice(surprise.span, surprise.kind.warning))
    or (surprise.kind is :loud_sound | :sudden_sound and any bang: Span {
      is_bang_for(bang, surprise, at) and includes(text, bang_notice(bang))
    })
}

spec fn is_bang_for(bang: Span, sound: Surprise, at: Int) -> Bool {
  begin_together(sound.span, bang)
    and (sound.kind is :sudden_sound or bang.end == sound.span.end)
    and takes_in(bang, at)
}

// A span's times, rounded outward to whole seconds, and a warning.
spec fn notice(span: Span, warning: [u8]) -> [u8] {
  (from, to) = (plain_clock(span.start / 100), plain_clock((span.end + 99) / 100))
  "  " + from + " to " + to + "  " + warning
}

spec fn bang_notice(span: Span) -> [u8] { notice(span, "Sudden loud sound") }

// The moment is within the times of the span's notice.
spec fn takes_in(span: Span, at: Int) -> Bool {
  span.start / 100 * 100 <= at < (span.end + 99) / 100 * 100
}

spec fn includes(text: [u8], part: [u8]) -> Bool {
  any at in 0..=text.size { appears_at(text, part, at) }
}

// A surprise is listed under every scene that it touches, since people look up one scene at a time.
pub fn write(show: Show, survey: Survey) -> Text {
  proved require every measure: Measure { survey.summary(measure).readings.size == show.length }
  claim warns_of_everything(result, show, survey)

  var text = """
    {show.title}: what to expect

    This guide lists the moments that may feel loud, bright or sudden.
    Times are counted from the start of the show, which ends at {clock_text(show.length.round_up(second))}.\n
    """
  found = survey.surprises()
  partners = bangs.find_partners(found, found.map(surprise => causes_text(show, surprise)))
  all_scenes = scenes(show)
  for number, scene in all_scenes {
    invariant every i in 0..number { lists(text, found, all_scenes[i].span) }

    more = section(show, scene, found, partners)
    proof joining_keeps_notices(text, more)
    text.add(more)
  }

  prove every each in found {
    every at in max(each.span.start, 0)..min(each.span.end, show.length) {
      warns_of(text, each, at)
    }
  }

  text
}

// The text warns of each moment that these surprises have in the span.
spec fn lists(text: [u8], found: [Surprise], span: Span) -> Bool {
  every each in found {
    every at in max(each.span.start, span.start)..min(each.span.end, span.end) {
      warns_of(text, each, at)
    }
  }
}

fn section(show: Show, scene: Scene, found: [Surprise], partners: [Int?]) -> Text {
  proved require are_partners(found, partners) and scene.span.start >= 0
  claim lists(result, found, scene.span)

  var text = "\n{scene.title} (from {clock_text(scene.span.start)})\n"
  numbers = listed_under(scene.span, found, partners)
  if numbers.is_empty() { text.add("  No surprises.\n") }
  for done, number in numbers {
    // Each surprise so far has its notice.
    invariant every i in numbers[..done] {
      includes(text, notice(times_of(found, i, partners[i]), warning_for(found[i], partners[i])))
    }

    (surprise, partner) = (found[number], partners[number])
    more = line(show, surprise, times_of(found, number, partner), warning_for(surprise, partner))
    proof joining_keeps_notices(text, more)
    text.add(more)
  }

  // A bang's notice does for both of its sounds.
  prove every i in 0..found.size {
    if found[i].kind is :loud_sound
        and partners[i] is not none
        and found[i].span.overlaps(scene.span) {
      includes(text, bang_notice(times_of(found, i, partners[i])))
    }
  }

  prove every i in 0..found.size {
    every at in max(found[i].span.start, scene.span.start)..min(found[i].span.end, scene.span.end) {
      warns_of(text, found[i], at)
    }
  } by {
    if partners[i] is some(other) {
      loud = if found[i].kind is :loud_sound { i } else { other }
      a_bang_warns(text, found[i], times_of(found, loud, partners[loud]))
    }
  }

  text
}

proof fn a_bang_warns(text: [u8], surprise: Surprise, bang: Span) {
  claim every at: Int {
    if surprise.kind is :loud_sound | :sudden_sound
        and is_bang_for(bang, surprise, at)
        and includes(text, bang_notice(bang)) {
      warns_of(text, surprise, at)
    }
  }
}

// The places of the surprises that have a line under a scene, in order of their printed first time.
fn listed_under(scene: Span, found: [Surprise], partners: [Int?]) -> List<Int> {
  claim every i in result { 0 <= i < found.size }
  claim every i in 0..found.size {
    if needs_line(found, partners, i, scene) { result.has(i) }
  }

  var numbers = List<Int>()
  for number in 0..found.size {
    if needs_line(found, partners, number, scene) { numbers.push(number) }
  }

  numbers.sort_by(number => times_of(found, number, partners[number]).start / second)
  numbers
}

// A bang's sudden sound only loses its line if the bang's is under this scene too, and lasts for
// all of its moments there. Otherwise some of them would have no warning.
fn needs_line(found: [Surprise], partners: [Int?], number: Int, scene: Span) -> Bool {
  surprise = found[number]
  if not surprise.span.overlaps(scene) { return false }
  if surprise.kind is not :sudden_sound { return true }
  (loud, part) = (found[partners[number] else return true].span, surprise.span.within(scene))
  not loud.overlaps(scene) or (part.end - 1) / second > (loud.end - 1) / second
}

// A bang's line is its loud sound's, but begins with the earlier of the two.
fn times_of(found: [Surprise], number: Int, partner: Int?) -> Span {
  Surprise { kind, span, .. } = found[number]
  if kind is not :loud_sound { return span }
  Span { ..span, start: min(span.start, found[partner else return span].span.start) }
}

fn warning_for(surprise: Surprise, partner: Int?) -> Str {
  if surprise.kind is :loud_sound and partner is not none {
    "Sudden loud sound"
  } else {
    surprise.kind.warning
  }
}

// Divides the whole show into scenes, including any time before the first.
fn scenes(show: Show) -> List<Scene> {
  claim every at in 0..show.length {
    any scene in result { scene.span.start <= at < scene.span.end }
  }

  claim every scene in result { scene.span.start >= 0 }

  var found = List<Scene>(), title: Str = "The beginning", start = 0
  for cue in show.cues {
    if cue.action is not :scene { continue }
    if cue.at > start {
      found.push(Scene { title, span: Span { start, end: cue.at } })
    }

    title = cue.description
    start = cue.at
  }

  found.push(Scene { title, span: Span { start, end: show.length } })
  found
}

// The times are rounded outward to whole seconds, so they take in all of the span.
fn line(show: Show, surprise: Surprise, span: Span, warning: Str) -> Text {
  claim appears_at(result, notice(span, warning), 0)

  (from, to) = (clock_text(span.start), clock_text(span.end.round_up(second)))
  "  {from} to {to}  {warning}{causes_text(show, surprise)}\n"
}

fn causes_text(show: Show, surprise: Surprise) -> Text {
  causes = Set.of(surprise.causes.map(cue => show.cues[cue].description)).keys()
  if causes.is_empty() { "" } else { ": {causes.join("; ")}" }
}

proof fn joining_keeps_notices(first: [u8], last: [u8]) {
  claim every part: [u8] {
    if includes(first, part) or includes(last, part) { includes(first + last, part) }
  }
}
