// What the crew is told.
import unicode
import ./readings { Measure }
import ./shows { Action, Lamp, Show }
import ./sound
import ./survey { Summary, Survey }
import ./timeline { seconds_text, time_text }

// Lists the show's four peaks, and then its surprises.
pub fn measurements(show: Show, survey: Survey) -> Text {
  "{peak_table(show, survey)}\n{surprise_table(show, survey)}"
}

fn peak_table(show: Show, survey: Survey) -> Text {
  var rows: List<List<Text>> = [["measure", "peak", "at", "limit", "over for"]]
  for measure in Measure.all {
    Summary { limit, peak, moments_over, .. } = survey.summary(measure)
    rows.push([
      measure.label,
      reading_text(show, measure, peak.value),
      time_text(peak.at),
      reading_text(show, measure, limit),
      "{seconds_text(moments_over)} s",
    ])
  }

  unicode.format_table(rows, [:left, :right, :right, :right, :right])
}

fn surprise_table(show: Show, survey: Survey) -> Text {
  found = survey.surprises()
  if found.is_empty() { return "Nothing is over a limit.\n" }
  var rows: List<List<Text>> = [["from", "to", "over in", "peak", "cues"]]
  for surprise in found {
    rows.push([
      time_text(surprise.span.start),
      time_text(surprise.span.end),
      surprise.kind.measure.label,
      reading_text(show, surprise.kind.measure, surprise.peak),
      surprise.causes.map(index => show.cues[index].name).join(" "),
    ])
  }

  unicode.format_table(rows, [:right, :right, :left, :right])
}

fn reading_text(show: Show, measure: Measure, value: Int) -> Text {
  match measure {
    :loudness => decibel_text(value, sound.full_scale(show.audio))
    :sound_jump => decibel_text(value, sound.no_jump)
    :brightness | :light_jump => "{value} lux"
  }
}

fn decibel_text(value: Int, reference: Int) -> Text {
  if value == 0 { "silent" } else { "{sound.to_decibels(value, reference).to_fixed(1)} dB" }
}

// Lists each level and fade that a revision changed.
pub fn changes(show: Show, revised: Show) -> Text {
  var rows = List<List<Text>>()
  for index, cue in show.cues {
    for change in differences(cue.action, revised.cues[index].action, show.lamps) {
      rows.push([time_text(cue.at), cue.name, change.subject, change.details.join(", ")])
    }
  }

  if rows.is_empty() { "None.\n" } else { unicode.format_table(rows, [:right]) }
}

// What changed about a sound or a lamp.
type Change { subject: Text, details: List<Text> }

fn differences(written: Action, revised: Action, lamps: [Lamp]) -> List<Change> {
  var found = List<Change>()
  if written is :sound(was) and revised is :sound(now) {
    details = level_change(was.level, now.level, " dB") + fade_change(was.fade, now.fade)
    found.push(Change { subject: was.file, details })
  }

  if written is :light(moves) and revised is :light(new_moves) {
    for index, was in moves {
      now = new_moves[index]
      details = level_change(was.level, now.level, "%") + fade_change(was.fade, now.fade)
      found.push(Change { subject: lamps[was.lamp].name, details })
    }
  }

  found.filter(change => not change.details.is_empty())
}

fn level_change(was: Int, now: Int, unit: Str) -> List<Text> {
  if was == now { [] } else { ["level {was} -> {now}{unit}"] }
}

fn fade_change(was: Int, now: Int) -> List<Text> {
  if was == now { [] } else { ["fade {seconds_text(was)} -> {seconds_text(now)} s"] }
}
