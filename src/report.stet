// What the crew is told.
import unicode
import ./readings { Measure }
import ./safety
import ./shows { Action, Move, Show }
import ./sound
import ./summary { Summary }
import ./survey { Survey }
import ./timeline { add_seconds, seconds_text, time_text }

// Lists the show's four peaks, and then its surprises.
pub fn measurements(show: Show, survey: Survey) -> Text {
  "{peak_table(show, survey)}\n{surprise_table(show, survey)}"
}

fn peak_table(show: Show, survey: Survey) -> Text {
  var rows: List<List<Text>> = [["measure", "peak", "at", "limit", "over for"]]
  for measure in Measure.all {
    Summary { limit, peak, moments_over, .. } = survey.summary(measure)
    rows.push([
      measure.label,
      reading_text(show, measure, peak.value),
      time_text(peak.at),
      reading_text(show, measure, limit),
      "{seconds_text(moments_over)} s",
    ])
  }

  unicode.format_table(rows, [:left, :right, :right, :right, :right])
}

fn surprise_table(show: Show, survey: Survey) -> Text {
  found = survey.surprises()
  if found.is_empty() { return "Nothing is over a limit.\n" }
  var rows: List<List<Text>> = [["from", "to", "over in", "peak", "cues"]]
  for surprise in found {
    rows.push([
      time_text(surprise.span.start),
      time_text(surprise.span.end),
      surprise.kind.measure.label,
      reading_text(show, surprise.kind.measure, surprise.peak),
      surprise.causes.map(index => show.cues[index].name).join(" "),
    ])
  }

  unicode.format_table(rows, [:right, :right, :left, :right])
}

fn reading_text(show: Show, measure: Measure, value: Int) -> Text {
  match measure {
    :loudness => decibel_text(value, sound.full_scale(show.audio))
    :sound_jump => decibel_text(value, sound.no_jump)
    :brightness | :light_jump => "{value} lux"
  }
}

fn decibel_text(value: Int, reference: Int) -> Text {
  if value == 0 { "silent" } else { "{sound.to_decibels(value, reference).to_fixed(1)} dB" }
}

// Lists each level and fade that a revision changed.
pub fn changes(show: Show, revised: Show) -> Text {
  changed = List
    .filled_by(show.cues.size, index => index)
    .filter(index => show.cues[index].action != revised.cues[index].action)
  if changed.is_empty() { return "None.\n" }

  // There's a subject for each lamp and then each changed cue, which is blank if it has no row.
  var subjects = List<Text>.filled(show.lamps.size + changed.size, "")
  for number, index in changed {
    if show.sound_of(index) is some(started) and show.cues[started].action is :sound(played) {
      subjects[show.lamps.size + number] = played.file
    }

    each_changed_move(show.cues[index].action, revised.cues[index].action, (was, _) => {
      if subjects[was.lamp].is_empty() { subjects[was.lamp] = show.lamps[was.lamp].name }
    })
  }

  // The rows repeat a few cells many times, so each cell is laid out just once.
  times = column(changed.map(index => time_text(show.cues[index].at)), :right)
  names = column(changed.map(index => show.cues[index].name), :left)
  subjects = column(subjects, :left)
  var text = ""
  for number, index in changed {
    (written, action) = (show.cues[index].action, revised.cues[index].action)
    start = times[number] + names[number]
    if level_and_fade(written) is some(was) and level_and_fade(action) is some(now) {
      text.add("{start}{subjects[show.lamps.size + number]}")
      add_details(edit text, (was.0, now.0), " dB", (was.1, now.1))
    }

    each_changed_move(written, action, (was, now) => {
      text.add("{start}{subjects[was.lamp]}")
      add_details(edit text, (was.level, now.level), "%", (was.fade, now.fade))
    })
  }

  text
}

fn level_and_fade(action: Action) -> (Int, Size)? {
  match action {
    :sound(played) => (played.level, played.fade)
    :level(change) => (change.level, change.fade)
    :scene | :stop(_) | :light(_) => none
  }
}

fn each_changed_move(written: Action, revised: Action, visit: fn(Move, Move)) {
  :light(moves) = written else return
  :light(new_moves) = revised else return
  for index, was in moves {
    if was != new_moves[index] { visit(was, new_moves[index]) }
  }
}

// Pads each cell as a table would, up to the start of the next column.
fn column(cells: [Text], alignment: unicode.Align) -> List<Text> {
  table = unicode.format_table(cells.map(cell => [cell, "|"].list()), [alignment])
  table.lines().map(line => copy line.trim_suffix("|"))
}

fn add_details(edit text: Text, level: (Int, Int), unit: Str, fade: (Size, Size)) {
  if level.0 != level.1 { text.add("level {level.0} -> {level.1}{unit}") }
  if fade.0 != fade.1 {
    text.add(if level.0 == level.1 { "fade " } else { ", fade " })
    add_seconds(edit text, fade.0)
    text.add(" -> ")
    add_seconds(edit text, fade.1)
    text.add(" s")
  }

  text.add("\n")
}

// The section that ends a report, which is empty unless a cue lowers a safety lamp.
pub fn safety_section(show: Show) -> Text {
  rows: List<List<Text>> = safety.lowerings(show).map(each => {
    cue = show.cues[each.cue]
    [time_text(cue.at), cue.name, show.lamps[each.lamp].name, "level {each.from} -> {each.to}%"]
  })

  if rows.is_empty() { return "" }
  "\nSAFETY LAMPS LOWERED\n{unicode.format_table(rows, [:right])}"
}
