// Writes a show in the format that show_reader reads.
import ./shows { Cue, Lamp, Move, Show }
import ./timeline { seconds_text, time_text }

pub fn write(show: Show) -> Text {
  var text = """
    title "{show.title}"
    rate {show.audio.rate}
    channels {show.audio.channels}
    room {show.room}

    limit loudness {show.limits.loudness}
    limit sound-jump {show.limits.sound_jump}
    limit brightness {show.limits.brightness}
    limit light-jump {show.limits.light_jump}

    allow sound-cut {show.allowance.sound_cut}
    allow sound-fade {seconds_text(show.allowance.sound_fade)}
    allow light-cut {show.allowance.light_cut}
    allow light-fade {seconds_text(show.allowance.light_fade)}\n\n
    """
  for lamp in show.lamps { text.add(lamp_line(lamp)) }
  text.add("\n")
  for cue in show.cues { text.add(cue_line(cue, show)) }
  text + "{time_text(show.length)} end\n"
}

fn lamp_line(lamp: Lamp) -> Text {
  preset: Text = if lamp.preset > 0 { " preset {lamp.preset}" } else { "" }
  safety = if lamp.is_safety { " safety" } else { "" }
  "lamp {lamp.name} {lamp.lux}{preset}{safety}\n"
}

fn cue_line(cue: Cue, show: Show) -> Text {
  body = match cue.action {
    :scene => "scene {cue.name}"
    :sound(sound) =>
      "sound {cue.name} {sound.file} level {sound.level} fade {seconds_text(sound.fade)}"
    :level(change) => {
      sound = show.cues[change.sound].name
      "level {cue.name} {sound} {change.level} fade {seconds_text(change.fade)}"
    }
    :stop(stop) => "stop {cue.name} {show.cues[stop.sound].name} fade {seconds_text(stop.fade)}"
    :light(moves) => "light {cue.name} {moves_text(moves, show.lamps)}"
  }

  "{time_text(cue.at)} {body} \"{cue.description}\"\n"
}

// The longest fade is written as the cue's, and any other beside its lamp.
fn moves_text(moves: [Move], lamps: [Lamp]) -> Text {
  cue_fade = moves.map(move => move.fade).max() else panic("a light cue sets a lamp")
  var text = ""
  for move in moves {
    text.add("{lamps[move.lamp].name}={move.level}")
    if move.fade != cue_fade { text.add("/{seconds_text(move.fade)}") }
    text.add(" ")
  }

  text + "fade {seconds_text(cue_fade)}"
}
