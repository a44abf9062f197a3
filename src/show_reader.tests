import sim
import ./fixtures { any_show, heading, show_of }
import ./show_writer

const running_order = """
  0:00 scene 1 "The garden"
  0:01 sound S1 a.raw level -3 fade 0.5 "A “big” bang"
  0:01 light L1 wash=60 aisle=100/0.25 fade 2 "Dawn"
  0:10 end
  """

fn complaint(text: Str) -> Text {
  _ = parse(text) catch e { return e.describe() }
  "accepted"
}

test "every part of a show is read" {
  show = show_of(running_order)
  expect (show.title, show.room, show.length) == ("Test", -40, 1000)
  expect show.audio == AudioFormat { rate: 300, channels: 1 }
  expect show.limits == Limits { loudness: -12, sound_jump: 15, brightness: 800, light_jump: 50 }
  expect show.allowance
    == Allowance { sound_cut: 9, sound_fade: 200, light_cut: 40, light_fade: 200 }
  expect show.lamps[0] == Lamp { name: "wash", lux: 600 }
  expect show.lamps[2] == Lamp { name: "aisle", lux: 100, preset: 20, is_safety: true }

  bang = Sound { file: "a.raw", level: -3, fade: 50 }
  dawn: List<Move> = [
    Move { lamp: 0, level: 60, fade: 200 },
    Move { lamp: 2, level: 100, fade: 25 },
  ]
  expect show.cues == [
    Cue { at: 0, name: "1", description: "The garden", action: :scene },
    Cue { at: 100, name: "S1", description: "A “big” bang", action: :sound(bang) },
    Cue { at: 100, name: "L1", description: "Dawn", action: :light(dawn) },
  ]
}

test "a file that was saved on Windows reads the same" {
  text = "\u{feff}" + (heading + running_order).replace("\n", "\r\n")
  expect parse(text) == show_of(running_order)
}

test "a mistake is reported with its line" {
  (line, message) = each(
    ("lamp exit 5 saftey", "expected lamp NAME LUX [preset PERCENT] [safety]"),
    ("lamp wash 5", "there's already a lamp 'wash'"),
    ("lamp sun 1000000", "the lamps add up to more than 1000000 lux"),
    ("room -3", "'room' is given twice"),
    ("limit smoke 3", "'limit smoke' isn't a setting"),
    ("0:01 sound S1 a.raw", "a cue ends with a description in quotes"),
    (`0:01 sound S1 a.raw level 3 "x"`, "'3' isn't a whole number from -60 to 0"),
    ("0:01 stop X1 S1", "a cue ends with a description in quotes"),
    (`0:01 stop X1 "x"`, "expected TIME stop NAME SOUND"),
    (`0:01 stop X1 S1 "x"`, "X1: there's no sound cue 'S1' above"),
    (`0:01 light L1 moon=5 "x"`, "no lamp 'moon' is declared above"),
    (`0:01 light L1 wash=5 wash=6 "x"`, "'wash' is set twice"),
    (`0:01 light L1 wash=101 "x"`, "'101' isn't a whole number from 0 to 100"),
    (`0:01 light L1 fade 1 "x"`, "a light cue has to set a lamp"),
    ("0:01 scene 1 \"\u{1b}[2J\"", "the line has a control character"),
    ("0:00 end", "the show can't end at 0:00"),
  )
  expect complaint(heading + line) == "line 17: {message}"
}

test "the running order has to be in order, and complete" {
  text = heading + running_order
  expect complaint(text.replace("0:00 scene", "0:02 scene"))
    == "line 18: this cue is earlier than 1, which is above it"
  expect complaint(text.replace("0:10", "0:02.99")) == "line 20: the show ends before L1 is done"
  expect complaint(text.replace("0:10", "0:03")) == "accepted"
  expect complaint(text + "\nlamp late 1") == "line 21: nothing may come after the end"
  expect complaint(heading) == "the last line has to be TIME end"
  expect complaint(text.replace("limit brightness 800", "")) == "'limit brightness' is missing"
}

test "a damaged file is read or refused, without a panic" (position: u16, byte: u8?) {
  var bytes = copy (heading + running_order).bytes
  at = Int(position) % bytes.size
  if byte is some(changed) { bytes[at] = changed } else { bytes.truncate(at) }
  _ = complaint(bytes.utf8_lossy())
}

test "a cue isn't lost in a comment that ends with a bare carriage return" {
  text = heading + "# Act one\r0:01 sound S1 a.raw \"A bang\"\n0:10 end"
  expect complaint(text) == "line 17: the line has a control character"
}

test "whichever way a line is ended, the same show is read or it's refused" {
  lines = (heading + running_order).lines().map(line => copy line)
  ending = each("\r", "\r\r\n", "\n\r", "\u{b}", "\u{c}", "\u{85}", "\u{2028}", "\u{2029}")
  at = each(1..lines.size)
  show = parse(lines[..at].join("\n") + ending + lines[at..].join("\n")) catch _ { return }
  expect show == show_of(running_order)
}

test "a generated show is refused if any two of its lines are run together" (_run: u8) {
  lines = show_writer.write(any_show()).lines().filter_map(line => {
    if line.is_blank() { none } else { copy line }
  })

  gap = sim.one_of(["", " ", "\t"])
  for at in 1..lines.size {
    expect complaint(lines[..at].join("\n") + gap + lines[at..].join("\n")) != "accepted"
  }
}

test "a straight double quote is the only mark that a title or a cue's text can't have" {
  (old_text, line) = each(("Test", 1), ("The garden", 17), ("Dawn", 19))
  mark = each("\"", "\"\"", "'", "’", "“", "”", "#")
  new_text = each("{mark}", "{mark}a", "a{mark}", "a {mark}b{mark} c")
  text = (heading + running_order).replace(old_text, new_text) + "\n# A \"big\" finish"
  if mark.contains("\"") {
    expect complaint(text) == "line {line}: the text has a straight double quote inside it"
  } else {
    expect show_writer.write(parse(text)).contains(" \"{new_text}\"\n")
  }
}

test "a level or a stop is for the nearest sound cue above with that name" {
  cues = """
    0:00 sound fade a.raw "x"
    0:00 stop X1 fade "x"
    0:01 sound fade a.raw "x"
    0:01 scene fade "x"
    0:02 level V1 fade -60 "x"
    0:02 level fade fade 0 fade 20 "x"
    0:03 stop X2 fade fade 0.5 "x"
    0:10 end
    """
  expected: List<Action> = [
    :level(Level { sound: 2, level: -60 }),
    :level(Level { sound: 2, level: 0, fade: 2000 }),
    :stop(Stop { sound: 2, fade: 50 }),
  ]
  expect show_of(cues).cues[4..].map(cue => cue.action) == expected
}

test "a mistake in a level or a stop is explained" {
  cues = "0:00 sound S1 a.raw \"x\"\n0:00 sound S2 a.raw \"x\"\n0:00 stop X2 S2 fade 5 \"x\"\n"
  (line, message) = each(
    ("level V1 S1", "expected TIME level NAME SOUND DB"),
    ("level V1 S1 1", "'1' isn't a whole number from -60 to 0"),
    ("level V1 S1 -61", "'-61' isn't a whole number from -60 to 0"),
    ("level V1 S1 -6 2", "expected [fade SECONDS] after the level"),
    ("level V1 X2 -6", "V1: there's no sound cue 'X2' above"),
    ("stop X1 S1 2", "expected [fade SECONDS] after the sound"),
    ("stop X1 S2", "X1: S2 already has a stop"),
  )
  expect complaint("{heading}{cues}0:01 {line} \"x\"") == "line 20: {message}"
}
