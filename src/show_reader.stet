// Reads a show file. README.md describes the format.
import ./shows { Action, Allowance, AudioFormat, Cue, Lamp, Level, Limits, Move, Show, Sound, Stop }
import ./timeline { Moments }

// `line` is none if something is missing from the file.
pub data Mistake { message: Text, line: Int? = none }

pub fn Mistake.describe(self) -> Text {
  if @line is some(line) { "line {line}: {@message}" } else { @message }
}

fn mistake(message: Str) -> Mistake { Mistake { message } }

// The part of a show that has been read so far. `last_moved_by` has a cue's number for each lamp.
// `sound_numbers` has the latest sound cue with each name, and `stopped` has those with a stop.
type Draft {
  title: Text? = none,
  settings: Map<Text, Int> = Map(),
  lamps: List<Lamp> = [],
  lamp_numbers: Map<Text, Size> = Map(),
  last_moved_by: List<Int?> = [],
  sound_numbers: Map<Text, Size> = Map(),
  stopped: Set<Size> = Set(),
  cues: List<Cue> = [],
  length: Moments? = none,
}

pub fn parse(text: Str) -> Show {
  var draft = Draft {}
  for index, line in text.trim_prefix("\u{feff}").lines() {
    if line.is_blank() or is_comment(line.trim()) { continue }
    draft.add_line(line.trim()) catch e { fail Mistake { ..e, line: index + 1 } }
  }

  draft.finish()
}

// An editor may show what follows one of these breaks as a line of its own, so it can't be skipped.
fn is_comment(line: Str) -> Bool {
  line.starts_with("#")
    and not line.char_list().any(c => c is '\u{b}'..='\r' | '\u{85}' | '\u{2028}' | '\u{2029}')
}

fn Draft.add_line(edit self, line: Str) {
  if @length is not none { fail mistake("nothing may come after the end") }
  (head, quoted) = split_quoted(line)
  words = head.words().list()
  if quoted is some(description) {
    if words is not ["title"] { return @add_cue(words, description) }
    if @title is not none { fail mistake("'title' is given twice") }
    @title = description
    return
  }

  match words {
    ["lamp", name, lux, ..] => @add_lamp(name, lux, words[3..])
    [_, "scene" | "sound" | "level" | "stop" | "light", ..] =>
      fail mistake("a cue ends with a description in quotes")
    [time, "end"] => @end_at(parse_time(time))
    [name, value] => @add_setting(name, value)
    [group, name, value] => @add_setting("{group} {name}", value)
    else => fail mistake("expected a setting, a lamp or a cue")
  }
}

const printable_ascii = ascii_set_where(c => c is ' '..='~')

// Separates a line's words from the text in quotes that may end it.
fn split_quoted(line: Str) -> (Str, Str?) {
  is_plain = line.bytes.skip(0, printable_ascii) == line.size
  if not is_plain and line.char_list().any(c => c != '\t' and c.is_unsafe_to_print()) {
    fail mistake("the line has a control character")
  }

  (head, some(rest)) = line.cut('"') else return (line, none)
  quoted = rest.strip_suffix("\"") else fail mistake("the line has to end with its closing quote")
  if quoted.is_blank() { fail mistake("the quotes are empty") }

  // Otherwise a cue that had lost the line break before it would be taken for more of this text.
  if quoted.has('"') {
    fail mistake("the text has a straight double quote inside it")
  }

  (head, quoted)
}

fn Draft.add_setting(edit self, name: Str, value: Str) {
  if @settings.has(name) { fail mistake("'{name}' is given twice") }
  @settings[name] = match name {
    "rate" => parse_rate(value)
    "channels" => parse_number(value, 1, 8)
    "room" | "limit loudness" => parse_number(value, shows.quietest_loudness, 0)
    "limit sound-jump" => parse_number(value, 1, -shows.quietest_loudness)
    "limit brightness" | "limit light-jump" => parse_number(value, 1, shows.max_lux)
    "allow sound-cut" => parse_number(value, 0, -shows.quietest_level)
    "allow light-cut" => parse_number(value, 0, 100)
    "allow sound-fade" | "allow light-fade" => parse_fade(value)
    else => fail mistake("'{name}' isn't a setting")
  }
}

fn Draft.add_lamp(edit self, name: Str, lux: Str, options: [Str]) {
  if name.contains("=") { fail mistake("a lamp's name can't have an = in it") }
  if @lamp_numbers.has(name) { fail mistake("there's already a lamp '{name}'") }
  preset = match options {
    [] | ["safety"] => 0
    ["preset", level] | ["preset", level, "safety"] => parse_number(level, 0, 100)
    else => fail mistake("expected lamp NAME LUX [preset PERCENT] [safety]")
  }

  is_safety = options.has("safety")
  @lamp_numbers[name] = @lamps.size
  @last_moved_by.push(none)
  @lamps.push(Lamp { name, lux: parse_number(lux, 0, shows.max_lux), preset, is_safety })
  if @lamps.sum(lamp => lamp.lux) > shows.max_lux {
    fail mistake("the lamps add up to more than {shows.max_lux} lux")
  }
}

fn Draft.add_cue(edit self, words: [Str], description: Str) {
  action: Action = match words {
    [_, "scene", _] => :scene
    [_, "sound", _, file, ..] => :sound(parse_sound(file, words[4..]))
    [_, "level", name, sound, level, ..] =>
      :level(parse_level(@sound_for(name, sound), level, words[5..]))
    [_, "stop", name, sound, ..] => :stop(parse_stop(@sound_for(name, sound), words[4..]))
    [_, "light", _, ..] => :light(@parse_moves(words[3..]))
    [_, "level", ..] => fail mistake("expected TIME level NAME SOUND DB")
    [_, "stop", ..] => fail mistake("expected TIME stop NAME SOUND")
    else => fail mistake("expected TIME scene NAME, TIME sound NAME FILE or TIME light NAME")
  }

  at = parse_time(words[0])
  if @cues.last() is some(previous) and at < previous.at {
    fail mistake("this cue is earlier than {previous.name}, which is above it")
  }

  if action is :sound(_) { @sound_numbers[words[2]] = @cues.size }
  if action is :stop(stop) { @stopped.add(stop.sound) }
  @cues.push(Cue { at, name: words[2], description, action })
}

// Finds the sound that a cue names. Whether its file has run out isn't known until that's opened.
fn Draft.sound_for(self, cue: Str, name: Str) -> Size {
  sound = @sound_numbers.get(name) else fail mistake("{cue}: there's no sound cue '{name}' above")
  if @stopped.has(sound) { fail mistake("{cue}: {name} already has a stop") }
  sound
}

fn parse_sound(file: Str, words: [Str]) -> Sound {
  (options, fade) = split_fade(words)
  match options {
    [] => Sound { file, fade }
    ["level", level] => Sound { file, level: parse_number(level, shows.quietest_level, 0), fade }
    else => fail mistake("expected [level DB] [fade SECONDS] after the file")
  }
}

fn parse_level(sound: Size, level: Str, words: [Str]) -> Level {
  ([], fade) = split_fade(words) else fail mistake("expected [fade SECONDS] after the level")
  Level { sound, level: parse_number(level, shows.quietest_level, 0), fade }
}

fn parse_stop(sound: Size, words: [Str]) -> Stop {
  ([], fade) = split_fade(words) else fail mistake("expected [fade SECONDS] after the sound")
  Stop { sound, fade }
}

fn Draft.parse_moves(edit self, words: [Str]) -> List<Move> {
  (targets, cue_fade) = split_fade(words)
  if targets.is_empty() { fail mistake("a light cue has to set a lamp") }
  var moves = List<Move>()
  moves.reserve(targets.size)
  for target in targets {
    (name, some(value)) = target.cut('=') else fail mistake("'{target}' isn't LAMP=PERCENT")
    lamp = @lamp_numbers.get(name) else fail mistake("no lamp '{name}' is declared above")
    if @last_moved_by[lamp] == @cues.size { fail mistake("'{name}' is set twice") }
    @last_moved_by[lamp] = @cues.size
    (level, own_fade) = value.cut('/')
    fade = if own_fade is some(seconds) { parse_fade(seconds) } else { cue_fade }
    moves.push(Move { lamp, level: parse_number(level, 0, 100), fade })
  }

  moves
}

// Takes `fade SECONDS` off the end of a cue's words, if it's there.
fn split_fade(words: [Str]) -> ([Str], Moments) {
  ["fade", seconds] = words.last_items(2) else return (words, 0)
  (words[..words.size - 2], parse_fade(seconds))
}

fn Draft.end_at(edit self, length: Moments) {
  if length == 0 { fail mistake("the show can't end at 0:00") }
  for cue in @cues {
    is_fading = cue.action is :light(moves) and moves.any(move => cue.at + move.fade > length)
    if cue.at >= length or is_fading { fail mistake("the show ends before {cue.name} is done") }
  }

  @length = length
}

fn Draft.required(self, name: Str) -> Int {
  @settings.get(name) else fail mistake("'{name}' is missing")
}

// A change that the crew hasn't allowed isn't made.
fn Draft.allowed(self, change: Str) -> Int { @settings.get("allow {change}") else 0 }

fn Draft.finish(self) -> Show {
  Show {
    title: @title else fail mistake("'title' is missing"),
    audio: AudioFormat { rate: @required("rate"), channels: @required("channels") },
    room: @required("room"),
    limits: Limits {
      loudness: @required("limit loudness"),
      sound_jump: @required("limit sound-jump"),
      brightness: @required("limit brightness"),
      light_jump: @required("limit light-jump"),
    },
    allowance: Allowance {
      sound_cut: @allowed("sound-cut"),
      sound_fade: @allowed("sound-fade"),
      light_cut: @allowed("light-cut"),
      light_fade: @allowed("light-fade"),
    },
    lamps: @lamps,
    cues: @cues,
    length: @length else fail mistake("the last line has to be TIME end"),
  }
}

fn parse_number(text: Str, low: Int, high: Int) -> Int {
  if text.to_int() is some(number) and low <= number <= high { return number }
  fail mistake("'{text}' isn't a whole number from {low} to {high}")
}

fn parse_rate(text: Str) -> Int {
  rate = parse_number(text, 100, 192_000)
  if rate % timeline.second != 0 { fail mistake("the rate has to be a multiple of 100") }
  rate
}

fn parse_fade(text: Str) -> Moments {
  timeline.parse_seconds(text) else fail mistake("'{text}' isn't a length such as 3 or 0.25")
}

fn parse_time(text: Str) -> Moments {
  timeline.parse_time(text) else fail mistake("'{text}' isn't a time such as 4:05 or 1:04:05.25")
}
