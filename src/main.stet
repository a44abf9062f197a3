// The command line, and all of the program's reading and writing.
import cli
import io
import system
import ./clips { Library }
import ./report
import ./show_reader
import ./shows { Show }
import ./survey { Survey }

// Measures the jumps in a show's sound and light, and plans a gentler performance.
type Command =
  | measure(show: cli.File, sounds: cli.File)  // list the peaks, and all that's over a limit

Command is cli.Cli

// Each one holds the message for the user.
type Failure = invalid(Text) | read_failed(Text) | write_failed(Text)

fn read_show(file: cli.File) -> Show {
  text = io.read_text(file.path()) catch e { fail Failure.read_failed("{e}") }
  show_reader.parse(text) catch e { fail Failure.invalid("{file.text()}: {e.describe()}") }
}

fn read_sounds(show: Show, folder: Path) -> Library {
  var library: Library = Map()
  for cue in show.cues {
    :sound(sound) = cue.action else continue
    if library.has(sound.file) { continue }
    path = folder.inside(sound.file) else fail Failure.invalid(
      "{cue.name}: {sound.file} isn't a plain path inside the sounds folder"
    )
    file = io.read(path) catch e { fail Failure.read_failed("{cue.name}: {e}") }
    library[sound.file] = clips.open(sound.file, file, show.audio) catch e {
      fail Failure.invalid("{cue.name}: {sound.file}: {e.message}")
    }
  }

  library
}

fn survey_of(show: Show, library: Library) -> Survey {
  Survey(show, library) catch e { fail Failure.invalid("{e.cue}: {e.reason}") }
}

fn print(text: Str) {
  io.with_stdout(add => add(text)) catch e {
    fail Failure.write_failed("the report is incomplete: {e}")
  }
}

fn measure(show: Show, sounds: Path) {
  library = read_sounds(show, sounds)
  print(report.measurements(show, survey_of(show, library)))
}

fn run(command: Command) {
  match command {
    :measure(show, sounds) => measure(read_show(show), sounds.path())
  }
}

fn complain(exit_code: u8, message: Str) -> u8 {
  io.report(exit_code, "gentler: {system.unquoted_line(message)}")
}

fn main() -> u8 {
  command = cli.read<Command>("gentler") catch e { return cli.report(e) }
  run(command) catch failure {
    return match failure {
      :invalid(message) => complain(1, message)
      :read_failed(message) => complain(2, message)
      :write_failed(message) => complain(3, message)
    }
  }

  0
}
