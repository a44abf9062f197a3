// The command line, and all of the program's reading and writing apart from the sound files.
import cli
import file_trees
import io
import system
import ./clips
import ./guide
import ./library { Library }
import ./mixer { Mixer }
import ./planner { Plan }
import ./report
import ./revision
import ./show_reader
import ./show_writer
import ./shows { Show }
import ./survey { Survey }

// Measures the jumps in a show's sound and light, and plans a gentler performance.
type Command =
  | measure(show: cli.File, sounds: cli.File)              // list its peaks and surprises
  | plan(show: cli.File, sounds: cli.File, out: cli.File)  // revise it, into a new folder

Command is cli.Cli

// Each one holds the message for the user.
type Failure = invalid(Text) | read_failed(Text) | write_failed(Text)

// Nothing is reported or saved until the sounds are found to be unchanged, after their last read.
claim before print(_) { Library.check_unchanged returned _ }
claim before save_plan(_, _, _) { Library.check_unchanged returned _ }
claim before Library.read(_, _, _, _) { not Library.check_unchanged called }

claim before Library.check_unchanged(checked) {
  any Mixer.new(_, mixed) returned _ { identical(checked, mixed) }
}

// There's no other way to report or to save.
claim never uses Console except [print, cli.read, cli.report]
claim never uses Stdout except [print, cli.read, cli.report]
claim never uses files except [files.read, save_plan]

fn read_show(file: cli.File) -> Show {
  text = io.read_text(file.path()) catch e { fail Failure.read_failed("{e}") }
  show_reader.parse(text) catch e { fail Failure.invalid("{file.text()}: {e.describe()}") }
}

fn open_sounds(show: Show, folder: Path) -> Library {
  var library = Library()
  for cue in show.cues {
    :sound(sound) = cue.action else continue
    if library.number_of(sound.file) is not none { continue }
    path = folder.inside(sound.file) else fail Failure.invalid(
      "{cue.name}: {sound.file} isn't a plain path inside the sounds folder"
    )
    library.add(sound.file, path, show.audio) catch e {
      match e {
        clips.Problem(problem) =>
          fail Failure.invalid("{cue.name}: {sound.file}: {problem.message}")
        io.Error(error) => fail Failure.read_failed("{cue.name}: {error}")
      }
    }
  }

  library.leave_room()
  library
}

fn mixer_for(show: Show, library: Library) -> Mixer {
  Mixer(show, library) catch e { fail Failure.invalid("{e.cue}: {e.reason}") }
}

fn print(text: Str) {
  io.with_stdout(add => add(text)) catch e {
    fail Failure.write_failed("the report is incomplete: {e}")
  }
}

fn measure(show: Show, sounds: Path) {
  library = open_sounds(show, sounds)
  found = Survey(show, mixer_for(show, library))
  library.check_unchanged()
  print(report.measurements(show, found) + report.safety_section(show))
}

// The folder appears whole or not at all, so a guide is never beside a show that it isn't for.
fn save_plan(out: Path, show_text: Str, guide_text: Str) {
  options = system.TreeOptions { max_total_bytes: show_text.size + guide_text.size, mode: 0o666 }
  file_trees.save_tree_with(out, options, (edit tree) => {
    tree.add_file("show.txt", add => add(show_text))
    tree.add_file("guide.txt", add => add(guide_text))
  })
}

fn plan(show: Show, sounds: Path, out: cli.File) {
  claim before show_writer.write(saved) { revision.keeps_the_rules(show, saved) }

  // The saved guide warns of all that's found by measuring the very show that's saved with it.
  claim before save_plan(_, show_text, guide_text) {
    any Survey.new(measured, _) returned found {
      guide.warns_of_everything(guide_text, measured, found)
        and any show_writer.write(saved) returned text { saved == measured and text == show_text }
    }
  }

  library = open_sounds(show, sounds)
  Plan { as_written, revised, as_revised } = planner.plan(show, mixer_for(show, library))
  library.check_unchanged()
  save_plan(out.path(), show_writer.write(revised), guide.write(revised, as_revised)) catch e {
    fail Failure.write_failed("can't make the folder {out.text()}: {e}")
  }

  print("AS WRITTEN\n{report.measurements(show, as_written)}\nCHANGES\n")
  print(report.changes(show, revised))
  print("\nAS REVISED\n{report.measurements(revised, as_revised)}{report.safety_section(show)}")
}

fn run(command: Command) {
  match command {
    :measure(show, sounds) => measure(read_show(show), sounds.path())
    :plan(show, sounds, out) => plan(read_show(show), sounds.path(), out)
  }
}

fn complain(exit_code: u8, message: Str) -> u8 {
  io.report(exit_code, "gentler: {system.unquoted_line(message)}")
}

fn main() -> u8 {
  command = cli.read<Command>("gentler") catch e { return cli.report(e) }
  run(command) catch failure {
    return match failure {
      Failure(:invalid(message)) => complain(1, message)
      Failure(:read_failed(message)) => complain(2, message)
      Failure(:write_failed(message)) => complain(3, message)
      io.Error(in_a_sound) => complain(2, "{in_a_sound}")
    }
  }

  0
}
