// A show's sound files. They're read a piece at a time, and never held in memory.
import cores
import io
import system { Stat }
import ./clips
import ./shows { AudioFormat }

// The samples are the `size` bytes from `start`. `stat` is the file as it was first seen.
type Recording { path: Path, stat: Stat, start: Size, size: Size }

// The first recordings have their `files` kept open, and the others are opened for each read.
pub type Library { numbers: Map<Text, Size>, recordings: List<Recording>, files: List<io.File> }

// Half of what the strictest systems allow by default.
const most_kept_open = 128

pub fn Library.new() -> Library { Library { numbers: Map(), recordings: [], files: [] } }

pub fn Library.number_of(self, name: Str) -> Size? { @numbers.get(name) }

// How many bytes of samples a recording has.
pub fn Library.size_of(self, number: Size) -> Size { @recordings[number].size }

pub fn Library.add(edit self, name: Str, path: Path, audio: AudioFormat) {
  file = io.open(path) catch io.Error { reason: :too_many, .. } {
    @files.clear()
    io.open(path)
  }

  stat = file.stat()
  if stat.kind is :folder { fail file.error(:is_folder) }
  if stat.kind is not :file { fail file.error(:not_file) }
  (start, end) = clips.find_samples(name, stat.size, audio, (at, size) => {
    file.read_exact(at, size) else fail file.error(:changed)
  })

  if @files.size == @recordings.size and @files.size < most_kept_open { @files.push(file) }
  @numbers[name] = @recordings.size
  @recordings.push(Recording { path, stat, start, size: end - start })
}

// Closes the files that were kept open, unless there's room beside them for each core to start and
// read a sound, and for a plan to be saved. It finds out by opening that many more.
pub fn Library.leave_room(edit self) {
  if @files.is_empty() { return }
  needed = 4 * cores.count() + 8
  _ = List.filled_by(needed, _ => io.open(@recordings[0].path)) catch e {
    if e.reason is not :too_many { fail e }
    @files.clear()
  }
}

// Fills `into` with a recording's samples from the byte `at`, and then with silence.
pub fn Library.read(self, number: Size, at: Size, edit into: [u8]) {
  recording = @recordings[number]
  size = min(into.size, recording.size - at)
  if @files.get(number) is some(file) {
    read_all(file, recording.start + at, edit into[..size])
  } else {
    read_all(io.open(recording.path), recording.start + at, edit into[..size])
  }

  into[size..].fill(0)
}

fn read_all(file: io.File, at: Int, edit into: [u8]) {
  if file.read_at(at, edit into) < into.size { fail file.error(:changed) }
}

// Parts of a file are read more than once, so nothing can be trusted if one changed meanwhile.
// Each is looked up by its path, since a file that's open doesn't show that it has been replaced.
pub fn Library.check_unchanged(self) {
  for recording in @recordings {
    if io.stat(recording.path) != recording.stat { fail io.error(recording.path, :changed) }
  }
}
