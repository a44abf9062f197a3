// Sound files: raw 16-bit little-endian samples, either bare or in a WAV file.
import cursor
import ./shows { AudioFormat }

// The samples are mixed straight from the file's bytes, so a long track is never copied.
pub type Clip { file: List<u8>, start: Size, end: Size } where start <= end <= file.size

// A show's clips, by the names of their files.
pub type Library = Map<Text, Clip>

pub table Problem | message: Str {
  unknown_kind    | "a sound's name has to end in .raw, .pcm or .wav"
  empty           | "it has no samples"
  cut_short       | "it's cut short"
  not_wav         | "it isn't a WAV file"
  not_16_bit      | "it isn't 16-bit PCM"
  other_format    | "its rate or its number of channels isn't the show's"
}

pub fn Clip.sample_bytes(self) -> [u8] { @file[@start..@end] }

pub fn open(name: Str, take file: List<u8>, audio: AudioFormat) -> Clip {
  claim never panics

  (start, end) = match name.last_bytes(4).lower_ascii() {
    ".raw" | ".pcm" => (0, file.size)
    ".wav" => find_samples(file, audio) catch cursor.Error(_) { fail Problem.cut_short }
    else => fail Problem.unknown_kind
  }

  if start == end { fail Problem.empty }
  if (end - start) % (2 * audio.channels) != 0 { fail Problem.cut_short }
  Clip { file, start, end }
}

// Returns where a WAV file's samples start and end.
fn find_samples(file: [u8], audio: AudioFormat) -> (Int, Int) {
  claim if succeeds { 0 <= result.0 <= result.1 <= file.size }

  var input = cursor.new(file), has_format = false
  header = input.bytes(12)
  if not header.starts_with("RIFF") or not header.ends_with("WAVE") { fail Problem.not_wav }
  loop {
    id = input.bytes(4)
    size = input.le32()
    start = file.size - input.remaining()
    chunk = input.bytes(size)
    if id == "data".bytes {
      if not has_format { fail Problem.not_wav }
      return (start, start + size)
    }

    if id == "fmt ".bytes {
      check_format(chunk, audio)
      has_format = true
    }

    _ = input.bytes(size % 2)  // Chunks are padded to an even size.
  }
}

const pcm = 1
const extensible = 0xfffe  // The real encoding comes later in the chunk.

fn check_format(chunk: [u8], audio: AudioFormat) {
  encoding = if chunk.le16(0) == extensible { chunk.le16(24) } else { chunk.le16(0) }
  if encoding != pcm or chunk.le16(14) != 16 { fail Problem.not_16_bit }
  if chunk.le16(2) != u16(audio.channels) or chunk.le32(4) != u32(audio.rate) {
    fail Problem.other_format
  }
}
