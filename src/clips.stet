// Sound files: raw 16-bit little-endian samples, either bare or in a WAV file.
import ./shows { AudioFormat }

pub table Problem | message: Str {
  unknown_kind    | "a sound's name has to end in .raw, .pcm or .wav"
  empty           | "it has no samples"
  cut_short       | "it's cut short"
  not_wav         | "it isn't a WAV file"
  misnamed_wav    | "it looks like a WAV file, so its name has to end in .wav"
  not_16_bit      | "it isn't 16-bit PCM"
  other_format    | "its rate or its number of channels isn't the show's"
}

// Returns where a file's samples start and end. `read` is given an offset and a size in the file.
pub fn find_samples<E>(
  name: Str,
  file_size: Size,
  audio: AudioFormat,
  read: fn(Size, Size) -> List<u8> fails E,
) -> (Size, Size) {
  claim never panics
  claim if succeeds { result.0 < result.1 <= file_size }

  (start, end) = match name.last_bytes(4).lower_ascii() {
    ".raw" | ".pcm" => {
      if is_wav_header(read(0, min(header_size, file_size))) { fail Problem.misnamed_wav }
      (0, file_size)
    }
    ".wav" => find_data_chunk(file_size, audio, read)
    else => fail Problem.unknown_kind
  }

  if start == end { fail Problem.empty }
  if (end - start) % (2 * audio.channels) != 0 { fail Problem.cut_short }
  (start, end)
}

const header_size = 12
const chunk_header_size = 8
const format_size = 26  // This is as much of a format chunk as matters.
const page_size = 4096

fn is_wav_header(header: [u8]) -> Bool {
  header.size == header_size and header.starts_with("RIFF") and header.ends_with("WAVE")
}

fn find_data_chunk<E>(
  file_size: Size,
  audio: AudioFormat,
  read: fn(Size, Size) -> List<u8> fails E,
) -> (Size, Size) {
  claim if succeeds { result.0 <= result.1 <= file_size }

  // A page is read at a time, since a damaged file can seem to have millions of tiny chunks.
  var page = read(0, min(page_size, file_size)), page_start: Size = 0
  header = page.slice(0, header_size) else fail Problem.cut_short
  if not is_wav_header(header) { fail Problem.not_wav }

  var at = header_size, has_format = false
  while at <= file_size - chunk_header_size {
    if at - page_start > page.size - chunk_header_size {
      (page, page_start) = (read(at, min(page_size, file_size - at)), at)
    }

    id = page.slice(at - page_start, at - page_start + 4) else fail Problem.cut_short
    size = Int(page.le32(at - page_start + 4) else fail Problem.cut_short)
    start = at + chunk_header_size
    if size > file_size - start { break }
    if id == "data".bytes {
      if not has_format { fail Problem.not_wav }
      return (start, start + size)
    }

    if id == "fmt ".bytes {
      check_format(read(start, min(size, format_size)), audio)
      has_format = true
    }

    at = start + size + size % 2  // Chunks are padded to an even size.
  }

  fail Problem.cut_short
}

const pcm = 1
const extensible = 0xfffe  // The real encoding comes later in the chunk.

fn check_format(chunk: [u8], audio: AudioFormat) {
  encoding = if chunk.le16(0) == extensible { chunk.le16(24) } else { chunk.le16(0) }
  if encoding != pcm or chunk.le16(14) != 16 { fail Problem.not_16_bit }
  if chunk.le16(2) != u16(audio.channels) or chunk.le32(4) != u32(audio.rate) {
    fail Problem.other_format
  }
}
