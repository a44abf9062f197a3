const stereo = AudioFormat { rate: 48_000, channels: 2 }

// The samples come after a chunk of an odd size, and before another chunk.
fn wav(samples: [u8], rate: u32 = 48_000, bits: u16 = 16) -> List<u8> {
  var file = copy "RIFF....WAVEfmt ".bytes
  file.put_le32(16)
  file.put_le16(pcm)
  file.put_le16(2)
  file.put_le32(rate)
  file.put_le32(rate * 4)
  file.put_le16(4)
  file.put_le16(bits)
  file.extend("note")
  file.put_le32(3)
  file.extend("abc.data")
  file.put_le32(u32(samples.size))
  concat([file, samples, "LIST", u32(0).le_bytes()])
}

fn samples_in(name: Str, file: [u8]) -> List<u8> {
  (start, end) = find_samples(name, file.size, stereo, (at, size) => copy file[at..at + size])
  file[start..end]
}

test "the samples are found after more than a page of other chunks" {
  file = wav("abcd")
  empty_chunks = List.filled(8 * each(505..515), u8(0))
  expect samples_in("a.wav", concat([file[..12], empty_chunks, file[12..]])) == "abcd".bytes
}

test "raw and WAV files give the same samples" {
  expect samples_in("a.raw", "abcd".bytes) == "abcd".bytes
  expect samples_in("A.WAV", wav("abcd")) == "abcd".bytes
}

test "a file that would be measured wrongly is refused" {
  expect samples_in("a.mp3", "abcd".bytes) fails :unknown_kind
  expect samples_in("a.raw", []) fails :empty
  expect samples_in("a.raw", "abcdef".bytes) fails :cut_short
  expect samples_in("a.wav", "some other kind of file".bytes) fails :not_wav
  expect samples_in("a.wav", wav("abcd", bits: 24)) fails :not_16_bit
  expect samples_in("a.wav", wav("abcd", rate: 44_100)) fails :other_format
}

test "a WAV file that stops before its last sample is refused" {
  file = wav("abcdefgh")
  expect samples_in("a.wav", file[..each(0..file.size - 8)]) fails :cut_short
}

test "whatever a WAV file is called, only its samples are measured, in the show's format" {
  name = each("a.wav", "a.raw", "a.pcm", "A.RAW", "a.wav.Pcm")
  (rate, bits) = (each(u32(48_000), 44_100), each(u16(16), 8, 24))
  samples = "abcdefgh"[..each(0..=8)].bytes
  found = samples_in(name, wav(samples, rate, bits)) catch _ { return }
  expect found == samples and rate == 48_000 and bits == 16
}

test "a bare file is trusted unless it has all eight of a WAV file's letters" {
  var file = wav("abcd")
  file.truncate(each(12, 16, 48))
  at = each(0..12)
  file[at] ^= each(u8(1), 0x20)
  if 4 <= at < 8 {
    expect samples_in("a.raw", file) fails :misnamed_wav
  } else {
    expect samples_in("a.raw", file) == file
  }
}

expect samples_in("a.raw", "RIFFWAVE".bytes) == "RIFFWAVE".bytes
expect samples_in("a.raw", "RIFF....WAVE.".bytes) fails :misnamed_wav
