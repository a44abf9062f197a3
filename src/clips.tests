const stereo = AudioFormat { rate: 48_000, channels: 2 }

// The samples come after a chunk of an odd size, and before another chunk.
fn wav(samples: [u8], rate: u32 = 48_000, bits: u16 = 16) -> List<u8> {
  var file = copy "RIFF....WAVEfmt ".bytes
  file.put_le32(16)
  file.put_le16(pcm)
  file.put_le16(2)
  file.put_le32(rate)
  file.put_le32(rate * 4)
  file.put_le16(4)
  file.put_le16(bits)
  file.extend("note")
  file.put_le32(3)
  file.extend("abc.data")
  file.put_le32(u32(samples.size))
  concat([file, samples, "LIST", u32(0).le_bytes()])
}

test "raw and WAV files give the same samples" {
  expect open("a.raw", "abcd".bytes, stereo).sample_bytes() == "abcd".bytes
  expect open("A.WAV", wav("abcd"), stereo).sample_bytes() == "abcd".bytes
}

test "a file that would be measured wrongly is refused" {
  expect open("a.mp3", "abcd".bytes, stereo) fails :unknown_kind
  expect open("a.raw", [], stereo) fails :empty
  expect open("a.raw", "abcdef".bytes, stereo) fails :cut_short
  expect open("a.wav", "some other kind of file".bytes, stereo) fails :not_wav
  expect open("a.wav", wav("abcd", bits: 24), stereo) fails :not_16_bit
  expect open("a.wav", wav("abcd", rate: 44_100), stereo) fails :other_format
}

test "a WAV file that stops before its last sample is refused" {
  file = wav("abcdefgh")
  expect open("a.wav", file[..each(0..file.size - 8)], stereo) fails :cut_short
}
