import system { FakeDisk }

with Fs, Disk, FileInfo, FileControl = FakeDisk.new()

fn library_with(count: Int) -> Library {
  var library = Library()
  for number in 0..count {
    Fs.files["{number}.raw"] = copy "ab{number.zero_pad(4)}".bytes
    library.add("{number}.raw", "./{number}.raw", AudioFormat { rate: 100, channels: 1 })
  }

  library
}

test "a sound is followed by silence, whether or not its file is kept open" {
  library = library_with(most_kept_open + 1)
  number = each(0, most_kept_open)
  var bytes = [u8(1); 6]
  library.read(number, 2, edit bytes)
  expect bytes[..] == "{number.zero_pad(4)}\u{0}\u{0}".bytes
  library.check_unchanged()
}

test "a file that changes is noticed" {
  library = library_with(most_kept_open + 1)
  number = each(0, most_kept_open)
  io.open_to_write("./{number}.raw").resize(2)
  var bytes = [u8(1); 6]
  expect library.read(number, 0, edit bytes) fails io.Error { reason: :changed, .. }
  expect library.check_unchanged() fails io.Error { reason: :changed, .. }
}

test "a file that's removed, or replaced as an editor saves it, is noticed" {
  library = library_with(most_kept_open + 1)
  number = each(0, most_kept_open)
  if each(true, false) { io.save("./{number}.raw", "louder") } else { io.remove("./{number}.raw") }
  expect library.check_unchanged() fails io.Error { reason: :changed, .. }
}
