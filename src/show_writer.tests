import ./fixtures { any_show, any_show_with_levels }
import ./show_reader

test "a show reads back as it was written" (_run: u8) {
  show = any_show()
  expect show_reader.parse(write(show)) == show
}

test "a show's level and stop cues read back as they were written" (_run: u8) {
  (show, _) = any_show_with_levels()
  expect show_reader.parse(write(show)) == show
}
