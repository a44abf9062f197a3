import ./fixtures { any_show, any_show_with_levels }
import ./show_reader

test "a show reads back as it was written" (_run: u8) {
  show = any_show()
  expect show_reader.parse(write(show)) == show
}

test "so do its level and stop cues" (_run: u8) {
  (show, _) = any_show_with_levels()
  expect show_reader.parse(write(show)) == show
}
