import ./fixtures { any_show }
import ./show_reader

test "a show reads back as it was written" (_run: u8) {
  show = any_show()
  expect show_reader.parse(write(show)) == show
}
