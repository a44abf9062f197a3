expect parse_time("4:05.25") == 24_525
expect parse_time("64:05") == parse_time("1:04:05")
expect time_text(384_507) == "1:04:05.07"
expect clock_text(599) == "0:05"
expect seconds_text(1000) == "10"

test "what isn't a time is refused" {
  text = each("", "5", "0:60", "1:60:00", "0:-0", "-1:00", "0:00.001", "24:00:01", "1:1:1:1", ":05")
  expect parse_time(text) is none
}

test "times and lengths read back as they were written" (at: Moments) {
  expect parse_time(time_text(at)) == at
  expect parse_seconds(seconds_text(at)) == at
}
