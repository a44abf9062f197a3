// A show's time is counted in moments from its start. A moment is a hundredth of a second.

pub const tenth = 10
pub const second = 100
const minute = 60 * second
const hour = 60 * minute
pub const longest_show = 24 * hour

pub type Moments = Int where 0 <= it <= longest_show

// The moments from `start` up to `end`, which is left out. A span may begin before the show does.
pub data Span { start: Int, end: Int } where start <= end

pub fn Span.size(self) -> Int { @end - @start }

pub fn Span.has(self, moment: Int) -> Bool { @start <= moment < @end }

pub fn Span.overlaps(self, other: Span) -> Bool { max(@start, other.start) < min(@end, other.end) }

// The part of the span that comes before `end`.
pub fn Span.until(self, end: Int) -> Span { Span { ..self, end: min(@end, end) } }

// The part of the span that's in another, which it has to touch.
pub fn Span.within(self, other: Span) -> Span {
  Span { start: max(@start, other.start), end: min(@end, other.end) }
}

// The span, and some moments before it.
pub fn Span.with_earlier(self, moments: Int) -> Span { Span { ..self, start: @start - moments } }

// Cuts the span into pieces of one size, apart from the last.
pub fn Span.pieces(self, size: Int) -> List<Span> {
  List.filled_by(@size().ceil_div(size), number => {
    Span { start: @start + number * size, end: min(@start + (number + 1) * size, @end) }
  })
}

type Seconds = Decimal(2)

// Reads a length such as 3 or 0.25.
pub fn parse_seconds(text: Str) -> Moments? {
  if not (try text.get(0)).is_digit() { return none }
  Moments.of((try Seconds.read(text)).units)
}

// Reads a time such as 4:05, 4:05.25 or 1:04:05.
pub fn parse_time(text: Str) -> Moments? {
  (before, some(last)) = text.cut_last(':') else return none
  seconds = try parse_seconds(last)
  if seconds >= minute { return none }
  Moments.of((try parse_minutes(before)) * minute + seconds)
}

// Reads 64 or 1:04.
fn parse_minutes(text: Str) -> Int? {
  (first, rest) = text.cut(':')
  leading = Int(try u16.of(try first.to_u64()))
  minutes = try (rest else return leading).to_u64()
  if minutes < 60 { leading * 60 + Int(minutes) } else { none }
}

pub fn seconds_text(length: Size) -> Text {
  var text = ""
  add_seconds(edit text, length)
  text
}

// Writes a length such as 3 or 0.25, with no trailing zeros.
pub fn add_seconds(edit text: Text, length: Size) {
  text.add_int(length / second)
  if length % second != 0 { text.add(".{length % second / tenth}") }
  if length % tenth != 0 { text.add_int(length % tenth) }
}

// Writes a time with its hundredths.
pub fn time_text(at: Int) -> Text { "{clock_text(at)}.{(at % second).zero_pad(2)}" }

// Writes a time, rounded down to a whole second.
pub fn clock_text(at: Size) -> Text {
  claim result == plain_clock(at / 100)

  seconds = (at % minute / second).zero_pad(2)
  if at < hour { return "{at / minute}:{seconds}" }
  "{at / hour}:{(at % hour / minute).zero_pad(2)}:{seconds}"
}

// Some seconds as M:SS, or as H:MM:SS from an hour on.
pub spec fn plain_clock(seconds: Int) -> [u8] {
  minutes = seconds / 60
  if minutes < 60 { return signed_decimal(minutes) + sixtieths(seconds) }
  signed_decimal(minutes / 60) + sixtieths(minutes) + sixtieths(seconds)
}

spec fn sixtieths(count: Int) -> [u8] {
  (if count % 60 < 10 { ":0" } else { ":" }) + signed_decimal(count % 60)
}
