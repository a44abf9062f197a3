// The exact energies that have been mixed in part of a show. Where the sketch is of little use, as
// with faint or very many sounds, this keeps a step from mixing any moment more than once.
import ./timeline { Span }

const unknown = -1

pub type MixCache { start: Int, energies: List<Int> }

pub fn MixCache.new() -> MixCache { MixCache { start: 0, energies: [] } }

fn MixCache.span(self) -> Span { Span { start: @start, end: @start + @energies.size } }

pub fn MixCache.during(self, span: Span) -> edit [Int] {
  @energies[span.start - @start..span.end - @start]
}

// Makes room for a span, which may drop what's outside it.
pub fn MixCache.cover(edit self, span: Span) {
  if @start <= span.start and span.end <= @span().end { return }
  var moved = MixCache { start: span.start, energies: List.filled(span.size(), unknown) }
  if span.overlaps(@span()) {
    common = span.within(@span())
    moved.during(common).copy_from(@during(common))
  }

  self = moved
}

pub fn MixCache.forget(edit self, span: Span) {
  if span.overlaps(@span()) { @during(span.within(@span())).fill(unknown) }
}

pub fn MixCache.knows(self, span: Span) -> Bool { not @during(span).has(unknown) }

// Returns the parts of some spans that aren't known, in order and with no moment twice.
pub fn MixCache.gaps(self, spans: [Span]) -> List<Span> {
  var found = List<Span>(), seen = @start
  for span in spans.sorted_by(each => each.start) {
    for at in max(span.start, seen)..span.end {
      if @energies[at - @start] != unknown { continue }
      if edit found.last() is some(last) and last.end == at {
        last.end += 1
      } else {
        found.push(Span { start: at, end: at + 1 })
      }
    }

    seen = max(seen, span.end)
  }

  found
}

test "what's known is kept when the cache moves, until it's forgotten" {
  var cache = MixCache()
  cache.cover(Span { start: -2, end: 4 })
  cache.during(Span { start: 0, end: 4 }).copy_from([0, 10, 20, 30])
  cache.cover(Span { start: 1, end: 8 })
  cache.forget(Span { start: -5, end: 2 })
  expect cache.during(Span { start: 2, end: 4 }) == [20, 30]
  expect cache.gaps([Span { start: 3, end: 7 }, Span { start: 1, end: 5 }])
    == [Span { start: 1, end: 2 }, Span { start: 4, end: 7 }]
}
