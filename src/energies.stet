// The energy of a whole show's mix, which is kept only for the moments when something plays.
import ./score { Passage }
import ./timeline { Span }

// The sum of the squares of the mixed samples, at each moment of each passage.
pub data Energies { passages: [Passage], by_passage: List<List<Int>> }
  where by_passage.size == passages.size,
    every i in 0..passages.size { by_passage[i].size == passages[i].span.size() },
    every i in 1..passages.size { passages[i - 1].span.end <= passages[i].span.start }

// `mixed` has each passage's number and its energies, in any order.
pub fn Energies.gather(passages: [Passage], take mixed: List<(Int, List<Int>)>) -> Energies {
  var by_passage = List.filled(passages.size, List<Int>())
  for (number, energies) in take mixed { by_passage[number] = energies }
  Energies { passages, by_passage }
}

// A moment that's in no passage is silent.
pub spec fn Energies.at(self, moment: Int) -> Int {
  number = @passages.find_where(each => each.span.start <= moment < each.span.end) else return 0
  @by_passage[number][moment - @passages[number].span.start]
}

// Returns the energy at each moment of a span.
pub fn Energies.during(self, span: Span) -> List<Int> {
  claim result.size == span.end - span.start
  claim every i in 0..result.size { result[i] == @at(span.start + i) }

  proof score.all_in_order(@passages)
  var energies = List.filled(span.size(), 0)
  numbers = score.passages_in(@passages, span)
  for number in numbers.start..numbers.end {
    invariant every i in 0..energies.size {
      energies[i]
        == if number < @passages.size and span.start + i >= @passages[number].span.start {
          0
        } else {
          @at(span.start + i)
        }
    }

    whole = @passages[number].span
    part = whole.within(span)
    energies[part.start - span.start..part.end - span.start].copy_from(
      @by_passage[number][part.start - whole.start..part.end - whole.start]
    )
  }

  energies
}
