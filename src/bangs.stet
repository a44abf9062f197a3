// Finds the sudden sounds and loud sounds that the audience hears as one bang.
import ./surprises { Surprise }
import ./timeline { Span, second }

// For each surprise that's half of a bang, this has the place of the other half. The surprises are
// in order of time, and `causes` has the text that names each one's causes.
pub fn find_partners(found: [Surprise], causes: [Text]) -> List<Int?> {
  claim are_partners(found, result)

  var partners = List<Int?>.filled(found.size, none)
  for later in 0..found.size {
    for earlier in reverse 0..later {
      if (found[later].span.start - found[earlier].span.start).abs() > second / 2 { break }
      kinds = (found[earlier].kind, found[later].kind)
      if kinds is (:sudden_sound, :loud_sound) | (:loud_sound, :sudden_sound)
          and causes[earlier] == causes[later]
          and (partners[earlier], partners[later]) is (none, none) {
        partners[earlier] = later
        partners[later] = earlier
      }
    }
  }

  partners
}

// Only a sudden sound and a loud sound that begin together are paired, each with just the other.
pub spec fn are_partners(found: [Surprise], partners: [Int?]) -> Bool {
  partners.size == found.size and every i in 0..found.size {
    if partners[i] is some(j) {
      0 <= j < found.size
        and partners[j] == i
        and begin_together(found[i].span, found[j].span)
        and match found[i].kind {
          :sudden_sound => found[j].kind is :loud_sound
          :loud_sound => found[j].kind is :sudden_sound
          else => false
        }
    }
  }
}

pub spec fn begin_together(one: Span, other: Span) -> Bool { -50 <= one.start - other.start <= 50 }
