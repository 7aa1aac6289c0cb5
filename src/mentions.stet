// Finds the names in a note's text, and tells those that say where its place is from those that
// are only mentioned.
part mentions/addresses
part mentions/directions
part mentions/down
part mentions/fields
part mentions/marked_areas
part mentions/marker_owners
part mentions/markers
part mentions/names
part mentions/passing
part mentions/unlisted_areas

import ./gazetteer { Gazetteer, Meanings }
import ./places { Id }
import ./spelling
import ./splitting { Word }
import ./verdicts { AreaKind, Named }

pub data Mentions {
  in_addresses: List<Named>,    // the parts of all the addresses
  elsewhere: List<Named>,       // the marked areas that aren't in any address
  others: Map<Text, Meanings>,  // by key, so a name counts once however often it's used
}

// `place` is the note's own place name, and `subject` is the places that it could mean.
pub fn find(list: Gazetteer, place: Str, subject: [Id], text: Str) -> Mentions {
  // An address that has been read is never dropped.
  claim every address_after(_, _, _) returned address {
    (if address?.parish is some(area) { result.in_addresses.has(area) })
      and (if address?.county is some(area) { result.in_addresses.has(area) })
  }

  names = Names {
    list,
    subject: Set.of(subject),
    unlisted: if list.meanings(place).places.is_empty() { spelling.name_words(place) } else { [] },
  }

  words = splitting.words(text)
  var in_addresses = List<Named>(), elsewhere = List<Named>()
  var others = Map<Text, Meanings>(), at = 0
  while at < words.size {
    own_name = own_name_before_address(names, words, at)
    name = own_name else name_at(names, words, at)
    if marker_at(words, at)?.only_ends_line(names, words) == true {
      at += 1
    } else if own_name is none and marked_area(names, words, at) is some(found) {
      elsewhere.push_unique(found.area)
      at = found.end
    } else if name is some(span) and span.is_own(names) {
      if span.is_unlisted_name {
        for area in marked_inside(list, words[at..span.end]) { elsewhere.push_unique(area) }
      }

      address = address_after(names, words, span.end)
      if address?.parish is some(area) { in_addresses.push_unique(area) }
      if address?.county is some(area) { in_addresses.push_unique(area) }
      at = address?.end else span.end
    } else if name is some(span) and words[at].is_capitalized {
      // Many places have names such as Hill or Glebe, so a passing name needs its capital.
      if not may_be_ordinary_word(words, at, span) { others[span.key] = span.meanings }
      at = span.end
    } else {
      // An area that isn't on the list still counts, but the "Co." of "County: Co. Kerry" isn't
      // one.
      if marker_at(words, at) is some(marker)
          and marker.named_word(words) is some(word)
          and words[word].is_capitalized
          and marker_then_area(names, words, word)?.area.kind != marker.kind {
        elsewhere.push_unique(Named { kind: marker.kind, ids: [] })
      }

      // A name in lower case is passed whole, so that "little ballybeg" isn't read as "ballybeg".
      end = name?.end else (at + 1)
      at = if words[at..end].any(word => word.is_capitalized) { at + 1 } else { end }
    }
  }

  Mentions { in_addresses, elsewhere, others }
}

// Returns the areas that the text names for its place.
pub fn Mentions.named(self) -> List<Named> { verdicts.overriding(@in_addresses, @elsewhere) }
