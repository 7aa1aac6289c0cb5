// Finds the names in a note's text, and tells those that say where its place is from those that
// are only mentioned. Each of README.md's rules for reading has a part, with its tests beside it.
part mentions/addresses       // "Ballybeg, Ventry, Kerry"
part mentions/directions      // "Ballybeg, West Kerry"
part mentions/down            // "the Down Survey", "They burned Ballybeg down"
part mentions/fields          // the `parish` and `county` fields
part mentions/marked_areas    // "Co. Kerry", "Ventry parish", "Queen's County"
part mentions/marker_owners   // "Kerry County - Down"
part mentions/markers         // "Co.", "parish of"
part mentions/names           // "Ballybeg East", and not "Ballybeg"
part mentions/passing         // "a Kerry man", "Kerry: a holy well", "Down by the well"
part mentions/unlisted_areas  // "Co. Galway", if the list has no Galway

import ./gazetteer { Gazetteer, Meanings }
import ./places { Id }
import ./spelling
import ./splitting { Word }
import ./verdicts { AreaKind, Named }

pub data Mentions {
  in_addresses: List<Named>,    // the parts of all the addresses
  elsewhere: List<Named>,       // the marked areas that aren't in any address
  others: Map<Text, Meanings>,  // by key, so a name counts once however often it's used
}

// Returns the areas that the text names for its place.
pub fn Mentions.named(self) -> List<Named> { verdicts.overriding(@in_addresses, @elsewhere) }

// What some words of the text say, and the position at which reading goes on.
data Reading { end: Int, address: Address? = none, marked: List<Named> = [], passing: Span? = none }

// `place` is the note's own place name, and `subject` is the places that it could mean.
pub fn find(list: Gazetteer, place: Str, subject: [Id], text: Str) -> Mentions {
  // An address that has been read is never dropped.
  claim every address_after(_, _, _) returned address {
    (if address?.parish is some(area) { result.in_addresses.has(area) })
      and (if address?.county is some(area) { result.in_addresses.has(area) })
  }

  names = Names {
    list,
    subject: Set.of(subject),
    unlisted: if list.meanings(place).places.is_empty() { spelling.name_words(place) } else { [] },
  }

  words = splitting.words(text)
  var in_addresses = List<Named>(), elsewhere = List<Named>()
  var others = Map<Text, Meanings>(), at = 0
  while at < words.size {
    reading = read_at(names, words, at)
    if reading.address?.parish is some(area) { in_addresses.push_unique(area) }
    if reading.address?.county is some(area) { in_addresses.push_unique(area) }
    for area in reading.marked { elsewhere.push_unique(area) }
    if reading.passing is some(name) { others[name.key] = name.meanings }
    at = reading.end
  }

  Mentions { in_addresses, elsewhere, others }
}

// Reads whatever starts at `at`. The first of these rules that fits takes the words.
fn read_at(names: Names, words: [Word], at: Int) -> Reading {
  if marker_at(words, at) is some(marker) and marker.only_ends_line(names, words) {
    return Reading { end: at + 1 }
  }

  if own_name_before_address(names, words, at) is some(name) {
    return read_own_name(names, words, name)
  }

  if marked_area(names, words, at) is some(found) {
    return Reading { end: found.end, marked: [found.area] }
  }

  name = name_at(names, words, at) else return read_other_words(names, words, at, at + 1)
  if name.is_own(names) { return read_own_name(names, words, name) }
  read_passing_name(words, name) else read_other_words(names, words, at, name.end)
}

fn read_own_name(names: Names, words: [Word], name: Span) -> Reading {
  address = address_after(names, words, name.end)
  Reading {
    end: address?.end else name.end,
    address,
    marked: marked_inside(names.list, words, name),
  }
}

// Passes a word that starts no name, or a name in lower case. Such a name is passed whole, so that
// "little ballybeg" isn't read as "ballybeg".
fn read_other_words(names: Names, words: [Word], start: Int, end: Int) -> Reading {
  Reading {
    end: if words[start..end].any(word => word.is_capitalized) { start + 1 } else { end },
    marked: if unlisted_area(names, words, start) is some(area) { [area] } else { [] },
  }
}
