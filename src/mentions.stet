// Finds the names in a note's text, and tells those that say where its place is from those that
// are only mentioned.
import ./gazetteer { Gazetteer, Meanings }
import ./places { Id }
import ./spelling { Word }
import ./verdicts { Named }

pub data Mentions {
  named: List<Named> = [Named {}],      // one for each address, or just one if there's none
  others: Map<Text, Meanings> = Map(),  // by key, so a name counts once however often it's used
} where named.size >= 1

type AreaKind = parish | county

// These follow "Parish" or "County" with a capital, but aren't the names of areas.
const institutions: List<Text> =
  spelling.words("Priest Church Chapel Hall School Council Home").map(word => word.key)

// A name in the text. `end` is the position of the word after it.
data Span { end: Int, key: Text, meanings: Meanings }

// An address or a part of one, and the position of the word after it.
data Address { end: Int, named: Named }

// `subject` is the places that the note's own place name could mean.
pub fn find(list: Gazetteer, subject: [Id], text: Str) -> Mentions {
  words = spelling.words(text)
  var addresses = List<Named>(), elsewhere = Named {}, others = Map<Text, Meanings>(), at = 0
  while at < words.size {
    if marked_area(list, words, at) is some((kind, span)) {
      add_named(edit elsewhere, kind, areas(span.meanings, kind))
      at = span.end
    } else if capitalized_name(list, words, at) is some(span) {
      if not span.is_any_of(subject) {
        if not may_be_ordinary_word(words, at, span) { others[span.key] = span.meanings }
        at = span.end
      } else if address_after(list, subject, words, span.end) is some(address) {
        addresses.push_unique(address.named)
        at = address.end
      } else {
        at = span.end
      }
    } else {
      if unlisted_area(words, at) is some((kind, _)) { add_named(edit elsewhere, kind, []) }
      at += 1
    }
  }

  Mentions { named: combine(addresses, elsewhere), others }
}

// The parishes that are named elsewhere count only if no address has one, and so do the counties.
fn combine(addresses: [Named], elsewhere: Named) -> List<Named> {
  if addresses.is_empty() { return [elsewhere] }

  has_parish = addresses.any(address => address.parishes is not none)
  has_county = addresses.any(address => address.counties is not none)
  addresses.map(address => Named {
    parishes: if has_parish { address.parishes } else { elsewhere.parishes },
    counties: if has_county { address.counties } else { elsewhere.counties },
  })
}

fn Span.is_any_of(self, places: [Id]) -> Bool { @meanings.places.any(id => places.has(id)) }

fn add_named(edit named: Named, kind: AreaKind, ids: [Id]) {
  edit of_kind = if kind is :parish { named.parishes } else { named.counties }
  var all = of_kind.take() else []
  for id in ids { all.push_unique(id) }
  of_kind = all
}

fn areas(meanings: Meanings, kind: AreaKind) -> [Id] {
  match kind {
    :parish => meanings.parishes
    :county => meanings.counties
  }
}

// ## Addresses

// Reads the address of the place whose name ends at `end`. It has at most one parish and one
// county, so that in "Ballybeg, Kerry, Cork people say" it stops at Kerry.
fn address_after(list: Gazetteer, subject: [Id], words: [Word], end: Int) -> Address? {
  first = try address_part(list, subject, words, end)
  if address_part(list, subject, words, first.end) is some(second) {
    for (parish, county) in [(first.named, second.named), (second.named, first.named)] {
      if parish.parishes is not none and county.counties is not none {
        named = Named { parishes: parish.parishes, counties: county.counties }
        return Address { end: second.end, named }
      }
    }
  }

  // On its own, a name that a county and a parish share is taken for the county.
  if first.named.counties is none { return first }
  Address { end: first.end, named: Named { counties: first.named.counties } }
}

// Reads an area that follows `end`, with at most "in" and an article before it, in either language.
fn address_part(list: Gazetteer, subject: [Id], words: [Word], end: Int) -> Address? {
  for at in end..min(end + 3, words.size) {
    if words[at].gap is :stop { break }
    if marked_area(list, words, at) is some((kind, span)) {
      return one_area(kind, areas(span.meanings, kind), span.end)
    }

    if unmarked_part(list, subject, words, end, at) is some(part) { return part }
    if unlisted_part(list, words, end, at) is some(part) { return part }
    if not (is_in(words[at]) or words[at].is_article()) { break }
  }

  none
}

fn one_area(kind: AreaKind, ids: [Id], end: Int) -> Address {
  var named = Named {}
  add_named(edit named, kind, ids)
  Address { end, named }
}

// Reads plain "Kerry". If a county and a parish share the name, it gives both.
fn unmarked_part(list: Gazetteer, subject: [Id], words: [Word], end: Int, at: Int) -> Address? {
  span = try capitalized_name(list, words, at)
  Meanings { parishes, counties, .. } = span.meanings
  if parishes.is_empty() and counties.is_empty() { return none }

  // With no link, "In Ballybeg Cork men were rare" has no address, and nor has a place's name that
  // heads a note and then opens it.
  ends_phrase = words[span.end - 1].ending is not :runs_on
  if not is_linked(words, end, at) and (not ends_phrase or span.is_any_of(subject)) { return none }

  named = Named {
    parishes: if parishes.is_empty() { none } else { parishes },
    counties: if counties.is_empty() { none } else { counties },
  }

  Address { end: span.end, named }
}

// Reads "Co. Galway" or "Kilcrohane parish", where the list has neither.
fn unlisted_part(list: Gazetteer, words: [Word], end: Int, at: Int) -> Address? {
  if unlisted_area(words, at) is some((kind, name)) {
    is_place = capitalized_name(list, words, at) is some(span) and span.end > name  // County Bridge
    return if is_place { none } else { one_area(kind, [], name + 1) }
  }

  kind = try marker((try words.get(at + 1)).key)
  is_marked = words[at].is_capitalized
    and words[at].ending is :runs_on
    and is_linked(words, end, at)
    and marker_then_name(list, words, at + 1) is none
    and unlisted_area(words, at + 1) is none
    and not is_institution(words, at + 2)
  if is_marked { one_area(kind, [], at + 2) } else { none }
}

fn is_in(word: Word) -> Bool { word.key is "in" | "i" | "sa" | "san" }

// Returns whether a comma or "in" leads from the name that ends at `end` to the one at `start`. A
// "the" with no "in" begins something else, as in "At Ballybeg, the Cork road bends".
fn is_linked(words: [Word], end: Int, start: Int) -> Bool {
  words[end..start].any(word => is_in(word))
    or (words[end].gap is :comma and words[end].key != "the")
}

// ## Marked areas

// Reads "Co. Kerry" or "Ventry parish".
fn marked_area(list: Gazetteer, words: [Word], at: Int) -> (AreaKind, Span)? {
  marker_then_name(list, words, at) else name_then_marker(list, words, at)
}

table marker(key: Str) -> AreaKind? {
  "co" or "county" or "contae" or "condae" or "conndae" => :county
  "parish" or "paroiste" or "paroisde" => :parish
  else                                 => none
}

fn marker_then_name(list: Gazetteer, words: [Word], at: Int) -> (AreaKind, Span)? {
  kind = try marker(words[at].key)
  for start in at + 1..words.size {
    if words[start].gap is not :space { break }
    span = longest_name(list, words, start, meanings => not areas(meanings, kind).is_empty())
    if span is some(name) { return (kind, name) }
    if not is_filler(words[start]) { break }
  }

  none
}

fn name_then_marker(list: Gazetteer, words: [Word], at: Int) -> (AreaKind, Span)? {
  span = try capitalized_name(list, words, at)
  next = try words.get(span.end)
  kind = try marker(next.key)
  if next.gap is not :space or areas(span.meanings, kind).is_empty() { return none }
  if marker_then_name(list, words, span.end) is none {
    return (kind, Span { ..span, end: span.end + 1 })
  }

  // A marker that has a name after it belongs to that one. But if it ends a phrase with this name,
  // it may belong to either, so it's left to be read again.
  is_shared = words[span.end - 1].ending is :runs_on and next.ending is :colon_or_line_break
  if is_shared { (kind, span) } else { none }
}

// Reads "Co. Galway" where the list has no Galway, so that context can't put the note in Kerry.
// Returns the position of the name too.
fn unlisted_area(words: [Word], at: Int) -> (AreaKind, Int)? {
  kind = try marker(words[at].key)
  for name in at + 1..words.size {
    word = words[name]
    if word.gap is not :space or is_institution(words, name) { break }
    if is_filler(word) { continue }
    return if word.is_capitalized { (kind, name) } else { none }
  }

  none
}

fn is_filler(word: Word) -> Bool { word.key == "of" or word.is_article() }

fn is_institution(words: [Word], at: Int) -> Bool {
  words.get(at) is some(word) and word.gap is :space and institutions.has(word.key)
}

// ## Any names

// Many places have names such as Hill or Glebe, so a name needs its capital to count.
fn capitalized_name(list: Gazetteer, words: [Word], at: Int) -> Span? {
  if words[at].is_capitalized { longest_name(list, words, at, _ => true) } else { none }
}

// Returns the longest name that starts at `at`, so that "Ballybeg East" isn't read as "Ballybeg".
fn longest_name(list: Gazetteer, words: [Word], at: Int, is_wanted: fn(Meanings) -> Bool) -> Span? {
  var longest: Span? = none
  for end in at + 1..=min(at + list.max_name_words, words.size) {
    if end > at + 1 and words[end - 1].gap is not :space { break }
    key = spelling.key_of(words[at..end])
    if list.meanings_of_key(key) is some(meanings) and is_wanted(meanings) {
      longest = Span { end, key, meanings }
    }
  }

  longest
}

// At the start of a sentence a capital says nothing, and "Down by the well" isn't about a county.
fn may_be_ordinary_word(words: [Word], at: Int, span: Span) -> Bool {
  not span.meanings.counties.is_empty()
    and span.end == at + 1
    and words[at].gap is :stop
    and words.get(span.end)?.gap == :space
}
