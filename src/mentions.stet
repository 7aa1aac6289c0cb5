// Finds the names in a note's text, and tells those that say where its place is from those that
// are only mentioned.
import ./gazetteer { Gazetteer, Meanings }
import ./places { Id }
import ./spelling { Word }
import ./verdicts { Named }

pub data Mentions {
  named: Named = Named {},
  others: Map<Text, Meanings> = Map(),  // by key, so a name counts once however often it's used
}

type AreaKind = parish | county

// These follow "Parish" or "County" with a capital, but aren't the names of areas.
const institutions: List<Text> =
  spelling.words("Priest Church Chapel Hall School Council Home").map(word => word.key)

// A name in the text. `end` is the position of the word after it.
data Span { end: Int, key: Text, meanings: Meanings }

// `subject` is the places that the note's own place name could mean.
pub fn find(list: Gazetteer, subject: [Id], text: Str) -> Mentions {
  words = spelling.words(text)
  var mentions = Mentions {}, at = 0
  var address_end: Int? = none  // where "Ballybeg", or "Ballybeg, Ventry", last ended
  while at < words.size {
    is_address = address_end is some(end) and is_linked(words, end, at)
    if explicit_area(list, words, at, is_address) is some((kind, span)) {
      mentions.add_named(kind, span.meanings)
      if is_address { address_end = span.end }
      at = span.end
    } else if capitalized_name(list, words, at) is some(span) {
      if span.meanings.places.any(id => subject.has(id)) {
        address_end = span.end
      } else if not may_be_ordinary_word(words, at, span) {
        mentions.others[span.key] = span.meanings
      }

      at = span.end
    } else {
      if unlisted_area(words, at) is some(kind) { mentions.add_named(kind, Meanings {}) }
      at += 1
    }
  }

  mentions
}

fn Mentions.add_named(edit self, kind: AreaKind, meanings: Meanings) {
  edit named = if kind is :parish { @named.parishes } else { @named.counties }
  var ids = named.take() else []
  for id in areas(meanings, kind) { ids.push_unique(id) }
  named = ids
}

fn areas(meanings: Meanings, kind: AreaKind) -> [Id] {
  match kind {
    :parish => meanings.parishes
    :county => meanings.counties
  }
}

// ## Explicit names

// Reads "Co. Kerry" or "Ventry parish", or in an address, plain "Kerry".
fn explicit_area(list: Gazetteer, words: [Word], at: Int, is_address: Bool) -> (AreaKind, Span)? {
  if marker_then_name(list, words, at) is some(found) { return found }

  span = try capitalized_name(list, words, at)
  if marker_after(list, words, span) is some(kind) {
    return (kind, Span { ..span, end: span.end + 1 })
  }

  if not is_address { return none }
  if not span.meanings.counties.is_empty() { return (:county, span) }
  if span.meanings.parishes.is_empty() { none } else { (:parish, span) }
}

table marker(key: Str) -> AreaKind? {
  "co" or "county" or "contae" or "condae" or "conndae" => :county
  "parish" or "paroiste" or "paroisde" => :parish
  else                                 => none
}

fn marker_then_name(list: Gazetteer, words: [Word], at: Int) -> (AreaKind, Span)? {
  kind = try marker(words[at].key)
  for start in at + 1..words.size {
    if words[start].gap is not :space { break }
    span = longest_name(list, words, start, meanings => not areas(meanings, kind).is_empty())
    if span is some(name) { return (kind, name) }
    if not is_filler(words[start]) { break }
  }

  none
}

// Reads "Co. Galway" where the list has no Galway, so that context can't put the note in Kerry.
fn unlisted_area(words: [Word], at: Int) -> AreaKind? {
  kind = try marker(words[at].key)
  for word in words[at + 1..] {
    if word.gap is not :space or institutions.has(word.key) { break }
    if is_filler(word) { continue }
    return if word.is_capitalized { kind } else { none }
  }

  none
}

fn is_filler(word: Word) -> Bool { word.key == "of" or word.is_article() }

// A marker that has a name after it belongs to that one.
fn marker_after(list: Gazetteer, words: [Word], span: Span) -> AreaKind? {
  next = try words.get(span.end)
  kind = try marker(next.key)
  is_marked = next.gap is :space
    and not areas(span.meanings, kind).is_empty()
    and marker_then_name(list, words, span.end) is none
  if is_marked { kind } else { none }
}

// Returns whether just a comma, or "in" in either language, lies between two names.
fn is_linked(words: [Word], end: Int, start: Int) -> Bool {
  if start == end { return words[start].gap is :comma }

  start - end <= 2
    and words[end..start].all(word => word.key is "in" | "i" | "sa" | "san" or word.is_article())
    and words[end..=start].all(word => word.gap is not :stop)
}

// ## Any names

// Many places have names such as Hill or Glebe, so a name needs its capital to count.
fn capitalized_name(list: Gazetteer, words: [Word], at: Int) -> Span? {
  if words[at].is_capitalized { longest_name(list, words, at, _ => true) } else { none }
}

// Returns the longest name that starts at `at`, so that "Ballybeg East" isn't read as "Ballybeg".
fn longest_name(list: Gazetteer, words: [Word], at: Int, is_wanted: fn(Meanings) -> Bool) -> Span? {
  var longest: Span? = none
  for end in at + 1..=min(at + list.max_name_words, words.size) {
    if end > at + 1 and words[end - 1].gap is not :space { break }
    key = spelling.key_of(words[at..end])
    if list.meanings_of_key(key) is some(meanings) and is_wanted(meanings) {
      longest = Span { end, key, meanings }
    }
  }

  longest
}

// At the start of a sentence a capital says nothing, and "Down by the well" isn't about a county.
fn may_be_ordinary_word(words: [Word], at: Int, span: Span) -> Bool {
  not span.meanings.counties.is_empty()
    and span.end == at + 1
    and words[at].gap is :stop
    and words.get(span.end)?.gap == :space
}
