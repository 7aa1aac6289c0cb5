// Finds the names in a note's text, and tells those that say where its place is from those that
// are only mentioned.
import ./gazetteer { Gazetteer, Meanings }
import ./places { Id }
import ./spelling
import ./splitting { Word }
import ./verdicts { AreaKind, Named }

pub data Mentions {
  in_addresses: List<Named>,    // the parts of all the addresses
  elsewhere: List<Named>,       // the marked areas that aren't in any address
  others: Map<Text, Meanings>,  // by key, so a name counts once however often it's used
}

// These follow "Parish", "County" or "Co-" with a capital, but aren't the names of areas.
const institutions: List<Text> = keys("Priest Church Chapel Hall School Council Home Op Operative")

// These come before "parish" or "county", but aren't the names of areas either.
const determiners: List<Text> = keys("a an the this that my our your his her their same another")

// This source is cited all over Ireland.
const down_survey: List<Word> = splitting.words("Down Survey")

const brackets = ascii_set("()[]")

const max_link_words = 2   // before a part of an address, as "in the" has
const max_item_digits = 3  // so that a year isn't taken for an item's number

fn keys(text: Str) -> List<Text> { splitting.words(text).map(word => word.key) }

// The names that a note's text may have.
data Names {
  list: read Gazetteer,
  subject: Set<Id> = Set(),   // the places that the note could concern
  unlisted: List<Word> = [],  // the note's own place name, if no place is listed under it
}

// A name in the text. `end` is the position of the word after it.
data Span { end: Int, key: Text, meanings: Meanings, is_unlisted_name: Bool }

// An address or a part of one, and the position of the word after it.
data Address { end: Int, parish: Named? = none, county: Named? = none }

// `place` is the note's own place name, and `subject` is the places that it could mean.
pub fn find(list: Gazetteer, place: Str, subject: [Id], text: Str) -> Mentions {
  // An address that has been read is never dropped.
  claim every address_after(_, _, _) returned address {
    (if address?.parish is some(area) { result.in_addresses.has(area) })
      and (if address?.county is some(area) { result.in_addresses.has(area) })
  }

  names = Names {
    list,
    subject: Set.of(subject),
    unlisted: if list.meanings(place).places.is_empty() { spelling.name_words(place) } else { [] },
  }

  words = splitting.words(text)
  var in_addresses = List<Named>(), elsewhere = List<Named>()
  var others = Map<Text, Meanings>(), at = 0
  while at < words.size {
    own_name = own_name_before_address(names, words, at)
    name = own_name else any_name(names, words, at)
    if is_marker_above_address(names, words, at) {
      at += 1
    } else if own_name is none and marked_area(names, words, at) is some((kind, span)) {
      elsewhere.push_unique(Named { kind, ids: areas(span.meanings, kind) })
      at = span.end
    } else if name is some(span) and span.is_own(names) {
      if span.is_unlisted_name {
        for area in marked_inside(list, words[at..span.end]) { elsewhere.push_unique(area) }
      }

      address = address_after(names, words, span.end)
      if address?.parish is some(area) { in_addresses.push_unique(area) }
      if address?.county is some(area) { in_addresses.push_unique(area) }
      at = address?.end else span.end
    } else if name is some(span) and words[at].is_capitalized {
      // Many places have names such as Hill or Glebe, so a passing name needs its capital.
      if not may_be_ordinary_word(words, at, span) { others[span.key] = span.meanings }
      at = span.end
    } else {
      // An area that isn't on the list still counts, but the "Co." of "County: Co. Kerry" isn't
      // one.
      if marker_then_word(words, at) is some((kind, word))
          and words[word].is_capitalized
          and marker_then_name(names, words, word)?.0 != kind {
        elsewhere.push_unique(Named { kind, ids: [] })
      }

      // A name in lower case is passed whole, so that "little ballybeg" isn't read as "ballybeg".
      end = name?.end else (at + 1)
      at = if words[at..end].any(word => word.is_capitalized) { at + 1 } else { end }
    }
  }

  Mentions { in_addresses, elsewhere, others }
}

// Returns the areas that the text names for its place.
pub fn Mentions.named(self) -> List<Named> { verdicts.overriding(@in_addresses, @elsewhere) }

fn Span.is_own(self, names: Names) -> Bool {
  @is_unlisted_name or @meanings.places.any(id => names.subject.has(id))
}

fn Span.is_area(self) -> Bool { @meanings.parishes.size + @meanings.counties.size > 0 }

fn Span.is_a(self, kind: AreaKind) -> Bool { not areas(@meanings, kind).is_empty() }

fn Span.runs_on(self, words: [Word]) -> Bool { words[@end - 1].after.runs_on() }

fn begins_sentence(words: [Word], at: Int) -> Bool {
  at == 0 or words[at - 1].after.ends_sentence()
}

// Returns the word at `at`, if the one before it can lead into it.
fn joined_word(words: [Word], at: Int) -> read Word? {
  if at < words.size and words[at - 1].after.joins() { words[at] } else { none }
}

fn areas(meanings: Meanings, kind: AreaKind) -> [Id] {
  match kind {
    :parish => meanings.parishes
    :county => meanings.counties
  }
}

// ## Addresses

fn Span.has_address(self, names: Names, words: [Word]) -> Bool {
  @is_own(names) and address_part(names, words, @end) is not none
}

// Finds the note's own place where it's plainly followed by its address. So "Ballybeg (Ventry)"
// isn't read as a longer name, or "Kilmore parish of Ventry" as "Kilmore parish".
fn own_name_before_address(names: Names, words: [Word], at: Int) -> Span? {
  longest_name(names, words, at, span => {
    is_set_off = not span.runs_on(words) or words.get(span.end + 1)?.key == "of"
    is_set_off and span.has_address(names, words)
  })
}

// In "Notes on the parish" above "Kilmore, Ventry", the marker only ends its own line.
fn is_marker_above_address(names: Names, words: [Word], at: Int) -> Bool {
  marker(words[at].key) is not none
    and words[at].after.may_wrap()
    and words.get(at - 1)?.after.runs_on() == true
    and longest_name(names, words, at + 1, span => span.has_address(names, words)) is not none
}

// Reads the address of the place whose name ends at `end`. It has at most one parish and one
// county, so that in "Ballybeg, Kerry, Cork people say" it stops at Kerry.
fn address_after(names: Names, words: [Word], end: Int) -> Address? {
  first = try address_part(names, words, end)
  if address_part(names, words, first.end) is some(second) {
    for (parish, county) in [(first.parish, second.county), (second.parish, first.county)] {
      if parish is not none and county is not none {
        return Address { end: second.end, parish, county }
      }
    }
  }

  // On its own, a name that a county and a parish share is taken for the county.
  if first.county is none { return first }
  Address { end: first.end, county: first.county }
}

// Reads an area that follows `end`, with at most "in" and an article before it, in either language.
fn address_part(names: Names, words: [Word], end: Int) -> Address? {
  for at in end..min(end + max_link_words + 1, words.size) {
    if words[at - 1].after.ends_sentence() or is_down_before_area(names, words, at) { break }
    if county_with_direction(names, words, end, at) is some(part) { return part }
    if parish_before_county(names, words, at) is some(part) { return part }
    if listed_part(names, words, end, at) is some(part) { return part }
    if unlisted_part(names, words, end, at) is some(part) { return part }
    if not (is_in(words[at]) or words[at].is_article()) { break }
  }

  none
}

// "Ballybeg, down County Kerry way" has no address in Down, even if the list has "Down County".
fn is_down_before_area(names: Names, words: [Word], at: Int) -> Bool {
  words[at].key == "down"
    and not words[at].is_capitalized
    and words[at].after.runs_on()
    and begins_title(words, at + 1)
    and marks_what_follows(names, words, at + 1)
}

fn listed_part(names: Names, words: [Word], end: Int, at: Int) -> Address? {
  (kind, span) = marked_area(names, words, at) else return unmarked_part(names, words, end, at)
  one_area(kind, areas(span.meanings, kind), span.end)
}

// Reads "Kilmore parish" before "Mayo". The marker is Kilmore's, even if Mayo is a parish too.
fn parish_before_county(names: Names, words: [Word], at: Int) -> Address? {
  span = try area_name(names, words, at, :parish)
  is_in_name = span.end > at + 1 and marker(words[span.end - 1].key) == :parish
  position = if is_in_name { span.end - 1 } else { span.end }
  if joined_word(words, position) is none and not is_in_name { return none }

  (kind, county) = try marker_then_word(words, position)
  if kind is not :parish or not (try any_name(names, words, county)).is_a(:county) { return none }

  // On a line of its own, "Parish: Mayo" or "Parish of Mayo" is still a parish.
  is_label = words[position].after.has_marks() or words[position + 1].key == "of"
  if is_label and words[position - 1].after.may_wrap() { return none }
  one_area(:parish, span.meanings.parishes, position + 1)
}

// Reads "West Kerry", "West Co. Kerry" or "Co. West Kerry" as it would be read without "West".
fn county_with_direction(names: Names, words: [Word], end: Int, at: Int) -> Address? {
  if marker_then_word(words, at) is some((:county, word)) {
    // A listed name wins, as "Co. West Meath" may be one.
    if marker_then_name(names, words, at) is not none { return none }
    span = try area_name(names, words, try past_direction(names, words, word), :county)
    return one_area(:county, span.meanings.counties, span.end)
  }

  start = try past_direction(names, words, at)
  if start - end - 1 > max_link_words { return none }
  part = try listed_part(names, words, end, start)
  if part.county is none { none } else { part }
}

// If the word at `at` is a direction, returns where the name that it leads into would begin.
fn past_direction(names: Names, words: [Word], at: Int) -> Int? {
  if not is_direction(words[at]) or words[at].after.has_marks() { return none }

  // A longer name wins, whether the direction begins it, or ends it on a line of its own.
  earliest = if words[at].after.may_wrap() { max(at + 1 - names.max_words(), 0) } else { at }
  for start in earliest..=at {
    if any_name(names, words, start) is some(span) and span.end > max(at, start + 1) { return none }
  }

  // "An Dún" begins with an article, but "west the Cork road" has no West Cork in it.
  next = try words.get(at + 1)
  start = if next.key is "an" | "na" { at + 2 } else { at + 1 }
  if joined_word(words, start) is not none { start } else { none }
}

fn is_direction(word: Word) -> Bool { word.key is "north" | "south" | "east" | "west" | "mid" }

fn one_area(kind: AreaKind, ids: [Id], end: Int) -> Address {
  area = Named { kind, ids }
  if kind is :parish { Address { end, parish: area } } else { Address { end, county: area } }
}

// Reads plain "Kerry". If a county and a parish share the name, it gives both.
fn unmarked_part(names: Names, words: [Word], end: Int, at: Int) -> Address? {
  var span = try any_name(names, words, at)
  if not span.is_area() {
    // "Kerry Head" has no area in it, but a place that's listed as "Ventry (Kerry)" does.
    span = try longest_name(names, words, at, name => name.is_area() and not name.runs_on(words))
  }

  // A name that runs on needs both its capital and a link, which rules out "Ballybeg, down by the
  // river" and "In Ballybeg Cork men were rare".
  has_link = is_linked(words, end, at)
  if span.runs_on(words) and not (has_link and words[at].is_capitalized) { return none }

  // Someone who writes "They burned Ballybeg down" would have given the county its capital.
  follows_capital = words[end - 1].is_capitalized and words[end - 1].after.runs_on()
  is_adverb = span.key == "down" and not words[at].is_capitalized and follows_capital
  if is_adverb and not has_link { return none }

  // A place's name may head a note and then open it, and also be the name of a parish.
  if span.is_own(names) and not has_link { return none }

  Meanings { parishes, counties, .. } = span.meanings
  Address {
    end: span.end,
    parish: if parishes.is_empty() { none } else { Named { kind: :parish, ids: parishes } },
    county: if counties.is_empty() { none } else { Named { kind: :county, ids: counties } },
  }
}

// Reads "Co. Galway" or "Kilcrohane parish", where the list has neither.
fn unlisted_part(names: Names, words: [Word], end: Int, at: Int) -> Address? {
  if marker_then_word(words, at) is some((kind, name)) {
    is_place = any_name(names, words, at) is some(span) and span.end > name  // County Bridge
    is_name = words[name].is_capitalized or not may_be_plain_nouns(words, at, name)
    return if is_name and not is_place { one_area(kind, [], name + 1) } else { none }
  }

  next = try words.get(at + 1)
  kind = try marker(next.key)
  is_name = not determiners.has(words[at].key)
    and (words[at].is_capitalized or (not next.after.runs_on() and not words[at - 1].is_article()))
  is_marked = is_name
    and words[at].after.runs_on()
    and is_linked(words, end, at)
    and not marks_what_follows(names, words, at + 1)
    and not is_institution(words, at + 2)
  if is_marked { one_area(kind, [], at + 2) } else { none }
}

// Tells "in the parish graveyard" and "parish records say" from "co. galway" and "parish of
// kilcrohane". The marker is at `at`, and the word at `name` has no capital.
fn may_be_plain_nouns(words: [Word], at: Int, name: Int) -> Bool {
  if name > at + 1 { return false }
  if words[at - 1].is_article() { return true }

  words[name].after.runs_on()
    and (words[at].key == "parish" or (words[at].key == "county" and words[at].is_capitalized))
}

fn is_in(word: Word) -> Bool { word.key is "in" | "i" | "sa" | "san" }

// Returns whether a comma or "in" leads from the name that ends at `end` to the one at `start`. A
// "the" with no "in" begins something else, as in "At Ballybeg, the Cork road bends".
fn is_linked(words: [Word], end: Int, start: Int) -> Bool {
  words[end..start].any(word => is_in(word))
    or (words[end - 1].after.sets_off() and words[end].key != "the")
}

// ## Marked areas

// Reads "Co. Kerry", "Ventry parish", or a name that's listed with its marker, as "Queen's County".
fn marked_area(names: Names, words: [Word], at: Int) -> (AreaKind, Span)? {
  (kind, span) = marker_then_name(names, words, at) else {
    name = try any_name(names, words, at)
    name_then_marker(names, words, at, name) else (try name.own_marker(words, at), name)
  }

  // A marker that ends a listed name may mark the next name too, so it's left to be read again.
  if marker_then_name(names, words, span.end - 1) is none { return (kind, span) }
  (kind, Span { ..span, end: span.end - 1 })
}

// Returns the kind of area that's listed under this name, if the name has a marker of that kind.
fn Span.own_marker(self, words: [Word], at: Int) -> AreaKind? {
  if @end == at + 1 { return none }
  for word in words[at..@end] {
    if marker(word.key) is some(kind) and @is_a(kind) { return kind }
  }

  none
}

// A collector who gives the place as "Tobar na Súl, Co. Kerry" has still named the county.
fn marked_inside(list: Gazetteer, name: [Word]) -> List<Named> {
  var marked = List<Named>()
  for at in 0..name.size {
    (kind, span) = marked_area(Names { list }, name, at) else continue
    marked.push(Named { kind, ids: areas(span.meanings, kind) })
  }

  marked
}

table marker(key: Str) -> AreaKind? {
  "co" or "county" or "contae" or "condae" or "conndae" => :county
  "parish" or "paroiste" or "paroisde" => :parish
  else                                 => none
}

fn marker_then_name(names: Names, words: [Word], at: Int) -> (AreaKind, Span)? {
  kind = try marker(words[at].key)

  // The list may have the name with its marker, as in "Contae na Gaillimhe". The longer one wins.
  whole = longest_name(names, words, at, name => name.own_marker(words, at) == kind)
  for start in at + 1..words.size {
    if not words[start - 1].after.joins() or is_the_down_survey(words, start) { break }
    if area_name(names, words, start, kind) is some(name) and name.end > (whole?.end else at) {
      return (kind, name)
    }

    if not is_filler(words[start]) { break }
  }

  (kind, try whole)
}

// `span` is the name that starts at `at`.
fn name_then_marker(names: Names, words: [Word], at: Int, span: Span) -> (AreaKind, Span)? {
  next = try joined_word(words, span.end)
  kind = try marker(next.key)
  if not span.is_a(kind) { return none }
  if not span.runs_on(words) and may_begin_phrase(words, span.end) { return none }

  may_be_ordinary = not span.runs_on(words) or begins_title(words, span.end)
  if may_be_ordinary and not words[at].is_capitalized { return none }

  with_marker = Span { ..span, end: span.end + 1 }
  (_, later) = marker_then_name(names, words, span.end) else return (kind, with_marker)
  if later.own_marker(words, with_marker.end) is not none { return (kind, with_marker) }

  // A marker that has a name after it belongs to that one. But if that may begin something else, as
  // in "Kerry county down by the river", it may belong to either, so it's left to be read again.
  after = words[span.end + 1]
  is_loose = not next.after.runs_on()
    or (later.runs_on(words) and not after.is_capitalized and not is_filler(after))
  if is_loose and not may_be_ordinary { (kind, span) } else { none }
}

// Tells "Parish: Ventry" or "Parish maps show" from the rest of a line that was wrapped before the
// marker at `at`.
fn may_begin_phrase(words: [Word], at: Int) -> Bool {
  next = joined_word(words, at + 1) else return false
  (words[at].is_capitalized
    or words[at].after.marks() == ":"
    or next.key == "of"
    or (next.is_capitalized and not is_i(next)))
}

// Returns whether the marker at `at` goes with what follows it, as in "down County Galway way" or
// "closed down co-op". It doesn't across a dash or other punctuation.
fn begins_title(words: [Word], at: Int) -> Bool {
  next = joined_word(words, at + 1) else return false
  not words[at].after.has_colon_or_line_break()
    and not words[at].after.has_marks()
    and (words[at].key == "co"
      or (words[at].is_capitalized and next.is_capitalized and not is_i(next)))
}

// Finds the word that a marker may introduce, such as Galway in "Co. Galway", and gives its
// position.
fn marker_then_word(words: [Word], at: Int) -> (AreaKind, Int)? {
  kind = try marker(words[at].key)
  for name in at + 1..words.size {
    word = words[name]
    if not words[name - 1].after.joins() or is_i(word) or is_institution(words, name) { break }
    if is_the_down_survey(words, name) { break }
    if not is_filler(word) { return (kind, name) }
  }

  none
}

// Returns whether there's a marker at `at` with an area after it, whether or not that's listed.
fn marks_what_follows(names: Names, words: [Word], at: Int) -> Bool {
  marker_then_name(names, words, at) is not none
    or (marker_then_word(words, at) is some((_, name)) and words[name].is_capitalized)
}

fn is_filler(word: Word) -> Bool { word.key == "of" or word.is_article() }

// The word "I" has a capital, but isn't a name.
fn is_i(word: Word) -> Bool { word.key == "i" }

fn is_institution(words: [Word], at: Int) -> Bool {
  joined_word(words, at) is some(word) and institutions.has(word.key)
}

// A marker reaches past an article to a name, but not in "In this county the Down Survey has it".
fn is_the_down_survey(words: [Word], at: Int) -> Bool {
  words[at].is_article() and is_down_survey(words, at + 1)
}

// ## Fields

// Returns the areas that a note's `parish` or `county` field names. It may have a marker of its own
// kind, as "Co. Kerry" and "Ventry parish" do.
pub fn in_field(list: Gazetteer, kind: AreaKind, field: Str) -> List<Id> {
  // A field that's just a listed name means what the list says.
  claim if kind is :parish and not list.meanings(field).parishes.is_empty() {
    result == list.meanings(field).parishes
  }

  claim if kind is :county and not list.meanings(field).counties.is_empty() {
    result == list.meanings(field).counties
  }

  meanings = list.meanings(field)
  if not areas(meanings, kind).is_empty() { return areas(meanings, kind) }
  beside_marker(list, kind, spelling.name_words(field)) else []
}

fn beside_marker(list: Gazetteer, kind: AreaKind, words: [Word]) -> List<Id>? {
  if marker((try words.first()).key) == kind {
    for start in 1..words.size {
      if areas_called(list, kind, words[start..]) is some(ids) { return ids }
      if not is_filler(words[start]) { break }
    }
  }

  last = words.size - 1
  if marker(words[last].key) == kind { areas_called(list, kind, words[..last]) } else { none }
}

fn areas_called(list: Gazetteer, kind: AreaKind, name: [Word]) -> List<Id>? {
  ids = areas(try list.meanings_of_key(spelling.key_of(name)), kind)
  if ids.is_empty() { none } else { ids }
}

// ## Any names

// The "Down" of "Down Survey" isn't a name here, though a marker still finds it by `area_name`.
fn any_name(names: Names, words: [Word], at: Int) -> Span? {
  longest_name(names, words, at, name => name.end > at + 1 or not is_down_survey(words, at))
}

// It may be wrapped as a name may, so above "Survey of the well" it's just "Down".
fn is_down_survey(words: [Word], at: Int) -> Bool {
  at + down_survey.size <= words.size
    and spelling.repeats(words[at..at + down_survey.size], down_survey)
    and not (words[at].after.may_wrap() and words[at + 1].after.runs_on())
}

fn area_name(names: Names, words: [Word], at: Int, kind: AreaKind) -> Span? {
  longest_name(names, words, at, name => name.is_a(kind))
}

// Returns the longest name that starts at `at`, so that "Ballybeg East" isn't read as "Ballybeg".
fn longest_name(names: Names, words: [Word], at: Int, is_wanted: fn(Span) -> Bool) -> Span? {
  var longest: Span? = none
  for end in at + 1..=min(at + names.max_words(), words.size) {
    span = names.span_of(words[at..end], end) else continue

    if longest is some(shorter) {
      // After "Ballybeg" and a line break, "East of the church" is a new phrase.
      is_new_phrase = words[shorter.end - 1].after.may_wrap() and span.runs_on(words)
      if is_new_phrase or would_hide_marker(names, words, shorter, span) { continue }
    }

    if is_wanted(span) { longest = span }
  }

  longest
}

// Returns whether `longer` is just an area and a marker, and the marker has to be read by itself.
fn would_hide_marker(names: Names, words: [Word], area: Span, longer: Span) -> Bool {
  (last, next) = (words[area.end - 1], words[area.end])
  kind = marker(next.key) else return false
  if longer.end > area.end + 1 or not last.after.joins() or not area.is_a(kind) { return false }

  // A townland that's called "Ventry Parish" mustn't hide the parish, unless the note is about it.
  if not longer.is_a(kind) { return not longer.is_own(names) }

  // The marker belongs to what follows in "County: Kerry" below "Cork", or "closed down co-op".
  is_label = last.after.may_wrap() and next.after.has_marks() and may_begin_phrase(words, area.end)
  is_label or is_institution(words, longer.end)
}

fn Names.max_words(self) -> Int { max(@list.max_name_words, @unlisted.size) }

// Reads these words as one name, if they are one.
fn Names.span_of(self, name: [Word], end: Int) -> Span? {
  is_unlisted_name = spelling.repeats(name, @unlisted)

  // A note's own name may have 100 words, and building a key for each shorter run would be slow.
  if name.size > @list.max_name_words and not is_unlisted_name { return none }

  key = spelling.key_of(name)
  if @list.meanings_of_key(key) is some(meanings) and @list.may_join(name) {
    return Span { end, key, meanings, is_unlisted_name }
  }

  if is_unlisted_name { Span { end, key, meanings: Meanings {}, is_unlisted_name } } else { none }
}

// ## Ordinary words

// At the start of a sentence a capital says nothing, and "Down by the well" isn't about a county.
// A heading, as in "Kerry: a holy well", doesn't run on into a sentence. Without a full stop, it
// takes a word in lower case to show that a sentence has begun, which "Kerry 1938" doesn't have.
fn may_be_ordinary_word(words: [Word], at: Int, span: Span) -> Bool {
  span.is_a(:county)
    and span.end == at + 1
    and span.runs_on(words)
    and (begins_sentence(words, at) or (is_opening(words, at) and runs_into_lower_case(words, at)))
}

// Returns whether a word opens a line, a quotation, a numbered item or what follows a colon.
fn is_opening(words: [Word], at: Int) -> Bool {
  before = words.get(at - 1) else return true
  before.after.has_colon_or_line_break()
    or before.after.opens_quotation()
    or is_item_number(words, at - 1)
}

// Tells "1)", "(b)", or "1 -" at the start of a line, from "(1901)", "(aged 80)" or "page 1 -".
fn is_item_number(words: [Word], at: Int) -> Bool {
  (key, marks) = (words[at].key[..], words[at].after.marks())
  is_number = (is_numeral(words[at]) and key.size <= max_item_digits)
    or key.size == 1
    or key.bytes.all(letter => letter is 'i' | 'v' | 'x')
  if not is_number { return false }
  if marks is "-" | "–" | "—" {
    return begins_sentence(words, at) or words[at - 1].after.has_colon_or_line_break()
  }

  marks is ")" | "]" and not ends_aside(words, at)
}

// Returns whether a bracket is still open that was opened before the word ahead of this one.
fn ends_aside(words: [Word], at: Int) -> Bool {
  last = words[..at].find_last_where(word => word.after.marks().find_in(brackets) is not none)
  last is some(before) and before < at - 1 and words[before].after.marks().bytes is [.., '(' | '[']
}

fn runs_into_lower_case(words: [Word], at: Int) -> Bool {
  // The s of "Kerry's" isn't a word.
  last = if words.get(at + 1)?.key == "s" { at + 1 } else { at }
  next = words.get(last + 1) else return false
  words[last].after.runs_on() and not next.is_capitalized and not is_numeral(next)
}

fn is_numeral(word: Word) -> Bool { word.key.bytes is ['0'..='9', ..] }
