// An address is the parish or county, or one of each, written straight after the note's own place.
part of mentions

const max_link_words = 2  // before a part of an address, as "in the" has

// An address or a part of one, and the position of the word after it.
data Address { end: Int, parish: Named? = none, county: Named? = none }

fn one_area(kind: AreaKind, ids: [Id], end: Int) -> Address {
  area = Named { kind, ids }
  if kind is :parish { Address { end, parish: area } } else { Address { end, county: area } }
}

fn Span.has_address(self, names: Names, words: [Word]) -> Bool {
  @is_own(names) and address_part(names, words, @end) is not none
}

// Finds the note's own place where it's plainly followed by its address. So "Ballybeg (Ventry)"
// isn't read as a longer name, or "Kilmore parish of Ventry" as "Kilmore parish".
fn own_name_before_address(names: Names, words: [Word], at: Int) -> Span? {
  longest_name(names, words, at, span => {
    is_set_off = not span.runs_on(words) or words.get(span.end + 1)?.key == "of"
    is_set_off and span.has_address(names, words)
  })
}

// Reads the address of the place whose name ends at `end`. It has at most one parish and one
// county, so that in "Ballybeg, Kerry, Cork people say" it stops at Kerry.
fn address_after(names: Names, words: [Word], end: Int) -> Address? {
  first = try address_part(names, words, end)
  if address_part(names, words, first.end) is some(second) {
    for (parish, county) in [(first.parish, second.county), (second.parish, first.county)] {
      if parish is not none and county is not none {
        return Address { end: second.end, parish, county }
      }
    }
  }

  // On its own, a name that a county and a parish share is taken for the county.
  if first.county is none { return first }
  Address { end: first.end, county: first.county }
}

// Reads an area that follows `end`, with at most "in" and an article before it, in either language.
fn address_part(names: Names, words: [Word], end: Int) -> Address? {
  for at in end..min(end + max_link_words + 1, words.size) {
    if words[at - 1].after.ends_sentence() or is_down_before_area(names, words, at) { break }
    if county_with_direction(names, words, end, at) is some(part) { return part }
    if parish_before_county(names, words, at) is some(part) { return part }
    if listed_part(names, words, end, at) is some(part) { return part }
    if unlisted_part(names, words, end, at) is some(part) { return part }
    if not (is_in(words[at]) or words[at].is_article()) { break }
  }

  none
}

fn listed_part(names: Names, words: [Word], end: Int, at: Int) -> Address? {
  found = marked_area(names, words, at) else return unmarked_part(names, words, end, at)
  one_area(found.area.kind, found.area.ids, found.end)
}

// Reads "Kilmore parish" before "Mayo", whether or not the list has the name with its marker.
fn parish_before_county(names: Names, words: [Word], at: Int) -> Address? {
  parish = try area_name(names, words, at, :parish)
  is_in_name = parish.end > at + 1 and marker_kind(words[parish.end - 1].key) == :parish
  marker =
    try (if is_in_name { marker_at(words, parish.end - 1) } else { marker_after(words, parish) })
  if marker.kind is not :parish or not marker.ends_parish(names, words) { return none }
  one_area(:parish, parish.meanings.parishes, marker.at + 1)
}

// Reads plain "Kerry". If a county and a parish share the name, it gives both.
fn unmarked_part(names: Names, words: [Word], end: Int, at: Int) -> Address? {
  var span = try name_at(names, words, at)
  if not span.is_area() {
    // "Kerry Head" has no area in it, but a place that's listed as "Ventry (Kerry)" does.
    span = try longest_name(names, words, at, name => name.is_area() and not name.runs_on(words))
  }

  // A name that runs on needs both its capital and a link, which rules out "Ballybeg, down by the
  // river" and "In Ballybeg Cork men were rare".
  has_link = is_linked(words, end, at)
  if span.runs_on(words) and not (has_link and words[at].is_capitalized) { return none }

  // With no link, it's neither the ordinary word "down" nor the note's own name, which may head a
  // note and then open it, and also be the name of a parish.
  if not has_link and (span.is_down_after_capital(words, words[end - 1]) or span.is_own(names)) {
    return none
  }

  Meanings { parishes, counties, .. } = span.meanings
  Address {
    end: span.end,
    parish: if parishes.is_empty() { none } else { Named { kind: :parish, ids: parishes } },
    county: if counties.is_empty() { none } else { Named { kind: :county, ids: counties } },
  }
}

fn is_in(word: Word) -> Bool { word.key is "in" | "i" | "sa" | "san" }

// Returns whether a comma or "in" leads from the name that ends at `end` to the one at `start`. A
// "the" with no "in" begins something else, as in "At Ballybeg, the Cork road bends".
fn is_linked(words: [Word], end: Int, start: Int) -> Bool {
  words[end..start].any(word => is_in(word))
    or (words[end - 1].after.sets_off() and words[end].key != "the")
}
