// A marker is a word such as "Co." or "parish".
part of mentions

// These follow "Parish", "County" or "Co-" with a capital, but aren't the names of areas.
const institutions: List<Text> = keys("Priest Church Chapel Hall School Council Home Op Operative")

table marker(key: Str) -> AreaKind? {
  "co" or "county" or "contae" or "condae" or "conndae" => :county
  "parish" or "paroiste" or "paroisde" => :parish
  else                                 => none
}

fn marker_then_name(names: Names, words: [Word], at: Int) -> (AreaKind, Span)? {
  kind = try marker(words[at].key)

  // The list may have the name with its marker, as in "Contae na Gaillimhe". The longer one wins.
  whole = longest_name(names, words, at, name => name.own_marker(words, at) == kind)
  for start in at + 1..words.size {
    if not words[start - 1].after.joins() or is_the_down_survey(words, start) { break }
    if area_name(names, words, start, kind) is some(name) and name.end > (whole?.end else at) {
      return (kind, name)
    }

    if not is_filler(words[start]) { break }
  }

  (kind, try whole)
}

// Finds the word that a marker may introduce, such as Galway in "Co. Galway", and gives its
// position.
fn marker_then_word(words: [Word], at: Int) -> (AreaKind, Int)? {
  kind = try marker(words[at].key)
  for name in at + 1..words.size {
    word = words[name]
    if not words[name - 1].after.joins() or is_i(word) or is_institution(words, name) { break }
    if is_the_down_survey(words, name) { break }
    if not is_filler(word) { return (kind, name) }
  }

  none
}

// Returns whether there's a marker at `at` with an area after it, whether or not that's listed.
fn marks_what_follows(names: Names, words: [Word], at: Int) -> Bool {
  marker_then_name(names, words, at) is not none
    or (marker_then_word(words, at) is some((_, name)) and words[name].is_capitalized)
}

fn is_filler(word: Word) -> Bool { word.key == "of" or word.is_article() }

// The word "I" has a capital, but isn't a name.
fn is_i(word: Word) -> Bool { word.key == "i" }

fn is_institution(words: [Word], at: Int) -> Bool {
  joined_word(words, at) is some(word) and institutions.has(word.key)
}

// `span` is the name that starts at `at`.
fn name_then_marker(names: Names, words: [Word], at: Int, span: Span) -> (AreaKind, Span)? {
  next = try joined_word(words, span.end)
  kind = try marker(next.key)
  if not span.is_a(kind) { return none }
  if not span.runs_on(words) and may_begin_phrase(words, span.end) { return none }

  may_be_ordinary = not span.runs_on(words) or begins_title(words, span.end)
  if may_be_ordinary and not words[at].is_capitalized { return none }

  with_marker = Span { ..span, end: span.end + 1 }
  (_, later) = marker_then_name(names, words, span.end) else return (kind, with_marker)
  if later.own_marker(words, with_marker.end) is not none { return (kind, with_marker) }

  // A marker that has a name after it belongs to that one. But if that may begin something else, as
  // in "Kerry county down by the river", it may belong to either, so it's left to be read again.
  after = words[span.end + 1]
  is_loose = not next.after.runs_on()
    or (later.runs_on(words) and not after.is_capitalized and not is_filler(after))
  if is_loose and not may_be_ordinary { (kind, span) } else { none }
}

// Reads "Kilmore parish" before "Mayo". The marker is Kilmore's, even if Mayo is a parish too.
fn parish_before_county(names: Names, words: [Word], at: Int) -> Address? {
  span = try area_name(names, words, at, :parish)
  is_in_name = span.end > at + 1 and marker(words[span.end - 1].key) == :parish
  position = if is_in_name { span.end - 1 } else { span.end }
  if joined_word(words, position) is none and not is_in_name { return none }

  (kind, county) = try marker_then_word(words, position)
  if kind is not :parish or not (try any_name(names, words, county)).is_a(:county) { return none }

  // On a line of its own, "Parish: Mayo" or "Parish of Mayo" is still a parish.
  is_label = words[position].after.has_marks() or words[position + 1].key == "of"
  if is_label and words[position - 1].after.may_wrap() { return none }
  one_area(:parish, span.meanings.parishes, position + 1)
}

// Returns whether `longer` is just an area and a marker, and the marker has to be read by itself.
fn would_hide_marker(names: Names, words: [Word], area: Span, longer: Span) -> Bool {
  (last, next) = (words[area.end - 1], words[area.end])
  kind = marker(next.key) else return false
  if longer.end > area.end + 1 or not last.after.joins() or not area.is_a(kind) { return false }

  // A townland that's called "Ventry Parish" mustn't hide the parish, unless the note is about it.
  if not longer.is_a(kind) { return not longer.is_own(names) }

  // The marker belongs to what follows in "County: Kerry" below "Cork", or "closed down co-op".
  is_label = last.after.may_wrap() and next.after.has_marks() and may_begin_phrase(words, area.end)
  is_label or is_institution(words, longer.end)
}

// In "Notes on the parish" above "Kilmore, Ventry", the marker only ends its own line.
fn is_marker_above_address(names: Names, words: [Word], at: Int) -> Bool {
  marker(words[at].key) is not none
    and words[at].after.may_wrap()
    and words.get(at - 1)?.after.runs_on() == true
    and longest_name(names, words, at + 1, span => span.has_address(names, words)) is not none
}

// Tells "Parish: Ventry" or "Parish maps show" from the rest of a line that was wrapped before the
// marker at `at`.
fn may_begin_phrase(words: [Word], at: Int) -> Bool {
  next = joined_word(words, at + 1) else return false
  (words[at].is_capitalized
    or words[at].after.marks() == ":"
    or next.key == "of"
    or (next.is_capitalized and not is_i(next)))
}

// Returns whether the marker at `at` goes with what follows it, as in "down County Galway way" or
// "closed down co-op". It doesn't across a dash or other punctuation.
fn begins_title(words: [Word], at: Int) -> Bool {
  next = joined_word(words, at + 1) else return false
  not words[at].after.has_colon_or_line_break()
    and not words[at].after.has_marks()
    and (words[at].key == "co"
      or (words[at].is_capitalized and next.is_capitalized and not is_i(next)))
}
