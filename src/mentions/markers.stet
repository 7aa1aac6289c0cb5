// A marker is a word such as "Co." or "parish". This finds one, and says what follows it.
part of mentions

data Marker { kind: AreaKind, at: Int }

table marker_kind(key: Str) -> AreaKind? {
  "co" or "county" or "contae" or "condae" or "conndae" => :county
  "parish" or "paroiste" or "paroisde" => :parish
  else                                 => none
}

// These follow "Parish", "County" or "Co-" with a capital, but aren't the names of areas.
const institutions: List<Text> = keys("Priest Church Chapel Hall School Council Home Op Operative")

fn marker_at(words: [Word], at: Int) -> Marker? {
  Marker { kind: try marker_kind((try words.get(at)).key), at }
}

// Returns the marker that follows an area, if it's of that area's kind.
fn marker_after(words: [Word], area: Span) -> Marker? {
  marker = try marker_at(words, area.end)
  if words[area.end - 1].after.joins() and area.is_a(marker.kind) { marker } else { none }
}

// Returns the kind of area that's listed under this name, if one of its words from `start` on is a
// marker of that kind. A marker by itself is no such name.
fn Span.own_marker(self, words: [Word], start: Int) -> AreaKind? {
  if @end == start + 1 { return none }
  for word in words[start..@end] {
    if marker_kind(word.key) is some(kind) and @is_a(kind) { return kind }
  }

  none
}

// ## What follows a marker

// Returns the last position at which a name after it may start. That's past any "of" or article,
// and is the marker's own position if it leads into nothing.
fn Marker.reach(self, words: [Word]) -> Int {
  var last = @at
  while joined_word(words, last + 1) is some(word) and not is_article_of_survey(words, last + 1) {
    last += 1
    if not is_filler(word) { break }
  }

  last
}

// Returns the listed area of its kind that follows it.
fn Marker.listed_area(self, names: Names, words: [Word]) -> Span? {
  // The list may have the name with its marker, as in "Contae na Gaillimhe". The longer one wins.
  whole = longest_name(names, words, @at, name => name.own_marker(words, @at) == @kind)
  for start in @at + 1..=@reach(words) {
    if area_name(names, words, start, @kind) is some(name) and name.end > (whole?.end else @at) {
      return name
    }
  }

  whole
}

// Returns the position of the word that it may introduce, listed or not, as in "Co. Galway".
fn Marker.named_word(self, words: [Word]) -> Int? {
  at = @reach(words)
  is_name = at > @at and not (is_filler(words[at]) or is_i(words[at]) or is_institution(words, at))
  if is_name { at } else { none }
}

// Whether it has an area after it, which is either listed or has a capital.
fn Marker.has_area_after(self, names: Names, words: [Word]) -> Bool {
  @listed_area(names, words) is not none
    or (@named_word(words) is some(at) and words[at].is_capitalized)
}

fn is_filler(word: Word) -> Bool { word.key == "of" or word.is_article() }

// The word "I" has a capital, but isn't a name.
fn is_i(word: Word) -> Bool { word.key == "i" }

fn is_institution(words: [Word], at: Int) -> Bool {
  joined_word(words, at) is some(word) and institutions.has(word.key)
}
