// Finds the name that starts at a word.
part of mentions

// The names that a note's text may have.
data Names {
  list: read Gazetteer,
  subject: Set<Id> = Set(),   // the places that the note could concern
  unlisted: List<Word> = [],  // the note's own place name, if no place is listed under it
}

// A name in the text. `start` is the position of its first word, and `end` that of the word after
// it.
data Span { start: Int, end: Int, key: Text, meanings: Meanings, is_unlisted_name: Bool }

fn Span.is_own(self, names: Names) -> Bool {
  @is_unlisted_name or @meanings.places.any(id => names.subject.has(id))
}

fn Span.is_area(self) -> Bool { @meanings.parishes.size + @meanings.counties.size > 0 }

fn Span.is_a(self, kind: AreaKind) -> Bool { not areas(@meanings, kind).is_empty() }

fn Span.runs_on(self, words: [Word]) -> Bool { words[@end - 1].after.runs_on() }

fn areas(meanings: Meanings, kind: AreaKind) -> [Id] {
  match kind {
    :parish => meanings.parishes
    :county => meanings.counties
  }
}

// Returns the name that starts at `at`, read without regard to any marker before it.
fn name_at(names: Names, words: [Word], at: Int) -> Span? {
  longest_name(names, words, at, name => not name.is_down_of_survey(words))
}

fn area_name(names: Names, words: [Word], at: Int, kind: AreaKind) -> Span? {
  longest_name(names, words, at, name => name.is_a(kind))
}

// Returns the longest name that starts at `at`, so that "Ballybeg East" isn't read as "Ballybeg".
fn longest_name(names: Names, words: [Word], at: Int, is_wanted: fn(Span) -> Bool) -> Span? {
  var longest: Span? = none
  for end in at + 1..=min(at + names.max_words(), words.size) {
    span = names.span_of(words, at, end) else continue

    if longest is some(shorter) and not span.may_replace(names, words, shorter) { continue }
    if is_wanted(span) { longest = span }
  }

  longest
}

fn Span.may_replace(self, names: Names, words: [Word], shorter: Span) -> Bool {
  // After "Ballybeg" and a line break, "East of the church" is a new phrase.
  if words[shorter.end - 1].after.may_wrap() and @runs_on(words) { return false }

  marker = marker_after(words, shorter) else return true
  @end > marker.at + 1 or marker.is_part_of(names, words, self)
}

fn Names.max_words(self) -> Int { max(@list.max_name_words, @unlisted.size) }

// Reads these words as one name, if they are one.
fn Names.span_of(self, words: [Word], start: Int, end: Int) -> Span? {
  name = words[start..end]
  is_unlisted_name = spelling.repeats(name, @unlisted)

  // A note's own name may have 100 words, and building a key for each shorter run would be slow.
  if name.size > @list.max_name_words and not is_unlisted_name { return none }

  key = spelling.key_of(name)
  if @list.meanings_of_key(key) is some(meanings) and @list.may_join(name) {
    return Span { start, end, key, meanings, is_unlisted_name }
  }

  if is_unlisted_name {
    Span { start, end, key, meanings: Meanings {}, is_unlisted_name }
  } else {
    none
  }
}

// Returns the word at `at`, if the one before it can lead into it.
fn joined_word(words: [Word], at: Int) -> read Word? {
  if at < words.size and words[at - 1].after.joins() { words[at] } else { none }
}

fn keys(text: Str) -> List<Text> { splitting.words(text).map(word => word.key) }
