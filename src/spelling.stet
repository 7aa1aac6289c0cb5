// Reduces the ways of writing a name to one key, so that "Baile Beag", "an Bhaile Bheag" and
// "mBAILE BEAG" can be compared. Keys are only for finding places, and are never saved or shown.
import ./splitting { Word }

// Returns "" for a name that has no letters or digits.
pub fn key(name: Str) -> Text { key_of(name_words(name)) }

// Whether a name has no letter or digit to compare.
pub fn is_blank(name: Str) -> Bool {
  not name.chars.any(c => splitting.is_in_word(c)) or letters_of(key(name)).is_empty()
}

// Leaves out a leading article.
pub fn name_words(name: Str) -> List<Word> {
  var all = splitting.words(name)
  if all.size > 1 and all[0].is_article() { _ = all.remove(0) }
  all
}

pub fn key_of(name: [Word]) -> Text { name.map(word => word.key).join(" ") }

// Returns the keys that a listed or taught name is found by. Once "Na hInse" is typed all in one
// case, nothing shows that its h is a prefix, so it has a second key, which keeps it.
pub fn keys_of(name: [Word]) -> Set<Text> {
  Set.of([key_of(name), name.map(word => word.prefix + word.key).join(" ")])
}

// Returns the punctuation inside a name, with a space for each word, or none if it has none.
pub fn punctuation_of(name: [Word]) -> Text? {
  require name.size >= 1

  inner = name[..name.size - 1]
  if inner.all(word => not word.after.has_marks()) { return none }
  inner.map(word => word.after.marks()).join(" ")
}

// Whether these words of a text are that name, with no punctuation inside or just what it has.
pub fn repeats(words: [Word], name: [Word]) -> Bool {
  require words.size >= 1

  if words.size != name.size { return false }
  for at, word in words {
    other = name[at]
    if word.key != other.key and word.prefix + word.key != other.prefix + other.key { return false }
  }

  marks = punctuation_of(words)
  marks is none or marks == punctuation_of(name)
}

// ## Near spellings

// A name with fewer letters than this may be only one away from a listed name, and not two.
const min_long_name = 6

pub fn letters_of(key: Str) -> List<Char> { key.chars.filter(c => c != ' ') }

pub fn is_near(written: [Char], listed: [Char]) -> Bool {
  is_within(written, listed, if written.size < min_long_name { 1 } else { 2 })
}

// Whether adding, dropping or changing at most `edits` letters makes one into the other.
// allow(deep-input): Each call drops a letter, and a name has at most 200 bytes.
fn is_within(a: [Char], b: [Char], edits: Int) -> Bool {
  claim terminates

  if (a.size - b.size).abs() > edits { return false }
  if a.is_empty() or b.is_empty() { return true }
  if a[0] == b[0] { return is_within(a[1..], b[1..], edits) }

  is_within(a[1..], b[1..], edits - 1)
    or is_within(a[1..], b, edits - 1)
    or is_within(a, b[1..], edits - 1)
}
