// What lies between a word and the next. Each thing that a rule may ask of it is a method here, and
// gaps.tests has a table of their answers.
import unicode

// How far apart a gap puts its two words.
type Distance = joined | set_off | new_sentence

pub type Gap {
  punctuation: Text,
  distance: Distance = :joined,
  is_plain: Bool,
  has_line_break: Bool,
  has_opening_quote: Bool,
}

// ## What a rule may ask

// Whether the two words are in one phrase, as in "down by", "down-river" or "Kerry's".
pub fn Gap.runs_on(self) -> Bool { @is_plain }

// Whether it has a line break and no marks, as where a line has been wrapped.
pub fn Gap.may_wrap(self) -> Bool { @has_line_break and not @has_marks() }

// Whether one word can lead into the other, as "County" does in "County: Kerry" or "County -
// Kerry".
// Every gap does just one of these three: it joins, sets off, or ends a sentence.
pub fn Gap.joins(self) -> Bool { @distance is :joined }

// Whether it has a comma, a round bracket, a slash or an em dash, inside a sentence.
pub fn Gap.sets_off(self) -> Bool { @distance is :set_off }

// A semicolon ends a sentence too, but the dot of "Co." doesn't.
pub fn Gap.ends_sentence(self) -> Bool { @distance is :new_sentence }

pub fn Gap.has_colon_or_line_break(self) -> Bool { @has_line_break or @punctuation.has(':') }

pub fn Gap.opens_quotation(self) -> Bool { @has_opening_quote }

// Returns its punctuation, apart from any that a name may be written without.
pub fn Gap.marks(self) -> Str { @punctuation }

pub fn Gap.has_marks(self) -> Bool { not @punctuation.is_empty() }

// ## Reading a gap

// `between` runs from the word with this key up to the next letter or digit. The gap joins its
// words until `widen` says otherwise.
pub fn Gap.new(key: Str, between: [Char]) -> Gap {
  Gap {
    punctuation: marks_after(key, between),
    is_plain: is_plain(between),
    has_line_break: between.any(c => is_line_break(c)),
    has_opening_quote: has_opening_quote(between),
  }
}

// Counts `c` toward the distance from the word with this key to the next. That's done a character
// at a time, since it goes on past a letter that turns out to be no word, as the h of "na h- Inse".
pub fn Gap.widen(edit self, key: Str, c: Char) {
  match c {
    '.' if is_abbreviation(key) => {}
    '.' | ';' | '!' | '?' => @distance = :new_sentence
    ',' | '(' | ')' | '/' | '—' if @joins() => @distance = :set_off
    else => {}
  }
}

fn is_plain(between: [Char]) -> Bool {
  (between is [only] and (is_hyphen(only) or is_apostrophe(only)))
    or not between.any(c => is_line_break(c) or unicode.is_punctuation_or_symbol(c))
}

// A quotation mark opens if a space comes before it, or the next word comes straight after it.
fn has_opening_quote(between: [Char]) -> Bool {
  if between is [c] and is_apostrophe(c) { return false }
  for at, c in between {
    is_quote = c is '"' | '\'' | '“' | '‘' | '„' | '«'
    if is_quote and (at == between.size - 1 or between.get(at - 1)?.is_space() == true) {
      return true
    }
  }

  false
}

// A hyphen, an apostrophe or the dot of "St." makes no difference to a name, but a dash does.
fn marks_after(key: Str, between: [Char]) -> Text {
  if between.filter(c => not is_line_break(c)) is [c] and is_hyphen(c) { return "" }

  var marks = ""
  for c in between {
    is_optional = is_apostrophe(c) or (c == '.' and is_abbreviation(key))
    if unicode.is_punctuation_or_symbol(c) and not is_optional { marks.push_char(c) }
  }

  marks
}

pub fn is_hyphen(c: Char) -> Bool { c is '-' | '‐' | '‑' }

fn is_apostrophe(c: Char) -> Bool { c is '\'' | '’' }

fn is_line_break(c: Char) -> Bool { c is '\n'..='\r' | '\u{85}' | '\u{2028}' | '\u{2029}' }

fn is_abbreviation(key: Str) -> Bool { key is "co" | "st" | "mt" }
