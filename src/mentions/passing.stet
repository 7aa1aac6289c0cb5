// Any other name is mentioned in passing, unless it's a county that may be an ordinary word.
part of mentions

const brackets = ascii_set("()[]")

const max_item_digits = 3  // so that a year isn't taken for an item's number

// Many places have names such as Hill or Glebe, so a passing name needs its capital.
fn read_passing_name(words: [Word], name: Span) -> Reading? {
  if not words[name.start].is_capitalized { return none }
  Reading { end: name.end, passing: if may_be_ordinary_word(words, name) { none } else { name } }
}

// At the start of a sentence a capital says nothing, and "Down by the well" isn't about a county.
// A heading, as in "Kerry: a holy well", doesn't run on into a sentence. Without a full stop, it
// takes a word in lower case to show that a sentence has begun, which "Kerry 1938" doesn't have.
fn may_be_ordinary_word(words: [Word], span: Span) -> Bool {
  at = span.start
  span.is_a(:county)
    and span.end == at + 1
    and span.runs_on(words)
    and (begins_sentence(words, at) or (is_opening(words, at) and runs_into_lower_case(words, at)))
}

fn begins_sentence(words: [Word], at: Int) -> Bool {
  at == 0 or words[at - 1].after.ends_sentence()
}

// Returns whether a word opens a line, a quotation, a numbered item or what follows a colon.
fn is_opening(words: [Word], at: Int) -> Bool {
  before = words.get(at - 1) else return true
  before.after.has_colon_or_line_break()
    or before.after.opens_quotation()
    or is_item_number(words, at - 1)
}

// Tells "1)", "(b)", or "1 -" at the start of a line, from "(1901)", "(aged 80)" or "page 1 -".
fn is_item_number(words: [Word], at: Int) -> Bool {
  (key, marks) = (words[at].key[..], words[at].after.marks())
  is_number = (is_numeral(words[at]) and key.size <= max_item_digits)
    or key.size == 1
    or key.bytes.all(letter => letter is 'i' | 'v' | 'x')
  if not is_number { return false }
  if marks is "-" | "–" | "—" {
    return begins_sentence(words, at) or words[at - 1].after.has_colon_or_line_break()
  }

  marks is ")" | "]" and not ends_aside(words, at)
}

// Returns whether a bracket is still open that was opened before the word ahead of this one.
fn ends_aside(words: [Word], at: Int) -> Bool {
  last = words[..at].find_last_where(word => word.after.marks().find_in(brackets) is not none)
  last is some(before) and before < at - 1 and words[before].after.marks().bytes is [.., '(' | '[']
}

fn runs_into_lower_case(words: [Word], at: Int) -> Bool {
  // The s of "Kerry's" isn't a word.
  last = if words.get(at + 1)?.key == "s" { at + 1 } else { at }
  next = words.get(last + 1) else return false
  words[last].after.runs_on() and not next.is_capitalized and not is_numeral(next)
}

fn is_numeral(word: Word) -> Bool { word.key.bytes is ['0'..='9', ..] }
