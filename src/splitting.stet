// Splits a text into words. Each has a key, which is the same however it's accented or mutated.
import text_search
import unicode
import ./gaps { Gap, is_hyphen }

pub data Word {
  key: Text,             // in lower case, with no accents and no initial mutation
  prefix: Text,          // the h, n or t that was taken from before a vowel, if any
  is_capitalized: Bool,  // as "Baile" and "mBaile" both are
  after: Gap,            // The end of the text counts as a line break.
}

pub fn Word.is_article(self) -> Bool { @key is "an" | "na" | "the" }

const dot_above: Char = '\u{307}'

pub fn words(text: Str) -> List<Word> {
  var found = List<Word>(), letters = ""
  chars = unicode.nfd("{text}\n").char_list()
  for at, c in chars {
    if c == dot_above {
      letters.add("h")  // Gaelic script writes bh as ḃ.
    } else if is_in_word(c) {
      letters.push_char(c)
    } else if is_hyphen(c) and chars.get(at + 1) is some(next) and is_prefix(letters, next) {
      letters.push('-')
    } else if c == '-' and letters is "h" | "n" | "t" {
      letters.clear()  // It's a prefix still, if a space or a line break has come after it.
    } else if not is_ignored(c) {
      if not letters.is_empty() {
        found.push(new_word(letters, chars[at..]))
        letters.clear()
      }

      if edit found.last() is some(word) { word.after.widen(word.key, c) }
    }
  }

  found
}

// `rest` is all the text after the word.
fn new_word(letters: Str, rest: [Char]) -> Word {
  (prefix, stem) = split_prefix(letters)
  folded = word_key(stem)
  between = rest[..rest.find_where(c => is_in_word(c)) else rest.size]
  Word {
    key: folded,
    prefix,
    is_capitalized: letters.chars.any(letter => unicode.is_upper(letter)),
    after: Gap(folded, between),
  }
}

pub fn is_in_word(c: Char) -> Bool { unicode.is_letter(c) or unicode.is_digit(c) }

// Accents, and invisible characters such as a soft hyphen, are part of a word but not of its key.
fn is_ignored(c: Char) -> Bool {
  unicode.category(c) is :nonspacing_mark or unicode.is_default_ignorable(c)
}

// ## Irish mutations

// Each letter that can be eclipsed, with the prefix that eclipses it. "ts" isn't eclipsis, but the
// t comes off in the same way. No English word in a place name begins with any of these.
const eclipsed: List<Text> = ["mb", "gc", "nd", "bhf", "ng", "bp", "dt", "ts"]
const lenitable = ascii_set("bcdfgmpst")

// Whether Irish puts these letters before that one, as in "t-Inbhear" or "g-Ciarraí".
fn is_prefix(letters: Str, next: Char) -> Bool {
  start = "{letters}{next}".lower_ascii()
  eclipsed.has(start) or is_vowel_prefix(start)
}

fn is_vowel_prefix(start: Str) -> Bool {
  start.bytes is ['h' | 'n' | 't', 'a' | 'e' | 'i' | 'o' | 'u']
}

// Takes off an h, n or t that a hyphen or a capital shows to be a prefix, as in "n-éan" or "hInse".
// An eclipsis is always plain from its letters, so that only loses its hyphen.
fn split_prefix(letters: Str) -> (Text, Text) {
  joined = letters.replace("-", "")
  is_shown = is_vowel_prefix(joined.first_bytes(2).lower_ascii())
    and (letters.has('-') or letters.bytes is ['a'..='z', 'A'..='Z', ..])
  if not is_shown { return ("", joined) }

  prefix = joined.first_bytes(1)
  (prefix.lower_ascii(), joined.trim_prefix(prefix))
}

fn word_key(letters: Str) -> Text {
  folded = text_search.fold(letters)
  if folded == "the" { return folded }  // It has to stay an article.

  if eclipsed.first_where(start => folded.starts_with(start)) is some(start) {
    return without_lenition(folded[start.size - 1..])
  }

  without_lenition(folded)
}

// This takes the h from "Shanbally" too, which does no harm, since both sides of a comparison lose
// it.
fn without_lenition(word: Str) -> Text {
  if word.size > 2 and lenitable.has(word[0]) and word[1] == 'h' {
    "{word[..1]}{word[2..]}"
  } else {
    word
  }
}
