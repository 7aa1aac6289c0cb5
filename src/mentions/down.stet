// "Down" is a county, but it's also the start of "Down Survey", and an ordinary word. These are all
// the rules that single it out. "Down by the well" falls under passing.stet's rule for any county.
part of mentions

// ## The Down Survey

// This source is cited all over Ireland.
const down_survey: List<Word> = splitting.words("Down Survey")

// Whether this name is just the "Down" of "Down Survey". That's no name, unless a marker is
// straight before it.
fn Span.is_down_of_survey(self, words: [Word]) -> Bool {
  @end == @start + 1 and is_down_survey(words, @start)
}

// A marker reaches past an article to a name, but not in "In this county the Down Survey has it".
fn is_article_of_survey(words: [Word], at: Int) -> Bool {
  words[at].is_article() and is_down_survey(words, at + 1)
}

// It may be wrapped as a name may, so above "Survey of the well" it's just "Down".
fn is_down_survey(words: [Word], at: Int) -> Bool {
  at + down_survey.size <= words.size
    and spelling.repeats(words[at..at + down_survey.size], down_survey)
    and not (words[at].after.may_wrap() and words[at + 1].after.runs_on())
}

// ## The ordinary word, where an address could be

fn is_down_in_lower_case(word: Word) -> Bool { word.key == "down" and not word.is_capitalized }

// "Ballybeg, down County Kerry way" has no address in Down, even if the list has "Down County".
fn is_down_before_area(names: Names, words: [Word], at: Int) -> Bool {
  is_down_in_lower_case(words[at])
    and words[at].after.runs_on()
    and marker_at(words, at + 1) is some(marker)
    and marker.may_begin_phrase(words)
    and marker.has_area_after(names, words)
}

// Someone who writes "They burned Ballybeg down" would have given the county its capital. `last`
// is the last word of the note's own name, or of the address so far.
fn Span.is_down_after_capital(self, words: [Word], last: Word) -> Bool {
  @end == @start + 1
    and is_down_in_lower_case(words[@start])
    and last.is_capitalized
    and last.after.runs_on()
}
