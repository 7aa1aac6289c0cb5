// "Down" is a county, but it's also an ordinary word, and the start of "Down Survey".
part of mentions

// This source is cited all over Ireland.
const down_survey: List<Word> = splitting.words("Down Survey")

// It may be wrapped as a name may, so above "Survey of the well" it's just "Down".
fn is_down_survey(words: [Word], at: Int) -> Bool {
  at + down_survey.size <= words.size
    and spelling.repeats(words[at..at + down_survey.size], down_survey)
    and not (words[at].after.may_wrap() and words[at + 1].after.runs_on())
}

// A marker reaches past an article to a name, but not in "In this county the Down Survey has it".
fn is_the_down_survey(words: [Word], at: Int) -> Bool {
  words[at].is_article() and is_down_survey(words, at + 1)
}

// "Ballybeg, down County Kerry way" has no address in Down, even if the list has "Down County".
fn is_down_before_area(names: Names, words: [Word], at: Int) -> Bool {
  words[at].key == "down"
    and not words[at].is_capitalized
    and words[at].after.runs_on()
    and marker_at(words, at + 1) is some(marker)
    and marker.may_begin_phrase(words)
    and marker.has_area_after(names, words)
}
