// A direction before a listed county makes no difference in an address.
part of mentions

// Reads "West Kerry", "West Co. Kerry" or "Co. West Kerry" as it would be read without "West".
fn county_with_direction(names: Names, words: [Word], end: Int, at: Int) -> Address? {
  if marker_at(words, at) is some(marker)
      and marker.kind is :county
      and marker.named_word(words) is some(word) {
    // A listed name wins, as "Co. West Meath" may be one.
    if marker.listed_area(names, words) is not none { return none }
    span = try area_name(names, words, try past_direction(names, words, word), :county)
    return one_area(:county, span.meanings.counties, span.end)
  }

  start = try past_direction(names, words, at)
  if start - end - 1 > max_link_words { return none }
  part = try listed_part(names, words, end, start)
  if part.county is none { none } else { part }
}

// If the word at `at` is a direction, returns where the name that it leads into would begin.
fn past_direction(names: Names, words: [Word], at: Int) -> Int? {
  if not is_direction(words[at]) or words[at].after.has_marks() { return none }

  // A longer name wins, whether the direction begins it, or ends it on a line of its own.
  earliest = if words[at].after.may_wrap() { max(at + 1 - names.max_words(), 0) } else { at }
  for start in earliest..=at {
    if name_at(names, words, start) is some(span) and span.end > max(at, start + 1) { return none }
  }

  // "An Dún" begins with an article, but "west the Cork road" has no West Cork in it.
  next = try words.get(at + 1)
  start = if next.key is "an" | "na" { at + 2 } else { at + 1 }
  if joined_word(words, start) is not none { start } else { none }
}

fn is_direction(word: Word) -> Bool { word.key is "north" | "south" | "east" | "west" | "mid" }
