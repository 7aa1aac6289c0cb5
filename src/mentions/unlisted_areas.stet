// An area that isn't on the list counts if it's marked, though no place is in it.
part of mentions

// These come before "parish" or "county", but aren't the names of areas either.
const determiners: List<Text> = keys("a an the this that my our your his her their same another")

// Reads "Co. Galway" outside an address, where it needs its capital. The "Co." of "County: Co.
// Kerry" isn't such an area.
fn unlisted_area(names: Names, words: [Word], at: Int) -> Named? {
  marker = try marker_at(words, at)
  name = try marker.named_word(words)
  is_area =
    words[name].is_capitalized and marker_then_area(names, words, name)?.area.kind != marker.kind
  if is_area { Named { kind: marker.kind, ids: [] } } else { none }
}

// Reads "Co. Galway" or "Kilcrohane parish" in an address, where it may be in lower case.
fn unlisted_part(names: Names, words: [Word], end: Int, at: Int) -> Address? {
  if marker_at(words, at) is some(marker) and marker.named_word(words) is some(name) {
    is_place = name_at(names, words, at) is some(span) and span.end > name  // County Bridge
    is_name = words[name].is_capitalized or not may_be_plain_nouns(words, at, name)
    return if is_name and not is_place { one_area(marker.kind, [], name + 1) } else { none }
  }

  marker = try marker_at(words, at + 1)
  is_name = not determiners.has(words[at].key)
    and (words[at].is_capitalized
      or (not words[marker.at].after.runs_on() and not words[at - 1].is_article()))
  is_marked = is_name
    and words[at].after.runs_on()
    and is_linked(words, end, at)
    and not marker.has_area_after(names, words)
    and not is_institution(words, at + 2)
  if is_marked { one_area(marker.kind, [], at + 2) } else { none }
}

// Tells "in the parish graveyard" and "parish records say" from "co. galway" and "parish of
// kilcrohane". The marker is at `at`, and the word at `name` has no capital.
fn may_be_plain_nouns(words: [Word], at: Int, name: Int) -> Bool {
  if name > at + 1 { return false }
  if words[at - 1].is_article() { return true }

  words[name].after.runs_on()
    and (words[at].key == "parish" or (words[at].key == "county" and words[at].is_capitalized))
}
