// Reads a note's `parish` and `county` fields.
part of mentions

// Returns the areas that a note's `parish` or `county` field names. It may have a marker of its own
// kind, as "Co. Kerry" and "Ventry parish" do.
pub fn in_field(list: Gazetteer, kind: AreaKind, field: Str) -> List<Id> {
  // A field that's just a listed name means what the list says.
  claim if kind is :parish and not list.meanings(field).parishes.is_empty() {
    result == list.meanings(field).parishes
  }

  claim if kind is :county and not list.meanings(field).counties.is_empty() {
    result == list.meanings(field).counties
  }

  meanings = list.meanings(field)
  if not areas(meanings, kind).is_empty() { return areas(meanings, kind) }
  beside_marker(list, kind, spelling.name_words(field)) else []
}

fn beside_marker(list: Gazetteer, kind: AreaKind, words: [Word]) -> List<Id>? {
  if marker_kind((try words.first()).key) == kind {
    for start in 1..words.size {
      if areas_called(list, kind, words[start..]) is some(ids) { return ids }
      if not is_filler(words[start]) { break }
    }
  }

  last = words.size - 1
  if marker_kind(words[last].key) == kind { areas_called(list, kind, words[..last]) } else { none }
}

fn areas_called(list: Gazetteer, kind: AreaKind, name: [Word]) -> List<Id>? {
  ids = areas(try list.meanings_of_key(spelling.key_of(name)), kind)
  if ids.is_empty() { none } else { ids }
}
