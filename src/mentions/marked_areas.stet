// A marked area is named wherever it stands. marker_owners.stet says which name a marker belongs
// to.
part of mentions

// `end` is where reading goes on. A marker that two areas share is left to be read again.
data Marked { area: Named, end: Int }

fn Span.marked_as(self, kind: AreaKind, end: Int) -> Marked {
  Marked { area: Named { kind, ids: areas(@meanings, kind) }, end }
}

// Reads "Co. Kerry", "Ventry parish", or a name that's listed with its marker, as "Queen's County".
fn marked_area(names: Names, words: [Word], at: Int) -> Marked? {
  found = marker_then_area(names, words, at) else {
    name = try name_at(names, words, at)
    area_then_marker(names, words, name)
      else name.marked_as(try name.own_marker(words, at), name.end)
  }

  last = marker_at(words, found.end - 1) else return found
  if last.is_shared(names, words) { Marked { ..found, end: last.at } } else { found }
}

fn marker_then_area(names: Names, words: [Word], at: Int) -> Marked? {
  marker = try marker_at(words, at)
  area = try marker.listed_area(names, words)
  area.marked_as(marker.kind, area.end)
}

fn area_then_marker(names: Names, words: [Word], area: Span) -> Marked? {
  marker = try marker_after(words, area)
  match marker.owner(names, words, area) {
    :area_before => area.marked_as(marker.kind, marker.at + 1)
    :both => area.marked_as(marker.kind, marker.at)
    :what_follows => none
  }
}

// Returns the areas that are marked inside the note's own name, if that isn't on the list. A
// collector who calls their place "Tobar na Súl, Co. Kerry" has still named the county.
fn marked_inside(list: Gazetteer, words: [Word], name: Span) -> List<Named> {
  if not name.is_unlisted_name { return [] }

  var marked = List<Named>()
  inside = words[name.start..name.end]
  for at in 0..inside.size {
    if marked_area(Names { list }, inside, at) is some(found) { marked.push(found.area) }
  }

  marked
}
