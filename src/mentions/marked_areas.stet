// A marked area is named wherever it stands. markers.stet says which name a marker belongs to.
part of mentions

// Reads "Co. Kerry", "Ventry parish", or a name that's listed with its marker, as "Queen's County".
fn marked_area(names: Names, words: [Word], at: Int) -> (AreaKind, Span)? {
  (kind, span) = marker_then_name(names, words, at) else {
    name = try any_name(names, words, at)
    name_then_marker(names, words, at, name) else (try name.own_marker(words, at), name)
  }

  // A marker that ends a listed name may mark the next name too, so it's left to be read again.
  if marker_then_name(names, words, span.end - 1) is none { return (kind, span) }
  (kind, Span { ..span, end: span.end - 1 })
}

// Returns the kind of area that's listed under this name, if the name has a marker of that kind.
fn Span.own_marker(self, words: [Word], at: Int) -> AreaKind? {
  if @end == at + 1 { return none }
  for word in words[at..@end] {
    if marker(word.key) is some(kind) and @is_a(kind) { return kind }
  }

  none
}

// A collector who gives the place as "Tobar na Súl, Co. Kerry" has still named the county.
fn marked_inside(list: Gazetteer, name: [Word]) -> List<Named> {
  var marked = List<Named>()
  for at in 0..name.size {
    (kind, span) = marked_area(Names { list }, name, at) else continue
    marked.push(Named { kind, ids: areas(span.meanings, kind) })
  }

  marked
}
