// Says which name a marker belongs to. As a rule that's the name after it, as in "Co. Kerry", and
// this file has every exception. They go by what comes before the marker:
// - After an area of its kind, it may be that area's, or be shared.
// - After a parish in an address, it's the parish's if a county follows.
// - At the end of a listed name, it's part of that name unless it's needed by itself.
// - At the end of a line of other words, it may be nobody's.
part of mentions

// ## After an area

type Owner = area_before | what_follows | both

// The marker is straight after `area`, and is of its kind.
fn Marker.owner(self, names: Names, words: [Word], area: Span) -> Owner {
  (is_cut_off, may_begin) = (not area.runs_on(words), @may_begin_phrase(words))
  if is_cut_off and may_begin { return :what_follows }

  // If the layout leaves any doubt, the area needs its capital, and doesn't share the marker.
  is_in_doubt = is_cut_off or may_begin
  if is_in_doubt and not words[area.start].is_capitalized { return :what_follows }

  // The next area doesn't need this marker if it's listed with one of its own.
  rival = @listed_area(names, words) else return :area_before
  if rival.own_marker(words, @at + 1) is not none { return :area_before }

  // It may begin something else, as in "Kerry County - Down" or "Kerry county down by the river".
  next = words[@at + 1]
  is_loose = not words[@at].after.runs_on()
    or (rival.runs_on(words) and not next.is_capitalized and not is_filler(next))
  if is_loose and not is_in_doubt { :both } else { :what_follows }
}

// Whether it looks like the start of a new phrase, and not the end of the one before it.
fn Marker.may_begin_phrase(self, words: [Word]) -> Bool {
  (marker, next) = (words[@at], joined_word(words, @at + 1) else return false)
  is_before_name = next.is_capitalized and not is_i(next)

  // After a line break or punctuation, it takes little: "Parish: Ventry" or "Parish maps show".
  if not words[@at - 1].after.runs_on() {
    return marker.is_capitalized
      or marker.after.marks() == ":"
      or next.key == "of"
      or is_before_name
  }

  // In running words, it takes a title: "down County Galway way" or "closed down co-op".
  not (marker.after.has_marks() or marker.after.may_wrap())
    and (marker.key == "co" or (marker.is_capitalized and is_before_name))
}

// ## After a parish in an address

// Whether it's the parish's because a county follows, as in "Kilmore parish Mayo". That's so even
// if Mayo is a parish too, but not in "Parish: Mayo" or "Parish of Mayo" at the start of a line.
fn Marker.ends_parish(self, names: Names, words: [Word]) -> Bool {
  county = @named_word(words) else return false
  name_at(names, words, county)?.is_a(:county) == true
    and not (@opens_line(words) and (words[@at].after.has_marks() or words[@at + 1].key == "of"))
}

fn Marker.opens_line(self, words: [Word]) -> Bool { words[@at - 1].after.may_wrap() }

// ## At the end of a listed name

// Whether it's read as part of `name`, which is just an area of its kind and then this marker.
fn Marker.is_part_of(self, names: Names, words: [Word], name: Span) -> Bool {
  // A townland that's called "Ventry Parish" mustn't hide the parish, unless the note is about it.
  if not name.is_a(@kind) { return name.is_own(names) }

  // It belongs to what follows in "County: Kerry" below "Cork", or in "closed down co-op".
  is_label = @opens_line(words) and words[@at].after.has_marks() and @may_begin_phrase(words)
  not (is_label or is_institution(words, name.end))
}

// Whether a marker that's the last word of a marked area marks the next one too, as in "Queen's
// County Kerry".
fn Marker.is_shared(self, names: Names, words: [Word]) -> Bool {
  @listed_area(names, words) is not none
}

// ## At the end of a line

// In "Notes on the parish" above "Kilmore, Ventry", it marks nothing, since the note's own place
// comes next, with an address.
fn Marker.only_ends_line(self, names: Names, words: [Word]) -> Bool {
  words[@at].after.may_wrap()
    and words.get(@at - 1)?.after.runs_on() == true
    and longest_name(names, words, @at + 1, name => name.has_address(names, words)) is not none
}
