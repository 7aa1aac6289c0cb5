// What holds of the broker's own decision, all the way from the note as it was written. Each lemma
// is for any list of places, any text, any taught places, any recent locations and any site.
part of evidence

// **Areas that count.** A note is never settled or offered outside any of them, unless it's a
// conflict. That's doubtful, and goes to each of them that's on the list, as an unlisted note does.
pub proof fn every_area_holds(
  list: Gazetteer,
  written: Written,
  taught: [Id],
  recent: [Id],
  site: Id?,
  area: Named,
) {
  require recent.size <= max_recent_locations

  claim if gather(list, written, taught) returns clues
      and mentions_in(list, places_for(list, written.place, taught), written) returns found
      and counts(area, list, written, found)
      and clues.verdict(list, recent, site) returns verdict {
    if verdict.reason is :conflict | :unlisted {
      every id in area.ids { verdict.is_for(id) }
    } else {
      every place in verdict.places {
        places_for(list, written.place, taught).has(place) and verdicts.is_inside(place, area)
      }
    }
  }
}

// Both also go to the county that the list gives each such parish.
pub proof fn counties_hear_of_conflicts(
  list: Gazetteer,
  written: Written,
  taught: [Id],
  recent: [Id],
  site: Id?,
  area: Named,
) {
  require recent.size <= max_recent_locations

  claim if gather(list, written, taught) returns clues
      and mentions_in(list, places_for(list, written.place, taught), written) returns found
      and counts(area, list, written, found)
      and clues.verdict(list, recent, site) returns verdict
      and verdict.reason is :conflict | :unlisted {
    every id in area.ids {
      if list.parish(id) is some(parish) { verdict.is_for(parish.county.id) }
    }
  }
}

// It's never a conflict if one of its candidates is in them all. So an area that's overridden, or
// only mentioned in passing, can't cause one.
pub proof fn only_areas_that_count_conflict(
  list: Gazetteer,
  written: Written,
  taught: [Id],
  recent: [Id],
  site: Id?,
  place: Place,
) {
  require recent.size <= max_recent_locations
  require places_for(list, written.place, taught).has(place)

  claim if gather(list, written, taught) returns clues
      and mentions_in(list, places_for(list, written.place, taught), written) returns found
      and every area: Named {
        if counts(area, list, written, found) { verdicts.is_inside(place, area) }
      } {
    clues.verdict(list, recent, site).reason is not :conflict
  }
}

// **Fields and addresses.** A field always counts, whatever was found in the text, so the lemmas
// above hold of it.
pub proof fn fields_count(list: Gazetteer, written: Written, found: Mentions) {
  claim if written.parish is some(name) {
    counts(
      Named { kind: :parish, ids: mentions.in_field(list, :parish, name) },
      list,
      written,
      found,
    )
  }

  claim if written.county is some(name) {
    counts(
      Named { kind: :county, ids: mentions.in_field(list, :county, name) },
      list,
      written,
      found,
    )
  }
}

// So does each part of each address, unless there's a field of its kind.
pub proof fn addresses_count(list: Gazetteer, written: Written, found: Mentions) {
  claim every part in found.in_addresses {
    field = if part.kind is :parish { written.parish } else { written.county }
    if field is none { counts(part, list, written, found) }
  }
}

// With both fields, nothing in the text can make a conflict of a note whose place is in both.
pub proof fn fields_override_the_text(
  list: Gazetteer,
  written: Written,
  taught: [Id],
  recent: [Id],
  site: Id?,
  place: Place,
) {
  require recent.size <= max_recent_locations

  require places_for(list, written.place, taught).has(place)
  require written.parish is some(name)
    and mentions.in_field(list, :parish, name).has(place.parish.id)
  require written.county is some(name)
    and mentions.in_field(list, :county, name).has(place.county.id)

  claim if gather(list, written, taught) returns clues {
    clues.verdict(list, recent, site).reason is not :conflict
  }

  if gather(list, written, taught) returns clues { prove is_where_named(place, clues.named) }
}

// **Spellings.** A note is never certain at a place for which its spelling is neither listed nor
// taught.
pub proof fn only_known_spellings_are_certain(
  list: Gazetteer,
  written: Written,
  taught: [Id],
  recent: [Id],
  site: Id?,
) {
  require recent.size <= max_recent_locations

  claim if gather(list, written, taught) returns clues
      and clues.verdict(list, recent, site) returns verdict
      and verdict.reason.is_certain {
    every place in verdict.places {
      list.places_called(written.place).has(place) or taught.has(place.id)
    }
  }
}

// **Sites.** Being on site changes nothing for a note that doesn't have that place among its
// candidates.
pub proof fn other_names_ignore_the_site(
  list: Gazetteer,
  written: Written,
  taught: [Id],
  recent: [Id],
  site: Id,
) {
  require recent.size <= max_recent_locations
  require every place in places_for(list, written.place, taught) { place.id != site }

  claim if gather(list, written, taught) returns clues {
    clues.verdict(list, recent, site) == clues.verdict(list, recent, none)
  }
}

// **Delivery.** Every note that's accepted is for at least one area.
pub proof fn every_note_goes_somewhere(
  list: Gazetteer,
  written: Written,
  taught: [Id],
  recent: [Id],
  site: Id?,
) {
  require recent.size <= max_recent_locations

  claim if gather(list, written, taught) returns clues
      and clues.verdict(list, recent, site) returns verdict {
    not verdict.areas().is_empty()
  }

  if gather(list, written, taught) returns clues
      and clues.verdict(list, recent, site) returns verdict {
    if verdict.places.is_empty() {
      prove verdict.is_for(verdict.other_areas[0])
    } else {
      prove verdict.is_for(verdict.places[0].parish.id)
    }
  }
}

// **Ties.** With no other name in the text, no recent location and no site, nothing may separate
// two namesakes that are both where the note says. It's a tie, or `spelling` if the name isn't
// listed, and both are offered.
pub proof fn nothing_to_go_on_is_a_tie(
  list: Gazetteer,
  written: Written,
  taught: [Id],
  a: Place,
  b: Place,
) {
  require a != b
  require places_for(list, written.place, taught).has(a)
    and places_for(list, written.place, taught).has(b)

  claim if gather(list, written, taught) returns clues
      and mentions_in(list, places_for(list, written.place, taught), written) returns found
      and found.others.is_empty()
      and is_where_named(a, clues.named)
      and is_where_named(b, clues.named)
      and clues.verdict(list, []) returns verdict {
    verdict.reason == (if list.places_called(written.place).is_empty() { :spelling } else { :tie })
      and verdict.places.has(a)
      and verdict.places.has(b)
  }

  if gather(list, written, taught) returns clues
      and mentions_in(list, places_for(list, written.place, taught), written) returns found
      and found.others.is_empty()
      and is_where_named(a, clues.named)
      and is_where_named(b, clues.named) {
    if clues.verdict(list, []) returns verdict {
      prove verdict.places.has(a) and verdict.places.has(b)
    }
  }
}
