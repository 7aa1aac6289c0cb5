// What holds of the broker's own decision, all the way from the note as it was written. Each lemma
// is for any list of places, any text and any recent locations.
part of evidence

// **Fields.** A note is never settled or offered outside the parish in its `parish` field, unless
// it's a conflict. That's doubtful, and goes to that parish's researchers.
pub proof fn parish_field_holds(list: Gazetteer, written: Written, recent: [Id]) {
  require recent.size <= max_recent_locations

  claim if written.parish is some(name) and gather(list, written) returns clues {
    verdict = clues.verdict(list, recent)
    parishes = list.meanings(name).parishes
    if verdict.reason is :conflict {
      every parish in parishes { verdict.is_for(parish) }
    } else {
      every place in verdict.places { parishes.has(place.parish.id) }
    }
  }
}

// The same holds of its `county` field.
pub proof fn county_field_holds(list: Gazetteer, written: Written, recent: [Id]) {
  require recent.size <= max_recent_locations

  claim if written.county is some(name) and gather(list, written) returns clues {
    verdict = clues.verdict(list, recent)
    counties = list.meanings(name).counties
    if verdict.reason is :conflict {
      every county in counties { verdict.is_for(county) }
    } else {
      every place in verdict.places { counties.has(place.county.id) }
    }
  }
}

// With both fields, nothing in the text can make a conflict of a note whose place is in both.
pub proof fn fields_override_the_text(
  list: Gazetteer,
  written: Written,
  recent: [Id],
  place: Place,
) {
  require recent.size <= max_recent_locations

  require list.places_called(written.place).has(place)
  require written.parish is some(name) and list.meanings(name).parishes.has(place.parish.id)
  require written.county is some(name) and list.meanings(name).counties.has(place.county.id)

  claim if gather(list, written) returns clues {
    clues.verdict(list, recent).reason is not :conflict
  }

  if gather(list, written) returns clues {
    prove verdicts.is_inside(place, clues.named[0])
    prove is_where_named(place, clues.named)
  }
}

// **Addresses.** With no fields, a note is never settled or offered outside all of its addresses,
// whatever else the text names, unless it's a conflict. That goes to the areas of every address.
pub proof fn addresses_hold(list: Gazetteer, written: Written, recent: [Id]) {
  require recent.size <= max_recent_locations
  require written.parish is none and written.county is none

  claim if gather(list, written) returns clues
      and mentions_in(list, list.places_called(written.place), written.text) returns found
      and not found.addresses.is_empty() {
    verdict = clues.verdict(list, recent)
    if verdict.reason is :conflict {
      every address in found.addresses {
        every area: Id {
          if address.has(area) { verdict.is_for(area) }
        }
      }
    } else {
      every place in verdict.places { is_where_named(place, found.addresses) }
    }
  }
}

// Nothing that's named elsewhere can make a conflict of a note whose place is at one of its
// addresses, except an area of a kind that the address lacks (see NOTES.md).
pub proof fn address_overrides_its_kind(
  list: Gazetteer,
  written: Written,
  recent: [Id],
  place: Place,
  at: Size,
) {
  require recent.size <= max_recent_locations
  require written.parish is none and written.county is none
  require list.places_called(written.place).has(place)

  claim if gather(list, written) returns clues
      and mentions_in(list, list.places_called(written.place), written.text) returns found
      and found.addresses.get(at) is some(address)
      and verdicts.is_inside(place, address)
      and (address.parishes is not none or found.elsewhere.parishes is none)
      and (address.counties is not none or found.elsewhere.counties is none) {
    clues.verdict(list, recent).reason is not :conflict
  }
}

// **Marked areas.** With no fields and no address, the areas that the text names hold in the same
// way.
pub proof fn marked_areas_hold(list: Gazetteer, written: Written, recent: [Id]) {
  require recent.size <= max_recent_locations
  require written.parish is none and written.county is none

  claim if gather(list, written) returns clues
      and mentions_in(list, list.places_called(written.place), written.text) returns found
      and found.addresses.is_empty() {
    verdict = clues.verdict(list, recent)
    if verdict.reason is :conflict {
      every area: Id {
        if found.elsewhere.has(area) { verdict.is_for(area) }
      }
    } else {
      every place in verdict.places { verdicts.is_inside(place, found.elsewhere) }
    }
  }
}

// **Ties.** With no other name in the text and no recent location, nothing may separate two
// namesakes that are both where the note says. It's a tie, and both are offered.
pub proof fn nothing_to_go_on_is_a_tie(list: Gazetteer, written: Written, a: Place, b: Place) {
  require a != b
  require list.places_called(written.place).has(a) and list.places_called(written.place).has(b)

  claim if gather(list, written) returns clues
      and mentions_in(list, list.places_called(written.place), written.text) returns found
      and found.others.is_empty()
      and is_where_named(a, clues.named)
      and is_where_named(b, clues.named) {
    verdict = clues.verdict(list, [])
    verdict.reason is :tie and verdict.places.has(a) and verdict.places.has(b)
  }
}
