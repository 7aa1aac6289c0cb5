// What holds of the broker's own decision, all the way from the note as it was written. Each lemma
// is for any list of places, any text and any recent locations.
part of evidence

// **Fields.** A note is never settled or offered outside the parish in its `parish` field, unless
// it's a conflict. That's doubtful, and goes to that parish's researchers.
pub proof fn parish_field_holds(list: Gazetteer, written: Written, recent: [Id]) {
  require recent.size <= max_recent_locations

  claim if written.parish is some(name) and gather(list, written) returns clues {
    verdict = clues.verdict(list, recent)
    parishes = list.meanings(name).parishes
    if verdict.reason is :conflict {
      every parish in parishes { verdict.is_for(parish) }
    } else {
      every place in verdict.places { parishes.has(place.parish.id) }
    }
  }
}

// The same holds of its `county` field.
pub proof fn county_field_holds(list: Gazetteer, written: Written, recent: [Id]) {
  require recent.size <= max_recent_locations

  claim if written.county is some(name) and gather(list, written) returns clues {
    verdict = clues.verdict(list, recent)
    counties = list.meanings(name).counties
    if verdict.reason is :conflict {
      every county in counties { verdict.is_for(county) }
    } else {
      every place in verdict.places { counties.has(place.county.id) }
    }
  }
}

// With both fields, nothing in the text can make a conflict of a note whose place is in both.
pub proof fn fields_override_the_text(
  list: Gazetteer,
  written: Written,
  recent: [Id],
  place: Place,
) {
  require recent.size <= max_recent_locations

  require list.places_called(written.place).has(place)
  require written.parish is some(name) and list.meanings(name).parishes.has(place.parish.id)
  require written.county is some(name) and list.meanings(name).counties.has(place.county.id)

  claim if gather(list, written) returns clues {
    clues.verdict(list, recent).reason is not :conflict
  }

  if gather(list, written) returns clues {
    prove verdicts.is_inside(place, clues.named[0])
    prove is_where_named(place, clues.named)
    prove clues.places().has(place)
  }
}
