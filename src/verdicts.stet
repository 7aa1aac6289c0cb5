// Chooses among the places that share a name, given what speaks for each. evidence.stet works out
// what that is.
import ./places { Id, Place }

pub table Reason | is_certain: Bool {
  only           | true   // No other place has the name.
  named          | true   // Only this one is in the parish or county that the note names.
  other_names    | true   // The other names in the note favor this one.
  recent         | true   // The collector's recent locations favor this one.
  researcher     | true   // A researcher chose it.
  tie            | false  // Nothing separates these.
  conflict       | false  // No place with the name is where the note says.
}

pub data Verdict {
  reason: Reason,
  places: List<Place>,
  other_areas: List<Id> = [],  // In a conflict, the areas that the note names get it too.
} where places.size >= 1 and (places.size == 1 or not reason.is_certain)

// A note is for the parish and the county of every candidate, and for its other areas.
pub spec fn Verdict.is_for(self, area: Id) -> Bool {
  @other_areas.has(area)
    or any place in @places { area == place.parish.id or area == place.county.id }
}

// Returns the areas whose researchers get a note with this verdict.
pub fn Verdict.areas(self) -> List<Id> {
  // A note reaches the parish and the county of every candidate.
  claim every place in @places { result.has(place.parish.id) and result.has(place.county.id) }
  claim every area: Id { result.has(area) == @is_for(area) }

  @places.map(place => place.parish.id) + @places.map(place => place.county.id) + @other_areas
}

// The areas that a note explicitly names. A field is none if it names no area of that kind, and
// empty if it names one that isn't on the list. It has several ids if the note names several, or if
// several share a name. A note with several addresses has one of these for each, and its place may
// be in any of them.
pub data Named { parishes: List<Id>? = none, counties: List<Id>? = none }

// The context that speaks for a place. Each field outweighs any amount of those after it.
pub data Support {
  areas: Int = 0,   // its parish or county, mentioned in passing
  nearby: Int = 0,  // the names of places near it
  recent: Int = 0,  // the collector's recent locations
}

pub Support is Ordered

pub data Candidate { place: Place, support: Support }

pub spec fn Named.has(self, area: Id) -> Bool {
  (@parishes is some(parishes) and parishes.has(area))
    or (@counties is some(counties) and counties.has(area))
}

pub spec fn is_inside(place: Place, named: Named) -> Bool {
  (if named.parishes is some(ids) {
    any id in ids { id == place.parish.id }
  } else {
    true
  })
    and (if named.counties is some(ids) {
      any id in ids { id == place.county.id }
    } else {
      true
    })
}

pub spec fn is_where_named(place: Place, named: [Named]) -> Bool {
  opaque
  any areas in named { is_inside(place, areas) }
}

pub spec fn is_best(candidate: Candidate, candidates: [Candidate], named: [Named]) -> Bool {
  is_where_named(candidate.place, named) and every rival in candidates {
    if is_where_named(rival.place, named) { rival.support <= candidate.support }
  }
}

pub fn decide(candidates: [Candidate], named: [Named]) -> Verdict {
  require candidates.size >= 1

  // **Named areas.** No amount of context settles a note outside the parish and county that it
  // names. It isn't even offered outside them, unless they have no such place.
  claim if result.reason.is_certain { is_where_named(result.places[0], named) }
  claim (result.reason is :conflict)
    == every candidate in candidates { not is_where_named(candidate.place, named) }
  claim if result.reason is not :conflict {
    every place in result.places {
      any candidate in candidates {
        candidate.place == place and is_best(candidate, candidates, named)
      }
    }
  }

  // **Conflicts.** The note is also for every area that it names, and for no other.
  claim every area: Id {
    result.other_areas.has(area)
      == (result.reason is :conflict and any areas in named { areas.has(area) })
  }

  // **Ties.** If two places are level at the top, the note is doubtful, and both are offered.
  claim every candidate in candidates {
    if is_best(candidate, candidates, named) { result.places.has(candidate.place) }
  }

  claim every a in candidates {
    every b in candidates {
      if a.place != b.place and is_best(a, candidates, named) and is_best(b, candidates, named) {
        not result.reason.is_certain
      }
    }
  }

  // A place that's alone at the top is certain, and the broker never speaks for a researcher.
  claim if result.reason is :tie { result.places.size >= 2 }
  claim result.reason is not :researcher

  allowed = candidates.filter(candidate => is_allowed(candidate.place, named))
  best = allowed.max_by(candidate => candidate.support) else return conflict(candidates, named)
  leaders = allowed.filter(candidate => candidate.support == best.support)
  prove every rival in candidates {
    if is_where_named(rival.place, named) { rival.support <= best.support }
  }

  reason: Reason = if leaders.size > 1 {
    :tie
  } else if candidates.size == 1 {
    :only
  } else if allowed.size == 1 {
    :named
  } else if allowed.count(candidate => candidate.support.has_same_names(best.support)) == 1 {
    :other_names
  } else {
    :recent
  }

  Verdict { reason, places: leaders.map(candidate => candidate.place) }
}

fn Support.has_same_names(self, other: Support) -> Bool {
  @areas == other.areas and @nearby == other.nearby
}

fn is_allowed(place: Place, named: [Named]) -> Bool {
  claim result == is_where_named(place, named)

  named.any(areas => areas.allows(place))
}

fn Named.allows(self, place: Place) -> Bool {
  (@parishes?.has(place.parish.id) else true) and (@counties?.has(place.county.id) else true)
}

// Context plays no part here. It offers the places that match either the parish or the county, or
// failing that, all of them.
fn conflict(candidates: [Candidate], named: [Named]) -> Verdict {
  claim every area: Id {
    result.other_areas.has(area) == any areas in named { areas.has(area) }
  }

  var areas = Set<Id>()
  for each_named in named {
    areas.extend(each_named.parishes else [])
    areas.extend(each_named.counties else [])
  }

  all = candidates.map(candidate => candidate.place)
  partial = all.filter(place => areas.has(place.parish.id) or areas.has(place.county.id))
  Verdict {
    reason: :conflict,
    places: if partial.is_empty() { all } else { partial },
    other_areas: areas.keys(),
  }
}
