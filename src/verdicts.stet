// Chooses among the places that share a name, given what speaks for each. evidence.stet works out
// what that is.
import ./places { Id, Place }

pub table Reason | is_certain: Bool {
  only           | true   // There's no other candidate.
  on_site        | true   // The collector is on site at this one.
  named          | true   // Only this one is in all the areas that the note names.
  other_names    | true   // The other names in the note favor this one.
  recent         | true   // The collector's recent locations favor this one.
  researcher     | true   // A researcher chose it.
  tie            | false  // Nothing separates these.
  conflict       | false  // No candidate is where the note says.
  spelling       | false  // The name isn't listed, and doesn't lead to just one taught place.
  unlisted       | false  // There's no candidate at all.
}

pub data Verdict {
  reason: Reason,
  places: List<Place>,
  // In a conflict, or with no candidate, the named areas and their counties get it.
  other_areas: List<Id> = [],
}
  where (places.size >= 1 or (reason is :unlisted and other_areas.size >= 1))
    and (places.size == 1 or not reason.is_certain)

// A note is for the parish and the county of every candidate, and for its other areas.
pub spec fn Verdict.is_for(self, area: Id) -> Bool {
  @other_areas.has(area)
    or any place in @places { area == place.parish.id or area == place.county.id }
}

// Returns the areas whose researchers get a note with this verdict.
pub fn Verdict.areas(self) -> List<Id> {
  claim every area: Id { result.has(area) == @is_for(area) }

  @places.map(place => place.parish.id) + @places.map(place => place.county.id) + @other_areas
}

pub type AreaKind = parish | county

// One area that a note explicitly names. It has several ids if several share the name, and any of
// them will do. It has none if it isn't on the list.
pub data Named { kind: AreaKind, ids: List<Id> }

// Returns all of `first`, and those of `rest` whose kind it lacks.
pub fn overriding(first: [Named], rest: [Named]) -> List<Named> {
  first + rest.filter(area => first.all(other => other.kind != area.kind))
}

// The context that speaks for a place. Each field outweighs any amount of those after it.
pub data Support {
  is_site: Bool = false,  // whether the collector is on site there
  areas: Int = 0,         // its parish or county, mentioned in passing
  nearby: Int = 0,        // the names of places near it
  recent: Int = 0,        // the collector's recent locations
}

pub Support is Ordered

pub data Candidate { place: Place, support: Support }

pub spec fn is_inside(place: Place, area: Named) -> Bool {
  area.ids.has(if area.kind is :parish { place.parish.id } else { place.county.id })
}

pub spec fn is_where_named(place: Place, named: [Named]) -> Bool {
  opaque
  every area in named { is_inside(place, area) }
}

pub spec fn is_best(candidate: Candidate, candidates: [Candidate], named: [Named]) -> Bool {
  is_where_named(candidate.place, named) and every rival in candidates {
    if is_where_named(rival.place, named) { rival.support <= candidate.support }
  }
}

pub fn decide(candidates: [Candidate], named: [Named]) -> Verdict {
  require candidates.size >= 1

  // **Named areas.** No amount of context settles a note outside any of the areas that it
  // names. It isn't even offered outside them, unless no such place is in them all.
  claim (result.reason is :conflict)
    == every candidate in candidates { not is_where_named(candidate.place, named) }
  claim if result.reason is not :conflict {
    every place in result.places {
      any candidate in candidates {
        candidate.place == place and is_best(candidate, candidates, named)
      }
    }
  }

  // **Conflicts.** The note is also for every area that it names, and for no other.
  claim every id: Id {
    result.other_areas.has(id)
      == (result.reason is :conflict and any area in named { area.ids.has(id) })
  }

  // **Ties.** If two places are level at the top, the note is doubtful, and both are offered.
  claim every candidate in candidates {
    if is_best(candidate, candidates, named) { result.places.has(candidate.place) }
  }

  claim every a in candidates {
    every b in candidates {
      if a.place != b.place and is_best(a, candidates, named) and is_best(b, candidates, named) {
        not result.reason.is_certain
      }
    }
  }

  // **Sites.** The reason is `on_site` just when the site is chosen from among several candidates.
  claim (result.reason is :on_site)
    == (result.reason.is_certain and candidates.size > 1 and any candidate in candidates {
      candidate.support.is_site and is_best(candidate, candidates, named)
    })

  // A place that's alone at the top is certain, and the broker never speaks for a researcher.
  claim if result.reason is :tie { result.places.size >= 2 }
  claim result.reason is not :researcher | :spelling | :unlisted

  allowed = candidates.filter(candidate => is_allowed(candidate.place, named))
  best = allowed.max_by(candidate => candidate.support) else return conflict(candidates, named)
  leaders = allowed.filter(candidate => candidate.support == best.support)
  prove every rival in candidates {
    if is_where_named(rival.place, named) { rival.support <= best.support }
  }

  reason: Reason = if leaders.size > 1 {
    :tie
  } else if candidates.size == 1 {
    :only
  } else if best.support.is_site {
    :on_site
  } else if allowed.size == 1 {
    :named
  } else if allowed.count(candidate => candidate.support.has_same_names(best.support)) == 1 {
    :other_names
  } else {
    :recent
  }

  Verdict { reason, places: leaders.map(candidate => candidate.place) }
}

fn Support.has_same_names(self, other: Support) -> Bool {
  @areas == other.areas and @nearby == other.nearby
}

fn is_allowed(place: Place, named: [Named]) -> Bool {
  claim result == is_where_named(place, named)

  named.all(
    area => area.ids.has(if area.kind is :parish { place.parish.id } else { place.county.id })
  )
}

// Context plays no part here. It offers the places that are in any of the named areas, or failing
// that, all of them.
fn conflict(candidates: [Candidate], named: [Named]) -> Verdict {
  claim every id: Id {
    result.other_areas.has(id) == any area in named { area.ids.has(id) }
  }

  var areas = Set<Id>()
  for area in named { areas.extend(area.ids) }

  all = candidates.map(candidate => candidate.place)
  partial = all.filter(place => areas.has(place.parish.id) or areas.has(place.county.id))
  Verdict {
    reason: :conflict,
    places: if partial.is_empty() { all } else { partial },
    other_areas: areas.keys(),
  }
}
