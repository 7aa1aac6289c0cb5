// Works out what speaks for each place that a note could mean.
part placing

import ./gazetteer { Gazetteer, Meanings }
import ./mentions { Mentions }
import ./notes { Written }
import ./places { Id, Place }
import ./refusals { Refusal }
import ./spelling
import ./verdicts { Candidate, is_where_named, Named, Reason, Support, Verdict }

pub const max_recent_locations = 10

// What the note itself says, before the collector's site and recent locations are counted.
pub type Evidence {
  candidates: List<Candidate>,
  named: List<Named>,
  is_listed: Bool,   // whether any place is listed under the note's name
  taught: List<Id>,  // the places that it has been taught for
} where candidates.size >= 1 or named.any(area => area.ids.size >= 1)

table Closeness | points: Int {
  far           | 0
  same_county   | 1
  same_parish   | 2
  adjoining     | 3  // or the place itself
}

// Where something on the list lies. A county has no parish.
data Position { id: Id, parish: Id?, county: Id }

// One of the other names in a note.
data Hint {
  positions: List<Position>,  // everything that goes by the name
  areas: List<Id>,  // the areas with the name, unless it's also a place that lies outside them
  is_in_one_county: Bool,
}

// What one of those names is worth to a candidate, and everything near it that has the name.
data Score { points: Int, near: List<Id> }

// `taught` is the places that researchers have taught for the note's name.
pub fn gather(list: Gazetteer, written: Written, taught: [Id] = []) -> Evidence {
  // A note is refused only for a blank name, a field that isn't on the list, or having nowhere to
  // go.
  claim if is_malformed(list, written) { fails }
  claim if not is_malformed(list, written)
      and mentions_in(list, places_for(list, written.place, taught), written) returns found {
    fails
      == (places_for(list, written.place, taught).is_empty() and every area: Named {
        if counts(area, list, written, found) { area.ids.is_empty() }
      })
  }

  // Every place that the name could mean is a candidate.
  claim if succeeds {
    result.places() == places_for(list, written.place, taught)
      and result.taught == taught
      and result.is_listed == not list.places_called(written.place).is_empty()
  }

  // It's held to all the areas that count, and to no others.
  claim if succeeds
      and mentions_in(list, places_for(list, written.place, taught), written) returns found {
    every area: Named { result.named.has(area) == counts(area, list, written, found) }
  }

  // Only the other names in the text speak for a place.
  claim if succeeds
      and mentions_in(list, places_for(list, written.place, taught), written) returns found
      and found.others.is_empty() {
    every candidate in result.candidates { candidate.support == Support {} }
  }

  if spelling.is_blank(written.place) { fail Refusal.unknown_place }

  fields = named_in_fields(list, written)
  namesakes = places_for(list, written.place, taught)
  found = mentions_in(list, namesakes, written)
  named = verdicts.overriding(fields, found.named())
  if namesakes.is_empty() and named.all(area => area.ids.is_empty()) { fail Refusal.needs_area }

  hints = found.others.map((_, meanings) => hint_from(list, meanings))
  Evidence {
    candidates: namesakes.map(place => Candidate {
      place,
      support: support_for(list, place, hints),
    }),
    named,
    is_listed: not list.meanings(written.place).places.is_empty(),
    taught,
  }
}

// Returns the places that a name could mean.
fn places_for(list: Gazetteer, name: Str, taught: [Id]) -> List<Place> {
  // A name's listed places are always candidates, and only its taught ones join them.
  claim every place in list.places_called(name) { result.has(place) }
  claim if not list.places_called(name).is_empty() {
    every place in result { list.places_called(name).has(place) or taught.has(place.id) }
  }

  claim every id in taught {
    if list.place(id) is some(place) { result.has(place) }
  }

  listed = list.places_called(name)
  spelled = if listed.is_empty() { list.places_near(name) } else { listed }
  if taught.is_empty() {
    spelled
  } else {
    list.places_among(spelled.map(place => place.id) + taught)
  }
}

spec fn is_malformed(list: Gazetteer, written: Written) -> Bool {
  spelling.is_blank(written.place)
    or (written.parish is some(parish) and mentions.in_field(list, :parish, parish).is_empty())
    or (written.county is some(county) and mentions.in_field(list, :county, county).is_empty())
}

// An area counts if it's a field, or else if no field has its kind and it's part of an address, or
// else if no address has its kind either and it's marked.
spec fn counts(area: Named, list: Gazetteer, written: Written, found: Mentions) -> Bool {
  if area.kind is :parish and written.parish is some(name) {
    area.ids == mentions.in_field(list, :parish, name)
  } else if area.kind is :county and written.county is some(name) {
    area.ids == mentions.in_field(list, :county, name)
  } else if any part in found.in_addresses { part.kind == area.kind } {
    found.in_addresses.has(area)
  } else {
    found.elsewhere.has(area)
  }
}

fn mentions_in(list: Gazetteer, namesakes: [Place], written: Written) -> Mentions {
  mentions.find(list, written.place, namesakes.map(place => place.id), written.text)
}

spec fn Evidence.places(self) -> [Place] { @candidates.map(candidate => candidate.place) }

// `recent` is where the collector has been, latest first, and `site` is where they're on site.
pub fn Evidence.verdict(self, list: Gazetteer, recent: [Id], site: Id? = none) -> Verdict {
  require recent.size <= max_recent_locations

  // Wherever the collector has been, the note is offered only in all the areas that it names,
  // unless no such place is. Then it's a conflict or unlisted, and is for the areas that it names.
  claim every place in result.places { @places().has(place) }
  claim if result.reason is not :conflict {
    every place in result.places { is_where_named(place, @named) }
  }

  claim (result.reason is :unlisted) == @places().is_empty()
  claim (result.reason is :conflict | :unlisted)
    == every place in @places() { not is_where_named(place, @named) }
  claim if result.reason is :conflict | :unlisted {
    every area in @named {
      every id in area.ids { result.is_for(id) }
    }
  }

  // Either of those is also for the county of each parish that it names.
  claim if result.reason is :conflict | :unlisted {
    every area in @named {
      every id in area.ids {
        if list.parish(id) is some(parish) { result.is_for(parish.county.id) }
      }
    }
  }

  // Every place that's level at the top is offered, so a tie is never certain.
  claim if @scores(list, recent, site) returns scores {
    every candidate in scores {
      if verdicts.is_best(candidate, scores, @named) {
        result.places.has(candidate.place)
          and (not result.reason.is_certain or result.places == [candidate.place])
      }
    }
  }

  // With nothing to go on, that's every place that's where the note says.
  claim if recent.is_empty()
      and site is none
      and every candidate in @candidates { candidate.support == Support {} } {
    every place in @places() {
      if is_where_named(place, @named) { result.places.has(place) }
    }
  }

  // The reason `on_site` is only for the site.
  claim if result.reason is :on_site { site == result.places[0].id }

  // If the site is where the note says, no other place is offered, and no other step gets credit.
  // (A tie would need two candidates with one id, which no list gives.)
  claim every place in @places() {
    if site == place.id and is_where_named(place, @named) {
      result.reason is :only | :on_site | :tie | :spelling
        and every offered in result.places { site == offered.id }
    }
  }

  // A name that isn't listed is certain just when one place is left, and it's taught for that one.
  claim if @is_listed {
    result.reason is not :spelling
  } else if result.reason is not :conflict | :unlisted {
    result.reason is not :tie
      and result.reason.is_certain == (result.places.size == 1 and @taught.has(result.places[0].id))
  }

  if @candidates.is_empty() {
    areas = with_counties(list, @named.flat_map(area => area.ids))
    return Verdict { reason: :unlisted, places: [], other_areas: areas }
  }

  scored = @scores(list, recent, site)
  verdict = verdicts.decide(scored, @named)
  prove every place in verdict.places {
    any candidate in scored { candidate.place == place }
  }

  Verdict {
    reason: @reason_for(verdict),
    places: verdict.places,
    other_areas: with_counties(list, verdict.other_areas),
  }
}

// The steps choose among near places as among any others, but one has to be taught to be certain.
fn Evidence.reason_for(self, chosen: Verdict) -> Reason {
  is_taught = chosen.reason.is_certain and @taught.has(chosen.places[0].id)
  if @is_listed or is_taught or chosen.reason is :conflict { chosen.reason } else { :spelling }
}

// Adds the county of each parish.
fn with_counties(list: Gazetteer, areas: [Id]) -> List<Id> {
  claim every id in areas {
    result.has(id) and if list.parish(id) is some(parish) { result.has(parish.county.id) }
  }

  Set.of(areas + areas.filter_map(id => list.parish(id)?.county.id)).keys()
}

fn Evidence.scores(self, list: Gazetteer, recent: [Id], site: Id?) -> List<Candidate> {
  require recent.size <= max_recent_locations

  // No candidate is left out, only the site is marked as one, and recent locations add only to the
  // part of the score that counts least.
  claim result.size == @candidates.size and every at, candidate in @candidates {
    result[at].place == candidate.place
      and result[at].support == Support {
        ..candidate.support,
        is_site: site == candidate.place.id,
        recent: result[at].support.recent,
      }
  }

  claim if recent.is_empty() {
    every candidate in result { candidate.support.recent == 0 }
  }

  // A location may have left the list since it was saved.
  positions = recent.filter_map(id => position_of(list, id))
  @candidates.map(candidate => Candidate {
    place: candidate.place,
    support: Support {
      ..candidate.support,
      is_site: site == candidate.place.id,
      recent: recent_points(list, candidate.place, positions),
    },
  })
}

fn named_in_fields(list: Gazetteer, written: Written) -> List<Named> {
  var named = List<Named>()
  if written.parish is some(name) {
    parishes = mentions.in_field(list, :parish, name)
    if parishes.is_empty() { fail Refusal.unknown_parish }
    named.push(Named { kind: :parish, ids: parishes })
  }

  if written.county is some(name) {
    counties = mentions.in_field(list, :county, name)
    if counties.is_empty() { fail Refusal.unknown_county }
    named.push(Named { kind: :county, ids: counties })
  }

  named
}

// ## Other names

fn hint_from(list: Gazetteer, meanings: Meanings) -> Hint {
  areas = meanings.parishes + meanings.counties
  positions = (meanings.places + areas).filter_map(id => position_of(list, id))
  is_area = positions.all(position => areas.any(area => position.is_in(area)))
  Hint {
    positions,
    areas: if is_area { areas } else { [] },
    is_in_one_county: positions.all(position => position.county == positions[0].county),
  }
}

fn support_for(list: Gazetteer, place: Place, hints: [Hint]) -> Support {
  claim if hints.is_empty() { result == Support {} }

  Support {
    areas: [place.parish.id, place.county.id].count(
      area => hints.any(hint => hint.areas.has(area))
    ),
    nearby: total(hints.filter_map(hint => score_for(list, place, hint))),
  }
}

fn score_for(list: Gazetteer, place: Place, hint: Hint) -> Score? {
  nearest = try hint.positions.max_by(position => closeness(list, place, position).points)
  distance = closeness(list, place, nearest)

  // Nearly every county has a Glebe, so a common name has to be closer than that to count.
  if distance is :far or (distance is :same_county and not hint.is_in_one_county) { return none }

  near = hint.positions.filter(position => closeness(list, place, position) is not :far)
  Score { points: distance.points, near: near.map(position => position.id) }
}

// Two names that could be the Irish and the English for one nearby place count as the better of
// them. Of equals, the less ambiguous goes first, so that a common name can't displace two others.
fn total(scores: [Score]) -> Int {
  claim if scores.is_empty() { result == 0 }

  var counted = Set<Id>(), points = 0
  for score in scores.sorted_by(score => (-score.points, score.near.size)) {
    if score.near.any(id => counted.has(id)) { continue }
    counted.extend(score.near)
    points += score.points
  }

  points
}

// ## Recent locations

// Each location is one digit of the result, so a later one outweighs all those before it.
fn recent_points(list: Gazetteer, place: Place, latest_first: [Position]) -> Int {
  var points = 0
  for position in latest_first {
    points = points * Closeness.all.size + closeness(list, place, position).points
  }

  points
}

// ## Distance

fn position_of(list: Gazetteer, id: Id) -> Position? {
  if list.place(id) is some(place) {
    Position { id, parish: place.parish.id, county: place.county.id }
  } else if list.parish(id) is some(parish) {
    Position { id, parish: id, county: parish.county.id }
  } else {
    Position { id, parish: none, county: (try list.county(id)).id }
  }
}

fn Position.is_in(self, area: Id) -> Bool { @parish == area or @county == area }

fn closeness(list: Gazetteer, place: Place, other: Position) -> Closeness {
  if other.id == place.id or list.are_neighbors(place.id, other.id) {
    :adjoining
  } else if other.parish == place.parish.id {
    :same_parish
  } else if other.county == place.county.id {
    :same_county
  } else {
    :far
  }
}
