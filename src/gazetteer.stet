// The supplied list of counties, parishes and places, indexed by id and by name.
import json { Json }
import ./places { Area, Id, Name, Place }
import ./spelling
import ./splitting { Word }

// ## The file

// The first name is the one that's shown. The rest are other languages' forms, and variants.
type Names = List<Name> where not it.is_empty(), "needs at least one name"

pub data Listing is Json {
  counties: List<ListedCounty>,
  parishes: List<ListedParish>,
  places: List<ListedPlace>,
}

pub data ListedCounty { id: Id, names: Names }
pub data ListedParish { id: Id, names: Names, county: Id }

pub data ListedPlace {
  id: Id,
  names: Names,
  parish: Id,
  county: Id? = none,  // only needed where the parish crosses into another county
  neighbors: List<Id> = [],
}

pub type ListingError =
  | repeated_id(Id)
  | unknown_county(Id)
  | unknown_parish(Id)
  | unknown_neighbor(Id)
  | blank_name(Id)

pub ListingError is Shown {
  fn text(self) -> Text {
    match self {
      :repeated_id(id) => "the id {id} is used twice"
      :unknown_county(id) => "there's no county with the id {id}"
      :unknown_parish(id) => "there's no parish with the id {id}"
      :unknown_neighbor(id) => "the neighbor {id} isn't a place on the list"
      :blank_name(id) => "a name of {id} has no letters"
    }
  }
}

// ## The index

pub data Parish is Json { id: Id, name: Name, county: Area }

// Everything that goes by one name.
pub data Meanings { places: List<Id> = [], parishes: List<Id> = [], counties: List<Id> = [] }

pub type Gazetteer {
  counties: Map<Id, Area> = Map(),
  parishes: Map<Id, Parish> = Map(),
  places: Map<Id, Place> = Map(),
  neighbors: Map<Id, Set<Id>> = Map(),
  by_key: Map<Text, Meanings> = Map(),
  punctuated: Set<(Text, Text)> = Set(),  // the key and the punctuation of each name that has any
  pub readonly max_name_words: Int = 0,
}
  claim every id, place in @places { place.id == id }

pub fn Gazetteer.new(listing: Listing) -> Gazetteer {
  var gazetteer = Gazetteer {}
  for county in listing.counties { gazetteer.add_county(county) }
  for parish in listing.parishes { gazetteer.add_parish(parish) }
  for place in listing.places { gazetteer.add_place(place) }
  for place in listing.places {
    for neighbor in place.neighbors { gazetteer.add_neighbors(place.id, neighbor) }
  }

  gazetteer
}

fn Gazetteer.add_county(edit self, listed: ListedCounty) {
  ListedCounty { id, names } = listed
  @add_names(id, names, meanings => meanings.counties.push(id))
  @counties[id] = Area { id, name: names[0] }
}

fn Gazetteer.add_parish(edit self, listed: ListedParish) {
  ListedParish { id, names, .. } = listed
  @add_names(id, names, meanings => meanings.parishes.push(id))
  county = @counties.get(listed.county) else fail ListingError.unknown_county(listed.county)
  @parishes[id] = Parish { id, name: names[0], county }
}

fn Gazetteer.add_place(edit self, listed: ListedPlace) {
  ListedPlace { id, names, .. } = listed
  @add_names(id, names, meanings => meanings.places.push(id))
  parish = @parishes.get(listed.parish) else fail ListingError.unknown_parish(listed.parish)
  county_id = listed.county else parish.county.id
  county = @counties.get(county_id) else fail ListingError.unknown_county(county_id)
  @places[id] = Place {
    id,
    name: names[0],
    parish: Area { id: parish.id, name: parish.name },
    county,
  }
}

// Calls `add` once for each key, even if several of the names have it.
fn Gazetteer.add_names(edit self, id: Id, names: [Name], add: fn(edit Meanings)) {
  if @has(id) { fail ListingError.repeated_id(id) }

  var keys = Set<Text>()
  for name in names {
    words = spelling.name_words(name)
    @max_name_words = max(@max_name_words, words.size)
    for key in spelling.keys_of(words) {
      if key.is_empty() { fail ListingError.blank_name(id) }
      keys.add(key)
      if spelling.punctuation_of(words) is some(marks) { @punctuated.add((key, marks)) }
    }
  }

  for key in keys {
    edit meanings = @by_key.get_or_insert(key, Meanings {})
    add(edit meanings)
  }
}

// The list only has to give a pair of neighbors on one side.
fn Gazetteer.add_neighbors(edit self, id: Id, neighbor: Id) {
  if not @places.has(neighbor) { fail ListingError.unknown_neighbor(neighbor) }
  @neighbors.get_or_insert(id, Set()).add(neighbor)
  @neighbors.get_or_insert(neighbor, Set()).add(id)
}

// ## Looking things up

pub fn Gazetteer.has(self, id: Id) -> Bool { @places.has(id) or @has_area(id) }

pub fn Gazetteer.has_area(self, id: Id) -> Bool { @parishes.has(id) or @counties.has(id) }

pub fn Gazetteer.county(self, id: Id) -> read Area? { @counties.get(id) }
pub fn Gazetteer.parish(self, id: Id) -> read Parish? { @parishes.get(id) }
pub fn Gazetteer.place(self, id: Id) -> read Place? { @places.get(id) }

pub fn Gazetteer.are_neighbors(self, a: Id, b: Id) -> Bool {
  @neighbors.get(a) is some(neighbors) and neighbors.has(b)
}

pub fn Gazetteer.meanings_of_key(self, key: Str) -> read Meanings? { @by_key.get(key) }

// Whether these words of a text can be one name. They can't if punctuation comes between them,
// unless the list has that name with the same punctuation.
pub fn Gazetteer.may_join(self, words: [Word]) -> Bool {
  marks = spelling.punctuation_of(words) else return true
  @punctuated.has((spelling.key_of(words), marks))
}

pub fn Gazetteer.meanings(self, name: Str) -> Meanings {
  @meanings_of_key(spelling.key(name)) else Meanings {}
}

pub fn Gazetteer.places_called(self, name: Str) -> List<Place> {
  claim every place in result { @place(place.id) == place }
  claim result.size == @meanings(name).places.size

  @meanings(name).places.map(id => @place(id) else panic("every indexed id is on the list"))
}

// Returns the places with a near spelling, unless a place is listed under the name itself. It reads
// the whole list, so a server should call it inside `cores.compute`.
pub fn Gazetteer.places_near(self, name: Str) -> List<Place> {
  if not @meanings(name).places.is_empty() or spelling.is_blank(name) { return [] }

  letters = spelling.letters_of(spelling.key(name))
  var ids = List<Id>()
  for key, meanings in @by_key {
    if spelling.is_near(letters, spelling.letters_of(key)) { ids.extend(meanings.places) }
  }

  @places_among(ids)
}

// Returns each of these places once, in the list's order. Any other id is passed over.
pub fn Gazetteer.places_among(self, ids: [Id]) -> List<Place> {
  claim every place in result { ids.has(place.id) and @place(place.id) == place }
  claim every id in ids {
    if @place(id) is some(place) { result.has(place) }
  }

  positions = Set.of(ids.filter_map(id => @places.position(id)))
  positions.keys().sorted().map(at => @places.value_at(at))
}
