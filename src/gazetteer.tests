import ./sample

test "a name is found by its Irish form, its English form or a variant" {
  list = sample.places()
  expect list.meanings("Ballybeg").places.size == 4
  expect list.meanings("baile beag") == list.meanings("Ballybeg")
  expect list.meanings("Ballybegg").places == ["ballybeg-ventry"]
  expect list.meanings("Chiarraí") == Meanings { counties: ["kerry"] }
  expect list.meanings("Cill Mhór") == Meanings { parishes: ["kilmore"] }
  expect list.meanings("Buttevant")
    == Meanings { places: ["buttevant-townland"], parishes: ["buttevant"] }
  expect list.meanings("Atlantis") == Meanings {}
}

test "neighbors go both ways" {
  list = sample.places()
  expect list.are_neighbors("coumeenoole", "fahan") and list.are_neighbors("fahan", "coumeenoole")
  expect not list.are_neighbors("fahan", "muckross")
}

// Returns a list that has counties c and d, parish p in c, and this one place.
fn list_with(place: Str) -> Gazetteer {
  counties = `"counties":[{"id":"c","names":["C"]},{"id":"d","names":["D"]}]`
  parishes = `"parishes":[{"id":"p","names":["P"],"county":"c"}]`
  Gazetteer(json.decode_strict<Listing>("\{{counties},{parishes},\"places\":[{place}]}"))
}

test "a place isn't its own namesake" {
  list = list_with(`{"id":"x","parish":"p","names":["Fán","Fan"]}`)
  expect list.meanings("Fán").places == ["x"]
}

test "a parish may cross into another county" {
  list = list_with(`{"id":"x","parish":"p","county":"d","names":["X"]}`)
  expect list.places_called("X").map(place => place.county.id) == ["d"]
}

test "a list with a mistake in it is refused" {
  expect list_with(`{"id":"p","parish":"p","names":["X"]}`) fails ListingError.repeated_id("p")
  expect list_with(`{"id":"x","parish":"c","names":["X"]}`) fails ListingError.unknown_parish("c")
  expect list_with(
    `{"id":"x","parish":"p","county":"p","names":["X"]}`
  ) fails ListingError.unknown_county("p")
  expect list_with(
    `{"id":"x","parish":"p","names":["X"],"neighbors":["y"]}`
  ) fails ListingError.unknown_neighbor("y")
  expect list_with(`{"id":"x","parish":"p","names":["?"]}`) fails ListingError.blank_name("x")
  expect list_with(`{"id":"x","parish":"p","names":[]}`) fails json.Error { .. }
}
