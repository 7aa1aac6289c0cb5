import ./sample

test "a name is found by its Irish form, its English form or a variant" {
  list = sample.places()
  expect list.meanings("Ballybeg").places.size == 4
  expect list.meanings("baile beag") == list.meanings("Ballybeg")
  expect list.meanings("Ballybegg").places == ["ballybeg-ventry"]
  expect list.meanings("Chiarraí") == Meanings { counties: ["kerry"] }
  expect list.meanings("Cill Mhór") == Meanings { parishes: ["kilmore"] }
  expect list.meanings("Buttevant")
    == Meanings { places: ["buttevant-townland"], parishes: ["buttevant"] }
  expect list.meanings("Atlantis") == Meanings {}
}

test "neighbors go both ways" {
  list = sample.places()
  expect list.are_neighbors("coumeenoole", "fahan") and list.are_neighbors("fahan", "coumeenoole")
  expect not list.are_neighbors("fahan", "muckross")
}

// Returns a list that has counties c and d, parish p in c, and this one place.
fn list_with(place: Str) -> Gazetteer {
  counties = `"counties":[{"id":"c","names":["C"]},{"id":"d","names":["D"]}]`
  parishes = `"parishes":[{"id":"p","names":["P"],"county":"c"}]`
  sample.places("\{{counties},{parishes},\"places\":[{place}]}")
}

test "a place isn't its own namesake" {
  list = list_with(`{"id":"x","parish":"p","names":["Fán","Fan"]}`)
  expect list.meanings("Fán").places == ["x"]
}

test "a parish may cross into another county" {
  list = list_with(`{"id":"x","parish":"p","county":"d","names":["X"]}`)
  expect list.places_called("X").map(place => place.county.id) == ["d"]
}

test "a list with a mistake in it is refused" {
  expect list_with(`{"id":"p","parish":"p","names":["X"]}`) fails ListingError.repeated_id("p")
  expect list_with(`{"id":"x","parish":"c","names":["X"]}`) fails ListingError.unknown_parish("c")
  expect list_with(
    `{"id":"x","parish":"p","county":"p","names":["X"]}`
  ) fails ListingError.unknown_county("p")
  expect list_with(
    `{"id":"x","parish":"p","names":["X"],"neighbors":["y"]}`
  ) fails ListingError.unknown_neighbor("y")
  expect list_with(`{"id":"x","parish":"p","names":["?"]}`) fails ListingError.blank_name("x")
  expect list_with(`{"id":"x","parish":"p","names":[]}`) fails json.Error { .. }
}

fn near(list: Gazetteer, name: Str) -> Text {
  list.places_near(name).map(place => place.id).join(" ")
}

test "near places are found by any of their names, once each and in the list's order" {
  name = each("Ballybeag", "Bally beg", "Bailebeag", "Baile Bhig", "an BHALLYBEAG")
  expect near(sample.places(), name)
    == "ballybeg-buttevant ballybeg-inishargy ballybeg-killarney ballybeg-ventry"

  // The first and the last of these share the name that's met first.
  list = list_with(
    `{"id":"z","parish":"p","names":["Glebe"]},{"id":"y","parish":"p","names":["Glibe"]},`
      + `{"id":"x","parish":"p","names":["Glabe","Glebe"]}`
  )
  expect near(list, "Globe") == "z y x"
}

test "the note's own letters, without its spaces or article, say how near is near" {
  list = sample.places()
  expect near(list, each("Globe", "Globes", "Gleb", "Gl ob es")) == "glebe-dunquin glebe-kilmore"
  expect near(list, each("Globs", "Gl obs", "An Globs", "Ghlobs", "Gelbe", "Ballybough")) == ""

  // These letters take two bytes each.
  other = list_with(`{"id":"x","parish":"p","names":["Горка"]}`)
  expect near(other, "Гора") == "x" and near(other, "Гоха") == ""
}

test "nothing is near a listed place's name or a blank one, and an area is never near" {
  expect near(sample.places(), each("Ballybegg", "Kery", "Ventrey")) == ""
  expect near(list_with(`{"id":"x","parish":"p","names":["X"]}`), each("...", "\u{307}")) == ""

  // A name that only an area has is no place's.
  expect near(list_with(`{"id":"x","parish":"p","names":["X"]}`), "P") == "x"
}
