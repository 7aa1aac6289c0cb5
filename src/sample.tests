// The sample list of places, which most tests use.
import json
import ./gazetteer { Gazetteer, Listing }

pub const file: [u8] = embed "../sample/places.json"

pub fn listing(text: [u8] = file) -> Listing { json.decode_strict<Listing>(text) }

pub fn places(text: [u8] = file) -> Gazetteer { Gazetteer(listing(text)) }

// The sample, in which everything that's called `name` is also called `alias`.
pub fn with_alias(name: Str, alias: Str) -> Gazetteer {
  places(file.replace(json.encode(name), "{json.encode(name)}, {json.encode(alias)}"))
}

// The sample, in which Cork, Down, Kerry and Ventry are also listed with each of their markers.
pub fn with_every_marker() -> Gazetteer {
  var text: List<u8> = file
  for name in ["Cork", "Down", "Kerry"] {
    forms = `"#", "# County", "# Co.", "County #", "Co. #"`.replace("#", name)
    text = text.replace("\"{name}\"", forms)
  }

  text = text.replace(`"Ventry"`, `"Ventry", "Ventry Parish", "Parish of Ventry"`)

  // This one goes to a place, and not to the parish.
  places(text.replace(`"Fahan"`, `"Fahan", "Killarney Parish"`))
}

// ## Files that a scene can start the broker with

// Adds entries to the start of its "counties", "parishes" or "places".
fn adding(text: [u8], section: Str, entries: [Text]) -> List<u8> {
  start = "\"{section}\": ["
  text.replace(start, "{start}{entries.join(",")},")
}

// The sample, with Galway and Laois. They and Ventry each have one name with a marker in it.
pub fn with_galway_and_laois() -> List<u8> {
  adding(file.replace(`"Fionntrá"`, `"Fionntrá", "Ventry Parish"`), "counties", [
    `{"id": "galway", "names": ["Galway", "Gaillimh", "Contae na Gaillimhe"]}`,
    `{"id": "laois", "names": ["Laois", "Queen's County"]}`,
  ])
}

// The sample, with a Ballybeg in a Kilmore in both Mayo and Down, and a parish called Mayo.
pub fn with_two_kilmores() -> List<u8> {
  parishes = adding(file, "parishes", [
    `{"id": "mayo-parish", "county": "mayo", "names": ["Mayo"]}`,
    `{"id": "kilmore-down", "county": "down", "names": ["Kilmore"]}`,
  ])
  adding(parishes, "places", [
    `{"id": "ballybeg-mayo", "parish": "kilmore", "names": ["Ballybeg"]}`,
    `{"id": "ballybeg-down", "parish": "kilmore-down", "names": ["Ballybeg"]}`,
  ])
}
