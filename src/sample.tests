// The sample list of places, which most tests use.
import json
import ./gazetteer { Gazetteer, Listing }

pub const file: [u8] = embed "../sample/places.json"

pub fn places(listing: [u8] = file) -> Gazetteer { Gazetteer(json.decode_strict<Listing>(listing)) }

// Adds entries to the start of its "counties", "parishes" or "places".
fn adding(listing: [u8], section: Str, entries: [Text]) -> List<u8> {
  start = "\"{section}\": ["
  listing.replace(start, "{start}{entries.join(",")},")
}

// The sample, with areas that are listed with their markers.
pub fn with_markers() -> List<u8> {
  adding(file.replace(`"Fionntrá"`, `"Fionntrá", "Ventry Parish"`), "counties", [
    `{"id": "galway", "names": ["Galway", "Gaillimh", "Contae na Gaillimhe"]}`,
    `{"id": "laois", "names": ["Laois", "Queen's County"]}`,
  ])
}

// The sample, with a Ballybeg in a Kilmore in both Mayo and Down, and a parish called Mayo.
pub fn with_two_kilmores() -> List<u8> {
  parishes = adding(file, "parishes", [
    `{"id": "mayo-parish", "county": "mayo", "names": ["Mayo"]}`,
    `{"id": "kilmore-down", "county": "down", "names": ["Kilmore"]}`,
  ])
  adding(parishes, "places", [
    `{"id": "ballybeg-mayo", "parish": "kilmore", "names": ["Ballybeg"]}`,
    `{"id": "ballybeg-down", "parish": "kilmore-down", "names": ["Ballybeg"]}`,
  ])
}
