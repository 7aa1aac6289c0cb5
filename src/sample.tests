// The sample list of places, which most tests use.
import json
import ./gazetteer { Gazetteer, Listing }

pub const file: [u8] = embed "../sample/places.json"

pub fn places() -> Gazetteer { Gazetteer(json.decode_strict<Listing>(file)) }
