// Reads notes against lists with awkward names, from a collector who has just been in Cork.
import json
import ./evidence
import ./gazetteer { Gazetteer, Listing }
import ./notes { Written }
import ./sample

// The sample list, in which everything that's called `name` is also called `other`.
fn list_with(name: Str, other: Str) -> Gazetteer {
  names = "{json.encode(name)}, {json.encode(other)}"
  Gazetteer(json.decode_strict<Listing>(sample.file.replace(json.encode(name), names)))
}

// Returns the reason, and then each place's parish.
fn locate(list: Gazetteer, text: Str, place: Str = "Ballybeg") -> Text {
  verdict = evidence.gather(list, Written { place, text }).verdict(list, ["ballybeg-buttevant"])
  "{verdict.reason.name} {verdict.places.map(found => found.parish.id).join(" ")}"
}

const kerry_tie = "tie killarney ventry"

// ## Punctuation

test "the start of a new phrase isn't the end of a longer name" {
  text = each(
    "Ballybeg: east of the church there's a well.",
    "Ballybeg - east of the church there's a well.",
    "Ballybeg\nEast of the church there's a well.",
  )
  expect locate(sample.places(), text) == "recent buttevant"

  list = list_with("Coumeenoole", "Kerry Head")
  expect locate(list, "Ballybeg, Kerry\nHead of the glen. Born in Co. Cork.") == kerry_tie
}

test "a name is read with the punctuation that the list gives it" {
  text = "Ballybeg (Mason), Co. Kerry. Informant born in Co. Cork."
  expect locate(list_with("Ballybeg", "Ballybeg (Mason)"), text, "Ballybeg (Mason)") == kerry_tie
  expect locate(list_with("Ventry", "St. Mary's, Dingle"), "Ballybeg, St. Mary's, Dingle")
    == "named ventry"
}
