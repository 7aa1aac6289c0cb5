// Decides a note as the broker would, for the tests of reading a text and of weighing what it says.
import ./evidence
import ./gazetteer { Gazetteer }
import ./notes { Written }
import ./places { Id }
import ./sample

// The parishes of the sample list's Ballybegs.
pub const all_four = "buttevant inishargy killarney ventry"
pub const kerry_tie = "tie killarney ventry"

pub fn ballybeg(text: Str) -> Written { Written { place: "Ballybeg", text } }

// Returns the reason, and then each place's parish. It assumes no context that it isn't given.
pub fn locate(
  written: Written,
  recent: [Id] = [],
  taught: [Id] = [],
  site: Id? = none,
  list: Gazetteer = sample.places(),
) -> Text {
  verdict = evidence.gather(list, written, taught).verdict(list, recent, site)
  "{verdict.reason.name} {verdict.places.map(place => place.parish.id).join(" ")}"
}

// Locates a note about Ballybeg from a collector who has just been at the one in Cork. So a text
// that says nothing of where it is gives "recent buttevant".
pub fn from_cork(text: Str, list: Gazetteer = sample.places(), site: Id? = none) -> Text {
  locate(ballybeg(text), ["ballybeg-buttevant"], site: site, list: list)
}
