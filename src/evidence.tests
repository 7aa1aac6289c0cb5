// Tests how what a note says is weighed. How its text and its fields are read is tested in
// mentions/.
import sim
import ./gazetteer { ListedPlace, Listing }
import ./locating { all_four, ballybeg, from_cork, kerry_tie, locate }
import ./sample

test "with nothing to go on, every namesake ties" {
  expect locate(ballybeg("A holy well.")) == "tie {all_four}"
  expect locate(Written { place: "ballybegg", text: "" }) == "only ventry"
}

test "a note is refused if it has nowhere to go, or a field that isn't on the list" {
  expect locate(Written { place: "Atlantis", text: "" }) fails Refusal.needs_area
  expect locate(Written { place: "Kerry", text: "" }) fails Refusal.needs_area
  expect locate(Written { ..ballybeg(""), parish: "Kerry" }) fails Refusal.unknown_parish
  expect locate(Written { ..ballybeg(""), county: "Kery" }) fails Refusal.unknown_county
}

// ## Other names

test "the nearer name wins" {
  expect locate(ballybeg("Beside Knockroe.")) == "other_names ventry"
  expect locate(ballybeg("In aice leis an gCnoc Rua.")) == "other_names ventry"
  expect locate(ballybeg("Between Knockroe and Springfield.")) == "other_names buttevant"
  expect locate(ballybeg("Seen from Fahan.")) == "other_names ventry"
  expect locate(ballybeg("Seen from Coumeenoole.")) == "tie killarney ventry"
}

test "a name counts once, however often and in whichever language it's given" {
  expect locate(ballybeg("Muckross (Mucros), Muckross, and Springfield."))
    == "tie buttevant killarney"
}

test "a name that's found in several counties doesn't point to one" {
  expect locate(ballybeg("Past the Glebe.")) == "tie {all_four}"
}

test "an area that's mentioned in passing outweighs neighbors, unless it has no such place" {
  expect locate(ballybeg("It lies in Cork, near Muckross.")) == "other_names buttevant"
  expect locate(ballybeg("It lies in Buttevant, near Muckross.")) == "other_names buttevant"
  expect locate(ballybeg("A Mayo man saw it from Muckross.")) == "other_names killarney"
}

test "a passing name isn't taken for a parish if a place outside it has that name too" {
  listing = sample.file.replace(`"Binghamstown"`, `"Ventry"`)
  list = sample.places(listing)
  text = "Seen from Ventry and Springfield."
  expect gather(list, ballybeg(text)).verdict(list, []).places.map(place => place.id)
    == ["ballybeg-buttevant"]
  expect locate(ballybeg(text)) == "other_names ventry"
}

test "a place's Irish form adds nothing, when its English one is shared with another nearby" {
  listing = sample.file
    .replace(`["Fahan", "Fán"]`, `["Newtown", "An Baile Úr"]`)
    .replace(`"ventry", "names": ["Knockroe"`, `"ventry", "names": ["Newtown"`)
  list = sample.places(listing)
  expect from_cork("Between Muckross and Newtown.", list) == kerry_tie
  expect from_cork("Between Muckross and Newtown (Baile Úr).", list) == kerry_tie
}

// Adds places to Kerry whose English and Irish forms are drawn apart, so that two may share just
// one. Some are called after a parish.
fn draw_listing() -> (Listing, List<ListedPlace>) {
  added = List.filled_by(5, n => ListedPlace {
    id: "t{n}",
    names: [
      sim.one_of(["Newtown", "Milltown", "Ventry"]),
      sim.one_of(["Baile Nua", "Baile Úr", "Fionntrá"]),
    ],
    parish: sim.one_of(["ventry", "killarney", "dunquin"]),
    neighbors: [sim.one_of(["ballybeg-ventry", "ballybeg-killarney", "fahan", "muckross"])],
  })

  var listing = sample.listing()
  listing.places.extend(added)
  (listing, added)
}

fn points_for(list: Gazetteer, text: Str) -> List<Int> {
  gather(list, ballybeg(text)).candidates.map(candidate => candidate.support.nearby)
}

test "both forms of a nearby place's name score what the better one does alone" (_seed: Int) {
  (listing, added) = draw_listing()
  list = Gazetteer(listing)
  for place in added {
    [english, irish] = place.names else panic("each has two")
    (first, second) = (points_for(list, "By {english}"), points_for(list, "By {irish}"))
    better = List.filled_by(first.size, at => max(first[at], second[at]))
    expect points_for(list, "By {english} ({irish})") == better
    expect points_for(list, "By {irish}, or {english}") == better
  }
}

// ## Recent locations

test "the latest location counts most, and earlier ones break its ties" {
  well = ballybeg("A holy well.")
  expect locate(well, ["down", "ballybeg-ventry", "ballybeg-ventry"]) == "recent inishargy"
  expect locate(well, ["dunquin"]) == "tie killarney ventry"
  expect locate(well, ["dunquin", "springfield", "killarney"]) == "recent killarney"
  expect locate(well, ["binghamstown", "no-longer-listed", "cork"]) == "recent buttevant"
  expect locate(ballybeg("Beside Muckross."), ["ballybeg-ventry"]) == "other_names killarney"
}

// ## The areas that count

test "a named area outweighs every neighbor and every visit" {
  context = "By Muckross, Knockroe and Fahan, said a Kerry man."
  written = each(
    Written { ..ballybeg(context), county: "Corcaigh" },
    Written { ..ballybeg(context), parish: "Cill na Mallach" },
    ballybeg("{context} Co. Cork."),
    ballybeg("Ballybeg, Buttevant. {context}"),
  )
  expect locate(written, ["ballybeg-ventry"]) == "named buttevant"
}

test "context chooses within a named county" {
  expect locate(ballybeg("Co. Kerry"), ["springfield"]) == "tie killarney ventry"
  expect locate(ballybeg("Co. Kerry, by Springfield and Fahan")) == "other_names ventry"
}

test "a field overrides the text" {
  expect locate(Written { ..ballybeg("He was born in Co. Cork."), county: "Down" })
    == "named inishargy"
}

test "context can't settle a note whose named area has no such place" {
  expect locate(ballybeg("Ballybeg, Mayo, by Muckross"), ["muckross"]) == "conflict {all_four}"
  expect locate(ballybeg("Co. Galway, by Muckross"), ["muckross"]) == "conflict {all_four}"
  expect locate(ballybeg("Parish of Dunquin, Co. Kerry, by Fahan")) == "conflict killarney ventry"
}

test "an address overrides the areas that are named elsewhere, and a field overrides it" {
  born_in_cork = "Ballybeg, Co. Kerry. Informant born in Co. Cork."
  expect from_cork(born_in_cork) == kerry_tie
  expect locate(Written { ..ballybeg(born_in_cork), county: "Down" }, ["ballybeg-buttevant"])
    == "named inishargy"
  expect from_cork(
    "Ballybeg in the parish of Ventry. The informant is from the parish of Buttevant."
  ) == "named ventry"
}

test "an address overrides even if its area has no such place, or isn't on the list" {
  county = each("Mayo", "Galway")
  expect from_cork("Informant born in Co. Cork. Ballybeg, Co. {county}.") == "conflict {all_four}"
}

test "with several addresses, the place has to be in all of them" {
  expect from_cork("Ballybeg, Ventry, Kerry, or else Ballybeg, Co. Down. Born in Co. Cork.")
    == "conflict inishargy killarney ventry"
  expect from_cork("Ballybeg, Ventry, or else Ballybeg, Co. Cork.") == "conflict buttevant ventry"
  expect from_cork("Ballybeg, Ventry, Cork. Ballybeg, Buttevant, Kerry.")
    == "conflict buttevant killarney ventry"
  expect locate(Written { ..ballybeg("Ballybeg, Ventry. Ballybeg, Co. Down."), county: "Down" })
    == "conflict inishargy ventry"
}

// ## Areas that disagree

const border_conflict = "conflict buttevant killarney ventry"

test "areas that disagree are a conflict, wherever the collector has been" {
  text = each(
    "Ballybeg townland, Co. Kerry. Born in Co. Cork.",
    "A well near the border of Co. Cork and Co. Kerry.",
    "Ballybeg, Co. Kerry, not Ballybeg, Co. Cork.",
  )
  expect from_cork(text) == border_conflict
}

test "an area that has no such place, or isn't on the list, disagrees with one that has" {
  expect from_cork("A well in Co. {each("Galway", "Mayo")}. Born in Co. Cork.")
    == "conflict buttevant"
}

test "a field overrides addresses that disagree" {
  written = Written { ..ballybeg("Ballybeg, Co. Kerry, not Ballybeg, Co. Cork."), county: "Kerry" }
  expect locate(written, ["ballybeg-buttevant"]) == kerry_tie
}

test "a county doesn't widen a parish, or excuse two that disagree" {
  recent: List<Id> = ["ballybeg-killarney"]
  expect locate(ballybeg("Ballybeg, Ventry. There is no finer Ballybeg in Kerry."), recent)
    == "named ventry"
  expect locate(
    ballybeg("Ballybeg, Co. Kerry. In Ventry parish. Born in Killarney parish."),
    recent,
  ) == "conflict killarney ventry"
}

test "areas that agree settle a note, and one that's mentioned in passing can't disagree" {
  expect from_cork("A well in Ventry parish, Co. Kerry, or Contae Chiarraí. Told by a Cork man.")
    == "named ventry"
  expect from_cork("Ballybeg, Ventry. Informant born in Co. Cork.") == "conflict buttevant ventry"
}

// ## Near spellings

fn ballybeag(text: Str) -> Written { Written { place: "Ballybeag", text } }

test "a near spelling is doubtful, and being nearer counts for nothing" {
  place = each("Ballybeag", "Bally beg", "Bailebeag", "Baile Bhig", "Ballybeggs")
  expect locate(Written { place, text: "A well." }) == "spelling {all_four}"
  expect locate(Written { place: "Coumenole", text: "A well." }) == "spelling dunquin"
}

test "a short name has to be nearer" {
  expect locate(Written { place: each("Globe", "Globes"), text: "A well." })
    == "spelling dunquin kilmore"
  far = Written { place: each("Globs", "Ballybough"), text: "A well." }
  expect locate(far) fails Refusal.needs_area
}

test "the five steps choose among near places, and even one that's left is doubtful" {
  address = "{each("Ballybeag", "Ballybeg", "Baile Beag")}, Kerry. Born in Co. Cork."
  expect locate(ballybeag(address), ["ballybeg-buttevant"]) == "spelling killarney ventry"
  expect locate(ballybeag("Told by a Down man.")) == "spelling inishargy"
  expect locate(ballybeag("Beside Springfield.")) == "spelling buttevant"
  expect locate(ballybeag("A well."), ["ballybeg-killarney"]) == "spelling killarney"
}

test "a near spelling never outweighs an area that counts" {
  expect locate(Written { ..ballybeag("A well."), county: "Co. Mayo" }) == "conflict {all_four}"
  expect locate(Written { place: "Coumenole", text: "Coumenole, Cork." }) == "conflict dunquin"
}

// ## No candidate

fn holy_well(text: Str) -> Written { Written { place: "Tobar na Súl", text } }

// Returns the areas that an unlisted note goes to, from a collector who has just been in Down.
fn sent_to(written: Written) -> Text {
  list = sample.places()
  verdict = gather(list, written).verdict(list, ["ballybeg-inishargy"])
  expect verdict.reason is :unlisted and verdict.places.is_empty()
  verdict.areas().sorted().join(" ")
}

test "a note with no candidate goes to each listed area that counts, and each parish's county" {
  expect sent_to(holy_well("Tobar na Súl, Ventry. A holy well.")) == "kerry ventry"
  expect sent_to(Written { ..holy_well("A well."), parish: "Ventry parish" }) == "kerry ventry"
  expect sent_to(holy_well("Tobar na Súl, Kerry. Born in Co. Cork, near Binghamstown.")) == "kerry"
  expect sent_to(Written { ..holy_well("Tobar na Súl, Kerry."), county: "Mayo" }) == "mayo"
  expect sent_to(holy_well("In Co. Galway, Co. Cork or Kilmore parish.")) == "cork kilmore mayo"
}

test "a note with no candidate is refused unless a listed area counts in it" {
  text = each(
    "A well.",
    "A well in Kerry.",
    "A well in Co. Galway.",
    "Tobar na Súl, Co. Galway. Born in Co. Cork.",
    "Beside Fahan.",
  )
  expect sent_to(holy_well(text)) fails Refusal.needs_area
  expect sent_to(Written { ..holy_well(text), county: "Kery" }) fails Refusal.unknown_county
}

test "a name with no letter or digit is always refused" {
  written = Written { place: each("...", " ", "\u{307}"), text: "Co. Kerry", county: "Kerry" }
  expect locate(written) fails Refusal.unknown_place
}

test "any name with a letter or a digit is taken, if the note has a field" (name: Text) {
  place = name.first_bytes(198) + each(" a", " 7")
  list = sample.places()
  verdict =
    gather(list, Written { place, text: "{place}, Cork", county: "Kerry" }).verdict(list, [])
  expect verdict.areas().has("kerry") and verdict.areas().all(area => list.has_area(area))
}

// ## Taught spellings

test "a taught place has no advantage over near ones, but is certain if it's left alone" {
  taught: List<Id> = ["ballybeg-ventry"]
  expect locate(ballybeag("A well."), [], taught) == "spelling {all_four}"
  expect locate(ballybeag("Ballybeag, Ventry."), [], taught) == "named ventry"
  expect locate(ballybeag("Ballybeag, Co. Cork."), [], taught) == "spelling buttevant"
  expect locate(ballybeag("Beside Fahan."), [], taught) == "other_names ventry"
  expect locate(ballybeag("A well."), ["ballybeg-ventry"], taught) == "recent ventry"
}

test "several that are left are a tie only if the name is listed" {
  ballybegg = Written { place: "Ballybegg", text: "A well." }
  expect locate(ballybegg, [], ["ballybeg-buttevant"]) == "tie buttevant ventry"
  expect locate(ballybegg, ["cork"], ["ballybeg-buttevant"]) == "recent buttevant"
  expect locate(ballybegg, ["kerry"], ["ballybeg-buttevant"]) == "recent ventry"
  expect locate(holy_well("A well."), [], ["fahan", "springfield"]) == "spelling buttevant ventry"
}

test "a taught spelling never outweighs an area that counts, under any of its place's names" {
  expect locate(holy_well("A well."), [], ["fahan", "fahan", "gone", "kerry"]) == "only ventry"
  written = each(
    Written { ..holy_well("A well."), county: "Mayo" },
    holy_well("Tobar na Súl, Mayo."),
    holy_well("Fán, Mayo."),
  )
  expect locate(written, ["fahan"], ["fahan"]) == "conflict ventry"
}

// ## Being on site

fn on_site_in_ventry(written: Written, taught: [Id] = []) -> Text {
  locate(written, ["ballybeg-ventry"], taught, site: "ballybeg-ventry")
}

test "a site outweighs passing areas, other names and recent locations" {
  text = each(
    "A well.",
    "Told by a Down man.",
    "Ballybeg is in Cork.",
    "By Springfield.",
    "Ballybeg, Kerry.",
    "Ballybeg, Ventry.",
  )
  expect locate(ballybeg(text), ["muckross"], site: "ballybeg-ventry") == "on_site ventry"
}

test "a site never outweighs an area that counts" {
  (written, expected) = each(
    (ballybeg("Ballybeg, Cork."), "named buttevant"),
    (ballybeg("Born in Co. Down."), "named inishargy"),
    (Written { ..ballybeg(""), parish: "Killarney" }, "named killarney"),
    (Written { ..ballybeg(""), county: "Mayo" }, "conflict {all_four}"),
    (ballybeg("Near the border of Co. Cork and Co. Kerry."), "conflict buttevant killarney ventry"),
    (Written { place: "Ballybegg", text: "Ballybegg, Co. Cork." }, "conflict ventry"),
  )
  expect on_site_in_ventry(written) == expected
}

test "a site chooses among near places, and is certain only if the spelling is taught for it" {
  written = Written { place: "Ballybeag", text: "Beside Springfield." }
  expect on_site_in_ventry(written) == "spelling ventry"
  expect on_site_in_ventry(written, ["ballybeg-buttevant"]) == "spelling ventry"
  expect on_site_in_ventry(written, ["ballybeg-ventry"]) == "on_site ventry"
  expect on_site_in_ventry(Written { ..written, place: "Glebe" }, ["ballybeg-ventry"])
    == "on_site ventry"
}
