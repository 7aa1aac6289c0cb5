import sim
import unicode
import ./gazetteer { ListedPlace, Listing }
import ./locating { all_four, ballybeg, from_cork, kerry_tie, locate }
import ./sample

test "with nothing to go on, every namesake ties" {
  expect locate(ballybeg("A holy well.")) == "tie {all_four}"
  expect locate(Written { place: "ballybegg", text: "" }) == "only ventry"
}

test "the nearer name wins" {
  expect locate(ballybeg("Beside Knockroe.")) == "other_names ventry"
  expect locate(ballybeg("In aice leis an gCnoc Rua.")) == "other_names ventry"
  expect locate(ballybeg("Between Knockroe and Springfield.")) == "other_names buttevant"
  expect locate(ballybeg("Seen from Fahan.")) == "other_names ventry"
  expect locate(ballybeg("Seen from Coumeenoole.")) == "tie killarney ventry"
}

test "a name counts once, however often and in whichever language it's given" {
  expect locate(ballybeg("Muckross (Mucros), Muckross, and Springfield."))
    == "tie buttevant killarney"
}

test "a name that's found in several counties doesn't point to one" {
  expect locate(ballybeg("Past the Glebe.")) == "tie {all_four}"
}

test "an area that's mentioned in passing outweighs neighbors, unless it has no such place" {
  expect locate(ballybeg("It lies in Cork, near Muckross.")) == "other_names buttevant"
  expect locate(ballybeg("It lies in Buttevant, near Muckross.")) == "other_names buttevant"
  expect locate(ballybeg("A Mayo man saw it from Muckross.")) == "other_names killarney"
}

test "a passing name isn't taken for a parish if a place outside it has that name too" {
  listing = sample.file.replace(`"Binghamstown"`, `"Ventry"`)
  list = sample.places(listing)
  text = "Seen from Ventry and Springfield."
  expect gather(list, ballybeg(text)).verdict(list, []).places.map(place => place.id)
    == ["ballybeg-buttevant"]
  expect locate(ballybeg(text)) == "other_names ventry"
}

test "a named area outweighs every neighbor and every visit" {
  context = "By Muckross, Knockroe and Fahan, said a Kerry man."
  written = each(
    Written { ..ballybeg(context), county: "Corcaigh" },
    Written { ..ballybeg(context), parish: "Cill na Mallach" },
    ballybeg("{context} Co. Cork."),
    ballybeg("Ballybeg, Buttevant. {context}"),
  )
  expect locate(written, ["ballybeg-ventry"]) == "named buttevant"
}

test "context chooses within a named county" {
  expect locate(ballybeg("Co. Kerry"), ["springfield"]) == "tie killarney ventry"
  expect locate(ballybeg("Co. Kerry, by Springfield and Fahan")) == "other_names ventry"
}

test "a field overrides the text" {
  expect locate(Written { ..ballybeg("He was born in Co. Cork."), county: "Down" })
    == "named inishargy"
}

test "context can't settle a note whose named area has no such place" {
  expect locate(ballybeg("Ballybeg, Mayo, by Muckross"), ["muckross"]) == "conflict {all_four}"
  expect locate(ballybeg("Co. Galway, by Muckross"), ["muckross"]) == "conflict {all_four}"
  expect locate(ballybeg("Parish of Dunquin, Co. Kerry, by Fahan")) == "conflict killarney ventry"
}

test "the latest location counts most, and earlier ones break its ties" {
  well = ballybeg("A holy well.")
  expect locate(well, ["down", "ballybeg-ventry", "ballybeg-ventry"]) == "recent inishargy"
  expect locate(well, ["dunquin"]) == "tie killarney ventry"
  expect locate(well, ["dunquin", "springfield", "killarney"]) == "recent killarney"
  expect locate(well, ["binghamstown", "no-longer-listed", "cork"]) == "recent buttevant"
  expect locate(ballybeg("Beside Muckross."), ["ballybeg-ventry"]) == "other_names killarney"
}

test "a note is refused if it has nowhere to go, or a field that isn't on the list" {
  expect locate(Written { place: "Atlantis", text: "" }) fails NeedsArea {}
  expect locate(Written { place: "Kerry", text: "" }) fails NeedsArea {}
  expect locate(Written { ..ballybeg(""), parish: "Kerry" }) fails Refusal.unknown_parish
  expect locate(Written { ..ballybeg(""), county: "Kery" }) fails Refusal.unknown_county
}

test "a field may have a marker of its own kind" {
  county =
    each("Co. Down", "co down", "County: Down", "Contae an Dúin", "An Dún county", "Down Co.")
  expect locate(Written { ..ballybeg("Born in Co. Cork."), county }) == "named inishargy"
  parish = each("Ventry parish", "the parish of Ventry", "Paróiste Fionntrá", "Ventry (parish)")
  expect locate(Written { ..ballybeg(""), parish }) == "named ventry"
}

test "a field is refused if it has the other kind's marker, a misspelling or any other word" {
  field = each("Co. Kery", "Ventrey parish", "Co. Ventry", "Kerry parish", "Co.", "parish of", "?")
  expect locate(Written { ..ballybeg(""), county: field }) fails Refusal.unknown_county
  expect locate(Written { ..ballybeg(""), parish: field }) fails Refusal.unknown_parish
  county = each("Ventry parish", "Co. Kerry, Co. Cork", "Co. West Kerry", "not Co. Kerry")
  expect locate(Written { ..ballybeg(""), county }) fails Refusal.unknown_county
}

test "a field that's a listed name as it stands keeps its marker" {
  list = sample.places(sample.file.replace("Cill Airne", "Ventry Parish"))
  verdict = gather(list, Written { ..ballybeg(""), parish: "Ventry parish" }).verdict(list, [])
  expect verdict.places.map(place => place.id) == ["ballybeg-killarney"]
}

// ## What the text says, against a collector who has just been in Cork

test "an address overrides the areas that are named elsewhere, and a field overrides it" {
  born_in_cork = "Ballybeg, Co. Kerry. Informant born in Co. Cork."
  expect from_cork(born_in_cork) == kerry_tie
  expect locate(Written { ..ballybeg(born_in_cork), county: "Down" }, ["ballybeg-buttevant"])
    == "named inishargy"
  expect from_cork(
    "Ballybeg in the parish of Ventry. The informant is from the parish of Buttevant."
  ) == "named ventry"
}

test "an address overrides even if its area has no such place, or isn't on the list" {
  county = each("Mayo", "Galway")
  expect from_cork("Informant born in Co. Cork. Ballybeg, Co. {county}.") == "conflict {all_four}"
}

test "with several addresses, the place has to be in all of them" {
  expect from_cork("Ballybeg, Ventry, Kerry, or else Ballybeg, Co. Down. Born in Co. Cork.")
    == "conflict inishargy killarney ventry"
  expect from_cork("Ballybeg, Ventry, or else Ballybeg, Co. Cork.") == "conflict buttevant ventry"
  expect from_cork("Ballybeg, Ventry, Cork. Ballybeg, Buttevant, Kerry.")
    == "conflict buttevant killarney ventry"
  expect locate(Written { ..ballybeg("Ballybeg, Ventry. Ballybeg, Co. Down."), county: "Down" })
    == "conflict inishargy ventry"
}

test "an address, or a name before a marker, counts in any case" {
  expect from_cork("ballybeg, kerry") == kerry_tie
  expect from_cork("ballybeg, ventry parish") == "named ventry"
  expect from_cork("a well in ventry parish") == "named ventry"
  expect from_cork("ballybeg, co. galway. informant born in co. cork") == "conflict {all_four}"
}

test "an unmarked word in lower case isn't an address if it runs on" {
  expect from_cork("Ballybeg, down by the river, beside Springfield.") == "other_names buttevant"
}

test "a county that heads a note is mentioned in passing" {
  expect from_cork("Kerry: a holy well.") == kerry_tie
  expect from_cork("Kerry\nA holy well.") == kerry_tie
  expect from_cork("Kerry - a holy well.") == kerry_tie
  expect from_cork("Down by the well.") == "recent buttevant"
}

test "the word I isn't an area that's missing from the list" {
  expect from_cork("By Springfield. In this parish I was told of a well.")
    == "other_names buttevant"
  expect from_cork("By Springfield, Co. Galway.") == "conflict {all_four}"
}

// ## Several areas

const border_conflict = "conflict buttevant killarney ventry"

test "areas that disagree are a conflict, wherever the collector has been" {
  text = each(
    "Ballybeg townland, Co. Kerry. Born in Co. Cork.",
    "A well near the border of Co. Cork and Co. Kerry.",
    "Ballybeg, Co. Kerry, not Ballybeg, Co. Cork.",
  )
  expect from_cork(text) == border_conflict
}

test "an area that has no such place, or isn't on the list, disagrees with one that has" {
  expect from_cork("A well in Co. {each("Galway", "Mayo")}. Born in Co. Cork.")
    == "conflict buttevant"
}

test "a field overrides addresses that disagree" {
  written = Written { ..ballybeg("Ballybeg, Co. Kerry, not Ballybeg, Co. Cork."), county: "Kerry" }
  expect locate(written, ["ballybeg-buttevant"]) == kerry_tie
}

test "a county doesn't widen a parish, or excuse two that disagree" {
  recent: List<Id> = ["ballybeg-killarney"]
  expect locate(ballybeg("Ballybeg, Ventry. There is no finer Ballybeg in Kerry."), recent)
    == "named ventry"
  expect locate(
    ballybeg("Ballybeg, Co. Kerry. In Ventry parish. Born in Killarney parish."),
    recent,
  ) == "conflict killarney ventry"
}

test "areas that agree settle a note, and one that's mentioned in passing can't disagree" {
  expect from_cork("A well in Ventry parish, Co. Kerry, or Contae Chiarraí. Told by a Cork man.")
    == "named ventry"
  expect from_cork("Ballybeg, Ventry. Informant born in Co. Cork.") == "conflict buttevant ventry"
}

test "a label doesn't disagree with the marked area that follows it" {
  expect from_cork("A well.\nCounty: {each("Co.", "County", "Contae")} Kerry") == kerry_tie
  expect from_cork("A well.\nParish: Parish of Ventry") == "named ventry"
  expect from_cork("A well in Co. Kerry.\nCounty: Co. Galway") == "conflict killarney ventry"
}

// ## Near spellings

fn ballybeag(text: Str) -> Written { Written { place: "Ballybeag", text } }

test "a near spelling is doubtful, and being nearer counts for nothing" {
  place = each("Ballybeag", "Bally beg", "Bailebeag", "Baile Bhig", "Ballybeggs")
  expect locate(Written { place, text: "A well." }) == "spelling {all_four}"
  expect locate(Written { place: "Coumenole", text: "A well." }) == "spelling dunquin"
}

test "a short name has to be nearer" {
  expect locate(Written { place: each("Globe", "Globes"), text: "A well." })
    == "spelling dunquin kilmore"
  far = Written { place: each("Globs", "Ballybough"), text: "A well." }
  expect locate(far) fails NeedsArea {}
}

test "the five steps choose among near places, and even one that's left is doubtful" {
  address = "{each("Ballybeag", "Ballybeg", "Baile Beag")}, Kerry. Born in Co. Cork."
  expect locate(ballybeag(address), ["ballybeg-buttevant"]) == "spelling killarney ventry"
  expect locate(ballybeag("Told by a Down man.")) == "spelling inishargy"
  expect locate(ballybeag("Beside Springfield.")) == "spelling buttevant"
  expect locate(ballybeag("A well."), ["ballybeg-killarney"]) == "spelling killarney"
}

test "a near spelling never outweighs an area that counts" {
  expect locate(Written { ..ballybeag("A well."), county: "Co. Mayo" }) == "conflict {all_four}"
  expect locate(Written { place: "Coumenole", text: "Coumenole, Cork." }) == "conflict dunquin"
}

// ## No candidate

fn holy_well(text: Str) -> Written { Written { place: "Tobar na Súl", text } }

// Returns the areas that an unlisted note goes to, from a collector who has just been in Down.
fn sent_to(written: Written) -> Text {
  list = sample.places()
  verdict = gather(list, written).verdict(list, ["ballybeg-inishargy"])
  expect verdict.reason is :unlisted and verdict.places.is_empty()
  verdict.areas().sorted().join(" ")
}

test "a note with no candidate goes to each listed area that counts, and each parish's county" {
  expect sent_to(holy_well("Tobar na Súl, Ventry. A holy well.")) == "kerry ventry"
  expect sent_to(Written { ..holy_well("A well."), parish: "Ventry parish" }) == "kerry ventry"
  expect sent_to(holy_well("Tobar na Súl, Kerry. Born in Co. Cork, near Binghamstown.")) == "kerry"
  expect sent_to(Written { ..holy_well("Tobar na Súl, Kerry."), county: "Mayo" }) == "mayo"
  expect sent_to(holy_well("In Co. Galway, Co. Cork or Kilmore parish.")) == "cork kilmore mayo"
}

test "a note with no candidate is refused unless a listed area counts in it" {
  text = each(
    "A well.",
    "A well in Kerry.",
    "A well in Co. Galway.",
    "Tobar na Súl, Co. Galway. Born in Co. Cork.",
    "Beside Fahan.",
  )
  expect sent_to(holy_well(text)) fails NeedsArea {}
  expect sent_to(Written { ..holy_well(text), county: "Kery" }) fails Refusal.unknown_county
}

test "a name with no letter or digit is always refused" {
  written = Written { place: each("...", " ", "\u{307}"), text: "Co. Kerry", county: "Kerry" }
  expect locate(written) fails Refusal.unknown_place
}

test "any name with a letter or a digit is taken, if the note has a field" (name: Text) {
  place = name.first_bytes(198) + each(" a", " 7")
  list = sample.places()
  verdict =
    gather(list, Written { place, text: "{place}, Cork", county: "Kerry" }).verdict(list, [])
  expect verdict.areas().has("kerry") and verdict.areas().all(area => list.has_area(area))
}

// ## Taught spellings

test "a taught place has no advantage over near ones, but is certain if it's left alone" {
  taught: List<Id> = ["ballybeg-ventry"]
  expect locate(ballybeag("A well."), [], taught) == "spelling {all_four}"
  expect locate(ballybeag("Ballybeag, Ventry."), [], taught) == "named ventry"
  expect locate(ballybeag("Ballybeag, Co. Cork."), [], taught) == "spelling buttevant"
  expect locate(ballybeag("Beside Fahan."), [], taught) == "other_names ventry"
  expect locate(ballybeag("A well."), ["ballybeg-ventry"], taught) == "recent ventry"
}

test "several that are left are a tie only if the name is listed" {
  ballybegg = Written { place: "Ballybegg", text: "A well." }
  expect locate(ballybegg, [], ["ballybeg-buttevant"]) == "tie buttevant ventry"
  expect locate(ballybegg, ["cork"], ["ballybeg-buttevant"]) == "recent buttevant"
  expect locate(ballybegg, ["kerry"], ["ballybeg-buttevant"]) == "recent ventry"
  expect locate(holy_well("A well."), [], ["fahan", "springfield"]) == "spelling buttevant ventry"
}

test "a taught spelling never outweighs an area that counts, under any of its place's names" {
  expect locate(holy_well("A well."), [], ["fahan", "fahan", "gone", "kerry"]) == "only ventry"
  written = each(
    Written { ..holy_well("A well."), county: "Mayo" },
    holy_well("Tobar na Súl, Mayo."),
    holy_well("Fán, Mayo."),
  )
  expect locate(written, ["fahan"], ["fahan"]) == "conflict ventry"
}

// ## Drawn notes

// The id of an area of the sample list, its names, and the parishes of its Ballybegs.
table Home  | names: List<Text>                | is_county: Bool | ballybegs: Text {
  cork      | ["Cork", "Corcaigh"]             | true            | "buttevant"
  down      | ["Down", "An Dún"]               | true            | "inishargy"
  kerry     | ["Kerry", "Ciarraí"]             | true            | "killarney ventry"
  mayo      | ["Mayo", "Maigh Eo"]             | true            | ""
  buttevant | ["Buttevant", "Cill na Mallach"] | false           | "buttevant"
  killarney | ["Killarney", "Cill Airne"]      | false           | "killarney"
  ventry    | ["Ventry", "Fionntrá"]           | false           | "ventry"
  dunquin   | ["Dunquin", "Dún Chaoin"]        | false           | ""
}

fn pick(choices: [Text]) -> Text { sim.one_of(choices) }

fn Home.marked(self) -> Text {
  name = pick(@names)
  if @is_county {
    pick(["Co. {name}", "County {name}", "the county of {name}", "{name} county", "Contae {name}"])
  } else {
    pick(["the parish of {name}", "Parish: {name}", "{name} parish", "Paróiste {name}"])
  }
}

fn Home.address(self) -> Text {
  place = pick(["Ballybeg", "A well at Ballybeg", "An Baile Beag"])
  link = pick([", ", " in ", ", in ", " (", " ", " - ", ": ", "\n", ",\r\n"])
  "{place}{link}{pick([@marked(), pick(@names)])}"
}

// Something else that a note might say about an area.
fn Home.remark(self) -> Text {
  pick([
    "Informant born in {@marked()}",
    "{@marked()} has one too",
    "{pick(@names)} people came",
    "Seen from Springfield, Muckross and Fahan by a {pick(@names)} man",
  ])
}

// Puts `address` among remarks about `others`.
fn note_around(address: Str, others: [Home]) -> Text {
  var text: Text = address
  for other in others {
    gap = pick([". ", "; ", ", ", "\n"])
    text = pick(["{text}{gap}{other.remark()}", "{other.remark()}{gap}{text}"])
  }

  text
}

type Homes = List<Home> where it.size <= 4

// Each drawn case is written in this many ways.
const wordings = 20

// Returns the texts that, with `home` as their address, miss it or are placed outside it.
fn misplaced(texts: [Text], home: Home, others: Homes, visits: Homes) -> List<Text> {
  list = sample.places()

  // Only an area of the other kind can contradict an address.
  may_clash = others.any(other => other.is_county != home.is_county)
  texts.filter(text => {
    verdict = gather(list, ballybeg(text)).verdict(list, visits.map(visit => "{visit.name}"))
    is_right = if verdict.reason is :conflict {
      may_clash or home.ballybegs.is_empty()
    } else {
      verdict.places.all(place => home.ballybegs.contains(place.parish.id))
    }

    not (is_right and verdict.areas().has(home.name))
  })
}

test "a note reaches its one address, and is never settled anywhere else" (
  home: Home,
  others: Homes,
  visits: Homes,
) {
  texts = List.filled_by(wordings, _ => note_around(home.address(), others))
  expect misplaced(texts, home, others, visits).join(" | ") == ""
}

test "an address holds in lower case and in capitals too" (
  home: Home,
  others: Homes,
  visits: Homes,
) {
  texts = List.filled_by(wordings, _ => {
    text = note_around(home.address(), others)
    pick([unicode.lower(text), unicode.upper(text)])
  })

  expect misplaced(texts, home, others, visits).join(" | ") == ""
}

test "a marked area gives the same in any case" (home: Home) {
  text = "A well in {home.marked()}{pick(["", ".", " by the sea"])}"
  expect from_cork(each(unicode.lower(text), unicode.upper(text))) == from_cork(text)
}

// A name for this area that has a marker in it. It may be built on none of its other names.
fn Home.name_with_marker(self) -> Text {
  form = if @is_county {
    pick([
      "Co. #", "County of #", "Contae na #", "# County", "# Co.", "# (County)", "# County East",
    ])
  } else {
    pick(["Parish of #", "Paróiste #", "# Parish", "The # Parish", "# (Parish)", "# Parish East"])
  }

  form.replace("#", pick(@names + ["Queen's", "Gaillimhe Móire", "West Mayo"]))
}

test "a marked area is told, and its note settled nowhere else, whichever listed name it's given" (
  home: Home,
  others: Homes,
  visits: Homes,
) {
  name = home.name_with_marker()
  var listing = sample.listing()
  for edit county in listing.counties {
    if county.id == home.name { county.names.push(name) }
  }

  for edit parish in listing.parishes {
    if parish.id == home.name { parish.names.push(name) }
  }

  list = Gazetteer(listing)

  texts = List.filled_by(wordings, _ => {
    marked = pick([name, unicode.lower(name), unicode.upper(name), home.marked()])
    text = pick(["A well in {marked}", "A well in {marked} is dry", "Ballybeg, {marked}"])
    "{text}. {others.map(other => other.remark()).join(". ")}"
  })

  site = sim.one_of(list.meanings("Ballybeg").places)
  missed = texts.filter(text => {
    verdict = gather(list, ballybeg(text)).verdict(list, visits.map(at => "{at.name}"), site)
    is_inside = verdict.places.all(place => home.ballybegs.contains(place.parish.id))
    not (verdict.areas().has(home.name) and (is_inside or verdict.reason is :conflict))
  })

  expect missed.join(" | ") == ""
}

test "a note is offered where its addresses agree, or else to each of them" (homes: Homes) {
  in_all = all_four.words().filter(parish => homes.all(home => home.ballybegs.contains(parish)))
  in_any = all_four.words().filter(parish => homes.any(home => home.ballybegs.contains(parish)))
  expected = if in_all.is_empty() { in_any } else { in_all }
  outcome = locate(ballybeg(homes.map(home => home.address()).join(". ")))
  (reason, places) = outcome.cut(' ')
  expect (reason == "conflict") == in_all.is_empty()
  expect places == if expected.is_empty() { all_four } else { expected.join(" ") }
}

test "an area that stands by itself outweighs wherever the collector has been" (
  home: Home,
  visits: Homes,
) {
  before = pick(["", "Notebook 4. ", "Notebook 4\n"])
  after = pick([": ", " : ", ":\n", "\n", "\r\n", " \n\n", "\r", "\u{2028}", ". ", ", "])
  text = "{before}{pick(home.names)}{after}{pick(["a", "A"])} holy well."
  places = locate(ballybeg(text), visits.map(visit => "{visit.name}")).words().list()[1..]
  expect home.ballybegs.is_empty() or places.all(parish => home.ballybegs.contains(parish))
}

test "a note means the same in the first person as in the third" {
  lead = each("In this", "Ballybeg, in this", "At Ballybeg, in the", "In Ventry", "in ventry")
  marker = each("parish", "Parish", "county", "County")
  (first, third) = each((" I was", " he was"), (" I'm", " he's"), ("\nI was", "\nhe was"))
  expect from_cork("By Springfield. {lead} {marker}{first} told of a well.")
    == from_cork("By Springfield. {lead} {marker}{third} told of a well.")
}

// Adds places to Kerry whose English and Irish forms are drawn apart, so that two may share just
// one. Some are called after a parish.
fn draw_listing() -> (Listing, List<ListedPlace>) {
  added = List.filled_by(5, n => ListedPlace {
    id: "t{n}",
    names: [pick(["Newtown", "Milltown", "Ventry"]), pick(["Baile Nua", "Baile Úr", "Fionntrá"])],
    parish: pick(["ventry", "killarney", "dunquin"]),
    neighbors: [pick(["ballybeg-ventry", "ballybeg-killarney", "fahan", "muckross"])],
  })

  var listing = sample.listing()
  listing.places.extend(added)
  (listing, added)
}

fn points_for(list: Gazetteer, text: Str) -> List<Int> {
  gather(list, ballybeg(text)).candidates.map(candidate => candidate.support.nearby)
}

test "both forms of a nearby place's name score what the better one does alone" (_seed: Int) {
  (listing, added) = draw_listing()
  list = Gazetteer(listing)
  for place in added {
    [english, irish] = place.names else panic("each has two")
    (first, second) = (points_for(list, "By {english}"), points_for(list, "By {irish}"))
    better = List.filled_by(first.size, at => max(first[at], second[at]))
    expect points_for(list, "By {english} ({irish})") == better
    expect points_for(list, "By {irish}, or {english}") == better
  }
}

// ## Being on site

fn on_site_in_ventry(written: Written, taught: [Id] = []) -> Text {
  locate(written, ["ballybeg-ventry"], taught, site: "ballybeg-ventry")
}

test "a site outweighs passing areas, other names and recent locations" {
  text = each(
    "A well.",
    "Told by a Down man.",
    "Ballybeg is in Cork.",
    "By Springfield.",
    "Ballybeg, Kerry.",
    "Ballybeg, Ventry.",
  )
  expect locate(ballybeg(text), ["muckross"], site: "ballybeg-ventry") == "on_site ventry"
}

test "a site never outweighs an area that counts" {
  (written, expected) = each(
    (ballybeg("Ballybeg, Cork."), "named buttevant"),
    (ballybeg("Born in Co. Down."), "named inishargy"),
    (Written { ..ballybeg(""), parish: "Killarney" }, "named killarney"),
    (Written { ..ballybeg(""), county: "Mayo" }, "conflict {all_four}"),
    (ballybeg("Near the border of Co. Cork and Co. Kerry."), "conflict buttevant killarney ventry"),
    (Written { place: "Ballybegg", text: "Ballybegg, Co. Cork." }, "conflict ventry"),
  )
  expect on_site_in_ventry(written) == expected
}

test "a site chooses among near places, and is certain only if the spelling is taught for it" {
  written = Written { place: "Ballybeag", text: "Beside Springfield." }
  expect on_site_in_ventry(written) == "spelling ventry"
  expect on_site_in_ventry(written, ["ballybeg-buttevant"]) == "spelling ventry"
  expect on_site_in_ventry(written, ["ballybeg-ventry"]) == "on_site ventry"
  expect on_site_in_ventry(Written { ..written, place: "Glebe" }, ["ballybeg-ventry"])
    == "on_site ventry"
}
