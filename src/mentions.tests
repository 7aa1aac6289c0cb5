import ./sample

fn about_ballybeg(text: Str) -> Mentions {
  list = sample.places()
  find(list, "Ballybeg", list.meanings("Ballybeg").places, text)
}

fn parish_of(ids: [Id]) -> Named { Named { kind: :parish, ids } }
fn county_of(ids: [Id]) -> Named { Named { kind: :county, ids } }

fn other_keys(text: Str) -> List<Text> { about_ballybeg(text).others.keys() }

test "a county is named by a marker or in an address" {
  text = each(
    "A well in Co. Kerry.",
    "a well in co kerry",
    "County: Kerry",
    "In Kerry county, a well.",
    "Tobar i gContae Chiarraí",
    "Ballybeg, Kerry",
    "Ballybeg (Kerry)",
    "Ballybeg in Kerry has a well.",
    "Tobar sa Bhaile Beag i gCiarraí",
    "Condae Chiarraí",
    "Conndae Ċiarraí",
  )
  expect about_ballybeg(text).named() == [county_of(["kerry"])]
  expect other_keys(text).is_empty()
}

test "a parish and a county can both be named" {
  text = each(
    "Parish of Ventry, Co. Kerry",
    "Ventry parish, Co. Kerry",
    "Paróiste Fionntrá, Contae Chiarraí",
    "Paróisde Fionntrá, Condae Chiarraí",
    "Townland: Ballybeg\nParish: Ventry\nCounty: Kerry",
    "Ballybeg, Ventry, Kerry",
    "Ballybeg in the parish of Ventry, Kerry",
  )
  expect about_ballybeg(text).named() == [parish_of(["ventry"]), county_of(["kerry"])]
}

test "an address has one parish and one county, in either order" {
  text = each(
    "Ballybeg, Ventry, Kerry, Cork people say",
    "Ballybeg, Co. Kerry, parish of Ventry, parish of Buttevant",
    "Ballybeg\nVentry\nKerry\nInformant from the parish of Buttevant, Co. Cork",
  )
  expect about_ballybeg(text).named() == [parish_of(["ventry"]), county_of(["kerry"])]
}

test "an address may follow any form of the Irish word for in" {
  link = each("i", "in", "sa", "san")
  expect about_ballybeg("Baile Beag {link} Dún atá sé. Co. Cork.").named() == [county_of(["down"])]
}

test "the end of a sentence keeps an area from being an address" {
  found = about_ballybeg("Ballybeg{each(".", ";", "!", "?")} Co. Kerry")
  expect found.in_addresses.is_empty() and found.elsewhere == [county_of(["kerry"])]
}

test "an area that's near the note's own place isn't always its address" {
  remark = each(
    "In Ballybeg Cork men were rare.",
    "At Ballybeg, the Cork road bends.",
    "He left Ballybeg. Cork, he said, was dearer.",
    "Ballybeg East, Co. Cork, has one too.",
  )
  expect about_ballybeg("Ballybeg, Co. Kerry. {remark}").named() == [county_of(["kerry"])]
}

test "an address goes on past a parish that isn't on the list" {
  parish = each("parish of Kilcrohane", "Kilcrohane parish")
  expect about_ballybeg("Ballybeg, {parish}, Kerry. Born in Ventry parish, Co. Cork.").named()
    == [parish_of([]), county_of(["kerry"])]
}

test "a name that a county and a parish share is the parish if a county follows" {
  listing = sample.file.replace(`["Ventry", `, `["Ventry", "Down", `)
  list = sample.places(listing)
  subject = list.meanings("Ballybeg").places
  expect find(list, "Ballybeg", subject, "Ballybeg, Down, Co. Kerry").named()
    == [parish_of(["ventry"]), county_of(["kerry"])]
  expect find(list, "Ballybeg", subject, "Ballybeg, Down").named() == [county_of(["down"])]
}

test "a place whose name begins with a marker isn't an address" {
  list = sample.places(sample.file.replace("Fahan", "County Bridge"))
  expect find(list, "Ballybeg", list.meanings("Ballybeg").places, "Ballybeg, County Bridge")
    .named()
    .is_empty()
}

test "a place that's repeated under its heading isn't taken for its parish" {
  list = sample.places()
  expect find(list, "Buttevant", ["buttevant-townland"], "Buttevant\nButtevant, Co. Cork").named()
    == [county_of(["cork"])]
}

test "a name in lower case is marked by the word after it" {
  text = each(
    "a well in kerry county",
    "a well in kerry County, by the sea",
    "ballybeg, kerry co.",
    "ballybeg, kerry county down by the river",
    "ballybeg, kerry county - Cork people say",
  )
  expect about_ballybeg(text).named() == [county_of(["kerry"])]
}

test "the word down isn't marked by a marker that belongs to something else" {
  text = each(
    "Ballybeg, down County Kerry way",
    "Ballybeg, down co. kerry way",
    "he went down county kerry.",
    "Co. Kerry. They pulled down County Council houses.",
    "Co. Kerry. It's by the closed down co-op.",
    "The wall fell down\nCounty: Kerry",
  )
  expect about_ballybeg(text).named() == [county_of(["kerry"])]
}

test "an address that isn't on the list needs no capital" {
  county = each("co galway", "galway county", "co. galway has a well", "county galway by the sea")
  expect about_ballybeg("ballybeg, {county}").named() == [county_of([])]
  parish = each("the parish of kilcrohane", "kilcrohane parish")
  expect about_ballybeg("ballybeg in {parish}").named() == [parish_of([])]
}

test "ordinary words after the note's own place aren't an address" {
  text = each(
    "Ballybeg, down-river from the mill",
    "Ballybeg, parish records say, had a well",
    "Buried at Ballybeg in the parish graveyard.",
    "Ballybeg\nCounty maps show a well",
    "Ballybeg in this parish",
    "BALLYBEG IN THIS PARISH",
    "Ballybeg in the next parish",
    "Ballybeg, on county maps",
    "Ballybeg co-op.",
    "They burned Ballybeg down.",
    "ballybeg east, cork",
  )
  expect about_ballybeg(text).named().is_empty()
}

test "the end of a longer name in lower case isn't the note's own place" {
  list = sample.places(sample.file.replace("Fahan", "Little Ballybeg"))
  expect find(list, "Ballybeg", list.meanings("Ballybeg").places, "little ballybeg, cork")
    .named()
    .is_empty()
}

test "a marker may be followed by an article" {
  expect about_ballybeg("Contae an Dúin").named() == [county_of(["down"])]
}

test "an area that's mentioned in passing isn't named" {
  text = each(
    "Told by a Cork man.",
    "He lived in Ballybeg. In Cork he was unknown.",
    "He left the county. Cork, he said, was dearer.",
    "The parish priest went to Cork.",
  )
  expect about_ballybeg(text).named().is_empty()
  expect other_keys(text) == ["cork"]
}

test "an area that isn't on the list still counts as named, but an institution doesn't" {
  expect about_ballybeg("Ballybeg, Co. Galway").named() == [county_of([])]
  expect about_ballybeg("In the parish of the Rower").named() == [parish_of([])]
  expect about_ballybeg("Co. Galway or Co. Kerry").named() == [county_of([]), county_of(["kerry"])]
  expect about_ballybeg("The Parish Priest told the County Council.").named().is_empty()
}

test "ordinary words aren't names" {
  expect other_keys("Down by the glebe, and down the road. Cork floats.").is_empty()
}

test "the longest name wins, but not across punctuation" {
  expect other_keys("Past Ballybeg East") == ["ballybeg east"]
  expect other_keys("Past Ballybeg. East of it, Knockroe's fort") == ["knockroe"]
}

test "the note's own place isn't another name, in any of its forms" {
  expect other_keys("Ballybeg, or An Baile Beag, once Ballybegg").is_empty()
}

test "the last word may run on, into a prefix that has no word after it" {
  text = "Ballybeg, {each("down", "west", "Co.", "parish of")} h-"
  expect about_ballybeg(text).named().is_empty()
}

test "any text can be read" (parts: List<u8>, noise: Text) {
  pieces = [
    "Ballybeg",
    "Co.",
    "parish",
    "of",
    "in",
    "an",
    "West",
    "Kerry",
    "Ventry",
    ",",
    ".",
    noise[..],
  ]
  named = about_ballybeg(parts.map(part => pieces[Int(part) % pieces.size]).join(" ")).named()
  expect named.flat_map(area => area.ids).count(id => id == "kerry") <= 1
}

// ## Names that are listed with their markers

fn named_on(list: Gazetteer, text: Str) -> List<Named> {
  find(list, "Ballybeg", list.meanings("Ballybeg").places, text).named()
}

test "a marked area is never lost because the list has names with markers" (parts: List<u8>) {
  pieces: List<Text> = [
    "Cork", "Kerry", "Down", "down", "Ventry", "Killarney", "County", "county", "Co.", "Parish",
    "parish", "of", "by", ",", ":", "-", "\n",
  ]
  text = parts.map(part => pieces[Int(part) % pieces.size]).join(" ")
  named = named_on(sample.with_every_marker(), text)
  expect about_ballybeg(text).named().all(area => area.ids.is_empty() or named.has(area))
}

test "a listed name doesn't take a marker that plainly belongs to what follows" {
  text = each(
    "Co. Kerry. It's by the closed down co-op.",
    "Informant from Cork\nCounty: Kerry",
    "Informant from Cork\nCounty - Galway",
    "Co. Cork Co. Kerry",
    "A well in Ventry Parish\nKillarney people come to it.",
    "A well in Killarney Parish.",
  )
  expect named_on(sample.with_every_marker(), text) == about_ballybeg(text).named()
}

test "a name that's listed with its marker leaves another marker to the area before it" {
  text = each("Cork: county county Kerry", "Mayo County County Kerry", "Mayo County Kerry Co.")
  expect named_on(sample.with_every_marker(), text).size == 2
}

test "a listed name that may be the word down is named, but overrides no other county" {
  text = each(
    "Ballybeg, down County Kerry way",
    "Ballybeg, down co. kerry way",
    "A well in down co. Informant born in Co. Kerry",
  )
  expect named_on(sample.with_every_marker(), text) == [county_of(["down"]), county_of(["kerry"])]
}

test "a listed name is a marked area only if it has a marker of its own kind, and more" {
  (name, other) = each(("Ventry", "Old County"), ("Kerry", "Old Parish"), ("Ventry", "Parish"))
  list = sample.places(sample.file.replace(name, other))
  expect named_on(list, "A well in {other}.").is_empty()
}

test "a name that's listed with its marker means what the list says, unless a longer one wins" {
  name = each("Ventry Parish", "Parish of Ventry")
  listing = sample.file.replace("Cill Airne", name).replace("Dún Chaoin", "Ventry Upper")
  list = sample.places(listing.replace("Fahan", "Ventry Parish Hall"))
  expect named_on(list, "A well in {name}.") == [parish_of(["killarney"])]
  expect named_on(list, "A well in the parish of Ventry Upper.") == [parish_of(["dunquin"])]
  expect named_on(list, "A well by Ventry Parish Hall.").is_empty()
}

// ## A name that isn't on the list

fn about(place: Str, text: Str) -> Mentions { find(sample.places(), place, [], text) }

test "the note's own name has an address, even if it isn't on the list" {
  (place, typed) = each(
    ("Tobar na Súl", "Tobar na Súl"),
    ("An Tobar", "at the tobar"),
    ("Tobar na Súl", "i dTobar-na-\nSul"),
    ("Tobar (Mason)", "Tobar (Mason)"),
    ("Tobar (Mason)", "Tobar Mason"),
    ("Baile na hAbha", "BAILE NA HABHA"),
    ("BAILE NA HABHA", "Baile na hAbha"),
    ("Well of the Seven Old Daughters", "Well of the Seven Old Daughters"),
    ("Ventry", "Ventry"),
  )
  expect about(place, "{typed}, Kerry. Born in Co. Cork.").named() == [county_of(["kerry"])]
}

test "only the whole of that name has an address" {
  text = each("Tobar", "Súl", "Tobar na Súil", "Tobar, na Súl", "Ballybeg")
  expect about("Tobar na Súl", "{text}, Kerry.").named().is_empty()
  expect about("Baile", "Baile Beag, Kerry.").named().is_empty()
}

test "the words of that name aren't other names, or areas that are missing from the list" {
  place = each("Cork Hill", "Fahan Well", "Old County Road", "Parish Field")
  found = about(place, "By {place}\n{place} is dry.")
  expect found.named().is_empty() and found.others.is_empty()
}

test "a listed area that's marked inside that name still counts" {
  place = each("Tobar na Súl, Co. Kerry", "Kerry County Well")
  expect about(place, "{place}. A well.").named() == [county_of(["kerry"])]
}

test "a listed name is read only as the list has it, however the note's place is punctuated" {
  list = sample.places()
  subject = list.meanings("Baile, Beag").places
  expect find(list, "Baile, Beag", subject, "Baile, Beag, Kerry.").named().is_empty()
}

test "a text means the same whether or not the list has the note's own name" (parts: List<u8>) {
  pieces: List<Text> = [
    "#", "#,", "Co.", "parish", "of", "in", "West", "Kerry", "Ventry", "Muckross", ",", ".", "\n",
  ]
  text = parts.map(part => pieces[Int(part) % pieces.size]).join(" ")
  place = each("Tobar", "Tobar na Súl Mór Thuaidh", "Kerry Head", "County Bridge")
  list = sample.places(sample.file.replace("Fahan", place))
  expect about(place, text.replace("#", place))
    == find(list, place, ["fahan"], text.replace("#", place))
}
