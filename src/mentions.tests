// The tests of each rule of reading are beside its part, in mentions/. This file has the helpers
// that they share, and the tests of reading as a whole.
import sim
import unicode
import ./sample

// ## Helpers

fn about_ballybeg(text: Str) -> Mentions {
  list = sample.places()
  find(list, "Ballybeg", list.meanings("Ballybeg").places, text)
}

fn about(place: Str, text: Str) -> Mentions { find(sample.places(), place, [], text) }

fn named_on(list: Gazetteer, text: Str) -> List<Named> {
  find(list, "Ballybeg", list.meanings("Ballybeg").places, text).named()
}

fn parish_of(ids: [Id]) -> Named { Named { kind: :parish, ids } }
fn county_of(ids: [Id]) -> Named { Named { kind: :county, ids } }

fn other_keys(text: Str) -> List<Text> { about_ballybeg(text).others.keys() }

fn in_each_case(text: Str) -> List<Text> { [text, unicode.lower(text), unicode.upper(text)] }

fn any_punctuation() -> Text {
  each(", ", " (", "/", ". ", "; ", ": ", " - ", " – ", "—", " & ", " [", "” ", "… ")
}

// ## Drawn notes

// The id of an area of the sample list, its names, and the parishes of its Ballybegs.
table Home  | names: List<Text>                | is_county: Bool | ballybegs: Text {
  cork      | ["Cork", "Corcaigh"]             | true            | "buttevant"
  down      | ["Down", "An Dún"]               | true            | "inishargy"
  kerry     | ["Kerry", "Ciarraí"]             | true            | "killarney ventry"
  mayo      | ["Mayo", "Maigh Eo"]             | true            | ""
  buttevant | ["Buttevant", "Cill na Mallach"] | false           | "buttevant"
  killarney | ["Killarney", "Cill Airne"]      | false           | "killarney"
  ventry    | ["Ventry", "Fionntrá"]           | false           | "ventry"
  dunquin   | ["Dunquin", "Dún Chaoin"]        | false           | ""
}

type Homes = List<Home> where it.size <= 4

// Each drawn case is written in this many ways.
const wordings = 20

fn pick(choices: [Text]) -> Text { sim.one_of(choices) }

fn Home.marked(self) -> Text {
  name = pick(@names)
  if @is_county {
    pick(["Co. {name}", "County {name}", "the county of {name}", "{name} county", "Contae {name}"])
  } else {
    pick(["the parish of {name}", "Parish: {name}", "{name} parish", "Paróiste {name}"])
  }
}

// Something else that a note might say about an area.
fn Home.remark(self) -> Text {
  pick([
    "Informant born in {@marked()}",
    "{@marked()} has one too",
    "{pick(@names)} people came",
    "Seen from Springfield, Muckross and Fahan by a {pick(@names)} man",
  ])
}

// ## Any text

test "a county is named by a marker or in an address" {
  text = each(
    "A well in Co. Kerry.",
    "a well in co kerry",
    "County: Kerry",
    "In Kerry county, a well.",
    "Tobar i gContae Chiarraí",
    "Ballybeg, Kerry",
    "Ballybeg (Kerry)",
    "Ballybeg in Kerry has a well.",
    "Tobar sa Bhaile Beag i gCiarraí",
    "Condae Chiarraí",
    "Conndae Ċiarraí",
  )
  expect about_ballybeg(text).named() == [county_of(["kerry"])]
  expect other_keys(text).is_empty()
}

test "a parish and a county can both be named" {
  text = each(
    "Parish of Ventry, Co. Kerry",
    "Ventry parish, Co. Kerry",
    "Paróiste Fionntrá, Contae Chiarraí",
    "Paróisde Fionntrá, Condae Chiarraí",
    "Townland: Ballybeg\nParish: Ventry\nCounty: Kerry",
    "Ballybeg, Ventry, Kerry",
    "Ballybeg in the parish of Ventry, Kerry",
  )
  expect about_ballybeg(text).named() == [parish_of(["ventry"]), county_of(["kerry"])]
}

test "the last word may run on, into a prefix that has no word after it" {
  text = "Ballybeg, {each("down", "west", "Co.", "parish of")} h-"
  expect about_ballybeg(text).named().is_empty()
}

test "any text can be read" (parts: List<u8>, noise: Text) {
  pieces = [
    "Ballybeg",
    "Co.",
    "parish",
    "of",
    "in",
    "an",
    "West",
    "Kerry",
    "Ventry",
    ",",
    ".",
    noise[..],
  ]
  named = about_ballybeg(parts.map(part => pieces[Int(part) % pieces.size]).join(" ")).named()
  expect named.flat_map(area => area.ids).count(id => id == "kerry") <= 1
}
