// Reads notes against lists with awkward names, from a collector who has just been in Cork.
import sim
import unicode
import ./evidence
import ./locating { all_four, ballybeg, from_cork, kerry_tie, locate }
import ./notes { Written }
import ./places { Id }
import ./sample

// ## Punctuation

test "the start of a new phrase isn't the end of a longer name" {
  text = each(
    "Ballybeg: east of the church there's a well.",
    "Ballybeg - east of the church there's a well.",
    "Ballybeg\nEast of the church there's a well.",
  )
  expect from_cork(text) == "recent buttevant"

  list = sample.with_alias("Coumeenoole", "Kerry Head")
  expect from_cork("Ballybeg, Kerry\nHead of the glen. Born in Co. Cork.", list) == kerry_tie
}

test "a name is read with the punctuation that the list gives it" {
  text = "Ballybeg (Mason), Co. Kerry. Informant born in Co. Cork."
  expect locate(
    Written { place: "Ballybeg (Mason)", text },
    ["ballybeg-buttevant"],
    list: sample.with_alias("Ballybeg", "Ballybeg (Mason)"),
  ) == kerry_tie
  expect from_cork(
    "Ballybeg, St. Mary's, Dingle",
    sample.with_alias("Ventry", "St. Mary's, Dingle"),
  ) == "named ventry"
}

fn any_punctuation() -> Text {
  each(", ", " (", "/", ". ", "; ", ": ", " - ", " – ", "—", " & ", " [", "” ", "… ")
}

// Each note has a # in place of the name, and depends on that name being read.
fn any_use_of_a_name() -> (Text, Text) {
  each(
    ("Ballybeg", "#, Co. Kerry. Informant born in Co. Cork."),
    ("Ventry", "Ballybeg, #. Informant from the parish of Buttevant."),
    ("Ventry", "A well in the parish of #."),
    ("Kerry", "Ballybeg in #, near Springfield."),
    ("Muckross", "Seen from #."),
  )
}

test "a listed name means the same whatever punctuation it has" {
  (name, note) = any_use_of_a_name()
  other = "Old Quarter{any_punctuation()}Mason"
  expect from_cork(note.replace("#", other), sample.with_alias(name, other))
    == from_cork(note.replace("#", name))
}

test "a listed name means the same when it's hyphenated or wrapped" {
  (name, note) = any_use_of_a_name()
  typed = each("St. John's Mason", "St John’s-Mason", "St John's\nMason", "St John's-\r\nMason")
  expect from_cork(note.replace("#", typed), sample.with_alias(name, "St John's Mason"))
    == from_cork(note.replace("#", name))
}

test "a longer name on the list changes nothing for a note that has a break in the middle of it" {
  (name, note) = any_use_of_a_name()
  gap = if each(true, false) { any_punctuation() } else { each("\n", "\r\n\r\n", "\n- ") }
  text = note.replace("#", "{name}{gap}Upper fields")
  expect from_cork(text, sample.with_alias("Binghamstown", "{name} Upper")) == from_cork(text)
}

test "an address is read even if the list has it as part of a name" {
  name = "Ballybeg{each(", ", " (", " - ", ": ", "\n")}Ventry"
  expect from_cork(name, sample.with_alias(each("Ballybeg", "Binghamstown"), name))
    == "named ventry"
}

test "a parish and a county are read even if the list has them as another place's name" {
  name = "Ventry{each(", ", " (", " - ", ": ", "\n")}Kerry"
  expect from_cork("Ballybeg, {name}", sample.with_alias("Binghamstown", name)) == "named ventry"
}

// ## Markers

test "a marker doesn't take the name on the line above it, or the note's place below it" {
  expect from_cork("Informant from Cork\nCounty: Galway").starts_with("conflict")

  // Many a townland has given its name to a parish.
  list = sample.with_alias("Killarney", "Ballybeg")
  expect from_cork("Townland: Ballybeg\nParish: Ventrey", list).starts_with("conflict")
  expect from_cork("Notes on the parish\nBallybeg, Ventry", list) == "named ventry"
}

// The tests below try each of these, with a listed area and one that isn't.
fn any_marked_area() -> Text {
  (form, names) = each(
    ("Parish: #", ["Ventry", "Ventrey"]),
    ("parish: #", ["Ventry", "Ventrey"]),
    ("Parish of #", ["Ventry", "Ventrey"]),
    ("parish of #", ["Ventry", "Ventrey"]),
    ("Paróiste #", ["Ventry", "Ventrey"]),
    ("County: #", ["Kerry", "Kery"]),
    ("county #", ["Kerry", "Kery"]),
    ("Co. #", ["Kerry", "Kery"]),
  )
  form.replace("#", names[each(0, 1)])
}

test "an address means the same when the note's place shares its name with an area" {
  above = each("", "Notes on the parish\n", "The best in the County\n", "Born in Ventry parish\n")
  area = any_marked_area()
  link = each(", ", "\n", ": ", " - ", if area.contains(" of ") { " " } else { " in " })
  text = "{above}Ballybeg{link}{area}"
  expect from_cork(text, sample.with_alias(each("Killarney", "Cork"), "Ballybeg"))
    == from_cork(text)
}

test "a line that begins with a marker means the same with or without a full stop above it" {
  above = "Informant from {each("Cork", "Buttevant")}"
  line = if each(true, false) { any_marked_area() } else { each("Parish maps", "County Council") }
  expect from_cork("{above}\n{line}") == from_cork("{above}.\n{line}")
}

test "a marked area may be wrapped, or have its marker as a label above it" {
  text = each(
    "Ballybeg, Ventry\nparish, has a well",
    "A well in Ventry\nparish is dry",
    "A well in “Ventry” Parish.",
    "A well in the parish of\nVentry",
    "Parish\nVentry\nCounty\nKerry",
  )
  expect from_cork(text) == "named ventry"

  // Here the parish has the place's own name.
  list = sample.with_alias("Ventry", "Ballybeg")
  expect from_cork(text.replace("Ventry", "Ballybeg"), list) == "named ventry"
}

// ## Directions

test "West Kerry is an address" {
  list = sample.places()
  expect from_cork("Ballybeg, West Kerry. Born in Co. Cork.", list) == kerry_tie
  expect from_cork("ballybeg, west kerry. Born in Co. Cork.", list) == kerry_tie
  expect from_cork("Ballybeg, North Mayo.", list) == "conflict buttevant inishargy killarney ventry"
}

test "a direction doesn't make an address of ordinary words, or of a passing name" {
  list = sample.places()
  expect from_cork("Ballybeg, north down the road from Springfield.", list)
    == "other_names buttevant"
  expect from_cork("A well in Co. Kerry. Told by a West Cork man.", list) == kerry_tie
}

const directions: List<Text> = ["North", "South", "East", "West", "Mid"]

fn in_each_case(text: Str) -> List<Text> { [text, unicode.lower(text), unicode.upper(text)] }

test "an address means the same with a direction before its county" {
  list = sample.places(sample.file.replace("Ballybeg East", "Eastfield"))
  lead =
    "Ballybeg{each(", ", " in ", " in the ", " (", " ", "\n", ", Ventry, ", ", Ventry parish ")}"

  // The # is where the direction goes.
  county = each(
    "#Kerry",
    "#Maigh Eo",
    "#An Dún",
    "#Co. Kerry",
    "#County Kerry",
    "#Kerry county",
    "Co. #Kerry",
    "County: #Kerry",
    "county of #Kerry",
  )
  for rest in [".", ", Killarney.", ", by Fahan."] {
    note = "{lead}{county}{rest} Born in Co. Cork."
    plain = in_each_case(note.replace("#", "")).map(text => from_cork(text, list))
    for at, direction in directions {
      texts = in_each_case(note.replace("#", direction + [" ", "-", "\n"][at % 3]))
      expect texts.map(text => from_cork(text, list)) == plain
    }
  }
}

test "a county that runs on after a direction needs its capital and a link, as it does alone" {
  note = "Ballybeg{each(", ", " in ", " ")}#{each("Kerry", "kerry", "down")} way. Born in Co. Cork."
  expect from_cork(note.replace("#", each("West ", "west "))) == from_cork(note.replace("#", ""))
}

test "a longer name on the list wins over a direction" {
  (other, address) = each(
    ("West Kerry", ", West Kerry"),
    ("West Kerry Road", ", West Kerry Road"),
    ("Kerry Head", ", West Kerry Head"),
    ("Ballybeg West", " West Kerry"),
    ("Ballybeg West", " West\nKerry"),
    ("Ballybeg West", "\nWest\nKerry"),
  )
  expect from_cork("Ballybeg{address}. Born in Co. Cork.", sample.with_alias("Binghamstown", other))
    == "named buttevant"
  expect from_cork("Ballybeg, North Mayo.", sample.with_alias("Kerry", "North Mayo")) == kerry_tie
}

test "other words still break an address, and a direction counts nowhere else" {
  text = each(
    "Ballybeg, Upper Kerry",
    "Ballybeg, South West Kerry",
    "Ballybeg, west of Kerry",
    "Ballybeg, west the Kerry road",
    "Ballybeg, in the county west of Kerry",
    "Ballybeg, West. Kerry",
    "Ballybeg, West, Kerry",
    "Ballybeg. West Kerry",
    "Ballybeg, West Ventry",
  )
  expect from_cork("{text}. Born in Co. Cork.") == "named buttevant"
  expect from_cork(each("Ballybeg, West Co. Galway", "Born in Co. West Kerry") + ", Co. Cork")
    == "conflict buttevant"
}

// ## Irish prefixes

test "a prefix makes no difference when it's in another case, or has a hyphen" {
  list = sample.with_alias("Ventry", "Baile na hAbha")
  expect from_cork(each("ballybeg, baile na habha", "BALLYBEG, BAILE NA HABHA"), list)
    == "named ventry"
  expect from_cork("Baile Beag i g-Ciarraí. Born in Co. Cork.") == kerry_tie
  expect locate(
    Written { place: "An T-Inbhear", text: "" },
    ["ballybeg-buttevant"],
    list: sample.with_alias("Fahan", "An tInbhear"),
  ) == "only ventry"
}

// Every prefix, on a first word and on a later one. The + is where a hyphen may go.
fn any_prefixed_name() -> Text {
  word = each(
    "h+Abha",
    "h+Inse",
    "n+Éan",
    "t+Oileán",
    "t+Úr",
    "t+Sráid",
    "m+Bó",
    "g+Cloch",
    "n+Doirí",
    "bh+Fiach",
    "ḃ+Fiach",
    "n+Gall",
    "b+Poll",
    "d+Tor",
  )
  "{each("Na", "Baile na")} {word}"
}

test "a listed name is found in any case, with or without a hyphen after its prefix" {
  name = any_prefixed_name()
  listed = name.replace("+", each("", "-"))
  (of_place, of_parish) = (sample.with_alias("Fahan", listed), sample.with_alias("Ventry", listed))
  for hyphen in ["", "-", "‐", "‑"] {
    typed = name.replace("+", hyphen)
    for cased in [unicode.lower(typed), unicode.upper(typed), typed] {
      expect locate(Written { place: cased, text: "" }, ["ballybeg-buttevant"], list: of_place)
        == "only ventry"
      expect from_cork("Ballybeg, {cased}", of_parish) == "named ventry"
    }
  }
}

test "a name that only begins like a prefix keeps its first letter" {
  (listed, typed) = each(("Inch", "Hinch"), ("An Tobar", "Obar"), ("M-Road", "Road"))
  list = sample.with_alias("Fahan", listed)
  expect list.places_called(typed).is_empty()
    and locate(Written { place: typed, text: "" }, ["ballybeg-buttevant"], list: list)
      == "spelling ventry"
}

// ## Two forms of one name

test "a place's Irish form adds nothing, when its English one is shared with another nearby" {
  listing = sample.file
    .replace(`["Fahan", "Fán"]`, `["Newtown", "An Baile Úr"]`)
    .replace(`"ventry", "names": ["Knockroe"`, `"ventry", "names": ["Newtown"`)
  list = sample.places(listing)
  expect from_cork("Between Muckross and Newtown.", list) == kerry_tie
  expect from_cork("Between Muckross and Newtown (Baile Úr).", list) == kerry_tie
}

// ## Headings

test "a county that opens a note is mentioned, whatever punctuation follows it" {
  text = "{each("Kerry", "Ciarraí")}{any_punctuation()}a holy well."
  expect from_cork(text) == kerry_tie
}

// ## The Down Survey

test "the Down Survey isn't County Down" {
  for text in [
    "A well in Co. Kerry. It is spelled Ballybeg in the Down Survey.",
    "Ballybeg (Down Survey, 1656), Co. Kerry",
  ] {
    expect locate(ballybeg(text)) == kerry_tie
  }

  cited = "It is on the Down{each(" ", "\n")}Survey."
  expect locate(ballybeg(cited), ["ventry"]) == "recent ventry"
}

test "Down is still the county beside the Survey, above a new phrase, or straight after a marker" {
  text = each(
    "Ballybeg, Down. It is on the Down Survey.",
    "Ballybeg, Down\nSurvey of the well.",
    "Ballybeg, Down: Survey.",
    "From the County Down Survey.",
    "From the County of Down Survey.",
    "From the Co. Down\nSurvey.",
  )
  expect locate(ballybeg(text)) == "named inishargy"
}

// Wherever it's cited, and however it's typed, with no marker straight before it.
test "a note that cites the Down Survey is decided as if it cited any old map" (_seed: Int) {
  list = sample.with_alias("Inishargy", sim.one_of(["Down", "Inis"]))
  for _ in 0..20 {
    before = sim.one_of(["", "A well in Co. Kerry. ", "Born in Ventry parish. ", "By Muckross\n"])
    lead = sim.one_of([
      "",
      "The ",
      "It is on the ",
      "Ballybeg ",
      "Ballybeg, ",
      "Ballybeg (",
      "Ballybeg\n",
      "Ballybeg in the ",
      "Ballybeg, Kerry, ",
      "Ballybeg, Ventry, ",
      "Ballybeg, north ",
      "Source: ",
      "In this county the ",
      "In Kerry county the ",
      "It is in a parish of the ",
    ])
    gap = sim.one_of([" ", "-", "\n", " \r\n"])

    // A wrapped name has to end its phrase, if its first line is a name too.
    ends: List<Text> = ["", ".", ", 1656), Co. Kerry", "\nA well.", ": a well"]
    runs_on: List<Text> = [" of 1656", " parish maps", "'s map"]
    after = sim.one_of(if gap.has('\n') { ends } else { ends + runs_on })
    cited = sim.one_of(in_each_case("Down{gap}Survey"))
    note = "{before}{lead}#{after}"
    expect from_cork(note.replace("#", cited), list)
      == from_cork(note.replace("#", "old map"), list)
  }
}

// ## Names that are listed with their markers

test "a parish that's listed with its marker outweighs context" {
  list = sample.places(sample.with_galway_and_laois())
  told = "A well in Ventry Parish, told by a Cork man from Buttevant."
  expect locate(ballybeg(told), list: list) == "named ventry"
  expect from_cork("A well in Ventry Parish.", list, site: "ballybeg-buttevant") == "named ventry"
  expect from_cork("a well in ventry parish.", list) == "named ventry"
}

test "a county that's listed with its marker outweighs context, but not an address" {
  list = sample.places(sample.with_galway_and_laois())
  text = each("Tobar i gContae na Gaillimhe.", "A well in Queen's County.")
  expect from_cork(text, list, site: each(none, "ballybeg-buttevant")) == "conflict {all_four}"
  expect from_cork("Ballybeg, Co. Kerry. Born in Queen's County.", list) == kerry_tie
}

// ## A marker between two names

test "an address keeps its county, though a parish has that name too" {
  list = sample.places(sample.with_two_kilmores())
  site: Id? = each(none, "ballybeg-down")
  for text in [
    "Ballybeg\nKilmore Parish\nMayo",
    "Ballybeg, Kilmore parish - Mayo County",
    "Ballybeg in Kilmore parish Mayo",
  ] {
    expect locate(ballybeg(text), ["ballybeg-down"], site: site, list: list) == "named kilmore"
  }

  expect from_cork("Ballybeg\nVentry Parish\nMayo", list) == "conflict kilmore ventry"
}

test "a dash doesn't take a marker from the area before it" {
  dash = each("-", "–")
  expect from_cork("A well in Kerry County {dash} Down by the shore.")
    == "conflict inishargy killarney ventry"
  expect from_cork("A well in Ventry Parish {dash} Buttevant people come to it.")
    == "conflict buttevant ventry"
}

test "a label with a dash, or a marker after the word down, still marks just what follows" {
  list = sample.places()
  expect from_cork(each("Ballybeg\nCounty - Kerry", "A well down County Kerry way."), list)
    == kerry_tie
  expect from_cork("Ballybeg\nParish - Ventry\nCounty - Kerry", list) == "named ventry"
}

test "a parish, its marker and a county are that address, whatever the parishes are called" (
  _seed: Int,
) {
  (county, id) = sim.one_of([("Kerry", "kerry"), ("Maigh Eo", "mayo"), ("An Dún", "down")])
  listing = sample.with_galway_and_laois().replace("Cill Airne", sim.one_of([county, "Cill Airne"]))
  list = sample.places(listing)
  parish = sim.one_of(["Ventry", "Fionntrá", "Dunquin"])
  expected = from_cork("Ballybeg, {parish} parish, Co. {county}", list)
  for _ in 0..20 {
    link = sim.one_of([", ", " in ", " ", "\n", " - ", " ("])
    marker = sim.one_of([" Parish", " parish", "\nParish", "\nparish"])
    gap = sim.one_of(if marker.has('\n') { [" ", "\n"][..] } else { [" ", "\n", " - ", ": "][..] })
    text = "Ballybeg{link}{parish}{marker}{gap}{county}{sim.one_of(["", " County"])}"
    written = Written {
      place: "Ballybeg",
      text: sim.one_of(in_each_case("{text}. Born in Co. Cork.")),
    }

    expect from_cork(written.text, list) == expected
    expect evidence.gather(list, written).verdict(list, []).areas().has(id)
  }
}

test "a marked area is told, whatever punctuation and other area come after its marker" {
  list = sample.places()
  (area, other, id) = each(
    ("Kerry County", "Down", "kerry"),
    ("kerry County", "Cork", "kerry"),
    ("Mayo Co.", "Down", "mayo"),
    ("mayo co", "down", "mayo"),
    ("Ventry Parish", "Buttevant", "ventry"),
    ("dunquin parish", "Buttevant", "dunquin"),
  )
  lead = each("A well in ", "Ballybeg\n")
  gap = each(" - ", " – ", "–", " -- ", "- ", " -\n", "—", ": ", ", ", " & ", " [", " “", "… ")
  for rest in ["", " by the shore.", " People Come"] {
    written = Written { place: "Ballybeg", text: "{lead}{area}{gap}{other}{rest}" }
    verdict = evidence.gather(list, written).verdict(list, [], "ballybeg-buttevant")
    expect verdict.areas().has(id)
  }
}

test "a label on a line of its own marks a parish, though a county has that name too" {
  list = sample.places(sample.file.replace("Fionntrá", "Mayo").replace("Cill Airne", "Kerry"))
  label = each("Parish:", "Parish -", "Parish of")
  expect from_cork("Ballybeg\nKerry\n{label} Mayo", list) == "named ventry"
}

// ## A county that may be an ordinary word

const by_the_well = "Down by the well there is a stone."

test "Down by the well isn't the county where it opens a line, a quotation or an item" {
  text = each(
    "Ballybeg\n\n{by_the_well}",
    "The holy well\n{by_the_well}",
    "Ballybeg: {by_the_well}",
    "1) {by_the_well}",
    "He said, \"{by_the_well}\"",
    "He said, “{by_the_well}”",
    "Told by a\nDown man.",
  )
  expect locate(ballybeg(text)) == "tie {all_four}"
  expect locate(ballybeg(text), ["ballybeg-ventry"]) == "recent ventry"
}

test "a county still counts inside a sentence, in an address, after a marker or as a heading" {
  (text, expected) = each(
    ("Told by a Down man.", "other_names inishargy"),
    ("Ballybeg\nDown\nA well.", "named inishargy"),
    ("Ballybeg, Co.\nDown by the sea", "named inishargy"),
    ("Ballybeg\nKerry 1938", kerry_tie),
    ("The holy well\nKerry: by the shore", kerry_tie),
  )
  expect locate(ballybeg(text)) == expected
}

// Each of these opens what follows it, though it isn't a full stop.
fn any_opening() -> Text {
  each(
    "\n",
    "\r\n\r\n",
    "\u{2028}",
    "\n  - ",
    ": ",
    ":",
    " \"",
    ", \"",
    ",\"",
    " “",
    ", ‘",
    " '",
    ", \" ",
    " (“",
    " \"…",
    " «",
    " „",
    " 2) ",
    "\n12) ",
    ". (3) ",
    ", [4] ",
    "\n5 - ",
    ": b) ",
    "\n(iv) ",
    " (a field) 1) ",
  )
}

test "a sentence means the same after any opening as after a full stop" {
  before = "{each("The holy well", "By Muckross")}{any_opening()}"
  for rest in ["Down by the well", "Down-river", "Cork floats", "Kerry's finest", "Kerry, 1938"] {
    expect from_cork("{before}{rest}") == from_cork("{before}. {rest}")
  }
}

test "after an opening, a county is still mentioned unless a word in lower case follows it" {
  rest = each("Kerry 1930s", "Kerry Holy Wells", "Kerry's Holy Wells", "KERRY WELLS", "Kerry")
  expect from_cork("Notebook{any_opening()}{rest}") == kerry_tie
}

test "a county is still mentioned after what only looks like an opening" {
  before = each(
    "Told by a \"true\" ",
    "Told by a “true” ",
    "\"It's old,\" ",
    "Told by the Murphys' ",
    "Told by Tom O'",
    "Told by Tom, ",
    "Told by Tom - ",
    "Told by Tom (",
    "Told by Tom (farmer) ",
    "Told by Tom (aged 80) ",
    "In the census (1901) ",
    "Told by 2 ",
    "Page 2 - ",
  )
  expect from_cork("{before}Kerry folk") == kerry_tie
}

// ## The limits that README.md gives

test "only the first of two counties is an address" {
  expect locate(ballybeg("Ballybeg, Co. Cork or Co. Kerry")) == "named buttevant"
}

test "an institution doesn't take the marker from the county before it" {
  expect locate(ballybeg("Cork County Council")) == "named buttevant"
}

test "an ordinary word with a capital after a marker is taken for an area that isn't on the list" {
  library = "A well in Co. Kerry. The County Library has a map"
  expect locate(ballybeg(library)) == "conflict killarney ventry"
  expect locate(ballybeg("In this parish Tom told me")) == "conflict {all_four}"
}

test "a misspelled area is missed unless it's marked" {
  expect locate(ballybeg("Ballybeg, Kery")) == "tie {all_four}"
}

test "a heading needs its capital" {
  expect locate(ballybeg("kerry: a holy well")) == "tie {all_four}"
}

test "a marker between two areas is the second's alone, if nothing sets that apart" {
  text = "A well in Kerry County Down by the shore"
  expect locate(ballybeg(text)) == "named inishargy"
}

test "Down is the county if the Survey is wrapped and runs on" {
  text = "It is on the Down\nSurvey of 1656"
  expect locate(ballybeg(text)) == "other_names inishargy"
}

test "a marker with a capital that opens a line leaves the area above it only mentioned" {
  text = "A well in Ventry\nParish is dry"
  expect locate(ballybeg(text)) == "other_names ventry"
  expect from_cork(text, site: "ballybeg-buttevant") == "on_site buttevant"
}

test "a comma or an em dash cuts a marker off from its area, but a shorter dash doesn't" {
  (gap, expected) = each(
    (" - ", kerry_tie),
    (" – ", kerry_tie),
    (" — ", "on_site buttevant"),
    (", ", "on_site buttevant"),
  )
  expect from_cork("A well. County{gap}Kerry", site: "ballybeg-buttevant") == expected
}
