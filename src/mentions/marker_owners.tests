import sim
import ../evidence
import ../locating { ballybeg, from_cork, kerry_tie, locate }
import ../notes { Written }
import ../sample

// ## After an area

test "a marker between two areas is the second's alone, if nothing sets that apart" {
  text = "A well in Kerry County Down by the shore"
  expect locate(ballybeg(text)) == "named inishargy"
}

test "a dash doesn't take a marker from the area before it" {
  dash = each("-", "–")
  expect from_cork("A well in Kerry County {dash} Down by the shore.")
    == "conflict inishargy killarney ventry"
  expect from_cork("A well in Ventry Parish {dash} Buttevant people come to it.")
    == "conflict buttevant ventry"
}

test "a label with a dash, or a marker after the word down, still marks just what follows" {
  list = sample.places()
  expect from_cork(each("Ballybeg\nCounty - Kerry", "A well down County Kerry way."), list)
    == kerry_tie
  expect from_cork("Ballybeg\nParish - Ventry\nCounty - Kerry", list) == "named ventry"
}

test "a marked area is told, whatever punctuation and other area come after its marker" {
  list = sample.places()
  (area, other, id) = each(
    ("Kerry County", "Down", "kerry"),
    ("kerry County", "Cork", "kerry"),
    ("Mayo Co.", "Down", "mayo"),
    ("mayo co", "down", "mayo"),
    ("Ventry Parish", "Buttevant", "ventry"),
    ("dunquin parish", "Buttevant", "dunquin"),
  )
  lead = each("A well in ", "Ballybeg\n")
  gap = each(" - ", " – ", "–", " -- ", "- ", " -\n", "—", ": ", ", ", " & ", " [", " “", "… ")
  for rest in ["", " by the shore.", " People Come"] {
    written = Written { place: "Ballybeg", text: "{lead}{area}{gap}{other}{rest}" }
    verdict = evidence.gather(list, written).verdict(list, [], "ballybeg-buttevant")
    expect verdict.areas().has(id)
  }
}

test "an institution doesn't take the marker from the county before it" {
  expect locate(ballybeg("Cork County Council")) == "named buttevant"
}

// ## After a parish in an address

test "an address keeps its county, though a parish has that name too" {
  list = sample.places(sample.with_two_kilmores())
  site: Id? = each(none, "ballybeg-down")
  for text in [
    "Ballybeg\nKilmore Parish\nMayo",
    "Ballybeg, Kilmore parish - Mayo County",
    "Ballybeg in Kilmore parish Mayo",
  ] {
    expect locate(ballybeg(text), ["ballybeg-down"], site: site, list: list) == "named kilmore"
  }

  expect from_cork("Ballybeg\nVentry Parish\nMayo", list) == "conflict kilmore ventry"
}

test "a parish, its marker and a county are that address, whatever the parishes are called" (
  _seed: Int,
) {
  (county, id) = sim.one_of([("Kerry", "kerry"), ("Maigh Eo", "mayo"), ("An Dún", "down")])
  listing = sample.with_galway_and_laois().replace("Cill Airne", sim.one_of([county, "Cill Airne"]))
  list = sample.places(listing)
  parish = sim.one_of(["Ventry", "Fionntrá", "Dunquin"])
  expected = from_cork("Ballybeg, {parish} parish, Co. {county}", list)
  for _ in 0..20 {
    link = sim.one_of([", ", " in ", " ", "\n", " - ", " ("])
    marker = sim.one_of([" Parish", " parish", "\nParish", "\nparish"])
    gap = sim.one_of(if marker.has('\n') { [" ", "\n"][..] } else { [" ", "\n", " - ", ": "][..] })
    text = "Ballybeg{link}{parish}{marker}{gap}{county}{sim.one_of(["", " County"])}"
    written = Written {
      place: "Ballybeg",
      text: sim.one_of(in_each_case("{text}. Born in Co. Cork.")),
    }

    expect from_cork(written.text, list) == expected
    expect evidence.gather(list, written).verdict(list, []).areas().has(id)
  }
}

test "a label on a line of its own marks a parish, though a county has that name too" {
  list = sample.places(sample.file.replace("Fionntrá", "Mayo").replace("Cill Airne", "Kerry"))
  label = each("Parish:", "Parish -", "Parish of")
  expect from_cork("Ballybeg\nKerry\n{label} Mayo", list) == "named ventry"
}

// ## At the end of a listed name

test "a listed name doesn't take a marker that plainly belongs to what follows" {
  text = each(
    "Co. Kerry. It's by the closed down co-op.",
    "Informant from Cork\nCounty: Kerry",
    "Informant from Cork\nCounty - Galway",
    "Co. Cork Co. Kerry",
    "A well in Ventry Parish\nKillarney people come to it.",
    "A well in Killarney Parish.",
  )
  expect named_on(sample.with_every_marker(), text) == about_ballybeg(text).named()
}

test "a name that's listed with its marker leaves another marker to the area before it" {
  text = each("Cork: county county Kerry", "Mayo County County Kerry", "Mayo County Kerry Co.")
  expect named_on(sample.with_every_marker(), text).size == 2
}

// ## At the start or the end of a line

test "a marker doesn't take the name on the line above it, or the note's place below it" {
  expect from_cork("Informant from Cork\nCounty: Galway").starts_with("conflict")

  // Many a townland has given its name to a parish.
  list = sample.with_alias("Killarney", "Ballybeg")
  expect from_cork("Townland: Ballybeg\nParish: Ventrey", list).starts_with("conflict")
  expect from_cork("Notes on the parish\nBallybeg, Ventry", list) == "named ventry"
}

// The tests below try each of these, with a listed area and one that isn't.
fn any_marked_area() -> Text {
  (form, names) = each(
    ("Parish: #", ["Ventry", "Ventrey"]),
    ("parish: #", ["Ventry", "Ventrey"]),
    ("Parish of #", ["Ventry", "Ventrey"]),
    ("parish of #", ["Ventry", "Ventrey"]),
    ("Paróiste #", ["Ventry", "Ventrey"]),
    ("County: #", ["Kerry", "Kery"]),
    ("county #", ["Kerry", "Kery"]),
    ("Co. #", ["Kerry", "Kery"]),
  )
  form.replace("#", names[each(0, 1)])
}

test "an address means the same when the note's place shares its name with an area" {
  above = each("", "Notes on the parish\n", "The best in the County\n", "Born in Ventry parish\n")
  area = any_marked_area()
  link = each(", ", "\n", ": ", " - ", if area.contains(" of ") { " " } else { " in " })
  text = "{above}Ballybeg{link}{area}"
  expect from_cork(text, sample.with_alias(each("Killarney", "Cork"), "Ballybeg"))
    == from_cork(text)
}

test "a line that begins with a marker means the same with or without a full stop above it" {
  above = "Informant from {each("Cork", "Buttevant")}"
  line = if each(true, false) { any_marked_area() } else { each("Parish maps", "County Council") }
  expect from_cork("{above}\n{line}") == from_cork("{above}.\n{line}")
}

test "a marker with a capital that opens a line leaves the area above it only mentioned" {
  text = "A well in Ventry\nParish is dry"
  expect locate(ballybeg(text)) == "other_names ventry"
  expect from_cork(text, site: "ballybeg-buttevant") == "on_site buttevant"
}
