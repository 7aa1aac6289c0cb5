import unicode
import ../locating { from_cork, kerry_tie, locate }
import ../notes { Written }
import ../sample

// ## The longest name

test "the longest name wins, but not across punctuation" {
  expect other_keys("Past Ballybeg East") == ["ballybeg east"]
  expect other_keys("Past Ballybeg. East of it, Knockroe's fort") == ["knockroe"]
}

test "the end of a longer name in lower case isn't the note's own place" {
  list = sample.places(sample.file.replace("Fahan", "Little Ballybeg"))
  expect find(list, "Ballybeg", list.meanings("Ballybeg").places, "little ballybeg, cork")
    .named()
    .is_empty()
}

test "the start of a new phrase isn't the end of a longer name" {
  text = each(
    "Ballybeg: east of the church there's a well.",
    "Ballybeg - east of the church there's a well.",
    "Ballybeg\nEast of the church there's a well.",
  )
  expect from_cork(text) == "recent buttevant"

  list = sample.with_alias("Coumeenoole", "Kerry Head")
  expect from_cork("Ballybeg, Kerry\nHead of the glen. Born in Co. Cork.", list) == kerry_tie
}

// ## Punctuation inside a name

test "a name is read with the punctuation that the list gives it" {
  text = "Ballybeg (Mason), Co. Kerry. Informant born in Co. Cork."
  expect locate(
    Written { place: "Ballybeg (Mason)", text },
    ["ballybeg-buttevant"],
    list: sample.with_alias("Ballybeg", "Ballybeg (Mason)"),
  ) == kerry_tie
  expect from_cork(
    "Ballybeg, St. Mary's, Dingle",
    sample.with_alias("Ventry", "St. Mary's, Dingle"),
  ) == "named ventry"
}

// Each note has a # in place of the name, and depends on that name being read.
fn any_use_of_a_name() -> (Text, Text) {
  each(
    ("Ballybeg", "#, Co. Kerry. Informant born in Co. Cork."),
    ("Ventry", "Ballybeg, #. Informant from the parish of Buttevant."),
    ("Ventry", "A well in the parish of #."),
    ("Kerry", "Ballybeg in #, near Springfield."),
    ("Muckross", "Seen from #."),
  )
}

test "a listed name means the same whatever punctuation it has" {
  (name, note) = any_use_of_a_name()
  other = "Old Quarter{any_punctuation()}Mason"
  expect from_cork(note.replace("#", other), sample.with_alias(name, other))
    == from_cork(note.replace("#", name))
}

test "a listed name means the same when it's hyphenated or wrapped" {
  (name, note) = any_use_of_a_name()
  typed = each("St. John's Mason", "St John’s-Mason", "St John's\nMason", "St John's-\r\nMason")
  expect from_cork(note.replace("#", typed), sample.with_alias(name, "St John's Mason"))
    == from_cork(note.replace("#", name))
}

test "a longer name on the list changes nothing for a note that has a break in the middle of it" {
  (name, note) = any_use_of_a_name()
  gap = if each(true, false) { any_punctuation() } else { each("\n", "\r\n\r\n", "\n- ") }
  text = note.replace("#", "{name}{gap}Upper fields")
  expect from_cork(text, sample.with_alias("Binghamstown", "{name} Upper")) == from_cork(text)
}

// ## Irish prefixes

test "a prefix makes no difference when it's in another case, or has a hyphen" {
  list = sample.with_alias("Ventry", "Baile na hAbha")
  expect from_cork(each("ballybeg, baile na habha", "BALLYBEG, BAILE NA HABHA"), list)
    == "named ventry"
  expect from_cork("Baile Beag i g-Ciarraí. Born in Co. Cork.") == kerry_tie
  expect locate(
    Written { place: "An T-Inbhear", text: "" },
    ["ballybeg-buttevant"],
    list: sample.with_alias("Fahan", "An tInbhear"),
  ) == "only ventry"
}

// Every prefix, on a first word and on a later one. The + is where a hyphen may go.
fn any_prefixed_name() -> Text {
  word = each(
    "h+Abha",
    "h+Inse",
    "n+Éan",
    "t+Oileán",
    "t+Úr",
    "t+Sráid",
    "m+Bó",
    "g+Cloch",
    "n+Doirí",
    "bh+Fiach",
    "ḃ+Fiach",
    "n+Gall",
    "b+Poll",
    "d+Tor",
  )
  "{each("Na", "Baile na")} {word}"
}

test "a listed name is found in any case, with or without a hyphen after its prefix" {
  name = any_prefixed_name()
  listed = name.replace("+", each("", "-"))
  (of_place, of_parish) = (sample.with_alias("Fahan", listed), sample.with_alias("Ventry", listed))
  for hyphen in ["", "-", "‐", "‑"] {
    typed = name.replace("+", hyphen)
    for cased in [unicode.lower(typed), unicode.upper(typed), typed] {
      expect locate(Written { place: cased, text: "" }, ["ballybeg-buttevant"], list: of_place)
        == "only ventry"
      expect from_cork("Ballybeg, {cased}", of_parish) == "named ventry"
    }
  }
}

test "a name that only begins like a prefix keeps its first letter" {
  (listed, typed) = each(("Inch", "Hinch"), ("An Tobar", "Obar"), ("M-Road", "Road"))
  list = sample.with_alias("Fahan", listed)
  expect list.places_called(typed).is_empty()
    and locate(Written { place: typed, text: "" }, ["ballybeg-buttevant"], list: list)
      == "spelling ventry"
}

// ## The note's own name, if it isn't on the list

test "the note's own name has an address, even if it isn't on the list" {
  (place, typed) = each(
    ("Tobar na Súl", "Tobar na Súl"),
    ("An Tobar", "at the tobar"),
    ("Tobar na Súl", "i dTobar-na-\nSul"),
    ("Tobar (Mason)", "Tobar (Mason)"),
    ("Tobar (Mason)", "Tobar Mason"),
    ("Baile na hAbha", "BAILE NA HABHA"),
    ("BAILE NA HABHA", "Baile na hAbha"),
    ("Well of the Seven Old Daughters", "Well of the Seven Old Daughters"),
    ("Ventry", "Ventry"),
  )
  expect about(place, "{typed}, Kerry. Born in Co. Cork.").named() == [county_of(["kerry"])]
}

test "only the whole of that name has an address" {
  text = each("Tobar", "Súl", "Tobar na Súil", "Tobar, na Súl", "Ballybeg")
  expect about("Tobar na Súl", "{text}, Kerry.").named().is_empty()
  expect about("Baile", "Baile Beag, Kerry.").named().is_empty()
}

test "the words of that name aren't other names, or areas that are missing from the list" {
  place = each("Cork Hill", "Fahan Well", "Old County Road", "Parish Field")
  found = about(place, "By {place}\n{place} is dry.")
  expect found.named().is_empty() and found.others.is_empty()
}

test "a listed name is read only as the list has it, however the note's place is punctuated" {
  list = sample.places()
  subject = list.meanings("Baile, Beag").places
  expect find(list, "Baile, Beag", subject, "Baile, Beag, Kerry.").named().is_empty()
}

test "a text means the same whether or not the list has the note's own name" (parts: List<u8>) {
  pieces: List<Text> = [
    "#", "#,", "Co.", "parish", "of", "in", "West", "Kerry", "Ventry", "Muckross", ",", ".", "\n",
  ]
  text = parts.map(part => pieces[Int(part) % pieces.size]).join(" ")
  place = each("Tobar", "Tobar na Súl Mór Thuaidh", "Kerry Head", "County Bridge")
  list = sample.places(sample.file.replace("Fahan", place))
  expect about(place, text.replace("#", place))
    == find(list, place, ["fahan"], text.replace("#", place))
}
