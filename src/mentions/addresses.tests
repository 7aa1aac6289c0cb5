import unicode
import ../evidence
import ../locating { all_four, ballybeg, from_cork, kerry_tie, locate }
import ../sample

// ## What an address is

test "an address has one parish and one county, in either order" {
  text = each(
    "Ballybeg, Ventry, Kerry, Cork people say",
    "Ballybeg, Co. Kerry, parish of Ventry, parish of Buttevant",
    "Ballybeg\nVentry\nKerry\nInformant from the parish of Buttevant, Co. Cork",
  )
  expect about_ballybeg(text).named() == [parish_of(["ventry"]), county_of(["kerry"])]
}

test "an address may follow any form of the Irish word for in" {
  link = each("i", "in", "sa", "san")
  expect about_ballybeg("Baile Beag {link} Dún atá sé. Co. Cork.").named() == [county_of(["down"])]
}

test "the end of a sentence keeps an area from being an address" {
  found = about_ballybeg("Ballybeg{each(".", ";", "!", "?")} Co. Kerry")
  expect found.in_addresses.is_empty() and found.elsewhere == [county_of(["kerry"])]
}

test "an area that's near the note's own place isn't always its address" {
  remark = each(
    "In Ballybeg Cork men were rare.",
    "At Ballybeg, the Cork road bends.",
    "He left Ballybeg. Cork, he said, was dearer.",
    "Ballybeg East, Co. Cork, has one too.",
  )
  expect about_ballybeg("Ballybeg, Co. Kerry. {remark}").named() == [county_of(["kerry"])]
}

test "only the first of two counties is an address" {
  expect locate(ballybeg("Ballybeg, Co. Cork or Co. Kerry")) == "named buttevant"
}

test "a name that a county and a parish share is the parish if a county follows" {
  listing = sample.file.replace(`["Ventry", `, `["Ventry", "Down", `)
  list = sample.places(listing)
  subject = list.meanings("Ballybeg").places
  expect find(list, "Ballybeg", subject, "Ballybeg, Down, Co. Kerry").named()
    == [parish_of(["ventry"]), county_of(["kerry"])]
  expect find(list, "Ballybeg", subject, "Ballybeg, Down").named() == [county_of(["down"])]
}

test "a place that's repeated under its heading isn't taken for its parish" {
  list = sample.places()
  expect find(list, "Buttevant", ["buttevant-townland"], "Buttevant\nButtevant, Co. Cork").named()
    == [county_of(["cork"])]
}

test "an address is read even if the list has it as part of a name" {
  name = "Ballybeg{each(", ", " (", " - ", ": ", "\n")}Ventry"
  expect from_cork(name, sample.with_alias(each("Ballybeg", "Binghamstown"), name))
    == "named ventry"
}

test "a parish and a county are read even if the list has them as another place's name" {
  name = "Ventry{each(", ", " (", " - ", ": ", "\n")}Kerry"
  expect from_cork("Ballybeg, {name}", sample.with_alias("Binghamstown", name)) == "named ventry"
}

// ## Capitals and ordinary words

test "an address, or a name before a marker, counts in any case" {
  expect from_cork("ballybeg, kerry") == kerry_tie
  expect from_cork("ballybeg, ventry parish") == "named ventry"
  expect from_cork("a well in ventry parish") == "named ventry"
  expect from_cork("ballybeg, co. galway. informant born in co. cork") == "conflict {all_four}"
}

test "an unmarked word in lower case isn't an address if it runs on" {
  expect from_cork("Ballybeg, down by the river, beside Springfield.") == "other_names buttevant"
}

test "ordinary words after the note's own place aren't an address" {
  text = each(
    "Ballybeg, down-river from the mill",
    "Ballybeg, parish records say, had a well",
    "Buried at Ballybeg in the parish graveyard.",
    "Ballybeg\nCounty maps show a well",
    "Ballybeg in this parish",
    "BALLYBEG IN THIS PARISH",
    "Ballybeg in the next parish",
    "Ballybeg, on county maps",
    "Ballybeg co-op.",
    "They burned Ballybeg down.",
    "ballybeg east, cork",
  )
  expect about_ballybeg(text).named().is_empty()
}

// ## Drawn addresses

fn Home.address(self) -> Text {
  place = pick(["Ballybeg", "A well at Ballybeg", "An Baile Beag"])
  link = pick([", ", " in ", ", in ", " (", " ", " - ", ": ", "\n", ",\r\n"])
  "{place}{link}{pick([@marked(), pick(@names)])}"
}

// Puts `address` among remarks about `others`.
fn note_around(address: Str, others: [Home]) -> Text {
  var text: Text = address
  for other in others {
    gap = pick([". ", "; ", ", ", "\n"])
    text = pick(["{text}{gap}{other.remark()}", "{other.remark()}{gap}{text}"])
  }

  text
}

// Returns the texts that, with `home` as their address, miss it or are placed outside it.
fn misplaced(texts: [Text], home: Home, others: Homes, visits: Homes) -> List<Text> {
  list = sample.places()

  // Only an area of the other kind can contradict an address.
  may_clash = others.any(other => other.is_county != home.is_county)
  texts.filter(text => {
    verdict =
      evidence.gather(list, ballybeg(text)).verdict(list, visits.map(visit => "{visit.name}"))
    is_right = if verdict.reason is :conflict {
      may_clash or home.ballybegs.is_empty()
    } else {
      verdict.places.all(place => home.ballybegs.contains(place.parish.id))
    }

    not (is_right and verdict.areas().has(home.name))
  })
}

test "a note reaches its one address, and is never settled anywhere else" (
  home: Home,
  others: Homes,
  visits: Homes,
) {
  texts = List.filled_by(wordings, _ => note_around(home.address(), others))
  expect misplaced(texts, home, others, visits).join(" | ") == ""
}

test "an address holds in lower case and in capitals too" (
  home: Home,
  others: Homes,
  visits: Homes,
) {
  texts = List.filled_by(wordings, _ => {
    text = note_around(home.address(), others)
    pick([unicode.lower(text), unicode.upper(text)])
  })

  expect misplaced(texts, home, others, visits).join(" | ") == ""
}

test "a note is offered where its addresses agree, or else to each of them" (homes: Homes) {
  in_all = all_four.words().filter(parish => homes.all(home => home.ballybegs.contains(parish)))
  in_any = all_four.words().filter(parish => homes.any(home => home.ballybegs.contains(parish)))
  expected = if in_all.is_empty() { in_any } else { in_all }
  outcome = locate(ballybeg(homes.map(home => home.address()).join(". ")))
  (reason, places) = outcome.cut(' ')
  expect (reason == "conflict") == in_all.is_empty()
  expect places == if expected.is_empty() { all_four } else { expected.join(" ") }
}
