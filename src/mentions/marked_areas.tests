import sim
import unicode
import ../evidence
import ../locating { all_four, ballybeg, from_cork, kerry_tie, locate }
import ../sample

test "a name in lower case is marked by the word after it" {
  text = each(
    "a well in kerry county",
    "a well in kerry County, by the sea",
    "ballybeg, kerry co.",
    "ballybeg, kerry county down by the river",
    "ballybeg, kerry county - Cork people say",
  )
  expect about_ballybeg(text).named() == [county_of(["kerry"])]
}

test "a marked area gives the same in any case" (home: Home) {
  text = "A well in {home.marked()}{pick(["", ".", " by the sea"])}"
  expect from_cork(each(unicode.lower(text), unicode.upper(text))) == from_cork(text)
}

test "a marked area may be wrapped, or have its marker as a label above it" {
  text = each(
    "Ballybeg, Ventry\nparish, has a well",
    "A well in Ventry\nparish is dry",
    "A well in “Ventry” Parish.",
    "A well in the parish of\nVentry",
    "Parish\nVentry\nCounty\nKerry",
  )
  expect from_cork(text) == "named ventry"

  // Here the parish has the place's own name.
  list = sample.with_alias("Ventry", "Ballybeg")
  expect from_cork(text.replace("Ventry", "Ballybeg"), list) == "named ventry"
}

test "a listed area that's marked inside that name still counts" {
  place = each("Tobar na Súl, Co. Kerry", "Kerry County Well")
  expect about(place, "{place}. A well.").named() == [county_of(["kerry"])]
}

// ## Names that are listed with their markers

test "a parish that's listed with its marker outweighs context" {
  list = sample.places(sample.with_galway_and_laois())
  told = "A well in Ventry Parish, told by a Cork man from Buttevant."
  expect locate(ballybeg(told), list: list) == "named ventry"
  expect from_cork("A well in Ventry Parish.", list, site: "ballybeg-buttevant") == "named ventry"
  expect from_cork("a well in ventry parish.", list) == "named ventry"
}

test "a county that's listed with its marker outweighs context, but not an address" {
  list = sample.places(sample.with_galway_and_laois())
  text = each("Tobar i gContae na Gaillimhe.", "A well in Queen's County.")
  expect from_cork(text, list, site: each(none, "ballybeg-buttevant")) == "conflict {all_four}"
  expect from_cork("Ballybeg, Co. Kerry. Born in Queen's County.", list) == kerry_tie
}

test "a listed name is a marked area only if it has a marker of its own kind, and more" {
  (name, other) = each(("Ventry", "Old County"), ("Kerry", "Old Parish"), ("Ventry", "Parish"))
  list = sample.places(sample.file.replace(name, other))
  expect named_on(list, "A well in {other}.").is_empty()
}

test "a name that's listed with its marker means what the list says, unless a longer one wins" {
  name = each("Ventry Parish", "Parish of Ventry")
  listing = sample.file.replace("Cill Airne", name).replace("Dún Chaoin", "Ventry Upper")
  list = sample.places(listing.replace("Fahan", "Ventry Parish Hall"))
  expect named_on(list, "A well in {name}.") == [parish_of(["killarney"])]
  expect named_on(list, "A well in the parish of Ventry Upper.") == [parish_of(["dunquin"])]
  expect named_on(list, "A well by Ventry Parish Hall.").is_empty()
}

test "a marked area is never lost because the list has names with markers" (parts: List<u8>) {
  pieces: List<Text> = [
    "Cork", "Kerry", "Down", "down", "Ventry", "Killarney", "County", "county", "Co.", "Parish",
    "parish", "of", "by", ",", ":", "-", "\n",
  ]
  text = parts.map(part => pieces[Int(part) % pieces.size]).join(" ")
  named = named_on(sample.with_every_marker(), text)
  expect about_ballybeg(text).named().all(area => area.ids.is_empty() or named.has(area))
}

// A name for this area that has a marker in it. It may be built on none of its other names.
fn Home.name_with_marker(self) -> Text {
  form = if @is_county {
    pick([
      "Co. #", "County of #", "Contae na #", "# County", "# Co.", "# (County)", "# County East",
    ])
  } else {
    pick(["Parish of #", "Paróiste #", "# Parish", "The # Parish", "# (Parish)", "# Parish East"])
  }

  form.replace("#", pick(@names + ["Queen's", "Gaillimhe Móire", "West Mayo"]))
}

test "a marked area is told, and its note settled nowhere else, whichever listed name it's given" (
  home: Home,
  others: Homes,
  visits: Homes,
) {
  name = home.name_with_marker()
  var listing = sample.listing()
  for edit county in listing.counties {
    if county.id == home.name { county.names.push(name) }
  }

  for edit parish in listing.parishes {
    if parish.id == home.name { parish.names.push(name) }
  }

  list = Gazetteer(listing)

  texts = List.filled_by(wordings, _ => {
    marked = pick([name, unicode.lower(name), unicode.upper(name), home.marked()])
    text = pick(["A well in {marked}", "A well in {marked} is dry", "Ballybeg, {marked}"])
    "{text}. {others.map(other => other.remark()).join(". ")}"
  })

  site = sim.one_of(list.meanings("Ballybeg").places)
  missed = texts.filter(text => {
    verdict =
      evidence.gather(list, ballybeg(text)).verdict(list, visits.map(at => "{at.name}"), site)
    is_inside = verdict.places.all(place => home.ballybegs.contains(place.parish.id))
    not (verdict.areas().has(home.name) and (is_inside or verdict.reason is :conflict))
  })

  expect missed.join(" | ") == ""
}
