import ../locating { all_four, ballybeg, from_cork, kerry_tie, locate }
import ../sample

test "an area that isn't on the list still counts as named, but an institution doesn't" {
  expect about_ballybeg("Ballybeg, Co. Galway").named() == [county_of([])]
  expect about_ballybeg("In the parish of the Rower").named() == [parish_of([])]
  expect about_ballybeg("Co. Galway or Co. Kerry").named() == [county_of([]), county_of(["kerry"])]
  expect about_ballybeg("The Parish Priest told the County Council.").named().is_empty()
}

test "a label doesn't disagree with the marked area that follows it" {
  expect from_cork("A well.\nCounty: {each("Co.", "County", "Contae")} Kerry") == kerry_tie
  expect from_cork("A well.\nParish: Parish of Ventry") == "named ventry"
  expect from_cork("A well in Co. Kerry.\nCounty: Co. Galway") == "conflict killarney ventry"
}

test "an ordinary word with a capital after a marker is taken for an area that isn't on the list" {
  library = "A well in Co. Kerry. The County Library has a map"
  expect locate(ballybeg(library)) == "conflict killarney ventry"
  expect locate(ballybeg("In this parish Tom told me")) == "conflict {all_four}"
}

test "a misspelled area is missed unless it's marked" {
  expect locate(ballybeg("Ballybeg, Kery")) == "tie {all_four}"
}

// ## In an address

test "an address goes on past a parish that isn't on the list" {
  parish = each("parish of Kilcrohane", "Kilcrohane parish")
  expect about_ballybeg("Ballybeg, {parish}, Kerry. Born in Ventry parish, Co. Cork.").named()
    == [parish_of([]), county_of(["kerry"])]
}

test "an address that isn't on the list needs no capital" {
  county = each("co galway", "galway county", "co. galway has a well", "county galway by the sea")
  expect about_ballybeg("ballybeg, {county}").named() == [county_of([])]
  parish = each("the parish of kilcrohane", "kilcrohane parish")
  expect about_ballybeg("ballybeg in {parish}").named() == [parish_of([])]
}

test "a place whose name begins with a marker isn't an address" {
  list = sample.places(sample.file.replace("Fahan", "County Bridge"))
  expect find(list, "Ballybeg", list.meanings("Ballybeg").places, "Ballybeg, County Bridge")
    .named()
    .is_empty()
}
