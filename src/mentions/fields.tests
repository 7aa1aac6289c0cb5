import ../evidence
import ../locating { ballybeg, locate }
import ../notes { Written }
import ../refusals { Refusal }
import ../sample

test "a field may have a marker of its own kind" {
  county =
    each("Co. Down", "co down", "County: Down", "Contae an Dúin", "An Dún county", "Down Co.")
  expect locate(Written { ..ballybeg("Born in Co. Cork."), county }) == "named inishargy"
  parish = each("Ventry parish", "the parish of Ventry", "Paróiste Fionntrá", "Ventry (parish)")
  expect locate(Written { ..ballybeg(""), parish }) == "named ventry"
}

test "a field is refused if it has the other kind's marker, a misspelling or any other word" {
  field = each("Co. Kery", "Ventrey parish", "Co. Ventry", "Kerry parish", "Co.", "parish of", "?")
  expect locate(Written { ..ballybeg(""), county: field }) fails Refusal.unknown_county
  expect locate(Written { ..ballybeg(""), parish: field }) fails Refusal.unknown_parish
  county = each("Ventry parish", "Co. Kerry, Co. Cork", "Co. West Kerry", "not Co. Kerry")
  expect locate(Written { ..ballybeg(""), county }) fails Refusal.unknown_county
}

test "a field that's a listed name as it stands keeps its marker" {
  list = sample.places(sample.file.replace("Cill Airne", "Ventry Parish"))
  verdict =
    evidence.gather(list, Written { ..ballybeg(""), parish: "Ventry parish" }).verdict(list, [])
  expect verdict.places.map(place => place.id) == ["ballybeg-killarney"]
}
