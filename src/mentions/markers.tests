import ../locating { all_four, from_cork, kerry_tie }

test "a marker may be followed by an article" {
  expect about_ballybeg("Contae an Dúin").named() == [county_of(["down"])]
}

test "a comma or an em dash cuts a marker off from its area, but a shorter dash doesn't" {
  (gap, expected) = each(
    (" - ", kerry_tie),
    (" – ", kerry_tie),
    (" — ", "on_site buttevant"),
    (", ", "on_site buttevant"),
  )
  expect from_cork("A well. County{gap}Kerry", site: "ballybeg-buttevant") == expected
}

test "the word I isn't an area that's missing from the list" {
  expect from_cork("By Springfield. In this parish I was told of a well.")
    == "other_names buttevant"
  expect from_cork("By Springfield, Co. Galway.") == "conflict {all_four}"
}

test "a note means the same in the first person as in the third" {
  lead = each("In this", "Ballybeg, in this", "At Ballybeg, in the", "In Ventry", "in ventry")
  marker = each("parish", "Parish", "county", "County")
  (first, third) = each((" I was", " he was"), (" I'm", " he's"), ("\nI was", "\nhe was"))
  expect from_cork("By Springfield. {lead} {marker}{first} told of a well.")
    == from_cork("By Springfield. {lead} {marker}{third} told of a well.")
}
