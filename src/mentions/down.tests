import sim
import ../locating { ballybeg, from_cork, kerry_tie, locate }
import ../sample

// ## The Down Survey

test "the Down Survey isn't County Down" {
  for text in [
    "A well in Co. Kerry. It is spelled Ballybeg in the Down Survey.",
    "Ballybeg (Down Survey, 1656), Co. Kerry",
  ] {
    expect locate(ballybeg(text)) == kerry_tie
  }

  cited = "It is on the Down{each(" ", "\n")}Survey."
  expect locate(ballybeg(cited), ["ventry"]) == "recent ventry"
}

test "Down is still the county beside the Survey, above a new phrase, or straight after a marker" {
  text = each(
    "Ballybeg, Down. It is on the Down Survey.",
    "Ballybeg, Down\nSurvey of the well.",
    "Ballybeg, Down: Survey.",
    "From the County Down Survey.",
    "From the County of Down Survey.",
    "From the Co. Down\nSurvey.",
  )
  expect locate(ballybeg(text)) == "named inishargy"
}

test "Down is the county if the Survey is wrapped and runs on" {
  text = "It is on the Down\nSurvey of 1656"
  expect locate(ballybeg(text)) == "other_names inishargy"
}

// Wherever it's cited, and however it's typed, with no marker straight before it.
test "a note that cites the Down Survey is decided as if it cited any old map" (_seed: Int) {
  list = sample.with_alias("Inishargy", sim.one_of(["Down", "Inis"]))
  for _ in 0..20 {
    before = sim.one_of(["", "A well in Co. Kerry. ", "Born in Ventry parish. ", "By Muckross\n"])
    lead = sim.one_of([
      "",
      "The ",
      "It is on the ",
      "Ballybeg ",
      "Ballybeg, ",
      "Ballybeg (",
      "Ballybeg\n",
      "Ballybeg in the ",
      "Ballybeg, Kerry, ",
      "Ballybeg, Ventry, ",
      "Ballybeg, north ",
      "Source: ",
      "In this county the ",
      "In Kerry county the ",
      "It is in a parish of the ",
    ])
    gap = sim.one_of([" ", "-", "\n", " \r\n"])

    // A wrapped name has to end its phrase, if its first line is a name too.
    ends: List<Text> = ["", ".", ", 1656), Co. Kerry", "\nA well.", ": a well"]
    runs_on: List<Text> = [" of 1656", " parish maps", "'s map"]
    after = sim.one_of(if gap.has('\n') { ends } else { ends + runs_on })
    cited = sim.one_of(in_each_case("Down{gap}Survey"))
    note = "{before}{lead}#{after}"
    expect from_cork(note.replace("#", cited), list)
      == from_cork(note.replace("#", "old map"), list)
  }
}

// ## The ordinary word

test "the word down isn't marked by a marker that belongs to something else" {
  text = each(
    "Ballybeg, down County Kerry way",
    "Ballybeg, down co. kerry way",
    "he went down county kerry.",
    "Co. Kerry. They pulled down County Council houses.",
    "Co. Kerry. It's by the closed down co-op.",
    "The wall fell down\nCounty: Kerry",
  )
  expect about_ballybeg(text).named() == [county_of(["kerry"])]
}

test "a listed name that may be the word down is named, but overrides no other county" {
  text = each(
    "Ballybeg, down County Kerry way",
    "Ballybeg, down co. kerry way",
    "A well in down co. Informant born in Co. Kerry",
  )
  expect named_on(sample.with_every_marker(), text) == [county_of(["down"]), county_of(["kerry"])]
}
