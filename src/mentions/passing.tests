import ../locating { all_four, ballybeg, from_cork, kerry_tie, locate }

test "an area that's mentioned in passing isn't named" {
  text = each(
    "Told by a Cork man.",
    "He lived in Ballybeg. In Cork he was unknown.",
    "He left the county. Cork, he said, was dearer.",
    "The parish priest went to Cork.",
  )
  expect about_ballybeg(text).named().is_empty()
  expect other_keys(text) == ["cork"]
}

test "ordinary words aren't names" {
  expect other_keys("Down by the glebe, and down the road. Cork floats.").is_empty()
}

test "the note's own place isn't another name, in any of its forms" {
  expect other_keys("Ballybeg, or An Baile Beag, once Ballybegg").is_empty()
}

// ## Headings

test "a county that heads a note is mentioned in passing" {
  expect from_cork("Kerry: a holy well.") == kerry_tie
  expect from_cork("Kerry\nA holy well.") == kerry_tie
  expect from_cork("Kerry - a holy well.") == kerry_tie
  expect from_cork("Down by the well.") == "recent buttevant"
}

test "a county that opens a note is mentioned, whatever punctuation follows it" {
  text = "{each("Kerry", "Ciarraí")}{any_punctuation()}a holy well."
  expect from_cork(text) == kerry_tie
}

test "a heading needs its capital" {
  expect locate(ballybeg("kerry: a holy well")) == "tie {all_four}"
}

test "an area that stands by itself outweighs wherever the collector has been" (
  home: Home,
  visits: Homes,
) {
  before = pick(["", "Notebook 4. ", "Notebook 4\n"])
  after = pick([": ", " : ", ":\n", "\n", "\r\n", " \n\n", "\r", "\u{2028}", ". ", ", "])
  text = "{before}{pick(home.names)}{after}{pick(["a", "A"])} holy well."
  places = locate(ballybeg(text), visits.map(visit => "{visit.name}")).words().list()[1..]
  expect home.ballybegs.is_empty() or places.all(parish => home.ballybegs.contains(parish))
}

// ## A county that may be an ordinary word

const by_the_well = "Down by the well there is a stone."

test "Down by the well isn't the county where it opens a line, a quotation or an item" {
  text = each(
    "Ballybeg\n\n{by_the_well}",
    "The holy well\n{by_the_well}",
    "Ballybeg: {by_the_well}",
    "1) {by_the_well}",
    "He said, \"{by_the_well}\"",
    "He said, “{by_the_well}”",
    "Told by a\nDown man.",
  )
  expect locate(ballybeg(text)) == "tie {all_four}"
  expect locate(ballybeg(text), ["ballybeg-ventry"]) == "recent ventry"
}

test "a county still counts inside a sentence, in an address, after a marker or as a heading" {
  (text, expected) = each(
    ("Told by a Down man.", "other_names inishargy"),
    ("Ballybeg\nDown\nA well.", "named inishargy"),
    ("Ballybeg, Co.\nDown by the sea", "named inishargy"),
    ("Ballybeg\nKerry 1938", kerry_tie),
    ("The holy well\nKerry: by the shore", kerry_tie),
  )
  expect locate(ballybeg(text)) == expected
}

// Each of these opens what follows it, though it isn't a full stop.
fn any_opening() -> Text {
  each(
    "\n",
    "\r\n\r\n",
    "\u{2028}",
    "\n  - ",
    ": ",
    ":",
    " \"",
    ", \"",
    ",\"",
    " “",
    ", ‘",
    " '",
    ", \" ",
    " (“",
    " \"…",
    " «",
    " „",
    " 2) ",
    "\n12) ",
    ". (3) ",
    ", [4] ",
    "\n5 - ",
    ": b) ",
    "\n(iv) ",
    " (a field) 1) ",
  )
}

test "a sentence means the same after any opening as after a full stop" {
  before = "{each("The holy well", "By Muckross")}{any_opening()}"
  for rest in ["Down by the well", "Down-river", "Cork floats", "Kerry's finest", "Kerry, 1938"] {
    expect from_cork("{before}{rest}") == from_cork("{before}. {rest}")
  }
}

test "after an opening, a county is still mentioned unless a word in lower case follows it" {
  rest = each("Kerry 1930s", "Kerry Holy Wells", "Kerry's Holy Wells", "KERRY WELLS", "Kerry")
  expect from_cork("Notebook{any_opening()}{rest}") == kerry_tie
}

test "a county is still mentioned after what only looks like an opening" {
  before = each(
    "Told by a \"true\" ",
    "Told by a “true” ",
    "\"It's old,\" ",
    "Told by the Murphys' ",
    "Told by Tom O'",
    "Told by Tom, ",
    "Told by Tom - ",
    "Told by Tom (",
    "Told by Tom (farmer) ",
    "Told by Tom (aged 80) ",
    "In the census (1901) ",
    "Told by 2 ",
    "Page 2 - ",
  )
  expect from_cork("{before}Kerry folk") == kerry_tie
}
