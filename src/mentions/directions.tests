import ../locating { from_cork, kerry_tie }
import ../sample

test "West Kerry is an address" {
  list = sample.places()
  expect from_cork("Ballybeg, West Kerry. Born in Co. Cork.", list) == kerry_tie
  expect from_cork("ballybeg, west kerry. Born in Co. Cork.", list) == kerry_tie
  expect from_cork("Ballybeg, North Mayo.", list) == "conflict buttevant inishargy killarney ventry"
}

test "a direction doesn't make an address of ordinary words, or of a passing name" {
  list = sample.places()
  expect from_cork("Ballybeg, north down the road from Springfield.", list)
    == "other_names buttevant"
  expect from_cork("A well in Co. Kerry. Told by a West Cork man.", list) == kerry_tie
}

const directions: List<Text> = ["North", "South", "East", "West", "Mid"]

test "an address means the same with a direction before its county" {
  list = sample.places(sample.file.replace("Ballybeg East", "Eastfield"))
  lead =
    "Ballybeg{each(", ", " in ", " in the ", " (", " ", "\n", ", Ventry, ", ", Ventry parish ")}"

  // The # is where the direction goes.
  county = each(
    "#Kerry",
    "#Maigh Eo",
    "#An Dún",
    "#Co. Kerry",
    "#County Kerry",
    "#Kerry county",
    "Co. #Kerry",
    "County: #Kerry",
    "county of #Kerry",
  )
  for rest in [".", ", Killarney.", ", by Fahan."] {
    note = "{lead}{county}{rest} Born in Co. Cork."
    plain = in_each_case(note.replace("#", "")).map(text => from_cork(text, list))
    for at, direction in directions {
      texts = in_each_case(note.replace("#", direction + [" ", "-", "\n"][at % 3]))
      expect texts.map(text => from_cork(text, list)) == plain
    }
  }
}

test "a county that runs on after a direction needs its capital and a link, as it does alone" {
  note = "Ballybeg{each(", ", " in ", " ")}#{each("Kerry", "kerry", "down")} way. Born in Co. Cork."
  expect from_cork(note.replace("#", each("West ", "west "))) == from_cork(note.replace("#", ""))
}

test "a longer name on the list wins over a direction" {
  (other, address) = each(
    ("West Kerry", ", West Kerry"),
    ("West Kerry Road", ", West Kerry Road"),
    ("Kerry Head", ", West Kerry Head"),
    ("Ballybeg West", " West Kerry"),
    ("Ballybeg West", " West\nKerry"),
    ("Ballybeg West", "\nWest\nKerry"),
  )
  expect from_cork("Ballybeg{address}. Born in Co. Cork.", sample.with_alias("Binghamstown", other))
    == "named buttevant"
  expect from_cork("Ballybeg, North Mayo.", sample.with_alias("Kerry", "North Mayo")) == kerry_tie
}

test "other words still break an address, and a direction counts nowhere else" {
  text = each(
    "Ballybeg, Upper Kerry",
    "Ballybeg, South West Kerry",
    "Ballybeg, west of Kerry",
    "Ballybeg, west the Kerry road",
    "Ballybeg, in the county west of Kerry",
    "Ballybeg, West. Kerry",
    "Ballybeg, West, Kerry",
    "Ballybeg. West Kerry",
    "Ballybeg, West Ventry",
  )
  expect from_cork("{text}. Born in Co. Cork.") == "named buttevant"
  expect from_cork(each("Ballybeg, West Co. Galway", "Born in Co. West Kerry") + ", Co. Cork")
    == "conflict buttevant"
}
