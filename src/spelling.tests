import unicode

test "the ways of writing one name have one key" {
  for spellings in [
    "Baile Beag|An Baile Beag|BAILE BEAG|baile-beag|  Bhaile   Bheag |mBaile Beag|Ḃaile Ḃeag",
    "Ciarraí|Ciarrai|Ciarrai\u{301}|Chiarraí|gCiarraí|Ciar\u{ad}raí",
    "Fionntrá|bhFionntrá|Fhionntrá",
    "Inbhear|An tInbhear|an t-inbhear|nInbhear",
    "Inse|Na hInse|na h-Inse|NA H-INSE|na h-\nInse",
    "Sráid|An tSráid|Shráid",
    "St John's|St. John’s",
    "Rower|The Rower",
  ] {
    keys = spellings.split('|').map(spelling => key(spelling))
    expect keys.all(each_key => each_key == keys[0])
  }
}

test "different names have different keys" {
  names = ["Ballybeg", "Ballybeg East", "Ballybog", "Baile Beag", "Inch", "Hinch", "Anna", "Na"]
  expect Set.of(names.map(name => key(name))).size == names.size
}

expect key("") == "" and key(" ?! ") == ""

test "a name's key doesn't depend on how its accents were typed" (name: Text) {
  expect key(unicode.nfc(name)) == key(name)
}

expect is_blank("...") and is_blank("h-") and is_blank("\u{307}") and not is_blank("7")

// The textbook table of edit distances, which shares no code with `is_near`.
fn plain_distance(a: [Char], b: [Char]) -> Int {
  var row = List.filled_by(b.size + 1, j => j)
  for i, x in a {
    var next: List<Int> = [i + 1]
    for j, y in b {
      next.push(min(row[j] + (if x == y { 0 } else { 1 }), min(row[j + 1], next[j]) + 1))
    }

    row = next
  }

  row[b.size]
}

test "a name is near within two letters, or within one if it has under six" {
  var names: List<List<Char>> = [[]], at = 0
  while names[at].size < 8 {
    names.append([names[at] + ['a'], names[at] + ['ж']])
    at += 1
  }

  for written in names {
    allowed = if written.size >= 6 { 2 } else { 1 }
    expect names.filter(listed => is_near(written, listed))
      == names.filter(listed => plain_distance(written, listed) <= allowed)
  }
}
