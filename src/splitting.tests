test "a word knows its capital and the gap after it" {
  found = words("i mBaile Beag, Co. Kerry. na hInse")
  expect found.map(word => word.key) == ["i", "baile", "beag", "co", "kerry", "na", "inse"]
  expect found.map(word => word.is_capitalized) == [false, true, true, true, true, false, true]
  expect found.map(word => word.after.joins()) == [true, true, false, true, false, true, true]
  expect found[2].after.sets_off() and found[4].after.ends_sentence()
}
