fn hour(n: Int) -> Moment { Moment.epoch() + 1h * n }

test "only the last ten visits of the last week count, latest first" {
  var trail = Trail {}
  for n in 1..=12 { trail.add(Visit { location: "{n}", time: hour(n) }) }

  expect trail.recent_locations(hour(12)).join(" ") == "12 11 10 9 8 7 6 5 4 3"
  expect trail.recent_locations(hour(11 + 7 * 24)) == ["12", "11"]
}

test "a note's visit is replaced where it stands" {
  var trail = Trail {}
  trail.add(Visit { location: "wrong", time: hour(1), note: NoteId(1) })
  trail.add(Visit { location: "later", time: hour(2) })
  trail.add(Visit { location: "right", time: hour(1), note: NoteId(1) })
  expect trail.recent_locations(hour(3)) == ["later", "right"]
}

test "of two visits at the same time, the one that was added later comes first" {
  var trail = Trail {}
  for location in ["first", "second"] { trail.add(Visit { location, time: hour(1) }) }

  expect trail.recent_locations(hour(1)) == ["second", "first"]
}

test "being on site is over at exactly six hours" {
  site = Site { place: "fahan", since: hour(1) }
  expect site.place_at(each(hour(1), hour(7) - 1ms)) == "fahan"
  expect site.place_at(each(hour(7), hour(1_000_000))) is none
}
