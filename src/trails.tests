fn hour(n: Int) -> Moment { Moment.epoch() + 1h * n }

test "only the last ten visits of the last week count, latest first" {
  var trail = Trail {}
  for n in 1..=12 { trail.add(Visit { location: "{n}", time: hour(n), turn: n }) }

  expect trail.recent_locations(hour(12)).join(" ") == "12 11 10 9 8 7 6 5 4 3"
  expect trail.recent_locations(hour(11 + 7 * 24)) == ["12", "11"]
}

test "a note's visit is replaced where it stands" {
  var trail = Trail {}
  trail.add(Visit { location: "wrong", time: hour(1), note: NoteId(1), turn: 1 })
  trail.add(Visit { location: "later", time: hour(2), turn: 2 })
  trail.add(Visit { location: "right", time: hour(1), note: NoteId(1), turn: 1 })
  expect trail.recent_locations(hour(3)) == ["later", "right"]
}

test "of two visits at the same time, the one that was added later comes first" {
  var trail = Trail {}
  for location in ["first", "second"] {
    turn = trail.take_turn()
    trail.add(Visit { location, time: hour(1), turn })
  }

  expect trail.recent_locations(hour(1)) == ["second", "first"]
}

// Nothing in it has a turn, and it all has the same time but for the oldest.
fn older_trail() -> Trail {
  Trail {
    visits: [
      Visit { location: "4", time: hour(2), note: NoteId(4) },
      Visit { location: "2", time: hour(2), note: NoteId(2) },
      Visit { location: "in", time: hour(2) },
      Visit { location: "old", time: hour(1) },
    ],
  }
}

test "an older broker's note is resolved where it stands, or behind all that may have come after it" {
  (note, time, expected) = each(
    (2, hour(2), "4 here in old"),
    (1, hour(2), "4 2 in here old"),
    (1, hour(0), "4 2 in old here"),
    (3, hour(3), "4 here 2 in old"),
  )
  var trail = older_trail()
  turn = trail.take_turn()
  trail.add(Visit { location: "new", time: hour(0), turn })
  trail.add(Visit { location: "here", time, note: NoteId(note) })
  expect trail.recent_locations(hour(3)).join(" ") == "new {expected}"
}

test "a new note is resolved ahead of all that an older broker saved, whatever the clock says" {
  var trail = older_trail()
  turn = trail.take_turn()
  trail.add(Visit { location: "here", time: hour(each(0..4)), note: NoteId(5), turn })
  expect trail.recent_locations(hour(3)).join(" ") == "here 4 2 in old"
}

test "being on site is over at exactly six hours" {
  site = Site { place: "fahan", since: hour(1) }
  expect site.place_at(each(hour(1), hour(7) - 1ms)) == "fahan"
  expect site.place_at(each(hour(7), hour(1_000_000))) is none
}
