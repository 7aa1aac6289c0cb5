import ./places { Area }

fn parish(id: Id) -> Named { Named { kind: :parish, ids: [id] } }
fn county(id: Id) -> Named { Named { kind: :county, ids: [id] } }

fn candidate(parish_id: Id, county_id: Id, support: Support = Support {}) -> Candidate {
  place = Place {
    id: "ballybeg",
    name: "Ballybeg",
    parish: Area { id: parish_id, name: "Parish" },
    county: Area { id: county_id, name: "County" },
  }

  Candidate { place, support }
}

// Returns the reason, and then each place's parish.
fn outcome(candidates: [Candidate], named: [Named] = []) -> Text {
  verdict = decide(candidates, named)
  "{verdict.reason.name} {verdict.places.map(place => place.parish.id).join(" ")}"
}

test "each kind of context outweighs the next" {
  by_area = candidate("a", "kerry", Support { areas: 1 })
  by_neighbor = candidate("b", "kerry", Support { nearby: 1 })
  by_many_neighbors = candidate("c", "kerry", Support { nearby: 99 })
  by_visit = candidate("d", "kerry", Support { recent: 99 })
  expect outcome([by_many_neighbors, by_area]) == "other_names a"
  expect outcome([by_visit, by_neighbor]) == "other_names b"
  expect outcome([candidate("e", "cork"), by_visit]) == "recent d"
  expect outcome([by_visit]) == "only d"
}

test "a named area outweighs all context, which still chooses within it" {
  favorite = candidate("a", "cork", Support { areas: 9, nearby: 9, recent: 9 })
  all = [favorite, candidate("b", "kerry"), candidate("c", "kerry", Support { recent: 1 })]
  expect outcome(all, [parish("b")]) == "named b"
  expect outcome(all, [county("kerry")]) == "recent c"
}

test "a tie offers the leaders, and leaves out those behind" {
  level = Support { nearby: 2 }
  all = [candidate("a", "cork", level), candidate("b", "down"), candidate("c", "kerry", level)]
  expect outcome(all) == "tie a c"
}

test "a note is doubtful if no such place is where it says" {
  all = [candidate("a", "cork", Support { nearby: 9 }), candidate("b", "kerry")]
  expect outcome(all, [county("mayo")]) == "conflict a b"
  expect outcome(all[..1], [county("mayo")]) == "conflict a"
  expect outcome(all, [parish("z"), county("kerry")]) == "conflict b"
  expect outcome(all, [parish("a"), county("kerry")]) == "conflict a b"
  expect decide(all, [county("mayo")]).other_areas == ["mayo"]
}
