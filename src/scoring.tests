// A plain model of the four steps in README.md, which the broker has to match on drawn lists of
// places. It shares no code with the broker, so keep it that way.
import sim
import ./evidence
import ./gazetteer { Gazetteer, ListedCounty, ListedParish, ListedPlace, Listing }
import ./notes { Written }
import ./places { Id }

table County | title: Text {
  cork       | "Cork"
  kerry      | "Kerry"
}

table Parish | title: Text | county: County {
  buttevant  | "Buttevant" | :cork
  dunquin    | "Dunquin"   | :kerry
  ventry     | "Ventry"    | :kerry
}

table Title | english: Text | irish: Text {
  ballybeg  | "Ballybeg"    | "Baile Beag"
  glebe     | "Glebe"       | "Gléib"
  knockroe  | "Knockroe"    | "Cnoc Rua"
  fahan     | "Fahan"       | "Fán"
}

data Townland { id: Id, title: Title, parish: Parish, county: County, neighbors: List<Id> }

// Something on the list.
type Spot = townland(Townland) | parish(Parish) | county(County)

fn Spot.id(self) -> Id {
  match self {
    :townland(townland) => townland.id
    :parish(parish) => parish.name
    :county(county) => county.name
  }
}

fn Spot.county_of(self) -> County {
  match self {
    :townland(townland) => townland.county
    :parish(parish) => parish.county
    :county(county) => county
  }
}

// The forms of a name that a note uses, and everything that goes by it.
data Mention { forms: Text, spots: List<Spot> }

data World {
  townlands: List<Townland>,
  parish: Parish?,  // the note's fields
  county: County?,
  mentions: List<Mention>,
  visits: List<Spot>,  // latest first
}

// ## The model

fn nearness(place: Townland, spot: Spot) -> Int {
  if spot is :townland(other) {
    if other == place or other.neighbors.has(place.id) or place.neighbors.has(other.id) { return 3 }
    if other.parish == place.parish { return 2 }
  }

  if spot == :parish(place.parish) { return 2 }
  if spot.county_of() == place.county { 1 } else { 0 }
}

fn Mention.points(self, place: Townland) -> Int {
  points = @spots.map(spot => nearness(place, spot)).max() else 0
  if points == 1 and @spots.any(spot => spot.county_of() != place.county) { 0 } else { points }
}

fn Mention.is_area_of(self, place: Townland) -> Bool {
  @spots.has(:parish(place.parish)) or @spots.has(:county(place.county))
}

fn leaders(places: [Townland], points: fn(Townland) -> Int) -> List<Townland> {
  places.filter(place => places.all(rival => points(rival) <= points(place)))
}

fn outcome(reason: Str, places: [Townland]) -> Text {
  "{reason} {places.map(place => place.id).join(" ")}"
}

fn World.expected(self) -> Text {
  all = @townlands.filter(place => place.title is :ballybeg)
  var left = all.filter(place => {
    (@parish is none or @parish == place.parish) and (@county is none or @county == place.county)
  })

  if left.is_empty() {
    partly = all.filter(place => @parish == place.parish or @county == place.county)
    return outcome("conflict", if partly.is_empty() { all } else { partly })
  }

  if left.size == 1 {
    return outcome(if all.size == 1 { "only" } else { "named" }, left)
  }

  left = leaders(left, place => @mentions.count(mention => mention.is_area_of(place)))
  left = leaders(left, place => @mentions.sum(mention => mention.points(place)))
  if left.size == 1 { return outcome("other_names", left) }

  for visit in @visits { left = leaders(left, place => nearness(place, visit)) }
  outcome(if left.size == 1 { "recent" } else { "tie" }, left)
}

// ## The broker

fn World.actual(self) -> Text {
  list = Gazetteer(Listing {
    counties: County.all.map(county => ListedCounty { id: county.name, names: [county.title] }),
    parishes: Parish.all.map(parish => ListedParish {
      id: parish.name,
      names: [parish.title],
      county: parish.county.name,
    }),
    places: @townlands.map(place => ListedPlace {
      id: place.id,
      names: [place.title.english, place.title.irish],
      parish: place.parish.name,
      county: if place.county == place.parish.county { none } else { place.county.name },
      neighbors: place.neighbors,
    }),
  })

  written = Written {
    place: "Ballybeg",
    text: "Seen from {@mentions.map(mention => mention.forms).join(" and ")} today.",
    parish: @parish?.title,
    county: @county?.title,
  }

  verdict = evidence.gather(list, written).verdict(list, @visits.map(visit => visit.id()))
  "{verdict.reason.name} {verdict.places.map(place => place.id).join(" ")}"
}

// ## Drawn worlds

fn one_in(n: Int) -> Bool { Sim.below(n) == 0 }

fn draw_townlands(namesakes: Int, others: Int) -> List<Townland> {
  var townlands = List<Townland>()
  for n in 0..namesakes + others {
    parish = sim.one_of(Parish.all)
    townlands.push(Townland {
      id: "t{n}",
      title: if n < namesakes { :ballybeg } else { sim.one_of(Title.all[1..]) },
      parish,
      county: if one_in(6) { sim.one_of(County.all) } else { parish.county },
      neighbors: townlands.filter(_ => one_in(5)).map(other => other.id),
    })
  }

  townlands
}

fn draw_mentions(townlands: [Townland]) -> List<Mention> {
  var mentions = List<Mention>()
  for title in Title.all[1..] {
    forms: List<Text> = [title.english, title.irish, "{title.irish} ({title.english})"]
    spots = townlands.filter(place => place.title == title).map(place => Spot.townland(place))
    if one_in(2) { mentions.push(Mention { forms: sim.one_of(forms), spots }) }
  }

  for parish in Parish.all {
    if one_in(8) {
      mentions.push(Mention { forms: parish.title, spots: [:parish(parish)] })
    }
  }

  for county in County.all {
    if one_in(8) {
      mentions.push(Mention { forms: county.title, spots: [:county(county)] })
    }
  }

  mentions
}

type Namesakes = Int where 1 <= it <= 5
type Others = Int where 0 <= it <= 6

test "the broker chooses as README.md says, on any list" (namesakes: Namesakes, others: Others) {
  for _ in 0..10 {
    townlands = draw_townlands(namesakes, others)
    spots = townlands.map(place => Spot.townland(place))
      + Parish.all.map(parish => Spot.parish(parish))
      + County.all.map(county => Spot.county(county))
    world = World {
      townlands,
      parish: if one_in(4) { sim.one_of(Parish.all) } else { none },
      county: if one_in(4) { sim.one_of(County.all) } else { none },
      mentions: draw_mentions(townlands),
      visits: List.filled_by(sim.one_of([0, 1, 2, 3, 10]), _ => sim.one_of(spots)),
    }

    expect world.actual() == world.expected()
  }
}
