// A plain model of the steps in README.md, which the broker has to match on drawn lists of
// places. It shares no code with the broker, so keep it that way.
import sim
import ./evidence
import ./gazetteer { Gazetteer, ListedCounty, ListedParish, ListedPlace, Listing }
import ./notes { Written }
import ./places { Id }

table County | title: Text {
  cork       | "Cork"
  kerry      | "Kerry"
}

table Parish | title: Text | county: County {
  buttevant  | "Buttevant" | :cork
  dunquin    | "Dunquin"   | :kerry
  ventry     | "Ventry"    | :kerry
}

// An area that a note may name, and what the list has by that name.
table Area   | title: Text  | is_county: Bool | spots: List<Spot> {
  cork       | "Cork"       | true            | [:county(:cork)]
  kerry      | "Kerry"      | true            | [:county(:kerry)]
  galway     | "Galway"     | true            | []
  buttevant  | "Buttevant"  | false           | [:parish(:buttevant)]
  dunquin    | "Dunquin"    | false           | [:parish(:dunquin)]
  ventry     | "Ventry"     | false           | [:parish(:ventry)]
  kilbride   | "Kilbride"   | false           | [:parish(:buttevant), :parish(:ventry)]
  kilcrohane | "Kilcrohane" | false           | []
}

table Title | english: Text | irish: Text {
  ballybeg  | "Ballybeg"    | "Baile Beag"
  glebe     | "Glebe"       | "Gléib"
  knockroe  | "Knockroe"    | "Cnoc Rua"
  fahan     | "Fahan"       | "Fán"
}

// How a note may spell its place, and the titles that it's listed under or else near.
table Spelling | text: Text     | is_listed: Bool | titles: List<Title> {
  ballybeg     | "Ballybeg"     | true            | [:ballybeg]
  ballybeag    | "Bally beag"   | false           | [:ballybeg]
  globe        | "Globe"        | false           | [:glebe]
  tobar        | "Tobar na Súl" | false           | []
}

data Townland { id: Id, title: Title, parish: Parish, county: County, neighbors: List<Id> }

// Something on the list.
type Spot = townland(Townland) | parish(Parish) | county(County)

fn Spot.id(self) -> Id {
  match self {
    :townland(townland) => townland.id
    :parish(parish) => parish.name
    :county(county) => county.name
  }
}

fn Spot.county_of(self) -> County {
  match self {
    :townland(townland) => townland.county
    :parish(parish) => parish.county
    :county(county) => county
  }
}

// The forms of a name that a note uses, and everything that goes by it.
data Mention { forms: Text, spots: List<Spot> }

data World {
  townlands: List<Townland>,
  spelling: Spelling = :ballybeg,
  taught: List<Id> = [],
  fields: List<Area>,           // at most one of each kind
  addresses: List<List<Area>>,  // and so is each of these
  marked: List<Area>,
  mentions: List<Mention>,
  visits: List<Spot>,  // latest first
  site: Id? = none,
}

// ## The model

fn nearness(place: Townland, spot: Spot) -> Int {
  if spot is :townland(other) {
    if other == place or other.neighbors.has(place.id) or place.neighbors.has(other.id) { return 3 }
    if other.parish == place.parish { return 2 }
  }

  if spot == :parish(place.parish) { return 2 }
  if spot.county_of() == place.county { 1 } else { 0 }
}

fn Mention.points(self, place: Townland) -> Int {
  points = @spots.map(spot => nearness(place, spot)).max() else 0
  if points == 1 and @spots.any(spot => spot.county_of() != place.county) { 0 } else { points }
}

fn Mention.is_area_of(self, place: Townland) -> Bool {
  @spots.has(:parish(place.parish)) or @spots.has(:county(place.county))
}

fn Area.holds(self, place: Townland) -> Bool {
  @spots.has(:parish(place.parish)) or @spots.has(:county(place.county))
}

fn World.areas_that_count(self) -> List<Area> {
  parts = @addresses.flat_map(address => address)
  @fields
    + parts.filter(part => not is_overridden(part, @fields))
    + @marked.filter(area => not is_overridden(area, @fields + parts))
}

fn is_overridden(area: Area, by_any_of: [Area]) -> Bool {
  by_any_of.any(other => other.is_county == area.is_county)
}

fn leaders(places: [Townland], points: fn(Townland) -> Int) -> List<Townland> {
  places.filter(place => places.all(rival => points(rival) <= points(place)))
}

// The reason, the places that are offered, and the areas whose researchers get the note.
fn outcome(reason: Str, places: [Townland], also_for: [Spot] = []) -> Text {
  homes = places.flat_map(place => [Spot.parish(place.parish), Spot.county(place.county)])
  areas = Set.of((homes + also_for).map(spot => spot.id())).keys().sorted()
  "{reason} {places.map(place => place.id).join(" ")}, for {areas.join(" ")}"
}

fn World.candidates(self) -> List<Townland> {
  @townlands.filter(place => @spelling.titles.has(place.title) or @taught.has(place.id))
}

fn World.settled(self, reason: Str, left: [Townland]) -> Text {
  is_known = @spelling.is_listed or (left.size == 1 and @taught.has(left[0].id))
  outcome(if is_known { reason } else { "spelling" }, left)
}

fn World.expected(self) -> Text {
  all = @candidates()
  areas = @areas_that_count()
  var left = all.filter(place => areas.all(area => area.holds(place)))
  if left.is_empty() {
    partly = all.filter(place => areas.any(area => area.holds(place)))
    named = areas.flat_map(area => area.spots)
    counties = named.map(spot => Spot.county(spot.county_of()))
    if all.is_empty() {
      return if named.is_empty() { "refused" } else { outcome("unlisted", [], named + counties) }
    }

    return outcome("conflict", if partly.is_empty() { all } else { partly }, named + counties)
  }

  if all.size == 1 { return @settled("only", left) }
  if left.first_where(place => @site == place.id) is some(site) {
    return @settled("on_site", [site])
  }

  if left.size == 1 { return @settled("named", left) }

  // A candidate's name is the note's own place, and not another name.
  others = @mentions.filter(mention => not all.any(place => mention.spots.has(:townland(place))))
  left = leaders(left, place => others.count(mention => mention.is_area_of(place)))
  left = leaders(left, place => others.sum(mention => mention.points(place)))
  if left.size == 1 { return @settled("other_names", left) }

  for visit in @visits { left = leaders(left, place => nearness(place, visit)) }
  @settled(if left.size == 1 { "recent" } else { "tie" }, left)
}

// ## The broker

fn one_in(n: Int) -> Bool { Sim.below(n) == 0 }

fn Area.with_marker(self) -> Text {
  if @is_county { "Co. {@title}" } else { "the parish of {@title}" }
}

fn Area.in_address(self) -> Text {
  if @spots.is_empty() or one_in(2) { @with_marker() } else { @title }
}

// Its sentences come in any order.
fn World.text(self) -> Text {
  var sentences: List<Text> = [
    "Seen from {@mentions.map(mention => mention.forms).join(" and ")} today.",
  ]
  own_names = @candidates().map(place => place.title.irish) + [@spelling.text]
  addresses = @addresses.map(
    parts => "{sim.one_of(own_names)}, {parts.map(part => part.in_address()).join(", ")}."
  )
  for sentence in addresses + @marked.map(area => "Born in {area.with_marker()}.") {
    sentences.insert(Sim.below(sentences.size + 1), sentence)
  }

  sentences.join(" ")
}

fn World.actual(self) -> Text {
  list = Gazetteer(Listing {
    counties: County.all.map(county => ListedCounty { id: county.name, names: [county.title] }),
    parishes: Parish.all.map(parish => ListedParish {
      id: parish.name,
      names: Area.all.filter(area => area.spots.has(:parish(parish))).map(area => area.title),
      county: parish.county.name,
    }),
    places: @townlands.map(place => ListedPlace {
      id: place.id,
      names: [place.title.english, place.title.irish],
      parish: place.parish.name,
      county: if place.county == place.parish.county { none } else { place.county.name },
      neighbors: place.neighbors,
    }),
  })

  written = Written {
    place: @spelling.text,
    text: @text(),
    parish: @fields.first_where(area => not area.is_county)?.title,
    county: @fields.first_where(area => area.is_county)?.title,
  }

  clues = evidence.gather(list, written, @taught) catch :needs_area { return "refused" }
  verdict = clues.verdict(list, @visits.map(visit => visit.id()), @site)
  areas = Set.of(verdict.areas()).keys().sorted()
  "{verdict.reason.name} {verdict.places.map(place => place.id).join(" ")}, for {areas.join(" ")}"
}

// ## Drawn worlds

fn draw_townlands(namesakes: Int, others: Int) -> List<Townland> {
  var townlands = List<Townland>()
  for n in 0..namesakes + others {
    parish = sim.one_of(Parish.all)
    townlands.push(Townland {
      id: "t{n}",
      title: if n < namesakes { :ballybeg } else { sim.one_of(Title.all[1..]) },
      parish,
      county: if one_in(6) { sim.one_of(County.all) } else { parish.county },
      neighbors: townlands.filter(_ => one_in(5)).map(other => other.id),
    })
  }

  townlands
}

fn draw_mentions(townlands: [Townland]) -> List<Mention> {
  var mentions = List<Mention>()
  for title in Title.all[1..] {
    forms: List<Text> = [title.english, title.irish, "{title.irish} ({title.english})"]
    spots = townlands.filter(place => place.title == title).map(place => Spot.townland(place))
    if one_in(2) { mentions.push(Mention { forms: sim.one_of(forms), spots }) }
  }

  for parish in Parish.all {
    if one_in(8) {
      mentions.push(Mention { forms: parish.title, spots: [:parish(parish)] })
    }
  }

  for county in County.all {
    if one_in(8) {
      mentions.push(Mention { forms: county.title, spots: [:county(county)] })
    }
  }

  mentions
}

// Draws a parish, a county, or one of each in either order.
fn draw_address(areas: [Area]) -> List<Area> {
  first = sim.one_of(areas)
  if one_in(3) {
    [first, sim.one_of(areas.filter(area => area.is_county != first.is_county))]
  } else {
    [first]
  }
}

type Namesakes = Int where 1 <= it <= 5
type Others = Int where 0 <= it <= 6

// The note's text names no areas, except in passing.
fn draw_world(namesakes: Namesakes, others: Others) -> World {
  townlands = draw_townlands(namesakes, others)
  spots = townlands.map(place => Spot.townland(place))
    + Parish.all.map(parish => Spot.parish(parish))
    + County.all.map(county => Spot.county(county))
  listed = Area.all.filter(area => not area.spots.is_empty())
  World {
    townlands,
    fields: if one_in(2) { draw_address(listed) } else { [] },
    addresses: [],
    marked: [],
    mentions: draw_mentions(townlands),
    visits: List.filled_by(sim.one_of([0, 1, 2, 3, 10]), _ => sim.one_of(spots)),
  }
}

test "the broker chooses as README.md says, on any list" (namesakes: Namesakes, others: Others) {
  for _ in 0..10 {
    world = draw_world(namesakes, others)
    expect world.actual() == world.expected()
  }
}

test "a note is held to all the areas that count, and a conflict reaches each" (
  namesakes: Namesakes,
  others: Others,
) {
  for _ in 0..10 {
    world = World {
      ..draw_world(namesakes, others),
      addresses: List.filled_by(Sim.below(3), _ => draw_address(Area.all)),
      marked: List.filled_by(Sim.below(4), _ => sim.one_of(Area.all)),
    }

    expect world.actual() == world.expected()
  }
}

test "near, taught and unlisted names are decided as README.md says" (
  namesakes: Namesakes,
  others: Others,
) {
  for _ in 0..20 {
    world = World {
      ..draw_world(namesakes, others),
      spelling: sim.one_of(Spelling.all),
      // Some of these have left the list.
      taught: List.filled_by(Sim.below(3), _ => "t{Sim.below(namesakes + others + 1)}"),
      addresses: List.filled_by(sim.one_of([0, 0, 1, 2]), _ => draw_address(Area.all)),
      marked: List.filled_by(sim.one_of([0, 0, 1, 2]), _ => sim.one_of(Area.all)),
    }

    expect world.actual() == world.expected()
  }
}

test "a collector's site is weighed as README.md says" (namesakes: Namesakes, others: Others) {
  for _ in 0..20 {
    world = World {
      ..draw_world(namesakes, others),
      spelling: sim.one_of(Spelling.all),
      taught: List.filled_by(Sim.below(3), _ => "t{Sim.below(namesakes + others + 1)}"),
      addresses: List.filled_by(sim.one_of([0, 0, 0, 1]), _ => draw_address(Area.all)),
      marked: List.filled_by(sim.one_of([0, 0, 0, 1]), _ => sim.one_of(Area.all)),
      // It may have another name, or have left the list.
      site: "t{Sim.below(namesakes + others + 1)}",
    }

    expect world.actual() == world.expected()
  }
}
