import ./notes { Written }
import ./sample

const first = NoteId(1)

fn verdict_for(id: Id, reason: verdicts.Reason) -> Verdict {
  list = sample.places()
  Verdict { reason, places: [list.place(id) else panic("it's in the sample")] }
}

fn State.publish_for(
  edit self,
  collector: Str,
  verdict: Verdict,
  now: Moment = Moment.epoch(),
) -> NoteId {
  @publish(collector, Written { place: "Fán", text: "" }, none, verdict, now)
}

// Kate has been sent Nora's note, and has resolved it.
fn state_with_note() -> State {
  var state = State {}
  _ = state.follow("kate", "kerry")
  verdict = verdict_for("fahan", :only)
  _ = state.publish_for("nora", verdict)
  state.resolve("kate", first, 1, verdict.places[0])
  state
}

// ## The rules
// These tests break each rule in `State.rules` on purpose, which the commands never do.

fn is_allowed(make_edit: fn(edit State)) -> Bool {
  before = state_with_note()
  var after = copy before, tx = saved_state.fake_tx("", Moment.epoch())
  make_edit(edit after)
  saved_state.run_rules(before, after, edit tx)
  tx.broken_rule is none
}

test "a note's spelling can't be corrected" {
  expect not is_allowed(
    state => _ = state.notes.update(first, note => note.written.place = "Fahan")
  )
}

test "a revision has to reach everyone who had the note" {
  moved = verdict_for("springfield", :researcher)
  expect is_allowed(state => state.add_revision(first, 3, moved, "kate", ["nora", "kate"]))
  expect not is_allowed(state => state.add_revision(first, 3, moved, "kate", ["nora"]))
}

test "the broker can't change its mind, or rewrite a decision" {
  guess = verdict_for("springfield", :recent)
  expect not is_allowed(state => state.add_revision(first, 3, guess, none, ["nora", "kate"]))
  expect not is_allowed(state => state.add_revision(first, 3, guess, "kate", ["nora", "kate"]))
  expect not is_allowed(state => state.revisions.put((first, 1), Revision {
    serial: 1,
    verdict: guess,
  }))
}

test "a resolution has to be in the name of someone who had the note" {
  moved = verdict_for("springfield", :researcher)
  expect not is_allowed(state => state.add_revision(first, 3, moved, none, ["nora", "kate"]))
  expect not is_allowed(state => state.add_revision(first, 3, moved, "colm", ["nora", "kate"]))
}

test "a replaced decision can't be delivered" {
  expect is_allowed(state => state.inboxes.deliver(first, 2, "colm"))
  expect not is_allowed(state => state.inboxes.deliver(first, 1, "colm"))
}

// ## Recent locations

test "a resolution takes the note's earlier place out of its collector's recent locations" {
  var state = state_with_note()
  expect state.trail("nora").recent_locations(Moment.epoch()) == ["fahan"]

  state.resolve("kate", first, 2, verdict_for("springfield", :only).places[0])
  expect state.trail("nora").recent_locations(Moment.epoch()) == ["springfield"]
  expect state.trail("kate").recent_locations(Moment.epoch()).is_empty()
}

type Collector = nora | sean

type Move =
  | check_in(Collector, Spot)
  | publish(Collector, Spot, is_visit: Bool)
  | resolve(note: u8, Spot)
  | set_clock(days: u8)  // It may go back, and stands still between these.

// A check-in or a note. A doubtful note or a guess has no location until it's resolved.
data Sent { collector: Collector, time: Moment, note: NoteId?, location: Spot? }

test "recent locations are in the order that they were accepted, whatever the clock says" (
  moves: List<Move>,
) {
  place_of = Spot.all.map(spot => verdict_for(spot.name, :only).places[0])
  var state = State {}, sent = List<Sent>(), notes = List<Int>(), now = Moment.epoch()

  // The second round reaches past the last ten.
  for move in moves + moves {
    match move {
      :check_in(collector, spot) => {
        state.check_in(collector.name, spot.name, false, now)
        sent.push(Sent { collector, time: now, note: none, location: spot })
      }
      :publish(collector, spot, is_visit) => {
        note = state.publish_for(
          collector.name,
          Verdict { reason: if is_visit { :only } else { :recent }, places: [place_of[Int(spot)]] },
          now,
        )
        notes.push(sent.size)
        sent.push(Sent { collector, time: now, note, location: if is_visit { spot } else { none } })
      }
      :resolve(pick, spot) => {
        if notes.is_empty() { continue }
        edit entry = sent[notes[Int(pick) % notes.size]]
        id = entry.note else panic("it's a note")
        state.resolve(entry.collector.name, id, state.revision_count(id), place_of[Int(spot)])
        entry.location = spot
      }
      :set_clock(days) => now = Moment.epoch() + 24h * (Int(days) % 10)
    }

    for collector in Collector.all {
      visits = sent.filter(entry => entry.collector == collector and entry.location is not none)
      expected = visits.reversed().first_items(10).filter(entry => now - entry.time <= 7 * 24h)
      expect state.trail(collector.name).recent_locations(now).map(id => Spot.from_name(id))
        == expected.map(entry => entry.location)
    }
  }
}

// ## Limits

test "a collector may publish 100,000 notes, and no more, which doesn't limit another" {
  set_time_limit(120s)
  var state = state_with_note()
  verdict = verdict_for("fahan", :recent)
  for n in 2..=100_000 { expect state.publish_for("nora", verdict) == NoteId(n) }
  expect state.publish_for("nora", verdict) fails Refusal.over_quota
  expect state.publish_for("sean", verdict) == NoteId(100_001)
}

test "a note has 1,000 revisions at most" {
  var state = state_with_note()
  place = verdict_for("fahan", :only).places[0]
  for seen in 2..1_000 { state.resolve("kate", first, seen, place) }
  expect state.resolve("kate", first, 1_000, place) fails Refusal.over_quota
}

// ## A plain model of delivery

type Researcher = kate | colm
type Area = kerry | ventry | cork
type Spot = fahan | muckross | springfield

table lies_in(spot: Spot, area: Area) -> Bool {
  :fahan       | :kerry or :ventry => true
  :muckross    | :kerry            => true
  :springfield | :cork             => true
  _            | _                 => false
}

type Step =
  | publish(Spot, rival: Spot)  // It's doubtful if they differ.
  | publish_conflict(Spot, names: Area)
  | resolve(Researcher, note: u8, Spot)
  | follow_step(Researcher, Area)  // Other steps may come between those of one follow.
  | unfollow(Researcher, Area)

// Each note's revisions, and the areas that each revision is for.
type History = List<List<List<Area>>>

fn areas_of(spots: [Spot]) -> List<Area> {
  Area.all.filter(area => spots.any(spot => lies_in(spot, area)))
}

fn inbox_of(state: State, who: Researcher) -> List<(NoteId, Int)> {
  List.filled_by(
    state.inboxes.size(who.name),
    i => state.inboxes.get(who.name, i + 1) else panic("a gap"),
  )
}

test "a researcher has the latest word on each note that's in their areas, or that they ever had" (
  steps: List<Step>,
) {
  place_of = Spot.all.map(spot => verdict_for(spot.name, :only).places[0])
  var state = State {}, history = History(), following = List<(Researcher, Area)>()
  var cursors = Map<(Researcher, Area), Int>()
  for step in steps {
    before = copy state
    match step {
      :publish(spot, rival) => {
        spots: List<Spot> = if spot == rival { [spot] } else { [spot, rival] }
        reason: verdicts.Reason = if spot == rival { :only } else { :tie }
        _ = state.publish_for("nora", Verdict {
          reason,
          places: spots.map(it => place_of[Int(it)]),
        })

        history.push([areas_of(spots)])
      }
      :publish_conflict(spot, named) => {
        places: List<Place> = [place_of[Int(spot)]]
        _ = state.publish_for("nora", Verdict {
          reason: :conflict,
          places,
          other_areas: [named.name],
        })

        history.push([areas_of([spot]) + [named]])
      }
      :resolve(who, pick, spot) => {
        if history.is_empty() { continue }
        at = Int(pick) % history.size
        (id, seen) = (NoteId(at + 1), history[at].size)
        if inbox_of(state, who).any(message => message.0 == id) {
          state.resolve(who.name, id, seen, place_of[Int(spot)])
          history[at].push(areas_of([spot]))
        } else {
          expect state.resolve(who.name, id, seen, place_of[Int(spot)]) fails Refusal.not_received
        }
      }
      :follow_step(who, area) => {
        after = cursors.swap_remove((who, area)) else 0
        match state.follow(who.name, area.name, after, batch_size: 2) {
          some(next) => cursors[(who, area)] = next
          none => following.push((who, area))
        }
      }
      :unfollow(who, area) => {
        state.unfollow(who.name, area.name)
        following.retain(pair => pair != (who, area))
      }
    }

    for who in Researcher.all {
      (had, has) = (inbox_of(before, who), inbox_of(state, who))
      expect has[..had.size] == had and Set.of(has).size == has.size
      for at, revisions in history {
        latest = (NoteId(at + 1), revisions.size)
        areas = revisions[revisions.size - 1]
        is_due =
          had.any(message => message.0 == latest.0) or areas.any(area => following.has((who, area)))
        is_catching_up = areas.any(area => step == :follow_step(who, area))
        if is_due or not is_catching_up { expect has.has(latest) == is_due }
      }
    }
  }
}
