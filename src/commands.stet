// Carries out the requests. Each returns its reply once any change is safely on disk.
import cores
import server/rules
import server/saved_state
import ./evidence
import ./feed { Feed }
import ./gazetteer { Gazetteer }
import ./notes { NoteId, Written }
import ./people { Person }
import ./places { Id, Place }
import ./protocol { CheckIn, Find, Follow, Found, Listen, Publish, Reply, Resolve, SignedIn, Teach }
import ./refusals { Refusal }
import ./state { database, State }

pub fn welcome(person: Person) -> Reply {
  state = database.state()
  :signed_in(SignedIn {
    name: person.name,
    role: person.role,
    following: state.areas_followed(person.name),
    last_seq: state.inboxes.size(person.name),
  })
}

pub fn find(list: Gazetteer, request: Find) -> Reply {
  meanings = list.meanings(request.name)

  // A listed name has no near places, so it needn't wait for a helper thread.
  near: List<Place> = if meanings.places.is_empty() {
    cores.compute(() => list.places_near(request.name)) else fail Refusal.try_later
  } else {
    []
  }

  :found(Found {
    places: list.places_called(request.name),
    parishes: meanings.parishes.filter_map(id => list.parish(id)),
    counties: meanings.counties.filter_map(id => list.county(id)),
    near,
    taught: list.places_among(database.state().taught(request.name)),
  })
}

pub fn check_in(list: Gazetteer, collector: Person, request: CheckIn) -> Reply {
  // It saves what this collector said, and confirms that only once it has been saved.
  claim before State.check_in(_, name, at, on_site, _) {
    name == collector.name and at == request.at and on_site == request.on_site
  }

  claim if succeeds { State.check_in returned _ and was_saved(result) }

  if not list.has(request.at) { fail Refusal.unknown_place }
  if request.on_site and list.place(request.at) is none { fail Refusal.unknown_place }

  database.change(rules.no_caller(), (state, tx) => {
    state.check_in(collector.name, request.at, request.on_site, tx.now)
    Reply.ok
  })
}

// What's taught for a note's name has changed since the note was weighed.
data Retaught { taught: List<Id> }

pub fn publish(list: Gazetteer, collector: Person, request: Publish) -> Reply {
  // What's saved is what this collector sent, letter for letter.
  claim before State.publish(_, name, note, _, _, _) {
    name == collector.name
      and note.place == request.place
      and note.text == request.text
      and note.parish == request.parish
      and note.county == request.county
  }

  // Its verdict is the one that placing.stet describes, for what's taught and where its collector
  // is on site as it's saved.
  claim before State.publish(state, name, note, _, verdict, now) {
    if evidence.gather(list, note, state.taught(note.place)) returns clues {
      recent = state.trail(name).recent_locations(now)
      verdict == clues.verdict(list, recent, state.site(name, now))
    }
  }

  // The reason `on_site` is only for the place where this collector is on site.
  claim before State.publish(state, _, _, _, verdict, now) {
    if verdict.reason is :on_site { state.site(collector.name, now) == verdict.places[0].id }
  }

  // It's confirmed only once its change has been saved, or if it was saved before.
  claim if succeeds { was_saved(result) or State.find_repeat returned some(_) }

  Publish { place, text, parish, county, ref } = request
  written = Written { place, text, parish, county }

  // A repeat is answered even if the list has changed since, and would refuse the note now.
  saved = database.state()
  if saved.find_repeat(collector.name, ref, written) is some(id) { return standing(saved, id) }

  // A long note about a common name can take a second to weigh, so that's done outside the change,
  // where other clients needn't wait for it. But a note is decided by what's taught as it's saved.
  // So if its name is taught or forgotten meanwhile, the change gives up, and it's weighed again.
  var taught = saved.taught(place)
  loop {
    clues = cores.compute(() => evidence.gather(list, written, taught)) else fail Refusal.try_later

    // The three `prove` lines lead to the claim about the verdict. First, the helper thread's clues
    // are those that `gather` would give here.
    prove if evidence.gather(list, written, taught) returns again { identical(again, clues) }
    return database.change(rules.no_caller(), (state, tx) => {
      if state.find_repeat(collector.name, ref, written) is some(id) { return standing(state, id) }
      if state.taught(place) != taught { fail Retaught { taught: state.taught(place) } }

      // What's taught hasn't changed, so they're also those that it would give now.
      prove identical(state.taught(place), taught)
      prove if evidence.gather(list, written, state.taught(place)) returns again {
        identical(again, clues)
      }

      recent = state.trail(collector.name).recent_locations(tx.now)
      verdict = clues.verdict(list, recent, state.site(collector.name, tx.now))
      id = state.publish(collector.name, written, ref, verdict, tx.now)
      standing(state, id)
    }) catch Retaught(latest) {
      taught = latest.taught
      continue
    }
  }
}

// Whether the reply came from a change that's on disk.
spec fn was_saved(reply: Reply) -> Bool {
  any saved_state.Database<State>.change<Reply>(_, _, _) returned saved { identical(saved, reply) }
}

fn standing(state: State, id: NoteId) -> Reply {
  // The reply shows a decision as it was saved, so a tie is never called certain.
  claim result is :decided(decision)
    and decision.note == id
    and state.revision(id, decision.revision) is some(revision)
    and decision.places == revision.verdict.places
    and (decision.status is :doubtful)
      == (revision.verdict.reason is :tie | :conflict | :spelling | :unlisted)

  number = state.revision_count(id)
  latest = state.revision(id, number) else panic("a note's revisions are numbered from 1")
  :decided(protocol.decision(id, number, latest.verdict))
}

// The place may be any on the list, since the collector may have had the name wrong.
pub fn resolve(list: Gazetteer, person: Person, request: Resolve) -> Reply {
  claim before State.resolve(_, name, _, _, _) {
    name == person.name and person.role is :researcher
  }

  // It resolves just what was asked, and confirms that only once it has been saved.
  claim before State.resolve(_, _, id, seen, place) {
    id == request.note and seen == request.revision and list.place(request.place) == place
  }

  claim if succeeds { State.resolve returned _ and was_saved(result) }

  if person.role is not :researcher { fail Refusal.researchers_only }
  place = list.place(request.place) else fail Refusal.unknown_place

  database.change(rules.no_caller(), (state, _) => {
    state.resolve(person.name, request.note, request.revision, place)
    standing(state, request.note)
  })
}

pub fn follow(list: Gazetteer, person: Person, request: Follow) -> Reply {
  if person.role is not :researcher { fail Refusal.researchers_only }
  if not list.has_area(request.area) { fail Refusal.unknown_area }

  // Each step is a change of its own, so that a county's whole history doesn't hold up other
  // clients.
  var next: Int? = 0
  while next is some(after) {
    next = database.change(
      rules.no_caller(),
      (state, _) => state.follow(person.name, request.area, after),
    )
  }

  :ok
}

// This works for an area that has left the list, too.
pub fn unfollow(list: Gazetteer, person: Person, request: Follow) -> Reply {
  database.change(rules.no_caller(), (state, _) => {
    is_known = list.has_area(request.area) or state.areas_followed(person.name).has(request.area)
    if not is_known { fail Refusal.unknown_area }
    state.unfollow(person.name, request.area)
  })

  :ok
}

pub fn teach(list: Gazetteer, person: Person, request: Teach) -> Reply {
  claim before State.teach(_, name, place) { name == request.name and place == request.place }
  claim if succeeds { State.teach returned _ and was_saved(result) }

  if person.role is not :researcher { fail Refusal.researchers_only }
  if list.place(request.place) is none { fail Refusal.unknown_place }

  database.change(rules.no_caller(), (state, _) => {
    state.teach(request.name, request.place)
    Reply.ok
  })
}

// This works for a taught place that has left the list, too.
pub fn forget(list: Gazetteer, person: Person, request: Teach) -> Reply {
  claim before State.forget(_, name, place) { name == request.name and place == request.place }
  claim if succeeds { State.forget returned _ and was_saved(result) }

  if person.role is not :researcher { fail Refusal.researchers_only }

  database.change(rules.no_caller(), (state, _) => {
    if list.place(request.place) is none and not state.taught(request.name).has(request.place) {
      fail Refusal.unknown_place
    }

    state.forget(request.name, request.place)
    Reply.ok
  })
}

pub fn listen(person: Person, request: Listen, edit feed: Feed?) -> Reply {
  // A client that started past the end would silently miss the messages up to there.
  if not (0 <= request.after <= database.state().inboxes.size(person.name)) {
    fail Refusal.unknown_seq
  }

  feed = Feed { person: person.name, sent: request.after }
  :ok
}
