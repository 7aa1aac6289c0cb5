// Carries out the requests. Each returns its reply once any change is safely on disk.
import server/rules
import ./evidence
import ./gazetteer { Gazetteer }
import ./notes { Note, Written }
import ./people { Person }
import ./protocol { CheckIn, Find, Found, Publish, Reply }
import ./refusals { Refusal }
import ./state { database }
import ./trails { Visit }

pub fn find(list: Gazetteer, request: Find) -> Reply {
  meanings = list.meanings(request.name)
  :found(Found {
    places: list.places_called(request.name),
    parishes: meanings.parishes.filter_map(id => list.parish(id)),
    counties: meanings.counties.filter_map(id => list.county(id)),
  })
}

pub fn check_in(list: Gazetteer, collector: Person, request: CheckIn) -> Reply {
  if not list.has(request.at) { fail Refusal.unknown_place }

  database.change(rules.no_caller(), (state, tx) => {
    state.add_visit(collector.name, Visit { location: request.at, time: tx.now })
  })

  :ok
}

pub fn publish(list: Gazetteer, collector: Person, request: Publish) -> Reply {
  Publish { place, text, parish, county } = request
  written = Written { place, text, parish, county }
  clues = evidence.gather(list, written)
  database.change(rules.no_caller(), (state, tx) => {
    verdict = clues.verdict(list, state.trail(collector.name).recent_locations(tx.now))
    id = state.publish(Note { collector: collector.name, published: tx.now, written }, verdict)
    Reply.decided(protocol.decision(id, 1, verdict))
  })
}
