// Carries out the requests. Each returns its reply once any change is safely on disk.
import server/rules
import ./gazetteer { Gazetteer }
import ./notes { Note, Written }
import ./people { Person }
import ./protocol { Find, Found, Publish, Published, Reply }
import ./state { database }

pub fn find(list: Gazetteer, request: Find) -> Reply {
  meanings = list.meanings(request.name)
  :found(Found {
    places: list.places_called(request.name),
    parishes: meanings.parishes.filter_map(id => list.parish(id)),
    counties: meanings.counties.filter_map(id => list.county(id)),
  })
}

pub fn publish(collector: Person, request: Publish) -> Reply {
  Publish { place, text, parish, county } = request
  written = Written { place, text, parish, county }
  note = database.change(rules.no_caller(), (state, tx) => state.add_note(Note {
    collector: collector.name,
    published: tx.now,
    written,
  }))

  :published(Published { note })
}
