// Carries out the requests. Each returns its reply once any change is safely on disk.
import server/rules
import ./notes { Note, Written }
import ./protocol { Publish, Published, Reply }
import ./state { database }

pub fn publish(request: Publish) -> Reply {
  Publish { place, text, parish, county } = request
  written = Written { place, text, parish, county }
  note = database.change(rules.no_caller(), (state, tx) => state.add_note(Note {
    published: tx.now,
    written,
  }))

  :published(Published { note })
}
