// Where a collector has been lately.
import server/store
import ./evidence { max_recent_locations }
import ./notes { NoteId }
import ./places { Id }

const max_age = 7 * 24h
const time_on_site = 6h

// The collector checked in at `location`, or wrote `note` about it.
pub data Visit { location: Id, time: Moment, note: NoteId? = none }

// The latest visit comes first.
pub type Trail { visits: List<Visit> = [] } where visits.size <= max_recent_locations

pub Trail is store.Row

pub fn Trail.new() -> Trail { Trail {} }

// Replaces any visit that came from the same note, so that a wrong guess stops misleading once it
// has been put right.
pub fn Trail.add(edit self, visit: Visit) {
  var visits = @visits.filter(earlier => visit.note is none or earlier.note != visit.note)
  at = visits.find_where(other => other.time <= visit.time) else visits.size
  visits.insert(at, visit)
  visits.truncate(max_recent_locations)
  @visits = visits
}

pub fn Trail.recent_locations(self, now: Moment) -> List<Id> {
  @visits.filter(visit => now - visit.time <= max_age).map(visit => visit.location)
}

// The collector said that they were standing in `place`. It's kept apart from their trail, since
// later visits don't push it out.
pub data Site { place: Id, since: Moment }

pub Site is store.Row

pub fn Site.place_at(self, now: Moment) -> Id? {
  if now - @since < time_on_site { @place } else { none }
}
