// Where a collector has been lately.
import server/store
import ./evidence { max_recent_locations }
import ./notes { NoteId }
import ./places { Id }

const max_age = 7 * 24h
const time_on_site = 6h

// The collector checked in at `location`, or wrote `note` about it. `turn` numbers their check-ins
// and notes from 1, in the order that they were accepted, since the clock may stand still or go
// back. It's 0 if an older broker saved the check-in or the note.
pub data Visit { location: Id, time: Moment, note: NoteId? = none, turn: Int = 0 }

// The latest visit comes first. `turns` is how many the collector has taken.
pub type Trail { visits: List<Visit> = [], turns: Int = 0 }
  where visits.size <= max_recent_locations

pub Trail is store.Row

pub fn Trail.new() -> Trail { Trail {} }

pub fn Trail.take_turn(edit self) -> Int {
  @turns += 1
  @turns
}

// Corrects any visit that came from the same note, so that a wrong guess stops misleading once it
// has been put right.
pub fn Trail.add(edit self, visit: Visit) {
  // No visit is ever put ahead of one that was accepted after it.
  claim if (old self).is_in_order() { @is_in_order() }

  var visits = @visits
  if visit.note is not none and visits.find_where(other => other.note == visit.note) is some(at) {
    visits[at].location = visit.location
  } else {
    later = visits.find_last_where(other => other.is_after(visit))
    visits.insert(if later is some(last) { last + 1 } else { 0 }, visit)
    visits.truncate(max_recent_locations)
  }

  @visits = visits
}

spec fn Trail.is_in_order(self) -> Bool {
  every at in 0..@visits.size {
    every behind in at..@visits.size { @visits[at].turn >= @visits[behind].turn }
  }
}

fn Visit.is_after(self, other: Visit) -> Bool {
  if @turn != other.turn { return @turn > other.turn }

  // An older broker saved both. If only their times can tell, and don't, the one that's already in
  // the trail stays ahead.
  if @note is some(id) and other.note is some(other_id) {
    id > other_id
  } else {
    @time >= other.time
  }
}

pub fn Trail.recent_locations(self, now: Moment) -> List<Id> {
  @visits.filter(visit => now - visit.time <= max_age).map(visit => visit.location)
}

// The collector said that they were standing in `place`. It's kept apart from their trail, since
// later visits don't push it out.
pub data Site { place: Id, since: Moment }

pub Site is store.Row

pub fn Site.place_at(self, now: Moment) -> Id? {
  if now - @since < time_on_site { @place } else { none }
}
