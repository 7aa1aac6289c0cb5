// What goes over the wire. Each line is one JSON object, in both directions.
import json { Json }
import ./gazetteer { Parish }
import ./notes { NoteId, NoteText, Ref, Written }
import ./people { Role }
import ./places { Area, Id, Name, Place }
import ./refusals { Refusal }
import ./spelling
import ./verdicts { Reason, Verdict }

// A note of the largest size fits even if each of its bytes is written as a \u escape.
pub const max_line_size = 128 << 10

pub type Request =
  | sign_in(SignIn)
  | find(Find)
  | check_in(CheckIn)
  | publish(Publish)
  | follow(Follow)
  | unfollow(Follow)
  | listen(Listen)
  | resolve(Resolve)
  | teach(Teach)
  | forget(Teach)

pub Request is Json { tag = :member("op") }

pub data SignIn { token: Text }
pub data Find { name: Name }
pub data CheckIn { at: Id, on_site: Bool = false }

pub data Publish {
  place: Name,
  text: NoteText,
  parish: Name? = none,
  county: Name? = none,
  ref: Ref? = none,
}

pub data Follow { area: Id }
pub data Listen { after: Int = 0 }
pub data Resolve { note: NoteId, revision: Int, place: Id }
pub data Teach { name: Spelling, place: Id }

pub type Spelling = Name where not spelling.is_blank(it), "needs a letter or a digit"

// Each request gets one reply, in order. A `note` isn't a reply to any, and may come between them.
pub type Reply =
  | signed_in(SignedIn)
  | found(Found)
  | ok
  | decided(Decision)
  | note(Message)
  | error(Problem)

pub Reply is Json { tag = :member("type") }

pub data SignedIn { name: Text, role: Role, following: List<Id>, last_seq: Int }

pub data Found {
  places: List<Place>,
  parishes: List<Parish>,
  counties: List<Area>,
  near: List<Place>,
  taught: List<Place>,
}

pub type Status = certain | doubtful

pub data Decision {
  note: NoteId,
  revision: Int,
  status: Status,
  reason: Reason,
  places: List<Place>,
}

pub type Event =
  | published
  | resolved    // A researcher settled a doubtful note, or confirmed a certain one.
  | reassigned  // A researcher moved a certain note to another place.

// This repeats a Decision's fields, since JSON's proofs don't cover a type that has a
// `format.Flat`.
pub data Message {
  seq: Int,
  event: Event,
  note: NoteId,
  revision: Int,
  status: Status,
  reason: Reason,
  places: List<Place>,
  was: List<Place>?,  // the places of the revision before
  resolved_by: Text?,
  collector: Text,
  published: Moment,
  written: Written,
}

pub data Problem { code: Text, message: Text }

pub fn parse(line: [u8]) -> Request {
  claim if succeeds { json.means_strictly(json.unmarked(line), result) }

  json.decode_strict<Request>(line)
}

pub fn decision(note: NoteId, revision: Int, verdict: Verdict) -> Decision {
  // A tie is never presented as certain, and a note that's presented as certain has one place.
  claim (result.status is :doubtful) == (verdict.reason is :tie | :conflict | :spelling | :unlisted)
  claim result.places == verdict.places
  claim if result.status is :certain { result.places.size == 1 }

  status: Status = if verdict.reason.is_certain { :certain } else { :doubtful }
  Decision { note, revision, status, reason: verdict.reason, places: verdict.places }
}

pub fn refuse(refusal: Refusal) -> Reply { refuse_with(refusal, refusal.message) }

pub fn refuse_with(refusal: Refusal, message: Str) -> Reply {
  :error(Problem { code: refusal.code(), message })
}

pub spec fn Reply.is_written_as(self, line: [u8]) -> Bool {
  line.last() == '\n' and json.spells(line[..line.size - 1], self)
}

pub fn Reply.line(self) -> Text {
  // Whatever a note holds, its message is one line, which any reader of JSON takes for just that.
  claim @is_written_as(result)

  "{json.encode(self)}\n"
}
