// What goes over the wire. Each line is one JSON object, in both directions.
import json { Json }
import ./gazetteer { Parish }
import ./notes { NoteId, NoteText }
import ./people { Role }
import ./places { Area, Name, Place }
import ./refusals { Refusal }

// A note of the largest size fits even if each of its bytes is written as a \u escape.
pub const max_line_size = 128 << 10

pub type Request = sign_in(SignIn) | find(Find) | publish(Publish)
pub Request is Json { tag = :member("op") }

pub data SignIn { token: Text }
pub data Find { name: Name }
pub data Publish { place: Name, text: NoteText, parish: Name? = none, county: Name? = none }

pub type Reply = signed_in(SignedIn) | found(Found) | published(Published) | error(Problem)
pub Reply is Json { tag = :member("type") }

pub data SignedIn { name: Text, role: Role }
pub data Found { places: List<Place>, parishes: List<Parish>, counties: List<Area> }
pub data Published { note: NoteId }

pub data Problem { code: Refusal, message: Text }

pub fn parse(line: [u8]) -> Request { json.decode_strict<Request>(line) }

pub fn refuse(code: Refusal) -> Reply { :error(Problem { code, message: code.message }) }

pub fn Reply.line(self) -> Text { "{json.encode(self)}\n" }
