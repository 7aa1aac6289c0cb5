// What goes over the wire. Each line is one JSON object, in both directions.
import json { Json }
import ./gazetteer { Parish }
import ./notes { NoteId, NoteText }
import ./places { Area, Name, Place }

// A note of the largest size fits even if each of its bytes is written as a \u escape.
pub const max_line_size = 128 << 10

pub type Request = find(Find) | publish(Publish)
pub Request is Json { tag = :member("op") }

pub data Find { name: Name }
pub data Publish { place: Name, text: NoteText, parish: Name? = none, county: Name? = none }

pub type Reply = found(Found) | published(Published) | error(Refusal)
pub Reply is Json { tag = :member("type") }

pub data Found { places: List<Place>, parishes: List<Parish>, counties: List<Area> }
pub data Published { note: NoteId }

pub data Refusal { code: Code, message: Text }

pub type Code =
  | bad_request      // The line isn't a request.
  | too_long         // The line is over `max_line_size`.
  | try_later        // Nothing was done.
  | outcome_unknown  // The change may or may not have been saved.

pub fn parse(line: [u8]) -> Request {
  json.decode_strict<Request>(line) catch e { fail Refusal { code: :bad_request, message: "{e}" } }
}

pub fn Reply.line(self) -> Text { "{json.encode(self)}\n" }
