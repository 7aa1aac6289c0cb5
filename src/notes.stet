// A field note, as its collector wrote it.
import json { Json }

pub const max_name_size = 200
pub const max_text_size = 16_000

pub type NoteId = distinct Int  // Counts from 1.

pub type Name = Text where 1 <= it.size <= max_name_size
pub type NoteText = Text where it.size <= max_text_size

// Nothing here is ever trimmed, normalized or corrected.
pub data Written is Json {
  place: Name,  // the name of the place that the note concerns
  text: NoteText,
  parish: Name? = none,
  county: Name? = none,
}

pub data Note { published: Moment, written: Written }
