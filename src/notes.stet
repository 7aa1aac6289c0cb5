// A field note, as its collector wrote it.
import json { Json }
import ./places { Name }

const max_text_size = 16_000

pub type NoteId = distinct Int  // Counts from 1.

pub type NoteText = Text where it.size <= max_text_size

// Nothing here is ever trimmed, normalized or corrected.
pub data Written is Json {
  place: Name,  // the name of the place that the note concerns
  text: NoteText,
  parish: Name? = none,
  county: Name? = none,
}

pub data Note { collector: Text, published: Moment, written: Written }
