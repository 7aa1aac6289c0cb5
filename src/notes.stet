// A field note as its collector wrote it, and the decisions about which place it concerns.
import json { Json }
import ./places { Name }
import ./verdicts { Verdict }

const max_text_size = 16_000
const max_ref_size = 100

pub type NoteId = distinct Int  // Counts from 1.

pub type NoteText = Text where it.size <= max_text_size

// The collector's own name for a note, which makes it safe to send again.
pub type Ref = Text where 1 <= it.size <= max_ref_size

// Nothing here is ever trimmed, normalized or corrected.
pub data Written is Json {
  place: Name,  // the name of the place that the note concerns
  text: NoteText,
  parish: Name? = none,
  county: Name? = none,
}

pub data Note {
  collector: Text,
  published: Moment,
  written: Written,
  ref: Ref? = none,
  turn: Int = 0,  // where it stands in its collector's trail, or 0 if an older broker saved it
}

// One decision about a note. Revision 1 is the broker's own, and each later one is a researcher's.
pub data Revision {
  serial: Int,  // its position among all notes' revisions, in the order that they were saved
  verdict: Verdict,
  resolved_by: Text? = none,
}
