# Notes

## Open questions
- **What counts as "explicitly named"?** A note's `parish` and `county` fields do, and so does wording such as "Co. Kerry", "parish of Ventry" or "Ballybeg, Kerry" in its text. The broker doesn't understand sentences, so "born in Co. Cork" names Cork too. A field overrides the text.
- **What if the named area has no such place?** The list or the collector may be wrong, so the note is doubtful, and context isn't used.
- **Who may resolve a note?** Any researcher who has received it, even after it has left their area.

## Rules that must always hold
1. If I name a parish or a county, context never settles my note anywhere else.
2. A tie is never presented as a certain match.
3. A doubtful note reaches every candidate's area, and stays doubtful until a researcher resolves it.
4. When a note is reassigned, everyone who received it is told.
5. My note's spelling stays exactly as I wrote it.
6. Once the broker has confirmed a note or a resolution, it isn't lost.
