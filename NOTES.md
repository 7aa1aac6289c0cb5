# Notes

## Open questions
- **What counts as "explicitly named"?** A note's `parish` and `county` fields do, and so does wording such as "Co. Kerry", "parish of Ventry" or "Ballybeg, Kerry" in its text. The broker doesn't understand sentences, so "born in Co. Cork" and "not in Co. Cork" name Cork too. Each field overrides what the text names of its kind.
- **Is "a Kerry man" explicit?** Not quite. It outweighs neighbors and recent locations if Kerry has a candidate, and is otherwise ignored.
- **What if the named area has no such place, or isn't on the list?** The list or the collector may be wrong, so the note is doubtful, and context isn't used. It offers the places that match either the parish or the county, or failing that, all of them. But a field that names an unlisted area is refused, so that the collector can correct it.
- **What if the place's name isn't on the list?** The note is refused, since it has no area to go to.
- **Who may resolve a note, and to where?** Any researcher who has received it, even after it has left their area. They may choose any place on the list, even one with another name or outside the area that the note names.

## Rules that must always hold
1. If I name a parish or a county, context never settles my note anywhere else.
2. A tie is never presented as a certain match.
3. A doubtful note reaches every candidate's area, and stays doubtful until a researcher resolves it.
4. When a note is reassigned, everyone who received it is told.
5. My note's spelling stays exactly as I wrote it.
6. Once the broker has confirmed a note or a resolution, it isn't lost.

## Other rules
- A tie's candidates are the places that are level at the top. The areas of those behind them don't get the note.
- If the text names two counties, or two parishes, the place may be in either.
- A name counts once, however often and in however many forms it's given. The longest name wins, so "Ballybeg East" isn't "Ballybeg".
- A passing name isn't taken for a parish or a county if a place outside that area has it too.
- A one-word county that opens a sentence and runs on into it, as in "Down by the well", is ignored.
- "Parish Priest", "County Council" and a few like them don't name an area.
- A resolution corrects the collector's recent locations for later notes. It doesn't reopen other notes.
- Sending a `ref` again with the same note gives that note's latest decision. With a different note it's refused.
- A `follow` that fails or gets no reply may have delivered only some of the earlier notes. If so, the area isn't yet listed in `following`.
- Changing the list of places doesn't change earlier decisions, which keep the names and areas that they had.
- Someone who is changed from researcher to collector keeps the areas that they follow, until they unfollow them.
- A bad first line, a wrong token or a line that's too long closes the connection. Other errors don't.
