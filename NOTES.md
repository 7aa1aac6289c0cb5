# Notes

## Open questions
- **Should rule 16 also cover a marker that today's rules give to the words after it?** In "Kerry County Down by the shore", and in "Ventry" above "Parish is dry", the first area doesn't count as marked, so the note can be certain elsewhere. They look like "down County Kerry way", or a line that begins "Parish maps show", so they're read as before. Naming both areas would be safe, but would make more conflicts.
- **Should "the Down" above "Survey of 1656" be the Survey?** It's wrapped as a name is, so it has to end its phrase, and there it's still County Down.

## Rules that must always hold
1. If I name a parish or a county, context never settles my note anywhere else.
2. A tie is never presented as a certain match.
3. A doubtful note reaches every candidate's area, and stays doubtful until a researcher resolves it.
4. When a note is reassigned, everyone who received it is told.
5. My note's spelling stays exactly as I wrote it.
6. Once the broker has confirmed a note, a resolution, a `teach` or a `forget`, it isn't lost.
7. If I write my place's county or parish as its one address, and give no field, the broker never settles the note anywhere else by itself, whatever other areas I mention and wherever I've been.
8. If none of its candidates is in all the areas that count in my note, the broker never calls it certain by itself, wherever I've been.
9. A conflict, or a note with no candidate, reaches each listed area that counts in it, and the county of each such parish.
10. The broker never calls my note certain by itself at a place for which my spelling is neither listed nor taught.
11. A near or taught spelling never outweighs an area that counts in my note.
12. Every note that's accepted goes to at least one listed area.
13. The reason `on_site` is only ever given for the place where my own latest check-in said that I was on site.
14. Being on site changes nothing for a note that doesn't have that place among its candidates, beyond what a plain check-in would.
15. Being on site never outweighs an area that counts in my note, and never makes an untaught near spelling certain.
16. If I mark a listed area, and no field or address overrides it, the broker never settles my note anywhere else by itself, whichever of its listed names I use.
17. Resolving one of my notes never puts it ahead of a check-in or a note that I sent after it.

## Other rules
- A tie's candidates are the places that are level at the top. The areas of those behind them don't get the note.
- A note is refused if a field names an area that isn't on the list, and that error comes before the one that asks for a parish or county.
- A field has one marker at most, before or after the name. If the whole field is a listed name of its kind, that comes first.
- A bare prefix such as "h-", or an accent by itself, counts as a name with no letter. Nothing is near such a name.
- In finding near places, a digit counts as a letter, and two letters that are swapped count as two changes.
- In the text, a note's unlisted name is read as if the list had it, with the punctuation that its `place` gives it. A listed area that's marked inside it still counts, as in a note whose `place` is "Tobar na Súl, Co. Kerry".
- A note is decided by what's taught at the moment that it's saved.
- `forget` removes every teaching of that place that a note with that name would match, however it was typed.
- A taught place that has left the list counts again if it comes back. Meanwhile, forgetting it gets `unknown_place` if it isn't taught for that name, as on a second try.
- Any researcher who has received a note may resolve it, even after it has left their area. They may choose any place on the list, even one with another name or outside the area that the note names.
- In an address, a name that a county and a parish share is the parish if a county follows, and otherwise the county.
- In an address, a direction may be joined to its county by a hyphen or a line break. Any other punctuation after it breaks the address.
- In an address, a parish, its marker and then a county are that parish and that county, even if some parish has the county's name. "Parish: Mayo" or "Parish of Mayo" at the start of a line is still a parish.
- Otherwise, a marker between two listed names belongs to the second, as in "down County Kerry way". If a dash, other punctuation or a line break follows the marker, or the second may begin something else, as in "Kerry county down by the river", both are named, though only the first can be an address. With no address or field to override them, that's a conflict.
- A name that's listed with its marker means just the areas that are listed so. If one Kilmore is also listed as "Kilmore Parish", those words mean that one, as they do in a field.
- If a marker ends a listed name and another listed area follows, both are named. So with "Down County" listed, "Ballybeg, down County Kerry way" is a conflict, and has no address. The marker isn't part of the name in a label, as in "County: Kerry" below "Cork", or in "closed down co-op".
- A place that's listed as "Ventry Parish" doesn't keep those words from naming the parish, unless it's the note's own place. A longer name such as "Ventry Parish Hall" does.
- A marker that begins a new phrase, as "Parish: Ventry" does on a line of its own, doesn't mark the name before it. One that ends a line of words doesn't mark the note's own place on the next, if that has an address.
- Outside an address, a marker that's repeated before a listed area names just that area, as in "County: Co. Kerry".
- In an address, an unlisted name in lower case is passed over if it reads as ordinary words, as in "Ballybeg, parish records say" or "Ballybeg in the next parish".
- A name counts once, however often and in however many forms it's given. So for each candidate, two names count as the better of them if something near it has both.
- A form of the note's own name in the text doesn't choose among its candidates, even if only one has it, as in "Ballybeg (Ballybegg)".
- The longest name wins, so "Ballybeg East" isn't "Ballybeg".
- Since case makes no difference, "An Túr" may mean a place that's listed as "An tÚr".
- In the text, a name has no punctuation inside it, or just what the list gives it, as in "Knockroe (Mason)". Hyphens, apostrophes and the dot of "St." don't count. An address comes first, so "Ballybeg (Ventry)" has one even if it's a name on the list.
- A name may be wrapped over a line break. If the part before the break is a name too, the whole counts only if it ends its phrase, so "Ballybeg", a line break and "East of the church" isn't "Ballybeg East".
- An item's number has up to three digits, or is a letter or a Roman numeral. It has a closing bracket after it, as in "1)" or "(b)", or opens a line or a sentence and has a dash, as in "1 -". The end of "(aged 80)" isn't one.
- A passing name isn't taken for a parish or a county if a place outside that area has it too.
- "Down Survey" is read in any case. "County of" counts as a marker straight before it, but a marker with an article after it doesn't, as in "In this county the Down Survey".
- "Parish Priest", "County Council" and a few like them don't name an area by themselves, though "Cork County Council" names Cork.
- A parish or county that's mentioned in passing also scores as one of the other names. A place whose parish and county are both mentioned is ahead of one that has only one of them.
- A note is `on_site` and not `named`, even if the areas that it names would have left just that place.
- Being on site is over at exactly six hours, by the broker's clock as the note is saved. Going on site again starts another six.
- If a collector's site leaves the list and comes back within their six hours, it counts again.
- A resolution corrects the collector's recent locations for later notes, and adds one if the note hadn't, as for an `on_site` note. It doesn't reopen other notes.
- The clock only says when a recent location is over a week old, so putting it back doesn't change their order. But if an older broker saved both a check-in and a note that isn't yet a location, resolving the note goes by their times, and puts it behind the check-in if they're equal.
- Sending a `ref` again with the same note gives that note's latest decision. With a different note it's refused.
- A `follow` that fails or gets no reply may have delivered only some of the earlier notes. If so, the area isn't yet listed in `following`.
- Changing the list of places, or the broker's rules, doesn't change earlier decisions, which keep the names and areas that they had.
- Someone who is changed from researcher to collector keeps the areas that they follow, until they unfollow them.
- A bad first line, a wrong token or a line that's too long closes the connection. Other errors don't.
