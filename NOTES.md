# Notes

## Rules that must always hold
1. The broker never settles my note by itself outside an area that counts in it. So if none of its candidates is in them all, it isn't certain. The areas that count are my fields, my addresses and the areas that I mark as README.md describes, by any of their listed names, unless a field or an address overrides them. No context outweighs them, whether it's another area that I mention, a near or taught spelling, where I've been or where I'm on site.
2. A tie is never presented as a certain match.
3. Every note that's accepted goes to at least one listed area. A doubtful one reaches every candidate's area, and stays doubtful until a researcher resolves it. A conflict, or a note with no candidate, reaches each listed area that counts in it, and the county of each such parish.
4. When a note is reassigned, everyone who received it is told.
5. My note's spelling stays exactly as I wrote it.
6. Once the broker has confirmed a note, a resolution, a `teach` or a `forget`, it isn't lost.
7. The broker never calls my note certain by itself at a place for which my spelling is neither listed nor taught, even if I'm on site there.
8. The reason `on_site` is only ever given for the place where my own latest check-in said that I was on site. For a note that doesn't have that place among its candidates, being on site changes nothing that a plain check-in wouldn't.
9. Resolving one of my notes never puts it ahead of a check-in or a note that I sent after it.

## Other rules
### Fields and spellings
- A note is refused if a field names an area that isn't on the list, and that error comes before the one that asks for a parish or county.
- A field has one marker at most, before or after the name. If the whole field is a listed name of its kind, that comes first.
- A bare prefix such as "h-", or an accent by itself, counts as a name with no letter. Nothing is near such a name.
- Since case makes no difference, "An Túr" may mean a place that's listed as "An tÚr".
- In finding near places, a digit counts as a letter, and two letters that are swapped count as two changes.
- `forget` removes every teaching of that place that a note with that name would match, however it was typed. If the place has left the list and isn't taught for that name, it gets `unknown_place`.

### Names in a text
- The longest name wins, so "Ballybeg East" isn't "Ballybeg". A name may be wrapped over a line break, but if the part before the break is a name too, the whole counts only if it ends its phrase. So "Ballybeg" above "East of the church" isn't "Ballybeg East".
- A name has no punctuation inside it, or just what the list gives it, as in "Knockroe (Mason)". Hyphens, apostrophes and the dot of "St." don't count. An address comes first, so "Ballybeg (Ventry)" has one even if it's a name on the list.
- A note's unlisted name is read as if the list had it, with the punctuation that its `place` gives it. A listed area that's marked inside it still counts, where the text repeats a name such as "Tobar na Súl, Co. Kerry".
- An item's number has up to three digits, or is a letter or a Roman numeral. It has a closing bracket after it, as in "1)" or "(b)", or opens a line or a sentence and has a dash, as in "1 -". The end of "(aged 80)" isn't one.
- "Down Survey" is read in any case. "County of" counts as a marker straight before it, but a marker with an article after it doesn't, as in "In this county the Down Survey".

### Addresses
- A name that a county and a parish share is the parish if a county follows, and otherwise the county.
- A direction may be joined to its county by a hyphen or a line break. Any other punctuation after it breaks the address.
- An unlisted name in lower case is passed over if it reads as ordinary words, as in "Ballybeg, parish records say" or "Ballybeg in the next parish".

### Markers
- A marker between two listed names belongs to the second, as in "down County Kerry way". If a dash, other punctuation or a line break follows the marker, or the second may begin something else, as in "Kerry county down by the river", both are named, though only the first can be an address. With no address or field to override them, that's a conflict.
- But in an address, a parish, its marker and then a county are that parish and that county, even if some parish has the county's name. "Parish: Mayo" or "Parish of Mayo" at the start of a line is still a parish.
- A marker that begins a new phrase, as "Parish: Ventry" does on a line of its own, doesn't mark the name before it. One that ends a line of words doesn't mark the note's own place on the next, if that has an address.
- A name that's listed with its marker means just the areas that are listed so. If one Kilmore is also listed as "Kilmore Parish", those words mean that one, as they do in a field.
- If a marker ends a listed name and another listed area follows, both are named. So with "Down County" listed, "Ballybeg, down County Kerry way" is a conflict, and has no address. The marker isn't part of the name in a label, as in "County: Kerry" below "Cork", or in "closed down co-op".
- A place that's listed as "Ventry Parish" doesn't keep those words from naming the parish, unless it's the note's own place. A longer name such as "Ventry Parish Hall" does.
- Outside an address, a marker that's repeated before a listed area names just that area, as in "County: Co. Kerry".
- "Parish Priest", "County Council" and a few like them don't name an area by themselves, though "Cork County Council" names Cork.

### Choosing a place
- A tie's candidates are the places that are level at the top. The areas of those behind them don't get the note.
- A name counts once, however often and in however many forms it's given. So for each candidate, two names count as the better of them if something near it has both. A form of the note's own name doesn't count at all, even if only one candidate has it, as in "Ballybeg (Ballybegg)".
- A parish or county that's mentioned in passing also scores as one of the other names. A place whose parish and county are both mentioned is ahead of one that has only one of them.
- A note is decided by what's taught, and by its collector's site, at the moment that it's saved. Being on site is over at exactly six hours by the broker's clock, and going on site again starts another six.
- A resolution corrects the collector's recent locations for later notes, and adds one if the note hadn't, as for an `on_site` note. It doesn't reopen other notes.
- The clock only says when a recent location is over a week old, so putting it back doesn't change their order. But if an older broker saved both a check-in and a note that isn't yet a location, resolving the note goes by their times, and puts it behind the check-in if they're equal.
- A passing name isn't taken for a parish or a county if a place outside that area has it too.

### Requests
- Any researcher who has received a note may resolve it, even after it has left their area. They may choose any place on the list, even one with another name.
- Sending a `ref` again with the same note gives that note's latest decision. With a different note it's refused.
- A `follow` that fails or gets no reply may have delivered only some of the earlier notes. If so, the area isn't yet listed in `following`.
- A bad first line, a wrong token or a line that's too long closes the connection. Other errors don't.

### When the files change
- Changing the list of places, or the broker's rules, doesn't change earlier decisions, which keep the names and areas that they had.
- A taught place that has left the list counts again if it comes back, and so does a collector's site within their six hours.
- Someone who is changed from researcher to collector keeps the areas that they follow, until they unfollow them.
