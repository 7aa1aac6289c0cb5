# Reviews

## 2027-01-09, at cefb0cb
Two bugs, both in reading a note's text. Each makes a note certain outside an area that it names, and that area is never told. Unless it says otherwise, each note below has the place "Ballybeg", no fields, a new collector and the sample list.

### Bug 1: an address loses its county if a parish has the county's name
Many real counties share their name with a parish, such as Mayo, Down, Louth and Kildare. Add these to the sample list, which already has a Kilmore in Mayo:

    parishes: {"id": "mayo-parish", "county": "mayo", "names": ["Mayo"]}
              {"id": "kilmore-down", "county": "down", "names": ["Kilmore"]}
    places:   {"id": "ballybeg-mayo", "parish": "kilmore", "names": ["Ballybeg"]}
              {"id": "ballybeg-down", "parish": "kilmore-down", "names": ["Ballybeg"]}

- **Input:**

      {"op":"check_in","at":"ballybeg-down"}
      {"op":"publish","place":"Ballybeg","text":"Ballybeg\nKilmore Parish\nMayo"}

- **Right answer:** `certain`, `named`, ballybeg-mayo. The address is a parish and a county. SPEC.md says that a named county always outweighs context, and so do rules 1 and 7 of NOTES.md. That's the answer with a comma after "Parish", or if mayo-parish is taken off the list.
- **It gave:** `certain`, `recent`, ballybeg-down, and a follower of mayo got nothing. On site there it's `on_site` in Down, and with no check-in it's a tie of the two.
- **Likewise:** "Ballybeg, Kilmore parish - Mayo County" and "Ballybeg in Kilmore parish Mayo". "Ballybeg\nVentry Parish\nMayo" should be a conflict, and is certain in Kerry.

NOTES.md gives a marker between two names to the second. That doesn't excuse it, since the parish of Mayo isn't in Down either.

### Bug 2: a marked area is lost if a dash and another area follow it
- **Input:** "A well in Kerry County - Down by the shore."
- **Right answer:** doubtful, and sent to Kerry. README.md says that a marked area is named wherever it stands. NOTES.md says that if the second name may begin something else, both are named, which is a conflict. That's the answer with "down" in lower case, or with a colon for the dash.
- **It gave:** `certain`, `named`, ballybeg-inishargy, in Down. A follower of kerry got nothing. An en dash does the same.
- **Likewise:** "A well in Ventry Parish - Buttevant people come to it." is certain at ballybeg-buttevant, though with "parish" in lower case it's a conflict.

### For the owner to decide
These follow README.md, but could hurt a user.
1. **Being on site outweighs a county that's plainly given, if it isn't marked or an address.** On site at ballybeg-buttevant, "Ballybeg townland, Kerry.", "Ballybeg, Corkaguiny, Kerry", "Ballybeg is in Kerry." and "Kerry: a holy well" are certain in Cork, and Kerry isn't told. Without the site, each is a tie in Kerry. The open question in NOTES.md doesn't cover this.
2. **A county that's only someone's birthplace outweighs the site.** On site at ballybeg-ventry, "Told by a man born in Co. Cork." is certain in Cork.
3. **The Down Survey, a standard source for place names, is read as County Down.** "A well in Co. Kerry. It is spelled Ballybeg in the Down Survey." and "Ballybeg (Down Survey, 1656), Co. Kerry" are certain in Down. After a check-in at ventry, so is "It is on the Down Survey.", and the collector's next plain note follows it there.
4. **Other accidental addresses also override a marked county without warning.** "Ballybeg, Dún Beag fort is near. Co. Kerry" is certain in Down. So is "A well in Co. Kerry. The road goes to Ballybeg, down\nby the river.", only because of where its line wraps. On a list with a County Derry, and a townland of that name in Cork, "Ballybeg, Derry, Co. Cork" is certain in County Derry.
5. **"Ballybeg, Co. West Meath" is an address in Meath,** on a list that has Meath and Westmeath but not that form.
6. **An area in the `place` field isn't read.** The place "Ballybeg, Co. Kerry" is refused with the text "A well.", and with "Told by a man from Co. Cork." it's `unlisted`, with only Cork counting.
7. **An English "Sh" is taken for a mutation, but an apostrophe makes a different name.** On a list with both, "Sheskin" can be certain at Seskin. "Kings Hill" is `only` at a Kings Hill, and a King's Hill isn't offered.

### What was tried, with nothing else found
- About 190 notes written by hand, on the sample list and on one where townlands, parishes and counties share names. Then 2,160 layouts of one address on two lists, and 60,000 drawn notes with a named area among other words.
- Malformed lines, the largest numbers, and odd Unicode in names, with `teach` and `forget`. 72,000 drawn notes gave no panic.
- A stranger, a collector who sends a researcher's requests, and a researcher who resolves a note that they never had. All were refused.
- Eleven clients at once, repeating refs, going on site, following, teaching and resolving, through six kills. All 12,397 confirmed notes and 5,831 resolutions were kept, with no duplicate, no gap in an inbox and no recipient left untold.
- A second broker on the same data, data reached through a link, and each data file cut short or removed. It either kept the inbox that was checked or refused to start.
- The largest notes on 64,000 places. The slowest took 0.6 s.

The end of the six hours on site wasn't tried in the built broker.
