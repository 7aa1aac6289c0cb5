# Reviews
Bugs 1 to 5 below have since been fixed. Of the points for the owner, 1 is settled as it was, 3 is fixed, and so is the order of locations in 11.

## 2027-01-09, at cefb0cb
Two bugs, both in reading a note's text. Each makes a note certain outside an area that it names, and that area is never told. Unless it says otherwise, each note below has the place "Ballybeg", no fields, a new collector and the sample list.

### Bug 1: an address loses its county if a parish has the county's name
Many real counties share their name with a parish, such as Mayo, Down, Louth and Kildare. Add these to the sample list, which already has a Kilmore in Mayo:

    parishes: {"id": "mayo-parish", "county": "mayo", "names": ["Mayo"]}
              {"id": "kilmore-down", "county": "down", "names": ["Kilmore"]}
    places:   {"id": "ballybeg-mayo", "parish": "kilmore", "names": ["Ballybeg"]}
              {"id": "ballybeg-down", "parish": "kilmore-down", "names": ["Ballybeg"]}

- **Input:**

      {"op":"check_in","at":"ballybeg-down"}
      {"op":"publish","place":"Ballybeg","text":"Ballybeg\nKilmore Parish\nMayo"}

- **Right answer:** `certain`, `named`, ballybeg-mayo. The address is a parish and a county. SPEC.md says that a named county always outweighs context, and so do rules 1 and 7 of NOTES.md. That's the answer with a comma after "Parish", or if mayo-parish is taken off the list.
- **It gave:** `certain`, `recent`, ballybeg-down, and a follower of mayo got nothing. On site there it's `on_site` in Down, and with no check-in it's a tie of the two.
- **Likewise:** "Ballybeg, Kilmore parish - Mayo County" and "Ballybeg in Kilmore parish Mayo". "Ballybeg\nVentry Parish\nMayo" should be a conflict, and is certain in Kerry.

NOTES.md gives a marker between two names to the second. That doesn't excuse it, since the parish of Mayo isn't in Down either.

### Bug 2: a marked area is lost if a dash and another area follow it
- **Input:** "A well in Kerry County - Down by the shore."
- **Right answer:** doubtful, and sent to Kerry. README.md says that a marked area is named wherever it stands. NOTES.md says that if the second name may begin something else, both are named, which is a conflict. That's the answer with "down" in lower case, or with a colon for the dash.
- **It gave:** `certain`, `named`, ballybeg-inishargy, in Down. A follower of kerry got nothing. An en dash does the same.
- **Likewise:** "A well in Ventry Parish - Buttevant people come to it." is certain at ballybeg-buttevant, though with "parish" in lower case it's a conflict.

### For the owner to decide
These follow README.md, but could hurt a user.
1. **Being on site outweighs a county that's plainly given, if it isn't marked or an address.** On site at ballybeg-buttevant, "Ballybeg townland, Kerry.", "Ballybeg, Corkaguiny, Kerry", "Ballybeg is in Kerry." and "Kerry: a holy well" are certain in Cork, and Kerry isn't told. Without the site, each is a tie in Kerry. The open question in NOTES.md doesn't cover this.
2. **A county that's only someone's birthplace outweighs the site.** On site at ballybeg-ventry, "Told by a man born in Co. Cork." is certain in Cork.
3. **The Down Survey, a standard source for place names, is read as County Down.** "A well in Co. Kerry. It is spelled Ballybeg in the Down Survey." and "Ballybeg (Down Survey, 1656), Co. Kerry" are certain in Down. After a check-in at ventry, so is "It is on the Down Survey.", and the collector's next plain note follows it there.
4. **Other accidental addresses also override a marked county without warning.** "Ballybeg, Dún Beag fort is near. Co. Kerry" is certain in Down. So is "A well in Co. Kerry. The road goes to Ballybeg, down\nby the river.", only because of where its line wraps. On a list with a County Derry, and a townland of that name in Cork, "Ballybeg, Derry, Co. Cork" is certain in County Derry.
5. **"Ballybeg, Co. West Meath" is an address in Meath,** on a list that has Meath and Westmeath but not that form.
6. **An area in the `place` field isn't read.** The place "Ballybeg, Co. Kerry" is refused with the text "A well.", and with "Told by a man from Co. Cork." it's `unlisted`, with only Cork counting.
7. **An English "Sh" is taken for a mutation, but an apostrophe makes a different name.** On a list with both, "Sheskin" can be certain at Seskin. "Kings Hill" is `only` at a Kings Hill, and a King's Hill isn't offered.

### What was tried, with nothing else found
- About 190 notes written by hand, on the sample list and on one where townlands, parishes and counties share names. Then 2,160 layouts of one address on two lists, and 60,000 drawn notes with a named area among other words.
- Malformed lines, the largest numbers, and odd Unicode in names, with `teach` and `forget`. 72,000 drawn notes gave no panic.
- A stranger, a collector who sends a researcher's requests, and a researcher who resolves a note that they never had. All were refused.
- Eleven clients at once, repeating refs, going on site, following, teaching and resolving, through six kills. All 12,397 confirmed notes and 5,831 resolutions were kept, with no duplicate, no gap in an inbox and no recipient left untold.
- A second broker on the same data, data reached through a link, and each data file cut short or removed. It either kept the inbox that was checked or refused to start.
- The largest notes on 64,000 places. The slowest took 0.6 s.

The end of the six hours on site wasn't tried in the built broker.

## 2027-01-09, a second review, at 0d2840f
Three more bugs, numbered on from those above, which are still open. Each makes a note certain at the wrong place, and the right area is never told. Unless it says otherwise, each note below has the place "Ballybeg", no fields, a new collector and the sample list.

### Bug 3: a sentence that opens with "Down" is read as the county, if it's under a title or in quotes
- **Input:** "Ballybeg\n\nDown by the well there is a stone."
- **Right answer:** a `tie` among all four, or after a check-in at ballybeg-ventry, `recent` there. README.md says that a one-word county that opens a sentence and runs on into it is ignored, "as in 'Down by the well'", and SPEC.md that a tie is never presented as certain. Those are the answers with a full stop after the title.
- **It gave:** `certain`, `other_names`, ballybeg-inishargy, in Down, with or without the check-in. A follower of kerry got nothing. Adding "It bounds Knockroe and Fahan." doesn't help, and the collector's next plain note is then certain in Down too.
- **Likewise:** with one line break, with another title such as "The holy well", and in `He said, "Down by the well there is a stone."` and "1) Down by the well there is a stone."

### Bug 4: a marked area isn't named if the list has that form, marker and all
Add "Ventry Parish" to the names of the parish ventry, and change nothing else.

- **Input:** "A well in Ventry Parish, told by a Cork man from Buttevant."
- **Right answer:** `certain`, `named`, ballybeg-ventry, as on the sample list. README.md says that a marked area is named wherever it stands, and SPEC.md and rule 1 that it outweighs context.
- **It gave:** `certain`, `other_names`, ballybeg-buttevant, in Cork. A follower of both kerry and ventry got nothing.
- **Likewise:** "A well in Ventry Parish." is `on_site` for a collector at ballybeg-buttevant. With the place "Springfield" it should be a conflict, and is `only` in Cork. After a plain check-in at ballybeg-buttevant, "a well in ventry parish." is `recent` there.

Real counties have such forms. With a county listed as "Galway", "Gaillimh" and "Contae na Gaillimhe", and no Ballybeg in it, "Tobar i gContae na Gaillimhe." is `recent` in Cork after that check-in. It should be a conflict, as it is if Galway isn't listed at all. With a county listed as "Laois" and "Queen's County", "A well in Queen's County." loses to a site in Cork.

### Bug 5: resolving a note can put it ahead of the collector's later check-in
- **Input:** a collector sends these two lines together, as a client does that has queued them:

      {"op":"publish","place":"Ballybeg","text":"A well."}
      {"op":"check_in","at":"ballybeg-buttevant"}

  A follower of kerry resolves that note to ballybeg-ventry. The collector then publishes "A well." again.
- **Right answer:** `certain`, `recent`, ballybeg-buttevant. README.md takes locations latest first, and the check-in came after the note.
- **It gave:** `certain`, `recent`, ballybeg-ventry, in 69 of 200 tries, and in 176 of 300 on another run. It was wrong in 13 of 200 when the client waited for the first reply, and in none of 200 with a pause of 5 ms, so a slow disk may hide it.
- **Likewise:** with a note about Springfield in place of the check-in, in 65 of 200.

### For the owner to decide
These follow README.md and NOTES.md, or neither covers them, but they could hurt a user.

8. **One townland with a county's name stops that county from counting in passing.** Add a Ballybeg in the parish kilmore, and a place called Mayo in buttevant. "Ballybeg is in Mayo." and "Mayo: a holy well" are then certain in Cork. Real lists have such townlands.
9. **Teaching a name for a place stops that place from being a clue.** After a check-in at ventry, "It bounds Ballybeg East." is certain at ballybeg-buttevant, its neighbor. Once "Ballybeg" is taught for ballybeg-east, it's certain at ballybeg-ventry.
10. **Irish text has its own accidental addresses in Down,** like those in 4 above. "Tá tobar sa Bhaile Beag, sa dún. Contae Chiarraí." ("in the fort") is certain in Down. So is "An Baile Beag i nDún\nChaoin i gContae Chiarraí", which is a conflict in Kerry if the line doesn't wrap.
11. **If the broker's clock is put back, older locations outrank newer ones.** After a check-in at ballybeg-buttevant, the clock going back an hour, and a check-in at ballybeg-ventry, a plain note is certain in Cork. After a clock that was a year fast, a site was still in force a month later, and ten notes from that time still outweighed a new check-in.

### What was tried, with nothing else found
- The end of the six hours on site, and of the week, in the built broker with its clock shifted. The six hours also held through a kill.
- Data saved by four earlier versions, after a stop and after a kill. The inboxes were the same, and refs, check-ins and teachings carried on. The older builds refuse the newer data.
- Writes that fail at a limit on file size, and a memory limit of 256 MB. Each gave `try_later`, and every confirmed note was there after a kill.
- 100,000 notes from one collector, with a listener that didn't read until the end, and then a new follower while 400 of them were resolved. None was missed or left stale. Also 1,000 revisions with 100 followers.
- 3,000 listeners, before and after two idle minutes, and a request sent a byte at a time between messages.
- A parish that crosses a border, one that leaves the list and comes back, a researcher who becomes a collector, and eight faulty or odd lists.
- About 190 more notes by hand, with Irish text, titles, unlisted and taught names, and fields.

As the issue asked, what README.md calls proved wasn't checked again.
