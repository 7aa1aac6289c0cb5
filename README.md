# Which Ballybeg Is Meant

This is a broker for field notes about Irish places. Many small places share a name and have both an Irish and an English form, so a note about "Ballybeg" could belong to any of several counties.

Collectors publish their notes to the broker over TCP. It works out which place each note concerns, from the areas and other names that the note gives and from where the collector has been. It then sends the note to the researchers who follow that parish or county. If it can't tell, the note goes to every candidate's area marked as doubtful, until a researcher resolves it.

## Running it
These commands build the broker, give it a collector called Nora and a researcher called Kate, and start it on the sample list of places.

```bash
stet build
printf 'nora 1 nora-example-token\nkate 2 kate-example-token\n' > tmp/people
tmp/main --listen 127.0.0.1:7000 --places sample/places.json --people tmp/people --data data
```

- **`--people`** has a line for each person: a name, a role (1 for a collector, 2 for a researcher, who may publish too) and a token. Use 16 or more random bytes for a real token. There's no TLS, so use a tunnel on a network that you don't trust.
- **`--places`** lists `counties`, `parishes` and `places`, as in [sample/places.json](sample/places.json), whose geography is partly invented. Each has its own `id`, and `names`, of which the first is shown and the rest are other forms. A place may give `neighbors`, and its own `county` if its parish crosses a border.
- **`--data`** is where notes, inboxes, check-ins and taught spellings are saved. They're also all kept in memory.

Both files are read when the broker starts.

## An example
Any TCP client will do, such as `nc 127.0.0.1 7000`. To follow along with nothing but bash, define this function in a second terminal. It sends each argument as a line, and prints what comes back until the broker has been quiet for a second.

```bash
session() {
  exec 3<>/dev/tcp/127.0.0.1/7000
  printf '%s\n' "$@" >&3
  while read -r -t 1 reply <&3; do printf '%s\n' "$reply"; done
  exec 3>&-
}
```

Nora publishes a note about Baile Beag, which is the Irish for Ballybeg.

```bash
session '{"op":"sign_in","token":"nora-example-token"}' \
  '{"op":"publish","place":"Baile Beag","text":"A holy well, seen from Coumeenoole."}'
```

The sample list has four Ballybegs. Coumeenoole is in Kerry, which leaves two, so the note is `doubtful`.

```json
{"type":"signed_in","name":"nora","role":"collector","following":[],"last_seq":0}
{"type":"decided","note":1,"revision":1,"status":"doubtful","reason":"tie","places":[{"id":"ballybeg-killarney","name":"Ballybeg","parish":{"id":"killarney","name":"Killarney"},"county":{"id":"kerry","name":"Kerry"}},{"id":"ballybeg-ventry","name":"Ballybeg","parish":{"id":"ventry","name":"Ventry"},"county":{"id":"kerry","name":"Kerry"}}]}
```

Kate follows Kerry, listens to her inbox, and resolves the note to the Ballybeg in Ventry.

```bash
session '{"op":"sign_in","token":"kate-example-token"}' \
  '{"op":"follow","area":"kerry"}' \
  '{"op":"listen"}' \
  '{"op":"resolve","note":1,"revision":1,"place":"ballybeg-ventry"}'
```

She's sent the doubtful note, and then its second revision, which is `certain`. Your run will differ only in the time at which it was `published`.

```json
{"type":"signed_in","name":"kate","role":"researcher","following":[],"last_seq":0}
{"type":"ok"}
{"type":"ok"}
{"type":"note","seq":1,"event":"published","note":1,"revision":1,"status":"doubtful","reason":"tie","places":[{"id":"ballybeg-killarney","name":"Ballybeg","parish":{"id":"killarney","name":"Killarney"},"county":{"id":"kerry","name":"Kerry"}},{"id":"ballybeg-ventry","name":"Ballybeg","parish":{"id":"ventry","name":"Ventry"},"county":{"id":"kerry","name":"Kerry"}}],"collector":"nora","published":"2027-01-09T03:03:21.179Z","written":{"place":"Baile Beag","text":"A holy well, seen from Coumeenoole."}}
{"type":"decided","note":1,"revision":2,"status":"certain","reason":"researcher","places":[{"id":"ballybeg-ventry","name":"Ballybeg","parish":{"id":"ventry","name":"Ventry"},"county":{"id":"kerry","name":"Kerry"}}]}
{"type":"note","seq":2,"event":"resolved","note":1,"revision":2,"status":"certain","reason":"researcher","places":[{"id":"ballybeg-ventry","name":"Ballybeg","parish":{"id":"ventry","name":"Ventry"},"county":{"id":"kerry","name":"Kerry"}}],"was":[{"id":"ballybeg-killarney","name":"Ballybeg","parish":{"id":"killarney","name":"Killarney"},"county":{"id":"kerry","name":"Kerry"}},{"id":"ballybeg-ventry","name":"Ballybeg","parish":{"id":"ventry","name":"Ventry"},"county":{"id":"kerry","name":"Kerry"}}],"resolved_by":"kate","collector":"nora","published":"2027-01-09T03:03:21.179Z","written":{"place":"Baile Beag","text":"A holy well, seen from Coumeenoole."}}
```

Everyone who had the note is told. Nora finds the resolution in her inbox, after her own note, and her spelling is still as she wrote it.

```bash
session '{"op":"sign_in","token":"nora-example-token"}' \
  '{"op":"listen","after":1}'
```

```json
{"type":"signed_in","name":"nora","role":"collector","following":[],"last_seq":2}
{"type":"ok"}
{"type":"note","seq":2,"event":"resolved","note":1,"revision":2,"status":"certain","reason":"researcher","places":[{"id":"ballybeg-ventry","name":"Ballybeg","parish":{"id":"ventry","name":"Ventry"},"county":{"id":"kerry","name":"Kerry"}}],"was":[{"id":"ballybeg-killarney","name":"Ballybeg","parish":{"id":"killarney","name":"Killarney"},"county":{"id":"kerry","name":"Kerry"}},{"id":"ballybeg-ventry","name":"Ballybeg","parish":{"id":"ventry","name":"Ventry"},"county":{"id":"kerry","name":"Kerry"}}],"resolved_by":"kate","collector":"nora","published":"2027-01-09T03:03:21.179Z","written":{"place":"Baile Beag","text":"A holy well, seen from Coumeenoole."}}
```

## The protocol
Each line is one JSON object. A request has an `op`, and gets one reply, which has a `type`.

| `op` | Fields | Reply | Notes |
|-|-|-|-|
| `sign_in` | `token` | `signed_in`: `name`, `role`, `following`, `last_seq` | It has to come first. |
| `find` | `name` | `found`: `places`, `parishes`, `counties`, `near`, `taught` | It gives the ids for a name. `near` and `taught` are places, and `near` is empty if `places` isn't. |
| `check_in` | `at`, and optionally `on_site` | `ok` | `at` is the id of the place, parish or county where you are. `on_site` is `true` or `false`, and with `true`, `at` has to be a place. |
| `publish` | `place`, `text`, and optionally `parish`, `county`, `ref` | `decided` | These are names, not ids. With a `ref` of your choosing, it's safe to send again. |
| `follow`, `unfollow` | `area` | `ok` | It's for researchers. `area` is a parish's or a county's id. You also get the notes that are already there. |
| `listen` | optionally `after` | `ok` | It sends your inbox from the message after that `seq`, and then each new one. |
| `resolve` | `note`, `revision`, `place` | `decided` | It's for researchers. It settles or reassigns a note. `revision` is the one that you're replacing, and `place` is an id. |
| `teach`, `forget` | `name`, `place` | `ok` | It's for researchers. `place` is an id, and `name` needs a letter or a digit. |

`decided` has `note`, `revision`, `status`, `reason` and `places`. After `listen`, lines of type `note` may come between replies. They have those fields too, and:
- `seq`, which counts your messages from 1. Pass the last one that you handled as `after` when you reconnect.
- `event`, which is `published`, `resolved` or `reassigned`. The last two come with `resolved_by`, and `was`, the places before.
- `collector`, `published` and `written`, which is the note exactly as it was sent.

Your inbox gets the notes in your areas, the notes that you publish, and every later revision of any of them, whether or not you're connected or still follow the area.

An `error` has a `code` and a `message`, and [src/refusals.stet](src/refusals.stet) lists them. After `try_later`, `outcome_unknown` or no reply, send the request again. Any other code means that it was refused, and nothing changed. If the first try had been saved after all, a `publish` with no `ref` makes a second note, a `resolve` gets `out_of_date`, and a `forget` of a place that has left the list gets `unknown_place`.

Keep your side of the connection open while you listen. Closing it, as `nc -N` does, ends the session, even with messages still to come.

### Sizes and quotas
A note's text may have 16,000 bytes, a name 200, a ref 100, an id 64 and a line 128 KB. A collector may publish 100,000 notes, and a note may have 1,000 revisions. When the broker has all the connections that it allows, one more gets `try_later` and is closed.

The quota counts notes, and not their size. A tie among 320 places keeps 75 to 95 KB in memory, so one collector's 100,000 such notes would take over 7 GB. A near or taught spelling may have more candidates than any listed name, and there's no limit on how many spellings are taught.

## How a place is chosen
The candidates are the places that have the note's `place` among their names, and any that a [near or taught spelling](#spellings-that-arent-on-the-list) adds. Case, fadas, hyphens, a leading article, Irish initial mutations and the dots of Gaelic script make no difference. A hyphen counts as a space, except after a mutation. An h, n or t before a vowel has to stand out on the list, as in "Na hInse" or "An t-Inbhear", and so it does in a note if the list doesn't have it.

Each step below only chooses among those that the steps before it left level.

1. **The parishes and counties that the note names.** The place has to be in all the [areas that count](#saying-where-a-place-is).
2. **The place where the collector is on site,** if it's among those left.
3. **A parish or county that's mentioned in passing,** as in "a Kerry man". It's ignored if it has no candidate.
4. **The other names in the text,** which need their capitals. A neighbor scores 3, a name in the same parish 2, and a name that's found only in the same county 1.
5. **The collector's last ten locations in the past week,** latest first, by the same three degrees of nearness. Those are their check-ins, and the places of their notes that were settled by anything but this step or step 2. They go in the order in which the broker accepted them, however quickly they came. A resolved note stands where it was published, also in counting the last ten.

If one place is left, the note is `certain`, and its `reason` is `only`, `on_site`, `named`, `other_names` or `recent`. If several are, it's `doubtful` with the reason `tie`. If no candidate is in all the areas that count, it's `doubtful` with the reason `conflict`, and context isn't used. It offers the candidates that are in any of those areas, or failing that, all of them. Each of those areas that's on the list gets it too, and so does the county of each such parish. A resolved note is `certain` with the reason `researcher`.

## Being on site
A collector who is standing in a place can say so once:

    {"op":"check_in","at":"ballybeg-buttevant","on_site":true}

A note of theirs that has that place among its candidates is then `certain` there, with the reason `on_site`, or `only` if it's the one candidate. Their notes about other names are decided as after a plain check-in. There are two exceptions:
- **The areas that count still come first.** If the place is outside one, being on site is ignored, so "Ballybeg, Co. Kerry" goes to Kerry.
- **A near spelling is still doubtful.** "Ballybeag" offers just that place, with the reason `spelling`, unless it has been taught for it.

A county that's only mentioned in passing doesn't count, however plainly it's given. On site in Cork, "Ballybeg is in Kerry.", "Ballybeg townland, Kerry.", "Ballybeg, Corkaguiny, Kerry" and "Kerry: a holy well" are all certain in Cork, and Kerry isn't told.

It lasts for six hours, or until that collector's next accepted check-in of either kind, on any connection and through a restart. It's ignored if the place has left the list, and changes no earlier decision.

## Spellings that aren't on the list
- **Near spellings.** If no place is listed under the note's name, the near places are its candidates. Names are compared as above, and then without their spaces. A place is near if one of its listed names is at most two letters from the note's, each added, dropped or changed, or one if the note's has under six. The five steps choose among them, and being nearer counts for nothing. Whatever is left, even one place, is `doubtful` with the reason `spelling`. A conflict is still a `conflict`.
- **Taught spellings.** A researcher may `teach` a name for a place, and any researcher may `forget` it. That place joins the name's listed or near ones, with no advantage. If it's the only one left, the note is `certain`. Several that are left are a `tie` only if the name is listed. Taught names aren't used for finding near places, or as other names in a text. Neither request changes an earlier decision or sends a message. A taught place that leaves the list is ignored, and can still be forgotten.
- **No candidate at all.** The note is `doubtful` with the reason `unlisted`, and has no `places`. It goes to each listed area that counts in it, and the county of each such parish. If there's none, it's refused with `unknown_place`, as a name with no letter or digit always is.

Places come in the list's order. These notes are saved, sent and resolved like any other.

## Saying where a place is
**Collectors: the `parish` and `county` fields are the sure way.** Each overrides whatever the text names of its kind, and may have a marker of that kind, as in "Co. Kerry" or "Ventry parish". The areas that count are each field, each part of an address that no field overrides, and each marked area that no field or address overrides. A name that several parishes share is one area, and any of them will do.

The broker doesn't understand sentences, and reads the text only by these rules.

- **An address** is the parish or county, or one of each, written straight after the note's own place: "Ballybeg, Co. Kerry", "Ballybeg, Ventry, Kerry", "Ballybeg in Kilmore parish Mayo" or "Ballybeg in the parish of Ventry". The note's own place is its name as written, or any listed name of a candidate, so "Ballybeag, Kerry" has one too. An address may be on the next line. Its county overrides every county that's named elsewhere in the text, and its parish every parish. That's so even if the area has no such place, or is marked but isn't on the list. With several addresses, the place has to be in all of them.
- **A direction** before a listed county makes no difference in an address, in any case: "Ballybeg, West Kerry", "Ballybeg, Mid Co. Cork" or "Ballybeg, Co. North Mayo". It may be one of North, South, East, West and Mid. A longer name on the list still wins, so "Ballybeg East Cork" speaks of Ballybeg East.
- **A marked area** is named wherever it stands: "Co. Kerry", "Contae Chiarraí", "parish of Ventry" or "Ventry parish". So is a parish's or a county's listed name that has a marker of its kind, such as "Queen's County" or "Contae na Gaillimhe". With no address, "near the border of Co. Cork and Co. Kerry" is a conflict, which goes to both.
- **Capitals** aren't needed in an address, or for a listed area that's marked. But an unmarked area in lower case counts only if punctuation, a line break or the end of the text follows it, so "ballybeg, kerry" is an address and "Ballybeg, down by the river" isn't. Other names need their capitals.
- **A heading,** which is a county followed by punctuation or a line break, is mentioned in passing: "Kerry: a holy well". A one-word county that opens a sentence and runs on into it is ignored, as in "Down by the well". So is one that runs on into a word in lower case, where it opens a line, a quotation, a numbered item or what follows a colon.
- **The Down Survey** names and mentions no area, unless a marker comes straight before it, as in "the County Down Survey".
- **An area that isn't on the list** is a word with a capital after a marker, as in "Co. Galway" on the sample list. No place is in it. It's never the word "I". In an address it needs no capital, and may come before its marker.

## Limits of choosing a place
The rules above can miss an area or find the wrong one, and a note can then be certain in the wrong place. With both the `parish` and `county` fields, nothing in the text can settle a note outside them.

- With no address, "born in Co. Cork" and "not in Co. Cork" name Cork. That outweighs a site, so on site in Ventry, "Told by a man born in Co. Cork." is certain in Cork.
- An area in the `place` field doesn't count by itself. The place "Ballybeg, Co. Kerry" is refused with the text "A well.", and with "Told by a man from Co. Cork." it's `unlisted`, and goes only to Cork.
- A full stop, a semicolon or another word keeps an area from being an address, as in "Ballybeg. Co. Kerry", "Ballybeg is in Co. Kerry", "Ballybeg, Upper Kerry" or "Ballybeg, South West Kerry". "Ballybeg, Co. Cork or Co. Kerry" has the address Cork.
- So does a direction with a comma after it, since "Ballybeg West" may be another townland. "Ballybeg West, Kerry. Born in Co. Cork" has no address, and is certain in Cork.
- With no comma or "in" before it, an unmarked area is an address only if punctuation, a line break or the end of the text follows it, even with its capital. "They burned Ballybeg down" has none.
- An address or a field overrides only its own kind, so "Ballybeg, Co. Kerry. Informant from the parish of Buttevant" is a conflict.
- Ordinary words can be taken for an area. "Ballybeg, Cork people say" has the address Cork, and "In this parish Tom told me" and "Ballybeg, county roads are bad" are conflicts. So is "A well in Co. Kerry. The County Library has a map".
- An accidental address overrides a marked county without warning. "Ballybeg, Dún Beag fort is near. Co. Kerry" is certain in Down, and so is "Tá tobar sa Bhaile Beag, sa dún. Contae Chiarraí.", where "sa dún" means "in the fort". On a list with a County Derry, "Ballybeg, Derry, Co. Cork" has the address Derry, even if Cork has a townland of that name.
- A line break can make such an address. "Ballybeg, down" above "by the river" has the address Down, and so does "An Baile Beag i nDún" above "Chaoin i gContae Chiarraí".
- "Ballybeg, Co. West Meath" has the address Meath, on a list that has Meath and Westmeath but not that form.
- Ordinary words can also be misread beside a marker or a name. "In the county down by the shore" names Down, "Dún Beag fort" mentions it, and "in Ballybeg east of the church" mentions Ballybeg East.
- An area that's misspelled or isn't on the list is missed unless it's marked as above, as in "Ballybeg, Kery", "A well in Kilcrohane parish" or "Ballybeg, St. Mary's parish".
- A marker between two areas may be read as the second's alone. "A well in Kerry County Down by the shore" names just Down, though with a dash after "County" it's a conflict that goes to both.
- No rule can tell "Down by the well" under a title from "Told by a Down man" that's wrapped before "Down", so that county is ignored too.
- A marker with a capital at the start of a line may be read as a new phrase. "A well in Ventry" above "Parish is dry" only mentions Ventry.
- If "Down Survey" is wrapped after "Down", it has to end its phrase. Above "Survey of 1656", "Down" is the county.
- A comma or an em dash cuts a marker off from its area, as in "County — Kerry".
- "kerry: a holy well" has no heading, since it has no capital.
- One townland with a county's name keeps that county from counting in passing. If Cork has a place called Mayo, "Ballybeg is in Mayo." and "Mayo: a holy well" can be certain in Cork.
- Teaching a name for a place keeps that place from being a clue in notes with that name. Once "Ballybeg" is taught for Ballybeg East, "It bounds Ballybeg East." no longer points to its neighbor.
- An English "Sh" is taken for a mutation, so on a list with both, "Sheskin" can be certain at Seskin. But an apostrophe makes a different name, so a note about "Kings Hill" can be `only` at a Kings Hill, and a King's Hill isn't offered.
- If the broker's clock was fast and is put right, a site or a recent location from that time lasts longer by as much.

## What's proved and what's only tested
In short, these things are proved:
- By itself, the broker never settles a note outside a parish or county that counts in it, and never calls a tie certain.
- When a note is resolved or reassigned, everyone who received it gets the new decision in their inbox.
- A note is saved exactly as it was written, and never changes.
- Only a researcher resolves a note or teaches a spelling.

Reading a note's text is only tested, so the first of those covers the note's fields and just the areas that the broker finds in its text. Matching spellings, scoring the candidates, waking a listener and surviving a crash are only tested too. `stet prove` checks the proofs, and `stet test --scripts` runs the tests. The rest of this section gives the details.

**Named areas** ([src/placing.stet](src/placing.stet)). These rules are about the areas that count in a note: its fields, and the addresses and marked areas that the broker found in its text and that aren't overridden. They hold whatever is near or taught, and wherever the collector is on site or has been. They don't cover an area that's only mentioned in passing.
- The broker never settles or offers a note outside an area that counts, unless it's a conflict. A researcher may still resolve it anywhere.
- A note is a conflict just when it has candidates, and none is in all the areas that count. So with both fields, and a candidate in both, it's never a conflict.
- A conflict or an unlisted note goes to the followers of each listed area that counts in it, and of the county that the list gives each such parish. Which places a conflict offers is only tested.
- Every note that's accepted is for at least one area. That its areas are on the list is only tested.

Finding addresses, marked areas and other names in the text is only tested. If the broker misses an area there, the note can be certain somewhere else, as the limits above show. Also only tested are reading a field's marker, matching spellings and looking a name up in the list.

**Unlisted spellings.** The broker never calls a note certain at a place for which its spelling is neither listed nor taught, going by what's taught as the note is saved. A name's listed places are always candidates, and so are its taught ones that are on the list. Finding the near places is only tested, and so are recording, looking up and removing what's taught.

**Ties.** Every place that's level at the top is offered, and then the note isn't certain. If no other name is found in the text, there's no recent location and the collector isn't on site, two candidates that are both where the note says are always both offered. No reply or message calls a `tie`, a `conflict`, a `spelling` or an `unlisted` note `certain`. The scores are only tested, against a plain model on drawn lists.

**Being on site.**
- A note is saved with the reason `on_site` only at its own collector's site. A check-in sets that collector's site for six hours, or clears it, as their request says, and touches nobody else's. None of the other existing changes touches a site.
- If the site is a candidate, and is in all the areas that count, no other place is offered.
- A note that doesn't have the site among its candidates gets the same decision as it would with the same recent locations and no site.

It's only tested that a note is then certain at the site, that a site outside a named area is ignored, that the six hours go by the broker's clock, and that both kinds of check-in add the same recent location.

**Recent locations.** Each check-in and note is numbered as it's accepted. If a collector's locations are in the order of those numbers, they still are after one is added or corrected. It's only tested, against a plain list, that each gets the right number, that a resolution uses its note's, and that the last ten are kept. So is the order of those that an older broker saved without numbers.

**Who is told.**
- Saving a decision puts it in the inbox of everyone who follows the parish or county of any of its places. The first goes to its collector too.
- Everyone who has had any revision of a note gets the next, and nobody's inbox is given a decision that has been replaced. These two are also checked on every change, and nothing is saved if one is broken.
- An inbox is numbered with no gaps. A listener is sent it in batches, and each batch has its messages in order, with none skipped or repeated.
- A message says where the note was before, and is `reassigned` just when a certain note has moved.

The rule on revisions and the numbering assume data that began empty and was changed only by this code. These are only tested:
- Recording who follows an area, and sending a new follower the earlier notes.
- Starting a listener at the right place in the right inbox, waking it, and sending it every batch just once.
- That nobody else gets a note.

**Spelling.** A note's place, text, parish and county are saved exactly as the request's JSON gives them. A saved note, decision or inbox entry is never changed or removed. The bytes that are handed to a listener's connection are JSON for exactly the saved note. Reading a request's line from the socket is only tested.

**Who may resolve.** A note is resolved, or an area followed, only in the name of a researcher who signed in on that connection, and only such a researcher teaches or forgets. A resolution has to replace the note's latest revision, which they must have received. Whatever code saves it, a decision after a note's first has the reason `researcher`, and names someone who had the one before. The role is proved only for the existing ways to save a decision or a teaching, so new code that wrote to those tables directly would need a claim of its own. Checking a token is left to the library, and reading roles from the people file is only tested.

**Confirmations.** The code that carries out a `publish`, `check_in`, `resolve`, `teach` or `forget` confirms it only after the store has reported it saved. It's only tested that the client is sent that answer, that a failed save is answered with an error, and that the store keeps a saved change through a crash or a power failure.

The proofs assume that Stet's store and other libraries work as they say, and they don't rule out a panic. The rest is only tested, including the limits, `ref`s, the week that a location lasts, and that a valid request is saved and answered. test/whole_island.py runs the built broker on 64,000 places, and test/full_broker.py fills it with clients.

## Finding your way in the code
[NOTES.md](NOTES.md) has the rules that must always hold, and the finer rules that this page leaves out. A request comes in through src/talk.stet, is carried out by src/commands.stet, and is saved by src/state.stet. src/mentions.stet reads a note's text, and has a part in src/mentions/ for each rule. src/evidence.stet scores the candidates, and src/verdicts.stet chooses among them. A file's tests are beside it, and src/scenes/ has those that run the whole broker.
