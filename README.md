# Which Ballybeg Is Meant

A broker for field notes about Irish places. Collectors publish notes over TCP. The broker works out which of the places with that name each note concerns, and sends it to the researchers who follow that parish or county. If it can't tell, the note goes to every candidate's area marked as doubtful, until a researcher resolves it.

## Running it
    stet build
    printf 'nora 1 nora-example-token\nkate 2 kate-example-token\n' > tmp/people
    tmp/main --listen 127.0.0.1:7000 --places sample/places.json --people tmp/people --data data

Nora publishes a note, and Kate follows Kerry, reads it and resolves it:

    nc 127.0.0.1 7000
    {"op":"sign_in","token":"nora-example-token"}
    {"op":"publish","place":"Baile Beag","text":"A holy well, seen from Coumeenoole."}

    nc 127.0.0.1 7000
    {"op":"sign_in","token":"kate-example-token"}
    {"op":"follow","area":"kerry"}
    {"op":"listen"}
    {"op":"resolve","note":1,"revision":1,"place":"ballybeg-ventry"}

- **`--people`** has a line for each person: a name, a role (1 for a collector, 2 for a researcher, who may publish too) and a token. Use 16 or more random bytes for a real token. There's no TLS, so use a tunnel on a network that you don't trust.
- **`--places`** lists `counties`, `parishes` and `places`, as in [sample/places.json](sample/places.json), whose geography is partly invented. Each has its own `id`, and `names`, of which the first is shown and the rest are other forms. A place may give `neighbors`, and its own `county` if its parish crosses a border.
- **`--data`** is where notes and inboxes are saved. They're also all kept in memory.

Both files are read when the broker starts.

## How a place is chosen
The candidates are the places that have the note's `place` among their names. Case, fadas, hyphens, a leading article, Irish initial mutations and the dots of Gaelic script make no difference. Each step below only chooses among those that the steps before it left level.

1. **The parish and county that the note names,** in its `parish` and `county` fields, or else in its text: "Co. Kerry", "Contae Chiarraí", "parish of Ventry", "Ventry parish", "Ballybeg, Kerry" or "Ballybeg in Kerry".
2. **A parish or county that's mentioned in passing.**
3. **The other names in the text,** which need their capitals. A neighbor scores 3, a name in the same parish 2, and a name that's found only in the same county 1.
4. **The collector's last ten locations in the past week,** latest first, by the same three degrees of nearness. Those are their check-ins, and the places of their notes that were settled by anything but this step.

If one place is left, the note is `certain`, and its `reason` is `only`, `named`, `other_names` or `recent`. If several are, it's `doubtful` with the reason `tie`. If no candidate is where the note says, it's `doubtful` with the reason `conflict`, and the area that it names gets it too. A resolved note is `certain` with the reason `researcher`.

## The protocol
Each line is one JSON object. A request has an `op`, and gets one reply, which has a `type`.

| `op` | Fields | Reply | |
|-|-|-|-|
| `sign_in` | `token` | `signed_in`: `name`, `role`, `following`, `last_seq` | Has to come first |
| `find` | `name` | `found`: `places`, `parishes`, `counties` | Gives the ids for a name |
| `check_in` | `at` | `ok` | `at` is the id of the place, parish or county where you are |
| `publish` | `place`, `text`, and optionally `parish`, `county`, `ref` | `decided` | These are names, not ids. With a `ref` of your choosing, it's safe to send again |
| `follow`, `unfollow` | `area` | `ok` | For researchers. `area` is a parish's or a county's id. You also get the notes that are already there |
| `listen` | optionally `after` | `ok` | Sends your inbox from the message after that `seq`, and then each new one |
| `resolve` | `note`, `revision`, `place` | `decided` | For researchers. Settles or reassigns a note. `revision` is the one that you're replacing, and `place` is an id |

`decided` has `note`, `revision`, `status`, `reason` and `places`. After `listen`, lines of type `note` may come between replies. They have those fields too, and:
- `seq`, which counts your messages from 1. Pass the last one that you handled as `after` when you reconnect.
- `event`, which is `published`, `resolved` or `reassigned`. The last two come with `resolved_by`, and `was`, the places before.
- `collector`, `published` and `written`, which is the note exactly as it was sent.

Your inbox gets the notes in your areas, the notes that you publish, and every later revision of any of them, whether or not you're connected or still follow the area.

An `error` has a `code` and a `message`, and [src/refusals.stet](src/refusals.stet) lists them. After `try_later`, `outcome_unknown` or no reply, send the request again. Any other code means that it was refused, and nothing changed.

A note's text may have 16,000 bytes, a name 200, a ref 100, an id 64 and a line 128 KB. A collector may publish 100,000 notes, and a note may have 1,000 revisions.

## What's proved
- Given the areas that a note names, no amount of context settles it outside them. Finding those areas in the note, and scoring the context, are only tested.
- If two places are level at the top, the note is doubtful and both are offered. A doubtful decision is never given the status `certain`.
- Saving a decision puts it in the inbox of everyone who follows the parish or county of any of its places.
- Resolving a note puts the new revision in the inbox of everyone who had the one that it replaces.
- A saved note, decision or inbox entry is never changed or removed, and any decision after a note's first has the reason `researcher`.

Two rules are checked on every change, and nothing is saved if one is broken: everyone who has had any revision of a note gets the next, and nobody's inbox is given a decision that has been replaced.

The rest is only tested. That includes matching spellings, who may do what, sending a new follower the earlier notes, sending an inbox over the connection, that a note's spelling is the same going out as coming in, and that confirmed changes survive a crash or a power failure. test/whole_island.py runs the built broker on 64,000 places.
