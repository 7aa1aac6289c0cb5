// These tests run the real main on a simulated network, disk and clock.
import json
import tasks
import server/scenarios {
  checkpoint, day, move_clock, power_loss, run_command, send_sigterm, set_disk_fault, start, wait,
  write_bytes,
}
import ./sample
import ./scenes/client {
  ask, check_in, find, follow, instruct, is_unsure, listen, news, publish, resolve, send,
  send_together, sign_in, summaries, summary, unfollow, written,
}
import ./scenes/requests

with scenarios

const roster = """
  nora 1 nora-0123456789abcdef
  sean 1 sean-0123456789abcdef
  kate 2 kate-0123456789abcdef
  colm 2 colm-0123456789abcdef
  dara 2 dara-0123456789abcdef
  """

const empty_list = `{"counties":[],"parishes":[],"places":[]}`

// The sample list has a line for each place.
fn without_place(id: Str) -> Text {
  sample.file.utf8_lossy().lines().filter(line => not line.contains(id)).join("\n")
}

fn options(places: Str = "places.json", people: Str = "people") -> List<Text> {
  ["--listen", "127.0.0.1:8090", "--places", places, "--people", people]
}

// Starts the broker again, on the same data, with these of the files that `with_server` gives it.
fn restart_with(places: Str = "places.json", people: Str = "people") {
  start(options(places, people))
}

fn with_server(scenario: fn()) {
  scenarios.run(
    main,
    settings: options().map(word => word[..]),
    files: [
      ("places.json", sample.file),
      ("empty.json", empty_list),
      (
        "no_fahan.json",
        sample.file.replace("fahan", "glanfahan").replace(`"Fahan", "Fán"`, `"Glen"`),
      ),
      ("no_inishargy.json", without_place("ballybeg-inishargy")),
      ("markers.json", sample.with_markers()),
      ("kilmores.json", sample.with_two_kilmores()),
      ("people", roster),
      ("demoted", roster.replace("kate 2", "kate 1")),
    ],
    scenario,
  )
}

const four_way_tie = "doubtful tie buttevant inishargy killarney ventry"

// Kate follows Kerry, Colm follows Cork and Dara follows Mayo. Nora and Seán collect.
fn with_everyone(scenario: fn()) {
  with_server(() => {
    for name in ["nora", "sean", "kate", "colm", "dara"] { sign_in(name) }
    for (name, area) in [("kate", "kerry"), ("colm", "cork"), ("dara", "mayo")] {
      expect follow(name, area) == "ok"
    }

    scenario()
  })
}

test "nothing is done for a client that hasn't signed in" {
  with_server(() => {
    (line, code) = each(
      (requests.find("Ballybeg"), "sign_in_first"),
      (`{"op":"sign_in","token":"nora"}`, "bad_token"),
      ("HELLO", "sign_in_first"),
    )
    reply = write_bytes("stranger", "{line}\n{requests.find("Ballybeg")}\n", 1s)
    expect reply.bytes().contains(code) and not reply.bytes().contains("found")
    expect reply.is_closed()
  })
}

test "a mistaken request is refused, and the connection stays open" {
  with_server(() => {
    sign_in("nora")
    misspelled = `{"op":"publish","place":"Ballybeg","text":"","conty":"Kerry"}`
    expect send("nora", misspelled).contains("bad_request")
    expect send("nora", `{"op":"sign_in","token":"x"}`).contains("signed_in_already")
  })
}

test "a confirmed note and its collector's whereabouts outlast a power failure" {
  with_server(() => {
    sign_in("nora")
    expect send("nora", requests.publish("By Knockroe.", "Baile Beag"))
      == `{"type":"decided","note":1,"revision":1,"status":"certain","reason":"other_names","places":[{"id":"ballybeg-ventry","name":"Ballybeg","parish":{"id":"ventry","name":"Ventry"},"county":{"id":"kerry","name":"Kerry"}}]}`
    power_loss()
    start([])
    sign_in("nora/2")
    expect publish("nora/2", "A well.") == "2.1 certain recent ventry"
  })
}

test "a check-in guides that collector's notes for a week, and a guess doesn't renew it" {
  with_server(() => {
    for name in ["nora", "sean"] { sign_in(name) }
    expect check_in("nora", "atlantis") == "unknown_place"
    expect check_in("nora", "buttevant") == "ok"
    expect publish("sean", "A well.") == "1.1 {four_way_tie}"

    move_clock(day * 6)
    expect publish("nora", "A well.") == "2.1 certain recent buttevant"
    move_clock(day * 2)
    expect publish("nora", "A well.") == "3.1 {four_way_tie}"
    expect publish("nora", "A doubtful note isn't a visit either.") == "4.1 {four_way_tie}"
  })
}

test "a line that's too long closes the connection" {
  with_server(() => {
    sign_in("nora")
    reply = write_bytes("nora", "x".repeat(200_000), 1s)
    expect reply.bytes().contains("too_long") and reply.is_closed()
  })
}

test "a name can be looked up" {
  with_server(() => {
    sign_in("nora")
    expect send("nora", requests.find("fionntra"))
      == `{"type":"found","places":[],"parishes":[{"id":"ventry","name":"Ventry","county":{"id":"kerry","name":"Kerry"}}],"counties":[],"near":[],"taught":[]}`
  })
}

const all_four = "ballybeg-buttevant ballybeg-inishargy ballybeg-killarney ballybeg-ventry"

test "looking a name up gives the near places, unless a place is listed under it" {
  with_server(() => {
    sign_in("nora")
    expect find("nora", "Ballybeag") == ["", all_four, ""]
    expect find("nora", "Ballybegg") == ["ballybeg-ventry", "", ""]
  })
}

test "the broker doesn't start with a list that's wrong" {
  list = `{"counties":[],"parishes":[{"id":"p","names":["P"],"county":"nowhere"}],"places":[]}`
  scenarios.run(main, autostart: false, files: [("bad.json", list), ("people", roster)], () => {
    result = run_command(options("bad.json").join(" "))
    expect result.exit_code == 2 and result.stderr.contains("no county with the id nowhere")
  })
}

test "the broker doesn't start if someone's role is unclear" {
  bad = each("nora 3 nora-0123456789abcdef\n", "{roster}\nnora 2 another-0123456789abcdef\n")
  scenarios.run(main, autostart: false, files: [("places", sample.file), ("bad", bad)], () => {
    result = run_command(options("places", "bad").join(" "))
    expect result.exit_code == 2 and result.stderr.contains("nora")
  })
}

test "a certain note reaches its own area, and a doubtful one reaches each candidate's" {
  with_everyone(() => {
    expect follow("kate", "ventry") == "ok"  // She still gets each note just once.
    for name in ["kate", "colm", "dara"] { expect listen(name).is_empty() }

    certain = publish("nora", "By Knockroe.")
    doubtful = publish("sean", "A well.")
    expect certain == "1.1 certain other_names ventry" and doubtful == "2.1 {four_way_tie}"
    expect news("kate") == [certain, doubtful]
    expect news("colm") == [doubtful]
    expect news("dara").is_empty()
    expect summaries(listen("nora")) == [certain]
  })
}

test "a note also reaches the area that it names, if that has no such place" {
  with_everyone(() => {
    conflict = publish("nora", each("Ballybeg, Co. Mayo", "Ballybeg, North Mayo."))
    expect conflict.starts_with("1.1 doubtful conflict")
    expect summaries(listen("dara")) == [conflict]
  })
}

test "a conflict in a parish reaches its county's followers once, whenever they follow" {
  with_everyone(() => {
    for area in ["mayo", "kilmore"] { expect follow("colm", area) == "ok" }
    expect unfollow("colm", "cork") == "ok"
    expect unfollow("kate", "kerry") == "ok"
    expect check_in("nora", "ballybeg-buttevant") == "ok"
    conflict = each(
      publish("nora", "Ballybeg, parish of Kilmore."),
      publish("nora", "A well.", parish: "Kilmore"),
    )
    expect conflict == "1.1 doubtful conflict buttevant inishargy killarney ventry"
    for name in ["dara", "colm"] { expect summaries(listen(name)) == [conflict] }

    start([])
    for connection in ["kate/2", "kate/3"] { sign_in(connection) }
    expect listen("kate/2").is_empty()
    expect follow("kate/3", "mayo") == "ok"
    expect news("kate/2") == [conflict]
  })
}

test "a note goes to its address, and not to its informant's county" {
  with_everyone(() => {
    for name in ["nora", "sean"] { expect check_in(name, "ballybeg-buttevant") == "ok" }

    text = "Ballybeg, Co. Kerry. Informant born in Co. Cork."
    tie = publish("nora", text)
    expect tie == "1.1 doubtful tie killarney ventry"
    [message] = listen("kate") else panic("Kate gets just this note")
    expect summary(message) == tie and json.parse(message).at("written").at("text").text() == text
    expect listen("colm").is_empty()

    conflict = publish("sean", "Informant born in Co. Cork. Ballybeg, Co. Mayo.")
    expect conflict == "2.1 doubtful conflict buttevant inishargy killarney ventry"
    expect summaries(listen("dara")) == [conflict]
  })
}

test "a note whose counties disagree reaches each that counts, and no other" {
  with_everyone(() => {
    expect follow("dara", "down") == "ok"
    expect check_in("nora", "ballybeg-buttevant") == "ok"
    border = publish("nora", "Ballybeg townland, Co. Kerry. Born in Co. Cork.")
    expect border == "1.1 doubtful conflict buttevant killarney ventry"
    in_mayo = publish("nora", "A well in Co. Mayo. Born in Co. Cork.")
    expect in_mayo == "2.1 doubtful conflict buttevant"
    overridden = publish("nora", "Ballybeg, Co. Kerry, not Ballybeg, Co. Cork.", county: "Kerry")
    expect overridden == "3.1 doubtful tie killarney ventry"

    expect summaries(listen("kate")) == [border, overridden]
    expect summaries(listen("colm")) == [border, in_mayo]
    expect summaries(listen("dara")) == [in_mayo]
  })
}

test "a note that cites the Down Survey reaches its own county, and not Down" {
  with_everyone(() => {
    expect follow("dara", "down") == "ok"
    tie = publish("nora", "A well in Co. Kerry. It is spelled Ballybeg in the Down Survey.")
    expect tie == "1.1 doubtful tie killarney ventry"
    expect summaries(listen("kate")) == [tie] and listen("dara").is_empty()
  })
}

test "a note reaches an area that's listed with its marker" {
  with_everyone(() => {
    restart_with("markers.json")
    for name in ["nora", "sean", "kate", "colm", "dara"] { sign_in("{name}/2") }
    in_ventry = publish("sean/2", "A well in Ventry Parish.", "Springfield")
    expect in_ventry == "1.1 doubtful conflict buttevant"
    for name in ["kate/2", "colm/2"] { expect summaries(listen(name)) == [in_ventry] }

    (county, on_site, text) = each(
      ("galway", false, "Tobar i gContae na Gaillimhe."),
      ("laois", true, "A well in Queen's County."),
    )
    expect follow("dara/2", county) == "ok"
    expect check_in("nora/2", "ballybeg-buttevant", on_site) == "ok"
    conflict = publish("nora/2", text)
    expect conflict == "2.1 doubtful conflict buttevant inishargy killarney ventry"
    expect summaries(listen("dara/2")) == [conflict]
  })
}

test "a note reaches its address's county, though a parish has that name too" {
  with_everyone(() => {
    restart_with("kilmores.json")
    for name in ["nora", "colm", "dara"] { sign_in("{name}/2") }
    expect follow("colm/2", "down") == "ok"
    expect check_in("nora/2", "ballybeg-down", on_site: each(false, true)) == "ok"
    note = publish("nora/2", "Ballybeg\nKilmore Parish\nMayo")
    expect note == "1.1 certain named kilmore"
    expect summaries(listen("dara/2")) == [note] and listen("colm/2").is_empty()
  })
}

test "a researcher who was away carries on from their last message" {
  with_everyone(() => {
    sent = ["Co. Cork", "By Springfield.", "A well."].map(text => publish("nora", text))
    power_loss()
    start([])
    expect send("colm/2", requests.sign_in("colm"))
      == `{"type":"signed_in","name":"colm","role":"researcher","following":["cork"],"last_seq":3}`
    expect ask("colm/2", requests.listen(4)) == "unknown_seq"
    expect ask("colm/2", requests.listen(-1)) == "unknown_seq"
    messages = listen("colm/2", after: 1)
    expect summaries(messages) == sent[1..]
    expect messages.map(line => json.parse(line).at("seq").int()) == [2, 3]
  })
}

test "only a researcher follows, and only a parish or a county" {
  with_everyone(() => {
    expect follow("nora", "kerry") == "researchers_only"
    expect follow("kate", "muckross") == "unknown_area"
    expect unfollow("kate", "kery") == "unknown_area"
    expect unfollow("kate", "kerry") == "ok"
    _ = publish("nora", "By Knockroe.")
    expect listen("kate").is_empty()
  })
}

test "a researcher who stops reading holds nobody up, and misses nothing" {
  with_everyone(() => {
    expect listen("kate").is_empty() and listen("colm").is_empty()
    for n in 1..=12 {
      expect publish("nora", "x".repeat(16_000)) == "{n}.1 {four_way_tie}"
      expect news("colm").size == 1
    }

    expect news("kate") == List.filled_by(12, i => "{i + 1}.1 {four_way_tie}")
  })
}

test "a researcher who only listens is still told a month later" {
  with_everyone(() => {
    expect listen("kate").is_empty()
    wait(day * 30)
    note = publish("nora", "A well.")
    expect news("kate") == [note]
  })
}

test "unfollowing one area leaves the others, and other people's" {
  with_everyone(() => {
    expect follow("kate", "cork") == "ok"
    expect unfollow("kate", "cork") == "ok"
    (in_cork, in_kerry) = (publish("nora", "Co. Cork"), publish("nora", "Co. Kerry"))
    expect summaries(listen("kate")) == [in_kerry] and summaries(listen("colm")) == [in_cork]
  })
}

test "a shutdown doesn't wait for a listener" {
  with_everyone(() => {
    expect listen("kate").is_empty()
    since = checkpoint()
    send_sigterm()
    expect since.exit_codes() == [0] and checkpoint().at - since.at < 1000
  })
}

test "everyone who received a note is told when it moves, even if they've stopped following" {
  with_everyone(() => {
    doubtful = publish("nora", "A well.")
    expect unfollow("colm", "cork") == "ok"
    resolved = resolve("kate", 1, 1, "ballybeg-ventry")
    reassigned = resolve("colm", 1, 2, "binghamstown")
    expect resolved == "1.2 certain researcher ventry"
    expect reassigned == "1.3 certain researcher kilmore"

    for name in ["nora", "kate", "colm"] {
      messages = listen(name)
      expect summaries(messages) == [doubtful, resolved, reassigned]
      expect messages.map(line => "{json.parse(line).at("event").text()}")
        == ["published", "resolved", "reassigned"]
    }

    [message] = listen("dara") else panic("Dara gets only the last revision")
    expect json.parse(message).at("was").item(0).at("id").text() == "ballybeg-ventry"
    expect json.parse(message).at("resolved_by").text() == "colm"
    expect listen("sean").is_empty()
  })
}

test "a note keeps its spelling through a reassignment and a restart" {
  with_everyone(() => {
    written =
      `"place":" an BHAILE  ḃeag","text":"Fa\u0301n\r\n\t\"Fán\" \u0000 \\ ","county":"Chiarrai"`
    expect ask("nora", "\{\"op\":\"publish\",{written}}") == "1.1 certain other_names ventry"
    expect resolve("kate", 1, 1, "springfield") == "1.2 certain researcher buttevant"
    start([])
    sign_in("kate/2")
    messages = listen("kate/2")
    expect messages.size == 2
    for line in messages {
      expect json.normalize(json.parse(line).at("written").json()) == json.normalize("\{{written}}")
    }
  })
}

test "a message has exactly these fields" {
  with_everyone(() => {
    _ = publish("nora", "A well.", "fán", parish: "Ventry", ref: "1")
    _ = resolve("kate", 1, 1, "muckross")
    kerry = `"county":{"id":"kerry","name":"Kerry"}`
    fahan = `[{"id":"fahan","name":"Fahan","parish":{"id":"ventry","name":"Ventry"},` + kerry + "}]"
    muckross = `[{"id":"muckross","name":"Muckross","parish":{"id":"killarney","name":"Killarney"},`
      + kerry
      + "}]"
    messages = listen("kate")
    published = json.parse(messages[0]).at("published").json()
    note = `"collector":"nora","published":`
      + published
      + `,"written":{"place":"fán","text":"A well.","parish":"Ventry"}}`
    expect messages == [
      `{"type":"note","seq":1,"event":"published","note":1,"revision":1,"status":"certain","reason":"only","places":`
        + "{fahan},{note}",
      `{"type":"note","seq":2,"event":"reassigned","note":1,"revision":2,"status":"certain","reason":"researcher","places":`
        + "{muckross},\"was\":{fahan},\"resolved_by\":\"kate\",{note}",
    ]
  })
}

test "a note keeps its date when it's resolved later" {
  with_everyone(() => {
    _ = publish("nora", "A well.")
    move_clock(day * 3)
    _ = resolve("kate", 1, 1, "ballybeg-ventry")
    _ = publish("nora", "Another well.")
    dates = listen("kate").map(line => "{json.parse(line).at("published").text()[..10]}")
    expect dates == ["2027-03-01", "2027-03-01", "2027-03-04"]
  })
}

test "a note is resolved only by a researcher who has its latest revision" {
  with_everyone(() => {
    _ = publish("nora", "A well.")
    expect resolve("nora", 1, 1, "ballybeg-ventry") == "researchers_only"
    expect resolve("dara", 1, 1, "ballybeg-ventry") == "not_received"
    expect resolve("kate", 2, 1, "ballybeg-ventry") == "not_received"
    expect resolve("kate", 1, Int.max_value(), "ballybeg-ventry") == "not_received"
    expect resolve("kate", 1, 1, "ventry") == "unknown_place"
    expect resolve("kate", 1, 1, "ballybeg-ventry") == "1.2 certain researcher ventry"
    expect resolve("colm", 1, 1, "ballybeg-buttevant") == "out_of_date"
  })
}

test "someone who's no longer a researcher still gets their areas' notes, but can't resolve them" {
  with_everyone(() => {
    restart_with(people: "demoted")
    for connection in ["nora/2", "kate/2"] { sign_in(connection) }
    doubtful = publish("nora/2", "A well.")
    expect resolve("kate/2", 1, 1, "ballybeg-ventry") == "researchers_only"
    expect summaries(listen("kate/2")) == [doubtful]
  })
}

test "a reassignment corrects the collector's recent locations" {
  with_everyone(() => {
    expect publish("nora", "By Knockroe.") == "1.1 certain other_names ventry"
    _ = resolve("kate", 1, 1, "ballybeg-buttevant")
    expect publish("nora", "A well.") == "2.1 certain recent buttevant"
  })
}

test "of two researchers who resolve a note at once, one is told that it's out of date" {
  with_everyone(() => {
    doubtful = publish("nora", "A well.")
    choices = [("kate", "ballybeg-ventry"), ("colm", "ballybeg-buttevant")]
    replies = simulate(
      only: [],
      () => tasks.map(choices, ((name, place)) => resolve(name, 1, 1, place)),
    ).sorted()
    expect replies[0].starts_with("1.2 certain researcher") and replies[1] == "out_of_date"
    for name in ["kate", "colm"] { expect summaries(listen(name)) == [doubtful, replies[0]] }
  })
}

// This runs many times, with a crash, a power loss or a bad disk at each step in turn.
test "whatever fails, a resolution reaches everyone or nobody, and a confirmed one is kept" {
  with_everyone(() => {
    doubtful = publish("nora", "A well.")
    reply = simulate(() => resolve("kate", 1, 1, "ballybeg-ventry"))

    resolved = "1.2 certain researcher ventry"
    connections = ["nora/2", "kate/2", "colm/2"]
    var inboxes = connections.map(connection => {
      sign_in(connection)
      summaries(listen(connection))
    })

    // A slow save may outlast its connection, and end between one listen and the next.
    wait(1m)
    for at, connection in connections { inboxes[at].extend(news(connection)) }

    was_saved = inboxes.all(inbox => inbox == [doubtful, resolved])
    was_dropped = inboxes.all(inbox => inbox == [doubtful])
    expect was_saved or (was_dropped and reply != resolved)
    expect was_dropped or reply == resolved or is_unsure(reply)
  })
}

test "a new follower gets the area's notes as they now stand, and no doubt that has been settled" {
  with_everyone(() => {
    (_, open) = (publish("nora", "Soon settled."), publish("nora", "Still open."))
    _ = resolve("kate", 1, 1, "ballybeg-ventry")
    certain = publish("nora", "Co. Down")
    for _ in 0..2 { expect follow("dara", "down") == "ok" }
    expect summaries(listen("dara")) == [open, certain]
  })
}

test "a note that's published as someone starts to follow reaches them once" {
  with_everyone(() => {
    (_, note) = simulate(
      only: [],
      () => tasks.all(() => follow("dara", "down"), () => publish("nora", "Co. Down")),
    )
    expect summaries(listen("dara")) == [note]
  })
}

test "someone who starts to follow as a note is resolved has its doubt settled, or never gets it" {
  with_everyone(() => {
    doubtful = publish("nora", "A well.")
    (followed, resolved) = simulate(
      only: [],
      () => tasks.all(() => follow("dara", "down"), () => resolve("kate", 1, 1, "ballybeg-ventry")),
    )
    expect followed == "ok" and resolved == "1.2 certain researcher ventry"
    inbox = summaries(listen("dara"))
    expect inbox.is_empty() or inbox == [doubtful, resolved]
  })
}

test "whatever fails, a confirmed follow is kept, and one that's kept has the earlier notes" {
  with_everyone(() => {
    earlier = publish("nora", "Co. Down")
    reply = simulate(() => follow("dara", "down"))

    welcome = send("dara/2", requests.sign_in("dara"))
    is_following = json.parse(welcome).at("following").items().any(area => area.text() == "down")
    expect is_following or reply != "ok"
    inbox = summaries(listen("dara/2"))
    expect inbox == [earlier] or (inbox.is_empty() and not is_following)
  })
}

const ref = "book 1, page 4"

test "a note that's sent again with its ref isn't published twice" {
  with_everyone(() => {
    sign_in("nora/2")
    replies = simulate(
      only: [],
      () => tasks.map(["nora", "nora/2"], name => publish(name, "A well.", ref: ref)),
    )
    expect replies == ["1.1 {four_way_tie}", "1.1 {four_way_tie}"]

    resolved = resolve("kate", 1, 1, "ballybeg-ventry")
    expect publish("nora", "A well.", ref: ref) == resolved
    expect publish("nora", "A fort.", ref: ref) == "ref_reused"
    expect publish("sean", "A well.", ref: ref) == "2.1 {four_way_tie}"
  })
}

test "a ref isn't answered for a note that differs in any way, even in its spelling" {
  with_everyone(() => {
    expect publish("nora", "A well.", ref: ref) == "1.1 {four_way_tie}"
    reply = each(
      publish("nora", "A well.", "ballybeg", ref: ref),
      publish("nora", "A well. ", ref: ref),
      publish("nora", "A well.", parish: "Ventry", ref: ref),
      publish("nora", "A well.", county: "Kerry", ref: ref),
    )
    expect reply == "ref_reused"
  })
}

test "a name, an id and a ref may be as long as README.md says, and no longer" {
  with_everyone(() => {
    (request, limit, at_limit) = each(
      (requests.publish("", "#"), 200, "unknown_place"),
      (requests.check_in("#"), 64, "unknown_place"),
      (requests.publish("", "Fahan", ref: "#"), 100, "1.1 certain only ventry"),
    )
    expect ask("nora", request.replace("#", "x".repeat(limit + 1))) == "bad_request"
    expect ask("nora", request.replace("#", "x".repeat(limit))) == at_limit
  })
}

test "whatever fails, a confirmed note is kept, and one that's sent again arrives once" {
  with_everyone(() => {
    reply = simulate(() => publish("nora", "A well.", ref: ref))

    for connection in ["nora/2", "kate/2"] { sign_in(connection) }
    note = "1.1 {four_way_tie}"
    inbox = summaries(listen("kate/2"))
    expect inbox == [note] or (inbox.is_empty() and reply != note)
    expect inbox.is_empty() or reply == note or is_unsure(reply)
    expect publish("nora/2", "A well.", ref: ref) == note
    expect inbox + news("kate/2") == [note]
  })
}

test "notes outlast their places, when the broker starts with another list" {
  with_everyone(() => {
    note = publish("nora", "A well.", ref: ref)
    restart_with("empty.json")
    for connection in ["nora/2", "kate/2"] { sign_in(connection) }
    expect summaries(listen("kate/2")) == [note]
    expect publish("nora/2", "A well.", ref: ref) == note
    expect publish("nora/2", "A new note.") == "unknown_place"
    expect unfollow("kate/2", "kerry") == "ok"
  })
}

test "a full disk refuses a note, and nobody is sent it" {
  with_everyone(() => {
    expect listen("kate").is_empty()
    set_disk_fault(:full)
    expect publish("nora", "A well.") == "try_later"
    expect news("kate").is_empty()
  })
}

test "a note whose save fails partway isn't said to be refused, and nobody is sent it meanwhile" {
  with_everyone(() => {
    expect listen("kate").is_empty()
    set_disk_fault(:error)
    expect publish("nora", "A well.") == "outcome_unknown"
    expect news("kate").is_empty()
  })
}

// ## Spellings that aren't on the list

const four_near = "doubtful spelling buttevant inishargy killarney ventry"

test "a near spelling reaches each candidate's area as it was written, and can be resolved" {
  with_everyone(() => {
    place = each("Ballybeag", "Bally beg", "Bailebeag", "Baile Bhig")
    note = publish("nora", "A well.", place)
    expect note == "1.1 {four_near}"
    for name in ["kate", "colm"] { expect summaries(listen(name)) == [note] }
    expect listen("dara").is_empty()

    start([])
    for connection in ["dara/2", "nora/2"] { sign_in(connection) }
    expect follow("dara/2", "down") == "ok"
    resolved = resolve("dara/2", 1, 1, "ballybeg-inishargy")
    expect resolved == "1.2 certain researcher inishargy"
    for connection in ["dara/2", "nora/2"] {
      messages = listen(connection)
      expect summaries(messages) == [note, resolved]
      expect messages.all(line => json.parse(line).at("written").at("place").text() == place)
    }
  })
}

test "a near spelling goes to the areas that count in it, wherever the collector has been" {
  with_everyone(() => {
    expect check_in("nora", "ballybeg-buttevant") == "ok"
    text = "{each("Ballybeag", "Ballybeg")}, Kerry. Born in Co. Cork."
    expect publish("nora", text, "Ballybeag") == "1.1 doubtful spelling killarney ventry"
    expect listen("colm").is_empty()

    expect publish("nora", "A well.", "Ballybeag", county: "Co. Mayo")
      == "2.1 doubtful conflict buttevant inishargy killarney ventry"
    expect listen("dara").map(line => written(line))
      == [`{"place":"Ballybeag","text":"A well.","county":"Co. Mayo"}`]
    for county in ["Co. Kery", "Ventry parish"] {
      expect publish("nora", "A well.", "Ballybeag", county: county) == "unknown_county"
    }
  })
}

test "a near spelling isn't one of the collector's recent locations" {
  with_everyone(() => {
    expect publish("nora", "Beside Springfield.", "Ballybeag") == "1.1 doubtful spelling buttevant"
    expect publish("nora", "A well.") == "2.1 {four_way_tie}"
  })
}

const holy_well = "Tobar na Súl"

test "a note with no candidate reaches its areas, whenever they're followed, and can be resolved" {
  with_everyone(() => {
    expect follow("dara", "ventry") == "ok"
    note = publish("nora", "Tobar na Súl, Ventry. A holy well.", holy_well)
    expect note == "1.1 doubtful unlisted "
    for name in ["kate", "dara"] { expect summaries(listen(name)) == [note] }
    expect listen("colm").is_empty()

    power_loss()
    start([])
    connections = ["nora/2", "kate/2", "dara/2", "colm/2"]
    for connection in connections { sign_in(connection) }
    expect follow("colm/2", "kerry") == "ok"
    resolved = resolve("colm/2", 1, 1, "fahan")
    expect resolved == "1.2 certain researcher ventry"
    for connection in connections {
      messages = listen(connection)
      expect summaries(messages) == [note, resolved]
      expect messages[0].contains(`"places":[],`)
      expect messages[1].contains(`"event":"resolved"`) and messages[1].contains(`"was":[],`)
      for line in messages {
        expect written(line)
          == `{"place":"Tobar na Súl","text":"Tobar na Súl, Ventry. A holy well."}`
      }
    }
  })
}

test "a note with nowhere to go is told to give a parish or county, unless that wouldn't help" {
  with_everyone(() => {
    expect send("nora", requests.publish("A well in Kerry.", holy_well))
      == `{"type":"error","code":"unknown_place","message":"the list has no such place, so give its parish or county"}`
    expect send("nora", requests.publish("A well.", "...", county: "Kerry"))
      == `{"type":"error","code":"unknown_place","message":"the list has no such place"}`
    expect listen("nora").is_empty()
  })
}

// ## Teaching

fn teach(connection: Str, name: Str, place: Str) {
  expect instruct(connection, "teach", name, place) == "ok"
}

fn forget(connection: Str, name: Str, place: Str) {
  expect instruct(connection, "forget", name, place) == "ok"
}

fn taught(connection: Str, name: Str) -> Text { find(connection, name)[2] }

test "only a researcher teaches or forgets, and only a name for a place" {
  with_everyone(() => {
    op = each("teach", "forget")
    expect instruct("nora", op, holy_well, "fahan") == "researchers_only"
    for id in ["kerry", "ventry", "atlantis"] {
      expect instruct("kate", op, holy_well, id) == "unknown_place"
    }

    for name in ["...", "", "x".repeat(201)[..]] {
      expect instruct("kate", op, name, "fahan") == "bad_request"
    }

    expect taught("nora", holy_well) == ""
  })
}

test "taught places are found in the list's order, and forgotten one by one" {
  with_everyone(() => {
    for place in ["fahan", "springfield", "fahan", "muckross"] { teach("kate", holy_well, place) }
    teach("kate", "an TOBAR-NA-SUL", "fahan")
    teach("kate", "Tobar", "fahan")
    expect find("nora", "tobar na sul") == ["", "", "springfield muckross fahan"]

    for _ in 0..2 { forget("colm", "Thobar na Súl", "fahan") }
    expect taught("nora", holy_well) == "springfield muckross"
      and taught("nora", "Tobar") == "fahan"
    expect find("nora", "Tobar na Súil") == ["", "", ""]
  })
}

test "a taught name is compared as a listed one is" {
  with_everyone(() => {
    teach("kate", "Na hInse", "fahan")
    forms: List<Text> = ["Inse", "na h-inse", "NA HINSE"]
    for form in forms { expect taught("nora", form) == "fahan" }
    forget("kate", forms[each(0..3)], "fahan")
    for form in forms { expect taught("nora", form) == "" }
  })
}

test "the longest names can be taught, however their keys grow" {
  with_everyone(() => {
    name = each("x".repeat(200), "각".repeat(66), "ﷺ".repeat(66), "a ".repeat(100))
    teach("kate", name, "fahan")
    expect taught("nora", name) == "fahan"
  })
}

test "whatever fails, a confirmed teach or forget is kept" {
  with_everyone(() => {
    teach("kate", holy_well, "fahan")
    (op, place, changed) = each(("teach", "muckross", "muckross fahan"), ("forget", "fahan", ""))
    reply = simulate(() => instruct("colm", op, holy_well, place))

    power_loss()
    start([])
    sign_in("nora/2")
    now = taught("nora/2", holy_well)
    expect now == changed or (now == "fahan" and reply != "ok")
    expect now == "fahan" or reply == "ok" or is_unsure(reply)
  })
}

test "teaching settles later notes, and neither it nor forgetting changes an earlier one" {
  with_everyone(() => {
    doubtful = publish("nora", "A well.", "Coumenole")
    expect doubtful == "1.1 doubtful spelling dunquin"
    for name in ["nora", "kate"] { expect summaries(listen(name)) == [doubtful] }
    for _ in 0..2 { teach("kate", "Coumenole", "coumeenoole") }
    for name in ["nora", "kate"] { expect news(name).is_empty() }

    start([])
    for connection in ["sean/2", "kate/2", "colm/2"] { sign_in(connection) }
    certain = publish("sean/2", "A well.", "COUMENOLE")
    expect certain == "2.1 certain only dunquin"
    expect find("sean/2", "COUMENOLE") == ["", "coumeenoole", "coumeenoole"]

    forget("colm/2", "Coumenole", "coumeenoole")
    again = publish("sean/2", "A well.", "COUMENOLE")
    expect again == "3.1 doubtful spelling dunquin"
    expect summaries(listen("kate/2")) == [doubtful, certain, again]
  })
}

test "a taught place joins the listed ones, and forgetting doesn't touch the list" {
  with_everyone(() => {
    expect publish("nora", "A well.", "Ballybegg") == "1.1 certain only ventry"
    teach("kate", "Ballybegg", "ballybeg-buttevant")
    expect publish("sean", "A well.", "Ballybegg") == "2.1 doubtful tie buttevant ventry"
    forget("kate", "Fahan", "fahan")
    expect publish("sean", "A well.", "Fahan") == "3.1 certain only ventry"
  })
}

test "a taught name isn't used for finding near places, or as another name in a text" {
  with_everyone(() => {
    teach("kate", holy_well, "fahan")
    expect publish("nora", "A well.", holy_well) == "1.1 certain only ventry"
    expect publish("sean", "A well.", "Tobar na Súil") == "unknown_place"
    expect publish("sean", "Beside Tobar na Súl.") == "2.1 {four_way_tie}"
  })
}

test "a taught place that has left the list is ignored, and can still be forgotten" {
  with_everyone(() => {
    for name in [holy_well, "Tobar Mór"] { teach("kate", name, "fahan") }
    restart_with("no_fahan.json")
    sign_in("kate/2")
    expect publish("kate/2", "A well.", holy_well, county: "Kerry") == "1.1 doubtful unlisted "
    expect taught("kate/2", holy_well) == ""
    expect instruct("kate/2", "teach", holy_well, "fahan") == "unknown_place"
    forget("kate/2", holy_well, "fahan")
    expect instruct("kate/2", "forget", holy_well, "fahan") == "unknown_place"

    restart_with("places.json")
    sign_in("kate/3")
    expect taught("kate/3", holy_well) == "" and taught("kate/3", "Tobar Mór") == "fahan"
  })
}

test "a note that's published as its spelling is forgotten or taught is decided as it's saved" {
  with_everyone(() => {
    (certain, doubtful) = ("1.1 certain only dunquin", "1.1 doubtful spelling dunquin")
    (op, before, after) = each(("forget", certain, doubtful), ("teach", doubtful, certain))
    if op == "forget" { teach("kate", "Coumenole", "coumeenoole") }
    expect listen("kate").is_empty()

    // Kate is sent any note that was saved before her request, ahead of the reply to her next.
    batch =
      [requests.instruct(op, "Coumenole", "coumeenoole"), requests.check_in("kerry")].join("\n")
    (note, seen) = simulate(
      only: [],
      () => tasks.all(() => publish("nora", "A well.", "Coumenole"), () => send("kate", batch)),
    )
    lines = seen.lines().map(line => summary(line))
    expect lines.count(line => line == "ok") == 2
    expect note == after or (note == before and lines[..2].any(line => line != "ok"))
  })
}

// ## Being on site

fn go_on_site(connection: Str, place: Str) {
  expect check_in(connection, place, on_site: true) == "ok"
}

test "a note reaches the site's area, whatever other names it has, until a plain check-in" {
  with_everyone(() => {
    expect follow("dara", "down") == "ok"
    text = "Told by a Down man. It bounds Springfield and Ballybeg East."
    go_on_site("nora", "ballybeg-buttevant")
    note = publish("nora", text)
    expect note == "1.1 certain on_site buttevant"
    expect summaries(listen("colm")) == [note] and listen("dara").is_empty()

    expect check_in("nora", "ballybeg-buttevant", on_site: each(false, none)) == "ok"
    expect publish("nora", text) == "2.1 certain other_names inishargy"
  })
}

test "a site settles any of its names, and other names are decided as after a plain check-in" {
  with_everyone(() => {
    go_on_site("nora", "ballybeg-ventry")
    expect publish("nora", "You can see Muckross from it.") == "1.1 certain on_site ventry"
    expect publish("nora", "Ballybeg, Kerry. A well.") == "2.1 certain on_site ventry"
    expect publish("nora", "A well.", "An Baile Beag") == "3.1 certain on_site ventry"
    expect publish("nora", "A well.", "Ballybegg") == "4.1 certain only ventry"
    expect publish("nora", "A well.", "Knockroe") == "5.1 certain recent ventry"
    expect publish("nora", "Beside Springfield.", "Knockroe") == "6.1 certain other_names buttevant"
  })
}

test "on site, a named area still gets its note, and a near spelling is still doubtful" {
  with_everyone(() => {
    go_on_site("nora", "ballybeg-ventry")
    in_cork = publish("nora", "Ballybeg, Co. Cork.")
    in_mayo = publish("nora", "Ballybeg, Co. Mayo.")
    near = publish("nora", "Beside Springfield.", "Ballybeag")
    expect in_cork == "1.1 certain named buttevant"
    expect in_mayo == "2.1 doubtful conflict buttevant inishargy killarney ventry"
    expect near == "3.1 doubtful spelling ventry"
    expect summaries(listen("colm")) == [in_cork, in_mayo]
    expect summaries(listen("dara")) == [in_mayo]
    expect summaries(listen("kate")) == [in_mayo, near]
  })
}

test "a site outlasts other notes, a connection and a restart, and is that collector's alone" {
  with_everyone(() => {
    go_on_site("nora", "ballybeg-ventry")
    for n in 1..=11 {
      expect publish("nora", "A well.", "Springfield") == "{n}.1 certain only buttevant"
    }

    expect publish("nora", "A well.") == "12.1 certain on_site ventry"
    sign_in("nora/2")
    expect publish("nora/2", "A well.") == "13.1 certain on_site ventry"
    power_loss()
    start([])
    for connection in ["nora/3", "sean/2"] { sign_in(connection) }
    expect publish("nora/3", "A well.") == "14.1 certain on_site ventry"
    expect publish("sean/2", "A well.") == "15.1 {four_way_tie}"
  })
}

test "each check-in replaces the site, and changes no earlier decision" {
  with_everyone(() => {
    tie = publish("nora", "A well.", ref: ref)
    expect tie == "1.1 {four_way_tie}" and summaries(listen("kate")) == [tie]
    go_on_site("nora", "ballybeg-ventry")
    expect publish("nora", "A well.", ref: ref) == tie and news("kate").is_empty()

    go_on_site("nora", "ballybeg-killarney")
    expect publish("nora", "Beside Springfield.") == "2.1 certain on_site killarney"
    expect check_in("nora", each("ballybeg-killarney", "kerry"), on_site: false) == "ok"
    expect publish("nora", "Beside Springfield.") == "3.1 certain other_names buttevant"
  })
}

test "being on site lasts for six hours, and is then a recent location" {
  with_everyone(() => {
    go_on_site("nora", "ballybeg-ventry")
    move_clock(5h + 59m)
    expect publish("nora", "A well.") == "1.1 certain on_site ventry"
    move_clock(2m)
    expect publish("nora", "A well.") == "2.1 certain recent ventry"
    expect publish("nora", "Beside Springfield.") == "3.1 certain other_names buttevant"
  })
}

test "going on site again starts another six hours" {
  with_everyone(() => {
    for _ in 0..2 {
      go_on_site("nora", "ballybeg-ventry")
      move_clock(5h)
    }

    expect publish("nora", "A well.") == "1.1 certain on_site ventry"
  })
}

test "a refused check-in or a resolution doesn't end being on site" {
  with_everyone(() => {
    go_on_site("nora", "ballybeg-ventry")
    for id in ["ventry", "kerry", "nowhere"] {
      expect check_in("nora", id, on_site: true) == "unknown_place"
    }

    expect check_in("nora", "nowhere", on_site: false) == "unknown_place"
    for value in [`"yes"`, `"true"`, "1", "null"] {
      request = `{"op":"check_in","at":"fahan","on_site":#}`.replace("#", value)
      expect ask("nora", request) == "bad_request"
    }

    note = publish("nora", "A well.")
    expect note == "1.1 certain on_site ventry"
    moved = resolve("kate", 1, 1, "ballybeg-killarney")
    expect moved == "1.2 certain researcher killarney"
    for name in ["nora", "kate"] {
      messages = listen(name)
      expect summaries(messages) == [note, moved] and messages[1].contains(`"event":"reassigned"`)
    }

    sign_in("nora/2")
    expect publish("nora/2", "A well.") == "2.1 certain on_site ventry"
  })
}

test "notes that a site settles don't push out the collector's other recent locations" {
  with_everyone(() => {
    expect check_in("nora", "glebe-kilmore", on_site: false) == "ok"
    go_on_site("nora", "ballybeg-buttevant")
    for n in 1..=10 {
      expect publish("nora", "A well.") == "{n}.1 certain on_site buttevant"
    }

    expect publish("nora", "A well.", "Glebe") == "11.1 certain recent kilmore"
  })
}

test "a site is ignored while its place is off the list" {
  with_everyone(() => {
    go_on_site("nora", "ballybeg-inishargy")
    restart_with("no_inishargy.json")
    sign_in("nora/2")
    expect publish("nora/2", "A well.") == "1.1 doubtful tie buttevant killarney ventry"

    restart_with("places.json")
    sign_in("nora/3")
    expect publish("nora/3", "A well.") == "2.1 certain on_site inishargy"
  })
}

test "whatever fails, a check-in's site and location are kept together, and a confirmed one is kept" {
  with_everyone(() => {
    go_on_site("nora", "ballybeg-ventry")
    (on_site, reason) = each((true, "on_site"), (false, "recent"))
    reply = simulate(() => check_in("nora", "ballybeg-buttevant", on_site))

    power_loss()
    start([])
    sign_in("nora/2")
    notes = ["Ballybeg", "Knockroe"].map(place => publish("nora/2", "A well.", place))
    was_saved = notes == ["1.1 certain {reason} buttevant", "2.1 certain recent buttevant"]
    was_dropped = notes == ["1.1 certain on_site ventry", "2.1 certain recent ventry"]
    expect was_saved or (was_dropped and reply != "ok")
    expect was_dropped or reply == "ok" or is_unsure(reply)
  })
}

test "a note that's published as its collector checks in elsewhere is decided as it's saved" {
  with_everyone(() => {
    for name in ["nora", "sean"] { go_on_site(name, "ballybeg-ventry") }
    sign_in("nora/2")
    expect listen("nora/2").is_empty()
    (on_site, after) = each((true, "on_site killarney"), (false, "other_names buttevant"))

    // Nora is sent any note that was saved before her check-in, ahead of the reply to her next
    // request.
    batch =
      [requests.check_in("ballybeg-killarney", on_site), requests.unfollow("kerry")].join("\n")
    (note, seen, others) = simulate(
      only: [],
      () => tasks.all(
        () => publish("nora", "Beside Springfield."),
        () => send("nora/2", batch),
        () => publish("sean", "Beside Springfield."),
      ),
    )
    lines = seen.lines().map(line => summary(line))
    expect lines.count(line => line == "ok") == 2
    expect note.ends_with(after)
      or (note.ends_with("on_site ventry") and lines[..2].any(line => line != "ok"))
    expect others.ends_with("on_site ventry")
  })
}

// ## The order of recent locations

test "a resolved note stays behind a check-in or a note that was sent straight after it" {
  with_everyone(() => {
    springfield = requests.publish("A well.", "Springfield")
    send_together("nora", [
      requests.publish("A well."),
      each(requests.check_in("ballybeg-buttevant"), springfield),
    ])
    if each(false, true) { start([]) }
    for connection in ["nora/2", "kate/2"] { sign_in(connection) }
    expect resolve("kate/2", 1, 1, "ballybeg-ventry") == "1.2 certain researcher ventry"
    expect publish("nora/2", "A well.").ends_with(" certain recent buttevant")
  })
}

test "a resolved note stands where it was published in counting the last ten" {
  with_everyone(() => {
    (count, expected) = each((9, "certain recent ventry"), (10, four_way_tie))
    send_together(
      "nora",
      [requests.publish("A well.")] + List.filled(count, requests.check_in("mayo")),
    )
    _ = resolve("kate", 1, 1, "ballybeg-ventry")
    expect publish("nora", "A well.") == "2.1 {expected}"
  })
}

test "a resolved note stays ahead of a check-in that was sent straight before it" {
  with_everyone(() => {
    in_kerry = requests.publish("Ballybeg, Kerry.")
    send_together("nora", [requests.check_in("ballybeg-buttevant"), in_kerry])
    _ = resolve("kate", 1, 1, "ballybeg-ventry")
    expect publish("nora", "A well.") == "2.1 certain recent ventry"
  })
}

test "a note that's resolved as its collector checks in stays behind that check-in" {
  with_everyone(() => {
    send_together("nora", [requests.publish("A well.")])
    replies = simulate(
      only: [],
      () => tasks.all(
        () => resolve("kate", 1, 1, "ballybeg-ventry"),
        () => check_in("nora", "ballybeg-buttevant", on_site: false),
      ),
    )
    expect replies == ("1.2 certain researcher ventry", "ok")
    expect publish("nora", "A well.") == "2.1 certain recent buttevant"
  })
}
