// Publishing a note: the areas that it reaches, sending it again, and what happens if saving fails.
import json
import tasks
import server/scenarios { set_disk_fault, start }
import ../main { restart_with, with_everyone }
import ./client {
  check_in, follow, four_way_tie, is_unsure, listen, news, publish, resolve, sign_in, summaries,
  summary, unfollow,
}

with scenarios

// ## The areas that a note reaches

test "a certain note reaches its own area, and a doubtful one reaches each candidate's" {
  with_everyone(() => {
    expect follow("kate", "ventry") == "ok"  // She still gets each note just once.
    for name in ["kate", "colm", "dara"] { expect listen(name).is_empty() }

    certain = publish("nora", "By Knockroe.")
    doubtful = publish("sean", "A well.")
    expect certain == "1.1 certain other_names ventry" and doubtful == "2.1 {four_way_tie}"
    expect news("kate") == [certain, doubtful]
    expect news("colm") == [doubtful]
    expect news("dara").is_empty()
    expect summaries(listen("nora")) == [certain]
  })
}

test "a note also reaches the area that it names, if that has no such place" {
  with_everyone(() => {
    conflict = publish("nora", each("Ballybeg, Co. Mayo", "Ballybeg, North Mayo."))
    expect conflict.starts_with("1.1 doubtful conflict")
    expect summaries(listen("dara")) == [conflict]
  })
}

test "a conflict in a parish reaches its county's followers once, whenever they follow" {
  with_everyone(() => {
    for area in ["mayo", "kilmore"] { expect follow("colm", area) == "ok" }
    expect unfollow("colm", "cork") == "ok"
    expect unfollow("kate", "kerry") == "ok"
    expect check_in("nora", "ballybeg-buttevant") == "ok"
    conflict = each(
      publish("nora", "Ballybeg, parish of Kilmore."),
      publish("nora", "A well.", parish: "Kilmore"),
    )
    expect conflict == "1.1 doubtful conflict buttevant inishargy killarney ventry"
    for name in ["dara", "colm"] { expect summaries(listen(name)) == [conflict] }

    start([])
    for connection in ["kate/2", "kate/3"] { sign_in(connection) }
    expect listen("kate/2").is_empty()
    expect follow("kate/3", "mayo") == "ok"
    expect news("kate/2") == [conflict]
  })
}

test "a note goes to its address, and not to its informant's county" {
  with_everyone(() => {
    for name in ["nora", "sean"] { expect check_in(name, "ballybeg-buttevant") == "ok" }

    text = "Ballybeg, Co. Kerry. Informant born in Co. Cork."
    tie = publish("nora", text)
    expect tie == "1.1 doubtful tie killarney ventry"
    [message] = listen("kate") else panic("Kate gets just this note")
    expect summary(message) == tie and json.parse(message).at("written").at("text").text() == text
    expect listen("colm").is_empty()

    conflict = publish("sean", "Informant born in Co. Cork. Ballybeg, Co. Mayo.")
    expect conflict == "2.1 doubtful conflict buttevant inishargy killarney ventry"
    expect summaries(listen("dara")) == [conflict]
  })
}

test "a note whose counties disagree reaches each that counts, and no other" {
  with_everyone(() => {
    expect follow("dara", "down") == "ok"
    expect check_in("nora", "ballybeg-buttevant") == "ok"
    border = publish("nora", "Ballybeg townland, Co. Kerry. Born in Co. Cork.")
    expect border == "1.1 doubtful conflict buttevant killarney ventry"
    in_mayo = publish("nora", "A well in Co. Mayo. Born in Co. Cork.")
    expect in_mayo == "2.1 doubtful conflict buttevant"
    overridden = publish("nora", "Ballybeg, Co. Kerry, not Ballybeg, Co. Cork.", county: "Kerry")
    expect overridden == "3.1 doubtful tie killarney ventry"

    expect summaries(listen("kate")) == [border, overridden]
    expect summaries(listen("colm")) == [border, in_mayo]
    expect summaries(listen("dara")) == [in_mayo]
  })
}

test "a note that cites the Down Survey reaches its own county, and not Down" {
  with_everyone(() => {
    expect follow("dara", "down") == "ok"
    tie = publish("nora", "A well in Co. Kerry. It is spelled Ballybeg in the Down Survey.")
    expect tie == "1.1 doubtful tie killarney ventry"
    expect summaries(listen("kate")) == [tie] and listen("dara").is_empty()
  })
}

test "a note reaches an area that's listed with its marker" {
  with_everyone(() => {
    restart_with("galway_and_laois.json")
    for name in ["nora", "sean", "kate", "colm", "dara"] { sign_in("{name}/2") }
    in_ventry = publish("sean/2", "A well in Ventry Parish.", "Springfield")
    expect in_ventry == "1.1 doubtful conflict buttevant"
    for name in ["kate/2", "colm/2"] { expect summaries(listen(name)) == [in_ventry] }

    (county, on_site, text) = each(
      ("galway", false, "Tobar i gContae na Gaillimhe."),
      ("laois", true, "A well in Queen's County."),
    )
    expect follow("dara/2", county) == "ok"
    expect check_in("nora/2", "ballybeg-buttevant", on_site) == "ok"
    conflict = publish("nora/2", text)
    expect conflict == "2.1 doubtful conflict buttevant inishargy killarney ventry"
    expect summaries(listen("dara/2")) == [conflict]
  })
}

test "a note reaches its address's county, though a parish has that name too" {
  with_everyone(() => {
    restart_with("kilmores.json")
    for name in ["nora", "colm", "dara"] { sign_in("{name}/2") }
    expect follow("colm/2", "down") == "ok"
    expect check_in("nora/2", "ballybeg-down", on_site: each(false, true)) == "ok"
    note = publish("nora/2", "Ballybeg\nKilmore Parish\nMayo")
    expect note == "1.1 certain named kilmore"
    expect summaries(listen("dara/2")) == [note] and listen("colm/2").is_empty()
  })
}

// ## Sending a note again

const ref = "book 1, page 4"

test "a note that's sent again with its ref isn't published twice" {
  with_everyone(() => {
    sign_in("nora/2")
    replies = simulate(
      only: [],
      () => tasks.map(["nora", "nora/2"], name => publish(name, "A well.", ref: ref)),
    )
    expect replies == ["1.1 {four_way_tie}", "1.1 {four_way_tie}"]

    resolved = resolve("kate", 1, 1, "ballybeg-ventry")
    expect publish("nora", "A well.", ref: ref) == resolved
    expect publish("nora", "A fort.", ref: ref) == "ref_reused"
    expect publish("sean", "A well.", ref: ref) == "2.1 {four_way_tie}"
  })
}

test "a ref isn't answered for a note that differs in any way, even in its spelling" {
  with_everyone(() => {
    expect publish("nora", "A well.", ref: ref) == "1.1 {four_way_tie}"
    reply = each(
      publish("nora", "A well.", "ballybeg", ref: ref),
      publish("nora", "A well. ", ref: ref),
      publish("nora", "A well.", parish: "Ventry", ref: ref),
      publish("nora", "A well.", county: "Kerry", ref: ref),
    )
    expect reply == "ref_reused"
  })
}

test "notes outlast their places, when the broker starts with another list" {
  with_everyone(() => {
    note = publish("nora", "A well.", ref: ref)
    restart_with("empty.json")
    for connection in ["nora/2", "kate/2"] { sign_in(connection) }
    expect summaries(listen("kate/2")) == [note]
    expect publish("nora/2", "A well.", ref: ref) == note
    expect publish("nora/2", "A new note.") == "unknown_place"
    expect unfollow("kate/2", "kerry") == "ok"
  })
}

// ## Faults

test "whatever fails, a confirmed note is kept, and one that's sent again arrives once" {
  with_everyone(() => {
    reply = simulate(() => publish("nora", "A well.", ref: ref))

    for connection in ["nora/2", "kate/2"] { sign_in(connection) }
    note = "1.1 {four_way_tie}"
    inbox = summaries(listen("kate/2"))
    expect inbox == [note] or (inbox.is_empty() and reply != note)
    expect inbox.is_empty() or reply == note or is_unsure(reply)
    expect publish("nora/2", "A well.", ref: ref) == note
    expect inbox + news("kate/2") == [note]
  })
}

test "a full disk refuses a note, and nobody is sent it" {
  with_everyone(() => {
    expect listen("kate").is_empty()
    set_disk_fault(:full)
    expect publish("nora", "A well.") == "try_later"
    expect news("kate").is_empty()
  })
}

test "a note whose save fails partway isn't said to be refused, and nobody is sent it meanwhile" {
  with_everyone(() => {
    expect listen("kate").is_empty()
    set_disk_fault(:error)
    expect publish("nora", "A well.") == "outcome_unknown"
    expect news("kate").is_empty()
  })
}
