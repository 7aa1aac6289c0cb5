// Following an area, and listening to an inbox.
import json
import tasks
import server/scenarios { day, power_loss, start, wait }
import ../main { with_everyone }
import ./client {
  ask, follow, four_way_tie, listen, news, publish, resolve, send, summaries, summary, unfollow,
}
import ./requests

with scenarios

// ## Following

test "only a researcher follows, and only a parish or a county" {
  with_everyone(() => {
    expect follow("nora", "kerry") == "researchers_only"
    expect follow("kate", "muckross") == "unknown_area"
    expect unfollow("kate", "kery") == "unknown_area"
    expect unfollow("kate", "kerry") == "ok"
    _ = publish("nora", "By Knockroe.")
    expect listen("kate").is_empty()
  })
}

test "unfollowing one area leaves the others, and other people's" {
  with_everyone(() => {
    expect follow("kate", "cork") == "ok"
    expect unfollow("kate", "cork") == "ok"
    (in_cork, in_kerry) = (publish("nora", "Co. Cork"), publish("nora", "Co. Kerry"))
    expect summaries(listen("kate")) == [in_kerry] and summaries(listen("colm")) == [in_cork]
  })
}

test "a new follower gets the area's notes as they now stand, and no doubt that has been settled" {
  with_everyone(() => {
    (_, open) = (publish("nora", "Soon settled."), publish("nora", "Still open."))
    _ = resolve("kate", 1, 1, "ballybeg-ventry")
    certain = publish("nora", "Co. Down")
    for _ in 0..2 { expect follow("dara", "down") == "ok" }
    expect summaries(listen("dara")) == [open, certain]
  })
}

test "a note that's published as someone starts to follow reaches them once" {
  with_everyone(() => {
    (_, note) = simulate(
      only: [],
      () => tasks.all(() => follow("dara", "down"), () => publish("nora", "Co. Down")),
    )
    expect summaries(listen("dara")) == [note]
  })
}

test "someone who starts to follow as a note is resolved has its doubt settled, or never gets it" {
  with_everyone(() => {
    doubtful = publish("nora", "A well.")
    (followed, resolved) = simulate(
      only: [],
      () => tasks.all(() => follow("dara", "down"), () => resolve("kate", 1, 1, "ballybeg-ventry")),
    )
    expect followed == "ok" and resolved == "1.2 certain researcher ventry"
    inbox = summaries(listen("dara"))
    expect inbox.is_empty() or inbox == [doubtful, resolved]
  })
}

test "whatever fails, a confirmed follow is kept, and one that's kept has the earlier notes" {
  with_everyone(() => {
    earlier = publish("nora", "Co. Down")
    reply = simulate(() => follow("dara", "down"))

    welcome = send("dara/2", requests.sign_in("dara"))
    is_following = json.parse(welcome).at("following").items().any(area => area.text() == "down")
    expect is_following or reply != "ok"
    inbox = summaries(listen("dara/2"))
    expect inbox == [earlier] or (inbox.is_empty() and not is_following)
  })
}

// ## Listening

fn seqs(lines: [Text]) -> List<Int> { lines.map(line => json.parse(line).at("seq").int()) }

test "a message has exactly these fields" {
  with_everyone(() => {
    _ = publish("nora", "A well.", "fán", parish: "Ventry", ref: "1")
    _ = resolve("kate", 1, 1, "muckross")
    kerry = `"county":{"id":"kerry","name":"Kerry"}`
    fahan = `[{"id":"fahan","name":"Fahan","parish":{"id":"ventry","name":"Ventry"},` + kerry + "}]"
    muckross = `[{"id":"muckross","name":"Muckross","parish":{"id":"killarney","name":"Killarney"},`
      + kerry
      + "}]"
    messages = listen("kate")
    published = json.parse(messages[0]).at("published").json()
    note = `"collector":"nora","published":`
      + published
      + `,"written":{"place":"fán","text":"A well.","parish":"Ventry"}}`
    expect messages == [
      `{"type":"note","seq":1,"event":"published","note":1,"revision":1,"status":"certain","reason":"only","places":`
        + "{fahan},{note}",
      `{"type":"note","seq":2,"event":"reassigned","note":1,"revision":2,"status":"certain","reason":"researcher","places":`
        + "{muckross},\"was\":{fahan},\"resolved_by\":\"kate\",{note}",
    ]
  })
}

test "a researcher who was away carries on from their last message" {
  with_everyone(() => {
    sent = ["Co. Cork", "By Springfield.", "A well."].map(text => publish("nora", text))
    power_loss()
    start([])
    expect send("colm/2", requests.sign_in("colm"))
      == `{"type":"signed_in","name":"colm","role":"researcher","following":["cork"],"last_seq":3}`
    expect ask("colm/2", requests.listen(4)) == "unknown_seq"
    expect ask("colm/2", requests.listen(-1)) == "unknown_seq"
    messages = listen("colm/2", after: 1)
    expect summaries(messages) == sent[1..]
    expect seqs(messages) == [2, 3]
  })
}

test "listening again starts from another message, and a refusal leaves the listener as it was" {
  with_everyone(() => {
    for _ in 0..3 { _ = publish("nora", "A well.") }
    expect seqs(listen("nora")) == [1, 2, 3]
    expect seqs(listen("nora", after: 1)) == [2, 3]
    expect ask("nora", requests.listen(99)) == "unknown_seq"

    lines = send("nora", requests.publish("A well."))
    [reply, message] = lines.lines() else panic("she gets the reply and the note")
    expect summary(reply) == "4.1 {four_way_tie}" and seqs([message]) == [4]
  })
}

test "a researcher who stops reading holds nobody up, and misses nothing" {
  with_everyone(() => {
    expect listen("kate").is_empty() and listen("colm").is_empty()
    for n in 1..=12 {
      expect publish("nora", "x".repeat(16_000)) == "{n}.1 {four_way_tie}"
      expect news("colm").size == 1
    }

    expect news("kate") == List.filled_by(12, i => "{i + 1}.1 {four_way_tie}")
  })
}

test "a researcher who only listens is still told a month later" {
  with_everyone(() => {
    expect listen("kate").is_empty()
    wait(day * 30)
    note = publish("nora", "A well.")
    expect news("kate") == [note]
  })
}
