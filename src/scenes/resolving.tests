// Resolving and reassigning a note.
import json
import tasks
import server/scenarios { day, move_clock, start, wait }
import ../main { restart_with, with_everyone }
import ./client { ask, is_unsure, listen, news, publish, resolve, sign_in, summaries, unfollow }

with scenarios

// ## Who may resolve

test "a note is resolved only by a researcher who has its latest revision" {
  with_everyone(() => {
    _ = publish("nora", "A well.")
    expect resolve("nora", 1, 1, "ballybeg-ventry") == "researchers_only"
    expect resolve("dara", 1, 1, "ballybeg-ventry") == "not_received"
    expect resolve("kate", 2, 1, "ballybeg-ventry") == "not_received"
    expect resolve("kate", 1, Int.max_value(), "ballybeg-ventry") == "not_received"
    expect resolve("kate", 1, 1, "ventry") == "unknown_place"
    expect resolve("kate", 1, 1, "ballybeg-ventry") == "1.2 certain researcher ventry"
    expect resolve("colm", 1, 1, "ballybeg-buttevant") == "out_of_date"
  })
}

test "someone who's no longer a researcher still gets their areas' notes, but can't resolve them" {
  with_everyone(() => {
    restart_with(people: "demoted")
    for connection in ["nora/2", "kate/2"] { sign_in(connection) }
    doubtful = publish("nora/2", "A well.")
    expect resolve("kate/2", 1, 1, "ballybeg-ventry") == "researchers_only"
    expect summaries(listen("kate/2")) == [doubtful]
  })
}

// ## What everyone is told

test "everyone who received a note is told when it moves, even if they've stopped following" {
  with_everyone(() => {
    doubtful = publish("nora", "A well.")
    expect unfollow("colm", "cork") == "ok"
    resolved = resolve("kate", 1, 1, "ballybeg-ventry")
    reassigned = resolve("colm", 1, 2, "binghamstown")
    expect resolved == "1.2 certain researcher ventry"
    expect reassigned == "1.3 certain researcher kilmore"

    for name in ["nora", "kate", "colm"] {
      messages = listen(name)
      expect summaries(messages) == [doubtful, resolved, reassigned]
      expect messages.map(line => "{json.parse(line).at("event").text()}")
        == ["published", "resolved", "reassigned"]
    }

    [message] = listen("dara") else panic("Dara gets only the last revision")
    expect json.parse(message).at("was").item(0).at("id").text() == "ballybeg-ventry"
    expect json.parse(message).at("resolved_by").text() == "colm"
    expect listen("sean").is_empty()
  })
}

test "a certain note that's confirmed where it is counts as resolved, and not as reassigned" {
  with_everyone(() => {
    certain = publish("nora", "By Knockroe.")
    confirmed = resolve("kate", 1, 1, "ballybeg-ventry")
    expect certain == "1.1 certain other_names ventry"
    expect confirmed == "1.2 certain researcher ventry"
    for name in ["kate", "nora"] {
      messages = listen(name)
      expect summaries(messages) == [certain, confirmed]
      message = json.parse(messages[1])
      expect message.at("event").text() == "resolved"
      expect message.at("was").items().map(place => place.at("id").text()) == ["ballybeg-ventry"]
    }
  })
}

test "a note keeps its spelling through a reassignment and a restart" {
  with_everyone(() => {
    written =
      `"place":" an BHAILE  ḃeag","text":"Fa\u0301n\r\n\t\"Fán\" \u0000 \\ ","county":"Chiarrai"`
    expect ask("nora", "\{\"op\":\"publish\",{written}}") == "1.1 certain other_names ventry"
    expect resolve("kate", 1, 1, "springfield") == "1.2 certain researcher buttevant"
    start([])
    sign_in("kate/2")
    messages = listen("kate/2")
    expect messages.size == 2
    for line in messages {
      expect json.normalize(json.parse(line).at("written").json()) == json.normalize("\{{written}}")
    }
  })
}

test "a note keeps its date when it's resolved later" {
  with_everyone(() => {
    _ = publish("nora", "A well.")
    move_clock(day * 3)
    _ = resolve("kate", 1, 1, "ballybeg-ventry")
    _ = publish("nora", "Another well.")
    dates = listen("kate").map(line => "{json.parse(line).at("published").text()[..10]}")
    expect dates == ["2027-03-01", "2027-03-01", "2027-03-04"]
  })
}

// ## Faults and races

test "of two researchers who resolve a note at once, one is told that it's out of date" {
  with_everyone(() => {
    doubtful = publish("nora", "A well.")
    choices = [("kate", "ballybeg-ventry"), ("colm", "ballybeg-buttevant")]
    replies = simulate(
      only: [],
      () => tasks.map(choices, ((name, place)) => resolve(name, 1, 1, place)),
    ).sorted()
    expect replies[0].starts_with("1.2 certain researcher") and replies[1] == "out_of_date"
    for name in ["kate", "colm"] { expect summaries(listen(name)) == [doubtful, replies[0]] }
  })
}

// This runs many times, with a crash, a power loss or a bad disk at each step in turn.
test "whatever fails, a resolution reaches everyone or nobody, and a confirmed one is kept" {
  with_everyone(() => {
    doubtful = publish("nora", "A well.")
    reply = simulate(() => resolve("kate", 1, 1, "ballybeg-ventry"))

    resolved = "1.2 certain researcher ventry"
    connections = ["nora/2", "kate/2", "colm/2"]
    var inboxes = connections.map(connection => {
      sign_in(connection)
      summaries(listen(connection))
    })

    // A slow save may outlast its connection, and end between one listen and the next.
    wait(1m)
    for at, connection in connections { inboxes[at].extend(news(connection)) }

    was_saved = inboxes.all(inbox => inbox == [doubtful, resolved])
    was_dropped = inboxes.all(inbox => inbox == [doubtful])
    expect was_saved or (was_dropped and reply != resolved)
    expect was_dropped or reply == resolved or is_unsure(reply)
  })
}
