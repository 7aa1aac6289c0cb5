// Spellings that aren't on the list: near ones, those with no candidate, and taught ones.
import json
import tasks
import server/scenarios { power_loss, start }
import ../main { restart_with, with_everyone, with_server }
import ./client {
  check_in, find, follow, four_way_tie, instruct, is_unsure, listen, news, publish, resolve, send,
  sign_in, summaries, summary, written,
}
import ./requests

with scenarios

const holy_well = "Tobar na Súl"

fn teach(connection: Str, name: Str, place: Str) {
  expect instruct(connection, "teach", name, place) == "ok"
}

fn forget(connection: Str, name: Str, place: Str) {
  expect instruct(connection, "forget", name, place) == "ok"
}

fn taught(connection: Str, name: Str) -> Text { find(connection, name)[2] }

// ## Looking a name up

test "a name can be looked up" {
  with_server(() => {
    sign_in("nora")
    expect send("nora", requests.find("fionntra"))
      == `{"type":"found","places":[],"parishes":[{"id":"ventry","name":"Ventry","county":{"id":"kerry","name":"Kerry"}}],"counties":[],"near":[],"taught":[]}`
  })
}

test "looking a name up gives the near places, unless a place is listed under it" {
  with_server(() => {
    sign_in("nora")
    ballybegs = "ballybeg-buttevant ballybeg-inishargy ballybeg-killarney ballybeg-ventry"
    expect find("nora", "Ballybeag") == ["", ballybegs, ""]
    expect find("nora", "Ballybegg") == ["ballybeg-ventry", "", ""]
  })
}

// ## Near spellings

test "a near spelling reaches each candidate's area as it was written, and can be resolved" {
  with_everyone(() => {
    place = each("Ballybeag", "Bally beg", "Bailebeag", "Baile Bhig")
    note = publish("nora", "A well.", place)
    expect note == "1.1 doubtful spelling buttevant inishargy killarney ventry"
    for name in ["kate", "colm"] { expect summaries(listen(name)) == [note] }
    expect listen("dara").is_empty()

    start([])
    for connection in ["dara/2", "nora/2"] { sign_in(connection) }
    expect follow("dara/2", "down") == "ok"
    resolved = resolve("dara/2", 1, 1, "ballybeg-inishargy")
    expect resolved == "1.2 certain researcher inishargy"
    for connection in ["dara/2", "nora/2"] {
      messages = listen(connection)
      expect summaries(messages) == [note, resolved]
      expect messages.all(line => json.parse(line).at("written").at("place").text() == place)
    }
  })
}

test "a near spelling goes to the areas that count in it, wherever the collector has been" {
  with_everyone(() => {
    expect check_in("nora", "ballybeg-buttevant") == "ok"
    text = "{each("Ballybeag", "Ballybeg")}, Kerry. Born in Co. Cork."
    expect publish("nora", text, "Ballybeag") == "1.1 doubtful spelling killarney ventry"
    expect listen("colm").is_empty()

    expect publish("nora", "A well.", "Ballybeag", county: "Co. Mayo")
      == "2.1 doubtful conflict buttevant inishargy killarney ventry"
    expect listen("dara").map(line => written(line))
      == [`{"place":"Ballybeag","text":"A well.","county":"Co. Mayo"}`]
    for county in ["Co. Kery", "Ventry parish"] {
      expect publish("nora", "A well.", "Ballybeag", county: county) == "unknown_county"
    }
  })
}

// ## No candidate

test "a note with no candidate reaches its areas, whenever they're followed, and can be resolved" {
  with_everyone(() => {
    expect follow("dara", "ventry") == "ok"
    note = publish("nora", "Tobar na Súl, Ventry. A holy well.", holy_well)
    expect note == "1.1 doubtful unlisted "
    for name in ["kate", "dara"] { expect summaries(listen(name)) == [note] }
    expect listen("colm").is_empty()

    power_loss()
    start([])
    connections = ["nora/2", "kate/2", "dara/2", "colm/2"]
    for connection in connections { sign_in(connection) }
    expect follow("colm/2", "kerry") == "ok"
    resolved = resolve("colm/2", 1, 1, "fahan")
    expect resolved == "1.2 certain researcher ventry"
    for connection in connections {
      messages = listen(connection)
      expect summaries(messages) == [note, resolved]
      expect messages[0].contains(`"places":[],`)
      expect messages[1].contains(`"event":"resolved"`) and messages[1].contains(`"was":[],`)
      for line in messages {
        expect written(line)
          == `{"place":"Tobar na Súl","text":"Tobar na Súl, Ventry. A holy well."}`
      }
    }
  })
}

test "a note with nowhere to go is told to give a parish or county, unless that wouldn't help" {
  with_everyone(() => {
    expect send("nora", requests.publish("A well in Kerry.", holy_well))
      == `{"type":"error","code":"unknown_place","message":"the list has no such place, so give its parish or county"}`
    expect send("nora", requests.publish("A well.", "...", county: "Kerry"))
      == `{"type":"error","code":"unknown_place","message":"the list has no such place"}`
    expect listen("nora").is_empty()
  })
}

// ## Teaching

test "only a researcher teaches or forgets, and only a name for a place" {
  with_everyone(() => {
    op = each("teach", "forget")
    expect instruct("nora", op, holy_well, "fahan") == "researchers_only"
    for id in ["kerry", "ventry", "atlantis"] {
      expect instruct("kate", op, holy_well, id) == "unknown_place"
    }

    for name in ["...", "", "x".repeat(201)[..]] {
      expect instruct("kate", op, name, "fahan") == "bad_request"
    }

    expect taught("nora", holy_well) == ""
  })
}

test "taught places are found in the list's order, and forgotten one by one" {
  with_everyone(() => {
    for place in ["fahan", "springfield", "fahan", "muckross"] { teach("kate", holy_well, place) }
    teach("kate", "an TOBAR-NA-SUL", "fahan")
    teach("kate", "Tobar", "fahan")
    expect find("nora", "tobar na sul") == ["", "", "springfield muckross fahan"]

    for _ in 0..2 { forget("colm", "Thobar na Súl", "fahan") }
    expect taught("nora", holy_well) == "springfield muckross"
      and taught("nora", "Tobar") == "fahan"
    expect find("nora", "Tobar na Súil") == ["", "", ""]
  })
}

test "a taught name is compared as a listed one is" {
  with_everyone(() => {
    teach("kate", "Na hInse", "fahan")
    forms: List<Text> = ["Inse", "na h-inse", "NA HINSE"]
    for form in forms { expect taught("nora", form) == "fahan" }
    forget("kate", forms[each(0..3)], "fahan")
    for form in forms { expect taught("nora", form) == "" }
  })
}

test "the longest names can be taught, however their keys grow" {
  with_everyone(() => {
    name = each("x".repeat(200), "각".repeat(66), "ﷺ".repeat(66), "a ".repeat(100))
    teach("kate", name, "fahan")
    expect taught("nora", name) == "fahan"
  })
}

test "whatever fails, a confirmed teach or forget is kept" {
  with_everyone(() => {
    teach("kate", holy_well, "fahan")
    (op, place, changed) = each(("teach", "muckross", "muckross fahan"), ("forget", "fahan", ""))
    reply = simulate(() => instruct("colm", op, holy_well, place))

    power_loss()
    start([])
    sign_in("nora/2")
    now = taught("nora/2", holy_well)
    expect now == changed or (now == "fahan" and reply != "ok")
    expect now == "fahan" or reply == "ok" or is_unsure(reply)
  })
}

test "teaching settles later notes, and neither it nor forgetting changes an earlier one" {
  with_everyone(() => {
    doubtful = publish("nora", "A well.", "Coumenole")
    expect doubtful == "1.1 doubtful spelling dunquin"
    for name in ["nora", "kate"] { expect summaries(listen(name)) == [doubtful] }
    for _ in 0..2 { teach("kate", "Coumenole", "coumeenoole") }
    for name in ["nora", "kate"] { expect news(name).is_empty() }

    start([])
    for connection in ["sean/2", "kate/2", "colm/2"] { sign_in(connection) }
    certain = publish("sean/2", "A well.", "COUMENOLE")
    expect certain == "2.1 certain only dunquin"
    expect find("sean/2", "COUMENOLE") == ["", "coumeenoole", "coumeenoole"]

    forget("colm/2", "Coumenole", "coumeenoole")
    again = publish("sean/2", "A well.", "COUMENOLE")
    expect again == "3.1 doubtful spelling dunquin"
    expect summaries(listen("kate/2")) == [doubtful, certain, again]
  })
}

test "a taught place joins the listed ones, and forgetting doesn't touch the list" {
  with_everyone(() => {
    expect publish("nora", "A well.", "Ballybegg") == "1.1 certain only ventry"
    teach("kate", "Ballybegg", "ballybeg-buttevant")
    expect publish("sean", "A well.", "Ballybegg") == "2.1 doubtful tie buttevant ventry"
    forget("kate", "Fahan", "fahan")
    expect publish("sean", "A well.", "Fahan") == "3.1 certain only ventry"
  })
}

test "a taught name isn't used for finding near places, or as another name in a text" {
  with_everyone(() => {
    teach("kate", holy_well, "fahan")
    expect publish("nora", "A well.", holy_well) == "1.1 certain only ventry"
    expect publish("sean", "A well.", "Tobar na Súil") == "unknown_place"
    expect publish("sean", "Beside Tobar na Súl.") == "2.1 {four_way_tie}"
  })
}

test "a taught place that has left the list is ignored, and can still be forgotten" {
  with_everyone(() => {
    for name in [holy_well, "Tobar Mór"] { teach("kate", name, "fahan") }
    restart_with("no_fahan.json")
    sign_in("kate/2")
    expect publish("kate/2", "A well.", holy_well, county: "Kerry") == "1.1 doubtful unlisted "
    expect taught("kate/2", holy_well) == ""
    expect instruct("kate/2", "teach", holy_well, "fahan") == "unknown_place"
    forget("kate/2", holy_well, "fahan")
    expect instruct("kate/2", "forget", holy_well, "fahan") == "unknown_place"

    restart_with("places.json")
    sign_in("kate/3")
    expect taught("kate/3", holy_well) == "" and taught("kate/3", "Tobar Mór") == "fahan"
  })
}

test "a note that's published as its spelling is forgotten or taught is decided as it's saved" {
  with_everyone(() => {
    (certain, doubtful) = ("1.1 certain only dunquin", "1.1 doubtful spelling dunquin")
    (op, before, after) = each(("forget", certain, doubtful), ("teach", doubtful, certain))
    if op == "forget" { teach("kate", "Coumenole", "coumeenoole") }
    expect listen("kate").is_empty()

    // Kate is sent any note that was saved before her request, ahead of the reply to her next.
    batch =
      [requests.instruct(op, "Coumenole", "coumeenoole"), requests.check_in("kerry")].join("\n")
    (note, seen) = simulate(
      only: [],
      () => tasks.all(() => publish("nora", "A well.", "Coumenole"), () => send("kate", batch)),
    )
    lines = seen.lines().map(line => summary(line))
    expect lines.count(line => line == "ok") == 2
    expect note == after or (note == before and lines[..2].any(line => line != "ok"))
  })
}
