// Being on site.
import tasks
import server/scenarios { move_clock, power_loss, start }
import ../main { restart_with, with_everyone }
import ./client {
  ask, check_in, follow, four_way_tie, go_on_site, is_unsure, listen, news, publish, resolve, send,
  sign_in, summaries, summary,
}
import ./requests

with scenarios

// ## What a site settles

test "a note reaches the site's area, whatever other names it has, until a plain check-in" {
  with_everyone(() => {
    expect follow("dara", "down") == "ok"
    text = "Told by a Down man. It bounds Springfield and Ballybeg East."
    go_on_site("nora", "ballybeg-buttevant")
    note = publish("nora", text)
    expect note == "1.1 certain on_site buttevant"
    expect summaries(listen("colm")) == [note] and listen("dara").is_empty()

    expect check_in("nora", "ballybeg-buttevant", on_site: each(false, none)) == "ok"
    expect publish("nora", text) == "2.1 certain other_names inishargy"
  })
}

test "a site settles any of its names, and other names are decided as after a plain check-in" {
  with_everyone(() => {
    go_on_site("nora", "ballybeg-ventry")
    expect publish("nora", "You can see Muckross from it.") == "1.1 certain on_site ventry"
    expect publish("nora", "Ballybeg, Kerry. A well.") == "2.1 certain on_site ventry"
    expect publish("nora", "A well.", "An Baile Beag") == "3.1 certain on_site ventry"
    expect publish("nora", "A well.", "Ballybegg") == "4.1 certain only ventry"
    expect publish("nora", "A well.", "Knockroe") == "5.1 certain recent ventry"
    expect publish("nora", "Beside Springfield.", "Knockroe") == "6.1 certain other_names buttevant"
  })
}

test "on site, a named area still gets its note, and a near spelling is still doubtful" {
  with_everyone(() => {
    go_on_site("nora", "ballybeg-ventry")
    in_cork = publish("nora", "Ballybeg, Co. Cork.")
    in_mayo = publish("nora", "Ballybeg, Co. Mayo.")
    near = publish("nora", "Beside Springfield.", "Ballybeag")
    expect in_cork == "1.1 certain named buttevant"
    expect in_mayo == "2.1 doubtful conflict buttevant inishargy killarney ventry"
    expect near == "3.1 doubtful spelling ventry"
    expect summaries(listen("colm")) == [in_cork, in_mayo]
    expect summaries(listen("dara")) == [in_mayo]
    expect summaries(listen("kate")) == [in_mayo, near]
  })
}

// ## How long it lasts

test "a site outlasts other notes, a connection and a restart, and is that collector's alone" {
  with_everyone(() => {
    go_on_site("nora", "ballybeg-ventry")
    for n in 1..=11 {
      expect publish("nora", "A well.", "Springfield") == "{n}.1 certain only buttevant"
    }

    expect publish("nora", "A well.") == "12.1 certain on_site ventry"
    sign_in("nora/2")
    expect publish("nora/2", "A well.") == "13.1 certain on_site ventry"
    power_loss()
    start([])
    for connection in ["nora/3", "sean/2"] { sign_in(connection) }
    expect publish("nora/3", "A well.") == "14.1 certain on_site ventry"
    expect publish("sean/2", "A well.") == "15.1 {four_way_tie}"
  })
}

test "each check-in replaces the site, and changes no earlier decision" {
  with_everyone(() => {
    tie = publish("nora", "A well.", ref: "book 1, page 4")
    expect tie == "1.1 {four_way_tie}" and summaries(listen("kate")) == [tie]
    go_on_site("nora", "ballybeg-ventry")
    expect publish("nora", "A well.", ref: "book 1, page 4") == tie and news("kate").is_empty()

    go_on_site("nora", "ballybeg-killarney")
    expect publish("nora", "Beside Springfield.") == "2.1 certain on_site killarney"
    expect check_in("nora", each("ballybeg-killarney", "kerry"), on_site: false) == "ok"
    expect publish("nora", "Beside Springfield.") == "3.1 certain other_names buttevant"
  })
}

test "being on site lasts for six hours, and is then a recent location" {
  with_everyone(() => {
    go_on_site("nora", "ballybeg-ventry")
    move_clock(5h + 59m)
    expect publish("nora", "A well.") == "1.1 certain on_site ventry"
    move_clock(2m)
    expect publish("nora", "A well.") == "2.1 certain recent ventry"
    expect publish("nora", "Beside Springfield.") == "3.1 certain other_names buttevant"
  })
}

test "going on site again starts another six hours" {
  with_everyone(() => {
    for _ in 0..2 {
      go_on_site("nora", "ballybeg-ventry")
      move_clock(5h)
    }

    expect publish("nora", "A well.") == "1.1 certain on_site ventry"
  })
}

test "a refused check-in or a resolution doesn't end being on site" {
  with_everyone(() => {
    go_on_site("nora", "ballybeg-ventry")
    for id in ["ventry", "kerry", "nowhere"] {
      expect check_in("nora", id, on_site: true) == "unknown_place"
    }

    expect check_in("nora", "nowhere", on_site: false) == "unknown_place"
    for value in [`"yes"`, `"true"`, "1", "null"] {
      request = `{"op":"check_in","at":"fahan","on_site":#}`.replace("#", value)
      expect ask("nora", request) == "bad_request"
    }

    note = publish("nora", "A well.")
    expect note == "1.1 certain on_site ventry"
    moved = resolve("kate", 1, 1, "ballybeg-killarney")
    expect moved == "1.2 certain researcher killarney"
    for name in ["nora", "kate"] {
      messages = listen(name)
      expect summaries(messages) == [note, moved] and messages[1].contains(`"event":"reassigned"`)
    }

    sign_in("nora/2")
    expect publish("nora/2", "A well.") == "2.1 certain on_site ventry"
  })
}

test "a site is ignored while its place is off the list" {
  with_everyone(() => {
    go_on_site("nora", "ballybeg-inishargy")
    restart_with("no_inishargy.json")
    sign_in("nora/2")
    expect publish("nora/2", "A well.") == "1.1 doubtful tie buttevant killarney ventry"

    restart_with("places.json")
    sign_in("nora/3")
    expect publish("nora/3", "A well.") == "2.1 certain on_site inishargy"
  })
}

// ## Faults and races

test "whatever fails, a check-in's site and location are kept together, and a confirmed one is kept" {
  with_everyone(() => {
    go_on_site("nora", "ballybeg-ventry")
    (on_site, reason) = each((true, "on_site"), (false, "recent"))
    reply = simulate(() => check_in("nora", "ballybeg-buttevant", on_site))

    power_loss()
    start([])
    sign_in("nora/2")
    notes = ["Ballybeg", "Knockroe"].map(place => publish("nora/2", "A well.", place))
    was_saved = notes == ["1.1 certain {reason} buttevant", "2.1 certain recent buttevant"]
    was_dropped = notes == ["1.1 certain on_site ventry", "2.1 certain recent ventry"]
    expect was_saved or (was_dropped and reply != "ok")
    expect was_dropped or reply == "ok" or is_unsure(reply)
  })
}

test "a note that's published as its collector checks in elsewhere is decided as it's saved" {
  with_everyone(() => {
    for name in ["nora", "sean"] { go_on_site(name, "ballybeg-ventry") }
    sign_in("nora/2")
    expect listen("nora/2").is_empty()
    (on_site, after) = each((true, "on_site killarney"), (false, "other_names buttevant"))

    // Nora is sent any note that was saved before her check-in, ahead of the reply to her next
    // request.
    batch =
      [requests.check_in("ballybeg-killarney", on_site), requests.unfollow("kerry")].join("\n")
    (note, seen, others) = simulate(
      only: [],
      () => tasks.all(
        () => publish("nora", "Beside Springfield."),
        () => send("nora/2", batch),
        () => publish("sean", "Beside Springfield."),
      ),
    )
    lines = seen.lines().map(line => summary(line))
    expect lines.count(line => line == "ok") == 2
    expect note.ends_with(after)
      or (note.ends_with("on_site ventry") and lines[..2].any(line => line != "ok"))
    expect others.ends_with("on_site ventry")
  })
}
