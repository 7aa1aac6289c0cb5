// A collector's recent locations: what adds one, how long it lasts, and where it stands.
import tasks
import server/scenarios { day, move_clock, power_loss, start }
import ../main { with_everyone, with_server }
import ./client {
  check_in, four_way_tie, go_on_site, publish, resolve, send, send_together, sign_in,
}
import ./requests

with scenarios

// ## What counts as one

test "a confirmed note and its collector's whereabouts outlast a power failure" {
  with_server(() => {
    sign_in("nora")
    expect send("nora", requests.publish("By Knockroe.", "Baile Beag"))
      == `{"type":"decided","note":1,"revision":1,"status":"certain","reason":"other_names","places":[{"id":"ballybeg-ventry","name":"Ballybeg","parish":{"id":"ventry","name":"Ventry"},"county":{"id":"kerry","name":"Kerry"}}]}`
    power_loss()
    start([])
    sign_in("nora/2")
    expect publish("nora/2", "A well.") == "2.1 certain recent ventry"
  })
}

test "a check-in guides that collector's notes for a week, and a guess doesn't renew it" {
  with_server(() => {
    for name in ["nora", "sean"] { sign_in(name) }
    expect check_in("nora", "atlantis") == "unknown_place"
    expect check_in("nora", "buttevant") == "ok"
    expect publish("sean", "A well.") == "1.1 {four_way_tie}"

    move_clock(day * 6)
    expect publish("nora", "A well.") == "2.1 certain recent buttevant"
    move_clock(day * 2)
    expect publish("nora", "A well.") == "3.1 {four_way_tie}"
    expect publish("nora", "A doubtful note isn't a visit either.") == "4.1 {four_way_tie}"
  })
}

test "a reassignment corrects the collector's recent locations" {
  with_everyone(() => {
    expect publish("nora", "By Knockroe.") == "1.1 certain other_names ventry"
    _ = resolve("kate", 1, 1, "ballybeg-buttevant")
    expect publish("nora", "A well.") == "2.1 certain recent buttevant"
  })
}

test "a researcher who follows nothing may resolve their own note, which is then a location" {
  with_server(() => {
    sign_in("kate")
    expect publish("kate", "A well.") == "1.1 {four_way_tie}"
    expect resolve("kate", 1, 1, "ballybeg-buttevant") == "1.2 certain researcher buttevant"
    expect publish("kate", "A well.") == "2.1 certain recent buttevant"
  })
}

test "a near spelling isn't one of the collector's recent locations" {
  with_everyone(() => {
    expect publish("nora", "Beside Springfield.", "Ballybeag") == "1.1 doubtful spelling buttevant"
    expect publish("nora", "A well.") == "2.1 {four_way_tie}"
  })
}

test "notes that a site settles don't push out the collector's other recent locations" {
  with_everyone(() => {
    expect check_in("nora", "glebe-kilmore", on_site: false) == "ok"
    go_on_site("nora", "ballybeg-buttevant")
    for n in 1..=10 {
      expect publish("nora", "A well.") == "{n}.1 certain on_site buttevant"
    }

    expect publish("nora", "A well.", "Glebe") == "11.1 certain recent kilmore"
  })
}

// ## Their order

test "a resolved note stays behind a check-in or a note that was sent straight after it" {
  with_everyone(() => {
    springfield = requests.publish("A well.", "Springfield")
    send_together("nora", [
      requests.publish("A well."),
      each(requests.check_in("ballybeg-buttevant"), springfield),
    ])
    if each(false, true) { start([]) }
    for connection in ["nora/2", "kate/2"] { sign_in(connection) }
    expect resolve("kate/2", 1, 1, "ballybeg-ventry") == "1.2 certain researcher ventry"
    expect publish("nora/2", "A well.").ends_with(" certain recent buttevant")
  })
}

test "a resolved note stands where it was published in counting the last ten" {
  with_everyone(() => {
    (count, expected) = each((9, "certain recent ventry"), (10, four_way_tie))
    send_together(
      "nora",
      [requests.publish("A well.")] + List.filled(count, requests.check_in("mayo")),
    )
    _ = resolve("kate", 1, 1, "ballybeg-ventry")
    expect publish("nora", "A well.") == "2.1 {expected}"
  })
}

test "a resolved note stays ahead of a check-in that was sent straight before it" {
  with_everyone(() => {
    in_kerry = requests.publish("Ballybeg, Kerry.")
    send_together("nora", [requests.check_in("ballybeg-buttevant"), in_kerry])
    _ = resolve("kate", 1, 1, "ballybeg-ventry")
    expect publish("nora", "A well.") == "2.1 certain recent ventry"
  })
}

test "a note that's resolved as its collector checks in stays behind that check-in" {
  with_everyone(() => {
    send_together("nora", [requests.publish("A well.")])
    replies = simulate(
      only: [],
      () => tasks.all(
        () => resolve("kate", 1, 1, "ballybeg-ventry"),
        () => check_in("nora", "ballybeg-buttevant", on_site: false),
      ),
    )
    expect replies == ("1.2 certain researcher ventry", "ok")
    expect publish("nora", "A well.") == "2.1 certain recent buttevant"
  })
}
