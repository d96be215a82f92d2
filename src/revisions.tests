import json
import server/scenarios { TestClient, becomes_true, day, move_clock, power_loss, stored_rows, wait }
import ./bodies { revision_body, tour_body, tour_body_with, wish }
import ./scenes {
  TestTour, answer, counter, expect_ok, inbox, latest_tour, list_home, log_in, manager, new_agent,
  open_request, refusal, set_clock, sign_up, start_tour, with_old_data, with_server,
}

with scenarios

data Cast { olga: TestClient, pia: TestClient, elm: Text, oak: Text, ash: Text, tour: TestTour }

// Ann's tour has elm and oak, and not ash. Pia has accepted 13:00 at oak, and Olga has been asked
// for 13:35 at elm.
fn set_up() -> Cast {
  (olga, pia, ann) = (sign_up("olga"), sign_up("pia"), new_agent("ann"))
  (elm, oak) = (list_home(olga, "elm"), list_home(pia, "oak", to: "13:30"))
  ash = list_home(pia, "ash", from: "14:30", to: "15:00")
  tour = start_tour(ann, [elm, oak])
  _ = answer(pia, "accept")
  expect tour.plan() == "oak 13:00 accepted, elm 13:35 requested"
  Cast { olga, pia, elm, oak, ash, tour }
}

test "a retry brings back a home that was removed, or whose request has just run out" {
  with_server(() => {
    Cast { olga, elm, tour, .. } = set_up()
    (first, ending) = (open_request(olga), each("withdrawn", "expired"))
    if ending == "withdrawn" { expect_ok(tour.remove(elm)) } else { move_clock(24h + 1m) }
    reply = tour.retry(elm)
    expect reply.status() == 200 and reply.body == tour.get().body
    expect tour.plan() == "oak 13:00 accepted, elm 13:35 requested"
    expect olga.get(first).text_at("status") == ending and open_request(olga) != first
  })
}

test "a retried home comes back at its rank, and may still find no room" {
  with_server(() => {
    (olga, ann) = (sign_up("olga"), new_agent("ann"))
    (best, worse) = (list_home(olga, "best", to: "13:30"), list_home(olga, "worse", to: "13:30"))
    tour = start_tour(ann, [best, worse])
    _ = tour.cancel()
    for (home, planned) in [
      (worse, "worse 13:00 requested, best removed"),
      (best, "best 13:00 requested, worse no_room"),
      (worse, "best 13:00 requested, worse no_room"),
    ] {
      expect tour.retry(home).status() == 200
      expect tour.plan() == planned
    }
  })
}

test "a retry forgets the suggestion, and keeps clear of the times that were turned down" {
  with_server(() => {
    Cast { olga, elm, tour, .. } = set_up()
    rex = new_agent("rex")
    for next in ["14:05", "14:35", "15:05", "15:35", "16:05"] {
      _ = (counter(olga, "16:45"), tour.retry(elm))
      expect tour.plan() == "oak 13:00 accepted, elm {next} requested"
    }

    _ = (counter(olga, "16:45"), tour.retry(elm))
    expect tour.plan() == "oak 13:00 accepted, elm no_room"

    // That's nothing to another tour.
    whole_afternoon = tour_body([elm], minutes: [240])
    expect rex.post("/tours", whole_afternoon).text_at("stops.0.status") == "requested"
  })
}

test "a move that's declined or countered turns its time down, and one that's ignored doesn't" {
  with_server(() => {
    Cast { olga, elm, tour, .. } = set_up()
    _ = (counter(olga, "16:00"), tour.move(elm, "14:05"))
    ending = each("declined", "countered", "ignored")
    if ending == "declined" { _ = answer(olga, "decline") }
    if ending == "countered" { _ = counter(olga, "18:00") }
    if ending == "ignored" { move_clock(24h + 1m) }
    expect_ok(tour.remove(elm))
    _ = tour.retry(elm)
    next = if ending == "ignored" { "14:05" } else { "14:35" }
    expect tour.plan() == "oak 13:00 accepted, elm {next} requested"
  })
}

test "an occupant can suggest a time that they turned down, and the agent can ask to move to one" {
  with_server(() => {
    Cast { olga, elm, tour, .. } = set_up()
    _ = (counter(olga, "18:00"), tour.retry(elm), counter(olga, "13:35"))
    expect tour.plan() == "oak 13:00 accepted, elm 13:35 accepted"
    expect tour.move(elm, "14:05").status() == 200
  })
}

test "a home can't be retried if it's a stop, isn't on the list, or has been declined" {
  with_server(() => {
    Cast { olga, elm, oak, ash, tour, .. } = set_up()
    for home in [elm, oak] { expect refusal(() => tour.retry(home)) == "409 on_tour" }
    expect refusal(() => tour.retry(ash)) == "404 not_found"

    request = open_request(olga)
    if each(true, false) { _ = answer(olga, "accept") }
    expect olga.post("{request}/decline", "").status() == 200
    expect_ok(tour.remove(elm))
    expect refusal(() => tour.retry(elm)) == "409 closed"
  })
}

test "a home that has had its 20 requests can't be retried" {
  with_server(() => {
    Cast { olga, elm, tour, .. } = set_up()
    for _ in 1..20 {
      expect_ok(tour.remove(elm))
      expect tour.retry(elm).status() == 200
    }

    expect refusal(() => tour.retry(elm)) == "409 on_tour"
    expect_ok(tour.remove(elm))
    expect refusal(() => tour.retry(elm)) == "409 closed"
    expect olga.get("/inbox").int_at("items.size") == 20
  })
}

test "a suggestion that's booked at once doesn't count as a request" {
  with_server(() => {
    Cast { olga, elm, tour, .. } = set_up()

    // Each request turns down another half hour, so the afternoon only has room for a few.
    for i in 1..20 {
      if i <= 3 {
        expect counter(olga, "16:30").text_at("booked.status") == "accepted"
      }

      expect_ok(tour.remove(elm))
      expect tour.retry(elm).status() == 200
    }

    expect_ok(tour.remove(elm))
    expect refusal(() => tour.retry(elm)) == "409 closed"
  })
}

test "only a tour's own agent can change it, while they're approved and until it ends" {
  with_server(() => {
    Cast { olga, elm, tour, .. } = set_up()
    rex = new_agent("rex")
    expect_ok(tour.remove(elm))
    (method, path, body) =
      each(("POST", "{tour.path}/stops/{elm}/retry", ""), ("PATCH", tour.path, "\{}"))

    expect refusal(() => rex.call(method, path, body)) == "404 not_found"
    _ = manager().delete("/agents/ann")
    for member in [tour.agent, olga, manager()] {
      expect refusal(() => member.call(method, path, body)) == "403 not_agent"
    }

    _ = manager().put("/agents/ann", "")
    move_clock(31h + 59m)
    expect tour.agent.call(method, path, body).status() == 200
    move_clock(1m)
    wait(3s)
    expect refusal(() => tour.agent.call(method, path, body)) == "409 tour_over"
  })
}

test "an open request stays open while it's wholly in the window" {
  with_server(() => {
    Cast { olga, tour, .. } = set_up()
    request = open_request(olga)
    expect tour.revise(start: "12:00", end: "14:05").body == tour.get().body
    expect open_request(olga) == request
    expect tour.revise(end: "14:04").text_at("start") == "2027-03-02T12:00:00Z"
    expect tour.plan() == "oak 13:00 accepted, elm no_room"
    expect inbox(olga) == "elm 13:35 withdrawn"
  })
}

test "a suggestion that now fits is asked for, even if it overlaps the time that it turned down" {
  with_server(() => {
    Cast { olga, tour, .. } = set_up()
    _ = (tour.revise(end: "14:05"), counter(olga, "13:45"), tour.revise(end: "14:15"))
    expect tour.plan() == "oak 13:00 accepted, elm 13:45 requested"
  })
}

test "a revised window is checked as a new tour's is, and has to keep the accepted showings" {
  with_server(() => {
    Cast { tour, .. } = set_up()
    for (body, refused) in [
      (revision_body(end: "13:00"), "400 bad_window"),
      (revision_body(end: "2027-03-03T13:01:00Z"), "400 bad_window"),
      (revision_body(start: "2027-03-01T16:59:00Z"), "400 bad_window"),
      (revision_body("2027-03-01T08:00:00Z", "2027-03-01T09:00:00Z"), "400 bad_window"),
      (revision_body("2029-03-02T13:00:00Z", "2029-03-02T17:00:00Z"), "400 bad_window"),
      (revision_body(start: "13:01"), "409 accepted_stop"),
      (revision_body(end: "13:29"), "409 accepted_stop"),
    ] {
      expect refusal(() => tour.patch(body)) == refused
    }

    for body in [`{"end":null}`, `{"buyer":"Cy"}`, `{"is_private":false}`] {
      expect refusal(() => tour.patch(body)).starts_with("400")
    }

    expect tour.revise(end: "2027-03-02T17:00:30Z").status() == 400
  })
}

test "a pending move stays while it's in the window, and then its time goes to a waiting tour" {
  with_server(() => {
    Cast { olga, elm, tour, .. } = set_up()
    rex = new_agent("rex")
    _ = (answer(olga, "accept"), tour.move(elm, "16:30"), tour.revise(start: "12:00"))
    rival = start_tour(rex, [elm], "16:30", "17:00")
    expect rival.plan() == "elm unavailable"
    _ = tour.revise(end: "16:59")
    expect tour.plan() == "oak 13:00 accepted, elm 13:35 accepted"
    expect becomes_true(5s, () => rival.plan() == "elm 16:30 requested")
    expect inbox(olga) == "elm 13:35 accepted, elm 16:30 requested, elm 16:30 withdrawn"
  })
}

// Lets days pass. That outlasts everyone's session.
fn skip(days: Int) {
  move_clock(day * days)
  wait(5s)
}

test "a tour that's put off outlasts its old requests, and still counts them and their declines" {
  with_server(() => {
    Cast { pia, elm, oak, tour, .. } = set_up()
    for _ in 1..19 {
      expect_ok(tour.remove(elm))
      _ = tour.retry(elm)
    }

    expect_ok(tour.remove(elm))
    _ = pia.post("/inbox/{pia.get("/inbox").text_at("items.0.id")}/decline", "")
    expect tour.revise("2027-06-01T13:00:00Z", "2027-06-01T17:00:00Z").status() == 200

    skip(40)
    expect inbox(log_in("olga")) == "" and inbox(log_in("pia")) == ""
    put_off = tour.by(log_in("ann"))
    expect put_off.retry(elm).text_at("stops.0.start") == "2027-06-01T13:00:00Z"
    expect_ok(put_off.remove(elm))
    for home in [elm, oak] { expect refusal(() => put_off.retry(home)) == "409 closed" }

    skip(81)
    expect tour.by(log_in("ann")).plan() == "elm removed, oak declined"
    skip(3)
    expect stored_rows("tours").is_empty() and stored_rows("book.rows").is_empty()
  })
}

test "a home that's left off disappears, and its time goes to a waiting tour" {
  with_server(() => {
    Cast { elm, oak, ash, tour, .. } = set_up()
    rex = new_agent("rex")
    rival = start_tour(rex, [elm], "13:35", "14:05")
    reply = tour.relist([ash, oak])
    expect not reply.contains(elm) and tour.plan() == "oak 13:00 accepted, ash 14:30 requested"
    expect becomes_true(5s, () => rival.plan() == "elm 13:35 requested")
    expect refusal(() => tour.retry(elm)) == "404 not_found"
    expect refusal(() => tour.remove(elm)) == "404 not_found"
  })
}

test "a listed home keeps its length, and one that's added or put back gets 30 minutes" {
  with_server(() => {
    Cast { olga, elm, oak, tour, .. } = set_up()
    expect tour.revise(homes: [wish(oak), wish(elm, 45)]).text_at("stops.1.end")
      == "2027-03-02T14:20:00Z"
    expect inbox(olga) == "elm 13:35 requested, elm 13:35 withdrawn"
    expect tour.relist([elm, oak]).text_at("stops.1.end") == "2027-03-02T14:20:00Z"
    _ = tour.relist([oak])
    expect tour.relist([elm, oak]).text_at("stops.1.end") == "2027-03-02T14:05:00Z"
  })
}

test "a revised list is checked as a new tour's is, and has to keep the accepted showings" {
  with_server(() => {
    Cast { elm, oak, tour, .. } = set_up()
    expect refusal(() => tour.relist([oak, "nowhere"])) == "400 unknown_home"
    expect refusal(() => tour.relist([elm, elm])) == "400 repeated_home"
    for homes in [
      "null",
      "[]",
      json.encode(List.filled(11, wish(oak))),
      json.encode([wish(oak, 4)]),
      json.encode([wish(oak, 241)]),
      "[{json.object().put("home", oak).raw("minutes", "null").finish()}]",
      "[{json.object().put("home", oak).put("hours", 30).finish()}]",
    ] {
      as_new = tour.agent.post("/tours", tour_body_with("homes", homes))
      revision = json.object().raw("homes", homes).finish()
      expect refusal(() => tour.patch(revision)) == "400 {as_new.text_at("error")}"
    }

    expect refusal(() => tour.revise(homes: [wish(oak, each(29, 31))])) == "409 accepted_stop"
    expect refusal(() => tour.relist([elm])) == "409 accepted_stop"
    expect_ok(tour.remove(oak))
    expect tour.relist([elm]).status() == 200 and tour.plan() == "elm 13:35 requested"
  })
}

test "a home that's out for good stays out while it's listed, and is retried if it's put back" {
  with_server(() => {
    Cast { olga, elm, oak, tour, .. } = set_up()
    (reason, put_back) = each(
      ("removed", "13:35 requested"),
      ("unanswered", "13:35 requested"),
      ("declined", "declined"),
      ("asked_too_often", "asked_too_often"),
    )

    match reason {
      "removed" => expect_ok(tour.remove(elm))
      "unanswered" => move_clock(24h + 1m)
      "declined" => _ = answer(olga, "decline")
      else => for i in 0..20 { _ = tour.revise(homes: [wish(oak), wish(elm, 31 + i)]) }
    }

    _ = tour.revise(end: "18:00", homes: [wish(oak), wish(elm, 20)])
    expect tour.plan() == "oak 13:00 accepted, elm {reason}"
    _ = (tour.relist([oak]), tour.relist([oak]), tour.relist([elm, oak]))
    expect tour.plan() == "oak 13:00 accepted, elm {put_back}"
  })
}

test "a home that's put back loses its suggestion, and keeps its times turned down and its moves" {
  with_server(() => {
    Cast { olga, elm, oak, tour, .. } = set_up()
    _ = counter(olga, "16:00")
    for _ in 0..20 { expect tour.move(elm, "15:00").status() == 200 }
    expect_ok(tour.remove(elm))
    _ = (tour.relist([oak]), tour.relist([elm, oak]))
    expect tour.plan() == "oak 13:00 accepted, elm 14:05 requested"
    _ = answer(olga, "accept")
    expect refusal(() => tour.move(elm, "15:00")) == "409 too_many_moves"
  })
}

test "a tour can name 30 different homes" {
  with_server(() => {
    Cast { olga, elm, oak, tour, .. } = set_up()
    others = List.filled_by(29, i => list_home(olga, "{i}", from: "18:00", to: "19:00"))
    for some_of_them in others[..28].chunks(9) {
      expect tour.relist([oak] + some_of_them).status() == 200
    }

    expect refusal(() => tour.relist([oak, others[28]])) == "409 too_many_homes"
    expect tour.relist([oak, elm, others[0]]).status() == 200
  })
}

test "a revision is refused for its window, an unknown home, an accepted stop and then a 31st home" {
  with_server(() => {
    (olga, pia, ann) = (sign_up("olga"), sign_up("pia"), new_agent("ann"))
    oak = list_home(olga, "oak", latitude: 51.50)
    tour = start_tour(ann, [oak])
    _ = answer(olga, "accept")
    others =
      List.filled_by(30, i => list_home(pia, "{i}", latitude: 51.50, from: "18:00", to: "19:00"))
    for some_of_them in others[..29].chunks(9) {
      expect tour.relist([oak] + some_of_them).status() == 200
    }

    expect refusal(() => tour.revise(end: "12:00", homes: [wish("nowhere")])) == "400 bad_window"
    expect refusal(() => tour.relist(["nowhere"])) == "400 unknown_home"
    expect refusal(() => tour.relist([others[29]])) == "409 accepted_stop"
    expect refusal(() => tour.relist([oak, others[29]])) == "409 too_many_homes"
  })
}

test "a new length loses a request for good, if it's too late to give notice of another" {
  with_server(() => {
    (olga, ann) = (sign_up("olga"), new_agent("ann"))
    oak = list_home(olga, "oak", latitude: 51.50, notice: 1_440)
    move_clock(3h)
    tour = start_tour(ann, [oak])
    expect tour.plan() == "oak 13:00 requested"
    set_clock("09:00")
    for minutes in [25, 30] {
      expect tour.revise(homes: [wish(oak, minutes)]).status() == 200
      expect tour.plan() == "oak unavailable" and inbox(olga) == "oak 13:00 withdrawn"
    }
  })
}

test "a tour is revised and retried, from a late suggestion to the end of its agent's approval" {
  with_server(() => {
    Cast { olga, pia, elm, oak, ash, tour } = set_up()
    rex = new_agent("rex")

    // Ann stretches the tour to reach Olga's suggestion.
    pias_inbox = pia.get("/inbox").body
    expect counter(olga, "16:45").json_at("booked") == "null"
    expect tour.plan() == "oak 13:00 accepted, elm unavailable"
    _ = tour.revise(end: "17:15")
    expect tour.plan() == "oak 13:00 accepted, elm 16:45 requested"
    expect pia.get("/inbox").body == pias_inbox

    // A shorter showing keeps the suggestion, and a longer one doesn't.
    expect tour.revise(end: "17:00").text_at("left_out.0.suggested") == "2027-03-02T16:45:00Z"
    expect tour.plan() == "oak 13:00 accepted, elm unavailable"
    expect inbox(olga) == "elm 13:35 countered, elm 16:45 withdrawn"
    _ = tour.revise(homes: [wish(elm, 15), wish(oak)])
    short = open_request(olga)
    expect olga.get(short).text_at("start") == "2027-03-02T16:45:00Z"
    expect olga.get(short).text_at("end") == "2027-03-02T17:00:00Z"
    expect tour.relist([elm, oak]).status() == 200 and open_request(olga) == short
    _ = tour.revise(homes: [wish(elm, 30), wish(oak)])
    expect olga.get(short).text_at("status") == "withdrawn"
    expect tour.plan() == "oak 13:00 accepted, elm 14:05 requested"

    // A retry forgets the next suggestion.
    expect counter(olga, "18:00").json_at("booked") == "null" and tour.retry(elm).status() == 200
    expect tour.plan() == "oak 13:00 accepted, elm 14:35 requested"
    for home in [elm, oak] { expect refusal(() => tour.retry(home)) == "409 on_tour" }
    expect refusal(() => tour.retry(ash)) == "404 not_found"

    // None of these changes anything.
    before = (tour.get().body, olga.get("/inbox").body, pia.get("/inbox").body)
    for (body, refused) in [
      (revision_body(start: "13:10"), "409 accepted_stop"),
      (revision_body(homes: [wish(elm), wish(ash)]), "409 accepted_stop"),
      (revision_body(homes: [wish(ash), wish(elm), wish(oak, 45)]), "409 accepted_stop"),
      (revision_body(homes: [wish(elm), wish(oak), wish(elm)]), "400 repeated_home"),
      (revision_body(end: "12:00"), "400 bad_window"),
      (`{"is_private":false}`, "400 unknown_name"),
    ] {
      expect refusal(() => tour.patch(body)) == refused
    }

    expect tour.revise().status() == 200
    expect (tour.get().body, olga.get("/inbox").body, pia.get("/inbox").body) == before

    // Ash only gets elm's time once it's ranked higher.
    request = open_request(olga)
    _ = tour.revise(end: "15:05", homes: [wish(elm), wish(oak), wish(ash)])
    expect tour.plan() == "oak 13:00 accepted, elm 14:35 requested, ash no_room"
    expect open_request(olga) == request
    expect tour.relist([ash, elm, oak]).int_at("stops.0.rank") == 3
    expect tour.plan() == "oak 13:00 accepted, ash 14:30 requested, elm no_room"
    expect olga.get(request).text_at("status") == "withdrawn"

    // Pia's decline outlasts ash's time off the list, and a restart.
    _ = answer(pia, "decline")
    expect tour.plan() == "oak 13:00 accepted, elm 14:35 requested, ash declined"
    expect not tour.relist([elm, oak]).contains(ash)
    power_loss()
    scenarios.start([])
    _ = tour.relist([ash, elm, oak])
    expect tour.plan() == "oak 13:00 accepted, elm 14:35 requested, ash declined"
    expect inbox(pia) == "ash 14:30 declined, oak 13:00 accepted"
    expect refusal(() => tour.retry(ash)) == "409 closed"

    // The time of a move that no longer fits goes to Rex.
    _ = (answer(olga, "accept"), tour.revise(end: "17:00"), tour.move(elm, "16:00"))
    (move, rival) = (open_request(olga), start_tour(rex, [elm], "16:00", "16:30"))
    expect rival.plan() == "elm unavailable"
    _ = tour.revise(end: "16:15")
    expect olga.get(move).text_at("status") == "withdrawn"
    expect tour.plan() == "oak 13:00 accepted, elm 14:35 accepted, ash declined"
    expect becomes_true(5s, () => rival.plan() == "elm 16:00 requested")

    _ = manager().delete("/agents/ann")
    for (agent, refused) in [(rex, "404 not_found"), (tour.agent, "403 not_agent")] {
      expect refusal(() => tour.by(agent).revise(start: "12:00")) == refused
      expect refusal(() => tour.by(agent).retry(ash)) == refused
    }
  })
}

// The store as the version before revisions left it, after `set_up` and Olga's suggestion of 16:45.
const before_revisions = embed "before_revisions/"

test "a tour from before revisions can be revised, and knows which times were turned down" {
  with_old_data(before_revisions, () => {
    tour = latest_tour(log_in("ann"))
    (elm, oak) = (tour.get().text_at("left_out.0.home"), tour.get().text_at("stops.0.home"))

    _ = tour.retry(elm)
    expect tour.plan() == "oak 13:00 accepted, elm 14:05 requested"
    move_clock(day)
    expect becomes_true(5s, () => tour.plan() == "oak 13:00 accepted, elm unanswered")
    expect tour.relist([oak, elm]).int_at("left_out.0.rank") == 2
    expect tour.plan() == "oak 13:00 accepted, elm unanswered"
    _ = tour.retry(elm)
    expect tour.plan() == "oak 13:00 accepted, elm 14:05 requested"

    move_clock(8h)
    wait(3s)
    expect refusal(() => tour.revise(end: "19:00")) == "409 tour_over"
    expect refusal(() => tour.retry(elm)) == "409 tour_over"
  })
}
