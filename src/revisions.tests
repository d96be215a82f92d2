import json
import server/scenarios {
  Reply, TestClient, becomes_true, day, move_clock, power_loss, stored_rows, wait, write_file,
}
import ./bodies { tour_body }
import ./main
import ./scenes {
  TestTour, answer, counter, inbox, latest_tour, list_home, log_in, manager, new_agent,
  open_request, refusal, set_clock, sign_up, start_tour, with_server,
}

with scenarios

data Cast {
  olga: TestClient,
  pia: TestClient,
  ann: TestClient,
  elm: Text,
  oak: Text,
  ash: Text,
  tour: TestTour,
}

// Ann's tour has elm and oak, and not ash. Pia has accepted 13:00 at oak, and Olga has been asked
// for 13:35 at elm.
fn set_up() -> Cast {
  (olga, pia, ann) = (sign_up("olga"), sign_up("pia"), new_agent("ann"))
  (elm, oak) = (list_home(olga, "elm"), list_home(pia, "oak", to: "13:30"))
  ash = list_home(pia, "ash", from: "14:30", to: "15:00")
  tour = start_tour(ann, [elm, oak])
  _ = answer(pia, "accept")
  expect tour.plan() == "oak 13:00 accepted, elm 13:35 requested"
  Cast { olga, pia, ann, elm, oak, ash, tour }
}

fn Cast.plan(self) -> Text { @tour.plan() }

fn Cast.retry(self, home: Str) -> Reply { @tour.retry(home) }

// Sends these members of a revision, such as `end("17:15")`.
fn Cast.revise(self, members: [Text]) -> Reply { @tour.patch("\{{members.join(",")}}") }

fn start(time: Str, date: Str = "03-02") -> Text { "\"start\":\"2027-{date}T{time}:00Z\"" }

fn end(time: Str, date: Str = "03-02") -> Text { "\"end\":\"2027-{date}T{time}:00Z\"" }

fn wish(home: Str, minutes: Int? = none) -> Text {
  var object = json.object().put("home", home)
  if minutes is some(length) { object = object.put("minutes", length) }
  object.finish()
}

fn homes(list: [Text]) -> Text { "\"homes\":[{list.join(",")}]" }

// Sends a new list of homes, with no lengths.
fn Cast.relist(self, ids: [Text]) -> Reply { @revise([homes(ids.map(id => wish(id)))]) }

fn Cast.move(self, home: Str, time: Str) -> Reply { @tour.move(home, time) }

fn Cast.remove(self, home: Str) { expect @tour.remove(home).status() == 200 }

test "a retry brings back a home that was removed, or whose request has just run out" {
  with_server(() => {
    cast = set_up()
    (first, ending) = (open_request(cast.olga), each("withdrawn", "expired"))
    if ending == "withdrawn" { cast.remove(cast.elm) } else { move_clock(24h + 1m) }
    reply = cast.retry(cast.elm)
    expect reply.status() == 200 and reply.body == cast.tour.get().body
    expect cast.plan() == "oak 13:00 accepted, elm 13:35 requested"
    expect cast.olga.get(first).text_at("status") == ending and open_request(cast.olga) != first
  })
}

test "a retried home comes back at its rank, and may still find no room" {
  with_server(() => {
    (olga, ann) = (sign_up("olga"), new_agent("ann"))
    (best, worse) = (list_home(olga, "best", to: "13:30"), list_home(olga, "worse", to: "13:30"))
    tour = start_tour(ann, [best, worse])
    _ = tour.cancel()
    for (home, planned) in [
      (worse, "worse 13:00 requested, best removed"),
      (best, "best 13:00 requested, worse no_room"),
      (worse, "best 13:00 requested, worse no_room"),
    ] {
      expect tour.retry(home).status() == 200
      expect tour.plan() == planned
    }
  })
}

test "a retry forgets the suggestion, and keeps clear of the times that were turned down" {
  with_server(() => {
    (cast, rex) = (set_up(), new_agent("rex"))
    for next in ["14:05", "14:35", "15:05", "15:35", "16:05"] {
      _ = (counter(cast.olga, "16:45"), cast.retry(cast.elm))
      expect cast.plan() == "oak 13:00 accepted, elm {next} requested"
    }

    _ = (counter(cast.olga, "16:45"), cast.retry(cast.elm))
    expect cast.plan() == "oak 13:00 accepted, elm no_room"

    // That's nothing to another tour.
    whole_afternoon = tour_body([cast.elm], minutes: [240])
    expect rex.post("/tours", whole_afternoon).text_at("stops.0.status") == "requested"
  })
}

test "a move that's declined or countered turns its time down, and one that's ignored doesn't" {
  with_server(() => {
    cast = set_up()
    _ = (counter(cast.olga, "16:00"), cast.move(cast.elm, "14:05"))
    ending = each("declined", "countered", "ignored")
    if ending == "declined" { _ = answer(cast.olga, "decline") }
    if ending == "countered" { _ = counter(cast.olga, "18:00") }
    if ending == "ignored" { move_clock(24h + 1m) }
    cast.remove(cast.elm)
    _ = cast.retry(cast.elm)
    next = if ending == "ignored" { "14:05" } else { "14:35" }
    expect cast.plan() == "oak 13:00 accepted, elm {next} requested"
  })
}

test "an occupant can suggest a time that they turned down, and the agent can ask to move to one" {
  with_server(() => {
    cast = set_up()
    _ = (counter(cast.olga, "18:00"), cast.retry(cast.elm), counter(cast.olga, "13:35"))
    expect cast.plan() == "oak 13:00 accepted, elm 13:35 accepted"
    expect cast.move(cast.elm, "14:05").status() == 200
  })
}

test "a home can't be retried if it's a stop, isn't on the list, or has been declined" {
  with_server(() => {
    cast = set_up()
    for home in [cast.elm, cast.oak] { expect refusal(() => cast.retry(home)) == "409 on_tour" }
    expect refusal(() => cast.retry(cast.ash)) == "404 not_found"

    request = open_request(cast.olga)
    if each(true, false) { _ = answer(cast.olga, "accept") }
    expect cast.olga.post("{request}/decline", "").status() == 200
    cast.remove(cast.elm)
    expect refusal(() => cast.retry(cast.elm)) == "409 closed"
  })
}

test "a home that has had its 20 requests can't be retried" {
  with_server(() => {
    cast = set_up()
    for _ in 1..20 {
      cast.remove(cast.elm)
      expect cast.retry(cast.elm).status() == 200
    }

    expect refusal(() => cast.retry(cast.elm)) == "409 on_tour"
    cast.remove(cast.elm)
    expect refusal(() => cast.retry(cast.elm)) == "409 closed"
    expect cast.olga.get("/inbox").int_at("items.size") == 20
  })
}

test "a suggestion that's booked at once doesn't count as a request" {
  with_server(() => {
    cast = set_up()

    // Each request turns down another half hour, so the afternoon only has room for a few.
    for i in 1..20 {
      if i <= 3 {
        expect counter(cast.olga, "16:30").text_at("booked.status") == "accepted"
      }

      cast.remove(cast.elm)
      expect cast.retry(cast.elm).status() == 200
    }

    cast.remove(cast.elm)
    expect refusal(() => cast.retry(cast.elm)) == "409 closed"
  })
}

test "only a tour's own agent can change it, while they're approved and until it ends" {
  with_server(() => {
    (cast, rex) = (set_up(), new_agent("rex"))
    cast.remove(cast.elm)
    (method, path, body) = each(
      ("POST", "{cast.tour.path}/stops/{cast.elm}/retry", ""),
      ("PATCH", cast.tour.path, "\{}"),
    )

    expect refusal(() => rex.call(method, path, body)) == "404 not_found"
    _ = manager().delete("/agents/ann")
    for member in [cast.ann, cast.olga, manager()] {
      expect refusal(() => member.call(method, path, body)) == "403 not_agent"
    }

    _ = manager().put("/agents/ann", "")
    move_clock(31h + 59m)
    expect cast.ann.call(method, path, body).status() == 200
    move_clock(1m)
    wait(3s)
    expect refusal(() => cast.ann.call(method, path, body)) == "409 tour_over"
  })
}

test "an open request stays open while it's wholly in the window" {
  with_server(() => {
    cast = set_up()
    request = open_request(cast.olga)
    expect cast.revise([start("12:00"), end("14:05")]).body == cast.tour.get().body
    expect open_request(cast.olga) == request
    expect cast.revise([end("14:04")]).text_at("start") == "2027-03-02T12:00:00Z"
    expect cast.plan() == "oak 13:00 accepted, elm no_room"
    expect inbox(cast.olga) == "elm 13:35 withdrawn"
  })
}

test "a suggestion that now fits is asked for, even if it overlaps the time that it turned down" {
  with_server(() => {
    cast = set_up()
    _ = (cast.revise([end("14:05")]), counter(cast.olga, "13:45"), cast.revise([end("14:15")]))
    expect cast.plan() == "oak 13:00 accepted, elm 13:45 requested"
  })
}

test "a revised window is checked as a new tour's is, and has to keep the accepted showings" {
  with_server(() => {
    cast = set_up()
    for (member, refused) in [
      (end("13:00"), "400 bad_window"),
      (end("13:01", "03-03"), "400 bad_window"),
      (start("16:59", "03-01"), "400 bad_window"),
      ("{start("08:00", "03-01")},{end("09:00", "03-01")}", "400 bad_window"),
      ("{start("13:00")},{end("17:00")}".replace("2027", "2029"), "400 bad_window"),
      (start("13:01"), "409 accepted_stop"),
      (end("13:29"), "409 accepted_stop"),
    ] {
      expect refusal(() => cast.revise([member])) == refused
    }

    for member in [`"end":null`, `"buyer":"Cy"`, `"is_private":false`] {
      expect refusal(() => cast.revise([member])).starts_with("400")
    }

    expect cast.revise([end("17:00").replace(":00Z", ":30Z")]).status() == 400
  })
}

test "a pending move stays while it's in the window, and then its time goes to a waiting tour" {
  with_server(() => {
    (cast, rex) = (set_up(), new_agent("rex"))
    _ = (answer(cast.olga, "accept"), cast.move(cast.elm, "16:30"), cast.revise([start("12:00")]))
    rival = start_tour(rex, [cast.elm], "16:30", "17:00")
    expect rival.plan() == "elm unavailable"
    _ = cast.revise([end("16:59")])
    expect cast.plan() == "oak 13:00 accepted, elm 13:35 accepted"
    expect becomes_true(5s, () => rival.plan() == "elm 16:30 requested")
    expect inbox(cast.olga) == "elm 13:35 accepted, elm 16:30 requested, elm 16:30 withdrawn"
  })
}

// Lets days pass. That outlasts everyone's session.
fn Cast.skip(edit self, days: Int) {
  move_clock(day * days)
  wait(5s)
  (@olga, @pia, @ann) = (log_in("olga"), log_in("pia"), log_in("ann"))
  @tour = @tour.by(@ann)
}

test "a tour that's put off outlasts its old requests, and still counts them and their declines" {
  with_server(() => {
    var cast = set_up()
    for _ in 1..19 {
      cast.remove(cast.elm)
      _ = cast.retry(cast.elm)
    }

    cast.remove(cast.elm)
    _ = cast.pia.post("/inbox/{cast.pia.get("/inbox").text_at("items.0.id")}/decline", "")
    expect cast.revise([start("13:00", "06-01"), end("17:00", "06-01")]).status() == 200

    cast.skip(40)
    expect inbox(cast.olga) == "" and inbox(cast.pia) == ""
    expect cast.retry(cast.elm).text_at("stops.0.start") == "2027-06-01T13:00:00Z"
    cast.remove(cast.elm)
    for home in [cast.elm, cast.oak] { expect refusal(() => cast.retry(home)) == "409 closed" }

    cast.skip(81)
    expect cast.plan() == "elm removed, oak declined"
    cast.skip(3)
    expect stored_rows("tours").is_empty() and stored_rows("book.rows").is_empty()
  })
}

test "a home that's left off disappears, and its time goes to a waiting tour" {
  with_server(() => {
    (cast, rex) = (set_up(), new_agent("rex"))
    rival = start_tour(rex, [cast.elm], "13:35", "14:05")
    reply = cast.relist([cast.ash, cast.oak])
    expect not reply.contains(cast.elm) and cast.plan() == "oak 13:00 accepted, ash 14:30 requested"
    expect becomes_true(5s, () => rival.plan() == "elm 13:35 requested")
    expect refusal(() => cast.retry(cast.elm)) == "404 not_found"
    expect refusal(() => cast.tour.remove(cast.elm)) == "404 not_found"
  })
}

test "a listed home keeps its length, and one that's added or put back gets 30 minutes" {
  with_server(() => {
    cast = set_up()
    expect cast.revise([homes([wish(cast.oak), wish(cast.elm, 45)])]).text_at("stops.1.end")
      == "2027-03-02T14:20:00Z"
    expect inbox(cast.olga) == "elm 13:35 requested, elm 13:35 withdrawn"
    expect cast.relist([cast.elm, cast.oak]).text_at("stops.1.end") == "2027-03-02T14:20:00Z"
    _ = cast.relist([cast.oak])
    expect cast.relist([cast.elm, cast.oak]).text_at("stops.1.end") == "2027-03-02T14:05:00Z"
  })
}

test "a revised list is checked as a new tour's is, and has to keep the accepted showings" {
  with_server(() => {
    cast = set_up()
    expect refusal(() => cast.relist([cast.oak, "nowhere"])) == "400 unknown_home"
    expect refusal(() => cast.relist([cast.elm, cast.elm])) == "400 repeated_home"
    for member in [
      `"homes":null`,
      homes([]),
      homes(List.filled(11, wish(cast.oak))),
      homes([wish(cast.oak, 4)]),
      homes([wish(cast.oak, 241)]),
      homes([wish(cast.oak, 30).replace(":30", ":null")]),
      homes([wish(cast.oak, 30).replace("minutes", "hours")]),
    ] {
      as_new = cast.ann.post("/tours", tour_body([]).replace(homes([]), member))
      expect refusal(() => cast.revise([member])) == "400 {as_new.text_at("error")}"
    }

    expect refusal(() => cast.revise([homes([wish(cast.oak, each(29, 31))])]))
      == "409 accepted_stop"
    expect refusal(() => cast.relist([cast.elm])) == "409 accepted_stop"
    cast.remove(cast.oak)
    expect cast.relist([cast.elm]).status() == 200 and cast.plan() == "elm 13:35 requested"
  })
}

test "a home that's out for good stays out while it's listed, and is retried if it's put back" {
  with_server(() => {
    cast = set_up()
    (reason, put_back) = each(
      ("removed", "13:35 requested"),
      ("unanswered", "13:35 requested"),
      ("declined", "declined"),
      ("asked_too_often", "asked_too_often"),
    )

    match reason {
      "removed" => cast.remove(cast.elm)
      "unanswered" => move_clock(24h + 1m)
      "declined" => _ = answer(cast.olga, "decline")
      else => for i in 0..20 {
        _ = cast.revise([homes([wish(cast.oak), wish(cast.elm, 31 + i)])])
      }
    }

    _ = cast.revise([homes([wish(cast.oak), wish(cast.elm, 20)]), end("18:00")])
    expect cast.plan() == "oak 13:00 accepted, elm {reason}"
    _ = (cast.relist([cast.oak]), cast.relist([cast.oak]), cast.relist([cast.elm, cast.oak]))
    expect cast.plan() == "oak 13:00 accepted, elm {put_back}"
  })
}

test "a home that's put back loses its suggestion, and keeps its times turned down and its moves" {
  with_server(() => {
    cast = set_up()
    _ = counter(cast.olga, "16:00")
    for _ in 0..20 { expect cast.move(cast.elm, "15:00").status() == 200 }
    cast.remove(cast.elm)
    _ = (cast.relist([cast.oak]), cast.relist([cast.elm, cast.oak]))
    expect cast.plan() == "oak 13:00 accepted, elm 14:05 requested"
    _ = answer(cast.olga, "accept")
    expect refusal(() => cast.move(cast.elm, "15:00")) == "409 too_many_moves"
  })
}

test "a tour can name 30 different homes" {
  with_server(() => {
    cast = set_up()
    others = List.filled_by(29, i => list_home(cast.olga, "{i}", from: "18:00", to: "19:00"))
    for some_of_them in others[..28].chunks(9) {
      expect cast.relist([cast.oak] + some_of_them).status() == 200
    }

    expect refusal(() => cast.relist([cast.oak, others[28]])) == "409 too_many_homes"
    expect cast.relist([cast.oak, cast.elm, others[0]]).status() == 200
  })
}

test "a revision is refused for its window, an unknown home, an accepted stop and then a 31st home" {
  with_server(() => {
    (olga, pia, ann) = (sign_up("olga"), sign_up("pia"), new_agent("ann"))
    oak = list_home(olga, "oak", latitude: 51.50)
    cast = Cast { olga, pia, ann, elm: "", oak, ash: "", tour: start_tour(ann, [oak]) }
    _ = answer(olga, "accept")
    others =
      List.filled_by(30, i => list_home(pia, "{i}", latitude: 51.50, from: "18:00", to: "19:00"))
    for some_of_them in others[..29].chunks(9) {
      expect cast.relist([oak] + some_of_them).status() == 200
    }

    expect refusal(() => cast.revise([end("12:00"), homes([wish("nowhere")])])) == "400 bad_window"
    expect refusal(() => cast.relist(["nowhere"])) == "400 unknown_home"
    expect refusal(() => cast.relist([others[29]])) == "409 accepted_stop"
    expect refusal(() => cast.relist([oak, others[29]])) == "409 too_many_homes"
  })
}

test "a new length loses a request for good, if it's too late to give notice of another" {
  with_server(() => {
    (olga, ann) = (sign_up("olga"), new_agent("ann"))
    oak = list_home(olga, "oak", latitude: 51.50, notice: 1_440)
    move_clock(3h)
    tour = start_tour(ann, [oak])
    expect tour.plan() == "oak 13:00 requested"
    set_clock("09:00")
    for minutes in [25, 30] {
      expect tour.patch("\{{homes([wish(oak, minutes)])}}").status() == 200
      expect tour.plan() == "oak unavailable" and inbox(olga) == "oak 13:00 withdrawn"
    }
  })
}

test "a tour is revised and retried, from a late suggestion to the end of its agent's approval" {
  with_server(() => {
    (cast, rex) = (set_up(), new_agent("rex"))
    Cast { olga, pia, ann, elm, oak, ash, tour } = cast

    // Ann stretches the tour to reach Olga's suggestion.
    pias_inbox = pia.get("/inbox").body
    expect counter(olga, "16:45").json_at("booked") == "null"
    expect cast.plan() == "oak 13:00 accepted, elm unavailable"
    _ = cast.revise([end("17:15")])
    expect cast.plan() == "oak 13:00 accepted, elm 16:45 requested"
    expect pia.get("/inbox").body == pias_inbox

    // A shorter showing keeps the suggestion, and a longer one doesn't.
    expect cast.revise([end("17:00")]).text_at("left_out.0.suggested") == "2027-03-02T16:45:00Z"
    expect cast.plan() == "oak 13:00 accepted, elm unavailable"
    expect inbox(olga) == "elm 13:35 countered, elm 16:45 withdrawn"
    _ = cast.revise([homes([wish(elm, 15), wish(oak)])])
    short = open_request(olga)
    expect olga.get(short).text_at("start") == "2027-03-02T16:45:00Z"
    expect olga.get(short).text_at("end") == "2027-03-02T17:00:00Z"
    expect cast.relist([elm, oak]).status() == 200 and open_request(olga) == short
    _ = cast.revise([homes([wish(elm, 30), wish(oak)])])
    expect olga.get(short).text_at("status") == "withdrawn"
    expect cast.plan() == "oak 13:00 accepted, elm 14:05 requested"

    // A retry forgets the next suggestion.
    expect counter(olga, "18:00").json_at("booked") == "null" and cast.retry(elm).status() == 200
    expect cast.plan() == "oak 13:00 accepted, elm 14:35 requested"
    for home in [elm, oak] { expect refusal(() => cast.retry(home)) == "409 on_tour" }
    expect refusal(() => cast.retry(ash)) == "404 not_found"

    // None of these changes anything.
    before = (tour.get().body, olga.get("/inbox").body, pia.get("/inbox").body)
    for (member, refused) in [
      (start("13:10"), "409 accepted_stop"),
      (homes([wish(elm), wish(ash)]), "409 accepted_stop"),
      (homes([wish(ash), wish(elm), wish(oak, 45)]), "409 accepted_stop"),
      (homes([wish(elm), wish(oak), wish(elm)]), "400 repeated_home"),
      (end("12:00"), "400 bad_window"),
      (`"is_private":false`, "400 unknown_name"),
    ] {
      expect refusal(() => cast.revise([member])) == refused
    }

    expect cast.revise([]).status() == 200
    expect (tour.get().body, olga.get("/inbox").body, pia.get("/inbox").body) == before

    // Ash only gets elm's time once it's ranked higher.
    request = open_request(olga)
    _ = cast.revise([end("15:05"), homes([wish(elm), wish(oak), wish(ash)])])
    expect cast.plan() == "oak 13:00 accepted, elm 14:35 requested, ash no_room"
    expect open_request(olga) == request
    expect cast.relist([ash, elm, oak]).int_at("stops.0.rank") == 3
    expect cast.plan() == "oak 13:00 accepted, ash 14:30 requested, elm no_room"
    expect olga.get(request).text_at("status") == "withdrawn"

    // Pia's decline outlasts ash's time off the list, and a restart.
    _ = answer(pia, "decline")
    expect cast.plan() == "oak 13:00 accepted, elm 14:35 requested, ash declined"
    expect not cast.relist([elm, oak]).contains(ash)
    power_loss()
    scenarios.start([])
    _ = cast.relist([ash, elm, oak])
    expect cast.plan() == "oak 13:00 accepted, elm 14:35 requested, ash declined"
    expect inbox(pia) == "ash 14:30 declined, oak 13:00 accepted"
    expect refusal(() => cast.retry(ash)) == "409 closed"

    // The time of a move that no longer fits goes to Rex.
    _ = (answer(olga, "accept"), cast.revise([end("17:00")]), cast.move(elm, "16:00"))
    (move, rival) = (open_request(olga), start_tour(rex, [elm], "16:00", "16:30"))
    expect rival.plan() == "elm unavailable"
    _ = cast.revise([end("16:15")])
    expect olga.get(move).text_at("status") == "withdrawn"
    expect cast.plan() == "oak 13:00 accepted, elm 14:35 accepted, ash declined"
    expect becomes_true(5s, () => rival.plan() == "elm 16:00 requested")

    _ = manager().delete("/agents/ann")
    for (agent, refused) in [(rex, "404 not_found"), (ann, "403 not_agent")] {
      expect refusal(() => tour.by(agent).revise(start: "12:00")) == refused
      expect refusal(() => tour.by(agent).retry(ash)) == refused
    }
  })
}

// The store as the version before revisions left it, after `set_up` and Olga's suggestion of 16:45.
const before_revisions = embed "before_revisions/"

test "a tour from before revisions can be revised, and knows which times were turned down" {
  scenarios.run(main.main, autostart: false, scene: () => {
    for (name, bytes) in before_revisions { write_file("data/{name}", bytes) }
    scenarios.start([])
    (olga, pia, ann) = (log_in("olga"), log_in("pia"), log_in("ann"))
    shown = ann.get("/tours")
    (elm, oak) = (shown.text_at("items.0.left_out.0.home"), shown.text_at("items.0.stops.0.home"))
    cast = Cast { olga, pia, ann, elm, oak, ash: "", tour: latest_tour(ann) }

    _ = cast.retry(elm)
    expect cast.plan() == "oak 13:00 accepted, elm 14:05 requested"
    move_clock(day)
    expect becomes_true(5s, () => cast.plan() == "oak 13:00 accepted, elm unanswered")
    expect cast.relist([oak, elm]).int_at("left_out.0.rank") == 2
    expect cast.plan() == "oak 13:00 accepted, elm unanswered"
    _ = cast.retry(elm)
    expect cast.plan() == "oak 13:00 accepted, elm 14:05 requested"

    move_clock(8h)
    wait(3s)
    expect refusal(() => cast.revise([end("19:00")])) == "409 tour_over"
    expect refusal(() => cast.retry(elm)) == "409 tour_over"
  })
}
