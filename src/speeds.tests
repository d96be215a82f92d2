// Showing and changing a tour's speed.
import json
import server/scenarios { Reply, TestClient, power_loss, wait, write_file }
import ./bodies { revision_body, tour_body_with }
import ./main
import ./scenes {
  TestTour, answer, counter, inbox, latest_tour, list_home, log_in, manager, new_agent,
  open_request, refusal, set_clock, sign_up, start_tour, with_server,
}

with scenarios

data Cast { olga: TestClient, pia: TestClient, ann: TestClient, tour: TestTour }

// Oak and elm are 8.9 km apart. Ann gives no speed, and Pia accepts 13:00 at oak.
fn set_up() -> Cast {
  (olga, pia, ann) = (sign_up("olga"), sign_up("pia"), new_agent("ann"))
  (oak, elm) =
    (list_home(pia, "oak", latitude: 51.50, to: "13:30"), list_home(olga, "elm", latitude: 51.58))
  tour = start_tour(ann, [oak, elm])
  _ = answer(pia, "accept")
  Cast { olga, pia, ann, tour }
}

fn Cast.plan(self) -> Text { @tour.plan() }

fn Cast.inboxes(self) -> (Text, Text) { (@pia.get("/inbox").body, @olga.get("/inbox").body) }

fn Cast.revise(self, speed: Int? = none, end: Str? = none) {
  reply = @tour.revise(end: end, speed_kph: speed)
  expect reply.status() == 200 and reply.body == @tour.get().body
}

// The itinerary's speed, and the minutes of its first drive.
fn Cast.speed_and_drive(self) -> (Int, Int) {
  shown = @tour.get()
  (shown.int_at("speed_kph"), shown.int_at("stops.1.drive_minutes"))
}

test "an itinerary shows its tour's speed, and a request doesn't" {
  with_server(() => {
    cast = set_up()
    expect cast.plan() == "oak 13:00 accepted, elm 13:55 requested"
    expect cast.speed_and_drive() == (30, 23)
    expect cast.ann.get("/tours").int_at("items.0.speed_kph") == 30
    for path in ["/inbox", open_request(cast.olga)] {
      expect not cast.olga.get(path).contains("speed")
    }
  })
}

test "a tour is planned again at each new speed, and keeps the requests that still fit" {
  with_server(() => {
    (cast, rex) = (set_up(), new_agent("rex"))
    Cast { olga, pia, ann, tour } = cast

    // Nobody hears of a speed that the request still fits.
    asked = cast.inboxes()
    for (speed, drive) in [(28, 25), (60, 14)] {
      cast.revise(speed)
      expect cast.plan() == "oak 13:00 accepted, elm 13:55 requested"
      expect cast.speed_and_drive() == (speed, drive) and cast.inboxes() == asked
    }

    // A slower one takes another request, and outlasts a restart.
    request = open_request(olga)
    cast.revise(15)
    expect olga.get(request).text_at("status") == "withdrawn" and cast.inboxes().0 == asked.0
    expect cast.plan() == "oak 13:00 accepted, elm 14:15 requested"
    expect cast.speed_and_drive() == (15, 41)
    slowed = tour.get().body
    power_loss()
    scenarios.start([])
    expect tour.get().body == slowed

    // The speed stays unless it's sent, and may be sent with a window.
    cast.revise(end: "14:15")
    expect tour.get().int_at("speed_kph") == 15
    expect cast.plan() == "oak 13:00 accepted, elm no_room"
    cast.revise(60)
    expect cast.plan() == "oak 13:00 accepted, elm 13:45 requested"
    cast.revise(15, end: "14:45")
    expect cast.plan() == "oak 13:00 accepted, elm 14:15 requested"

    // A faster one reaches Olga's suggestion, and leaves accepted showings alone.
    expect counter(olga, "13:45").json_at("booked") == "null"
    expect cast.plan() == "oak 13:00 accepted, elm no_room"
    cast.revise(60)
    expect cast.plan() == "oak 13:00 accepted, elm 13:45 requested"
    _ = answer(olga, "accept")
    accepted = cast.inboxes()
    for (speed, drive) in [(120, 10), (60, 14)] {
      cast.revise(speed)
      expect cast.plan() == "oak 13:00 accepted, elm 13:45 accepted"
      expect cast.speed_and_drive() == (speed, drive) and cast.inboxes() == accepted
    }

    // None of these changes anything.
    before = tour.get().body
    for speed in ["0", "121", "22.5", `"fast"`, "null"] {
      as_new = ann.post("/tours", tour_body_with("speed_kph", speed))
      revision = json.object().raw("speed_kph", speed).finish()
      expect refusal(() => tour.patch(revision)) == "400 {as_new.text_at("error")}"
    }

    expect refusal(() => tour.revise(end: "12:00", speed_kph: 90)) == "400 bad_window"
    expect refusal(() => tour.patch(`{"speed_kph":90,"is_private":false}`)) == "400 unknown_name"
    expect refusal(() => tour.by(rex).revise(speed_kph: 90)) == "404 not_found"
    _ = manager().delete("/agents/ann")
    expect refusal(() => tour.revise(speed_kph: 90)) == "403 not_agent"
    expect tour.get().body == before and cast.speed_and_drive() == (60, 14)
  })
}

test "a speed that leaves too little time between accepted showings is refused" {
  with_server(() => {
    cast = set_up()
    _ = answer(cast.olga, "accept")
    expect refusal(() => cast.tour.revise(speed_kph: 26)) == "409 accepted_stop"
    cast.revise(27)
    expect cast.speed_and_drive() == (27, 25)

    elm = cast.tour.get().text_at("stops.1.home")
    _ = cast.tour.remove(elm)
    cast.revise(1)
    expect cast.plan() == "oak 13:00 accepted, elm removed"
  })
}

test "showings that have begun still need time for the drive between them" {
  with_server(() => {
    cast = set_up()
    _ = answer(cast.olga, "accept")
    set_clock("14:00")
    expect refusal(() => cast.tour.revise(speed_kph: 26)) == "409 accepted_stop"
    expect cast.tour.revise(speed_kph: 27).int_at("stops.1.drive_minutes") == 25
  })
}

// The message of an `accepted_stop`.
fn advice(tour: TestTour, body: Str) -> Text {
  expect refusal(() => tour.patch(body)) == "409 accepted_stop"
  tour.patch(body).text_at("message")
}

test "a refusal of a speed alone gives the slowest that fits, before or after the showings" {
  with_server(() => {
    (olga, pia, ann) = (sign_up("olga"), sign_up("pia"), new_agent("ann"))
    oak = list_home(pia, "oak", latitude: 51.50, to: "13:30")
    tour =
      start_tour(ann, [oak, list_home(olga, "elm", latitude: 51.58, from: "13:55", to: "14:25")])
    _ = (answer(pia, "accept"), answer(olga, "accept"))
    set_clock(each("09:00", "14:30"))
    for body in [
      revision_body(speed_kph: 20),
      revision_body(speed_kph: 26),
      revision_body(end: "15:00", speed_kph: 1),
    ] {
      expect advice(tour, body) == "the slowest speed that fits the accepted showings is 27"
    }

    expect tour.revise(speed_kph: 27).int_at("stops.1.drive_minutes") == 25
  })
}

test "a refusal only says to take a showing off if that's needed, and can be done" {
  with_server(() => {
    cast = set_up()
    _ = answer(cast.olga, "accept")
    set_clock("13:10")
    speed = each(20, 30)
    expect advice(cast.tour, revision_body(end: "14:24", speed_kph: speed))
      == "take an accepted showing off the tour first"
    expect advice(cast.tour, revision_body(end: each("13:29", "13:15"), speed_kph: speed))
      == "a showing that has begun has to stay on the tour as it is"
  })
}

// Accepts the occupant's only open request at this other time.
fn book_at(occupant: TestClient, time: Str) {
  expect counter(occupant, time).text_at("booked.status") == "accepted"
}

fn Cast.move(self, home: Str, time: Str) -> Reply { @tour.move(home, time) }

test "a pending move stays while there's time to drive to it, and the next goes by the new speed" {
  with_server(() => {
    cast = set_up()
    book_at(cast.olga, "15:00")
    elm = cast.tour.get().text_at("stops.1.home")
    _ = cast.move(elm, "13:55")
    asked = cast.inboxes()
    cast.revise(27)
    expect cast.inboxes() == asked
    cast.revise(26)
    expect inbox(cast.olga) == "elm 13:55 countered, elm 13:55 withdrawn, elm 15:00 accepted"
    expect refusal(() => cast.move(elm, "13:55")) == "409 no_room"
    cast.revise(120)
    expect cast.move(elm, "13:40").status() == 200
    _ = answer(cast.olga, "accept")
    expect cast.plan() == "oak 13:00 accepted, elm 13:40 accepted"
  })
}

// In the next three, the drive takes 15 minutes at 30 km/h, and 20 at 20.

test "of two pending moves that come to crowd each other, the better-ranked home's stays" {
  with_server(() => {
    (olga, pia, ann) = (sign_up("olga"), sign_up("pia"), new_agent("ann"))
    (oak, elm) = (list_home(pia, "oak", to: "15:00"), list_home(olga, "elm", step: 1))
    is_oak_better = each(true, false)
    tour = start_tour(ann, if is_oak_better { [oak, elm] } else { [elm, oak] })
    cast = Cast { olga, pia, ann, tour }
    book_at(pia, "13:01")
    book_at(olga, "16:30")
    _ = (cast.move(oak, "14:30"), cast.move(elm, "15:15"))
    (oaks, elms) = (open_request(pia), open_request(olga))
    cast.revise(20)
    expect cast.plan() == "oak 13:01 accepted, elm 16:30 accepted"
    expect (pia.get(oaks).text_at("status"), olga.get(elms).text_at("status"))
      == if is_oak_better { ("requested", "withdrawn") } else { ("withdrawn", "requested") }
  })
}

test "an open request gives way to a pending move, unless that's withdrawn too" {
  with_server(() => {
    (olga, pia, ann) = (sign_up("olga"), sign_up("pia"), new_agent("ann"))
    oak = list_home(pia, "oak", to: "15:15")
    elm = list_home(olga, "elm", step: 1, from: "14:00")
    cast = Cast { olga, pia, ann, tour: start_tour(ann, [elm, oak]) }
    _ = (answer(pia, "accept"), cast.move(oak, "14:45"))
    (end, oaks, elms, planned) = each(
      ("17:00", "oak 14:45 requested", "elm 14:00 withdrawn", "elm 15:35 planned"),
      ("15:00", "oak 14:45 withdrawn", "elm 14:00 requested", "elm 14:00 requested"),
    )

    cast.revise(20, end)
    expect inbox(pia) == "oak 13:00 accepted, {oaks}" and inbox(olga) == elms
    expect cast.plan() == "oak 13:00 accepted, {planned}"
  })
}

test "of two open requests that come to crowd each other, the best plan chooses" {
  with_server(() => {
    (olga, pia, ann) = (sign_up("olga"), sign_up("pia"), new_agent("ann"))
    (closes, planned, kept) = each(
      ("17:00", "oak 13:00 requested, elm 13:50 requested", pia),
      ("14:15", "elm 13:45 requested, oak no_room", olga),
    )

    (oak, elm) = (list_home(pia, "oak", to: "13:30"), list_home(olga, "elm", step: 1, to: closes))
    cast = Cast { olga, pia, ann, tour: start_tour(ann, [elm, oak]) }
    wait(31m)
    expect cast.plan() == "oak 13:00 requested, elm 13:45 requested"
    asked = kept.get("/inbox").body
    cast.revise(20)
    expect cast.plan() == planned and kept.get("/inbox").body == asked
  })
}

test "a request that's kept doesn't count again, and one that's sent again does" {
  with_server(() => {
    cast = set_up()
    for speed in 31..60 { cast.revise(speed) }

    // At 1 km/h there's no room for elm.
    for _ in 1..20 { _ = (cast.revise(1), cast.revise(30)) }
    last = cast.inboxes()
    cast.revise(60)
    expect cast.plan() == "oak 13:00 accepted, elm 13:55 requested" and cast.inboxes() == last
    cast.revise(15)
    expect cast.plan() == "oak 13:00 accepted, elm asked_too_often"
  })
}

// The store as it was written before speeds could change, after `set_up` with a speed of 20.
const before_speeds = embed "before_speeds/"

test "a tour from before speeds could change shows its speed, and can have it changed" {
  scenarios.run(main.main, autostart: false, scene: () => {
    for (name, bytes) in before_speeds { write_file("data/{name}", bytes) }
    scenarios.start([])
    (olga, pia, ann) = (log_in("olga"), log_in("pia"), log_in("ann"))
    cast = Cast { olga, pia, ann, tour: latest_tour(ann) }
    expect cast.plan() == "oak 13:00 accepted, elm 14:05 requested"
    expect cast.speed_and_drive() == (20, 32)

    asked = cast.inboxes()
    cast.revise(30)
    expect cast.speed_and_drive() == (30, 23) and cast.inboxes() == asked
    _ = answer(olga, "accept")
    expect cast.plan() == "oak 13:00 accepted, elm 14:05 accepted"
  })
}
