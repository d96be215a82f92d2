// Showing and changing a tour's speed.
import json
import server/scenarios { TestClient, power_loss, wait }
import ./bodies { revision_body, tour_body_with }
import ./scenes {
  TestTour, answer, counter, inbox, latest_tour, list_home, log_in, manager, new_agent,
  open_request, refusal, set_clock, sign_up, start_tour, with_old_data, with_server,
}

with scenarios

// Oak and elm are 8.9 km apart. Ann gives no speed, and Pia accepts 13:00 at oak.
fn set_up() -> (TestClient, TestClient, TestTour) {
  (olga, pia, ann) = (sign_up("olga"), sign_up("pia"), new_agent("ann"))
  (oak, elm) =
    (list_home(pia, "oak", latitude: 51.50, to: "13:30"), list_home(olga, "elm", latitude: 51.58))
  tour = start_tour(ann, [oak, elm])
  _ = answer(pia, "accept")
  (olga, pia, tour)
}

fn inboxes(pia: TestClient, olga: TestClient) -> (Text, Text) {
  (pia.get("/inbox").body, olga.get("/inbox").body)
}

// The change has to be taken, and its reply has to be the itinerary.
fn set_speed(tour: TestTour, speed: Int, end: Str? = none) {
  reply = tour.revise(end: end, speed_kph: speed)
  expect reply.status() == 200 and reply.body == tour.get().body
}

// The itinerary's speed, and the minutes of its first drive.
fn speed_and_drive(tour: TestTour) -> (Int, Int) {
  shown = tour.get()
  (shown.int_at("speed_kph"), shown.int_at("stops.1.drive_minutes"))
}

test "an itinerary shows its tour's speed, and a request doesn't" {
  with_server(() => {
    (olga, _, tour) = set_up()
    expect tour.plan() == "oak 13:00 accepted, elm 13:55 requested"
    expect speed_and_drive(tour) == (30, 23)
    expect tour.agent.get("/tours").int_at("items.0.speed_kph") == 30
    for path in ["/inbox", open_request(olga)] { expect not olga.get(path).contains("speed") }
  })
}

test "a tour is planned again at each new speed, and keeps the requests that still fit" {
  with_server(() => {
    (olga, pia, tour) = set_up()
    rex = new_agent("rex")

    // Nobody hears of a speed that the request still fits.
    asked = inboxes(pia, olga)
    for (speed, drive) in [(28, 25), (60, 14)] {
      set_speed(tour, speed)
      expect tour.plan() == "oak 13:00 accepted, elm 13:55 requested"
      expect speed_and_drive(tour) == (speed, drive) and inboxes(pia, olga) == asked
    }

    // A slower one takes another request, and outlasts a restart.
    request = open_request(olga)
    set_speed(tour, 15)
    expect olga.get(request).text_at("status") == "withdrawn" and inboxes(pia, olga).0 == asked.0
    expect tour.plan() == "oak 13:00 accepted, elm 14:15 requested"
    expect speed_and_drive(tour) == (15, 41)
    slowed = tour.get().body
    power_loss()
    scenarios.start([])
    expect tour.get().body == slowed

    // The speed stays unless it's sent, and may be sent with a window.
    expect tour.revise(end: "14:15").body == tour.get().body
    expect tour.get().int_at("speed_kph") == 15
    expect tour.plan() == "oak 13:00 accepted, elm no_room"
    set_speed(tour, 60)
    expect tour.plan() == "oak 13:00 accepted, elm 13:45 requested"
    set_speed(tour, 15, end: "14:45")
    expect tour.plan() == "oak 13:00 accepted, elm 14:15 requested"

    // A faster one reaches Olga's suggestion, and leaves accepted showings alone.
    expect counter(olga, "13:45").json_at("booked") == "null"
    expect tour.plan() == "oak 13:00 accepted, elm no_room"
    set_speed(tour, 60)
    expect tour.plan() == "oak 13:00 accepted, elm 13:45 requested"
    _ = answer(olga, "accept")
    accepted = inboxes(pia, olga)
    for (speed, drive) in [(120, 10), (60, 14)] {
      set_speed(tour, speed)
      expect tour.plan() == "oak 13:00 accepted, elm 13:45 accepted"
      expect speed_and_drive(tour) == (speed, drive) and inboxes(pia, olga) == accepted
    }

    // None of these changes anything.
    before = tour.get().body
    for speed in ["0", "121", "22.5", `"fast"`, "null"] {
      as_new = tour.agent.post("/tours", tour_body_with("speed_kph", speed))
      revision = json.object().raw("speed_kph", speed).finish()
      expect refusal(() => tour.patch(revision)) == "400 {as_new.text_at("error")}"
    }

    expect refusal(() => tour.revise(end: "12:00", speed_kph: 90)) == "400 bad_window"
    expect refusal(() => tour.patch(`{"speed_kph":90,"is_private":false}`)) == "400 unknown_name"
    expect refusal(() => tour.by(rex).revise(speed_kph: 90)) == "404 not_found"
    _ = manager().delete("/agents/ann")
    expect refusal(() => tour.revise(speed_kph: 90)) == "403 not_agent"
    expect tour.get().body == before and speed_and_drive(tour) == (60, 14)
  })
}

// The message of an `accepted_stop`.
fn advice(tour: TestTour, body: Str) -> Text {
  expect refusal(() => tour.patch(body)) == "409 accepted_stop"
  tour.patch(body).text_at("message")
}

test "a speed that's too slow for accepted showings is refused, with the slowest that fits" {
  with_server(() => {
    (olga, _, tour) = set_up()
    elm = answer(olga, "accept").text_at("home")

    // That's on the day before, on the morning, during elm's showing, and after it.
    now = each("", "09:00", "14:00", "14:30")
    if now != "" { set_clock(now) }
    for body in [
      revision_body(speed_kph: 20),
      revision_body(speed_kph: 26),
      revision_body(end: "15:00", speed_kph: 1),
    ] {
      expect advice(tour, body) == "the slowest speed that fits the accepted showings is 27"
    }

    set_speed(tour, 27)
    expect speed_and_drive(tour) == (27, 25)
    if now is "" | "09:00" {
      _ = tour.remove(elm)
      set_speed(tour, 1)
      expect tour.plan() == "oak 13:00 accepted, elm removed"
    }
  })
}

test "a refusal only says to take a showing off if that's needed, and can be done" {
  with_server(() => {
    (olga, _, tour) = set_up()
    _ = answer(olga, "accept")
    set_clock("13:10")
    speed = each(20, 30)
    expect advice(tour, revision_body(end: "14:24", speed_kph: speed))
      == "take an accepted showing off the tour first"
    expect advice(tour, revision_body(end: each("13:29", "13:15"), speed_kph: speed))
      == "a showing that has begun has to stay on the tour as it is"
  })
}

// Accepts the occupant's only open request at this other time.
fn book_at(occupant: TestClient, time: Str) {
  expect counter(occupant, time).text_at("booked.status") == "accepted"
}

test "a pending move stays while there's time to drive to it, and the next goes by the new speed" {
  with_server(() => {
    (olga, pia, tour) = set_up()
    book_at(olga, "15:00")
    elm = tour.get().text_at("stops.1.home")
    _ = tour.move(elm, "13:55")
    asked = inboxes(pia, olga)
    set_speed(tour, 27)
    expect inboxes(pia, olga) == asked
    set_speed(tour, 26)
    expect inbox(olga) == "elm 13:55 countered, elm 13:55 withdrawn, elm 15:00 accepted"
    expect refusal(() => tour.move(elm, "13:55")) == "409 no_room"
    set_speed(tour, 120)
    expect tour.move(elm, "13:40").status() == 200
    _ = answer(olga, "accept")
    expect tour.plan() == "oak 13:00 accepted, elm 13:40 accepted"
  })
}

// In the next three, the drive takes 15 minutes at 30 km/h, and 20 at 20.

test "of two pending moves that come to crowd each other, the better-ranked home's stays" {
  with_server(() => {
    (olga, pia, ann) = (sign_up("olga"), sign_up("pia"), new_agent("ann"))
    (oak, elm) = (list_home(pia, "oak", to: "15:00"), list_home(olga, "elm", step: 1))
    is_oak_better = each(true, false)
    tour = start_tour(ann, if is_oak_better { [oak, elm] } else { [elm, oak] })
    book_at(pia, "13:01")
    book_at(olga, "16:30")
    _ = (tour.move(oak, "14:30"), tour.move(elm, "15:15"))
    (oaks, elms) = (open_request(pia), open_request(olga))
    set_speed(tour, 20)
    expect tour.plan() == "oak 13:01 accepted, elm 16:30 accepted"
    expect (pia.get(oaks).text_at("status"), olga.get(elms).text_at("status"))
      == if is_oak_better { ("requested", "withdrawn") } else { ("withdrawn", "requested") }
  })
}

test "an open request gives way to a pending move, unless that's withdrawn too" {
  with_server(() => {
    (olga, pia, ann) = (sign_up("olga"), sign_up("pia"), new_agent("ann"))
    oak = list_home(pia, "oak", to: "15:15")
    elm = list_home(olga, "elm", step: 1, from: "14:00")
    tour = start_tour(ann, [elm, oak])
    _ = (answer(pia, "accept"), tour.move(oak, "14:45"))
    (end, oaks, elms, planned) = each(
      ("17:00", "oak 14:45 requested", "elm 14:00 withdrawn", "elm 15:35 planned"),
      ("15:00", "oak 14:45 withdrawn", "elm 14:00 requested", "elm 14:00 requested"),
    )

    set_speed(tour, 20, end)
    expect inbox(pia) == "oak 13:00 accepted, {oaks}" and inbox(olga) == elms
    expect tour.plan() == "oak 13:00 accepted, {planned}"
  })
}

test "of two open requests that come to crowd each other, the best plan chooses" {
  with_server(() => {
    (olga, pia, ann) = (sign_up("olga"), sign_up("pia"), new_agent("ann"))
    (closes, planned, kept) = each(
      ("17:00", "oak 13:00 requested, elm 13:50 requested", pia),
      ("14:15", "elm 13:45 requested, oak no_room", olga),
    )

    (oak, elm) = (list_home(pia, "oak", to: "13:30"), list_home(olga, "elm", step: 1, to: closes))
    tour = start_tour(ann, [elm, oak])
    wait(31m)
    expect tour.plan() == "oak 13:00 requested, elm 13:45 requested"
    asked = kept.get("/inbox").body
    set_speed(tour, 20)
    expect tour.plan() == planned and kept.get("/inbox").body == asked
  })
}

test "a request that's kept doesn't count again, and one that's sent again does" {
  with_server(() => {
    (olga, pia, tour) = set_up()
    for speed in 31..60 { set_speed(tour, speed) }

    // At 1 km/h there's no room for elm.
    for _ in 1..20 { _ = (set_speed(tour, 1), set_speed(tour, 30)) }
    last = inboxes(pia, olga)
    set_speed(tour, 60)
    expect tour.plan() == "oak 13:00 accepted, elm 13:55 requested" and inboxes(pia, olga) == last
    set_speed(tour, 15)
    expect tour.plan() == "oak 13:00 accepted, elm asked_too_often"
  })
}

// The store as it was written before speeds could change, after `set_up` with a speed of 20, for a
// tour on Sunday.
const before_speeds = embed "before_speeds/"

test "a tour from before speeds could change shows its speed, and can have it changed" {
  with_old_data(before_speeds, () => {
    (olga, pia, ann) = (log_in("olga"), log_in("pia"), log_in("ann"))
    tour = latest_tour(ann)
    expect tour.plan() == "oak 13:00 accepted, elm 14:05 requested"
    expect speed_and_drive(tour) == (20, 32)

    asked = inboxes(pia, olga)
    set_speed(tour, 30)
    expect speed_and_drive(tour) == (30, 23) and inboxes(pia, olga) == asked
    _ = answer(olga, "accept")
    expect tour.plan() == "oak 13:00 accepted, elm 14:05 accepted"
  })
}
