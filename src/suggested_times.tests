// The notice that an occupant needs of a time that they suggested.
import server/scenarios { TestClient, move_clock }
import ./bodies { revision_body, terms_body, terms_with, wish }
import ./scenes {
  TestTour, answer, counter, expect_ok, inbox, list_home, new_agent, refusal, set_clock, sign_up,
  start_tour, with_server,
}

with scenarios

// Oak needs a day's notice. At noon on the day before, Olga is asked for 13:00.
fn set_up() -> (TestClient, Text, TestTour) {
  (olga, ann) = (sign_up("olga"), new_agent("ann"))
  oak = list_home(olga, "oak", to: "18:00", notice: 1_440)
  move_clock(3h)
  tour = start_tour(ann, [oak])
  expect tour.plan() == "oak 13:00 requested"
  (olga, oak, tour)
}

// On the morning, Olga suggests a time that overruns the tour.
fn overrun(olga: TestClient) {
  set_clock("09:00")
  expect counter(olga, "16:45").json_at("booked") == "null"
}

test "a suggested time is asked for on 15 minutes' notice, once it fits" {
  with_server(() => {
    (olga, _, tour) = set_up()
    overrun(olga)
    expect tour.plan() == "oak unavailable"
    set_clock(each("09:01", "16:30"))
    expect_ok(tour.revise(end: "18:00"))
    expect tour.plan() == "oak 16:45 requested"
    _ = answer(olga, "accept")
    expect tour.plan() == "oak 16:45 accepted"
  })
}

test "a suggested time isn't asked for on less, or once it's forgotten" {
  with_server(() => {
    (olga, oak, tour) = set_up()
    overrun(olga)
    if each(true, false) { set_clock("16:31") } else { expect_ok(tour.retry(oak)) }
    expect_ok(tour.revise(end: "18:00"))
    expect tour.plan() == "oak unavailable" and inbox(olga) == "oak 13:00 countered"
  })
}

test "a suggested time waits for its turn, and still needs time for the drive" {
  with_server(() => {
    (olga, pia, ann) = (sign_up("olga"), sign_up("pia"), new_agent("ann"))
    (oak, far) = (
      list_home(olga, "oak", latitude: 51.50, to: "14:30"),
      list_home(pia, "far", latitude: 51.26, from: "16:00"),
    )
    tour = start_tour(ann, [oak, far])
    _ = (counter(pia, "16:45"), answer(olga, "accept"))
    _ = pia.put("/homes/{far}/terms", terms_body("16:00", "17:00", notice: 1_440))

    (now, planned) = each(
      ("12:00", "far 16:45 planned"),
      ("15:46", "far 16:45 requested"),
      ("15:47", "far no_room"),
    )

    // At noon there's an open request to wait behind.
    set_clock(now)
    if now == "12:00" { _ = tour.move(oak, "14:00") }
    _ = tour.revise(end: "18:00")
    expect tour.plan() == "oak 13:00 accepted, {planned}"
  })
}

test "a move to a time that was suggested needs 15 minutes' notice, and any other needs it all" {
  with_server(() => {
    (olga, oak, tour) = set_up()
    _ = (counter(olga, "15:00"), tour.move(oak, "14:00"))
    _ = (answer(olga, "accept"), tour.move(oak, "13:30"))
    overrun(olga)
    expect_ok(tour.revise(end: "18:00"))
    for time in ["13:30", "15:01", "16:44"] {
      expect refusal(() => tour.move(oak, time)) == "409 unavailable"
    }

    time = each("15:00", "16:45")
    expect tour.move(oak, time).status() == 200 and tour.plan() == "oak 14:00 accepted"
    _ = answer(olga, "accept")
    set_clock("14:46")
    if time == "16:45" {
      expect refusal(() => tour.move(oak, "15:00")) == "409 unavailable"
    }

    expect tour.plan() == "oak {time} accepted"
  })
}

test "a retry also forgets a time that was suggested in answer to a move" {
  with_server(() => {
    (olga, oak, tour) = set_up()
    _ = (answer(olga, "accept"), tour.move(oak, "14:00"))
    expect counter(olga, "16:45").json_at("booked") == "null"
    _ = tour.remove(oak)
    expect_ok(tour.retry(oak))
    _ = answer(olga, "accept")
    set_clock("09:00")
    expect_ok(tour.revise(end: "18:00"))
    expect refusal(() => tour.move(oak, "16:45")) == "409 unavailable"
  })
}

test "a suggested time is asked for at a home with no hours, until a longer showing forgets it" {
  with_server(() => {
    (olga, ann) = (sign_up("olga"), new_agent("ann"))
    oak = list_home(olga, "oak", latitude: 51.50)
    tour = start_tour(ann, [oak])
    expect counter(olga, "16:45").json_at("booked") == "null"
    expect olga.put("/homes/{oak}/terms", terms_with([])).status() == 200
    _ = tour.revise(end: "17:15")
    expect tour.plan() == "oak 16:45 requested"

    longer = revision_body(end: "18:00", homes: [wish(oak, 35)])
    expect not tour.patch(longer).contains("suggested")
    expect tour.plan() == "oak unavailable"
  })
}
