// The notice that an occupant needs of a time that they suggested.
import server/scenarios { Reply, TestClient, move_clock }
import ./bodies { revision_body, terms_body, terms_with, wish }
import ./scenes {
  TestTour, answer, counter, inbox, list_home, new_agent, refusal, set_clock, sign_up, start_tour,
  with_server,
}

with scenarios

data Cast { olga: TestClient, ann: TestClient, oak: Text, tour: TestTour }

// Oak needs a day's notice. At noon on the day before, Olga is asked for 13:00.
fn set_up() -> Cast {
  (olga, ann) = (sign_up("olga"), new_agent("ann"))
  oak = list_home(olga, "oak", to: "18:00", notice: 1_440)
  move_clock(3h)
  tour = start_tour(ann, [oak])
  expect tour.plan() == "oak 13:00 requested"
  Cast { olga, ann, oak, tour }
}

fn Cast.plan(self) -> Text { @tour.plan() }

fn Cast.extend(self) { expect @tour.revise(end: "18:00").status() == 200 }

fn Cast.retry(self) { expect @tour.retry(@oak).status() == 200 }

fn Cast.move(self, time: Str) -> Reply { @tour.move(@oak, time) }

// On the morning, Olga suggests a time that overruns the tour.
fn Cast.overrun(self) {
  set_clock("09:00")
  expect counter(@olga, "16:45").json_at("booked") == "null"
}

test "a suggested time is asked for on 15 minutes' notice, once it fits" {
  with_server(() => {
    cast = set_up()
    cast.overrun()
    expect cast.plan() == "oak unavailable"
    set_clock(each("09:01", "16:30"))
    cast.extend()
    expect cast.plan() == "oak 16:45 requested"
    _ = answer(cast.olga, "accept")
    expect cast.plan() == "oak 16:45 accepted"
  })
}

test "a suggested time isn't asked for on less, or once it's forgotten" {
  with_server(() => {
    cast = set_up()
    cast.overrun()
    if each(true, false) { set_clock("16:31") } else { cast.retry() }
    cast.extend()
    expect cast.plan() == "oak unavailable" and inbox(cast.olga) == "oak 13:00 countered"
  })
}

test "a suggested time waits for its turn, and still needs time for the drive" {
  with_server(() => {
    (olga, pia, ann) = (sign_up("olga"), sign_up("pia"), new_agent("ann"))
    (oak, far) = (
      list_home(olga, "oak", latitude: 51.50, to: "14:30"),
      list_home(pia, "far", latitude: 51.26, from: "16:00"),
    )
    tour = start_tour(ann, [oak, far])
    _ = (counter(pia, "16:45"), answer(olga, "accept"))
    _ = pia.put("/homes/{far}/terms", terms_body("16:00", "17:00", notice: 1_440))

    (now, planned) = each(
      ("12:00", "far 16:45 planned"),
      ("15:46", "far 16:45 requested"),
      ("15:47", "far no_room"),
    )

    // At noon there's an open request to wait behind.
    set_clock(now)
    if now == "12:00" { _ = tour.move(oak, "14:00") }
    _ = tour.revise(end: "18:00")
    expect tour.plan() == "oak 13:00 accepted, {planned}"
  })
}

test "a move to a time that was suggested needs 15 minutes' notice, and any other needs it all" {
  with_server(() => {
    cast = set_up()
    _ = (counter(cast.olga, "15:00"), cast.move("14:00"))
    _ = (answer(cast.olga, "accept"), cast.move("13:30"))
    cast.overrun()
    cast.extend()
    for time in ["13:30", "15:01", "16:44"] {
      expect refusal(() => cast.move(time)) == "409 unavailable"
    }

    time = each("15:00", "16:45")
    expect cast.move(time).status() == 200 and cast.plan() == "oak 14:00 accepted"
    _ = answer(cast.olga, "accept")
    set_clock("14:46")
    if time == "16:45" {
      expect refusal(() => cast.move("15:00")) == "409 unavailable"
    }

    expect cast.plan() == "oak {time} accepted"
  })
}

test "a retry also forgets a time that was suggested in answer to a move" {
  with_server(() => {
    cast = set_up()
    _ = (answer(cast.olga, "accept"), cast.move("14:00"))
    expect counter(cast.olga, "16:45").json_at("booked") == "null"
    _ = cast.tour.remove(cast.oak)
    cast.retry()
    _ = answer(cast.olga, "accept")
    set_clock("09:00")
    cast.extend()
    expect refusal(() => cast.move("16:45")) == "409 unavailable"
  })
}

test "a suggested time is asked for at a home with no hours, until a longer showing forgets it" {
  with_server(() => {
    (olga, ann) = (sign_up("olga"), new_agent("ann"))
    oak = list_home(olga, "oak", latitude: 51.50)
    tour = start_tour(ann, [oak])
    expect counter(olga, "16:45").json_at("booked") == "null"
    expect olga.put("/homes/{oak}/terms", terms_with([])).status() == 200
    _ = tour.revise(end: "17:15")
    expect tour.plan() == "oak 16:45 requested"

    longer = revision_body(end: "18:00", homes: [wish(oak, 35)])
    expect not tour.patch(longer).contains("suggested")
    expect tour.plan() == "oak unavailable"
  })
}
