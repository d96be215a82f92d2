import server/scenarios { Reply, TestClient, becomes_true, move_clock }
import ./bodies { terms_body }
import ./scenes {
  TestTour, answer, counter, inbox, list_home, new_agent, open_request, refusal, set_clock, sign_up,
  start_tour, with_server,
}

with scenarios

data Cast { olga: TestClient, pia: TestClient, ann: TestClient, elm: Text, tour: TestTour }

// Olga has accepted 13:00 at elm, and Pia has been asked for 13:35 at oak.
fn set_up() -> Cast {
  (olga, pia, ann) = (sign_up("olga"), sign_up("pia"), new_agent("ann"))
  elm = list_home(olga, "elm", to: "13:30")
  tour = start_tour(ann, [elm, list_home(pia, "oak")])
  _ = olga.put("/homes/{elm}/terms", terms_body("13:00", "16:00"))
  _ = answer(olga, "accept")
  Cast { olga, pia, ann, elm, tour }
}

fn Cast.move_to(self, time: Str) -> Reply { @tour.move(@elm, time) }

fn Cast.plan(self) -> Text { @tour.plan() }

test "a showing moves only once its occupant accepts, and both times are held until then" {
  with_server(() => {
    (cast, rex) = (set_up(), new_agent("rex"))
    accepted = cast.olga.get("/inbox").text_at("items.0.id")
    expect cast.move_to("15:00").text_at("stops.0.moving_to") == "2027-03-02T15:00:00Z"
    expect cast.plan() == "elm 13:00 accepted, oak 13:35 requested"
    expect cast.olga.get(open_request(cast.olga)).text_at("replaces") == accepted

    _ = answer(cast.olga, "accept")
    expect cast.plan() == "oak 13:35 requested, elm 15:00 accepted"
    expect inbox(cast.olga) == "elm 13:00 moved, elm 15:00 accepted"
    expect start_tour(rex, [cast.elm]).plan() == "elm 13:00 requested"
  })
}

test "a move that's declined or ignored leaves the showing where it was" {
  with_server(() => {
    cast = set_up()
    _ = (answer(cast.pia, "accept"), cast.move_to("15:00"))
    ending = each("declined", "expired")
    if ending == "declined" { _ = answer(cast.olga, "decline") } else { move_clock(25h) }
    expect becomes_true(5s, () => inbox(cast.olga) == "elm 13:00 accepted, elm 15:00 {ending}")
    expect cast.plan() == "elm 13:00 accepted, oak 13:35 accepted"
  })
}

test "a request to move expires when the showing begins" {
  with_server(() => {
    (olga, ann) = (sign_up("olga"), new_agent("ann"))
    oak = list_home(olga, "oak", latitude: 51.50)
    set_clock("09:00")
    tour = start_tour(ann, [oak])
    _ = (answer(olga, "accept"), tour.move(oak, "15:00"))
    request = open_request(olga)
    expect olga.get(request).text_at("answer_by") == "2027-03-02T13:00:00Z"

    set_clock("13:01")
    expect becomes_true(5s, () => olga.get(request).text_at("status") == "expired")
    expect refusal(() => olga.post("{request}/accept", "")) == "409 not_open"
    expect tour.plan() == "oak 13:00 accepted" and not tour.get().contains("moving_to")
  })
}

test "unconfirmed stops keep clear of both times, and a second move replaces the first" {
  with_server(() => {
    cast = set_up()
    _ = (cast.move_to("15:00"), cast.move_to("13:15"))
    expect cast.plan() == "elm 13:00 accepted, oak 13:50 planned"
    expect inbox(cast.olga) == "elm 13:00 accepted, elm 13:15 requested, elm 15:00 withdrawn"
  })
}

test "a suggestion in answer to a move is taken only if nothing has to give way" {
  with_server(() => {
    cast = set_up()
    _ = cast.move_to("15:00")
    expect counter(cast.olga, each("13:30", "16:45")).json_at("booked") == "null"
    expect cast.plan() == "elm 13:00 accepted, oak 13:35 requested"
    _ = cast.move_to("15:00")
    expect counter(cast.olga, "16:30").text_at("booked.status") == "accepted"
    expect cast.plan() == "oak 13:35 requested, elm 16:30 accepted"
  })
}

test "calling off a showing also ends the request to move it" {
  with_server(() => {
    cast = set_up()
    accepted = cast.olga.get("/inbox").text_at("items.0.id")
    _ = (cast.move_to("15:00"), cast.olga.post("/inbox/{accepted}/decline", ""))
    expect inbox(cast.olga) == "elm 13:00 declined, elm 15:00 withdrawn"
  })
}

test "a move needs an accepted showing, and a time that the home and the tour can both make" {
  with_server(() => {
    (cast, rex) = (set_up(), new_agent("rex"))
    oak = cast.tour.get().text_at("stops.1.home")
    expect cast.tour.move(oak, "15:00").text_at("error") == "not_accepted"
    expect cast.tour.by(rex).move(cast.elm, "15:00").status() == 404
    _ = answer(cast.pia, "accept")
    expect cast.move_to("13:00").text_at("error") == "same_time"
    expect cast.move_to("14:09").text_at("error") == "no_room"
    expect cast.move_to("15:31").text_at("error") == "unavailable"

    expect start_tour(rex, [cast.elm]).plan() == "elm 13:30 requested"
    expect cast.move_to("13:01").text_at("error") == "unavailable"
    _ = cast.olga.put("/homes/{cast.elm}/terms", terms_body("13:00", "16:00", notice: 48 * 60))
    expect cast.move_to("15:00").text_at("error") == "unavailable"
  })
}

test "an occupant is asked to move at most 20 times" {
  with_server(() => {
    cast = set_up()
    for _ in 0..20 { expect cast.move_to("15:00").status() == 200 }
    expect cast.move_to("15:00").text_at("error") == "too_many_moves"
  })
}

test "a home whose only time is kept for a move is left out for lack of room, and comes back" {
  with_server(() => {
    cast = set_up()
    oak = cast.tour.get().text_at("stops.1.home")
    _ = cast.pia.put("/homes/{oak}/terms", terms_body("13:35", "14:05"))
    _ = cast.move_to("13:35")
    expect cast.plan() == "elm 13:00 accepted, oak no_room"
    _ = answer(cast.olga, "decline")
    expect cast.plan() == "elm 13:00 accepted, oak 13:35 requested"
  })
}
