import server/scenarios { TestClient, becomes_true, move_clock }
import ./bodies { terms_body }
import ./scenes {
  TestTour, answer, counter, inbox, list_home, new_agent, open_request, refusal, set_clock, sign_up,
  start_tour, with_server,
}

with scenarios

// Olga has accepted 13:00 at elm, and Pia has been asked for 13:35 at oak.
fn set_up() -> (TestClient, TestClient, Text, TestTour) {
  (olga, pia, ann) = (sign_up("olga"), sign_up("pia"), new_agent("ann"))
  elm = list_home(olga, "elm", to: "13:30")
  tour = start_tour(ann, [elm, list_home(pia, "oak")])
  _ = olga.put("/homes/{elm}/terms", terms_body("13:00", "16:00"))
  _ = answer(olga, "accept")
  (olga, pia, elm, tour)
}

test "a showing moves only once its occupant accepts, and both times are held until then" {
  with_server(() => {
    (olga, _, elm, tour) = set_up()
    rex = new_agent("rex")
    accepted = olga.get("/inbox").text_at("items.0.id")
    expect tour.move(elm, "15:00").text_at("stops.0.moving_to") == "2027-03-02T15:00:00Z"
    expect tour.plan() == "elm 13:00 accepted, oak 13:35 requested"
    expect olga.get(open_request(olga)).text_at("replaces") == accepted

    _ = answer(olga, "accept")
    expect tour.plan() == "oak 13:35 requested, elm 15:00 accepted"
    expect inbox(olga) == "elm 13:00 moved, elm 15:00 accepted"
    expect start_tour(rex, [elm]).plan() == "elm 13:00 requested"
  })
}

test "a move that's declined or ignored leaves the showing where it was" {
  with_server(() => {
    (olga, pia, elm, tour) = set_up()
    _ = (answer(pia, "accept"), tour.move(elm, "15:00"))
    ending = each("declined", "expired")
    if ending == "declined" { _ = answer(olga, "decline") } else { move_clock(25h) }
    expect becomes_true(5s, () => inbox(olga) == "elm 13:00 accepted, elm 15:00 {ending}")
    expect tour.plan() == "elm 13:00 accepted, oak 13:35 accepted"
  })
}

test "a request to move expires when the showing begins" {
  with_server(() => {
    (olga, ann) = (sign_up("olga"), new_agent("ann"))
    oak = list_home(olga, "oak", latitude: 51.50)
    set_clock("09:00")
    tour = start_tour(ann, [oak])
    _ = (answer(olga, "accept"), tour.move(oak, "15:00"))
    request = open_request(olga)
    expect olga.get(request).text_at("answer_by") == "2027-03-02T13:00:00Z"

    set_clock("13:01")
    expect becomes_true(5s, () => olga.get(request).text_at("status") == "expired")
    expect refusal(() => olga.post("{request}/accept", "")) == "409 not_open"
    expect tour.plan() == "oak 13:00 accepted" and not tour.get().contains("moving_to")
  })
}

test "unconfirmed stops keep clear of both times, and a second move replaces the first" {
  with_server(() => {
    (olga, _, elm, tour) = set_up()
    _ = (tour.move(elm, "15:00"), tour.move(elm, "13:15"))
    expect tour.plan() == "elm 13:00 accepted, oak 13:50 planned"
    expect inbox(olga) == "elm 13:00 accepted, elm 13:15 requested, elm 15:00 withdrawn"
  })
}

test "a suggestion in answer to a move is taken only if nothing has to give way" {
  with_server(() => {
    (olga, _, elm, tour) = set_up()
    _ = tour.move(elm, "15:00")
    expect counter(olga, each("13:30", "16:45")).json_at("booked") == "null"
    expect tour.plan() == "elm 13:00 accepted, oak 13:35 requested"
    _ = tour.move(elm, "15:00")
    expect counter(olga, "16:30").text_at("booked.status") == "accepted"
    expect tour.plan() == "oak 13:35 requested, elm 16:30 accepted"
  })
}

test "calling off a showing also ends the request to move it" {
  with_server(() => {
    (olga, _, elm, tour) = set_up()
    accepted = olga.get("/inbox").text_at("items.0.id")
    _ = (tour.move(elm, "15:00"), olga.post("/inbox/{accepted}/decline", ""))
    expect inbox(olga) == "elm 13:00 declined, elm 15:00 withdrawn"
  })
}

test "a move needs an accepted showing, and a time that the home and the tour can both make" {
  with_server(() => {
    (olga, pia, elm, tour) = set_up()
    rex = new_agent("rex")
    oak = tour.get().text_at("stops.1.home")
    expect tour.move(oak, "15:00").text_at("error") == "not_accepted"
    expect tour.by(rex).move(elm, "15:00").status() == 404
    _ = answer(pia, "accept")
    expect tour.move(elm, "13:00").text_at("error") == "same_time"
    expect tour.move(elm, "14:09").text_at("error") == "no_room"
    expect tour.move(elm, "15:31").text_at("error") == "unavailable"

    expect start_tour(rex, [elm]).plan() == "elm 13:30 requested"
    expect tour.move(elm, "13:01").text_at("error") == "unavailable"
    _ = olga.put("/homes/{elm}/terms", terms_body("13:00", "16:00", notice: 48 * 60))
    expect tour.move(elm, "15:00").text_at("error") == "unavailable"
  })
}

test "an occupant is asked to move at most 20 times" {
  with_server(() => {
    (_, _, elm, tour) = set_up()
    for _ in 0..20 { expect tour.move(elm, "15:00").status() == 200 }
    expect tour.move(elm, "15:00").text_at("error") == "too_many_moves"
  })
}

test "a home whose only time is kept for a move is left out for lack of room, and comes back" {
  with_server(() => {
    (olga, pia, elm, tour) = set_up()
    oak = tour.get().text_at("stops.1.home")
    _ = pia.put("/homes/{oak}/terms", terms_body("13:35", "14:05"))
    _ = tour.move(elm, "13:35")
    expect tour.plan() == "elm 13:00 accepted, oak no_room"
    _ = answer(olga, "decline")
    expect tour.plan() == "elm 13:00 accepted, oak 13:35 requested"
  })
}
