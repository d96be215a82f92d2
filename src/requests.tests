// The order of a tour's requests, and the limit on them.
import server/scenarios { TestClient, wait }
import ./bodies { Hours, terms_body, terms_with }
import ./scenes {
  TestTour, answer, counter, inbox, list_home, new_agent, open_request, sign_up, start_tour,
  with_server,
}

with scenarios

test "the hardest home is asked first, and the others hear nothing yet" {
  with_server(() => {
    (olga, pia, ann) = (sign_up("olga"), sign_up("pia"), new_agent("ann"))
    tour = start_tour(ann, [list_home(olga, "easy"), list_home(pia, "hard", from: "16:30")])
    expect tour.plan() == "easy 13:00 planned, hard 16:30 requested"
    expect inbox(olga) == "" and olga.get("/inbox?status=planned").int_at("items.size") == 0
    expect inbox(pia) == "hard 16:30 requested"

    request = open_request(pia)
    expect pia.get(request).text_at("agent") == "ann"
    expect pia.get(request).text_at("answer_by").starts_with("2027-03-02T09:00")
    expect olga.get(request).status() == 404 and ann.get(request).status() == 404
  })
}

test "a home whose notice is about to run out is asked at once, for a time that gives it" {
  with_server(() => {
    (olga, pia, ann) = (sign_up("olga"), sign_up("pia"), new_agent("ann"))
    homes = [list_home(olga, "slow", notice: 29 * 60 + 10), list_home(pia, "hard", to: "13:30")]
    expect start_tour(ann, homes).plan() == "hard 13:00 requested, slow 14:15 requested"
  })
}

test "each answer sends the next request, until the tour is confirmed" {
  with_server(() => {
    (olga, pia, ann) = (sign_up("olga"), sign_up("pia"), new_agent("ann"))
    tour = start_tour(ann, [list_home(olga, "easy"), list_home(pia, "hard", to: "13:30")])
    expect answer(pia, "accept").text_at("status") == "accepted"
    expect tour.plan() == "hard 13:00 accepted, easy 13:35 requested"
    _ = answer(olga, "accept")
    expect tour.plan() == "hard 13:00 accepted, easy 13:35 accepted"
  })
}

test "a silent occupant holds up the next request for only half an hour" {
  with_server(() => {
    (olga, pia, ann) = (sign_up("olga"), sign_up("pia"), new_agent("ann"))
    tour = start_tour(ann, [list_home(olga, "hard", to: "13:30"), list_home(pia, "easy")])
    wait(29m, jumps: 2)
    expect inbox(pia) == ""
    wait(2m, jumps: 2)
    expect tour.plan() == "hard 13:00 requested, easy 13:35 requested"
  })
}

// Ann's tour has Olga's home, which is open for its first and last half hour, and one of her own.
fn set_up(is_own_better: Bool) -> (TestClient, Text, TestTour) {
  (olga, ann) = (sign_up("olga"), new_agent("ann"))
  (elm, own) = (list_home(olga, "elm"), list_home(ann, "own", from: "18:00", to: "19:00"))
  hours = [Hours { from: "13:00", to: "13:30" }, Hours { from: "16:30", to: "17:00" }]
  _ = olga.put("/homes/{elm}/terms", terms_with(hours))
  tour = start_tour(ann, if is_own_better { [own, elm] } else { [elm, own] })
  (olga, own, tour)
}

// Keeps opening Ann's home at just the time that Olga was last asked for.
fn pester(ann: TestClient, own: Str, times: Int) {
  for i in 0..times {
    hours = if i % 2 == 0 { terms_body("13:00", "13:45") } else { terms_body("16:15", "17:00") }
    expect ann.put("/homes/{own}/terms", hours).status() == 200
    wait(3s)
  }
}

test "an agent can't have an occupant asked without end, by changing another home's hours" {
  (is_own_better, ending) = each(
    (true, "own 16:15 requested, elm asked_too_often"),
    // The last request doesn't give way to a worse home.
    (false, "elm 16:30 requested, own no_room"),
  )
  with_server(() => {
    (olga, own, tour) = set_up(is_own_better)
    pester(tour.agent, own, 30)
    expect olga.get("/inbox").int_at("items.size") == 20
    expect tour.plan() == ending
  })
}

test "an occupant can still accept the last request, or suggest another time" {
  with_server(() => {
    (olga, own, tour) = set_up(is_own_better: true)
    pester(tour.agent, own, 19)
    (time, ending) = each(
      ("", "own 13:00 requested, elm 16:30 accepted"),
      ("15:00", "own 13:00 requested, elm 15:00 accepted"),
      ("13:05", "own 13:00 requested, elm asked_too_often"),
    )
    _ = if time == "" { answer(olga, "accept") } else { counter(olga, time) }
    expect tour.plan() == ending
  })
}
