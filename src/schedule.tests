import server/scenarios { TestClient, wait }
import ./bodies { Hours, terms_body, terms_with }
import ./scenes {
  TestTour, answer, counter, list_home, new_agent, sign_up, start_tour, with_server,
}

with scenarios

// Ann's tour has Olga's home, which is open for its first and last half hour, and one of her own.
fn set_up(is_own_better: Bool) -> (TestClient, Text, TestTour) {
  (olga, ann) = (sign_up("olga"), new_agent("ann"))
  (elm, own) = (list_home(olga, "elm"), list_home(ann, "own", from: "18:00", to: "19:00"))
  hours = [Hours { from: "13:00", to: "13:30" }, Hours { from: "16:30", to: "17:00" }]
  _ = olga.put("/homes/{elm}/terms", terms_with(hours))
  tour = start_tour(ann, if is_own_better { [own, elm] } else { [elm, own] })
  (olga, own, tour)
}

// Keeps opening Ann's home at just the time that Olga was last asked for.
fn pester(ann: TestClient, own: Str, times: Int) {
  for i in 0..times {
    hours = if i % 2 == 0 { terms_body("13:00", "13:45") } else { terms_body("16:15", "17:00") }
    expect ann.put("/homes/{own}/terms", hours).status() == 200
    wait(3s)
  }
}

test "an agent can't have an occupant asked without end, by changing another home's hours" {
  (is_own_better, ending) = each(
    (true, "own 16:15 requested, elm asked_too_often"),
    // The last request doesn't give way to a worse home.
    (false, "elm 16:30 requested, own no_room"),
  )
  with_server(() => {
    (olga, own, tour) = set_up(is_own_better)
    pester(tour.agent, own, 30)
    expect olga.get("/inbox").int_at("items.size") == 20
    expect tour.plan() == ending
  })
}

test "an occupant can still accept the last request, or suggest another time" {
  with_server(() => {
    (olga, own, tour) = set_up(is_own_better: true)
    pester(tour.agent, own, 19)
    (time, ending) = each(
      ("", "own 13:00 requested, elm 16:30 accepted"),
      ("15:00", "own 13:00 requested, elm 15:00 accepted"),
      ("13:05", "own 13:00 requested, elm asked_too_often"),
    )
    _ = if time == "" { answer(olga, "accept") } else { counter(olga, time) }
    expect tour.plan() == ending
  })
}
