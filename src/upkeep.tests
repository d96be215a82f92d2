import server/scenarios { becomes_true, day, kill, move_clock, start, wait }
import ./bodies { terms_body }
import ./scenes { answer, inbox, list_home, log_in, new_agent, sign_up, start_tour, with_server }

with scenarios

test "an unanswered request gives up its time after a day, even across a restart" {
  with_server(() => {
    (olga, pia, ann) = (sign_up("olga"), sign_up("pia"), new_agent("ann"))
    homes = [list_home(olga, "best", to: "13:30"), list_home(pia, "worse", to: "13:30")]
    tour = start_tour(ann, homes)
    kill()
    move_clock(day + 1m)
    start([])
    expect becomes_true(5s, () => tour.plan() == "worse 13:00 requested, best unanswered")
    expect inbox(olga) == "best 13:00 expired"
  })
}

test "a time that's released goes to a tour that was waiting for it" {
  with_server(() => {
    (olga, ann, rex) = (sign_up("olga"), new_agent("ann"), new_agent("rex"))
    elm = list_home(olga, "elm", to: "13:30")
    _ = start_tour(rex, [elm])
    tour = start_tour(ann, [elm])
    expect tour.plan() == "elm unavailable"
    _ = answer(olga, "decline")
    expect becomes_true(5s, () => tour.plan() == "elm 13:00 requested")
  })
}

test "tours and their showings are removed a month after they end" {
  with_server(() => {
    (olga, ann) = (sign_up("olga"), new_agent("ann"))
    _ = start_tour(ann, [list_home(olga, "elm")])
    _ = answer(olga, "accept")
    move_clock(day * 31)
    wait(5s)
    expect log_in("ann").get("/tours").int_at("items.size") == 1
    move_clock(day * 2)
    wait(5s)
    expect log_in("ann").get("/tours").int_at("items.size") == 0 and inbox(log_in("olga")) == ""
  })
}

test "a tour that's removed after a month's outage leaves no time held" {
  with_server(() => {
    (olga, ann) = (sign_up("olga"), new_agent("ann"))
    (hard, easy) = (list_home(olga, "hard", to: "13:30"), list_home(olga, "easy", from: "16:00"))
    expect start_tour(ann, [hard, easy]).plan() == "hard 13:00 requested, easy 16:00 planned"
    kill()

    // By then the tour is due to be removed, and in the second case its first showing is too.
    (hours, left) = each((12, "hard 13:00 expired"), (29, ""))
    move_clock(day * 31 + 1h * hours)
    start([])
    wait(5s)
    back = log_in("olga")
    expect back.put("/homes/{easy}/terms", terms_body("13:00", "17:00")).status() == 200
    expect inbox(back) == left
  })
}

test "new terms reach every tour at a crowded home, even across a restart" {
  with_server(() => {
    (olga, ann) = (sign_up("olga"), new_agent("ann"))
    elm = list_home(olga, "elm", from: "18:00", to: "19:00")
    for _ in 0..45 { _ = start_tour(ann, [elm], is_private: false) }
    _ = olga.put("/homes/{elm}/terms", terms_body("13:00", "17:00", is_private: false))
    kill()
    start([])
    expect becomes_true(5s, () => olga.get("/inbox?status=requested").int_at("items.size") == 45)
  })
}
