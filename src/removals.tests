import server/scenarios { becomes_true, move_clock }
import ./scenes { answer, inbox, list_home, new_agent, sign_up, start_tour, with_server }

with scenarios

test "removing a stop withdraws its request, and makes room for another home" {
  with_server(() => {
    (olga, pia, ann) = (sign_up("olga"), sign_up("pia"), new_agent("ann"))
    (best, worse) = (list_home(olga, "best", to: "13:30"), list_home(pia, "worse", to: "13:30"))
    tour = start_tour(ann, [best, worse])
    expect tour.by(olga).remove(best).status() == 404
    expect tour.remove("nowhere").status() == 404
    expect tour.remove(best).status() == 200
    expect tour.plan() == "worse 13:00 requested, best removed"
    expect inbox(olga) == "best 13:00 withdrawn"
  })
}

test "canceling a tour releases its accepted, requested and planned times" {
  with_server(() => {
    (olga, ann, rex) = (sign_up("olga"), new_agent("ann"), new_agent("rex"))
    homes = [
      list_home(olga, "a", to: "13:30"),
      list_home(olga, "b", from: "14:00", to: "14:30"),
      list_home(olga, "c", from: "15:00", to: "15:30"),
    ]

    tour = start_tour(ann, homes)
    _ = answer(olga, "accept")
    rival = start_tour(rex, homes)
    expect rival.plan() == "a unavailable, b unavailable, c unavailable"
    expect tour.by(rex).cancel().status() == 404
    expect tour.cancel().status() == 200
    expect tour.plan() == "a removed, b removed, c removed"
    expect becomes_true(
      5s,
      () => rival.plan() == "a 13:00 requested, b 14:00 planned, c 15:00 planned",
    )
    expect inbox(olga) == "a 13:00 requested, a 13:00 withdrawn, b 14:00 withdrawn"
  })
}

test "a showing that has begun stays on the tour" {
  with_server(() => {
    (olga, ann) = (sign_up("olga"), new_agent("ann"))
    elm = list_home(olga, "elm", to: "13:30")
    tour = start_tour(ann, [elm, list_home(olga, "oak")])
    _ = (answer(olga, "accept"), answer(olga, "accept"))
    move_clock(28h + 10m)
    expect tour.remove(elm).text_at("error") == "begun"
    _ = tour.cancel()
    expect tour.plan() == "elm 13:00 accepted, oak removed"
  })
}
