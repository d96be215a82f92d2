import server/scenarios
import ./scenes { list_home, new_agent, sign_up, start_tour, with_server }

with scenarios

test "a tour takes its homes in driving order" {
  with_server(() => {
    (olga, ann) = (sign_up("olga"), new_agent("ann"))
    homes = [
      list_home(olga, "far", step: 2),
      list_home(olga, "near", to: "13:30"),
      list_home(olga, "middle", step: 1),
    ]

    tour = start_tour(ann, homes)
    expect tour.plan() == "near 13:00 requested, middle 13:45 planned, far 14:30 planned"
    shown = tour.get()
    expect shown.text_at("buyer") == "Bea Buyer" and shown.int_at("stops.1.drive_minutes") == 15
    expect shown.int_at("stops.2.rank") == 1
    expect ann.get("/tours").json_at("items.0") == shown.body
  })
}

test "a home is left out if it can't be seen, or if a better one needs its time" {
  with_server(() => {
    (olga, ann) = (sign_up("olga"), new_agent("ann"))
    homes = [
      list_home(olga, "slow", notice: 48 * 60),
      list_home(olga, "best", to: "14:00"),
      list_home(olga, "worse", to: "14:00"),
      list_home(olga, "evening", from: "16:45", to: "20:00"),
    ]

    expect start_tour(ann, homes).plan()
      == "best 13:00 requested, slow unavailable, worse no_room, evening unavailable"
  })
}

test "a tour works around other viewers, unless everyone is willing to share" {
  with_server(() => {
    (olga, ann, rex) = (sign_up("olga"), new_agent("ann"), new_agent("rex"))
    (home_is_private, first_is_private) = (each(true, false), each(true, false))
    second_is_private = each(true, false)
    elm = list_home(olga, "elm", is_private: home_is_private)
    _ = start_tour(rex, [elm], is_private: first_is_private)
    start = if home_is_private or first_is_private or second_is_private { "13:30" } else { "13:00" }
    expect start_tour(ann, [elm], is_private: second_is_private).plan() == "elm {start} requested"
  })
}
