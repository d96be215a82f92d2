import server/scenarios { move_clock }
import ./scenes { answer, inbox, list_home, open_request, plan, sign_up, start_tour, with_server }

with scenarios

test "each answer sends the next request, until the tour is confirmed" {
  with_server(() => {
    (olga, pia, ann) = (sign_up("olga"), sign_up("pia"), sign_up("ann"))
    tour = start_tour(ann, [list_home(olga, "easy"), list_home(pia, "hard", to: "13:30")])
    expect answer(pia, "accept").text_at("status") == "accepted"
    expect plan(ann, tour) == "hard 13:00 accepted, easy 13:35 requested"
    _ = answer(olga, "accept")
    expect plan(ann, tour) == "hard 13:00 accepted, easy 13:35 accepted"
  })
}

test "a refusal makes room for a home that was left out, and frees the time" {
  with_server(() => {
    (olga, pia, ann, rex) = (sign_up("olga"), sign_up("pia"), sign_up("ann"), sign_up("rex"))
    (best, worse) = (list_home(olga, "best", to: "13:30"), list_home(pia, "worse", to: "13:30"))
    tour = start_tour(ann, [best, worse])
    expect plan(ann, tour) == "best 13:00 requested, worse no_room"
    _ = answer(olga, "decline")
    expect plan(ann, tour) == "worse 13:00 requested, best declined"
    expect plan(rex, start_tour(rex, [best])) == "best 13:00 requested"
  })
}

test "an occupant can call off a showing, and the other accepted ones stay where they are" {
  with_server(() => {
    (olga, pia, ann) = (sign_up("olga"), sign_up("pia"), sign_up("ann"))
    tour = start_tour(ann, [list_home(olga, "elm", to: "13:30"), list_home(pia, "oak")])
    request = open_request(olga)
    _ = (answer(olga, "accept"), answer(pia, "accept"))
    expect olga.post("{request}/decline", "").status() == 200
    expect plan(ann, tour) == "oak 13:35 accepted, elm declined"
    expect olga.post("{request}/accept", "").status() == 409
    expect inbox(olga) == "elm 13:00 declined"
  })
}

test "only the occupant can answer" {
  with_server(() => {
    (olga, ann) = (sign_up("olga"), sign_up("ann"))
    _ = start_tour(ann, [list_home(olga, "elm")])
    expect ann.post("{open_request(olga)}/{each("accept", "decline")}", "").status() == 404
  })
}

test "a request can't be accepted late, and a showing that has begun can't be called off" {
  with_server(() => {
    (olga, pia, ann) = (sign_up("olga"), sign_up("pia"), sign_up("ann"))
    _ = start_tour(ann, [list_home(olga, "elm", to: "13:30"), list_home(pia, "oak")])
    accepted = open_request(olga)
    _ = answer(olga, "accept")
    late = open_request(pia)
    move_clock(24h + 1m)
    expect pia.post("{late}/accept", "").text_at("error") == "not_open"
    move_clock(4h)
    expect olga.post("{accepted}/decline", "").text_at("error") == "not_open"
  })
}
