import server/scenarios { move_clock, wait }
import ./scenes {
  answer, counter, inbox, list_home, new_agent, open_request, sign_up, start_tour, with_server,
}

with scenarios

test "a refusal makes room for a home that was left out, and frees the time" {
  with_server(() => {
    (olga, pia, ann, rex) = (sign_up("olga"), sign_up("pia"), new_agent("ann"), new_agent("rex"))
    (best, worse) = (list_home(olga, "best", to: "13:30"), list_home(pia, "worse", to: "13:30"))
    tour = start_tour(ann, [best, worse])
    expect tour.plan() == "best 13:00 requested, worse no_room"
    _ = answer(olga, "decline")
    expect tour.plan() == "worse 13:00 requested, best declined"
    expect start_tour(rex, [best]).plan() == "best 13:00 requested"
  })
}

test "an occupant can call off a showing, and the other accepted ones stay where they are" {
  with_server(() => {
    (olga, pia, ann) = (sign_up("olga"), sign_up("pia"), new_agent("ann"))
    tour = start_tour(ann, [list_home(olga, "elm", to: "13:30"), list_home(pia, "oak")])
    request = open_request(olga)
    _ = (answer(olga, "accept"), answer(pia, "accept"))
    expect olga.post("{request}/decline", "").status() == 200
    expect tour.plan() == "oak 13:35 accepted, elm declined"
    expect olga.post("{request}/accept", "").status() == 409
    expect inbox(olga) == "elm 13:00 declined"
  })
}

test "only the occupant can answer" {
  with_server(() => {
    (olga, ann) = (sign_up("olga"), new_agent("ann"))
    _ = start_tour(ann, [list_home(olga, "elm")])
    expect ann.post("{open_request(olga)}/{each("accept", "decline")}", "").status() == 404
  })
}

test "a request can't be accepted late, and a showing that has begun can't be called off" {
  with_server(() => {
    (olga, pia, ann) = (sign_up("olga"), sign_up("pia"), new_agent("ann"))
    _ = start_tour(ann, [list_home(olga, "elm", to: "13:30"), list_home(pia, "oak")])
    accepted = open_request(olga)
    _ = answer(olga, "accept")
    late = open_request(pia)
    move_clock(24h + 1m)
    expect pia.post("{late}/accept", "").text_at("error") == "not_open"
    move_clock(4h)
    expect olga.post("{accepted}/decline", "").text_at("error") == "not_open"
  })
}

test "a suggested time is booked, even outside visiting hours, and planned stops make way" {
  with_server(() => {
    (olga, pia, ann) = (sign_up("olga"), sign_up("pia"), new_agent("ann"))
    tour = start_tour(ann, [list_home(olga, "easy"), list_home(pia, "hard", from: "16:30")])
    reply = counter(pia, "13:07")
    expect reply.text_at("request.status") == "countered"
    expect reply.text_at("booked.start") == "2027-03-02T13:07:00Z"
    expect tour.plan() == "hard 13:07 accepted, easy 13:45 requested"
  })
}

test "an occupant needs no notice of a time that they suggest" {
  with_server(() => {
    (olga, ann) = (sign_up("olga"), new_agent("ann"))
    tour = start_tour(ann, [list_home(olga, "slow", notice: 30 * 60)])
    _ = counter(olga, "13:00")
    expect tour.plan() == "slow 13:00 accepted"
  })
}

test "a suggestion can move another request, whose old time can then no longer be accepted" {
  with_server(() => {
    (olga, pia, ann) = (sign_up("olga"), sign_up("pia"), new_agent("ann"))
    tour =
      start_tour(ann, [list_home(olga, "elm", to: "15:00"), list_home(pia, "oak", from: "16:30")])
    wait(31m, jumps: 2)
    old_request = open_request(olga)
    _ = counter(pia, "13:00")
    expect tour.plan() == "oak 13:00 accepted, elm 13:35 requested"
    expect inbox(olga) == "elm 13:00 withdrawn, elm 13:35 requested"
    expect olga.post("{old_request}/accept", "").status() == 409
  })
}

test "a suggestion pushes out a lower-ranked home" {
  with_server(() => {
    (olga, pia, ann) = (sign_up("olga"), sign_up("pia"), new_agent("ann"))
    tour = start_tour(ann, [
      list_home(olga, "best", to: "13:30"),
      list_home(pia, "worse", from: "16:30"),
    ])
    _ = counter(olga, "16:15")
    expect tour.plan() == "best 16:15 accepted, worse no_room"
  })
}

test "a suggestion doesn't push out a better home, and is asked for again if that one declines" {
  with_server(() => {
    (olga, pia, ann) = (sign_up("olga"), sign_up("pia"), new_agent("ann"))
    homes = [list_home(olga, "best", from: "16:25"), list_home(pia, "worse", to: "13:30")]
    tour = start_tour(ann, homes)
    expect counter(pia, "16:15").json_at("booked") == "null"
    expect tour.plan() == "best 16:25 requested, worse no_room"
    expect tour.get().text_at("left_out.0.suggested") == "2027-03-02T16:15:00Z"
    _ = answer(olga, "decline")
    expect tour.plan() == "worse 16:15 requested, best declined"
  })
}

test "a suggestion never moves an accepted stop, or stretches the tour" {
  with_server(() => {
    (olga, pia, ann) = (sign_up("olga"), sign_up("pia"), new_agent("ann"))
    tour = start_tour(ann, [list_home(olga, "best"), list_home(pia, "worse", to: "14:00")])
    _ = answer(pia, "accept")
    (time, reason) = each(("13:34", "no_room"), ("16:31", "unavailable"), ("12:00", "unavailable"))
    expect counter(olga, time).json_at("booked") == "null"
    expect tour.plan() == "worse 13:00 accepted, best {reason}"
  })
}

test "a suggestion that can't be meant is refused, and leaves the request open" {
  with_server(() => {
    (olga, ann, rex) = (sign_up("olga"), new_agent("ann"), new_agent("rex"))
    elm = list_home(olga, "elm")
    _ = (start_tour(rex, [elm]), answer(olga, "accept"), start_tour(ann, [elm]))
    expect counter(olga, "13:29").text_at("error") == "time_taken"
    expect counter(olga, "13:30").text_at("error") == "same_time"
    past = counter(olga, "2027-03-01T09:10:00Z")
    expect past.text_at("error") == "too_soon"
    expect inbox(olga) == "elm 13:00 accepted, elm 13:30 requested"
  })
}

test "a suggestion at the end of time doesn't break the agent's view of the tour" {
  with_server(() => {
    (olga, ann) = (sign_up("olga"), new_agent("ann"))
    tour = start_tour(ann, [list_home(olga, "elm")])
    path = "{open_request(olga)}/suggest"
    expect olga.post(path, `{"start":"9999-12-31T23:59:00-12:00"}`).status() == 400
    expect olga.post(path, `{"start":"9999-12-31T23:59:00Z"}`).json_at("booked") == "null"
    expect tour.get().text_at("left_out.0.suggested") == "9999-12-31T23:59:00Z"
  })
}
