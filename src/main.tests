// Tests of the whole server: races, crashes, and who can see or do what.
import tasks
import server/access_test { Customer }
import server/request_search
import server/scenarios { power_loss, start }
import ./bodies { revision_body, start_at, terms_body, tour_body, wish }
import ./scenes {
  answer, counter, created_tour, inbox, list_home, log_in, manager, new_agent, open_request,
  sign_up, start_tour, with_server,
}

with scenarios

test "agents who ask for one home at once get different times" {
  with_server(() => {
    elm = list_home(sign_up("olga"), "elm", to: "14:00")
    agents = ["ann", "rex", "sue"].map(name => new_agent(name))
    tours = simulate(only: [], () => tasks.map_index(3, i => start_tour(agents[i], [elm])))
    expect List.filled_by(3, i => tours[i].plan()).sorted()
      == ["elm 13:00 requested", "elm 13:30 requested", "elm unavailable"]
  })
}

test "when two occupants suggest the same time at once, only one is booked" {
  with_server(() => {
    (occupants, ann) = ([sign_up("olga"), sign_up("pia")], new_agent("ann"))
    homes = List.filled_by(2, i => list_home(occupants[i], "home", notice: 28 * 60 - 10))
    tour = start_tour(ann, homes)
    requests = occupants.map(occupant => open_request(occupant))
    replies = simulate(only: [], () => {
      tasks.map_index(2, i => occupants[i].post("{requests[i]}/suggest", start_at("16:00")))
    })

    expect replies.count(reply => reply.json_at("booked") == "null") == 1
    expect tour.plan() == "home 16:00 accepted, home no_room"
  })
}

test "an acceptance that races a cancellation leaves nothing held" {
  with_server(() => {
    (olga, ann) = (sign_up("olga"), new_agent("ann"))
    tour = start_tour(ann, [list_home(olga, "elm")])
    request = open_request(olga)
    _ = simulate(only: [], () => {
      tasks.all(() => olga.post("{request}/accept", ""), () => tour.cancel())
    })

    expect tour.plan() == "elm removed" and inbox(olga) == "elm 13:00 withdrawn"
  })
}

test "a revision that races an acceptance never loses the accepted showing" {
  with_server(() => {
    (olga, ann) = (sign_up("olga"), new_agent("ann"))
    tour = start_tour(ann, [list_home(olga, "elm")])
    request = open_request(olga)
    (accepted, revised) = simulate(only: [], () => {
      tasks.all(() => olga.post("{request}/accept", ""), () => tour.revise(start: "14:00"))
    })

    if accepted.status() == 200 {
      expect revised.text_at("error") == "accepted_stop" and tour.plan() == "elm 13:00 accepted"
    } else {
      expect accepted.text_at("error") == "not_open" and tour.plan() == "elm 14:00 requested"
    }
  })
}

test "a slower speed that races an acceptance always leaves time to drive" {
  with_server(() => {
    (olga, ann) = (sign_up("olga"), new_agent("ann"))
    tour = start_tour(ann, [list_home(olga, "oak", to: "13:30"), list_home(olga, "elm", step: 1)])
    _ = answer(olga, "accept")
    request = open_request(olga)
    (accepted, revised) = simulate(only: [], () => {
      tasks.all(() => olga.post("{request}/accept", ""), () => tour.revise(speed_kph: 20))
    })

    (refused, code, speed, elm) = if accepted.status() == 200 {
      (revised, "accepted_stop", 30, "13:45 accepted")
    } else {
      (accepted, "not_open", 20, "13:50 requested")
    }

    expect refused.text_at("error") == code and tour.get().int_at("speed_kph") == speed
    expect tour.plan() == "oak 13:00 accepted, elm {elm}"
  })
}

test "a revision or a retry that races the end of its agent's approval is saved whole or refused" {
  with_server(() => {
    (meg, olga, ann) = (manager(), sign_up("olga"), new_agent("ann"))
    tour = start_tour(ann, [list_home(olga, "elm")])
    elm = counter(olga, "12:00").text_at("request.home")
    (method, path, body, asked) = each(
      ("PATCH", tour.path, revision_body(start: "12:00"), "elm 12:00 requested"),
      ("POST", "{tour.path}/stops/{elm}/retry", "", "elm 13:30 requested"),
    )

    (_, reply) = simulate(only: [], () => {
      tasks.all(() => meg.delete("/agents/ann"), () => ann.call(method, path, body))
    })

    expect (reply.status(), tour.plan())
      == if reply.status() == 403 { (403, "elm unavailable") } else { (200, asked) }
  })
}

test "a tour or a move that races the end of its agent's approval is saved whole or refused" {
  with_server(() => {
    (meg, olga, ann) = (manager(), sign_up("olga"), new_agent("ann"))
    (elm, oak) = (list_home(olga, "elm"), list_home(olga, "oak"))
    move = "{start_tour(ann, [elm]).path}/stops/{elm}/move"
    _ = answer(olga, "accept")
    (path, body, asked) = each(
      ("/tours", tour_body([oak]), "oak 13:00 requested"),
      (move, start_at("14:00"), "elm 14:00 requested"),
    )

    (_, reply) = simulate(only: [], () => {
      tasks.all(() => meg.delete("/agents/ann"), () => ann.post(path, body))
    })

    if reply.status() == 403 {
      expect reply.text_at("error") == "not_agent" and inbox(olga) == "elm 13:00 accepted"
    } else {
      expect reply.status() is 200 | 201 and inbox(olga) == "elm 13:00 accepted, {asked}"
    }

    expect ann.post(path, body).text_at("error") == "not_agent"
  })
}

test "whatever fails, an answer is saved whole, and a retry doesn't apply it twice" {
  with_server(() => {
    (olga, pia, ann) = (sign_up("olga"), sign_up("pia"), new_agent("ann"))
    tour = start_tour(ann, [list_home(olga, "elm", to: "13:30"), list_home(pia, "oak")])
    (retrying, path) = (olga.with_header("idempotency-key", "k"), "{open_request(olga)}/suggest")
    (before, after) =
      ("elm 13:00 requested, oak 13:35 planned", "elm 13:10 accepted, oak 13:45 requested")

    reply = simulate(() => retrying.post(path, start_at("13:10")))
    expect tour.plan() == after or (tour.plan() == before and reply.end is not :status(200))
    expect retrying.post(path, start_at("13:10")).status() == 200
    power_loss()
    start([])
    expect tour.plan() == after and inbox(pia) == "oak 13:45 requested"
  })
}

// A member who tours their own homes, so that each route has something to work on. The next two
// tests find the routes by themselves.
fn set_up_customer(name: Str) -> Customer {
  (meg, member, spare) = (manager(), sign_up(name), log_in(name))
  _ = meg.put("/agents/{name}", "")
  homes = List.filled_by(4, i => list_home(member, "{i} {name} St"))
  tour = created_tour(member, member.post("/tours", tour_body(homes, buyer: "{name} Buyer")))
  accepted = answer(member, "accept").text_at("home")
  _ = member.post("{open_request(member)}/suggest", start_at("15:00"))
  _ = tour.move(accepted, "16:30")
  _ = tour.revise(start: "12:00", homes: homes.map(home => wish(home)))
  _ = member.put("/homes/{homes[0]}/terms", terms_body("12:00", "17:00"))
  Customer {
    people: [member],
    staff: [meg],
    staff_only: ["/agents/*"],
    leavers: [(spare, spare.new_request("POST", "/logout", ""))],
  }
}

test "each route keeps members apart" {
  set_time_limit(5m)
  access_test.run(with_server, set_up_customer, [
    // Any agent may find a home, and ask to see it.
    :shared_reply("GET /homes"),
    :shared("GET /homes/:id"),
    :shared_input("POST /tours", "home"),
    :shared_input("PATCH /tours/:id", "home"),
  ])
}

test "no sequence of requests breaks a rule" (seed: request_search.Seed) {
  request_search.run(with_server, seed, set_up_customer)
}
