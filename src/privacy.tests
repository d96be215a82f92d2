// Plays scenes in two worlds that differ in a secret, and compares all that outsiders are sent.
import server/scenarios { Reply, TestClient, anonymous, checkpoint, move_clock, wait }
import server/two_worlds
import ./bodies { home_body, start_at, terms_body, tour_body }
import ./scenes {
  answer, counter, inbox, latest_tour, list_home, new_agent, open_request, sign_up, start_tour,
  with_server,
}

with scenarios

// What becomes of a stop that an outsider mustn't hear of.
type Fate = moved | countered | declined | called_off | removed | expired

// Takes the stop at `home` to its fate, and calls `look` after each step. Its occupant has been
// asked for 15:00.
fn meet(fate: Fate, occupant: TestClient, agent: TestClient, home: Str, look: fn()) {
  tour = latest_tour(agent)
  request = open_request(occupant)
  if fate is :moved | :called_off | :removed {
    _ = answer(occupant, "accept")
    look()
    expect tour.move(home, "15:30").status() == 200
    look()
  }

  match fate {
    :moved => _ = answer(occupant, "accept")
    :countered => expect counter(occupant, "16:15").text_at("booked.status") == "accepted"
    :declined | :called_off => expect occupant.post("{request}/decline", "").status() == 200
    :removed => expect tour.remove(home).status() == 200
    :expired => move_clock(24h + 1m)
  }

  wait(3s)  // for the jobs
  expect occupant.get(request).text_at("status") == match fate {
    :called_off => "declined"
    :removed => "withdrawn"
    else => fate.name
  }

  look()
}

fn tour_of(agent: TestClient, homes: [Text], buyer: Str = "Bea Buyer") -> Reply {
  agent.post("/tours", tour_body(homes, buyer: buyer))
}

// Has each caller answer the occupant's newest request in every way.
fn try_every_answer(callers: [TestClient], occupant: TestClient) {
  request = "/inbox/{occupant.get("/inbox").text_at("items.0.id")}"
  for caller in callers {
    _ = caller.post("{request}/suggest", start_at("14:00"))
    _ = (caller.post("{request}/accept", ""), caller.post("{request}/decline", ""))
  }
}

// Has the caller try to change a stop of the agent's tour.
fn try_to_change(caller: TestClient, agent: TestClient, home: Str) {
  tour = latest_tour(agent).by(caller)
  _ = (tour.move(home, "15:00"), tour.retry(home), tour.revise(start: "12:00"))
}

// An agent who asks for a home finds out which of its times are free. So the same times are held in
// both worlds, and the secret is which of them belong to the tour that visits Olga.
test "occupants and rivals can't tell who the buyer is, or where else the tour goes" {
  set_time_limit(5m)
  two_worlds.run(with_server, worlds => {
    (olga, pia, ann) = (sign_up("olga"), sign_up("pia"), new_agent("ann"))
    (rex, sue) = (new_agent("rex"), new_agent("sue"))
    elm = list_home(olga, "elm", to: "14:00")
    oak = list_home(pia, "oak", step: 1, from: "15:00")
    ash = list_home(pia, "ash", step: 3, from: "15:00")
    _ = worlds.secretly_either(
      owner: ann,
      outsiders: [olga, rex, anonymous()],
      () => {
        _ = start_tour(sue, [ash])
        ann.post("/tours", tour_body([elm, oak]))
      },
      () => {
        _ = start_tour(sue, [oak])
        ann.post("/tours", tour_body([elm, ash], buyer: "Cy Client"))
      },
    )

    _ = (answer(olga, "accept"), start_tour(rex, [elm, oak, ash]))
    for client in [rex, olga] {
      _ = client.post("{open_request(olga)}/suggest", start_at("16:30"))
      _ = latest_tour(ann).by(client).revise(start: "12:00")
    }
  })
}

// Here too the same times are held in both worlds, and they meet the same fate.
test "what happens at another home doesn't show whether it's on the same tour" {
  set_time_limit(5m)
  fate = each(Fate.all)
  two_worlds.run(with_server, worlds => {
    (olga, pia, quinn) = (sign_up("olga"), sign_up("pia"), sign_up("quinn"))
    (ann, rex, sue) = (new_agent("ann"), new_agent("rex"), new_agent("sue"))
    elm = list_home(olga, "elm", to: "13:30")
    oak = list_home(pia, "oak", step: 1, from: "15:00", to: "16:00")
    ash = list_home(quinn, "ash", step: 3, from: "15:00", to: "16:00")
    _ = worlds.secretly_either(
      owner: ann,
      outsiders: [olga, rex, anonymous()],
      () => (tour_of(sue, [ash]), tour_of(ann, [elm, oak])).1,
      () => (tour_of(sue, [oak]), tour_of(ann, [elm, ash], "Cy Client")).1,
    )

    // Rex waits for the whole hour at oak, so he hears at once when it's free.
    _ = (answer(olga, "accept"), answer(quinn, "accept"))
    _ = rex.post("/tours", tour_body([oak], minutes: [60]))
    agent = if ann.get("/tours").contains(oak) { ann } else { sue }
    meet(fate, pia, agent, oak, () => _ = (olga.get("/inbox"), rex.get("/tours")))
    own = start_tour(rex, [oak, elm, ash])
    try_every_answer([rex, olga], olga)
    _ = (own.remove(ash), own.retry(ash))
    for caller in [rex, olga] { try_to_change(caller, ann, elm) }
  })
}

test "an occupant can't tell whether the tour has any other stop, or what becomes of it" {
  set_time_limit(5m)
  fate = each(Fate.all)
  two_worlds.run(with_server, worlds => {
    (olga, pia, ann, sue) = (sign_up("olga"), sign_up("pia"), new_agent("ann"), new_agent("sue"))
    elm = list_home(olga, "elm", to: "13:30")
    oak = list_home(pia, "oak", step: 1, from: "15:00", to: "16:00")
    closed = list_home(pia, "closed", from: "18:00", to: "19:00")

    // Elm is the first to be held in both worlds, so its request draws the same random id.
    _ = worlds.secretly_either(
      owner: ann,
      outsiders: [olga],
      () => (tour_of(ann, [closed, elm, oak]), tour_of(sue, [closed])).0,
      () => (tour_of(ann, [elm]), tour_of(sue, [oak])).0,
    )

    // Olga's request is still open, until it expires along with Pia's.
    move_clock(31m)
    wait(3s)
    agent = if ann.get("/tours").contains(oak) { ann } else { sue }
    meet(fate, pia, agent, oak, () => _ = olga.get("/inbox"))
    try_every_answer([olga], olga)
    try_to_change(olga, ann, elm)
  })
}

test "an occupant isn't told whether a request was withdrawn by the agent or for another home" {
  set_time_limit(5m)
  is_canceled = each(true, false)
  two_worlds.run(with_server, worlds => {
    (olga, pia, ann) = (sign_up("olga"), sign_up("pia"), new_agent("ann"))
    elm = list_home(olga, "elm", to: "13:30")
    tour = start_tour(ann, [list_home(pia, "oak", from: "15:00"), elm])
    move_clock(31m)
    wait(3s)
    _ = worlds.secretly_either(
      owner: ann,
      outsiders: [olga],
      () => counter(pia, "13:00"),
      () => if is_canceled { tour.cancel() } else { tour.remove(elm) },
    )

    expect olga.get("/inbox").text_at("items.0.status") == "withdrawn"
    try_every_answer([olga], olga)
    try_to_change(olga, ann, elm)
  })
}

test "an occupant isn't told whether a suggestion was outside the tour or clashed with a stop" {
  set_time_limit(5m)
  two_worlds.run(with_server, worlds => {
    (olga, pia, ann) = (sign_up("olga"), sign_up("pia"), new_agent("ann"))
    elm = list_home(olga, "elm", to: "13:30")
    oak = list_home(pia, "oak", from: "16:25")
    _ = worlds.secretly_either(
      owner: ann,
      outsiders: [olga],
      () => {
        _ = tour_of(ann, [elm, oak])
        wait(31m, jumps: 2)
        answer(pia, "accept")
      },
      () => ann.post("/tours", tour_body([elm], end: "16:00")),
    )

    expect counter(olga, "16:15").json_at("booked") == "null"
    try_every_answer([olga], olga)
    try_to_change(olga, ann, elm)
  })
}

test "someone who isn't an agent can't tell which times are held at other people's homes" {
  set_time_limit(5m)
  two_worlds.run(with_server, worlds => {
    (olga, pia, ann, sue) = (sign_up("olga"), sign_up("pia"), new_agent("ann"), new_agent("sue"))
    (elm, oak) = (list_home(olga, "elm"), list_home(pia, "oak", to: "13:30"))
    tour = start_tour(sue, [elm])
    _ = worlds.secretly(owner: ann, outsiders: [olga], () => tour_of(ann, [oak]))
    _ = (tour_of(olga, [oak]), tour.by(olga).move(oak, "13:00"))
    _ = olga.put("/homes/{oak}/terms", terms_body("13:00", "17:00"))
    try_every_answer([olga], olga)
  })
}

test "someone who isn't an agent can't tell that another member has a home" {
  set_time_limit(5m)
  two_worlds.run(with_server, worlds => {
    (olga, pia, sue) = (sign_up("olga"), sign_up("pia"), new_agent("sue"))
    elm = list_home(olga, "elm")
    _ = start_tour(sue, [elm])
    _ = worlds.secretly(
      owner: pia,
      outsiders: [olga, anonymous()],
      () => pia.post("/homes", home_body("oak", terms_body("13:00", "17:00"))),
    )

    worlds.also_get(["/homes?limit=1"])
    try_every_answer([olga], olga)
    try_to_change(olga, sue, elm)
  })
}

test "an occupant can't find the tour's other homes by planning a tour of their own" {
  with_server(() => {
    (olga, pia, ann) = (sign_up("olga"), sign_up("pia"), new_agent("ann"))
    (elm, oak) = (list_home(olga, "elm", to: "13:30"), list_home(pia, "oak", to: "15:00"))
    tour = start_tour(ann, [elm, oak])
    expect tour.plan() == "elm 13:00 requested, oak 13:35 planned"

    probe = tour_body([oak], "13:35", "14:05")
    (reply, own_tours) = (olga.post("/tours", probe), olga.get("/tours"))
    _ = answer(olga, "decline")
    wait(3s)
    expect olga.get("/tours").body == own_tours.body
    expect reply.status() == 403 and reply.text_at("error") == "not_agent"
    expect olga.post("/tours", each(probe, tour_body(["nowhere"]))).body == reply.body
    expect tour.plan() == "oak 13:00 requested, elm declined"
  })
}

// README.md gives this as a limit on rule 4.
test "an occupant who's also an agent can see another home freed when their request is withdrawn" {
  with_server(() => {
    (olga, pia, ann) = (new_agent("olga"), sign_up("pia"), new_agent("ann"))
    (elm, oak) = (list_home(olga, "elm", to: "13:30"), list_home(pia, "oak", from: "16:30"))
    (tour, probe) = (start_tour(ann, [elm, oak]), start_tour(olga, [oak]))
    expect probe.plan() == "oak unavailable"
    _ = tour.cancel()
    wait(3s)
    expect inbox(olga) == "elm 13:00 withdrawn" and probe.plan() == "oak 16:30 requested"
  })
}

test "the buyer's name is never logged" {
  with_server(() => {
    (olga, ann) = (sign_up("olga"), new_agent("ann"))
    since = checkpoint()
    _ = (start_tour(ann, [list_home(olga, "elm")]), ann.post("/tours", tour_body(["nowhere"])))
    _ = answer(olga, "accept")
    expect since.was_logged("POST /tours") and since.places_reached("Bea Buyer").is_empty()
  })
}
