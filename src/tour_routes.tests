import server/scenarios { stored_rows }
import ./bodies { start_at, tour_body }
import ./scenes { answer, list_home, manager, new_agent, sign_up, start_tour, with_server }

with scenarios

test "a tour needs listed homes, each once, and a window in the coming year" {
  with_server(() => {
    (olga, ann) = (sign_up("olga"), new_agent("ann"))
    elm = list_home(olga, "elm")
    for (body, code) in [
      (tour_body(["nowhere"]), "unknown_home"),
      (tour_body([elm, elm]), "repeated_home"),
      (tour_body([elm], end: "13:00"), "bad_window"),
      (tour_body([elm], end: "2027-03-03T17:00:00Z"), "bad_window"),
      (tour_body([elm], "1927-03-02T13:00:00Z", "1927-03-02T17:00:00Z"), "bad_window"),
      (tour_body([elm], "9999-03-02T13:00:00Z", "9999-03-02T17:00:00Z"), "bad_window"),
    ] {
      refused = ann.post("/tours", body)
      expect refused.status() == 400 and refused.text_at("error") == code
    }

    expect ann.post("/tours", tour_body([])).status() == 400
    expect ann.post("/tours", tour_body([elm], end: "2027-03-02T17:00:30Z")).status() == 400
    expect ann.get("/tours").int_at("items.size") == 0
  })
}

test "only its agent sees a tour" {
  with_server(() => {
    (olga, ann) = (sign_up("olga"), new_agent("ann"))
    tour = start_tour(ann, [list_home(olga, "elm")])
    expect tour.by(olga).get().status() == 404 and olga.get("/tours").int_at("items.size") == 0
  })
}

test "a stranger can't shut buyers out of a home" {
  with_server(() => {
    (pia, sam, ann) = (sign_up("pia"), sign_up("sam"), new_agent("ann"))
    ash = list_home(pia, "ash")

    // The made-up home is asked first, so the time at ash would be held without Pia's hearing of
    // it.
    made_up = list_home(sam, "made up", from: "12:00", to: "12:30")
    body = each(
      tour_body([made_up, ash], start: "12:00", minutes: [30, 240]),
      tour_body([ash], start: "12:00", minutes: [240]),
    )

    reply = sam.post("/tours", body)
    expect start_tour(ann, [ash]).plan() == "ash 13:00 requested"
    expect reply.status() == 403 and reply.text_at("error") == "not_agent"
  })
}

test "someone who isn't an agent gets one refusal for any tour or move, and nothing is saved" {
  with_server(() => {
    (olga, ann) = (sign_up("olga"), new_agent("ann"))
    elm = list_home(olga, "elm")
    tour = start_tour(ann, [elm])
    _ = (answer(olga, "accept"), manager().delete("/agents/ann"))
    (member, move) = (each(ann, olga, manager()), "{tour.path}/stops/{elm}/move")
    (tours, showings) = (stored_rows("tours"), stored_rows("book.rows"))
    for (path, body) in [
      ("/tours", tour_body([elm])),
      ("/tours", tour_body(["nowhere"])),
      ("/tours", tour_body([])),
      ("/tours", tour_body([elm], "1927-03-02T13:00:00Z", "1927-03-02T17:00:00Z")),
      ("/tours", tour_body([elm], end: "2027-03-02T17:00:30Z")),
      (move, start_at("14:00")),
      (move, start_at("23:00")),
      (move, start_at("noon")),
      ("{tour.path}/stops/nowhere/move", start_at("14:00")),
      ("/tours/none/stops/{elm}/move", start_at("14:00")),
    ] {
      refused = member.post(path, body)
      expect refused.status() == 403 and refused.text_at("error") == "not_agent"
    }

    expect tours.size == 1 and stored_rows("tours") == tours
    expect showings.size == 1 and stored_rows("book.rows") == showings
  })
}

test "a former agent who repeats an idempotency key is refused too, until they're approved again" {
  with_server(() => {
    (meg, ann) = (manager(), new_agent("ann").with_header("idempotency-key", "k"))
    body = tour_body([list_home(sign_up("olga"), "elm")])
    first = ann.post("/tours", body)
    _ = meg.delete("/agents/ann")
    expect ann.post("/tours", body).text_at("error") == "not_agent"
    _ = meg.put("/agents/ann", "")
    expect ann.post("/tours", body).body == first.body and stored_rows("tours").size == 1
  })
}
