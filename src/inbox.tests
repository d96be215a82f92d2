import server/scenarios { TestClient }
import ./scenes {
  answer, counter, inbox, list_home, log_in, manager, new_agent, open_request, sign_up, start_tour,
  with_data_from_before_reach, with_server,
}

with scenarios

test "the hardest home is asked first, and the others hear nothing yet" {
  with_server(() => {
    (olga, pia, ann) = (sign_up("olga"), sign_up("pia"), new_agent("ann"))
    tour = start_tour(ann, [list_home(olga, "easy"), list_home(pia, "hard", from: "16:30")])
    expect tour.plan() == "easy 13:00 planned, hard 16:30 requested"
    expect inbox(olga) == "" and olga.get("/inbox?status=planned").int_at("items.size") == 0
    expect inbox(pia) == "hard 16:30 requested"

    request = open_request(pia)
    expect pia.get(request).text_at("agent") == "ann"
    expect pia.get(request).text_at("answer_by").starts_with("2027-03-02T09:00")
    expect olga.get(request).status() == 404 and ann.get(request).status() == 404
  })
}

test "a home whose notice is about to run out is asked at once, for a time that gives it" {
  with_server(() => {
    (olga, pia, ann) = (sign_up("olga"), sign_up("pia"), new_agent("ann"))
    homes = [list_home(olga, "slow", notice: 29 * 60 + 10), list_home(pia, "hard", to: "13:30")]
    expect start_tour(ann, homes).plan() == "hard 13:00 requested, slow 14:15 requested"
  })
}

// What the occupant's only request says of its agent, which is the same in the list and by its id.
fn shown_approval(occupant: TestClient) -> Text {
  listed = occupant.get("/inbox")
  shown = listed.json_at("items.0.agent_is_approved")
  expect occupant.get("/inbox/{listed.text_at("items.0.id")}").json_at("agent_is_approved") == shown
  shown
}

test "a request says whether its agent is approved at that moment" {
  with_server(() => {
    (meg, olga, pia, ann) = (manager(), sign_up("olga"), sign_up("pia"), new_agent("ann"))
    _ = start_tour(ann, [
      list_home(olga, "oak", latitude: 51.50, to: "13:30"),
      list_home(pia, "ash", latitude: 51.42),
    ])
    expect shown_approval(olga) == "true"

    _ = meg.delete("/agents/ann")
    expect shown_approval(olga) == "false"
    expect answer(olga, "accept").json_at("agent_is_approved") == "false"
    expect inbox(pia) == "ash 13:55 requested" and shown_approval(pia) == "false"

    _ = meg.put("/agents/ann", "")
    expect shown_approval(olga) == "true" and shown_approval(pia) == "true"
  })
}

test "the reply to a suggestion or a decline says so too, and a repeat gets the first reply" {
  with_server(() => {
    (meg, olga, ann) = (manager(), sign_up("olga"), new_agent("ann"))
    _ = start_tour(ann, [list_home(olga, "elm")])
    (first, then, shown) = each(("PUT", "DELETE", "true"), ("DELETE", "PUT", "false"))
    _ = meg.call(first, "/agents/ann", "")
    countered = counter(olga, "14:00")
    expect countered.json_at("request.agent_is_approved") == shown
    expect countered.json_at("booked.agent_is_approved") == shown

    retrying = olga.with_header("idempotency-key", "k")
    path = "/inbox/{countered.text_at("booked.id")}"
    declined = retrying.post("{path}/decline", "")
    expect declined.json_at("agent_is_approved") == shown
    _ = meg.call(then, "/agents/ann", "")
    expect retrying.post("{path}/decline", "").body == declined.body
    expect olga.get(path).json_at("agent_is_approved") != shown
  })
}

test "a request from before approvals were shown says so too" {
  with_data_from_before_reach(() => {
    expect shown_approval(log_in("olga")) == "true"
    _ = manager().delete("/agents/ann")
    expect shown_approval(log_in("olga")) == "false"
  })
}
