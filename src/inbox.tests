import server/scenarios { TestClient }
import ./scenes {
  answer, before_reach, counter, inbox, list_home, log_in, manager, new_agent, sign_up, start_tour,
  with_old_data, with_server,
}

with scenarios

// What the occupant's only request says of its agent, which is the same in the list and by its id.
fn shown_approval(occupant: TestClient) -> Text {
  listed = occupant.get("/inbox")
  shown = listed.json_at("items.0.agent_is_approved")
  expect occupant.get("/inbox/{listed.text_at("items.0.id")}").json_at("agent_is_approved") == shown
  shown
}

test "a request says whether its agent is approved at that moment" {
  with_server(() => {
    (meg, olga, pia, ann) = (manager(), sign_up("olga"), sign_up("pia"), new_agent("ann"))
    _ = start_tour(ann, [
      list_home(olga, "oak", latitude: 51.50, to: "13:30"),
      list_home(pia, "ash", latitude: 51.42),
    ])
    expect shown_approval(olga) == "true"

    _ = meg.delete("/agents/ann")
    expect shown_approval(olga) == "false"
    expect answer(olga, "accept").json_at("agent_is_approved") == "false"
    expect inbox(pia) == "ash 13:55 requested" and shown_approval(pia) == "false"

    _ = meg.put("/agents/ann", "")
    expect shown_approval(olga) == "true" and shown_approval(pia) == "true"
  })
}

test "the reply to a suggestion or a decline says so too, and a repeat gets the first reply" {
  with_server(() => {
    (meg, olga, ann) = (manager(), sign_up("olga"), new_agent("ann"))
    _ = start_tour(ann, [list_home(olga, "elm")])
    (first, then, shown) = each(("PUT", "DELETE", "true"), ("DELETE", "PUT", "false"))
    _ = meg.call(first, "/agents/ann", "")
    countered = counter(olga, "14:00")
    expect countered.json_at("request.agent_is_approved") == shown
    expect countered.json_at("booked.agent_is_approved") == shown

    retrying = olga.with_header("idempotency-key", "k")
    path = "/inbox/{countered.text_at("booked.id")}"
    declined = retrying.post("{path}/decline", "")
    expect declined.json_at("agent_is_approved") == shown
    _ = meg.call(then, "/agents/ann", "")
    expect retrying.post("{path}/decline", "").body == declined.body
    expect olga.get(path).json_at("agent_is_approved") != shown
  })
}

test "a request from before approvals were shown says so too" {
  with_old_data(before_reach, () => {
    expect shown_approval(log_in("olga")) == "true"
    _ = manager().delete("/agents/ann")
    expect shown_approval(log_in("olga")) == "false"
  })
}
