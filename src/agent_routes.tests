import server/scenarios { Reply, anonymous, power_loss, start, stored_rows }
import ./bodies { tour_body }
import ./scenes {
  answer, created_tour, inbox, is_manager, latest_tour, list_home, log_in, manager, new_agent,
  open_request, sign_up, start_tour, with_old_data, with_server,
}

with scenarios

test "a manager approves an agent and takes that back, also when nothing has to change" {
  with_server(() => {
    (meg, _) = (manager(), sign_up("ann"))
    for (method, is_agent) in [("DELETE", false), ("PUT", true), ("PUT", true), ("DELETE", false)] {
      reply = meg.call(method, "/agents/ann", "")
      expect reply.status() == 200 and reply.body == "\{\"name\":\"ann\",\"is_agent\":{is_agent}}"
      expect stored_rows("agents").size == if is_agent { 1 } else { 0 }
    }
  })
}

test "a name finds the member that it would at login" {
  with_server(() => {
    meg = manager()
    for name in ["Ann", "Émile", "bo b", "cy@example.com", "d%41"] {
      _ = anonymous().post("/join", login_body(name))
    }

    for (name, found) in [
      ("ANN", "Ann"),
      (" ann ", "Ann"),
      ("éMILE", "Émile"),
      ("Bo B", "bo b"),
      ("CY@example.com", "cy@example.com"),
      ("d%41", "d%41"),
    ] {
      expect anonymous().post("/login", login_body(name)).text_at("name") == found
      expect meg.put("/agents/{name.percent_encode()}", "").text_at("name") == found
    }

    for name in ["nobody", "dA", "an", " ", "a".repeat(4_000)] {
      for method in ["PUT", "DELETE"] {
        expect meg.call(method, "/agents/{name.percent_encode()}", "").status() == 404
      }
    }
  })
}

fn login_body(name: Str) -> Text {
  json.object().put("name", name).put("password", "a long password").finish()
}

test "anyone but a manager is refused, whether or not the name exists" {
  with_server(() => {
    (ann, rex, method) = (sign_up("ann"), new_agent("rex"), each("PUT", "DELETE"))
    for member in [ann, rex] {
      refused = member.call(method, "/agents/nobody", "")
      expect refused.status() == 403
      for name in ["ann", "rex"] {
        expect member.call(method, "/agents/{name}", "").body == refused.body
      }
    }

    expect anonymous().call(method, "/agents/ann", "").status() == 401
    expect stored_rows("agents").size == 1
  })
}

fn is_not_agent(reply: Reply) -> Bool {
  reply.status() == 403 and reply.text_at("error") == "not_agent"
}

test "an agent is approved, works, and loses their approval, while others are kept out" {
  with_server(() => {
    (meg, olga, pia, ann) = (manager(), sign_up("olga"), sign_up("pia"), sign_up("ann"))
    elm = list_home(olga, "elm", to: "13:30")
    (oak, ash) = (list_home(pia, "oak", to: "15:00"), list_home(pia, "ash"))
    wanted = tour_body([elm, oak], "13:00", "15:00")

    // Ann can't plan a tour, or approve herself.
    expect is_not_agent(ann.post("/tours", wanted)) and inbox(olga) == "" and inbox(pia) == ""
    refused = ann.put("/agents/ann", "")
    expect refused.status() == 403 and ann.put("/agents/nobody", "").body == refused.body
    expect meg.put("/agents/nobody", "").status() == 404

    // Meg approves her, and that works with the token that she has.
    for _ in 0..2 {
      expect meg.put("/agents/ANN", "").body == `{"name":"ann","is_agent":true}`
    }

    expect ann.get("/homes").int_at("items.size") == 3
    created = ann.post("/tours", wanted)
    first = created_tour(ann, created)
    expect created.status() == 201 and first.plan() == "elm 13:00 requested, oak 13:35 planned"
    expect first.by(meg).get().status() == 404 and is_not_agent(meg.post("/tours", wanted))
    expect inbox(meg) == "" and meg.get(open_request(olga)).status() == 404

    // Olga learns nothing of oak.
    own = olga.get("/homes")
    expect own.int_at("items.size") == 1 and own.text_at("items.0.id") == elm
    expect olga.get("/homes/{oak}").status() == 404
    probes = [tour_body([oak], "13:35", "14:05"), tour_body(["nowhere"], "13:35", "14:05")]
    replies = probes.map(probe => olga.post("/tours", probe))
    expect replies.all(is_not_agent) and replies[0].body == replies[1].body
    _ = answer(olga, "decline")
    for probe in probes { expect olga.post("/tours", probe).body == replies[0].body }
    expect first.plan() == "oak 13:00 requested, elm declined"

    // Sam can't take ash.
    (sam, oak_request) = (sign_up("sam"), open_request(pia))
    expect is_not_agent(sam.post("/tours", tour_body([ash], minutes: [240])))
    second = start_tour(ann, [ash])
    expect second.plan() == "ash 13:00 requested"

    // Ann's tours outlast her approval.
    expect pia.post("{oak_request}/accept", "").status() == 200
    expect meg.delete("/agents/ann").body == `{"name":"ann","is_agent":false}`
    expect is_not_agent(ann.post("/tours", wanted))
    expect is_not_agent(first.move(oak, "14:00"))
    expect first.plan() == "oak 13:00 accepted, elm declined"
    _ = answer(pia, "accept")
    expect second.cancel().status() == 200
    expect inbox(pia) == "ash 13:00 withdrawn, oak 13:00 accepted"

    // A restart keeps the agents and the manager, and doesn't promote Olga.
    expect meg.put("/agents/sam", "").status() == 200
    if each(true, false) { power_loss() }
    start(["ADMIN_NAME=olga"])
    expect sam.post("/tours", wanted).status() == 201 and is_not_agent(ann.post("/tours", wanted))
    expect not is_manager(olga) and is_manager(meg)
  })
}

// The store as the version before approvals left it, in a scene where Olga listed elm and Ann
// planned a tour of it.
const before_agents = embed "before_agents/"

test "a tour from before approvals carries on, and its agent needs one for the next" {
  with_old_data(before_agents, ["ADMIN_NAME=meg", "ADMIN_PASSWORD=meg password"], () => {
    (olga, ann) = (log_in("olga"), log_in("ann"))
    elm = answer(olga, "accept").text_at("home")
    expect latest_tour(ann).plan() == "elm 13:00 accepted"
    expect is_not_agent(ann.post("/tours", tour_body([elm])))
    _ = manager().put("/agents/ann", "")
    expect ann.post("/tours", tour_body([elm])).status() == 201
  })
}
