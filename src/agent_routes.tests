import server/scenarios { TestClient, anonymous, start, stored_rows }
import ./main
import ./scenes { log_in, manager, new_agent, sign_up, with_server }

with scenarios

test "a manager approves an agent and takes that back, also when nothing has to change" {
  with_server(() => {
    (meg, _) = (manager(), sign_up("ann"))
    for (method, is_agent) in [("DELETE", false), ("PUT", true), ("PUT", true), ("DELETE", false)] {
      reply = meg.call(method, "/agents/ann", "")
      expect reply.status() == 200 and reply.body == "\{\"name\":\"ann\",\"is_agent\":{is_agent}}"
      expect stored_rows("agents").size == if is_agent { 1 } else { 0 }
    }
  })
}

test "a name finds the member that it would at login" {
  with_server(() => {
    meg = manager()
    for name in ["Ann", "Émile", "bo b", "cy@example.com", "d%41"] {
      _ = anonymous().post("/join", login_body(name))
    }

    for (name, found) in [
      ("ANN", "Ann"),
      (" ann ", "Ann"),
      ("éMILE", "Émile"),
      ("Bo B", "bo b"),
      ("CY@example.com", "cy@example.com"),
      ("d%41", "d%41"),
    ] {
      expect anonymous().post("/login", login_body(name)).text_at("name") == found
      expect meg.put("/agents/{name.percent_encode()}", "").text_at("name") == found
    }

    for name in ["nobody", "dA", "an", " ", "a".repeat(4_000)] {
      for method in ["PUT", "DELETE"] {
        expect meg.call(method, "/agents/{name.percent_encode()}", "").status() == 404
      }
    }
  })
}

fn login_body(name: Str) -> Text {
  json.object().put("name", name).put("password", "a long password").finish()
}

test "anyone but a manager is refused, whether or not the name exists" {
  with_server(() => {
    (ann, rex, method) = (sign_up("ann"), new_agent("rex"), each("PUT", "DELETE"))
    for member in [ann, rex] {
      refused = member.call(method, "/agents/nobody", "")
      expect refused.status() == 403
      for name in ["ann", "rex"] {
        expect member.call(method, "/agents/{name}", "").body == refused.body
      }
    }

    expect anonymous().call(method, "/agents/ann", "").status() == 401
    expect stored_rows("agents").size == 1
  })
}

fn is_manager(member: TestClient) -> Bool { member.put("/agents/olga", "").status() == 200 }

test "the settings never make a manager of someone who had already joined" {
  with_server(() => {
    olga = sign_up("olga")
    start(["ADMIN_NAME={each("olga", "OLGA")}", "ADMIN_PASSWORD=olga password"])
    expect not is_manager(olga) and not is_manager(log_in("olga")) and is_manager(manager())
  })
}

test "the service starts without a manager, and can be given one later" {
  scenarios.run(main.main, () => {
    expect not is_manager(sign_up("olga"))
    start(["ADMIN_NAME=meg", "ADMIN_PASSWORD=meg password"])
    expect is_manager(manager())
  })
}
