// Replacing a manager.
import server/scenarios { TestClient, start }
import ./scenes {
  list_home, log_in, manager, new_agent, sign_up, tour_body, with_data_from_before_reach,
  with_server,
}

with scenarios

fn restart_with(name: Str) {
  start(["ADMIN_NAME={name}", "ADMIN_PASSWORD={name} password"])
}

// Tries both routes on Olga, and so leaves her as she was.
fn is_manager(member: TestClient) -> Bool {
  replies = [member.put("/agents/olga", ""), member.delete("/agents/olga")]
  if replies.all(it => it.status() == 200) { return true }
  expect replies.all(it => it.status() == 403 and it.text_at("error") == "forbidden")
  false
}

test "a start that adds a manager makes an ordinary member of the last one, for good" {
  with_server(() => {
    (meg, ann, olga) = (manager(), new_agent("ann"), sign_up("olga"))
    retrying = meg.with_header("idempotency-key", "k")
    expect retrying.put("/agents/ann", "").status() == 200

    restart_with("max")
    max = log_in("max")
    expect not is_manager(meg) and not is_manager(log_in("meg")) and is_manager(max)
    expect retrying.put("/agents/ann", "").status() == 403
    expect meg.get("/inbox").status() == 200

    // Ann is still an agent, until Max says otherwise.
    body = tour_body([list_home(olga, "elm")])
    expect meg.delete("/agents/ann").status() == 403 and ann.post("/tours", body).status() == 201
    expect max.delete("/agents/ann").status() == 200 and ann.post("/tours", body).status() == 403

    for name in ["meg", "ann", ""] {
      restart_with(name)
      expect is_manager(max) and not is_manager(meg) and not is_manager(ann)
    }
  })
}

test "two managers from before they were replaced both stay, until a start adds another" {
  with_data_from_before_reach(() => {
    (meg, max) = (manager(), log_in("max"))
    restart_with(each("meg", "max"))
    expect is_manager(meg) and is_manager(max)
    restart_with("mo")
    expect not is_manager(meg) and not is_manager(max) and is_manager(log_in("mo"))
  })
}
