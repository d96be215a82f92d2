// Adding and replacing a manager.
import server/scenarios { anonymous, as_user, power_loss, run_command, start }
import ./bodies { tour_body }
import ./main
import ./scenes {
  before_reach, is_manager, list_home, log_in, manager, new_agent, sign_up, with_old_data,
  with_server,
}

with scenarios

fn restart_with(name: Str) {
  start(["ADMIN_NAME={name}", "ADMIN_PASSWORD={name} password"])
}

test "the service starts without a manager, and can be given one later" {
  scenarios.run(main.main, () => {
    expect not is_manager(sign_up("olga"))
    start(["ADMIN_NAME=meg", "ADMIN_PASSWORD=meg password"])
    expect is_manager(manager())
  })
}

test "the settings never make a manager of someone who had already joined" {
  with_server(() => {
    olga = sign_up("olga")
    start(["ADMIN_NAME={each("olga", "OLGA")}", "ADMIN_PASSWORD=olga password"])
    expect not is_manager(olga) and not is_manager(log_in("olga")) and is_manager(manager())
  })
}

test "the first start fails if its manager can't be added, and the next can add them" {
  scenarios.run(main.main, autostart: false, scene: () => {
    expect run_command("DATA=data ADMIN_NAME=meg ADMIN_PASSWORD=x").exit_code != 0
    restart_with("meg")
    _ = sign_up("olga")
    expect is_manager(manager())
  })
}

test "a start that adds a manager makes an ordinary member of the last one, for good" {
  with_server(() => {
    (meg, ann, olga) = (manager(), new_agent("ann"), sign_up("olga"))
    retrying = meg.with_header("idempotency-key", "k")
    expect retrying.put("/agents/ann", "").status() == 200

    restart_with("max")
    max = log_in("max")
    expect not is_manager(meg) and not is_manager(log_in("meg")) and is_manager(max)
    expect retrying.put("/agents/ann", "").status() == 403
    expect meg.get("/inbox").status() == 200

    // Ann is still an agent, until Max says otherwise.
    body = tour_body([list_home(olga, "elm")])
    expect meg.delete("/agents/ann").status() == 403 and ann.post("/tours", body).status() == 201
    expect max.delete("/agents/ann").status() == 200 and ann.post("/tours", body).status() == 403

    for name in ["meg", "ann", ""] {
      restart_with(name)
      expect is_manager(max) and not is_manager(meg) and not is_manager(ann)
    }
  })
}

test "two managers from before they were replaced both stay, until a start adds another" {
  with_old_data(before_reach, () => {
    (meg, max) = (manager(), log_in("max"))
    restart_with(each("meg", "max"))
    expect is_manager(meg) and is_manager(max)
    restart_with("mo")
    expect not is_manager(meg) and not is_manager(max) and is_manager(log_in("mo"))
  })
}

type Name = meg | max | mo | ann

// A start adds nobody without a password that can be used, or under a name that's taken.
type Event = started(Name) | started_with_a_bad_password(Name) | joined(Name) | lost_power
type Events = List<Event> where it.size <= 8

test "after any starts, the only manager is the last one who was added" (events: Events) {
  with_server(() => {
    _ = sign_up("olga")
    var members = Map.of_pairs([(Name.meg, manager())]), newest = Name.meg
    for event in events {
      match event {
        :started(who) => {
          restart_with(who.name)
          if not members.has(who) { (members[who], newest) = (log_in(who.name), who) }
        }
        :started_with_a_bad_password(who) => start(["ADMIN_NAME={who.name}", "ADMIN_PASSWORD=x"])
        :joined(who) => if not members.has(who) { members[who] = sign_up(who.name) }
        :lost_power => {
          power_loss()
          start([])
        }
      }

      for who, member in members { expect is_manager(member) == (who == newest) }
    }
  })
}

test "whatever fails as a manager is replaced, there's just one afterwards" {
  with_server(() => {
    (meg, _) = (manager(), sign_up("olga"))
    simulate(() => restart_with("max"))
    power_loss()
    start(["ADMIN_NAME="])
    reply = anonymous().post("/login", "name=max&password=max+password", :form)
    expect is_manager(meg) == (reply.status() != 200)
    if reply.status() == 200 { expect is_manager(as_user("max").with_login(reply)) }
  })
}
