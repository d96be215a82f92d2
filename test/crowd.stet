// Has 14 members fill their quotas with the largest tours, all waiting for one home. That's more
// than the store can write in one change. The home's occupant must still be able to change its
// terms and to decline, and the freed time must still go to a tour that's waiting.
import json { Json }
import tasks
import time
import web
import ./harness { Saved, new_agent, open_requests, sign_in, start, stop }

data Wish is Json { home: Text }
data NewTour is Json { buyer: Text, start: Text, end: Text, homes: List<Wish> }

const closed = `{"notice_minutes":0,"time_zone":"UTC","hours":[]}`
const open = """
  \{"notice_minutes":0,"time_zone":"UTC",
  "hours":[\{"days":["mon","tue","wed","thu","fri","sat","sun"],"from":"00:00","to":"00:00"}]}
  """

fn list_home(occupant: web.Client, terms: Str) -> Wish {
  body: Text = """
    \{"address":"{"a".repeat(500)}","place":\{"latitude":0,"longitude":0},"terms":{terms}}
    """
  reply = occupant.request("/homes", web.Request { method: "POST", body: :json(body) })
  Wish { home: json.decode<Saved>(reply.body).id }
}

fn main() {
  server = start()
  olga = sign_in("join", "olga")
  homes = List.filled_by(10, i => list_home(olga, if i == 0 { open } else { closed }))
  begins = (Clock.now() + 72h).round_down(1h)
  wanted = NewTour {
    buyer: "b".repeat(500),
    start: time.format(begins),
    end: time.format(begins + 30m),
    homes,
  }

  agents = List.filled_by(14, i => new_agent("agent{i}"))
  _ = tasks.map_index(agents.size, i => {
    for _ in 0..1_000 {
      _ = agents[i].post_json<Saved>("/tours", json.encode(wanted))
    }
  })

  _ = olga.request("/homes/{homes[0].home}/terms", web.Request { method: "PUT", body: :json(open) })
  [first] = open_requests(olga) else panic("the only time goes to one tour")
  _ = olga.post_json<Saved>("/inbox/{first.id}/decline", json.object().finish())

  deadline = Clock.monotonic() + 60s
  while open_requests(olga).is_empty() {
    if Clock.monotonic() > deadline { panic("no tour got the time") }
    _ = tasks.sleep(100ms)
  }

  stop(server)
}
