// Runs the built server at its limits: the most homes in the longest tour, each with the most
// visiting hours, and then as many such tours as one agent may have. It revises one of them until
// it has named 30 homes, at several speeds. Then it kills the server, and checks that an accepted
// showing is still there.
import exec
import json { Json }
import time
import web
import ./harness { Saved, new_agent, open_requests, sign_in, start, stop }

data Stop is Json { home: Text, status: Text, start: Text }
data Tour is Json { id: Text, speed_kph: Int, stops: List<Stop> }

data Place is Json { latitude: F64, longitude: F64 }
data Hours is Json { days: List<Text>, from: Text, to: Text }
data Terms is Json { notice_minutes: Int, time_zone: Text, hours: List<Hours>, is_private: Bool }
data NewHome is Json { address: Text, place: Place, terms: Terms }
data Wish is Json { home: Text, minutes: Int }
data NewTour is Json { buyer: Text, start: Text, end: Text, homes: List<Wish>, is_private: Bool }

data Revision is Json { homes: List<Wish>?, speed_kph: Int }

fn clock(minutes: Int) -> Text { "{(minutes / 60).zero_pad(2)}:{(minutes % 60).zero_pad(2)}" }

fn new_home(number: Int) -> NewHome {
  days: List<Text> = ["mon", "tue", "wed", "thu", "fri", "sat", "sun"]
  hours = List.filled_by(50, i => Hours {
    days,
    from: clock(i * 28 + number),
    to: clock(i * 28 + number + 15),
  })

  NewHome {
    address: "a".repeat(500),
    place: Place {
      latitude: 40.0 + F64(number * 7 % 10) / 100.0,
      longitude: -75.0 + F64(number) / 100.0,
    },
    terms: Terms { notice_minutes: 60, time_zone: "America/New_York", hours, is_private: false },
  }
}

fn list_ten_homes(occupant: web.Client) -> List<Wish> {
  List.filled_by(10, number => Wish {
    home: occupant.post_json<Saved>("/homes", json.encode(new_home(number))).id,
    minutes: 5,
  })
}

fn send(agent: web.Client, id: Str, revision: Revision) {
  body = json.encode(revision)
  _ = agent.request("/tours/{id}", web.Request { method: "PATCH", body: :json(body) })
  if agent.get_json<Tour>("/tours/{id}").speed_kph != revision.speed_kph {
    panic("the speed wasn't saved")
  }
}

// Gives the tour these homes at the slowest speed, and then speeds it up. After that, it takes one
// of them off and retries it.
fn revise(agent: web.Client, id: Str, homes: List<Wish>) {
  send(agent, id, Revision { homes, speed_kph: 1 })
  for speed_kph in [10, 120] { send(agent, id, Revision { homes: none, speed_kph }) }
  _ = agent.request("/tours/{id}/stops/{homes[0].home}", web.Request { method: "DELETE" })
  tour = agent.post_json<Tour>("/tours/{id}/stops/{homes[0].home}/retry", json.object().finish())
  if tour.stops.size != 10 { panic("a home is missing") }
}

fn main() {
  var server = start()
  (olga, ann) = (sign_in("join", "olga"), new_agent("ann"))
  homes = list_ten_homes(olga)
  begins = (Clock.now() + 72h).round_down(1h)
  wanted = NewTour {
    buyer: "b".repeat(500),
    start: time.format(begins),
    end: time.format(begins + 24h),
    homes,
    is_private: false,
  }

  id = ann.post_json<Tour>("/tours", json.encode(wanted)).id
  for _ in homes {
    request = open_requests(olga)[0].id
    _ = olga.post_json<Saved>("/inbox/{request}/accept", json.object().finish())
  }

  send(ann, id, Revision { homes: none, speed_kph: 120 })
  confirmed = ann.get_json<Tour>("/tours/{id}")
  if confirmed.stops.count(it => it.status == "accepted") != 10 { panic("a home is missing") }
  var last = copy confirmed
  for _ in 1..1_000 {
    last = ann.post_json<Tour>("/tours", json.encode(wanted))
    if last.stops.size != 10 { panic("a home is missing") }
  }

  for list in [list_ten_homes(olga), list_ten_homes(olga), homes] { revise(ann, last.id, list) }

  _ = exec.stop(server, :kill, 0s)
  server = start()
  if ann.get_json<Tour>("/tours/{id}") != confirmed { panic("the confirmed tour has changed") }
  stop(server)
}
