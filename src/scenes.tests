// Steps that the scenario tests share. They run the real server on a simulated network, disk and
// clock, starting on Monday 2027-03-01 at 09:00 UTC. Tours are on the next afternoon.
import time
import server/scenarios {
  Reply, TestClient, anonymous, as_user, checkpoint, move_clock, stored_rows,
}
import ./bodies { Wish, home_body, revision_body, start_at, terms_body, timestamp, tour_body, wish }
import ./main

pub fn with_server(scene: fn()) {
  scenarios.run(main.main, settings: ["ADMIN_NAME=meg", "ADMIN_PASSWORD=meg password"], scene)
}

// Starts the server on the files that an earlier build left in its data folder.
pub fn with_old_data(files: [(Str, [u8])], settings: [Text] = [], scene: fn()) {
  scenarios.run(main.main, autostart: false, scene: () => {
    for (name, bytes) in files { scenarios.write_file("data/{name}", bytes) }
    scenarios.start(settings)
    scene()
  })
}

// The store as it was written before the drive to a new time counted. Ann had planned Olga's oak,
// Pia's elm and Quinn's ash from 13:00 to 15:00, and the first two were accepted. Meg and then Max
// had been added as managers.
pub const before_reach = embed "before_reach/"

pub fn sign_up(name: Str) -> TestClient {
  as_user(name).with_login(anonymous().post("/join", "name={name}&password={name}+password", :form))
}

pub fn log_in(name: Str) -> TestClient {
  as_user(name)
    .with_login(anonymous().post("/login", "name={name}&password={name}+password", :form))
}

pub fn manager() -> TestClient { log_in("meg") }

// Tries both of a manager's routes on Olga, who has to have joined, and is left as no agent.
pub fn is_manager(member: TestClient) -> Bool {
  replies = [member.put("/agents/olga", ""), member.delete("/agents/olga")]
  if replies.all(it => it.status() == 200) { return true }
  expect replies.all(it => it.status() == 403 and it.text_at("error") == "forbidden")
  false
}

// Signs up a member, and has the manager approve them.
pub fn new_agent(name: Str) -> TestClient {
  agent = sign_up(name)
  expect manager().put("/agents/{name}", "").status() == 200
  agent
}

// Returns the home's id. It's placed either by its latitude or by its step along a row of homes.
// Each step is a drive of 10 minutes, and parking takes 5 more.
pub fn list_home(
  occupant: TestClient,
  address: Str,
  step: Int = 0,
  latitude: F64 = 0.0,
  from: Str = "13:00",
  to: Str = "17:00",
  notice: Int = 0,
  is_private: Bool = true,
) -> Text {
  terms = terms_body(from, to, notice, is_private)
  occupant.post("/homes", home_body(address, terms, latitude, F64(step) * 0.0449)).text_at("id")
}

// A tour, and the member who acts on it. Each method that sends a change returns the reply, whether
// or not it's a refusal.
pub data TestTour { agent: TestClient, path: Text }

pub fn start_tour(
  agent: TestClient,
  homes: [Text],
  start: Str = "13:00",
  end: Str = "17:00",
  speed_kph: Int? = none,
  is_private: Bool = true,
) -> TestTour {
  body = tour_body(homes, start, end, speed_kph: speed_kph, is_private: is_private)
  created_tour(agent, agent.post("/tours", body))
}

pub fn created_tour(agent: TestClient, reply: Reply) -> TestTour {
  TestTour { agent, path: "/tours/{reply.text_at("id")}" }
}

// The agent's tour that starts last.
pub fn latest_tour(agent: TestClient) -> TestTour {
  TestTour { agent, path: "/tours/{agent.get("/tours").text_at("items.0.id")}" }
}

// The same tour, for another member to act on.
pub fn TestTour.by(self, member: TestClient) -> TestTour { TestTour { ..self, agent: member } }

pub fn TestTour.get(self) -> Reply { @agent.get(@path) }

pub fn TestTour.patch(self, body: Str) -> Reply { @agent.patch(@path, body) }

pub fn TestTour.revise(
  self,
  start: Str? = none,
  end: Str? = none,
  take homes: List<Wish>? = none,
  speed_kph: Int? = none,
) -> Reply {
  @patch(revision_body(start, end, homes, speed_kph))
}

// Sends a new list of homes, with no lengths.
pub fn TestTour.relist(self, homes: [Text]) -> Reply { @revise(homes: homes.map(it => wish(it))) }

pub fn TestTour.move(self, home: Str, time: Str) -> Reply {
  @agent.post("{@path}/stops/{home}/move", start_at(time))
}

pub fn TestTour.retry(self, home: Str) -> Reply { @agent.post("{@path}/stops/{home}/retry", "") }

pub fn TestTour.remove(self, home: Str) -> Reply { @agent.delete("{@path}/stops/{home}") }

pub fn TestTour.cancel(self) -> Reply { @agent.post("{@path}/cancel", "") }

// Sums up a tour, as in "elm 13:00 accepted, oak declined".
pub fn TestTour.plan(self) -> Text {
  shown = @get()
  var lines = List<Text>()
  for i in 0..shown.int_at("stops.size") {
    (address, start) = (shown.text_at("stops.{i}.address"), shown.text_at("stops.{i}.start"))
    lines.push("{address} {start[11..16]} {shown.text_at("stops.{i}.status")}")
  }

  for i in 0..shown.int_at("left_out.size") {
    lines.push("{shown.text_at("left_out.{i}.address")} {shown.text_at("left_out.{i}.reason")}")
  }

  lines.join(", ")
}

// Sums up an inbox in the same way, in alphabetical order.
pub fn inbox(occupant: TestClient) -> Text {
  shown = occupant.get("/inbox")
  lines = List.filled_by(shown.int_at("items.size"), i => {
    (address, start) = (shown.text_at("items.{i}.address"), shown.text_at("items.{i}.start"))
    "{address} {start[11..16]} {shown.text_at("items.{i}.status")}"
  })

  lines.sorted().join(", ")
}

// Returns the path of the occupant's only open request.
pub fn open_request(occupant: TestClient) -> Text {
  shown = occupant.get("/inbox?status=requested")
  expect shown.int_at("items.size") == 1
  "/inbox/{shown.text_at("items.0.id")}"
}

// Accepts or declines the occupant's only open request.
pub fn answer(occupant: TestClient, verb: Str) -> Reply {
  reply = occupant.post("{open_request(occupant)}/{verb}", "")
  expect reply.status() == 200
  reply
}

// Moves the clock on to just before this time on the day of the tours, so that it's the first whole
// minute that's still to come.
pub fn set_clock(to: Str) {
  minute = time.parse(timestamp(to)) else panic("that isn't a time of day")
  move_clock(minute - Moment.from_ms(checkpoint().at) - 30s)
}

// Answers the occupant's only open request with another time.
pub fn counter(occupant: TestClient, time: Str) -> Reply {
  occupant.post("{open_request(occupant)}/suggest", start_at(time))
}

pub fn expect_ok(reply: Reply) { expect reply.status() == 200 }

// Returns the status and the code, as in "409 closed", of a call that has to change nothing.
pub fn refusal(call: fn() -> Reply) -> Text {
  before = (stored_rows("tours"), stored_rows("book.rows"))
  reply = call()
  expect (stored_rows("tours"), stored_rows("book.rows")) == before
  "{reply.status()} {reply.text_at("error")}"
}
