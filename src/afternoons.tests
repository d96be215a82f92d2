// Plays random afternoons through the real server, with rival agents after the same few homes.
// After each step it checks the rules in NOTES.md against what everyone is shown. The checks use
// their own arithmetic, and none of the server's. They also work out each reply's verdict, so a
// server can't pass by refusing what it should allow.
import json { Json }
import random
import time { Timestamp }
import server/scenarios { Reply, TestClient, checkpoint, move_clock, wait }
import ./bodies { start_at, terms_body }
import ./inbox { ShownRequest }
import ./itinerary { Itinerary, Visited }
import ./paging { Page }
import ./scenes { list_home, manager, new_agent, set_clock, sign_up, with_server }
import ./tours { Reason }

with scenarios

// Times are minutes from midnight on the day of the tours.
fn minute(at: Timestamp) -> Int { (at.moment().seconds() - 1_803_945_600).floor_div(60) }

fn clock(minutes: Int) -> Text { "{(minutes / 60).zero_pad(2)}:{(minutes % 60).zero_pad(2)}" }

// The first whole minute that's still to come.
fn now() -> Int { (checkpoint().at - 1_803_945_600_000).ceil_div(60_000) }

expect minute(Timestamp.parse("2027-03-02T13:05:00Z")) == 785

data Listed {
  id: Text,
  occupant: TestClient,
  step: Int,
  from: Int,
  to: Int,
  notice: Int,
  is_private: Bool,
}

data Wish is Json { home: Text, minutes: Int }

data Booked {
  id: Text,
  agent: TestClient,
  from: Int,
  to: Int,
  speed: Int,
  is_private: Bool,
  wishes: List<Wish>,
}

fn Booked.minutes_at(self, home: Str) -> Int {
  @wishes.first_where(it => it.home == home)?.minutes else panic("no such stop")
}

// A time that a tour has at a home, as its agent sees it.
data Held { tour: Text, home: Text, start: Int, end: Int, is_private: Bool }

fn Booked.covers(self, held: Held) -> Bool { @from <= held.start and held.end <= @to }

fn Listed.is_open_for(self, held: Held) -> Bool { @from <= held.start and held.end <= @to }

const agent_names: List<Text> = ["ann", "rex", "sue"]
const lengths = [5, 12, 20, 30, 47, 90]
const speeds = [7, 18, 30, 55, 120]

type World {
  rng: random.Rng,
  agents: List<TestClient>,
  revoked: Set<Text> = Set(),  // the names of those who aren't agents for now
  homes: List<Listed> = [],
  tours: List<Booked> = [],
  approved: Map<(Text, Text), Int> = Map(),   // the start, by tour and home
  suggested: Map<(Text, Text), Int> = Map(),  // likewise
  suggested_moves: Map<(Text, Text), Int> = Map(),
  declined: Set<(Text, Text)> = Set(),
  ever_approved: Set<(Text, Text)> = Set(),
  turned_down: List<Held> = [],
  held: List<Held> = [],          // as of the last check
  seen: Map<Text, Held> = Map(),  // each request, as it was sent
}

fn World.home(self, id: Str) -> Listed {
  @homes.first_where(it => it.id == id) else panic("no such home")
}

fn World.tour(self, id: Str) -> Booked {
  @tours.first_where(it => it.id == id) else panic("no such tour")
}

// The homes stand in a row, 4,993 meters apart.
fn World.drive(self, speed: Int, from: Str, to: Str) -> Int {
  meters = 4_993 * (@home(from).step - @home(to).step).abs()
  5 + (meters * 60).ceil_div(speed * 1_000)
}

// The minutes of notice that the home's occupant needs of this start.
fn World.notice_of(self, tour: Str, home: Listed, start: Int) -> Int {
  stop = (tour, home.id[..])
  is_suggested = @suggested.get(stop) == start or @suggested_moves.get(stop) == start
  if is_suggested { 15 } else { max(home.notice, 15) }
}

fn World.forget_suggestions(edit self, tour: Str, home: Str) {
  _ = (@suggested.swap_remove((tour, home)), @suggested_moves.swap_remove((tour, home)))
}

// The longest drive to the home from another where the tour has had a showing accepted.
fn World.longest_drive(self, tour: Str, home: Str) -> Int {
  others = @homes.filter(it => it.id != home and @ever_approved.has((tour, it.id)))
  others.map(it => @drive(@tour(tour).speed, it.id, home)).max() else 0
}

// Whether booking this home could put a better one's time out of reach.
fn World.endangers_a_better_home(self, shown: Itinerary, home: Str, rank: Int) -> Bool {
  shown.stops.any(it => {
    it.rank < rank
      and it.status is not :accepted
      and minute(it.start) < now() + @drive(shown.speed_kph, home, it.home)
  })
}

fn World.is_turned_down(self, wanted: Held) -> Bool {
  @turned_down.any(it => {
    (it.tour, it.home) == (wanted.tour, wanted.home)
      and max(it.start, wanted.start) < min(it.end, wanted.end)
  })
}

// The showing that this tour would be given, if it were arranged now.
fn World.showing(self, tour: Str, home: Str, start: Int) -> Held {
  Held {
    tour,
    home,
    start,
    end: start + @tour(tour).minutes_at(home),
    is_private: @tour(tour).is_private or @home(home).is_private,
  }
}

fn Booked.shown(self) -> Itinerary { json.decode<Itinerary>(@agent.get("/tours/{@id}").body) }

fn Listed.inbox(self) -> List<ShownRequest> {
  json.decode<Page<ShownRequest>>(@occupant.get("/inbox?limit=200").body).items
}

// Each tour has an agent of its own, so a request's agent says which tour it's for.
fn World.tour_of(self, request: ShownRequest) -> Text {
  @tours.first_where(it => it.agent.name == request.agent)?.id else panic("no such agent")
}

// A time in the tour, or just outside it.
fn World.any_time(edit self, id: Str) -> Int {
  tour = @tour(id)
  tour.from - 10 + @rng.below(tour.to - tour.from + 10)
}

fn World.add_home(edit self, take occupant: TestClient) {
  (step, from) = (@rng.below(5), 780 + 10 * @rng.below(15))
  (to, is_private) = (from + 30 + 10 * @rng.below(18), @rng.below(2) == 0)
  notice = [0, 60, 120, 29 * 60][@rng.below(4)]
  id = list_home(
    occupant,
    "{occupant.name} St",
    step,
    from: clock(from),
    to: clock(to),
    notice: notice,
    is_private: is_private,
  )
  @homes.push(Listed { id, occupant, step, from, to, notice, is_private })
}

fn World.add_tour(edit self) {
  agent = @agents.pop() else return
  var homes = @homes.map(it => it.id)
  @rng.shuffle(edit homes)
  homes.truncate(2 + @rng.below(homes.size - 1))
  wishes = homes.map(home => Wish { home, minutes: lengths[@rng.below(lengths.size)] })
  (from, to) = (740 + @rng.below(120), 900 + @rng.below(200))
  (speed, is_private) = (speeds[@rng.below(speeds.size)], @rng.below(3) == 0)
  body = json.object()
    .put("buyer", "Bea Buyer")
    .put("start", "2027-03-02T{clock(from)}:00Z")
    .put("end", "2027-03-02T{clock(to)}:00Z")
    .put("speed_kph", speed)
    .put("is_private", is_private)
    .put("homes", wishes)

  is_in_time = now() <= to
  reply = agent.post("/tours", body.finish())
  if @revoked.has(agent.name) {
    expect verdict(reply) == "not_agent"
    @agents.push(agent)
    return
  }

  expect reply.status() == if is_in_time { 201 } else { 400 }
  if is_in_time {
    @tours.push(Booked { id: reply.text_at("id"), agent, from, to, speed, is_private, wishes })
  }
}

// The error's code, or "ok".
fn verdict(reply: Reply) -> Text {
  if reply.status() == 200 { "ok" } else { reply.text_at("error") }
}

fn World.live_requests(self) -> List<ShownRequest> {
  @homes.flat_map(home => home.inbox()).filter(it => it.status is :requested | :accepted)
}

fn World.answer(edit self) {
  live = @live_requests()
  if live.is_empty() { return }
  request = live[@rng.below(live.size)]
  occupant = @home(request.home).occupant
  stop = (@tour_of(request), request.home)
  choice = @rng.below(10)
  if choice < 6 {
    status = occupant.post("/inbox/{request.id}/accept", "").status()
    expect status == if request.status is :requested { 200 } else { 409 }
    if status == 200 { @approved[stop] = minute(request.start) }
  } else if choice < 9 {
    @suggest(request)
  } else {
    status = occupant.post("/inbox/{request.id}/decline", "").status()
    expect status == if now() <= minute(request.start) { 200 } else { 409 }
    if status != 200 { return }
    if request.status is :requested and request.replaces is not none {
      @turned_down.push(@showing(stop.0, request.home, minute(request.start)))
    } else {
      _ = @approved.swap_remove(stop)
      @declined.add(stop)
    }
  }
}

fn World.is_taken(self, wanted: Held) -> Bool {
  @held.any(it => it.tour != wanted.tour and @conflict(wanted, it))
}

// Whether the showing leaves too little time for a stop of its own tour that won't give way.
fn World.is_crowded_out(self, wanted: Held, shown: Itinerary, stays: fn(Visited) -> Bool) -> Bool {
  firm = shown.stops.filter(stop => stop.status is :accepted or stays(stop)).map(it => it.home)
  @held.any(it => it.tour == wanted.tour and firm.has(it.home) and @conflict(wanted, it))
}

fn World.suggest(edit self, request: ShownRequest) {
  tour = copy @tour(@tour_of(request))
  (any_time, shown) = (@any_time(tour.id), tour.shown())

  // During a tour, aim at the times that are hard to reach.
  start = if now() > tour.from and @rng.below(2) == 0 { now() + @rng.below(60) } else { any_time }
  wanted = @showing(tour.id, request.home, start)
  expected = if request.status is not :requested {
    "not_open"
  } else if start == minute(request.start) {
    "same_time"
  } else if start < now() + 15 {
    "too_soon"
  } else if @is_taken(wanted) {
    "time_taken"
  } else {
    "ok"
  }

  reply = @home(request.home).occupant.post("/inbox/{request.id}/suggest", start_at(clock(start)))
  expect verdict(reply) == expected
  if expected != "ok" { return }

  @turned_down.push(@showing(tour.id, request.home, minute(request.start)))
  is_booked = reply.json_at("booked") != "null"
  rank = shown.stops.first_where(it => it.home == request.home)?.rank else panic("no such stop")
  is_new = @approved.get((tour.id, request.home)) != start
  if is_new and start < now() + @longest_drive(tour.id, request.home) {
    expect not is_booked
  } else if request.replaces is not none {
    expect is_booked == (tour.covers(wanted) and not @is_crowded_out(wanted, shown, _ => true))
  } else if tour.covers(wanted) and not @is_crowded_out(wanted, shown, it => it.rank < rank) {
    // A better home that was waiting may get the time first.
    expect is_booked
      or shown.left_out.any(it => it.rank < rank and not it.reason.is_final)
      or @endangers_a_better_home(shown, request.home, rank)
  }

  edit suggestions = if request.replaces is none { @suggested } else { @suggested_moves }
  suggestions[(tour.id, request.home)] = start
  if is_booked { @approved[(tour.id, request.home)] = start }
}

fn World.change_tour(edit self) {
  if @tours.is_empty() { return }
  tour = copy @tours[@rng.below(@tours.size)]
  shown = tour.shown()
  if shown.stops.is_empty() { return }
  stop = shown.stops[@rng.below(shown.stops.size)]
  match @rng.below(20) {
    0 => {
      expect verdict(tour.agent.post("/tours/{tour.id}/cancel", "")) == "ok"
      @approved.retain((at, start) => at.0 != tour.id or start < now())
      expect tour.shown().stops.all(has_begun)
    }
    1..=2 => {
      reply = tour.agent.delete("/tours/{tour.id}/stops/{stop.home}")
      expect verdict(reply) == if has_begun(stop) { "begun" } else { "ok" }
      if not has_begun(stop) { _ = @approved.swap_remove((tour.id, stop.home)) }
    }
    else => @ask_to_move(tour, shown, stop)
  }
}

fn has_begun(stop: Visited) -> Bool { stop.status is :accepted and minute(stop.start) < now() }

fn World.ask_to_move(edit self, tour: Booked, shown: Itinerary, stop: Visited) {
  // Most of a tour is outside any one home's hours, so aim at those, or at a suggestion.
  home = copy @home(stop.home)
  var start = home.from - 10 + @rng.below(home.to - home.from + 10)
  suggested = @suggested_moves.get((tour.id, home.id)) else @suggested.get((tour.id, home.id))
  if suggested is some(time) and @rng.below(3) == 0 { start = time }
  wanted = @showing(tour.id, home.id, start)
  is_allowed = tour.covers(wanted)
    and home.is_open_for(wanted)
    and start >= now() + @notice_of(tour.id, home, start)
  expected = if @revoked.has(tour.agent.name) {
    "not_agent"
  } else if stop.status is not :accepted or has_begun(stop) {
    "not_accepted"
  } else if start == minute(stop.start) {
    "same_time"
  } else if not is_allowed or @is_taken(wanted) {
    "unavailable"
  } else if @is_crowded_out(wanted, shown, _ => false) {
    "no_room"
  } else {
    "ok"
  }

  reply = tour.agent.post("/tours/{tour.id}/stops/{home.id}/move", start_at(clock(start)))
  expect verdict(reply) == expected
  if expected == "ok" {
    expect tour.shown().stops.any(it => it.home == home.id and it.moving_to.map(minute) == start)
  }
}

// What a revision or a retry gets, whatever it asks for.
fn World.refusal(self, tour: Booked) -> Text? {
  if @revoked.has(tour.agent.name) { return "not_agent" }
  if now() > tour.to { "tour_over" } else { none }
}

fn World.retry(edit self) {
  if @tours.is_empty() { return }
  tour = copy @tours[@rng.below(@tours.size)]
  shown = tour.shown()

  // Aim at the homes that are left out.
  homes = @homes.map(it => it.id) + shown.left_out.flat_map(it => List.filled(4, it.home))
  home = homes[@rng.below(homes.size)]
  expected = @refusal(tour)
    else if not tour.wishes.any(it => it.home == home) {
      "not_found"
    } else if shown.stops.any(it => it.home == home) {
      "on_tour"
    } else if @declined.has((tour.id, home)) {
      "closed"
    } else {
      "ok"
    }

  expect verdict(tour.agent.post("/tours/{tour.id}/stops/{home}/retry", "")) == expected
  if expected != "ok" { return }
  @forget_suggestions(tour.id, home)
  expect not tour.shown().left_out.any(it => it.home == home and it.reason.is_final)
}

// Returns a new list for the tour, and its JSON. Most of the homes stay, at their lengths.
fn World.new_list(edit self, tour: Booked) -> (List<Wish>, Text) {
  var homes = @homes.map(it => it.id), wishes = List<Wish>(), sent = List<Text>()
  @rng.shuffle(edit homes)
  for home in homes {
    kept = tour.wishes.first_where(it => it.home == home)
    if not wishes.is_empty() and @rng.below(if kept is none { 2 } else { 5 }) == 0 { continue }
    if @rng.below(4) == 0 {
      wish = Wish { home, minutes: lengths[@rng.below(lengths.size)] }
      sent.push(json.encode(wish))
      wishes.push(wish)
    } else {
      sent.push(json.object().put("home", home).finish())
      wishes.push(Wish { home, minutes: kept?.minutes else 30 })
    }
  }

  (wishes, "[{sent.join(",")}]")
}

fn World.revise(edit self) {
  if @tours.is_empty() { return }
  at = @rng.below(@tours.size)
  tour = copy @tours[at]
  var revised = copy tour, members = List<Text>()
  if @rng.below(3) == 0 {
    revised.from = 740 + @rng.below(120)
    members.push("\"start\":\"2027-03-02T{clock(revised.from)}:00Z\"")
  }

  if @rng.below(3) == 0 {
    revised.to = 820 + @rng.below(280)
    members.push("\"end\":\"2027-03-02T{clock(revised.to)}:00Z\"")
  }

  if @rng.below(3) > 0 {
    (wishes, sent) = @new_list(tour)
    revised.wishes = wishes
    members.push("\"homes\":{sent}")
  }

  if @rng.below(2) == 0 {
    revised.speed = speeds[@rng.below(speeds.size)]
    members.push("\"speed_kph\":{revised.speed}")
  }

  (shown, live) = (tour.shown(), @live_requests())
  accepted = shown.stops.filter(stop => stop.status is :accepted)
  lost = accepted.filter(stop => {
    (start, end) = (minute(stop.start), minute(stop.end))
    is_kept = revised.wishes.has(Wish { home: stop.home, minutes: end - start })
    not (is_kept and revised.from <= start and end <= revised.to)
  })

  expected = @refusal(tour)
    else if revised.to <= revised.from or revised.to < now() {
      "bad_window"
    } else if not lost.is_empty() or @is_too_slow(revised.speed, accepted) {
      "accepted_stop"
    } else {
      "ok"
    }

  reply = tour.agent.patch("/tours/{tour.id}", "\{{members.join(",")}}")
  expect verdict(reply) == expected
  if expected == "accepted_stop" { @check_advice(reply.text_at("message"), accepted, lost) }
  if expected != "ok" {
    expect tour.shown() == shown
    return
  }

  for wish in tour.wishes {
    if not revised.wishes.any(it => it.home == wish.home and it.minutes <= wish.minutes) {
      @forget_suggestions(tour.id, wish.home)
    }
  }

  @tours[at] = revised
  @check_revision(revised, shown)
  @check_kept_requests(revised, live)
}

fn World.is_too_slow(self, speed: Int, accepted: [Visited]) -> Bool {
  accepted.any(first => accepted.any(next => {
    minute(first.start) < minute(next.start)
      and minute(first.end) + @drive(speed, first.home, next.home) > minute(next.start)
  }))
}

// A refusal only advises what's needed and can be done. `lost` has the accepted showings that the
// new window or list wouldn't keep.
fn World.check_advice(self, message: Str, accepted: [Visited], lost: [Visited]) {
  expect message.contains("off the tour") == (not lost.is_empty() and not lost.any(has_begun))
  speed = message.words().filter_map(word => word.to_int()).first()
  expect (speed is not none) == lost.is_empty()
  if speed is some(slowest) {
    expect not @is_too_slow(slowest, accepted) and @is_too_slow(slowest - 1, accepted)
  }
}

// A stop that still has the time that was asked for has the very same request.
fn World.check_kept_requests(self, tour: Booked, before: [ShownRequest]) {
  for stop in tour.shown().stops {
    for request in before.filter(it => @tour_of(it) == tour.id) {
      if (request.home, request.start, request.end) == (stop.home, stop.start, stop.end) {
        expect @home(stop.home).inbox().has(request)
      }
    }
  }
}

// A home is out for good just if it was before, and a move is pending just if it was and still
// fits, beside the accepted showings and the moves of better homes.
fn World.check_revision(self, tour: Booked, before: Itinerary) {
  after = tour.shown()
  for wish in tour.wishes {
    expected: Reason? = if @declined.has((tour.id, wish.home)) {
      :declined
    } else {
      final_reason(before, wish.home)
    }

    expect final_reason(after, wish.home) == expected
  }

  var firm = after.stops
    .filter(it => it.status is :accepted)
    .map(it => @showing(tour.id, it.home, minute(it.start)))
  for stop in after.stops.sorted_by(it => it.rank) {
    asked = before.stops.first_where(it => it.home == stop.home)?.moving_to
    move = asked.map(start => @showing(tour.id, stop.home, minute(start)))
    if move is some(wanted) and tour.covers(wanted) and not firm.any(it => @conflict(wanted, it)) {
      expect stop.moving_to == asked
      firm.push(wanted)
    } else {
      expect stop.moving_to is none
    }
  }
}

fn final_reason(shown: Itinerary, home: Str) -> Reason? {
  shown.left_out.first_where(it => it.home == home and it.reason.is_final)?.reason
}

// A former agent's tours carry on, so this changes no plan.
fn World.change_approval(edit self) {
  name = agent_names[@rng.below(agent_names.size)]
  method = if @revoked.has(name) { "PUT" } else { "DELETE" }
  expect verdict(manager().call(method, "/agents/{name}", "")) == "ok"
  if @revoked.has(name) { _ = @revoked.swap_remove(name) } else { @revoked.add(name) }
}

fn World.change_terms(edit self) {
  (at, from) = (@rng.below(@homes.size), 780 + 10 * @rng.below(15))
  edit home = @homes[at]
  match @rng.below(4) {
    0 => (home.from, home.to) = (from, from + 90)
    1 => home.notice = [0, 60, 120, 29 * 60][@rng.below(4)]
    else => home.is_private = not home.is_private
  }

  body = terms_body(clock(home.from), clock(home.to), home.notice, home.is_private)
  expect home.occupant.put("/homes/{home.id}/terms", body).status() == 200
}

// A time keeps the privacy that its occupant was told of. Until then, it follows the home's terms.
fn World.times_of(self, tour: Booked, shown: Itinerary, live: [ShownRequest]) -> List<Held> {
  var held = List<Held>()
  for stop in shown.stops {
    for start in [some(stop.start), stop.moving_to].filter_map(it => it) {
      showing = @showing(tour.id, stop.home, minute(start))
      told = live.first_where(
        it => @tour_of(it) == tour.id and it.home == stop.home and it.start == start
      )
      expect (told is none) == (stop.status is :planned)
      held.push(Held { ..showing, is_private: told?.is_private else showing.is_private })
    }
  }

  held
}

// Rules 2 and 3.
fn World.conflict(self, a: Held, b: Held) -> Bool {
  gap = max(a.start, b.start) - min(a.end, b.end)
  if a.tour == b.tour {
    return a.home != b.home and gap < @drive(@tour(a.tour).speed, a.home, b.home)
  }

  a.home == b.home and (a.is_private or b.is_private) and gap < 0
}

// Each home is listed once, and the stops have the lengths and drives that the agent asked for.
fn World.check_itinerary(self, tour: Booked, shown: Itinerary) {
  ranked = shown.stops.map(it => (it.rank, it.home)) + shown.left_out.map(it => (it.rank, it.home))
  expect shown.speed_kph == tour.speed
  expect ranked.sorted() == List.filled_by(tour.wishes.size, i => (i + 1, tour.wishes[i].home))
  for i, stop in shown.stops {
    expect minute(stop.end) - minute(stop.start) == tour.minutes_at(stop.home)
    expect stop.drive_minutes
      == shown.stops.get(i - 1).map(it => @drive(shown.speed_kph, it.home, stop.home))
    if shown.stops.get(i - 1) is some(last) { expect minute(last.end) < minute(stop.start) }
  }
}

// Rule 6. No home that's left out would fit beside the accepted stops and the better ones. One
// that's called unavailable wouldn't fit even if it were the tour's only stop.
fn World.check_ranks(self, tour: Booked, shown: Itinerary, held: [Held]) {
  for out in shown.left_out {
    if out.reason is not :no_room | :unavailable { continue }
    home = @home(out.home)
    weaker =
      shown.stops.filter(it => it.rank > out.rank and it.status is not :accepted).map(it => it.home)
    firm =
      held.filter(it => it.tour != tour.id or (out.reason is :no_room and not weaker.has(it.home)))
    is_suggested = @suggested.has((tour.id, home.id))
    if out.reason is :no_room
        and is_suggested
        and @endangers_a_better_home(shown, home.id, out.rank) {
      continue
    }

    drive = if out.reason is :no_room { @longest_drive(tour.id, home.id) } else { 0 }
    for start in max(tour.from, now() + drive)..tour.to {
      if start < now() + @notice_of(tour.id, home, start) { continue }
      wanted = @showing(tour.id, home.id, start)
      is_possible = if @suggested.get((tour.id, home.id)) is some(only) {
        start == only
      } else {
        start % 5 == 0 and home.is_open_for(wanted) and not @is_turned_down(wanted)
      }

      if is_possible and tour.covers(wanted) { expect firm.any(it => @conflict(wanted, it)) }
    }
  }
}

// Rules 3, 4, 5, 7, 11, 12 and 13. `since` is when the step began.
fn World.check_inbox(edit self, home: Listed, held: [Held], since: Int) {
  text = home.occupant.get("/inbox?limit=200").body
  expect not text.contains("Bea") and not @tours.any(it => text.contains(it.id))
  expect not @homes.any(it => it.id != home.id and text.contains(it.id))

  for request in home.inbox() {
    expect request.agent_is_approved == not @revoked.has(request.agent)
    (tour, start) = (@tour_of(request), minute(request.start))
    told = Held {
      tour,
      home: home.id,
      start,
      end: minute(request.end),
      is_private: request.is_private,
    }

    if request.status is :requested | :accepted {
      expect held.has(told) and not @declined.has((tour, home.id))
    }

    if request.status is :requested and not @seen.has(request.id) {
      is_suggested = @suggested.get((tour, home.id)) == start
      expect start >= since + @notice_of(tour, home, start)
      expect start >= since + @longest_drive(tour, home.id) or request.replaces is not none
      expect home.is_open_for(told) or is_suggested
      expect not @is_turned_down(told) or is_suggested or request.replaces is not none
    }

    if not @seen.has(request.id) { @seen[request.id] = @showing(tour, home.id, start) }
    expect @seen.get(request.id) == told
  }
}

fn World.check(edit self, since: Int) {
  (shown, live) = (@tours.map(it => it.shown()), @live_requests())
  var held = List<Held>(), accepted = Map<(Text, Text), Int>()
  for i, tour in @tours {
    @check_itinerary(tour, shown[i])
    held.append(@times_of(tour, shown[i], live))
    for stop in shown[i].stops {
      if stop.status is :accepted { accepted[(tour.id, stop.home)] = minute(stop.start) }
      if stop.status is not :accepted { expect minute(stop.start) >= now() }
    }
  }

  expect accepted == @approved  // Rule 1.
  @ever_approved.extend(accepted.keys())
  for a in held {
    expect @tour(a.tour).covers(a) and not held.any(b => @conflict(a, b))
  }

  for i, tour in @tours { @check_ranks(tour, shown[i], held) }
  for home in copy @homes { @check_inbox(home, held, since) }
  @held = held
}

// With no time to begin at, it begins on the day before the tours.
fn play(seed: u32, begins: Str?) {
  with_server(() => {
    var world = World { rng: random.new(seed), agents: agent_names.map(name => new_agent(name)) }

    for name in ["olga", "pia", "quinn", "ravi", "tess"] { world.add_home(sign_up(name)) }
    if begins is some(time) { set_clock(time) }
    for step in 0..54 {
      if step > 0 and world.rng.below(20) == 0 { world.change_approval() }
      choice = if step == 0 { 0 } else { world.rng.below(31) }
      if choice >= 28 { move_clock(1m * [10, 31, 75][choice - 28]) }
      since = now()
      match choice {
        0..=2 => world.add_tour()
        3..=11 => world.answer()
        12..=15 => world.change_tour()
        16..=19 => world.change_terms()
        20..=24 => world.revise()
        25..=27 => world.retry()
        else => {}
      }

      wait(3s)  // for the jobs
      world.check(since)
    }
  })
}

test "the rules hold through random afternoons" (seed: u32) {
  set_time_limit(120s)

  // Half of the runs begin on the morning itself, and go on into the tours.
  play(seed, if seed % 2 == 0 { "10:30" } else { none })
}

test "the rules hold through random tours that are under way" (seed: u32) {
  set_time_limit(120s)
  play(seed, each("12:30", "13:00", "13:30"))
}
