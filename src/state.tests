// These tests break each rule in `State.rules` on purpose. The routes never do, so nothing else
// would notice if a rule were weakened or removed.
import json
import server/private_rows { Private }
import ./driving { Place }
import ./homes { Home }
import ./showings { Status, Visit }
import ./slots
import ./terms { Hours, Terms }
import ./tours { Reason, Stop, Tour }

fn home_of(occupant: Str) -> Home {
  // Minute 0 is on a Thursday.
  hours = json.decode<Hours>(`{"days":["thu"],"from":"01:00","to":"03:00"}`)
  terms = Terms { notice_minutes: 0, time_zone: "UTC", hours: [hours] }
  Home { occupant, address: "elm St", place: Place { latitude: 0.0, longitude: 0.0 }, terms }
}

fn tour_of(agent: Str) -> Tour {
  Tour {
    agent,
    agent_name: agent,
    buyer: Private<Text>(agent, "Bea"),
    window: slots.starting_at(0, 240),
    speed: 30,
    is_private: true,
    stops: [],
    review_at: Moment.epoch(),
  }
}

// Returns whether the rules let `user_id` make this edit, in a State where Olga has a home and Ann
// is an agent with a tour.
fn is_allowed(user_id: Str, make_edit: fn(edit State)) -> Bool {
  is_allowed_in(elm_and_tour(), user_id, Moment.epoch(), make_edit)
}

fn elm_and_tour() -> State {
  var state = State {}
  state.homes.insert("elm", home_of("olga"))
  state.agents.put("ann", ())
  state.tours.insert("t1", Tour { ..tour_of("ann"), stops: [elm_stop] })
  state
}

const elm_stop = Stop { home: "elm", address: "elm St", minutes: 30 }

fn leave_out_elm(edit state: State) {
  _ = state.tours.update("t1", tour => tour.stops[0].left_out = :removed)
}

fn is_allowed_in(before: State, user_id: Str, now: Moment, make_edit: fn(edit State)) -> Bool {
  refusal_in(before, user_id, now, make_edit) is none
}

// The broken rule's message, or its name if it has none.
fn refusal_in(before: State, user_id: Str, now: Moment, make_edit: fn(edit State)) -> Text? {
  var after = copy before, tx = saved_state.fake_tx(user_id, now)
  make_edit(edit after)
  saved_state.run_rules(before, after, edit tx)
  tx.broken_rule.map(rule => "{rule.text()}")
}

fn may_edit_home(user_id: Str, change: fn(edit Home)) -> Bool {
  is_allowed(user_id, state => _ = state.homes.update("elm", change))
}

fn may_edit_tour(change: fn(edit Tour)) -> Bool {
  is_allowed("ann", state => _ = state.tours.update("t1", change))
}

test "only a manager decides who is an agent" {
  var before = State {}
  before.agents.put("ann", ())
  var after = copy before
  if each(true, false) { after.agents.put("rex", ()) } else { after.agents.remove("ann") }
  (user, role) = each(("meg", 1), ("ann", 0), ("rex", 0), ("", 0))
  var tx = saved_state.fake_tx(user, Moment.epoch(), role)
  saved_state.run_rules(before, after, edit tx)
  expect (tx.broken_rule is none) == (user == "meg")
}

test "only an agent starts a tour or asks for a move, and only for themselves" {
  var before = elm_and_tour()
  before.book.plan("s1", showings.visit("t1", "elm", 100), 30)
  before.book.accept("s1")
  before.agents.put("rex", ())
  (user, is_approved, now) = (each("ann", "rex", "olga", ""), each(true, false), Moment.epoch())
  if not is_approved { before.agents.remove("ann") }
  may = user == "ann" and is_approved
  expect is_allowed_in(before, user, now, state => state.tours.insert("t2", tour_of("ann"))) == may
  expect is_allowed_in(before, user, now, state => {
    state.book.ask_to_move("s1", "s2", showings.visit("t1", "elm", 140), 30, now)
  }) == may
}

test "only its occupant can list or change a home" {
  expect may_edit_home("olga", home => home.terms.notice_minutes = 60)
  expect not may_edit_home("ann", home => home.terms.notice_minutes = 60)
  expect not is_allowed("ann", state => state.homes.remove("elm"))
  expect not is_allowed("ann", state => state.homes.put("elm", home_of("ann")))
  expect not is_allowed("ann", state => state.homes.put("oak", home_of("olga")))
}

test "a home is never removed, and only its terms change" {
  expect not is_allowed("olga", state => state.homes.remove("elm"))
  expect not may_edit_home("olga", home => home.address = "oak St")
  expect not may_edit_home("olga", home => home.place.latitude = 1.0)
}

test "a tour keeps its agent, buyer and privacy" {
  expect may_edit_tour(tour => tour.review_at += 1h)
  expect not may_edit_tour(tour => tour.agent = "rex")
  expect not may_edit_tour(tour => tour.buyer = Private<Text>("ann", "Cy"))
  expect not may_edit_tour(tour => tour.is_private = false)
}

type Revision = window | speed | length | home | list | brought_back | suggestion_forgotten

test "only its own agent revises a tour or retries a home, and only while approved" {
  var before = elm_and_tour()
  before.agents.put("rex", ())
  _ = before.tours.update("t1", tour => {
    tour.stops[0] = Stop { ..elm_stop, left_out: :removed, suggested: 300 }
  })

  (user, is_approved) = (each("ann", "rex", "olga", ""), each(true, false))
  if not is_approved { before.agents.remove("ann") }
  revision = each(Revision.all)
  expect is_allowed_in(before, user, Moment.epoch(), state => {
    _ = state.tours.update("t1", tour => match revision {
      :window => tour.window = slots.starting_at(0, 30)
      :speed => tour.speed = 5
      :length => tour.stops[0].minutes = 15
      :home => (tour.dropped, tour.stops[0].home) = (copy tour.stops, "oak")
      :list => tour.stops.push(Stop { ..elm_stop, home: "oak", left_out: :no_room })
      :brought_back => tour.stops[0].left_out = :no_room
      :suggestion_forgotten => tour.stops[0].suggested = none
    })
  }) == (user == "ann" and is_approved)
}

test "a tour's times are in its window, and have its stops' lengths" {
  var before = elm_and_tour()
  before.book.plan("s1", showings.visit("t1", "elm", 100), 30)
  before.book.accept("s1")
  (start, end, minutes) = (each(100, 101), each(129, 130), each(29, 30, 31))
  expect is_allowed_in(before, "ann", Moment.epoch(), state => {
    _ = state.tours.update("t1", tour => {
      (tour.window, tour.stops[0].minutes) = (slots.Slot { start, end }, minutes)
    })
  }) == ((start, end, minutes) == (100, 130, 30))
}

test "a tour never forgets a home, a decline or how often it has asked" {
  var before = elm_and_tour()
  elm = Stop { ..elm_stop, left_out: :declined, moves_asked: 2 }
  _ = before.tours.update("t1", tour => (tour.stops, tour.old_requests) = ([elm], ["elm"]))
  (dropped, stops, old_requests, is_kept): (List<Stop>, List<Stop>, List<Text>, Bool) = each(
    ([elm], [], ["elm", "elm"], true),
    ([], [], ["elm"], false),
    ([elm], [], [], false),
    ([Stop { ..elm, moves_asked: 1 }], [], ["elm"], false),
    ([], [Stop { ..elm, left_out: :no_room }], ["elm"], false),
    ([elm], [Stop { ..elm, left_out: :no_room }], ["elm"], false),
  )

  expect is_allowed_in(before, "ann", Moment.epoch(), state => {
    _ = state.tours.update("t1", tour => {
      (tour.dropped, tour.stops, tour.old_requests) = (dropped, stops, old_requests)
    })
  }) == is_kept
}

test "a showing that's declined is noted on its tour" {
  var before = elm_and_tour()
  before.book.plan("s1", showings.visit("t1", "elm", 100), 30)
  before.book.ask("s1", Moment.epoch())
  reason = each(Reason.declined, :removed)
  expect is_allowed_in(before, "olga", Moment.epoch(), state => {
    state.book.end("s1", :declined)
    _ = state.tours.update("t1", tour => tour.stops[0].left_out = reason)
  }) == (reason is :declined)
}

test "an accepted showing that ends is noted on its tour for good" {
  var before = elm_and_tour()
  before.book.plan("s1", showings.visit("t1", "elm", 100), 30)
  before.book.accept("s1")
  _ = before.tours.update("t1", tour => tour.ended_approvals = ["oak"])
  noted: List<Text> = each(["oak", "elm"], ["oak"], ["elm"])
  expect is_allowed_in(before, "ann", Moment.epoch(), state => {
    state.book.end("s1", :withdrawn)
    leave_out_elm(edit state)
    _ = state.tours.update("t1", tour => tour.ended_approvals = noted)
  }) == (noted.size == 2)
}

test "a new time leaves time to drive from a home where a showing is or was accepted" {
  var before = elm_and_tour()
  place = Place { latitude: 0.08, longitude: 0.0 }  // a drive of 23 minutes
  before.homes.insert("oak", Home { ..home_of("olga"), place })
  if each(true, false) {
    _ = before.tours.update("t1", tour => tour.stops.push(Stop { ..elm_stop, home: "oak" }))
    before.book.plan("s1", Visit { ..showings.visit("t1", "oak", 0), place }, 30)
    before.book.accept("s1")
  } else {
    _ = before.tours.update("t1", tour => tour.ended_approvals = ["oak"])
  }

  before.book.plan("s2", showings.visit("t1", "elm", 100), 30)
  (now, is_booked) = (slots.moment(77) + each(0ms, 1ms), each(true, false))
  expect is_allowed_in(before, "olga", now, state => {
    state.book.ask("s2", now)
    if is_booked { state.book.accept("s2") }
  }) == (now == slots.moment(77))
}

test "a member lists at most 1,000 homes" {
  expect is_allowed("olga", state => for i in 1..1_000 { state.homes.put("{i}", home_of("olga")) })
  expect refusal_in(elm_and_tour(), "olga", Moment.epoch(), state => {
    for i in 1..1_001 { state.homes.put("{i}", home_of("olga")) }
  }) == "You have too many homes."
}

// Ann already has the first.
fn add_tours(edit state: State, count: Int) {
  for i in 2..=count { state.tours.put("t{i}", tour_of("ann")) }
}

test "a member has at most 1,000 tours" {
  expect is_allowed("ann", state => add_tours(edit state, 1_000))
  expect refusal_in(elm_and_tour(), "ann", Moment.epoch(), state => add_tours(edit state, 1_001))
    == "You have too many tours."
}

test "only the occupant accepts a showing" {
  user = each("olga", "ann", "")
  expect is_allowed(user, state => {
    state.book.plan("s1", showings.visit("t1", "elm", 100), 30)
    state.book.accept("s1")
  }) == (user == "olga")
}

fn may_plan(visit: Visit) -> Bool { is_allowed("ann", state => state.book.plan("s1", visit, 30)) }

test "a new showing has the facts of its home and its tour" {
  visit = showings.visit("t1", "elm", 100)
  expect may_plan(visit)
  expect not may_plan(
    each(
      Visit { ..visit, home: "nowhere" },
      Visit { ..visit, occupant: "pia" },
      Visit { ..visit, address: "oak St" },
      Visit { ..visit, place: Place { latitude: 1.0, longitude: 0.0 } },
      Visit { ..visit, tour: "nobody's" },
      Visit { ..visit, agent: "rex" },
    )
  )
}

test "a new showing is private unless both its home and its tour say otherwise" {
  (in_home, in_tour, in_showing) = (each(true, false), each(true, false), each(true, false))
  var before = elm_and_tour()
  _ = before.homes.update("elm", home => home.terms.is_private = in_home)
  expect is_allowed_in(before, "ann", Moment.epoch(), state => {
    state.tours.insert("t2", Tour { ..tour_of("ann"), is_private: in_tour, stops: [elm_stop] })
    state.book.plan("s1", Visit { ..showings.visit("t2", "elm", 100), is_private: in_showing }, 30)
  }) == (in_showing == (in_home or in_tour))
}

test "only its parties end an accepted showing, and only until it begins" {
  var before = elm_and_tour()
  before.book.plan("s1", showings.visit("t1", "elm", 100), 30)
  before.book.accept("s1")
  (user, ending, minute) =
    (each("olga", "ann", ""), each(Status.declined, :withdrawn), each(99, 100))
  is_party = user == if ending is :declined { "olga" } else { "ann" }
  expect is_allowed_in(before, user, slots.moment(minute), state => {
    state.book.end("s1", ending)
    _ = state.tours.update("t1", tour => {
      tour.stops[0].left_out = if ending is :declined { :declined } else { :removed }
      tour.ended_approvals = ["elm"]
    })
  }) == (is_party and minute < 100)
}

// Whether Olga may be asked at minute `now` for a planned showing, once `prepare` has run.
fn may_ask(start: Int, now: Int, prepare: fn(edit Home, edit Tour)) -> Bool {
  var before = State {}, home = home_of("olga"), tour = Tour { ..tour_of("ann"), stops: [elm_stop] }
  prepare(edit home, edit tour)
  before.homes.insert("elm", home)
  before.tours.insert("t1", tour)
  before.book.plan("s1", showings.visit("t1", "elm", start), 30)
  is_allowed_in(before, "", slots.moment(now), state => state.book.ask("s1", slots.moment(now)))
}

test "an occupant is asked with notice, for a time in their hours or one that they suggested" {
  expect may_ask(each(60, 150), 45, (_, _) => {})
  expect not may_ask(each(59, 151), 0, (_, _) => {})
  expect not may_ask(60, 46, (_, _) => {})
  expect may_ask(100, 0, (home, _) => home.terms.notice_minutes = 100)
  expect not may_ask(100, 0, (home, _) => home.terms.notice_minutes = 101)
  expect may_ask(210, 0, (_, tour) => tour.stops[0].suggested = 210)
  expect not may_ask(211, 0, (_, tour) => tour.stops[0].suggested = 211)
}

test "a time that was suggested needs 15 minutes' notice, and no other time does for that" {
  (start, now, is_for_move) = (each(100, 101), each(85, 86), each(true, false))
  expect may_ask(100, now, (home, tour) => {
    home.terms.notice_minutes = 60
    if is_for_move { tour.stops[0].suggested_move = start } else { tour.stops[0].suggested = start }
  }) == ((start, now) == (100, 85))
}

test "a tour asks for a home at most 20 times" {
  var before = elm_and_tour()
  (earlier, now) = (each(19, 20), Moment.epoch())
  for i in 0..earlier {
    before.book.plan("{i}", showings.visit("t1", "elm", 60), 30)
    before.book.ask("{i}", now)
    before.book.end("{i}", if i % 2 == 0 { :withdrawn } else { :countered })
  }

  old_home = each("elm", "oak")
  _ = before.tours.update("t1", tour => tour.old_requests = [old_home])
  before.book.plan("next", showings.visit("t1", "elm", 100), 30)
  expect is_allowed_in(before, "", now, state => state.book.ask("next", now))
    == (earlier == 19 and old_home != "elm")
}

test "a time that was turned down is only asked for if it's suggested" {
  var before = elm_and_tour()
  (start, is_suggested, now) = (each(70, 71, 100, 129, 130), each(true, false), Moment.epoch())
  before.book.plan("s1", showings.visit("t1", "elm", 100), 30)
  before.book.ask("s1", now)
  before.book.end("s1", :countered)
  before.book.plan("s2", showings.visit("t1", "elm", start), 30)
  if is_suggested {
    _ = before.tours.update("t1", tour => tour.stops[0].suggested = start)
  }

  expect is_allowed_in(before, "", now, state => state.book.ask("s2", now))
    == (is_suggested or start is 70 | 130)
}

test "a request has the privacy that's asked for when it's sent" {
  expect may_ask(100, 0, (_, tour) => tour.is_private = false)
  expect not may_ask(
    100,
    0,
    (home, tour) => (home.terms.is_private, tour.is_private) = (false, false),
  )
}

test "a tour holds one time for each of its stops, and one more while it asks to move" {
  var planned = elm_and_tour()
  planned.book.plan("s1", showings.visit("t1", "elm", 100), 30)
  var accepted = copy planned
  accepted.book.accept("s1")
  (later, now) = (showings.visit("t1", "elm", 140), Moment.epoch())

  expect not is_allowed_in(planned, "ann", now, state => state.book.plan("s2", later, 30))
  expect not is_allowed_in(planned, "ann", now, state => state.book.end("s1", :withdrawn))
  expect not is_allowed_in(planned, "ann", now, leave_out_elm)
  expect not is_allowed_in(planned, "", now, state => state.tours.remove("t1"))
  expect not is_allowed_in(
    planned,
    "ann",
    now,
    state => state.book.ask_to_move("s1", "s2", later, 30, now),
  )
  expect is_allowed_in(accepted, "", now, state => state.tours.remove("t1"))
  expect is_allowed_in(
    accepted,
    "ann",
    now,
    state => state.book.ask_to_move("s1", "s2", later, 30, now),
  )
  expect not is_allowed_in(accepted, "ann", now, state => {
    for id in ["s2", "s3"] { state.book.ask_to_move("s1", id, later, 30, now) }
  })
}
