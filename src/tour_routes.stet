// The routes with which agents arrange their tours.
import error
import json { Json }
import server/http { Created, Reply, Request, Response, SignedIn }
import server/private_rows { Private }
import server/verbs { Verbs }
import ./access { Agent }
import ./changes
import ./driving { Speed }
import ./ids
import ./itinerary { Itinerary }
import ./moves
import ./paging { Page, PageSize }
import ./planner
import ./revisions
import ./schedule
import ./slots { NewStart, Slot, WholeMinute }
import ./state { State, database }
import ./tours { ShowingMinutes, Stop, Tour }

pub fn add_routes(edit router: http.Router<Text>) {
  router.write("POST /tours", create)
  router.read("GET /tours", list)
  router.read("GET /tours/:id", show)
  router.write("POST /tours/:id/stops/:home/move", move_stop)
  router.write("POST /tours/:id/stops/:home/retry", retry_stop)
  router.write("DELETE /tours/:id/stops/:home", remove_stop)
  router.write("POST /tours/:id/cancel", cancel)
}

type BuyerName = Text where not it.is_blank() and it.size <= 500
data Wish { home: Text, minutes: ShowingMinutes = 30 }
type Wishes = List<Wish> where 1 <= it.size <= planner.max_homes, "must have 1 to 10 homes"

// `homes` are in order of rank, best first.
data NewTour is Json {
  buyer: BuyerName,
  start: WholeMinute,
  end: WholeMinute,
  homes: Wishes,
  speed_kph: Speed = 30,
  is_private: Bool = true,
}

fn NewTour.window(self, now: Moment) -> Slot {
  (start, end) = (slots.minute_of(@start), slots.minute_of(@end))
  error.check(
    start < end <= start + 24 * 60,
    "a tour ends within a day of its start",
    code: "bad_window",
  )
  error.check(
    now < slots.moment(end) <= now + 24h * 366,
    "a tour ends in the coming year",
    code: "bad_window",
  )

  Slot { start, end }
}

fn NewTour.stops(self, state: State) -> List<Stop> {
  var stops = List<Stop>()
  for wish in @homes {
    home = state.homes.get(wish.home)
      else fail error.bad_request("a home isn't listed", code: "unknown_home")
    error.check(
      stops.all(stop => stop.home != wish.home),
      "a home is named twice",
      code: "repeated_home",
    )
    stops.push(Stop { home: wish.home, address: home.address, minutes: wish.minutes })
  }

  stops
}

fn create(agent: Agent, request: Request, new: NewTour) -> Response {
  database.write(request, agent.caller, (state, tx) => {
    access.require_agent(state, tx.user_id)
    id = ids.new()
    if not state.book.holds_nothing_for(id) { panic("a random id is never drawn twice") }
    state.tours.insert(id, Tour {
      agent: tx.user_id,
      agent_name: error.found(tx.members.get(tx.user_id)).name,
      buyer: Private<Text>(tx.user_id, new.buyer),
      window: new.window(tx.now),
      speed: new.speed_kph,
      is_private: new.is_private,
      stops: new.stops(state),
      review_at: tx.now,
    })

    schedule.rebuild(edit state, id, tx.now)
    Created(itinerary.of(state, agent.caller, id)).respond()
  })
}

data Wanted is http.Query { from: Text = "", limit: PageSize = 50 }

// The tour that starts last comes first.
fn list(caller: SignedIn<Text>, request: Request, wanted: Wanted) -> Page<Itinerary> {
  database.read(request, state => {
    own = state.tours.all_by(it => it.agent).under(caller.id).reversed()
    paging.of(
      own.page<Itinerary>(wanted.from, wanted.limit, (id, _) => itinerary.of(state, caller, id))
    )
  })
}

fn show(caller: SignedIn<Text>, request: Request, id: Str) -> Itinerary {
  database.read(request, state => itinerary.of(state, caller, id))
}

fn move_stop(agent: Agent, request: Request, id: Str, home: Str, sent: NewStart) -> Response {
  database.write(request, agent.caller, (state, tx) => {
    access.require_agent(state, tx.user_id)
    moves.ask(edit state, tx.user_id, id, home, slots.minute_of(sent.start), tx.now)
    http.json_of(200, itinerary.of(state, agent.caller, id))
  })
}

fn retry_stop(agent: Agent, request: Request, id: Str, home: Str) -> Response {
  database.write(request, agent.caller, (state, tx) => {
    revisions.retry(edit state, tx.user_id, id, home, tx.now)
    http.json_of(200, itinerary.of(state, agent.caller, id))
  })
}

fn remove_stop(caller: SignedIn<Text>, request: Request, id: Str, home: Str) -> Response {
  database.write(request, caller, (state, tx) => {
    changes.remove_stop(edit state, tx.user_id, id, home, tx.now)
    http.json_of(200, itinerary.of(state, caller, id))
  })
}

fn cancel(caller: SignedIn<Text>, request: Request, id: Str) -> Response {
  database.write(request, caller, (state, tx) => {
    changes.cancel(edit state, tx.user_id, id, tx.now)
    http.json_of(200, itinerary.of(state, caller, id))
  })
}
