// The routes with which agents arrange their tours.
import error
import server/http { Created, Reply, Request, Response, SignedIn }
import server/verbs { Verbs }
import ./access { Agent }
import ./itinerary { Itinerary }
import ./moves
import ./new_tours { NewTour }
import ./paging { Page, PageSize }
import ./removals
import ./revisions { Revision }
import ./slots { NewStart }
import ./state { database }

pub fn add_routes(edit router: http.Router<Text>) {
  router.write("POST /tours", create)
  router.read("GET /tours", list)
  router.read("GET /tours/:id", show)
  router.write("PATCH /tours/:id", revise)
  router.write("POST /tours/:id/stops/:home/move", move_stop)
  router.write("POST /tours/:id/stops/:home/retry", retry_stop)
  router.write("DELETE /tours/:id/stops/:home", remove_stop)
  router.write("POST /tours/:id/cancel", cancel)
}

fn create(agent: Agent, request: Request, new: NewTour) -> Response {
  database.write(request, agent.caller, (state, tx) => {
    name = error.found(tx.members.get(tx.user_id)).name
    id = new_tours.start(edit state, tx.user_id, name, new, tx.now)
    Created(itinerary.of(state, agent.caller, id)).respond()
  })
}

data Wanted is http.Query { from: Text = "", limit: PageSize = 50 }

// The tour that starts last comes first.
fn list(caller: SignedIn<Text>, request: Request, wanted: Wanted) -> Page<Itinerary> {
  database.read(request, state => {
    own = state.tours.all_by(it => it.agent).under(caller.id).reversed()
    paging.of(
      own.page<Itinerary>(wanted.from, wanted.limit, (id, _) => itinerary.of(state, caller, id))
    )
  })
}

fn show(caller: SignedIn<Text>, request: Request, id: Str) -> Itinerary {
  database.read(request, state => itinerary.of(state, caller, id))
}

fn revise(agent: Agent, request: Request, id: Str, revision: Revision) -> Response {
  database.write(request, agent.caller, (state, tx) => {
    revisions.revise(edit state, tx.user_id, id, revision, tx.now)
    http.json_of(200, itinerary.of(state, agent.caller, id))
  })
}

fn move_stop(agent: Agent, request: Request, id: Str, home: Str, sent: NewStart) -> Response {
  database.write(request, agent.caller, (state, tx) => {
    moves.ask(edit state, tx.user_id, id, home, slots.minute_of(sent.start), tx.now)
    http.json_of(200, itinerary.of(state, agent.caller, id))
  })
}

fn retry_stop(agent: Agent, request: Request, id: Str, home: Str) -> Response {
  database.write(request, agent.caller, (state, tx) => {
    revisions.retry(edit state, tx.user_id, id, home, tx.now)
    http.json_of(200, itinerary.of(state, agent.caller, id))
  })
}

fn remove_stop(caller: SignedIn<Text>, request: Request, id: Str, home: Str) -> Response {
  database.write(request, caller, (state, tx) => {
    removals.remove_stop(edit state, tx.user_id, id, home, tx.now)
    http.json_of(200, itinerary.of(state, caller, id))
  })
}

fn cancel(caller: SignedIn<Text>, request: Request, id: Str) -> Response {
  database.write(request, caller, (state, tx) => {
    removals.cancel(edit state, tx.user_id, id, tx.now)
    http.json_of(200, itinerary.of(state, caller, id))
  })
}
