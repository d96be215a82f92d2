// The routes with which occupants read and answer their requests.
import json { Json }
import time { Timestamp }
import server/http { Request, Response, SignedIn }
import server/verbs { Verbs }
import ./access
import ./answers
import ./paging { Page, PageSize }
import ./showings { Status }
import ./slots { NewStart }
import ./state { State, database }

pub fn add_routes(edit router: http.Router<Text>) {
  router.read("GET /inbox", list)
  router.read("GET /inbox/:id", show)
  router.write("POST /inbox/:id/accept", accept)
  router.write("POST /inbox/:id/decline", decline)
  router.write("POST /inbox/:id/suggest", suggest)
}

// All that an occupant is told about a showing.
pub data ShownRequest is Json {
  id: Text,
  home: Text,
  address: Text,
  agent: Text,
  agent_is_approved: Bool,
  start: Timestamp,
  end: Timestamp,
  is_private: Bool,
  status: Status,
  answer_by: Timestamp?,
  replaces: Text?,
}

// Fails with 404 unless the showing is in this occupant's inbox.
pub fn shown_request(state: State, occupant: Str, id: Str) -> ShownRequest {
  claim if succeeds {
    state.book.row(id) is some(request)
      and result.agent_is_approved == state.is_agent(request.visit.agent)
  }

  showing = access.own_request(state, occupant, id)
  visit = showing.visit
  ShownRequest {
    id,
    home: visit.home,
    address: visit.address,
    agent: visit.agent_name,
    agent_is_approved: state.is_agent(visit.agent),
    start: slots.timestamp(visit.slot.start),
    end: slots.timestamp(visit.slot.end),
    is_private: visit.is_private,
    status: showing.status,
    answer_by: showing.open_request().map(asked => Timestamp.of(asked.expires)),
    replaces: showing.replaces,
  }
}

pub data Wanted is http.Query { status: Status?, from: Text = "", limit: PageSize = 50 }

pub fn page(state: State, occupant: Str, wanted: Wanted) -> Page<ShownRequest> {
  ids = state.book.inbox(occupant, wanted.status, wanted.from, wanted.limit)
  Page { items: ids.items.map(id => shown_request(state, occupant, id)), next: ids.next }
}

fn list(caller: SignedIn<Text>, request: Request, wanted: Wanted) -> Page<ShownRequest> {
  database.read(request, state => page(state, caller.id, wanted))
}

fn show(caller: SignedIn<Text>, request: Request, id: Str) -> ShownRequest {
  database.read(request, state => shown_request(state, caller.id, id))
}

fn accept(caller: SignedIn<Text>, request: Request, id: Str) -> Response {
  database.write(request, caller, (state, tx) => {
    answers.accept(edit state, tx.user_id, id, tx.now)
    http.json_of(200, shown_request(state, tx.user_id, id))
  })
}

fn decline(caller: SignedIn<Text>, request: Request, id: Str) -> Response {
  database.write(request, caller, (state, tx) => {
    answers.decline(edit state, tx.user_id, id, tx.now)
    http.json_of(200, shown_request(state, tx.user_id, id))
  })
}

// `booked` is null if the tour didn't take the time. It doesn't say why.
data Outcome { request: ShownRequest, booked: ShownRequest? }
Outcome is Json { writes_null = true }

fn suggest(caller: SignedIn<Text>, request: Request, id: Str, sent: NewStart) -> Response {
  database.write(request, caller, (state, tx) => {
    booked = answers.suggest(edit state, tx.user_id, id, slots.minute_of(sent.start), tx.now)
    http.json_of(200, Outcome {
      request: shown_request(state, tx.user_id, id),
      booked: booked.map(booked_id => shown_request(state, tx.user_id, booked_id)),
    })
  })
}
