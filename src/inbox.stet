// The routes with which occupants read and answer their requests.
import json { Json }
import time { Timestamp }
import server/http { Request, Response, SignedIn }
import server/verbs { Verbs }
import ./access
import ./answers
import ./paging { Page, PageSize }
import ./showings { Showing, Status }
import ./slots
import ./state { database }

pub fn add_routes(edit router: http.Router<Text>) {
  router.read("GET /inbox", list)
  router.read("GET /inbox/:id", show)
  router.write("POST /inbox/:id/accept", accept)
  router.write("POST /inbox/:id/decline", decline)
}

// All that an occupant is told about a showing.
pub data Notice is Json {
  id: Text,
  home: Text,
  address: Text,
  agent: Text,
  start: Timestamp,
  end: Timestamp,
  is_private: Bool,
  status: Status,
  answer_by: Timestamp?,
}

fn notice(id: Str, showing: Showing) -> Notice {
  visit = showing.visit
  Notice {
    id,
    home: visit.home,
    address: visit.address,
    agent: visit.agent_name,
    start: slots.timestamp(visit.slot.start),
    end: slots.timestamp(visit.slot.end),
    is_private: visit.is_private,
    status: showing.status,
    answer_by: showing.open_request().map(asked => Timestamp.of(asked.expires)),
  }
}

data Wanted is http.Query { status: Status?, from: Text = "", limit: PageSize = 50 }

fn list(caller: SignedIn<Text>, request: Request, wanted: Wanted) -> Page<Notice> {
  database.read(request, state => {
    page = state.book.inbox(caller.id, wanted.status, wanted.from, wanted.limit)
    Page { items: page.items.map(((id, showing)) => notice(id, showing)), next: page.next }
  })
}

fn show(caller: SignedIn<Text>, request: Request, id: Str) -> Notice {
  database.read(request, state => notice(id, access.own_request(state, caller.id, id)))
}

fn accept(caller: SignedIn<Text>, request: Request, id: Str) -> Response {
  database.write(request, caller, (state, tx) => {
    answers.accept(edit state, tx.user_id, id, tx.now)
    http.json_of(200, notice(id, access.own_request(state, tx.user_id, id)))
  })
}

fn decline(caller: SignedIn<Text>, request: Request, id: Str) -> Response {
  database.write(request, caller, (state, tx) => {
    answers.decline(edit state, tx.user_id, id, tx.now)
    http.json_of(200, notice(id, access.own_request(state, tx.user_id, id)))
  })
}
