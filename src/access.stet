// Who may see what. Something that isn't the caller's gets 404, as if it didn't exist.
import error
import server/http { SignedIn }
import server/private_rows
import server/verbs
import ./homes { Home }
import ./showings { Showing }
import ./state { State, database }
import ./tours { Tour }

pub fn require_agent(state: State, member: Str) {
  claim succeeds == state.is_agent(member)

  if not state.is_agent(member) {
    fail error.forbidden("only an approved agent can do this", code: "not_agent")
  }
}

// A route that takes this refuses other members before it reads what they sent, or repeats an
// earlier reply. A manager may act between that and the change, so the function that makes the
// change begins with `require_agent` too. The handler doesn't.
pub check Agent { pub readonly caller: SignedIn<Text> }

pub Agent is verbs.Caller<Text> {
  checks = ["agent"]

  fn admit(take by: SignedIn<Text>, _given: (), edit _tx: verbs.NoDatabase) -> Agent {
    require_agent(database.state(), by.id)
    Agent { caller: by }
  }
}

// An agent sees every home, and anyone else only their own.
pub fn visible_home(state: State, member: Str, id: Str) -> Home {
  claim succeeds
    == (state.homes.row(id) is some(home) and (home.occupant == member or state.is_agent(member)))
  claim if succeeds { identical(state.homes.row(id), some(result)) }

  home = error.found(state.homes.get(id))
  if home.occupant != member and not state.is_agent(member) { fail error.not_found() }
  home
}

pub fn own_tour(state: State, agent: Str, id: Str) -> Tour {
  claim if succeeds {
    result.agent == agent and identical(state.tours.row(id), some(result))
  }

  tour = error.found(state.tours.get(id))
  if tour.agent != agent { fail error.not_found() }
  tour
}

pub fn buyer(tour: Tour, caller: SignedIn<Text>) -> Text {
  claim if succeeds { tour.buyer.owner == caller.id }

  error.found(tour.buyer.read(private_rows.read_as(caller.id)))
}

// A showing that this occupant has been asked about.
pub fn own_request(state: State, occupant: Str, id: Str) -> Showing {
  claim if succeeds {
    result.visit.occupant == occupant
      and result.status is not :planned
      and identical(state.book.row(id), some(result))
  }

  showing = error.found(state.book.get(id))
  if showing.visit.occupant != occupant or showing.status is :planned { fail error.not_found() }
  showing
}
