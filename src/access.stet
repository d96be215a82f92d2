// Who may see what. Something that isn't the caller's gets 404, as if it didn't exist.
import error
import server/http { SignedIn }
import server/private_rows
import ./showings { Showing }
import ./state { State }
import ./tours { Tour }

pub fn own_tour(state: State, agent: Str, id: Str) -> Tour {
  claim if succeeds {
    result.agent == agent and identical(state.tours.row(id), some(result))
  }

  tour = error.found(state.tours.get(id))
  if tour.agent != agent { fail error.not_found() }
  tour
}

pub fn buyer(tour: Tour, caller: SignedIn<Text>) -> Text {
  claim if succeeds { tour.buyer.owner == caller.id }

  error.found(tour.buyer.read(private_rows.read_as(caller.id)))
}

// A showing that this occupant has been asked about.
pub fn own_request(state: State, occupant: Str, id: Str) -> Showing {
  claim if succeeds {
    result.visit.occupant == occupant
      and result.status is not :planned
      and identical(state.book.row(id), some(result))
  }

  showing = error.found(state.book.get(id))
  if showing.visit.occupant != occupant or showing.status is :planned { fail error.not_found() }
  showing
}
