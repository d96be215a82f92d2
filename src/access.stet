// Who may see what. Something that isn't the caller's gets 404, as if it didn't exist.
import error
import server/http { SignedIn }
import server/private_rows
import ./state { State }
import ./tours { Tour }

pub fn own_tour(state: State, caller: SignedIn<Text>, id: Str) -> Tour {
  claim if succeeds { result.agent == caller.id }

  tour = error.found(state.tours.get(id))
  if tour.agent != caller.id { fail error.not_found() }
  tour
}

pub fn buyer(tour: Tour, caller: SignedIn<Text>) -> Text {
  claim if succeeds { tour.buyer.owner == caller.id }

  error.found(tour.buyer.read(private_rows.read_as(caller.id)))
}
