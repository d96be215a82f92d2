// The routes with which occupants list their homes, and agents find them.
import json { Json }
import server/http { Created, Reply, Request, Response, SignedIn }
import server/verbs { Verbs }
import ./driving { Place }
import ./homes { Address, Home }
import ./ids
import ./state { database }
import ./terms { Terms }

pub fn add_routes(edit router: http.Router<Text>) { router.write("POST /homes", create) }

// This leaves out who lives there.
data Listing is Json { id: Text, address: Text, place: Place, terms: Terms }

fn listing(id: Str, home: Home) -> Listing {
  Listing { id, address: home.address, place: home.place, terms: home.terms }
}

data NewHome is Json { address: Address, place: Place, terms: Terms }

fn create(caller: SignedIn<Text>, request: Request, new: NewHome) -> Response {
  database.write(request, caller, (state, tx) => {
    id = ids.new()
    home = Home { occupant: tx.user_id, address: new.address, place: new.place, terms: new.terms }
    state.homes.insert(id, home)
    Created(listing(id, home)).respond()
  })
}
