// The routes with which occupants list their homes, and agents find them.
import error
import json { Json }
import server/http { Created, Reply, Request, Response, SignedIn }
import server/verbs { Verbs }
import ./access
import ./driving { Place }
import ./homes { Address, Home }
import ./ids
import ./paging { Page, PageSize }
import ./state { State, database }
import ./terms { Terms }
import ./waking

pub fn add_routes(edit router: http.Router<Text>) {
  router.write("POST /homes", create)
  router.read("GET /homes", list)
  router.read("GET /homes/:id", show)
  router.write("PUT /homes/:id/terms", set_terms)
}

// Every agent may see this, so it leaves out who lives there and who is coming.
data Listing is Json { id: Text, address: Text, place: Place, terms: Terms }

fn listing(id: Str, home: Home) -> Listing {
  Listing { id, address: home.address, place: home.place, terms: home.terms }
}

data NewHome is Json { address: Address, place: Place, terms: Terms }

fn create(caller: SignedIn<Text>, request: Request, new: NewHome) -> Response {
  database.write(request, caller, (state, tx) => {
    id = ids.new()
    home = Home { occupant: tx.user_id, address: new.address, place: new.place, terms: new.terms }
    state.homes.insert(id, home)
    Created(listing(id, home)).respond()
  })
}

data Wanted is http.Query { mine: Bool = false, from: Text = "", limit: PageSize = 50 }

fn page(state: State, member: Str, wanted: Wanted) -> Page<Listing> {
  claim if succeeds and not state.is_agent(member) {
    every item in result.items {
      state.homes.row(item.id) is some(home)
        and home.occupant == member
        and identical(item, listing(item.id, home))
    }
  }

  paging.of(
    if wanted.mine or not state.is_agent(member) {
      state.homes.all_with_key(it => it.occupant, member).page<Listing>(
        wanted.from,
        wanted.limit,
        (id, home) => listing(id, home),
      )
    } else {
      state.homes.all().page<Listing>(wanted.from, wanted.limit, (id, home) => listing(id, home))
    }
  )
}

fn list(caller: SignedIn<Text>, request: Request, wanted: Wanted) -> Page<Listing> {
  database.read(request, state => page(state, caller.id, wanted))
}

fn show(caller: SignedIn<Text>, request: Request, id: Str) -> Listing {
  database.read(request, state => listing(id, access.visible_home(state, caller.id, id)))
}

// Requests that were already sent stay as they are, for the occupant to answer.
fn set_terms(caller: SignedIn<Text>, request: Request, id: Str, new: Terms) -> Response {
  database.write(request, caller, (state, tx) => {
    var home = access.visible_home(state, tx.user_id, id)
    if home.occupant != tx.user_id { fail error.forbidden() }
    home.terms = new
    state.homes.put(id, home)
    waking.follow_new_terms(edit state, id, tx.now)
    http.json_of(200, listing(id, home))
  })
}
