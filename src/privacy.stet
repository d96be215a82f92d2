// Proves what the replies about homes, showings and tours can't depend on. Each proof asks the same
// thing of two states that may differ in everything else, and compares refusals too. Nothing calls
// this code. It trusts the handlers to pass the real caller.
import error
import server/http { SignedIn }
import ./access
import ./homes { Home }
import ./inbox { ShownRequest }
import ./itinerary { Itinerary }
import ./showings { Showing, Visit }
import ./state { State }
import ./tours { Tour }

type Outcome<T> = replied(T) | refused(error.Error)

fn outcome<T: Owned>(reply: fn() -> T fails error.Error) -> Outcome<T> {
  :replied(reply() catch refusal { return :refused(refusal) })
}

// A showing that the viewer was asked about, without the parts that belong to its tour.
spec fn asked_of(viewer: Str, row: Showing?) -> Showing? {
  showing = row else return none
  if showing.visit.occupant != viewer or showing.status is :planned { return none }
  Showing { ..showing, visit: Visit { ..showing.visit, tour: "", agent: "" } }
}

spec fn is_from_an_agent(state: State, id: Str) -> Bool {
  state.book.row(id) is some(showing) and state.is_agent(showing.visit.agent)
}

spec fn booked_by(viewer: Str, row: Tour?) -> Tour? {
  if row?.agent == viewer { row } else { none }
}

spec fn lived_in_by(viewer: Str, row: Home?) -> Home? {
  if row?.occupant == viewer { row } else { none }
}

// To someone who isn't an agent, another member's home can't be told from one that doesn't exist.
pub fn only_agents_find_other_homes(
  one: State,
  other: State,
  viewer: Str,
  id: Str,
) -> ProofOnly<Bool> fails nothing {
  claim result

  first = outcome(() => access.visible_home(one, viewer, id))
  second = outcome(() => access.visible_home(other, viewer, id))
  spec own = lived_in_by(viewer, one.homes.row(id))
  proof_only(
    if not one.is_agent(viewer)
        and not other.is_agent(viewer)
        and identical(own, lived_in_by(viewer, other.homes.row(id))) {
      identical(first, second)
    }
  )
}

// What an occupant is told of a request depends on that request and its agent's approval alone.
// Anyone else's, and one that's only planned, can't be told from one that doesn't exist.
pub fn a_shown_request_ignores_the_others(
  one: State,
  other: State,
  viewer: Str,
  id: Str,
) -> ProofOnly<Bool> fails nothing {
  claim result

  first = outcome(() => inbox.shown_request(one, viewer, id))
  second = outcome(() => inbox.shown_request(other, viewer, id))
  spec own = asked_of(viewer, one.book.row(id))
  proof_only(
    if identical(own, asked_of(viewer, other.book.row(id)))
        and (own is none or is_from_an_agent(one, id) == is_from_an_agent(other, id)) {
      identical(first, second)
    }
  )
}

// An inbox doesn't depend on any tour's buyer, window, speed or list of homes.
pub fn an_inbox_ignores_the_tours(
  one: State,
  other: State,
  viewer: Str,
  wanted: inbox.Wanted,
) -> ProofOnly<Bool> fails nothing {
  claim result

  first = outcome(() => inbox.page(one, viewer, wanted))
  second = outcome(() => inbox.page(other, viewer, wanted))
  proof_only(
    if identical(one.book, other.book) and identical(one.agents, other.agents) {
      identical(first, second)
    }
  )
}

// A rival's tour can't be told from one that doesn't exist, and doesn't show in the caller's own.
pub fn an_itinerary_ignores_rivals_tours(
  one: State,
  other: State,
  caller: SignedIn<Text>,
  id: Str,
) -> ProofOnly<Bool> fails nothing {
  claim result

  first = outcome(() => itinerary.of(one, caller, id))
  second = outcome(() => itinerary.of(other, caller, id))
  spec own = booked_by(caller.id, one.tours.row(id))
  proof_only(
    if identical(own, booked_by(caller.id, other.tours.row(id)))
        and (own is none or identical(one.book, other.book)) {
      identical(first, second)
    }
  )
}
