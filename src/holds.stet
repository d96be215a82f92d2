// Finds and releases the times that a tour holds. A release may let other tours do better, so it
// has them planned again.
import ./homes { Home }
import ./showings { Book, Showing, Status, Visit }
import ./slots { Minute }
import ./state { State }
import ./tours { Reason, Stop, Tour }
import ./waking

pub fn visit_at(id: Str, tour: Tour, stop: Stop, home: Home, start: Minute) -> Visit {
  Visit {
    tour: id,
    agent: tour.agent,
    agent_name: tour.agent_name,
    home: stop.home,
    occupant: home.occupant,
    address: home.address,
    place: home.place,
    slot: slots.starting_at(start, stop.minutes),
    is_private: tour.is_private or home.terms.is_private,
  }
}

// The showing that gives the tour its time at this home.
pub fn hold_at(book: Book, id: Str, home: Str) -> (Text, Showing)? {
  book.held_by(id)
    .first_where(((_, showing)) => showing.visit.home == home and not showing.is_move_request())
}

pub fn accepted_at(book: Book, id: Str, home: Str) -> (Text, Showing)? {
  claim if result is some((showing_id, showing)) {
    identical(book.approved(showing_id), some(showing))
      and showing.visit.tour == id
      and showing.visit.home == home
  }

  book.held_by(id)
    .first_where(((_, showing)) => showing.visit.home == home and showing.status is :accepted)
}

// The other times that the tour holds while it asks to move accepted showings.
pub fn moves_asked(book: Book, id: Str) -> List<Visit> {
  book.held_by(id)
    .filter(((_, showing)) => showing.is_move_request())
    .map(((_, showing)) => showing.visit)
}

// This has no claims, so that each caller's proof sees what its `change` does.
pub fn edit_stop(edit state: State, id: Str, home: Str, change: fn(edit Stop)) {
  var tour = state.tour(id)
  rank = tour.stops.find_where(stop => stop.home == home) else panic("the home is on the list")
  change(edit tour.stops[rank])
  state.tours.put(id, tour)
}

// Ends a showing, and lets other tours have its time.
pub fn release(edit state: State, showing_id: Str, ending: Status, now: Moment) {
  claim state.keeps_facts_of(old state)
  claim state.book.row(showing_id) is none or state.book.row(showing_id)?.status == ending
  claim state.book.approved(showing_id) is none
  claim every other: Text {
    other == showing_id or identical(state.book.row(other), (old state).book.row(other))
  }

  showing = state.book.get(showing_id) else panic("the showing was just looked up")
  Visit { tour, home, slot, .. } = showing.visit
  if showing.status is :accepted {
    _ = state.tours.update(tour, it => it.ended_approvals.push_unique(home))
  }

  state.book.end(showing_id, ending)
  waking.announce_free_time(edit state, home, slot, now)
}

// Accepts a request, and releases the showing that it replaces, if any.
pub fn accept(edit state: State, showing_id: Str, now: Moment) {
  claim state.books_only(old state, showing_id)

  showing = state.book.get(showing_id) else panic("the showing was just looked up")
  if showing.is_move_request() {
    (earlier, _) = accepted_at(state.book, showing.visit.tour, showing.visit.home)
      else panic("a request to move a showing ends when that showing does")
    release(edit state, earlier, :moved, now)
  }

  state.book.accept(showing_id)
}

// Takes a home out of the planning, and releases the unconfirmed times that the tour holds there.
// Only its occupant or its agent can end an accepted showing, so that's for the caller to do first.
pub fn leave_out(edit state: State, id: Str, home: Str, reason: Reason, now: Moment) {
  require reason.is_final
  claim state.keeps_approvals_of(old state)

  for (showing_id, showing) in state.book.held_by(id) {
    invariant state.keeps_approvals_of(old state)

    if showing.visit.home == home and showing.status is not :accepted {
      release(edit state, showing_id, :withdrawn, now)
    }
  }

  spec released = state
  edit_stop(edit state, id, home, stop => stop.left_out = reason)
  prove state.keeps_facts_of(released) and identical(state.book, released.book)
}
