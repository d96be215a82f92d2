// Taking homes off a tour, for its agent.
import error
import ./access
import ./holds
import ./schedule
import ./state { State }

// Whether nothing has been accepted, and the only accepted showings to change are this tour's,
// which have been withdrawn.
spec fn only_withdraws(state: State, earlier: State, id: Str) -> Bool {
  state.keeps_facts_of(earlier) and every showing_id: Text {
    identical(state.book.approved(showing_id), earlier.book.approved(showing_id))
      or (earlier.book.approved(showing_id) is some(was)
        and was.visit.tour == id
        and state.book.row(showing_id)?.status == :withdrawn)
  }
}

// Returns false, and changes nothing, if the showing there has begun.
fn take_off(edit state: State, id: Str, home: Str, now: Moment) -> Bool {
  claim only_withdraws(state, old state, id)

  if holds.accepted_at(state.book, id, home) is some((showing_id, showing)) {
    if not showing.is_upcoming(now) { return false }
    holds.release(edit state, showing_id, :withdrawn, now)
  }

  holds.leave_out(edit state, id, home, :removed, now)
  true
}

pub fn remove_stop(edit state: State, agent: Str, id: Str, home: Str, now: Moment) {
  if not access.own_tour(state, agent, id).stop_at(home).is_wanted() { return }
  if not take_off(edit state, id, home, now) {
    fail error.conflict("that showing has begun", code: "begun")
  }

  schedule.rebuild(edit state, id, now)
}

// Removes every stop that hasn't begun.
pub fn cancel(edit state: State, agent: Str, id: Str, now: Moment) {
  claim only_withdraws(state, old state, id)
  claim if succeeds { (old state).tours.row(id)?.agent == agent }

  for stop in access.own_tour(state, agent, id).stops {
    if stop.is_wanted() { _ = take_off(edit state, id, stop.home, now) }
  }

  schedule.rebuild(edit state, id, now)
}
