// What an occupant's answer does to a showing, and to the tour around it.
import error
import ./access
import ./holds
import ./schedule
import ./showings { Showing }
import ./slots { Minute }
import ./soonest
import ./state { State }
import ./suggestions

// The deadline is checked here, since the job that ends a request may be late.
fn require_open(showing: Showing, now: Moment) {
  if showing.open_request() is some(asked) and now < asked.expires { return }
  fail error.conflict("this request is no longer open", code: "not_open")
}

spec fn can_answer(state: State, occupant: Str, id: Str, now: Moment) -> Bool {
  state.book.row(id) is some(showing)
    and showing.visit.occupant == occupant
    and showing.status is :requested
    and showing.asked is some(asked)
    and now < asked.expires
}

pub fn accept(edit state: State, occupant: Str, id: Str, now: Moment) {
  claim succeeds == can_answer(old state, occupant, id, now)
  claim if succeeds { state.books_only(old state, id) }

  showing = access.own_request(state, occupant, id)
  require_open(showing, now)
  holds.accept(edit state, id, now)
  schedule.rebuild(edit state, showing.visit.tour, now)
}

// An occupant can also take back their approval, until the showing starts.
pub fn decline(edit state: State, occupant: Str, id: Str, now: Moment) {
  claim if can_answer(old state, occupant, id, now) { succeeds }
  claim if succeeds {
    state.keeps_facts_of(old state)
      and (old state).book.row(id)?.visit.occupant == occupant
      and state.book.row(id)?.status == :declined
  }

  claim every other: Text {
    other == id or identical(state.book.approved(other), (old state).book.approved(other))
  }

  showing = access.own_request(state, occupant, id)
  if not showing.is_upcoming(now) { require_open(showing, now) }
  holds.release(edit state, id, :declined, now)
  if not showing.is_move_request() {
    holds.leave_out(edit state, showing.visit.tour, showing.visit.home, :declined, now)
  }

  schedule.rebuild(edit state, showing.visit.tour, now)
}

// Turns down the requested time and suggests another. Returns the id of the accepted showing, if
// the tour takes it.
//
// This ends the request either way. Otherwise an occupant could try one time after another, and so
// map out the rest of the tour.
pub fn suggest(edit state: State, occupant: Str, id: Str, start: Minute, now: Moment) -> Text? {
  claim if succeeds { can_answer(old state, occupant, id, now) }
  claim if succeeds and result is none { state.keeps_approvals_of(old state) }
  claim if succeeds and result is some(booked) {
    state.books_only(old state, booked)
      and state.book.row(booked) is some(new)
      and (old state).book.row(id) is some(request)
      and new.visit.tour == request.visit.tour
      and new.visit.home == request.visit.home
      and new.visit.slot.start == start
  }

  showing = access.own_request(state, occupant, id)
  require_open(showing, now)
  error.check(
    start != showing.visit.slot.start,
    "that's the time that was asked for",
    code: "same_time",
  )
  error.check(
    start >= soonest.if_suggested(now),
    "suggest a time that's at least 15 minutes away",
    code: "too_soon",
  )

  // This is a new showing, so it follows the home's terms as they are now.
  tour = state.tour(showing.visit.tour)
  home = state.home(showing.visit.home)
  visit = holds.visit_at(showing.visit.tour, tour, tour.stop_at(showing.visit.home), home, start)
  if not state.book.is_free_for(visit) {
    fail error.conflict("that time is held for another viewer", code: "time_taken")
  }

  holds.release(edit state, id, :countered, now)
  if showing.replaces is some(accepted_id) {
    holds.edit_stop(edit state, visit.tour, visit.home, stop => stop.suggested_move = start)
    booked = suggestions.book_in_place_of(edit state, accepted_id, visit, now)
    schedule.rebuild(edit state, visit.tour, now)
    return booked
  }

  holds.edit_stop(edit state, visit.tour, visit.home, stop => stop.suggested = start)
  suggestions.book(edit state, visit, now)
}
