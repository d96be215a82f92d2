// What an occupant's answer does to a showing, and to the tour around it.
import error
import ./access
import ./schedule
import ./showings { Showing }
import ./state { State }

// The deadline is checked here, since the job that ends a request may be late.
fn require_open(showing: Showing, now: Moment) {
  if showing.open_request() is some(asked) and now < asked.expires { return }
  fail error.conflict("this request is no longer open", code: "not_open")
}

pub fn accept(edit state: State, occupant: Str, id: Str, now: Moment) {
  showing = access.own_request(state, occupant, id)
  require_open(showing, now)
  state.book.accept(id)
  schedule.rebuild(edit state, showing.visit.tour, now)
}

// An occupant can also take back their approval, until the showing starts.
pub fn decline(edit state: State, occupant: Str, id: Str, now: Moment) {
  showing = access.own_request(state, occupant, id)
  if not showing.is_upcoming(now) { require_open(showing, now) }
  schedule.release(edit state, id, :declined, now)
  schedule.leave_out(edit state, showing.visit.tour, showing.visit.home, :declined, now)
  schedule.rebuild(edit state, showing.visit.tour, now)
}
