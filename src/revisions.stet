// Revising a tour and retrying its homes, for its agent. Accepted showings stay as they are.
import error
import ./access
import ./holds
import ./schedule
import ./showings { Book }
import ./slots
import ./state { State }
import ./tours { Reason, Stop, Tour }

// Fails unless this agent may change the tour now. Overdue requests end first, so that it makes no
// difference if the job that ends them is late.
fn tour_to_change(edit state: State, agent: Str, id: Str, now: Moment) -> Tour {
  access.require_agent(state, agent)
  if now >= slots.moment(access.own_tour(state, agent, id).window.end) {
    fail error.conflict("this tour has ended", code: "tour_over")
  }

  schedule.expire_requests(edit state, id, now)
  access.own_tour(state, agent, id)
}

// Why the tour can never ask for this home again, if it can't.
fn closed_as(book: Book, id: Str, stop: Stop) -> Reason? {
  if stop.left_out == :declined { return :declined }
  if schedule.has_had_its_requests(book, id, stop.home) { :asked_too_often } else { none }
}

// Gives a home that's left out another chance.
pub fn retry(edit state: State, agent: Str, id: Str, home: Str, now: Moment) {
  stop = tour_to_change(edit state, agent, id, now).stop_at(home)
  if stop.left_out is none {
    fail error.conflict("that home is on the tour", code: "on_tour")
  }

  if closed_as(state.book, id, stop) is not none {
    fail error.conflict("this tour can't ask for that home again", code: "closed")
  }

  holds.edit_stop(edit state, id, home, it => (it.suggested, it.left_out) = (none, none))
  schedule.rebuild(edit state, id, now)
}
