// Moving an accepted showing. The tour holds both times until the occupant answers, and keeps the
// old one unless they approve the new one.
import error
import ./access
import ./driving { Speed }
import ./holds
import ./ids
import ./schedule
import ./showings { Visit }
import ./slots { Minute }
import ./soonest
import ./state { State, keeping_approvals_adds_up }

// Each one is a message to the occupant, and a row that's kept for a month.
const max_moves = 20

pub fn ask(edit state: State, agent: Str, id: Str, home_id: Str, start: Minute, now: Moment) {
  claim state.only_asks_to_move(old state, agent)
  claim if succeeds { (old state).is_agent(agent) }

  access.require_agent(state, agent)
  tour = access.own_tour(state, agent, id)
  stop = tour.stop_at(home_id)
  not_accepted =
    error.conflict("only an accepted showing that's still to come can move", code: "not_accepted")
  (accepted_id, accepted) = holds.hold_at(state.book, id, home_id) else fail not_accepted
  if not accepted.is_upcoming(now) { fail not_accepted }
  if stop.moves_asked >= max_moves {
    fail error.conflict("this occupant has been asked to move too often", code: "too_many_moves")
  }

  home = state.home(home_id)
  visit = holds.visit_at(id, tour, stop, home, start)
  error.check(visit.slot != accepted.visit.slot, "that's the accepted time", code: "same_time")
  is_available = soonest.has_notice(stop, home.terms, start, now)
    and home.terms.open_slots(tour.window).any(open => open.contains(visit.slot))
    and state.book.is_free_for(visit)
  if not is_available {
    fail error.conflict("the home can't be seen then", code: "unavailable")
  }

  make_way(edit state, visit, tour.speed, now)
  state.book.ask_to_move(accepted_id, ids.new(), visit, tour.speed, now)
  prove state.only_asks_to_move(old state, agent)
  holds.edit_stop(edit state, id, home_id, it => it.moves_asked += 1)
  schedule.rebuild(edit state, id, now)
}

// Releases the tour's unconfirmed stops that are in the way, and any earlier request to move this
// one. The next plan finds those stops other times if it can.
fn make_way(edit state: State, visit: Visit, speed: Speed, now: Moment) {
  claim state.keeps_approvals_of(old state)

  for (id, held) in state.book.held_by(visit.tour) {
    invariant state.keeps_approvals_of(old state)

    is_earlier_move = held.is_move_request() and held.visit.home == visit.home
    if not is_earlier_move and not visit.crowds(held.visit, speed) { continue }
    if not is_earlier_move and (held.status is :accepted or held.is_move_request()) {
      fail error.conflict("that leaves too little time for another stop", code: "no_room")
    }

    spec before = state
    holds.release(edit state, id, :withdrawn, now)
    proof keeping_approvals_adds_up(old state, before, state)
  }
}
