// Revising a tour and retrying its homes, for its agent. Accepted showings stay as they are.
import error
import json { Json }
import ./access
import ./driving { Speed }
import ./holds
import ./requests
import ./schedule
import ./showings { Book, Showing, Visit }
import ./slots { WholeMinute }
import ./state { State, keeping_approvals_adds_up }
import ./tours { Reason, Stop, Tour, stop_among }
import ./wishes { Wish, Wishes }

// In a tour's whole life.
const max_homes_named = 30

// What's left out stays as it is.
pub data Revision { start: WholeMinute?, end: WholeMinute?, homes: Wishes?, speed_kph: Speed? }
pub Revision is Json { null_is_none = false }

spec fn may_change(state: State, agent: Str, id: Str) -> Bool {
  state.is_agent(agent) and state.tours.row(id)?.agent == agent
}

// Fails unless this agent may change the tour now. Overdue requests end first, so that it makes no
// difference if the job that ends them is late.
fn tour_to_change(edit state: State, agent: Str, id: Str, now: Moment) -> Tour {
  claim state.keeps_approvals_of(old state)
  claim if succeeds {
    may_change(old state, agent, id) and identical(state.tours.row(id), some(result))
  }

  access.require_agent(state, agent)
  if now >= slots.moment(access.own_tour(state, agent, id).window.end) {
    fail error.conflict("this tour has ended", code: "tour_over")
  }

  requests.expire_overdue(edit state, id, now)
  access.own_tour(state, agent, id)
}

// Why the tour can never ask for this home again, if it can't.
fn closed_as(book: Book, id: Str, tour: Tour, stop: Stop) -> Reason? {
  if stop.left_out == :declined { return :declined }
  if requests.are_used_up(book, id, tour, stop.home) { :asked_too_often } else { none }
}

// Gives a home that's left out another chance.
pub fn retry(edit state: State, agent: Str, id: Str, home: Str, now: Moment) {
  claim state.only_revises(old state, id)
  claim if succeeds { may_change(old state, agent, id) }

  tour = tour_to_change(edit state, agent, id, now)
  stop = tour.stop_at(home)
  if stop.left_out is none {
    fail error.conflict("that home is on the tour", code: "on_tour")
  }

  if closed_as(state.book, id, tour, stop) is not none {
    fail error.conflict("this tour can't ask for that home again", code: "closed")
  }

  holds.edit_stop(edit state, id, home, it => {
    it.forget_suggestions()
    it.left_out = none
  })

  schedule.rebuild(edit state, id, now)
}

pub fn revise(edit state: State, agent: Str, id: Str, revision: Revision, now: Moment) {
  claim state.only_revises(old state, id)
  claim if succeeds { may_change(old state, agent, id) }

  var tour = tour_to_change(edit state, agent, id, now)
  start = revision.start.map(slots.minute_of) else tour.window.start
  end = revision.end.map(slots.minute_of) else tour.window.end
  tour.window = wishes.window(start, end, now)
  tour.speed = revision.speed_kph else tour.speed
  if revision.homes is some(homes) { relist(edit tour, state, id, homes) }
  release_misfits(edit state, id, tour, now)
  if tour.named().size > max_homes_named {
    fail error.conflict("a tour can name 30 different homes", code: "too_many_homes")
  }

  // At a slower speed, unconfirmed stops may crowd each other until the plan has chosen among them.
  state.tours.put(id, tour)
  schedule.rebuild(edit state, id, now)
  if not state.book.can_be_driven(id, tour.speed) { panic("a plan leaves time to drive") }
}

fn relist(edit tour: Tour, state: State, id: Str, homes: [Wish]) {
  stops =
    wishes.stops(state, homes, tour.stops).map(stop => with_its_past(state.book, id, tour, stop))
  tour.dropped = tour.named().filter(it => stop_among(stops, it.home) is none)
  tour.stops = stops
}

// A stop of the new list, along with what has happened at that home so far.
fn with_its_past(book: Book, id: Str, tour: Tour, new: Stop) -> Stop {
  if stop_among(tour.stops, new.home) is some(kept) {
    var stop = Stop { ..kept, minutes: new.minutes }

    // Its occupant only suggested a showing of the old length.
    if new.minutes > kept.minutes { stop.forget_suggestions() }
    return stop
  }

  put_back = stop_among(tour.dropped, new.home) else return new
  Stop { ..new, left_out: closed_as(book, id, tour, put_back), moves_asked: put_back.moves_asked }
}

// Accepted showings come first, then pending moves by rank, and then the unconfirmed stops.
fn precedence(tour: Tour, showing: Showing) -> (Bool, Bool, Int) {
  rank = tour.stops.find_where(stop => stop.home == showing.visit.home) else tour.stops.size
  (showing.status is not :accepted, not showing.is_move_request(), rank)
}

// Whether the visit is in the tour's window, and on its list at that length.
fn has_place_for(tour: Tour, visit: Visit) -> Bool {
  tour.window.contains(visit.slot)
    and stop_among(tour.stops, visit.home)?.minutes == visit.slot.minutes()
}

// The slowest speed that leaves time to drive between these showings. Their tour's own speed does.
fn slowest_speed(accepted: [Visit]) -> Speed {
  var speed: Speed = 1
  while accepted.any(one => accepted.any(other => one.crowds(other, speed))) { speed += 1 }
  speed
}

// Tells the agent what they can do about a revision that doesn't fit these accepted showings.
fn accepted_stop(accepted: [Visit], revised: Tour, now: Moment) -> error.Error {
  lost = accepted.filter(visit => not has_place_for(revised, visit))
  error.conflict(
    if lost.is_empty() {
      "the slowest speed that fits the accepted showings is {slowest_speed(accepted)}"
    } else if lost.any(visit => now >= slots.moment(visit.slot.start)) {
      "a showing that has begun has to stay on the tour as it is"
    } else {
      "take an accepted showing off the tour first"
    },
    code: "accepted_stop",
  )
}

// Releases the times that the revised tour can't use, since a plan takes it for granted that it
// can keep an open request, and never takes back a move. Fails if one of them is accepted.
fn release_misfits(edit state: State, id: Str, revised: Tour, now: Moment) {
  claim state.keeps_approvals_of(old state)

  held = state.book.held_by(id).sorted_by(((_, showing)) => precedence(revised, showing))
  var firm = List<Visit>()  // the accepted showings and the moves that stay
  for (showing_id, showing) in held {
    invariant state.keeps_approvals_of(old state)

    fits = has_place_for(revised, showing.visit)
      and not firm.any(visit => visit.crowds(showing.visit, revised.speed))
    if fits {
      if showing.status is :accepted or showing.is_move_request() { firm.push(showing.visit) }
      continue
    }

    if showing.status is :accepted { fail accepted_stop(state.book.accepted_by(id), revised, now) }

    spec before = state
    holds.release(edit state, showing_id, :withdrawn, now)
    proof keeping_approvals_adds_up(old state, before, state)
  }
}
