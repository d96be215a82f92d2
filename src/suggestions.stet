// Books the time that an occupant has just suggested, if the tour can take it. The suggestion
// counts as their approval, so nobody is asked. Later on, they'd have to be.
import ./choices { Choice, are_for, choices_for }
import ./holds
import ./ids
import ./planner { Plan }
import ./requests
import ./schedule
import ./showings { Showing, Visit }
import ./soonest
import ./state { State }
import ./tours { Tour }

// Rebuilds the tour, and books the visit if the best plan has room for it. Returns the id of the
// accepted showing.
pub fn book(edit state: State, visit: Visit, now: Moment) -> Text? {
  claim state.keeps_facts_of(old state)
  claim if result is some(id) {
    state.book.approved(id)?.visit == visit
      and ((old state).book.row(id) is none or (old state).book.row(id)?.status == :planned)
  }

  claim every other: Text {
    result == other or identical(state.book.approved(other), (old state).book.approved(other))
  }

  choices = plan_around(edit state, visit.tour, visit.home, now)
  var booked: Text? = none
  if holds.hold_at(state.book, visit.tour, visit.home) is some((id, held)) and held.visit == visit {
    state.book.ask(id, now, is_suggestion: true)
    state.book.accept(id)
    booked = id
  }

  requests.send_due(edit state, visit.tour, choices, now)
  booked
}

// Plans the tour again, after a suggestion at this home. Returns what the plan was chosen from.
fn plan_around(edit state: State, id: Str, home: Str, now: Moment) -> List<Choice> {
  claim state.keeps_approvals_of(old state)

  requests.expire_overdue(edit state, id, now)
  tour = state.tour(id)
  (plan, choices) = choose_plan(state, id, tour, home, now)
  schedule.follow_plan(edit state, id, tour, choices, plan, now)
  choices
}

// Returns the better of the plan that may book the suggestion at this home and the one that
// doesn't, along with its choices.
fn choose_plan(state: State, id: Str, tour: Tour, home: Str, now: Moment) -> (Plan, List<Choice>) {
  claim are_for(result.1, state, tour)

  // Once it's booked, it's one more home that the agent may have to drive from.
  unbooked = choices_for(state, id, tour, now)
  booked = unbooked.map(it => {
    it.not_before(soonest.arrival_from(state, [home], it.stop.home, tour.speed, now))
  })

  // Booking it takes no request, so it doesn't matter whether the home has any left.
  candidates = booked.map(it => {
    if it.stop.home == home { it.candidate_at(it.starts) } else { it.candidate() }
  })

  plan = planner.best_plan(candidates, tour.speed)
  if not plan.has(none) { return (plan, booked) }

  // That drive may be what keeps a home out, so compare the plan that does without this home.
  fallback = planner.best_plan(
    unbooked.map(it => if it.stop.home == home { it.candidate_at([]) } else { it.candidate() }),
    tour.speed,
  )

  if planner.has_better_homes(plan, fallback) { (plan, booked) } else { (fallback, unbooked) }
}

// Books the time that an occupant suggests in answer to a move, if the agent can get there and no
// other stop has to give way. Returns the id of the new showing.
pub fn book_in_place_of(edit state: State, accepted_id: Str, visit: Visit, now: Moment) -> Text? {
  proved require state.is_current(visit)
  claim if result is some(id) {
    state.books_only(old state, id) and identical(state.book.row(id)?.visit, some(visit))
  } else {
    identical(state, old state)
  }

  tour = state.tour(visit.tour)
  id = ids.new()
  arrival = soonest.arrival(state, visit.tour, tour, visit.home, now)
  is_new_time = state.book.get(accepted_id)?.visit.slot != visit.slot
  fits = tour.window.contains(visit.slot)
    and (not is_new_time or visit.slot.start >= arrival)
    and state.book.has_room_for(id, Showing { visit, status: :requested })
    and state.book.has_time_for(visit, tour.speed)
  if not fits { return none }

  state.book.ask_to_move(accepted_id, id, visit, tour.speed, now)
  holds.accept(edit state, id, now)
  id
}
