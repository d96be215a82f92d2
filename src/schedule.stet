// Brings a tour's holds in line with the best plan for it.
import ./choices { Choice, are_for, choices_for }
import ./driving { Speed }
import ./holds
import ./ids
import ./planner { Plan }
import ./requests
import ./showings { Showing, Visit }
import ./state { State, are_same_wishes }
import ./tours { Tour }

// Plans the tour again, releases the holds that it no longer needs, takes those that it does, and
// sends the requests that are due.
pub fn rebuild(edit state: State, id: Str, now: Moment) {
  claim state.keeps_approvals_of(old state)

  requests.expire_overdue(edit state, id, now)
  tour = state.tour(id)
  choices = choices_for(state, id, tour, now)
  plan = planner.best_plan(choices.map(choice => choice.candidate()), tour.speed)
  follow_plan(edit state, id, tour, choices, plan, now)
  requests.send_due(edit state, id, choices, now)
}

// Has the tour hold just the plan's times, and note why each other choice is left out.
pub fn follow_plan(
  edit state: State,
  id: Str,
  tour: Tour,
  choices: [Choice],
  plan: Plan,
  now: Moment,
) {
  proved require identical(state.tours.row(id), some(tour)) and are_for(choices, state, tour)
  claim state.keeps_approvals_of(old state)

  // New holds come last, since they may need the times that others give up.
  var stops = copy tour.stops, new_visits = List<Visit>()
  for i, choice in choices {
    invariant state.keeps_approvals_of(old state)
    invariant every visit in new_visits { state.is_current(visit) and visit.tour == id }
    invariant are_same_wishes(tour.stops, stops)

    visit = plan[i].map(start => holds.visit_at(id, tour, choice.stop, choice.home, start))
    if not keep_or_release(edit state, id, choice.stop.home, visit, now) and visit is some(wanted) {
      new_visits.push(wanted)
    }

    stops[choice.rank].left_out = if visit is none { choice.reason_if_left_out() } else { none }
  }

  hold_all(edit state, new_visits, tour.speed)
  state.tours.put(id, Tour { ..tour, stops })
}

// Returns whether the tour already holds the time that it wants at this home. If it holds another,
// that's released.
fn keep_or_release(edit state: State, id: Str, home: Str, wanted: Visit?, now: Moment) -> Bool {
  claim state.keeps_approvals_of(old state)

  (held_id, held) = holds.hold_at(state.book, id, home) else return false
  if serves(held, wanted) { return true }
  holds.release(edit state, held_id, :withdrawn, now)
  false
}

fn hold_all(edit state: State, visits: [Visit], speed: Speed) {
  proved require every visit in visits {
    state.is_current(visit) and state.tours.row(visit.tour)?.speed == speed
  }

  claim state.keeps_approvals_of(old state)

  for visit in visits { state.book.plan(ids.new(), visit, speed) }
}

// Whether a hold can stay. Until its occupant is asked, it also follows changes to the home's
// terms. Once they accept it, no plan can take it away.
fn serves(held: Showing, wanted: Visit?) -> Bool {
  match held.status {
    :planned => wanted == held.visit
    :accepted => true
    else => wanted?.slot == held.visit.slot
  }
}
