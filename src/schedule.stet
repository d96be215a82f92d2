// Brings a tour's holds in line with the best plan for it.
import ./driving { Speed }
import ./holds
import ./homes { Home }
import ./ids
import ./planner { Candidate, Plan, Standing }
import ./reach
import ./requests
import ./showings { Book, Showing, Visit }
import ./slots { Minute }
import ./state { State, are_same_wishes }
import ./terms
import ./tours { Reason, Stop, Tour }

// The service proposes times that are multiples of this.
const step_minutes = 5

// The starts from `earliest` on that the home's occupant and its other viewers allow, in rising
// order. An occupant may suggest a time that they once turned down.
fn open_starts(
  book: Book,
  id: Str,
  tour: Tour,
  stop: Stop,
  home: Home,
  earliest: Minute,
) -> List<Minute> {
  var starts = List<Minute>()
  if stop.suggested is some(start) {
    if start >= earliest and tour.window.contains(slots.starting_at(start, stop.minutes)) {
      starts.push(start)
    }
  } else {
    for open in home.terms.open_slots(tour.window) {
      first = max(open.start, earliest).round_up(step_minutes)
      for start in first..=open.end - stop.minutes by step_minutes { starts.push(start) }
    }
  }

  var ruled_out = book.taken_during(Visit {
    ..holds.visit_at(id, tour, stop, home, tour.window.start),
    slot: tour.window,
  })

  if stop.suggested is none { ruled_out.append(book.turned_down(id, stop.home)) }
  starts.retain(
    start => not ruled_out.any(slot => slot.overlaps(slots.starting_at(start, stop.minutes)))
  )
  starts
}

// A stop that the next plan may visit. `rank` is its position in the tour's stops, `lead` is how
// many minutes ahead it has to be asked for, and `excuse` is the reason that's given if the plan
// leaves it out.
pub data Choice {
  rank: Int,
  stop: Stop,
  home: Home,
  candidate: Candidate,
  lead: Int,
  excuse: Reason,
}

fn choice_for(
  state: State,
  id: Str,
  tour: Tour,
  rank: Int,
  now: Moment,
  offered_by: Str?,
) -> Choice? {
  claim if result is some(choice) {
    identical(state.homes.row(choice.stop.home), some(choice.home))
      and choice.rank == rank
      and tour.stops[rank].is_wanted()
  }

  stop = tour.stops[rank]
  if not stop.is_wanted() { return none }
  home = state.homes.get(stop.home) else panic("a home is never removed")

  earliest = if stop.suggested is not none {
    terms.earliest_suggested_start(now)
  } else {
    home.terms.earliest_start(now)
  }

  var starts = open_starts(state.book, id, tour, stop, home, earliest)
  var excuse: Reason = if starts.is_empty() { :unavailable } else { :no_room }

  // An offer that's booked is one more home that the agent may have to drive from.
  var origins = reach.origins(state.book, id, tour)
  if offered_by is some(offered) { origins.push(offered) }
  drive = reach.longest_drive(state.homes, origins, stop.home, tour.speed)
  starts.retain(start => start >= slots.first_minute_from(now) + drive)

  // The planner doesn't know about the times that the tour holds for moves.
  for move in holds.moves_asked(state.book, id) {
    starts.retain(start => not holds.visit_at(id, tour, stop, home, start).crowds(move, tour.speed))
  }

  // Another time would take another request, unless it's the one that they've just suggested.
  if requests.are_used_up(state.book, id, tour, stop.home) {
    excuse = :asked_too_often
    if offered_by != stop.home { starts.clear() }
  }

  standing: Standing = if holds.hold_at(state.book, id, stop.home) is some((_, held)) {
    start = held.visit.slot.start
    match held.status {
      :accepted => :accepted(start)
      :requested => :requested(start)
      // Nobody has been given notice of it yet, so it's only good while it could still be asked
      // for.
      else => if starts.has(start) { :planned(start) } else { :none_yet }
    }
  } else {
    :none_yet
  }

  Choice {
    rank,
    stop,
    home,
    candidate: Candidate { place: home.place, minutes: stop.minutes, starts, standing },
    lead: max(earliest - slots.first_minute_from(now), drive),
    excuse,
  }
}

fn choices_for(state: State, id: Str, tour: Tour, now: Moment, offered_by: Str?) -> List<Choice> {
  claim are_for(result, state, tour)

  var choices = List<Choice>()
  for rank in 0..tour.stops.size {
    if choice_for(state, id, tour, rank, now, offered_by) is some(choice) { choices.push(choice) }
  }

  choices
}

spec fn are_for(choices: [Choice], state: State, tour: Tour) -> Bool {
  every choice in choices {
    identical(state.homes.row(choice.stop.home), some(choice.home))
      and 0 <= choice.rank < tour.stops.size
      and tour.stops[choice.rank].is_wanted()
  }
}

// Returns the best plan, and the stops that it was chosen from.
fn choose(
  state: State,
  id: Str,
  tour: Tour,
  now: Moment,
  offered_by: Str?,
) -> (Plan, List<Choice>) {
  claim are_for(result.1, state, tour)

  choices = choices_for(state, id, tour, now, offered_by)
  plan = planner.best_plan(choices.map(choice => choice.candidate), tour.speed)
  if offered_by is none or not plan.has(none) { return (plan, choices) }

  // The drive from the offer's home may be what keeps a home out, and it only counts if the offer
  // is booked. So compare the plan that does without it.
  unbooked = choices_for(state, id, tour, now, offered_by: none)
  candidates = unbooked.map(it => {
    if offered_by == it.stop.home { Candidate { ..it.candidate, starts: [] } } else { it.candidate }
  })

  fallback = planner.best_plan(candidates, tour.speed)
  if planner.has_better_homes(plan, fallback) { (plan, choices) } else { (fallback, unbooked) }
}

// Plans the tour again, releases the holds that it no longer needs, takes those that it does, and
// sends the requests that are due.
pub fn rebuild(edit state: State, id: Str, now: Moment) {
  claim state.keeps_approvals_of(old state)

  choices = replan(edit state, id, now, offered_by: none)
  requests.send_due(edit state, id, choices, now)
}

// The same, in a change in which an occupant suggests this visit. That counts as their approval, so
// it's accepted if the plan has room for it. Later on, they'd have to be asked. Returns the id of
// the accepted showing.
pub fn rebuild_with_offer(edit state: State, offer: Visit, now: Moment) -> Text? {
  claim state.keeps_facts_of(old state)
  claim if result is some(id) {
    state.book.approved(id)?.visit == offer
      and ((old state).book.row(id) is none or (old state).book.row(id)?.status == :planned)
  }

  claim every other: Text {
    result == other or identical(state.book.approved(other), (old state).book.approved(other))
  }

  choices = replan(edit state, offer.tour, now, offered_by: offer.home)
  var booked: Text? = none
  if holds.hold_at(state.book, offer.tour, offer.home) is some((id, held)) and held.visit == offer {
    state.book.ask(id, now, is_offer: true)
    state.book.accept(id)
    booked = id
  }

  requests.send_due(edit state, offer.tour, choices, now)
  booked
}

// Returns the stops that the plan was chosen from.
fn replan(edit state: State, id: Str, now: Moment, offered_by: Str?) -> List<Choice> {
  claim state.keeps_approvals_of(old state)

  requests.expire_overdue(edit state, id, now)
  tour = state.tours.get(id) else panic("a tour outlasts the times that it can hold")
  (plan, choices) = choose(state, id, tour, now, offered_by)

  // New holds come last, since they may need the times that others give up.
  var stops = copy tour.stops, new_visits = List<Visit>()
  for i, choice in choices {
    invariant state.keeps_approvals_of(old state)
    invariant every visit in new_visits { state.is_current(visit) and visit.tour == id }
    invariant are_same_wishes(tour.stops, stops)

    visit = plan[i].map(start => holds.visit_at(id, tour, choice.stop, choice.home, start))
    if not keep_or_release(edit state, id, choice.stop.home, visit, now) and visit is some(wanted) {
      new_visits.push(wanted)
    }

    stops[choice.rank].left_out = if visit is none { choice.excuse } else { none }
  }

  hold_all(edit state, new_visits, tour.speed)
  state.tours.put(id, Tour { ..tour, stops })
  choices
}

// Returns whether the tour already holds the time that it wants at this home. If it holds another,
// that's released.
fn keep_or_release(edit state: State, id: Str, home: Str, wanted: Visit?, now: Moment) -> Bool {
  claim state.keeps_approvals_of(old state)

  (held_id, held) = holds.hold_at(state.book, id, home) else return false
  if serves(held, wanted) { return true }
  holds.release(edit state, held_id, :withdrawn, now)
  false
}

fn hold_all(edit state: State, visits: [Visit], speed: Speed) {
  proved require every visit in visits {
    state.is_current(visit) and state.tours.row(visit.tour)?.speed == speed
  }

  claim state.keeps_approvals_of(old state)

  for visit in visits { state.book.plan(ids.new(), visit, speed) }
}

// Whether a hold can stay. Until its occupant is asked, it also follows changes to the home's
// terms. Once they accept it, no plan can take it away.
fn serves(held: Showing, wanted: Visit?) -> Bool {
  match held.status {
    :planned => wanted == held.visit
    :accepted => true
    else => wanted?.slot == held.visit.slot
  }
}
