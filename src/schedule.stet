// Brings a tour's holds in line with the best plan for it.
import ./asking { Unasked }
import ./holds
import ./homes { Home }
import ./ids
import ./planner { Candidate, Standing }
import ./showings { Book, Showing, Visit }
import ./slots { Minute }
import ./state { State }
import ./tours { Stop, Tour }

// The service proposes times that are multiples of this.
const step_minutes = 5

pub fn visit_at(id: Str, tour: Tour, stop: Stop, home: Home, start: Minute) -> Visit {
  Visit {
    tour: id,
    agent: tour.agent,
    agent_name: tour.agent_name,
    speed: tour.speed,
    home: stop.home,
    occupant: home.occupant,
    address: home.address,
    place: home.place,
    slot: slots.starting_at(start, stop.minutes),
    is_private: tour.is_private or home.terms.is_private,
  }
}

// The starts from `earliest` on that the home's occupant and its other viewers allow, in rising
// order. They also keep clear of the tour's own moves, which the planner doesn't know about.
fn open_starts(
  book: Book,
  id: Str,
  tour: Tour,
  stop: Stop,
  home: Home,
  earliest: Minute,
) -> List<Minute> {
  var starts = List<Minute>()
  if stop.suggested is some(start) {
    if start >= earliest and tour.window.contains(slots.starting_at(start, stop.minutes)) {
      starts.push(start)
    }
  } else {
    for open in home.terms.open_slots(tour.window) {
      first = max(open.start, earliest).round_up(step_minutes)
      for start in first..=open.end - stop.minutes by step_minutes { starts.push(start) }
    }
  }

  var visit = Visit { ..visit_at(id, tour, stop, home, tour.window.start), slot: tour.window }
  taken = book.taken_during(visit)
  moves = holds.moves_asked(book, id)
  starts.retain(start => {
    visit.slot = slots.starting_at(start, stop.minutes)
    not taken.any(slot => slot.overlaps(visit.slot)) and not moves.any(move => visit.crowds(move))
  })

  starts
}

// A stop that the next plan may visit. `rank` is its position in the tour's stops.
data Choice { rank: Int, home_id: Text, home: Home, candidate: Candidate }

fn choice_for(
  state: State,
  id: Str,
  tour: Tour,
  rank: Int,
  now: Moment,
  offered_by: Str?,
) -> Choice? {
  stop = tour.stops[rank]
  if not stop.is_wanted() { return none }
  home = state.homes.get(stop.home) else panic("a home is never removed")

  // An occupant needs no notice of a time that they've just suggested.
  earliest = if offered_by == stop.home {
    slots.first_minute_from(now)
  } else {
    home.terms.earliest_start(now)
  }

  starts = open_starts(state.book, id, tour, stop, home, earliest)
  standing: Standing = if holds.hold_at(state.book, id, stop.home) is some((_, held)) {
    start = held.visit.slot.start
    match held.status {
      :accepted => :accepted(start)
      :requested => :requested(start)
      // Nobody has been given notice of it yet, so it's only good while it could still be asked
      // for.
      else => if starts.has(start) { :planned(start) } else { :none_yet }
    }
  } else {
    :none_yet
  }

  Choice {
    rank,
    home_id: stop.home,
    home,
    candidate: Candidate { place: home.place, minutes: stop.minutes, starts, standing },
  }
}

// Plans the tour again, releases the holds that it no longer needs, takes those that it does, and
// sends the requests that are due.
//
// `offered_by` is a home whose occupant is suggesting a time in this change. That counts as their
// approval, so it's accepted if the plan has room for it. Later on, they'd have to be asked.
pub fn rebuild(edit state: State, id: Str, now: Moment, offered_by: Str? = none) {
  expire_requests(edit state, id, now)
  var tour = state.tours.get(id) else panic("a tour outlasts the times that it can hold")
  var choices = List<Choice>()
  for rank in 0..tour.stops.size {
    if choice_for(state, id, tour, rank, now, offered_by) is some(choice) { choices.push(choice) }
  }

  plan = planner.best_plan(choices.map(choice => choice.candidate), tour.speed)

  // New holds come last, since they may need the times that others give up.
  var new_visits = List<Visit>()
  for i, choice in choices {
    stop = tour.stops[choice.rank]
    visit = plan[i].map(start => visit_at(id, tour, stop, choice.home, start))
    held = holds.hold_at(state.book, id, stop.home)
    if held is none or (held is some((_, showing)) and not serves(showing, visit)) {
      if held is some((held_id, _)) { holds.release(edit state, held_id, :withdrawn, now) }
      if visit is some(wanted) { new_visits.push(wanted) }
    }

    tour.stops[choice.rank].left_out = if visit is not none {
      none
    } else if choice.candidate.starts.is_empty() {
      :unavailable
    } else {
      :no_room
    }
  }

  for visit in take new_visits { state.book.plan(ids.new(), visit) }
  if offered_by is some(home) and holds.hold_at(state.book, id, home) is some((showing_id, _)) {
    state.book.ask(showing_id, now)
    state.book.accept(showing_id)
  }

  send_requests(edit state.book, id, choices, now)
  tour.review_at = next_review(state.book, id, tour)
  state.tours.put(id, tour)
}

fn expire_requests(edit state: State, id: Str, now: Moment) {
  for (showing_id, showing) in state.book.held_by(id) {
    if showing.open_request() is some(asked) and now >= asked.expires {
      holds.release(edit state, showing_id, :expired, now)
      if not showing.is_move_request() {
        holds.leave_out(edit state, id, showing.visit.home, :unanswered, now)
      }
    }
  }
}

// When a request expires or the next one is due, or else when the tour is removed.
fn next_review(book: Book, id: Str, tour: Tour) -> Moment {
  var next = tour.kept_until()
  for (_, showing) in book.held_by(id) {
    if showing.open_request() is some(asked) { next = min(next, asked.expires) }
    if showing.status is :planned {
      waiting_since = last_asked(book, id) else panic("a stop only waits behind an open request")
      next = min(next, waiting_since + asking.patience)
    }
  }

  next
}

fn send_requests(edit book: Book, id: Str, choices: [Choice], now: Moment) {
  var unasked = List<Unasked>()
  for choice in choices {
    (showing_id, showing) = holds.hold_at(book, id, choice.home_id) else continue
    if showing.status is not :planned { continue }
    unasked.push(Unasked {
      showing: showing_id,
      choices: choice.candidate.starts.size,
      last_chance: slots.moment(showing.visit.slot.start - choice.home.terms.lead_minutes()),
      rank: choice.rank,
    })
  }

  for showing_id in asking.due(unasked, last_asked(book, id), now) { book.ask(showing_id, now) }
}

// When the tour's newest open request was sent.
fn last_asked(book: Book, id: Str) -> Moment? {
  book.held_by(id).filter_map(((_, showing)) => showing.open_request()?.at).max()
}

// Whether a hold can stay. Until its occupant is asked, it also follows changes to the home's
// terms.
fn serves(held: Showing, wanted: Visit?) -> Bool {
  if held.status is :planned { wanted == held.visit } else { wanted?.slot == held.visit.slot }
}
