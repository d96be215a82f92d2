// Works out when each stop of a tour could be seen, which is what the planner chooses from.
import ./holds
import ./homes { Home }
import ./planner { Candidate, Standing }
import ./requests
import ./showings { Book, Visit }
import ./slots { Minute }
import ./soonest
import ./state { State }
import ./tours { Reason, Stop, Tour }

// The service proposes times that are multiples of this.
const step_minutes = 5

// A stop that the next plan may visit.
pub data Choice {
  rank: Int,  // its position in the tour's stops
  stop: Stop,
  home: Home,
  standing: Standing,
  starts: List<Minute>,  // that suit both the home and the tour, in rising order
  arrival: Minute,       // the soonest that the agent could be there
  is_available: Bool,    // whether any start suits the home, whatever the rest of the tour does
  has_requests_left: Bool,
}

pub fn Choice.reason_if_left_out(self) -> Reason {
  if not @has_requests_left { return :asked_too_often }
  if @is_available { :no_room } else { :unavailable }
}

// Any other time than the one that was asked for would take another request.
pub fn Choice.candidate(self) -> Candidate {
  @candidate_at(if @has_requests_left { @starts } else { [] })
}

// Nobody has been given notice of a planned time, so it only stands while it's one of `starts`.
pub fn Choice.candidate_at(self, starts: [Minute]) -> Candidate {
  has_lapsed = @standing is :planned(start) and not starts.has(start)
  standing: Standing = if has_lapsed { :none_yet } else { @standing }
  Candidate { place: @home.place, minutes: @stop.minutes, starts, standing }
}

// The same choice, if the agent might not be there until `arrival`.
pub fn Choice.not_before(self, arrival: Minute) -> Choice {
  Choice { ..self, starts: @starts.filter(it => it >= arrival), arrival: max(@arrival, arrival) }
}

// The latest that its occupant can be asked for this start.
pub fn Choice.last_chance(self, start: Minute, now: Moment) -> Moment {
  soonest.last_chance(@stop, @home.terms, start, @arrival, now)
}

// Whether each choice is for a stop that the tour wants, and has that home as it's stored.
pub spec fn are_for(choices: [Choice], state: State, tour: Tour) -> Bool {
  every choice in choices {
    identical(state.homes.row(choice.stop.home), some(choice.home))
      and 0 <= choice.rank < tour.stops.size
      and tour.stops[choice.rank].is_wanted()
  }
}

// In order of rank, best first.
pub fn choices_for(state: State, id: Str, tour: Tour, now: Moment) -> List<Choice> {
  claim are_for(result, state, tour)

  var choices = List<Choice>()
  for rank, stop in tour.stops {
    if stop.is_wanted() { choices.push(choice_for(state, id, tour, rank, now)) }
  }

  choices
}

fn choice_for(state: State, id: Str, tour: Tour, rank: Int, now: Moment) -> Choice {
  claim identical(state.homes.row(result.stop.home), some(result.home)) and result.rank == rank

  stop = tour.stops[rank]
  home = state.home(stop.home)
  open = open_starts(state.book, id, tour, stop, home, now)
  arrival = soonest.arrival(state, id, tour, stop.home, now)
  var starts = open.filter(start => start >= arrival)

  // The planner doesn't know about the times that the tour holds for moves.
  for move in holds.moves_asked(state.book, id) {
    starts.retain(start => not holds.visit_at(id, tour, stop, home, start).crowds(move, tour.speed))
  }

  Choice {
    rank,
    stop,
    home,
    standing: standing_at(state.book, id, stop.home),
    starts,
    arrival,
    is_available: not open.is_empty(),
    has_requests_left: not requests.are_used_up(state.book, id, tour, stop.home),
  }
}

// The starts that the home's occupant and its other viewers allow, in rising order. An occupant may
// suggest a time that they once turned down.
fn open_starts(
  book: Book,
  id: Str,
  tour: Tour,
  stop: Stop,
  home: Home,
  now: Moment,
) -> List<Minute> {
  var starts = List<Minute>()
  if stop.suggested is some(start) {
    if tour.window.contains(slots.starting_at(start, stop.minutes)) { starts.push(start) }
  } else {
    for open in home.terms.open_slots(tour.window) {
      first = open.start.round_up(step_minutes)
      for start in first..=open.end - stop.minutes by step_minutes { starts.push(start) }
    }
  }

  var ruled_out = book.taken_during(Visit {
    ..holds.visit_at(id, tour, stop, home, tour.window.start),
    slot: tour.window,
  })

  if stop.suggested is none { ruled_out.append(book.turned_down(id, stop.home)) }
  starts.retain(start => {
    soonest.has_notice(stop, home.terms, start, now)
      and not ruled_out.any(slot => slot.overlaps(slots.starting_at(start, stop.minutes)))
  })

  starts
}

fn standing_at(book: Book, id: Str, home: Str) -> Standing {
  (_, held) = holds.hold_at(book, id, home) else return :none_yet
  start = held.visit.slot.start
  match held.status {
    :accepted => :accepted(start)
    :requested => :requested(start)
    else => :planned(start)
  }
}
