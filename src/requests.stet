// Sends a tour's requests when they're due, counts them, and ends those that nobody answers.
import ./asking { Unasked }
import ./choices { Choice }
import ./holds
import ./showings { Book, Showing }
import ./state { State, keeping_approvals_adds_up }
import ./tours { Tour }

// For one stop, apart from moves. Each is a message to the occupant, and a row that's kept for a
// month.
const max_requests = 20

pub fn are_used_up(book: Book, id: Str, tour: Tour, home: Str) -> Bool {
  book.times_asked(id, home) + tour.old_requests_for(home) >= max_requests
}

// Sends the requests that are due, and notes when to look at the tour again.
pub fn send_due(edit state: State, id: Str, choices: [Choice], now: Moment) {
  claim state.keeps_approvals_of(old state)

  for showing_id in showings_due(state.book, id, choices, now) { state.book.ask(showing_id, now) }
  tour = state.tour(id)
  state.tours.put(id, Tour { ..tour, review_at: next_review(state.book, id, tour) })
}

pub fn expire_overdue(edit state: State, id: Str, now: Moment) {
  claim state.keeps_approvals_of(old state)

  for (showing_id, showing) in state.book.held_by(id) {
    if showing.open_request() is some(asked) and now >= asked.expires {
      spec before = state
      expire(edit state, id, showing_id, showing, now)
      proof keeping_approvals_adds_up(old state, before, state)
    }
  }
}

fn expire(edit state: State, id: Str, showing_id: Str, request: Showing, now: Moment) {
  proved require state.book.approved(showing_id) is none
  claim state.keeps_approvals_of(old state)

  holds.release(edit state, showing_id, :expired, now)
  if not request.is_move_request() {
    holds.leave_out(edit state, id, request.visit.home, :unanswered, now)
  }
}

// When a request expires or the next one is due, or else when the tour is removed.
fn next_review(book: Book, id: Str, tour: Tour) -> Moment {
  var next = tour.kept_until()
  for (_, showing) in book.held_by(id) {
    if showing.open_request() is some(asked) { next = min(next, asked.expires) }
    if showing.status is :planned {
      waiting_since = last_asked(book, id) else panic("a stop only waits behind an open request")
      next = min(next, waiting_since + asking.patience)
    }
  }

  next
}

fn showings_due(book: Book, id: Str, choices: [Choice], now: Moment) -> List<Text> {
  var unasked = List<Unasked>()
  for choice in choices {
    (showing_id, showing) = holds.hold_at(book, id, choice.stop.home) else continue
    if showing.status is not :planned { continue }
    unasked.push(Unasked {
      showing: showing_id,
      choices: choice.starts.size,
      last_chance: choice.last_chance(showing.visit.slot.start, now),
      rank: choice.rank,
    })
  }

  asking.due(unasked, last_asked(book, id), now)
}

// When the tour's newest open request was sent.
fn last_asked(book: Book, id: Str) -> Moment? {
  book.held_by(id).filter_map(((_, showing)) => showing.open_request()?.at).max()
}
