// Has tours planned again when something changes at a home that they want. They're only marked for
// a job to rebuild, so that one change never has to plan many.
import ./holds
import ./rounds { News, Round }
import ./showings { Book }
import ./slots { Slot }
import ./state { State }
import ./tours { Tour }

// Any number of tours can want one home, and the store refuses a change that's too large.
const tours_per_step = 20

pub fn announce_free_time(edit state: State, home: Str, free: Slot, now: Moment) {
  claim state.keeps_facts_of(old state) and identical(state.book, old state.book)

  announce(edit state, home, News { times: free, has_new_terms: false }, now)
}

pub fn follow_new_terms(edit state: State, home: Str, now: Moment) {
  from_now = Slot { start: slots.first_minute_from(now), end: Int.max_value() }
  announce(edit state, home, News { times: from_now, has_new_terms: true }, now)
}

fn announce(edit state: State, home: Str, news: News, now: Moment) {
  claim state.keeps_facts_of(old state) and identical(state.book, old state.book)

  is_under_way = state.rounds.update(home, round => round.add(news))
  if not is_under_way { take_step(edit state, home, Round { news, due: now }, now) }
}

pub fn continue_round(edit state: State, home: Str, now: Moment) {
  round = state.rounds.get(home) else panic("a row that's due is there")
  take_step(edit state, home, round, now)
}

// Wakes the round's next few tours, and saves it if it has further to go.
fn take_step(edit state: State, home: Str, round: Round, now: Moment) {
  claim state.keeps_facts_of(old state) and identical(state.book, old state.book)

  still_to_come = state.tours.all_with_key(it => it.wanting, home).after(round.last_tour)
  ids = still_to_come.limit(tours_per_step).keys()
  for id in ids {
    tour = state.tour(id)
    if tour.review_at > now and is_affected(state.book, id, tour, home, round.news) {
      state.tours.put(id, Tour { ..tour, review_at: now })
    }
  }

  due = max(now, round.due + 1ms)  // A job's step has to give its row another time.
  if ids.size == tours_per_step {
    state.rounds.put(home, Round { ..round, due, last_tour: ids.last() })
  } else if round.must_repeat {
    state.rounds.put(home, Round { news: round.news, due })
  } else {
    state.rounds.remove(home)
  }
}

// More freedom at any home that a tour wants may let it fit one more in. And until its occupant is
// asked, a stop follows the home's terms.
fn is_affected(book: Book, id: Str, tour: Tour, home: Str, news: News) -> Bool {
  (tour.is_short_of_a_home() and tour.window.overlaps(news.times))
    or (news.has_new_terms and holds.hold_at(book, id, home)?.1.status == :planned)
}
