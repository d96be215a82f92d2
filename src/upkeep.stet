// What happens as time passes.
import server/http
import server/jobs
import server/saved_state { Tx }
import ./holds
import ./schedule
import ./showings { Visit }
import ./state { State, database }
import ./tours { Tour }
import ./waking

pub fn add_jobs(edit router: http.Router<Text>) {
  router.background(() => jobs.when_due(database, s => s.tours.times(it => it.review), review_tour))
  router.background(() => jobs.when_due(database, s => s.book.removal_times(), remove_showing))
  router.background(() => jobs.when_due(database, s => s.rounds.times(it => it.due), go_round))
}

fn go_round(edit state: State, edit tx: Tx, home: Str) {
  waking.continue_round(edit state, home, tx.now)
}

fn review_tour(edit state: State, edit tx: Tx, id: Str) { review(edit state, id, tx.now) }

pub fn review(edit state: State, id: Str, now: Moment) {
  tour = state.tour(id)
  if now >= tour.kept_until() {
    remove_tour(edit state, id, now)
  } else {
    schedule.rebuild(edit state, id, now)
  }
}

// After a long outage, a tour may still hold times that nobody confirmed.
fn remove_tour(edit state: State, id: Str, now: Moment) {
  release_unconfirmed(edit state, id, now)
  state.tours.remove(id)
}

fn release_unconfirmed(edit state: State, id: Str, now: Moment) {
  claim state.keeps_approvals_of(old state)
  claim every other: Text {
    state.book.row(other) is none or (old state).book.row(other) is not none
  }

  for (showing_id, showing) in state.book.held_by(id) {
    invariant state.keeps_approvals_of(old state)

    if showing.status is not :accepted { holds.release(edit state, showing_id, :expired, now) }
  }
}

fn remove_showing(edit state: State, edit tx: Tx, id: Str) {
  showing = state.book.get(id) else panic("a row that's due is there")
  if tx.now < showing.kept_until() { return }  // The clock has been set back.

  Visit { tour: tour_id, home, .. } = showing.visit
  if state.tours.get(tour_id) is some(tour) and tx.now < tour.kept_until() {
    // The tour has been put off since then. A time that's past can't be proposed again, so only
    // the count has to last.
    if showing.counts_as_request() {
      state.tours.put(tour_id, Tour { ..tour, old_requests: tour.old_requests + [home] })
    }
  } else {
    // Its tour is overdue for removal, but after a long outage the jobs may run in either order.
    remove_tour(edit state, tour_id, tx.now)
  }

  state.book.remove(id)
}
