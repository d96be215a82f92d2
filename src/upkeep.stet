// What happens as time passes.
import server/http
import server/jobs
import server/saved_state { Tx }
import ./schedule
import ./slots
import ./state { State, database }

pub fn add_jobs(edit router: http.Router<Text>) {
  router.background(() => jobs.when_due(database, s => s.tours.times(it => it.review), review_tour))
  router.background(() => jobs.when_due(database, s => s.book.removal_times(), remove_showing))
}

fn review_tour(edit state: State, edit tx: Tx, id: Str) { review(edit state, id, tx.now) }

pub fn review(edit state: State, id: Str, now: Moment) {
  tour = state.tours.get(id) else panic("a row that's due is there")
  if now >= tour.kept_until() {
    state.tours.remove(id)
  } else {
    schedule.rebuild(edit state, id, now)
  }
}

fn remove_showing(edit state: State, edit tx: Tx, id: Str) {
  showing = state.book.get(id) else panic("a row that's due is there")
  if tx.now < slots.moment(showing.visit.slot.end) { return }  // The clock has been set back.

  // Its tour is overdue for removal, but after a long outage the jobs may run in either order.
  state.tours.remove(showing.visit.tour)
  state.book.remove(id)
}
