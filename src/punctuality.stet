// The rule that an agent can get to each new time. It's a second opinion on soonest.stet, and
// mustn't call that, or one slip would change both.
part of state

fn guard_punctuality(before: State, after: State, edit tx: Tx) {
  tx.guard_rule(
    "a new time leaves the agent time to drive there",
    after.book.all_changes(
      before.book,
      (was, new) => after.is_in_reach(before.book, was, new, tx.now),
    ),
  )
}

// Whether the agent could arrive by leaving now, from each other home where the tour has had a
// showing accepted, if this change asks for or books a new time that they didn't name.
fn State.is_in_reach(self, earlier: Book, before: Showing?, after: Showing?, now: Moment) -> Bool {
  showing = after else return true
  was_sent = before is some(was) and was.status is not :planned
  if was_sent or showing.status is not :requested | :accepted or showing.is_move_request() {
    return true
  }

  visit = showing.visit
  if earlier.accepted_by(visit.tour).any(it => (it.home, it.slot) == (visit.home, visit.slot)) {
    return true
  }

  tour = @tours.get(visit.tour) else return false
  (@book.accepted_by(visit.tour).map(it => it.home) + tour.ended_approvals).all(id => {
    from = @homes.get(id) else return false
    arrival = now + 1m * driving.minutes(from.place, visit.place, tour.speed)
    id == visit.home or arrival <= slots.moment(visit.slot.start)
  })
}
