// The rule that a tour remembers what has happened at each of its homes, however it's revised. The
// rules in courtesy.stet and punctuality.stet go by what it has noted.
part of state

fn guard_history(before: State, after: State, edit tx: Tx) {
  tx.guard_rule(
    "a tour never forgets a home, an approval, a decline or how often it has asked",
    after.book.all_changes(before.book, (was, new) => after.notes_lost_approval(was, new))
      and after.book.all_changes(before.book, (was, new) => after.notes_decline(was, new))
      and after.tours.all_changes(before.tours, (_, was, new) => remembers(was, new)),
  )
}

// Whether the tour notes the home, if this change ends an accepted showing there.
fn State.notes_lost_approval(self, before: Showing?, after: Showing?) -> Bool {
  (some(was), some(new)) = (before, after) else return true
  if was.status is not :accepted or new.status is :accepted { return true }
  @tours.get(new.visit.tour) is some(tour) and tour.ended_approvals.has(new.visit.home)
}

// Whether the tour notes that the home has declined, if this change declines a showing.
fn State.notes_decline(self, before: Showing?, after: Showing?) -> Bool {
  (some(was), some(new)) = (before, after) else return true
  if new.status is not :declined or was.is_move_request() { return true }
  @tours.get(new.visit.tour) is some(tour)
    and tour.stops.any(stop => stop.home == new.visit.home and stop.left_out == :declined)
}

// Whether the tour still has each home that it has named, once, with all that it noted of it.
fn remembers(before: Tour?, after: Tour?) -> Bool {
  (some(was), some(new)) = (before, after) else return true
  if new.old_requests.first_items(was.old_requests.size) != was.old_requests[..] { return false }
  if not was.ended_approvals.all(home => new.ended_approvals.has(home)) { return false }
  if new.stops == was.stops and new.dropped == was.dropped { return true }
  named = new.named()
  was.named().all(earlier => {
    named.count(stop => stop.home == earlier.home) == 1 and named.any(stop => {
      stop.home == earlier.home
        and stop.moves_asked >= earlier.moves_asked
        and (earlier.left_out != :declined or stop.left_out == :declined)
    })
  })
}
