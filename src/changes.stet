// Taking homes off a tour, for its agent.
import error
import server/http { SignedIn }
import ./access
import ./holds
import ./schedule
import ./state { State }

fn has_begun(state: State, id: Str, home: Str, now: Moment) -> Bool {
  (_, held) = holds.hold_at(state.book, id, home) else return false
  held.status is :accepted and not held.is_upcoming(now)
}

pub fn remove_stop(edit state: State, caller: SignedIn<Text>, id: Str, home: Str, now: Moment) {
  if not access.own_tour(state, caller, id).stop_at(home).is_wanted() { return }
  if has_begun(state, id, home, now) {
    fail error.conflict("that showing has begun", code: "begun")
  }

  holds.leave_out(edit state, id, home, :removed, now)
  schedule.rebuild(edit state, id, now)
}

// Removes every stop that hasn't begun.
pub fn cancel(edit state: State, caller: SignedIn<Text>, id: Str, now: Moment) {
  for stop in access.own_tour(state, caller, id).stops {
    if stop.is_wanted() and not has_begun(state, id, stop.home, now) {
      holds.leave_out(edit state, id, stop.home, :removed, now)
    }
  }

  schedule.rebuild(edit state, id, now)
}
