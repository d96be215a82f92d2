// The rules about what occupants are owed: requests on their own terms, and no holds that a tour
// won't use.
part of state

// These repeat the limits in soonest.stet and requests.stet on purpose. The rules are a second
// opinion on that code, and if they shared its constants, one slip would change both.
const least_notice_owed = 15  // minutes
const most_requests_allowed = 20

fn guard_courtesy(before: State, after: State, edit tx: Tx) {
  tx.guard_rule(
    "an occupant is only asked on their own terms, and not too often",
    after.book.all_changes(before.book, (was, new) => after.asks_fairly(was, new, tx.now)),
  )

  rearranged = after.rearranged_tours(before)
  tx.guard_rule(
    "a tour holds just the times of its stops",
    rearranged.all(id => after.holds_just_its_stops(id)),
  )

  tx.guard_rule(
    "a tour's times are in its window, and have its stops' lengths",
    rearranged.all(id => after.holds_only_times_that_fit(id)),
  )
}

// Whether a showing may go into an inbox now, if this change puts it there.
fn State.asks_fairly(self, before: Showing?, after: Showing?, now: Moment) -> Bool {
  showing = after else return true
  if showing.status is not :requested or before?.status == :requested { return true }
  visit = showing.visit
  (some(home), some(tour)) = (@homes.get(visit.home), @tours.get(visit.tour)) else return false
  was_suggested = tour.stops.any(it => {
    it.home == visit.home
      and (it.suggested == visit.slot.start or it.suggested_move == visit.slot.start)
  })

  notice = max(if was_suggested { 0 } else { home.terms.notice_minutes }, least_notice_owed)
  was_turned_down = @book.turned_down(visit.tour, visit.home).any(slot => slot.overlaps(visit.slot))
  requests = @book.times_asked(visit.tour, visit.home) + tour.old_requests_for(visit.home)
  @agrees_with(visit)
    and slots.moment(visit.slot.start) - now >= 1m * notice
    and tour.window.contains(visit.slot)
    and (was_suggested or home.terms.open_slots(visit.slot) == [visit.slot])
    and (was_suggested or showing.is_move_request() or not was_turned_down)
    and (showing.is_move_request() or requests <= most_requests_allowed)
}

// Whether the tour holds one time at each stop that's on it, and nothing else but one other time
// for an accepted showing that it has asked to move. A removed tour leaves only accepted showings.
fn State.holds_just_its_stops(self, id: Str) -> Bool {
  held = @book.held_by(id).map(((_, showing)) => showing)
  tour = @tours.get(id) else return held.all(showing => showing.status is :accepted)
  homes = tour.stops.filter(stop => stop.left_out is none).map(stop => stop.home)
  held.all(showing => homes.has(showing.visit.home)) and homes.all(home => {
    moves = held.count(it => it.visit.home == home and it.is_move_request())
    held.count(it => it.visit.home == home) == 1 + moves
      and moves <= held.count(it => it.visit.home == home and it.status is :accepted)
  })
}

// Whether each time that the tour holds is in its window, and as long as its stop.
fn State.holds_only_times_that_fit(self, id: Str) -> Bool {
  tour = @tours.get(id) else return true
  @book.held_by(id).all(((_, Showing { visit, .. })) => {
    tour.window.contains(visit.slot)
      and tour.stops.any(stop => stop.home == visit.home and stop.minutes == visit.slot.minutes())
  })
}

// The tours whose window, stops or showings differ from what they were before this change.
fn State.rearranged_tours(self, before: State) -> Set<Text> {
  var ids = Set<Text>()
  _ = @tours.all_changes(before.tours, (id, was, new) => {
    if was?.stops != new?.stops or was?.window != new?.window { ids.add(id) }
    true
  })

  _ = @book.all_changes(before.book, (was, new) => {
    if (new else was) is some(showing) { ids.add(showing.visit.tour) }
    true
  })

  ids
}
