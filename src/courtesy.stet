// What occupants are owed: requests on their own terms, that an agent can turn up for, and no holds
// that a tour won't use. These are checked on every change, and aren't proved.
part of state

// Whether a showing may go into an inbox now, if this change puts it there.
fn State.asks_fairly(self, before: Showing?, after: Showing?, now: Moment) -> Bool {
  showing = after else return true
  if showing.status is not :requested or before?.status == :requested { return true }
  visit = showing.visit
  (some(home), some(tour)) = (@homes.get(visit.home), @tours.get(visit.tour)) else return false
  was_suggested = tour.stops.any(it => it.home == visit.home and it.was_suggested(visit.slot.start))
  notice = if was_suggested { 15 } else { max(home.terms.notice_minutes, 15) }
  was_turned_down = @book.turned_down(visit.tour, visit.home).any(slot => slot.overlaps(visit.slot))
  requests = @book.times_asked(visit.tour, visit.home) + tour.old_requests_for(visit.home)
  @agrees_with(visit)
    and slots.moment(visit.slot.start) - now >= 1m * notice
    and tour.window.contains(visit.slot)
    and (was_suggested or home.terms.open_slots(visit.slot) == [visit.slot])
    and (was_suggested or showing.is_move_request() or not was_turned_down)
    and (showing.is_move_request() or requests <= 20)
}

// Whether the agent could arrive by leaving now, from each other home where the tour has had a
// showing accepted, if this change asks for or books a new time that they didn't name.
fn State.is_in_reach(self, earlier: Book, before: Showing?, after: Showing?, now: Moment) -> Bool {
  showing = after else return true
  was_sent = before is some(was) and was.status is not :planned
  if was_sent or showing.status is not :requested | :accepted or showing.is_move_request() {
    return true
  }

  visit = showing.visit
  if earlier.accepted_by(visit.tour).any(it => (it.home, it.slot) == (visit.home, visit.slot)) {
    return true
  }

  tour = @tours.get(visit.tour) else return false
  (@book.accepted_by(visit.tour).map(it => it.home) + tour.once_accepted).all(id => {
    from = @homes.get(id) else return false
    arrival = now + 1m * driving.minutes(from.place, visit.place, tour.speed)
    id == visit.home or arrival <= slots.moment(visit.slot.start)
  })
}

// Whether the tour notes the home, if this change ends an accepted showing there.
fn State.notes_lost_approval(self, before: Showing?, after: Showing?) -> Bool {
  (some(was), some(new)) = (before, after) else return true
  if was.status is not :accepted or new.status is :accepted { return true }
  @tours.get(new.visit.tour) is some(tour) and tour.once_accepted.has(new.visit.home)
}

// Whether the tour notes that the home has declined, if this change declines a showing.
fn State.notes_decline(self, before: Showing?, after: Showing?) -> Bool {
  (some(was), some(new)) = (before, after) else return true
  if new.status is not :declined or was.is_move_request() { return true }
  @tours.get(new.visit.tour) is some(tour)
    and tour.stops.any(stop => stop.home == new.visit.home and stop.left_out == :declined)
}

// Whether the tour still has each home that it has named, once, with all that it noted of it.
fn remembers(before: Tour?, after: Tour?) -> Bool {
  (some(was), some(new)) = (before, after) else return true
  if new.old_requests.first_items(was.old_requests.size) != was.old_requests[..] { return false }
  if not was.once_accepted.all(home => new.once_accepted.has(home)) { return false }
  if new.stops == was.stops and new.dropped == was.dropped { return true }
  named = new.named()
  was.named().all(earlier => {
    named.count(stop => stop.home == earlier.home) == 1 and named.any(stop => {
      stop.home == earlier.home
        and stop.moves_asked >= earlier.moves_asked
        and (earlier.left_out != :declined or stop.left_out == :declined)
    })
  })
}

// Whether the tour holds one time at each stop that's on it, and nothing else but one other time
// for an accepted showing that it has asked to move. A removed tour leaves only accepted showings.
fn State.holds_just_its_stops(self, id: Str) -> Bool {
  held = @book.held_by(id).map(((_, showing)) => showing)
  tour = @tours.get(id) else return held.all(showing => showing.status is :accepted)
  homes = tour.stops.filter(stop => stop.left_out is none).map(stop => stop.home)
  held.all(showing => homes.has(showing.visit.home)) and homes.all(home => {
    moves = held.count(it => it.visit.home == home and it.is_move_request())
    held.count(it => it.visit.home == home) == 1 + moves
      and moves <= held.count(it => it.visit.home == home and it.status is :accepted)
  })
}

// Whether each time that the tour holds is in its window, and as long as its stop.
fn State.holds_only_times_that_fit(self, id: Str) -> Bool {
  tour = @tours.get(id) else return true
  @book.held_by(id).all(((_, Showing { visit, .. })) => {
    tour.window.contains(visit.slot)
      and tour.stops.any(stop => stop.home == visit.home and stop.minutes == visit.slot.minutes())
  })
}

// The tours whose window, stops or showings differ from what they were before this change.
fn State.rearranged_tours(self, before: State) -> Set<Text> {
  var ids = Set<Text>()
  _ = @tours.all_changes(before.tours, (id, was, new) => {
    if was?.stops != new?.stops or was?.window != new?.window { ids.add(id) }
    true
  })

  _ = @book.all_changes(before.book, (was, new) => {
    if (new else was) is some(showing) { ids.add(showing.visit.tour) }
    true
  })

  ids
}
